// An assay's column, which is the only part of the fit that passes between threads.
import ./factors { Cell, Factors, Step }
import ./route { Route, Thread }

// A column can't be copied or dropped, so it always has exactly one holder, and that holder needs
// no lock to change it. `retire` is the only way to be rid of one.
pub unique type Column {
  pub readonly assay: Size,
  pub readonly route: Route,
  factors: Factors,
} must finish

pub fn Column.new(assay: Size, take route: Route, factors: Factors) -> Column {
  Column { assay, route, factors }
}

// Learns from one thread's cells in this column, and records the visit.
pub fn Column.visit(
  edit self,
  thread: Thread,
  edit extracts: [Factors],
  cells: [Cell],
  step: Step,
) {
  @route.record_visit(thread)
  factors.descend(edit @factors, edit extracts, cells, step)
}

// Ends the column's travels, and returns its assay and what it has learned.
pub fn Column.retire(take self) -> (Size, Factors) {
  Column { assay, route: _, factors: learned } = take self
  (assay, learned)
}
