// An assay's column, which is the only part of the fit that passes between threads.
import ./descent { Mover, Offset, Step }
import ./factors { Factors }
import ./lanes
import ./route { Route, Thread }
import ./shard { Shard }

// A column can't be copied or dropped, so it always has exactly one holder, and that holder needs
// no lock to change it. `retire` is the only way to be rid of one.
pub unique type Column {
  pub readonly assay: Size,
  pub readonly route: Route,
  factors: Factors,
  pace: F32,
} must finish

pub fn Column.new(assay: Size, take route: Route, factors: Factors, pace: F32) -> Column {
  Column { assay, route, factors, pace }
}

// Learns from one thread's cells in each column that it holds, and records the visits. `table` has
// the factors of the thread's extracts. Unless they have to go `in_turn`, the visits overlap.
pub simd fn visit<O: Offset + Plain>(
  edit hand: [Column],
  thread: Thread,
  own: Shard<O>,
  edit table: [F32],
  in_turn: Bool,
  step_in_round: fn(Size) -> Step,
) {
  var movers = hand.map(column => {
    Mover.new(column.factors, step_in_round(column.route.round), column.pace)
  })

  runs = hand.map(column => own.run(column.assay))
  if in_turn {
    lanes.work_in_turn(edit movers, runs, edit table)
  } else {
    lanes.work_through(edit movers, runs, edit table)
  }

  for i, edit column in hand {
    column.factors = movers[i].factors()
    column.route.record_visit(thread)
  }
}

// Ends the column's travels, and returns its assay and what it has learned.
pub fn Column.retire(take self) -> (Size, Factors) {
  Column { assay, route: _, factors: learned, pace: _ } = take self
  (assay, learned)
}
