// What a fit learns, and the estimates that follow from it.
import ./factors { Factors }
import ./groups { Groups }
import ./scale { Scale }

// An extract or an assay has no factors if it had no scores to learn from.
pub data Model {
  scales: List<Scale?>,
  groups: Groups,
  extracts: List<Factors?>,
  assays: List<Factors?>,
}

pub fn Model.untrained(take scales: List<Scale?>, take groups: Groups) -> Model {
  extracts = List<Factors?>.filled(groups.extracts.size, none)
  assays = List<Factors?>.filled(scales.size, none)
  Model { scales, groups, extracts, assays }
}

// One thread's part of a model. Each list has pairs of an extract's or an assay's number and its
// factors.
pub data Learned { extracts: List<(Size, Factors)>, assays: List<(Size, Factors)> }

pub fn Model.add(edit self, learned: Learned) {
  for (extract, found) in learned.extracts { @extracts[extract] = found }
  for (assay, found) in learned.assays { @assays[assay] = found }
}

pub fn Model.snapshot(self) -> Model { self }

// Returns the pair's estimated score, or none if no chain of scores links the two.
pub fn Model.score(self, extract: Size, assay: Size) -> F64? {
  if not @groups.link(extract, assay) { return none }
  F64(factors.dot(try @extracts[extract], try @assays[assay]))
}
