// Made-up results for tests.
import random
import ./results { Measurement }

// Each pair is tested with the given chance. Its value is the product of two hidden numbers for
// the extract with two for the assay, plus an offset for the assay.
pub fn planted_rows(
  extract_count: Size,
  assay_count: Size,
  chance: F64,
  seed: u64,
) -> List<List<Measurement>> {
  var rng = random.new(seed)
  assays = List.filled_by(assay_count, _ => (rng.normal(), rng.normal(), 10.0 * rng.normal()))
  List.filled_by(extract_count, _ => {
    (a, b) = (rng.normal(), rng.normal())
    var row = List<Measurement>()
    for assay, (x, y, offset) in assays {
      if rng.chance(chance) {
        row.push(Measurement { assay, value: a * x + b * y + offset })
      }
    }

    row
  })
}
