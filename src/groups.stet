// Finds which extracts and assays are linked by a chain of scores: an extract has a score in an
// assay, in which another extract has one, and so on. Each such group is in effect fitted alone, so
// the product of factors from two groups means nothing.
import ./scale { Scale }
import ./series { Series }

// Each extract's and each assay's group, which goes by the number of its first assay. Whatever has
// no scores is linked to nothing. `count` leaves those out.
pub data Groups { extracts: List<u32>, assays: List<u32>, count: Size }

pub inline fn Groups.link(self, extract: Size, assay: Size) -> Bool {
  @extracts.get(extract) is some(group) and @assays.get(assay) == group
}

pub fn Groups.of(columns: [Series], extract_count: Size, scales: [Scale?]) -> Groups {
  // Each assay points to an earlier one in its group, or else to itself.
  unlinked = u32(columns.size)
  var assays = List.filled_by(columns.size, assay => u32(assay))
  var extracts = List.filled(extract_count, unlinked), count: Size = 0
  for assay, column in columns {
    if scales[assay]?.has_scores() != true { continue }
    count += 1
    var group = u32(assay)
    for i in 0..column.size() {
      edit own = extracts[column.extract(i)]
      if own == group { continue }
      other = if own == unlinked { group } else { first_of_group(edit assays, own) }
      if other != group {
        assays[max(group, other)] = min(group, other)
        group = min(group, other)
        count -= 1
      }

      own = group
    }
  }

  for assay in 0..assays.size { assays[assay] = assays[assays[assay]] }
  for edit own in extracts {
    if own != unlinked { own = assays[own] }
  }

  Groups { extracts, assays, count }
}

// Follows the assays' pointers to their end, and halves the way for next time.
fn first_of_group(edit assays: [u32], start: u32) -> u32 {
  var assay = start
  while assays[assay] != assay {
    assays[assay] = assays[assays[assay]]
    assay = assays[assay]
  }

  assay
}
