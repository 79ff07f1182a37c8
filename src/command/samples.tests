// The files that several tests of the command give it.
import printf
import random
import ../helpers { planted_rows }
import ../plain { Measurement, Table }

pub const header = "extract,assay,value\n"
pub const three_results = "extract,assay,value\nsage,x,1\nsage,y,2\nmint,x,3\n"

// Sage and thyme act alike, as do mint and basil, and the two assays agree.
pub const four_herbs = """
  extract,assay,value
  sage,mold,90
  sage,yeast,9
  mint,mold,10
  mint,yeast,1
  thyme,mold,90
  basil,mold,10
  """

pub const example: [u8] = embed "../../example.csv"

pub const mixed_units: [u8] = embed "../../mixed.csv"

pub const mixed_assays: [u8] = embed "../../mixed_assays.csv"

pub type FewThreads = Int where 1 <= it <= 4
pub type SeveralThreads = Int where 2 <= it <= 4

pub fn planted(seed: u64, extract_count: Size = 9, assay_count: Size = 5) -> Table {
  Table {
    extracts: List.filled_by(extract_count, i => "e{i}"),
    assays: List.filled_by(assay_count, i => "a{i}"),
    rows: planted_rows(extract_count, assay_count, 0.6, seed),
  }
}

pub fn as_csv(names: Table, rows: [List<Measurement>]) -> Text {
  var text = "extract,assay,value\n"
  for extract, row in rows {
    for each in row {
      text += "{names.extracts[extract]},{names.assays[each.assay]},{each.value}\n"
    }
  }

  text
}

// Returns a file with three well-tested assays, and a tail of eight that have up to nine lines
// each. Their results are equal, close together or far apart, and a pair may be listed twice.
pub fn with_tail(seed: u64) -> Text {
  known = planted(seed, 30, 3)
  var text = as_csv(known, known.rows), rng = random.new(seed)
  for assay in 0..8 {
    spread = [0.0, 0.01, 5.0][rng.below(3)]
    for _ in 0..=rng.below(9) {
      text += "e{rng.below(30)},new{assay},{10.0 + spread * rng.normal()}\n"
    }
  }

  text
}

// Returns a file in which a0 to a2 span orders of magnitude. Some of their pairs are repeated, and
// their values are written with few digits or many, and some after a sign.
pub fn with_potencies(seed: u64) -> Text {
  var text = copy header, rng = random.new(seed)
  for extract, row in planted(seed, 20).rows {
    for each in row {
      for _ in 0..=Int(rng.chance(0.2)) {
        value = each.value + 0.1 * rng.normal()
        cell = if each.assay > 2 {
          "{value}"
        } else {
          ["", "", ">", "< "][rng.below(4)]
            + printf.format_double((value / 3.0).exp(), 'g', [2, 4, 17][rng.below(3)])
        }

        text += "e{extract},a{each.assay},{cell}\n"
      }
    }
  }

  text
}

// Describes most of the assays. Each limit is one of the assay's results, so it often takes effect.
pub fn made_up_descriptions(known: Table, seed: u64) -> Map<Text, plain.Description> {
  var rng = random.new(~seed), described = Map<Text, plain.Description>()
  for assay, name in known.assays {
    values =
      known.rows.flat_map(row => row.filter(each => each.assay == assay).map(each => each.value))
    if values.is_empty() or rng.chance(0.2) { continue }
    limits = List.filled_by(2, _ => values[rng.below(values.size)]).sorted_by(value => value)
    described[name] = plain.Description {
      better: ["high", "low", "neither", ""][rng.below(4)],
      min: if rng.chance(0.5) { limits[0] } else { none },
      max: if rng.chance(0.5) { limits[1] } else { none },
    }
  }

  described
}
