// The terms that the claims in joining.stet use, and a lemma for them. None of this runs.
part of results

// Which of an assay's lines count: all of them, or those that its description doesn't ignore.
type Lines = all | kept_by(Description)

// Says that one of these lines in the column is the extract's.
spec fn Lines.have(self, column: Series, extract: u32) -> Bool {
  match self {
    :all => column.has(extract)
    :kept_by(description) => ignoring.keeps_any(column, extract, description)
  }
}

spec fn Part.has_pair(self, extract: Str, assay: Str, lines: Lines) -> Bool {
  any a, column in @columns {
    @assays.has_at(a, assay) and any number: u32 {
      lines.have(column, number) and @extracts.has_at(number, extract)
    }
  }
}

spec fn is_renumbered(numbers: [List<u32>], part: Int, own: Int, whole: Int) -> Bool {
  0 <= part < numbers.size and 0 <= own < numbers[part].size and numbers[part][own] == whole
}

// Says that the part's column has the extract whose number in the whole table is given.
spec fn Numbering.piece_has(self, part: Int, piece: Series, extract: u32, lines: Lines) -> Bool {
  any own: u32 {
    lines.have(piece, own) and is_renumbered(@extracts, part, own, extract)
  }
}

spec fn Numbering.pieces_have(self, pieces: [Piece], extract: u32, lines: Lines) -> Bool {
  any piece in pieces { @piece_has(piece.part, piece.column, extract, lines) }
}

// Says that some part has the pair whose numbers in the whole table are given.
spec fn Numbering.has_pair(
  self,
  by_part: [List<Series>],
  extract: u32,
  assay: Int,
  lines: Lines,
) -> Bool {
  any part, columns in by_part {
    any own, piece in columns {
      is_renumbered(@assays, part, own, assay) and @piece_has(part, piece, extract, lines)
    }
  }
}

// Says that each assay has only its own pieces, and has all that come before the given one.
spec fn Numbering.are_gathered(
  self,
  by_assay: [List<Piece>],
  by_part: [List<Series>],
  next_part: Int,
  next_own: Int,
) -> Bool {
  are_own = every assay, gathered in by_assay {
    every piece in gathered {
      piece.part < by_part.size and any own, column in by_part[piece.part] {
        is_renumbered(@assays, piece.part, own, assay) and identical(column, piece.column)
      }
    }
  }

  are_own and every part, columns in by_part {
    every own, column in columns {
      every assay, gathered in by_assay {
        if (part < next_part or (part == next_part and own < next_own))
            and is_renumbered(@assays, part, own, assay) {
          any piece in gathered { piece.part == part and identical(column, piece.column) }
        }
      }
    }
  }
}

// The parts have the same pairs by their names as they do by their numbers in the whole table.
proof fn same_pairs_by_name(
  parts: [Part],
  by_part: [List<Series>],
  numbering: Numbering,
  whole: Names,
) {
  require by_part.size == parts.size,
    numbering.extracts.size == parts.size,
    numbering.assays.size == parts.size
  require every i, part in parts {
    identical(by_part[i], part.columns)
      and part.extracts.is_numbered(numbering.extracts[i], whole.extracts)
      and part.assays.is_numbered(numbering.assays[i], whole.assays)
  }

  claim every lines: Lines {
    every a, assay in whole.assays {
      every e: u32 {
        if numbering.has_pair(by_part, e, a, lines) {
          whole.extracts.get(e) is some(extract)
            and any part in parts { part.has_pair(extract, assay, lines) }
        }
      }
    }
  }

  claim every lines: Lines {
    every extract: Text {
      every assay: Text {
        if any part in parts { part.has_pair(extract, assay, lines) } {
          any a, name in whole.assays {
            name == assay and any e: u32 {
              whole.extracts.get(e) == extract and numbering.has_pair(by_part, e, a, lines)
            }
          }
        }
      }
    }
  }
}
