// Makes one table from the parts of a file, each of which has numbered the names in its own way.
part of results

// Joins the parts of a file, which are given in order.
pub fn join_parts(take parts: List<Part>, described: Descriptions) -> Results {
  // No pair is lost, and none is made up.
  claim every extract: Text {
    every assay: Text {
      result.has_pair(extract, assay) == any part in old parts { part.has_pair(extract, assay) }
    }
  }

  // A pair has a result just if one of its values isn't ignored.
  claim every extract: Text {
    every assay: Text {
      result.has_result(extract, assay)
        == any part in old parts { part.keeps_pair(extract, assay, described.of(assay)) }
    }
  }

  var extract_lists = List<NameList>()
  var assay_lists = List<NameList>()
  var by_part = List<List<Series>>()
  for i, part in take parts {
    invariant extract_lists.size == i and assay_lists.size == i and by_part.size == i
    invariant every k in 0..i {
      identical(extract_lists[k], (old parts)[k].extracts)
        and identical(assay_lists[k], (old parts)[k].assays)
        and identical(by_part[k], (old parts)[k].columns)
    }

    Part { extracts, assays, columns } = take part
    extract_lists.push(extracts)
    assay_lists.push(assays)
    by_part.push(columns)
  }

  (extracts, extract_numbers) = names.sort(extract_lists)
  (assays, assay_numbers) = names.sort(assay_lists)
  numbering = Numbering { extracts: extract_numbers, assays: assay_numbers }
  spec pieces = by_part
  descriptions_by_assay = assays.map(name => described.of(name))
  (columns, ignored) = join_columns(by_part, numbering, extracts.size, descriptions_by_assay)
  joined = Results { names: Names { extracts, assays }, columns, ignored }
  proof same_pairs_by_name(old parts, pieces, numbering, joined)
  proof same_results_by_name(old parts, pieces, numbering, joined, described)
  joined
}

// `extracts[part][i]` is the number in the whole table of that part's extract i, and so for assays.
data Numbering { extracts: List<List<u32>>, assays: List<List<u32>> }

// Says that the part's column has the extract whose number in the whole table is given.
spec fn Numbering.piece_has(self, part: Int, piece: Series, extract: u32) -> Bool {
  any own: u32 {
    piece.has(own) and is_renumbered(@extracts, part, own, extract)
  }
}

spec fn is_renumbered(numbers: [List<u32>], part: Int, own: Int, whole: Int) -> Bool {
  0 <= part < numbers.size and 0 <= own < numbers[part].size and numbers[part][own] == whole
}

// Says that some part has the pair whose numbers in the whole table are given.
spec fn Numbering.has_pair(self, by_part: [List<Series>], extract: u32, assay: Int) -> Bool {
  any part, columns in by_part {
    any own, piece in columns {
      is_renumbered(@assays, part, own, assay) and @piece_has(part, piece, extract)
    }
  }
}

// These two say the same of the lines that the description doesn't ignore.
spec fn Numbering.piece_keeps(
  self,
  part: Int,
  piece: Series,
  extract: u32,
  description: Description,
) -> Bool {
  any own: u32 {
    ignoring.keeps_any(piece, own, description) and is_renumbered(@extracts, part, own, extract)
  }
}

spec fn Numbering.keeps_pair(
  self,
  by_part: [List<Series>],
  extract: u32,
  assay: Int,
  description: Description,
) -> Bool {
  any part, columns in by_part {
    any own, piece in columns {
      is_renumbered(@assays, part, own, assay) and @piece_keeps(part, piece, extract, description)
    }
  }
}

fn join_columns(
  take by_part: List<List<Series>>,
  numbering: Numbering,
  extract_count: Size,
  descriptions_by_assay: [Description],
) -> (List<Series>, List<Ignored>) {
  claim result.0.size == descriptions_by_assay.size
    and every column in result.0 { column.is_merged() }
  claim result.1.size == descriptions_by_assay.size
  claim every assay, column in result.0 {
    every extract: u32 {
      column.has(extract)
        == numbering.keeps_pair(old by_part, extract, assay, descriptions_by_assay[assay])
    }
  }

  claim every assay, column in result.0 {
    every extract: u32 {
      (column.has(extract) or result.1[assay].extracts.has(extract))
        == numbering.has_pair(old by_part, extract, assay)
    }
  }

  claim every assay, column in result.0 {
    every extract in result.1[assay].extracts { not column.has(extract) }
  }

  assay_count = descriptions_by_assay.size
  var pieces = pieces_by_assay(by_part, numbering, assay_count)
  var columns = List.filled(assay_count, Series.new())
  var ignored = List.filled(assay_count, Ignored.nothing())
  parallel.each_index(assay_count, assay => {
    (column, left_out) =
      join_assay(pieces[assay].take(), numbering, extract_count, descriptions_by_assay[assay])
    columns[assay] = column
    ignored[assay] = left_out
  })

  (columns, ignored)
}

// One part's results for one assay.
data Piece { part: Size, column: Series }

spec fn Numbering.pieces_have(self, pieces: [Piece], extract: u32) -> Bool {
  any piece in pieces { @piece_has(piece.part, piece.column, extract) }
}

spec fn Numbering.pieces_keep(
  self,
  pieces: [Piece],
  extract: u32,
  description: Description,
) -> Bool {
  any piece in pieces { @piece_keeps(piece.part, piece.column, extract, description) }
}

// Each assay gets a piece from each part that mentions it.
fn pieces_by_assay(
  take by_part: List<List<Series>>,
  numbering: Numbering,
  assay_count: Size,
) -> List<List<Piece>> {
  claim result.size == assay_count
  claim every assay, gathered in result {
    every extract: u32 {
      numbering.pieces_have(gathered, extract) == numbering.has_pair(old by_part, extract, assay)
    }
  }

  claim every assay, gathered in result {
    every extract: u32 {
      every description: Description {
        numbering.pieces_keep(gathered, extract, description)
          == numbering.keeps_pair(old by_part, extract, assay, description)
      }
    }
  }

  spec all = by_part
  var pieces = List.filled(assay_count, List<Piece>())
  for part, columns in take by_part {
    invariant numbering.are_gathered(pieces, all, part, 0)

    for own, column in take columns {
      invariant numbering.are_gathered(pieces, all, part, own)

      pieces[numbering.assays[part][own]].push(Piece { part, column })
    }
  }

  pieces
}

// Says that each assay has only its own pieces, and has all that come before the given one.
spec fn Numbering.are_gathered(
  self,
  by_assay: [List<Piece>],
  by_part: [List<Series>],
  next_part: Int,
  next_own: Int,
) -> Bool {
  are_own = every assay, gathered in by_assay {
    every piece in gathered {
      piece.part < by_part.size and any own, column in by_part[piece.part] {
        is_renumbered(@assays, piece.part, own, assay) and identical(column, piece.column)
      }
    }
  }

  are_own and every part, columns in by_part {
    every own, column in columns {
      every assay, gathered in by_assay {
        if (part < next_part or (part == next_part and own < next_own))
            and is_renumbered(@assays, part, own, assay) {
          any piece in gathered { piece.part == part and identical(column, piece.column) }
        }
      }
    }
  }
}

// Each line is judged alone, so the ignored ones go before the rest are joined and averaged.
fn join_assay(
  take pieces: List<Piece>,
  numbering: Numbering,
  extract_count: Size,
  description: Description,
) -> (Series, Ignored) {
  claim result.0.is_merged()
  claim every extract in result.1.extracts { not result.0.has(extract) }
  claim every extract: u32 {
    result.0.has(extract) == numbering.pieces_keep(old pieces, extract, description)
  }

  claim every extract: u32 {
    (result.0.has(extract) or result.1.extracts.has(extract))
      == numbering.pieces_have(old pieces, extract)
  }

  var removed = List<u32>()
  for i in 0..pieces.size {
    invariant every extract: u32 {
      numbering.pieces_have(pieces[..i], extract)
        == numbering.pieces_keep((old pieces)[..i], extract, description)
    }

    invariant every extract: u32 {
      (numbering.pieces_have(pieces[..i], extract) or removed.has(extract))
        == numbering.pieces_have((old pieces)[..i], extract)
    }

    removed.append(numbering.remove_ignored(edit pieces[i], description))
  }

  column = join(pieces, numbering, extract_count, description.is_log)
  ignored = Ignored.of(removed, column, extract_count)
  (column, ignored)
}

// Returns each ignored line's extract, as it's numbered in the whole table.
fn Numbering.remove_ignored(self, edit piece: Piece, description: Description) -> List<u32> {
  claim piece.part == old piece.part
  claim every extract: u32 {
    @piece_has(piece.part, piece.column, extract)
      == @piece_keeps(piece.part, old piece.column, extract, description)
  }

  claim every extract: u32 {
    (@piece_has(piece.part, piece.column, extract) or result.has(extract))
      == @piece_has(piece.part, old piece.column, extract)
  }

  ignoring.remove_from(edit piece.column, description).map(own => @extracts[piece.part][own])
}

fn join(
  take pieces: List<Piece>,
  numbering: Numbering,
  extract_count: Size,
  is_log: Bool,
) -> Series {
  claim result.is_merged()
  claim every extract: u32 {
    result.has(extract) == numbering.pieces_have(old pieces, extract)
  }

  var joined = Series.new(), extracts = List<u32>()
  for i, piece in take pieces {
    invariant every extract: u32 {
      extracts.has(extract) == numbering.pieces_have((old pieces)[..i], extract)
    }

    renumbered = numbering.extracts_of(piece)
    if extracts.is_empty() {
      (joined, extracts) = (take piece.column, renumbered)
    } else {
      joined.extend_from(piece.column, renumbered, piece.column.codes)
      extracts.append(renumbered)
    }
  }

  if is_log { joined.take_logarithms() }
  joined.merge_replicates(extracts, extract_count)
  joined
}

// Returns each result's extract, as it's numbered in the whole table.
fn Numbering.extracts_of(self, piece: Piece) -> List<u32> {
  claim every extract: u32 {
    result.has(extract) == @piece_has(piece.part, piece.column, extract)
  }

  var extracts = piece.column.extracts()
  for edit extract in extracts { extract = @extracts[piece.part][extract] }
  prove every i, extract in extracts {
    is_renumbered(@extracts, piece.part, piece.column.extract(i), extract)
  }

  extracts
}

// A table that has the parts' pairs by their numbers has them by their names too.
proof fn same_pairs_by_name(
  parts: [Part],
  by_part: [List<Series>],
  numbering: Numbering,
  joined: Results,
) {
  require by_part.size == parts.size,
    numbering.extracts.size == parts.size,
    numbering.assays.size == parts.size
  require every i, part in parts {
    identical(by_part[i], part.columns)
      and part.extracts.is_numbered(numbering.extracts[i], joined.names.extracts)
      and part.assays.is_numbered(numbering.assays[i], joined.names.assays)
  }

  require every assay, column in joined.columns {
    every extract: u32 {
      (column.has(extract) or joined.ignored[assay].extracts.has(extract))
        == numbering.has_pair(by_part, extract, assay)
    }
  }

  claim every extract: Text {
    every assay: Text {
      if joined.has_pair(extract, assay) {
        any part in parts { part.has_pair(extract, assay) }
      }
    }
  }

  claim every extract: Text {
    every assay: Text {
      if any part in parts { part.has_pair(extract, assay) } { joined.has_pair(extract, assay) }
    }
  }

  prove every i, part in parts {
    every a, column in part.columns {
      every e: u32 {
        if a < part.assays.size() and e < part.extracts.size() and column.has(e) {
          numbering.piece_has(i, column, numbering.extracts[i][e])
            and numbering.has_pair(by_part, numbering.extracts[i][e], numbering.assays[i][a])
            and (joined.columns[numbering.assays[i][a]].has(numbering.extracts[i][e])
              or joined.ignored[numbering.assays[i][a]].extracts.has(numbering.extracts[i][e]))
        }
      }
    }
  }
}

// So it is with the pairs that have a value that isn't ignored.
proof fn same_results_by_name(
  parts: [Part],
  by_part: [List<Series>],
  numbering: Numbering,
  joined: Results,
  described: Descriptions,
) {
  require by_part.size == parts.size,
    numbering.extracts.size == parts.size,
    numbering.assays.size == parts.size
  require every i, part in parts {
    identical(by_part[i], part.columns)
      and part.extracts.is_numbered(numbering.extracts[i], joined.names.extracts)
      and part.assays.is_numbered(numbering.assays[i], joined.names.assays)
  }

  require every assay, column in joined.columns {
    every extract: u32 {
      column.has(extract)
        == numbering.keeps_pair(by_part, extract, assay, described.of(joined.names.assays[assay]))
    }
  }

  claim every extract: Text {
    every assay: Text {
      if joined.has_result(extract, assay) {
        any part in parts { part.keeps_pair(extract, assay, described.of(assay)) }
      }
    }
  }

  claim every extract: Text {
    every assay: Text {
      if any part in parts { part.keeps_pair(extract, assay, described.of(assay)) } {
        joined.has_result(extract, assay)
      }
    }
  }

  prove every i, part in parts {
    every a, column in part.columns {
      every e: u32 {
        if a < part.assays.size() and e < part.extracts.size() {
          (extract, assay) = (numbering.extracts[i][e], numbering.assays[i][a])
          description = described.of(joined.names.assays[assay])
          if ignoring.keeps_any(column, e, description) {
            numbering.piece_keeps(i, column, extract, description)
              and numbering.keeps_pair(by_part, extract, assay, description)
              and joined.columns[assay].has(extract)
          }
        }
      }
    }
  }
}
