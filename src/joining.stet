// Makes one table from the parts of a file, each of which has numbered the names in its own way.
// The terms that these claims use are defined in joining_proof.stet.
part of results

// Joins the parts of a file, which are given in order.
pub fn join_parts(take parts: List<Part>, described: Descriptions) -> Results {
  // No pair is lost, and none is made up.
  claim every extract: Text {
    every assay: Text {
      result.has_pair(extract, assay)
        == any part in old parts { part.has_pair(extract, assay, :all) }
    }
  }

  // A pair has a result just if one of its values isn't ignored.
  claim every extract: Text {
    every assay: Text {
      result.has_result(extract, assay)
        == any part in old parts { part.has_pair(extract, assay, :kept_by(described.of(assay))) }
    }
  }

  var extract_lists = List<NameList>()
  var assay_lists = List<NameList>()
  var by_part = List<List<Series>>()
  for i, part in take parts {
    invariant every k in 0..i {
      identical(extract_lists[k], (old parts)[k].extracts)
        and identical(assay_lists[k], (old parts)[k].assays)
        and identical(by_part[k], (old parts)[k].columns)
    }

    Part { extracts, assays, columns } = take part
    extract_lists.push(extracts)
    assay_lists.push(assays)
    by_part.push(columns)
  }

  (extracts, extract_numbers) = names.sort(extract_lists)
  (assays, assay_numbers) = names.sort(assay_lists)
  numbering = Numbering { extracts: extract_numbers, assays: assay_numbers }
  spec pieces = by_part
  descriptions_by_assay = assays.map(name => described.of(name))
  (columns, ignored) = join_columns(by_part, numbering, extracts.size, descriptions_by_assay)
  joined = Results { names: Names { extracts, assays }, columns, ignored }
  proof same_pairs_by_name(old parts, pieces, numbering, joined.names)
  joined
}

// `extracts[part][i]` is the number in the whole table of that part's extract i, and so for assays.
data Numbering { extracts: List<List<u32>>, assays: List<List<u32>> }

fn join_columns(
  take by_part: List<List<Series>>,
  numbering: Numbering,
  extract_count: Size,
  descriptions_by_assay: [Description],
) -> (List<Series>, List<Ignored>) {
  claim result.0.size == descriptions_by_assay.size
    and every column in result.0 { column.is_merged() }
  claim result.1.size == descriptions_by_assay.size
  claim every assay, column in result.0 {
    every extract: u32 {
      column.has(extract)
        == numbering.has_pair(old by_part, extract, assay, :kept_by(descriptions_by_assay[assay]))
    }
  }

  claim every assay, column in result.0 {
    every extract: u32 {
      (column.has(extract) or result.1[assay].extracts.has(extract))
        == numbering.has_pair(old by_part, extract, assay, :all)
    }
  }

  claim every assay, column in result.0 {
    every extract in result.1[assay].extracts { not column.has(extract) }
  }

  assay_count = descriptions_by_assay.size
  var pieces = pieces_by_assay(by_part, numbering, assay_count)
  var columns = List.filled(assay_count, Series.new())
  var ignored = List.filled(assay_count, Ignored.nothing())
  parallel.each_index(assay_count, assay => {
    (column, left_out) =
      join_assay(pieces[assay].take(), numbering, extract_count, descriptions_by_assay[assay])
    columns[assay] = column
    ignored[assay] = left_out
  })

  (columns, ignored)
}

// One part's results for one assay.
data Piece { part: Size, column: Series }

// Each assay gets a piece from each part that mentions it.
fn pieces_by_assay(
  take by_part: List<List<Series>>,
  numbering: Numbering,
  assay_count: Size,
) -> List<List<Piece>> {
  claim result.size == assay_count
  claim every assay, gathered in result {
    every extract: u32 {
      every lines: Lines {
        numbering.pieces_have(gathered, extract, lines)
          == numbering.has_pair(old by_part, extract, assay, lines)
      }
    }
  }

  spec given = by_part
  var pieces = List.filled(assay_count, List<Piece>())
  for part, columns in take by_part {
    invariant numbering.are_gathered(pieces, given, part, 0)

    for own, column in take columns {
      invariant numbering.are_gathered(pieces, given, part, own)

      pieces[numbering.assays[part][own]].push(Piece { part, column })
    }
  }

  pieces
}

// Each line is judged alone, so the ignored ones go before the rest are joined and averaged.
fn join_assay(
  take pieces: List<Piece>,
  numbering: Numbering,
  extract_count: Size,
  description: Description,
) -> (Series, Ignored) {
  claim result.0.is_merged()
  claim every extract in result.1.extracts { not result.0.has(extract) }
  claim every extract: u32 {
    result.0.has(extract) == numbering.pieces_have(old pieces, extract, :kept_by(description))
  }

  claim every extract: u32 {
    (result.0.has(extract) or result.1.extracts.has(extract))
      == numbering.pieces_have(old pieces, extract, :all)
  }

  var removed = List<u32>()
  for i in 0..pieces.size {
    invariant every extract: u32 {
      numbering.pieces_have(pieces[..i], extract, :all)
        == numbering.pieces_have((old pieces)[..i], extract, :kept_by(description))
    }

    invariant every extract: u32 {
      (numbering.pieces_have(pieces[..i], extract, :all) or removed.has(extract))
        == numbering.pieces_have((old pieces)[..i], extract, :all)
    }

    removed.append(numbering.remove_ignored(edit pieces[i], description))
  }

  column = join(pieces, numbering, extract_count, description.is_log)
  ignored = Ignored.of(removed, column, extract_count)
  (column, ignored)
}

// Returns each ignored line's extract, as it's numbered in the whole table.
fn Numbering.remove_ignored(self, edit piece: Piece, description: Description) -> List<u32> {
  claim piece.part == old piece.part
  claim every extract: u32 {
    @piece_has(piece.part, piece.column, extract, :all)
      == @piece_has(piece.part, old piece.column, extract, :kept_by(description))
  }

  claim every extract: u32 {
    (@piece_has(piece.part, piece.column, extract, :all) or result.has(extract))
      == @piece_has(piece.part, old piece.column, extract, :all)
  }

  ignoring.remove_from(edit piece.column, description).map(own => @extracts[piece.part][own])
}

fn join(
  take pieces: List<Piece>,
  numbering: Numbering,
  extract_count: Size,
  is_log: Bool,
) -> Series {
  claim result.is_merged()
  claim every extract: u32 {
    result.has(extract) == numbering.pieces_have(old pieces, extract, :all)
  }

  var joined = Series.new(), extracts = List<u32>()
  for i, piece in take pieces {
    invariant every extract: u32 {
      extracts.has(extract) == numbering.pieces_have((old pieces)[..i], extract, :all)
    }

    renumbered = numbering.extracts_of(piece)
    if extracts.is_empty() {
      (joined, extracts) = (take piece.column, renumbered)
    } else {
      joined.extend_from(piece.column, renumbered, piece.column.codes)
      extracts.append(renumbered)
    }
  }

  if is_log { joined.take_logarithms() }
  joined.merge_replicates(extracts, extract_count)
  joined
}

// Returns each result's extract, as it's numbered in the whole table.
fn Numbering.extracts_of(self, piece: Piece) -> List<u32> {
  claim every extract: u32 {
    result.has(extract) == @piece_has(piece.part, piece.column, extract, :all)
  }

  var extracts = piece.column.extracts()
  for edit extract in extracts { extract = @extracts[piece.part][extract] }
  prove every i, extract in extracts {
    is_renumbered(@extracts, piece.part, piece.column.extract(i), extract)
  }

  extracts
}
