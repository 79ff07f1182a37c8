// Made-up results for tests.
import random
import ./coverage { Coverage }
import ./descent { Offset, batch_size }
import ./factors { width }
import ./ignoring { Ignored }
import ./plain { Measurement, Table }
import ./results { Results }
import ./scale
import ./series { Series }
import ./shard { Shard }

// Each pair is tested with the given chance. Its value is the product of two hidden numbers for
// the extract with two for the assay, plus an offset for the assay.
pub fn planted_rows(
  extract_count: Size,
  assay_count: Size,
  chance: F64,
  seed: u64,
) -> List<List<Measurement>> {
  var rng = random.new(seed)
  assays = List.filled_by(assay_count, _ => (rng.normal(), rng.normal(), 10.0 * rng.normal()))
  List.filled_by(extract_count, _ => {
    (a, b) = (rng.normal(), rng.normal())
    var row = List<Measurement>()
    for assay, (x, y, offset) in assays {
      if rng.chance(chance) {
        row.push(Measurement { assay, value: a * x + b * y + offset })
      }
    }

    row
  })
}

// Tests are easier to read with a row for each extract, but the code keeps a column for each assay.
pub fn columns_of(rows: [List<Measurement>], assay_count: Size) -> List<Series> {
  var columns = List.filled(assay_count, Series.new())
  for extract, row in rows {
    for each in row {
      code = columns[each.assay].long_code(each.value)
      columns[each.assay].extend([u32(extract)], [code])
    }
  }

  columns
}

pub fn rows_of(columns: [Series], extract_count: Size) -> List<List<Measurement>> {
  var rows = List.filled(extract_count, List<Measurement>())
  for assay, column in columns {
    expect column.extracts().is_sorted()
    for i, value in column.values() { rows[column.extract(i)].push(Measurement { assay, value }) }
  }

  rows
}

pub fn table_of(known: Results) -> Table {
  rows = rows_of(known.columns, known.names.extracts.size)
  var ignored_lines = Map<Text, Int>(), without_result = Set<(Size, Size)>()
  for assay, each in known.ignored {
    if each.line_count > 0 { ignored_lines[known.names.assays[assay]] = each.line_count }
    expect Set.of(each.extracts).size == each.extracts.size
    for extract in each.extracts { without_result.add((extract, assay)) }
  }

  Table {
    extracts: known.names.extracts,
    assays: known.names.assays,
    rows,
    ignored_lines,
    without_result,
  }
}

pub fn coverage_of(
  rows: [List<Measurement>],
  assay_count: Size,
  extract_count: Size,
) -> List<Coverage> {
  ignored = List.filled(assay_count, Ignored.nothing())
  coverage.of_assays(columns_of(rows, assay_count), ignored, extract_count)
}

pub fn shards_of<O: Offset + Plain>(
  rows: [List<Measurement>],
  assay_count: Size,
  threads: shard.ThreadCount,
  edit rng: random.Rng,
) -> List<Shard<O>> {
  columns = columns_of(rows, assay_count)
  scales = scale.of_assays(columns)
  shard.deal(columns, rows.size, scales, threads, edit rng).shards<O>(columns, scales)
}

// Returns the extract and the score of each cell that the shard has in a column, in order.
pub fn cells_of<O: Offset>(own: Shard<O>, assay: Size) -> List<(Size, F32)> {
  run = own.run(assay)
  var cells = List<(Size, F32)>()
  for n, batch in run.batches {
    for i in 0..batch_size {
      row = batch.offsets[i].position() / width
      expect (row < batch_size) == (n == run.batches.size - 1 and i >= run.last_size)
      if row >= batch_size {
        cells.push((own.extracts[row - batch_size], batch.scores[i]))
      }
    }
  }

  cells
}

// Writes the file of --assays.
pub fn as_description(described: Map<Text, plain.Description>) -> Text {
  var text = "assay,better,scale,min,max,ignore_below,ignore_above\n"
  for name, each in described {
    numbers = [each.min, each.max, each.ignore_below, each.ignore_above].map(given => {
      if given is some(number) { "{number}" } else { "" }
    })

    scale = if each.is_log { "log" } else { "linear" }
    text += "\"{name.replace("\"", "\"\"")}\",{each.better},{scale},{numbers.join(",")}\n"
  }

  text
}

// Returns up to `most` empty rows, with their line breaks. Each has one to six cells.
pub fn empty_rows(most: Size, edit rng: random.Rng) -> Text {
  blanks: List<Text> = ["", "", "", " ", "\t", "\u{a0} ", "\u{3000}", "\"\"", "\" \"", "\"\r\n\""]
  var text = ""
  for _ in 0..rng.below(most + 1) {
    text += List.filled_by(1 + rng.below(6), _ => copy blanks[rng.below(blanks.size)]).join(",")
    text += ["\n", "\r\n"][rng.below(2)]
  }

  text
}
