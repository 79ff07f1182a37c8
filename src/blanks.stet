// Finds the empty rows of a CSV file, whose cells are all empty or only spaces, quoted or not.

const byte_order_mark = "\u{feff}"

// Returns where a file's first row starts, given its first bytes.
pub fn first_row_start(text: [u8]) -> Size {
  if text.starts_with(byte_order_mark) { byte_order_mark.size } else { 0 }
}

// Returns where the next row starts, if the one at `start` is empty and is good CSV. The last row
// needn't end in a line break.
pub inline fn skip_row(text: [u8], start: Size) -> Size? {
  if start == text.size { return none }
  var at = skip_cell(text, start)
  while text.get(at) == ',' { at = skip_cell(text, at + 1) }
  match text[at..] {
    [] => at
    ['\n', ..] => at + 1
    ['\r', '\n', ..] => at + 2
    else => none
  }
}

// Skips as much of a cell as an empty one could have.
inline fn skip_cell(text: [u8], start: Size) -> Size {
  is_quoted = text.get(start) == '"'
  var at = start + Int(is_quoted)
  while text.decode_char(at) is some((char, size))
      and char.is_space()
      and (is_quoted or char is not '\r' | '\n') {
    at += size
  }

  if not is_quoted { at } else if text.get(at) == '"' { at + 1 } else { start }
}

// Leaves just the LFs of a file's empty rows. The csv library then skips them as blank lines,
// however many cells they had, and still counts them in line numbers.
pub fn erase_rows(edit text: List<u8>) {
  var start = first_row_start(text), kept = start
  while start < text.size {
    if skip_row(text, start) is some(end) {
      line_count = text[start..end].count(byte => byte == '\n')
      text[kept..kept + line_count].fill('\n')
      (start, kept) = (end, kept + line_count)
    } else {
      end = end_of_row(text, start)
      if kept < start { text.copy_items(start, kept, end - start) }
      (start, kept) = (end, kept + end - start)
    }
  }

  text.truncate(kept)
}

const quotes_and_line_ends = ascii_set("\"\n")

// This can be wrong for a row that has a stray quote, but no row after that is ever read.
fn end_of_row(text: [u8], start: Size) -> Size {
  var is_quoted = false, at = start
  while text[at..].find_in(quotes_and_line_ends) is some(offset) {
    at += offset + 1
    if text[at - 1] == '"' { is_quoted = not is_quoted } else if not is_quoted { return at }
  }

  text.size
}
