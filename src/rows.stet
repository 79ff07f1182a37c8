// Picks out the rows that aren't empty, once their cells have been found.
import ./blanks
import ./cells { Cells }

pub type WrongCellCount {}

// For each row that isn't empty, `first_cells` has the number of its first cell.
pub type Rows { pub readonly first_cells: List<u32> = [] }

pub fn Rows.new() -> Rows { Rows {} }

// `found` has the cells of the text. Returns where the last of its whole rows ends.
pub fn Rows.find(edit self, text: [u8], found: Cells, cells_per_row: Size) -> Size {
  starts = found.starts()
  @first_cells.clear()
  var first: Size = 0
  for _ in 0..found.row_count {
    if blanks.skip_row(text, starts[first]) is some(end) {
      while starts[first] < end { first += 1 }
      continue
    }

    // If two short rows pass for one, the cells run out before the rows do.
    next = first + cells_per_row
    if next >= starts.size or text[starts[next] - 1] != '\n' { fail WrongCellCount {} }
    @first_cells.push(u32(first))
    first = next
  }

  starts[first]
}
