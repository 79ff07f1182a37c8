// Finds where the cells of CSV rows are, and checks their quotes, 64 bytes at a time. Each mask has
// a bit for each byte of such a block.
import masks

const block_size = 64

// How many bytes have to be readable after the rows. What they are doesn't matter.
pub const margin = block_size

// A quote or a CR is where CSV can't have one.
pub type Malformed {}

// It's reused for each stretch of text, so `buffer` is longer than the `count` starts in it.
pub type Cells { buffer: List<u32> = [], count: Size = 0, pub readonly row_count: Size = 0 }

pub fn Cells.new() -> Cells { Cells {} }

// Cell i is from `starts[i]` up to the byte before `starts[i + 1]`. It keeps any quotes, and the CR
// of a CR LF after it.
pub fn Cells.starts(self) -> [u32] { @buffer[..@count] }

// Finds the cells in `text[..size]`, which has to end in LF. If that's inside quotes, the last row
// isn't counted.
pub simd fn Cells.find(edit self, text: [u8], size: u32) {
  require Int(size) + margin <= text.size

  var count: Size = 1, row_count: Size = 0, before = Marks { line_ends: 1 << 63 }, faults = u64(0)
  for at in 0..Int(size) by block_size {
    block = text[at..at + block_size]
    in_text = if size - at >= block_size { ~u64(0) } else { (u64(1) << (size - at)) - 1 }
    marks = Marks.of(block, in_text, before)
    faults |= marks.faults(before)
    row_count += marks.line_ends.count_ones()
    before = marks

    // Writing eight at a time, whether or not there are that many, saves unpredictable branches.
    var ends = marks.commas | marks.line_ends
    found = ends.count_ones()
    @buffer.grow_to(count + block_size, 0)
    loop {
      edit out = @buffer[count + found - ends.count_ones()..][..8]
      for k in 0..8 {
        out[k] = u32.wrap(at + 1 + masks.first_set_bit(ends))
        ends = masks.clear_first_set_bit(ends)
      }

      if ends == 0 { break }
    }

    count += found
  }

  if faults != 0 { fail Malformed {} }
  (@count, @row_count) = (count, row_count)
}

// `quoted` runs from each opening quote to the byte before its closing one, and the masks after it
// leave those bytes out. A doubled quote counts as closing and then opening.
data Marks {
  quotes: u64 = 0,
  quoted: u64 = 0,
  commas: u64 = 0,
  line_ends: u64 = 0,
  returns: u64 = 0,
}

inline fn Marks.of(block: [u8], in_text: u64, before: Marks) -> Marks {
  require block.size == block_size

  quotes = masks.bitmask_x64(k => block[k] == '"') & in_text
  var quoted = quotes
  if quotes != 0 {
    for step in 0..6 { quoted ^= quoted <<% (1 << step) }
  }

  quoted ^= 0 -% (before.quoted >> 63)
  outside = in_text & ~quoted
  Marks {
    quotes,
    quoted,
    commas: masks.bitmask_x64(k => block[k] == ',') & outside,
    line_ends: masks.bitmask_x64(k => block[k] == '\n') & outside,
    returns: masks.bitmask_x64(k => block[k] == '\r') & outside,
  }
}

// Marks the bytes that come after marked ones, given the same mask for the block before.
inline fn after(mask: u64, mask_before: u64) -> u64 { (mask <<% 1) | (mask_before >> 63) }

// A quote may only open at the start of a cell, and close at its end. A CR needs an LF after it.
inline fn Marks.faults(self, before: Marks) -> u64 {
  if @quotes | @returns | before.quotes | before.returns == 0 { return 0 }
  ends = @commas | @line_ends
  closed = after(@quotes & ~@quoted, before.quotes & ~before.quoted)
  may_open = after(ends, before.commas | before.line_ends) | closed
  (@quotes & @quoted & ~may_open)
    | (closed & ~(ends | @returns | @quotes))
    | (after(@returns, before.returns) & ~@line_ends)
}
