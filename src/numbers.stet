// Reads short decimal numbers, such as -12.34, several at a time.
import ./series { Code }

pub const chunk_size = 256

// Stands for a cell that isn't at most eight digits and a point, after any minus sign.
pub const not_short = Code.max_value()

// A chunk of cells. Each has the eight bytes after its sign, and how many of them are its own.
pub type Numbers {
  words: [u64; chunk_size] = [0; chunk_size],
  sizes: [u64; chunk_size] = [0; chunk_size],
  are_negative: [u8; chunk_size] = [0; chunk_size],
}

pub fn Numbers.new() -> Numbers { Numbers {} }

// Makes `text[start..end]` cell `i`. It looks at nine bytes, wherever the cell ends.
pub inline fn Numbers.set(edit self, i: Size, text: [u8], start: Size, end: Size) {
  bytes = text[start..start + 9]
  sign_size = Int(bytes[0] == '-')
  @words[i] = bytes.load_le64(sign_size)
  @sizes[i] = u64.wrap(end - start - sign_size)
  @are_negative[i] = u8(sign_size)
}

pub simd fn Numbers.decode(self, edit codes: [Code; chunk_size]) {
  for i in 0..chunk_size {
    codes[i] = code_of(@words[i], @sizes[i], @are_negative[i] != 0)
  }
}

// Reads just one cell.
pub fn code_of_cell(cell: [u8]) -> Code {
  digits = cell.strip_prefix("-") else cell
  if digits.size > 8 { return not_short }
  var word = u64(0)
  for byte in reverse digits { word = (word <<% 8) | byte }
  code_of(word, u64(digits.size), digits.size < cell.size)
}

// A one in each byte of a word.
const ones: u64 = 0x0101_0101_0101_0101

inline fn code_of(bytes: u64, size: u64, is_negative: Bool) -> Code {
  // Each byte becomes its digit's value, and the last moves to the top of the word.
  var word = (bytes ^ (ones * '0')) <<% (((8 -% size) & 7) << 3)

  // A point is now 0x1e, and no digit has its bit 0x10. `point` has a one in that byte, if any.
  marks = (word >> 4) & ones
  point = marks & (0 -% marks)
  word ^= (point <<% 5) -% (point <<% 1)
  strays = ((word | (word +% ones * 0x76)) & (ones * 0x80)) | (word & ((point <<% 8) -% point))
  is_short = (strays == 0) & (size -% 1 < 8) & ((size != 1) | (point == 0))

  // The digits before the point move up into its place. Then neighbors are joined, three times.
  whole = if point == 0 { 0 } else { word & (point -% 1) }
  word = (word ^ whole) | (whole <<% 8)
  word = ((word *% 10) +% (word >> 8)) & 0x00ff_00ff_00ff_00ff
  word = ((word *% 100) +% (word >> 16)) & 0x0000_ffff_0000_ffff
  digits = (word & 0xffff) * 10_000 + (word >> 32)
  places = (point *% 0x0706_0504_0302_0100) >> 56
  code = series.short_code(is_negative, Int(digits & ((1 << 27) - 1)), Int(places & 7))
  if is_short { code } else { not_short }
}
