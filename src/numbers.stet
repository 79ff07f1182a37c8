// Reads a short decimal number, such as -12.34, with no loop over its digits.
import ./series { Code }

// A one in each byte of a word.
const ones: u64 = 0x0101_0101_0101_0101

// Returns the code for the number in `text[start..end]`, if that's at most eight digits and a
// point, after any minus sign. It looks at up to nine bytes, wherever the number ends.
pub inline fn short_code(text: [u8], start: Size, end: Size) -> Code? {
  is_negative = text[start] == '-'
  first = start + Int(is_negative)
  size = end - first
  if not 1 <= size <= 8 { return none }

  // Each byte becomes its digit's value, and the last moves to the top of the word.
  var word = (text.load_le64(first) ^ (ones * '0')) <<% (64 - 8 * size)

  // A point is now 0x1e, and no digit has its bit 0x10. `point` has a one in that byte, if any.
  marks = (word >> 4) & ones
  point = marks & (0 -% marks)
  word ^= point *% 0x1e
  is_bad = ((word | (word +% ones * 0x76)) & (ones * 0x80)) | (word & (point *% 0xff))
  if is_bad != 0 or (size == 1) & (point != 0) { return none }

  // The digits before the point move up into its place. Then neighbors are joined, three times.
  word +%= (word & (point - u64(point != 0))) *% 0xff
  word = ((word *% (10 * 256 + 1)) >> 8) & 0x00ff_00ff_00ff_00ff
  word = ((word *% (100 * 65_536 + 1)) >> 16) & 0x0000_ffff_0000_ffff
  word = (word *% ((10_000 << 32) + 1)) >> 32
  series.short_code(is_negative, Int(word), (point.leading_zeros() >> 3) & 7)
}
