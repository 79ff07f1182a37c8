// Sixteen bytes that stand for a name, so that most names can be compared without reading them.

// This many bytes must be readable from a name's start, however short it is.
pub const margin = 16

// A name of up to 16 bytes is its own tag, padded with 0xff. A longer one's has a hash of it, and
// then `long_mark`. Neither that nor the padding can be part of UTF-8.
pub data Tag { low: u64, high: u64 }

const long_mark: u64 = 0xfe

// This is no name's tag.
pub const no_tag = Tag { low: 0, high: 0xfd }

const paddings: [Tag; 17] = padding_for_each_size()

fn padding_for_each_size() -> [Tag; 17] {
  var all = [Tag { low: 0, high: 0 }; 17]
  for size in 0..8 {
    all[size] = Tag { low: ~u64(0) <<% (8 * size), high: ~u64(0) }
    all[size + 8].high = ~u64(0) <<% (8 * size)
  }

  all
}

// `text[start..end]` has to be UTF-8.
pub inline fn Tag.of(text: [u8], start: Int, end: Int) -> Tag {
  // What comes after the name makes no difference.
  claim 0 <= start <= end <= text.size and result.is_of(text[start..end])

  bytes = text[start..start + margin]
  size = end - start
  if 0 <= size <= 16 {
    padding = paddings[size]
    tag = Tag { low: bytes.load_le64(0) | padding.low, high: bytes.load_le64(8) | padding.high }

    // The padding leaves the name's bytes alone, and covers all of the others.
    prove every k in 0..16 {
      tag.byte(k) == if k < size { bytes[k] } else { 0xff }
    } by {
      // The padding is zero under the name, and all ones after it.
      prove padding.byte(k) == if k < size { 0 } else { 0xff } by { cases size }

      // So laying it over the text keeps the name's bytes, and hides the rest.
      prove tag.byte(k) == bytes[k] | padding.byte(k) by { cases k }
    }

    return tag
  }

  Tag { low: hash_of_long(text[start..end]), high: long_mark }
}

inline fn hash_of_long(name: [u8]) -> u64 {
  require name.size > 16

  var hash = mix(u64(name.size), name.load_le64(name.size - 8))
  for at in 0..name.size - 8 by 8 { hash = mix(hash, name.load_le64(at)) }
  hash
}

pub inline fn Tag.of_name(name: [u8]) -> Tag {
  claim result.is_of(name)

  if name.size >= margin { return Tag.of(name, 0, name.size) }
  var padded = [u8(0); margin]
  padded[..name.size].copy_from(name)
  Tag.of(padded, 0, name.size)
}

// Says whether two names are sure to be the same, which two long ones never are.
pub inline fn Tag.proves_same(self, other: Tag) -> Bool {
  claim result == (self == other and not @is_long())

  ((@low ^ other.low) | (@high ^ other.high) == 0) & (@high != long_mark)
}

pub inline fn Tag.is_long(self) -> Bool { @high == long_mark }

pub inline fn Tag.hash(self) -> u64 { mix(@low, @high) }

inline fn mix(a: u64, b: u64) -> u64 {
  (x, y) = (a ^ 0x9e37_79b9_7f4a_7c15, b ^ 0xd6e8_feb8_6659_fd93)
  (x *% y) ^ x.mul_high(y)
}

spec fn Tag.byte(self, k: Int) -> u8 {
  require 0 <= k < 16

  if k < 8 { u8.wrap(@low >> (8 * k)) } else { u8.wrap(@high >> (8 * (k - 8))) }
}

// Says that this is the name's tag.
pub spec fn Tag.is_of(self, name: [u8]) -> Bool {
  if name.size > 16 {
    return name.size <= 1 << 48 and @is_long() and @low == hash_of_long(name)
  }

  every k in 0..16 {
    @byte(k) == if k < name.size { name[k] } else { 0xff }
  }
}

pub proof fn name_has_one_tag(name: [u8], a: Tag, b: Tag) {
  claim if a.is_of(name) and b.is_of(name) { a == b }
}

pub proof fn short_tag_has_one_name(tag: Tag, a: [u8], b: [u8]) {
  claim if is_utf8(a) and is_utf8(b) and tag.is_of(a) and tag.is_of(b) and not tag.is_long() {
    a == b
  }

  // Where the shorter name has padding, the longer would need a byte that UTF-8 never has.
  if a.size < b.size and is_utf8(b) { prove b[a.size] != 0xff }
  if b.size < a.size and is_utf8(a) { prove a[b.size] != 0xff }
}
