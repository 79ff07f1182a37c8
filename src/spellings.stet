// A hash table that numbers names just as they're spelled in the file, with any quotes and spaces.
import ./names { NameList }

// This many bytes must be readable from a name's start, however short it is.
pub const margin = 16

// A name of up to 16 bytes is its own tag, padded with 0xff. A longer one's has a hash of it, and
// then `long_mark`. Neither that nor the padding can be part of UTF-8.
pub data Tag { low: u64, high: u64 }

const long_mark: u64 = 0xfe

// This is no name's tag.
pub const no_tag = Tag { low: 0, high: 0xfd }

const paddings: [Tag; 17] = padding_for_each_size()

fn padding_for_each_size() -> [Tag; 17] {
  var all = [Tag { low: 0, high: 0 }; 17]
  for size in 0..8 {
    all[size] = Tag { low: ~u64(0) <<% (8 * size), high: ~u64(0) }
    all[size + 8].high = ~u64(0) <<% (8 * size)
  }

  all
}

// `text[start..end]` has to be UTF-8.
pub inline fn Tag.of(text: [u8], start: Int, end: Int) -> Tag {
  bytes = text[start..start + margin]
  size = end - start
  if 0 <= size <= 16 {
    padding = paddings[size]
    return Tag { low: bytes.load_le64(0) | padding.low, high: bytes.load_le64(8) | padding.high }
  }

  var hash = mix(u64(size), text.load_le64(end - 8))
  for at in start..end - 8 by 8 { hash = mix(hash, text.load_le64(at)) }
  Tag { low: hash, high: long_mark }
}

inline fn Tag.of_name(name: [u8]) -> Tag {
  if name.size >= margin { return Tag.of(name, 0, name.size) }
  var padded = [u8(0); margin]
  padded[..name.size].copy_from(name)
  Tag.of(padded, 0, name.size)
}

// Says whether two names are sure to be the same, which two long ones never are.
inline fn Tag.proves_same(self, other: Tag) -> Bool {
  ((@low ^ other.low) | (@high ^ other.high) == 0) & (@high != long_mark)
}

inline fn mix(a: u64, b: u64) -> u64 {
  (x, y) = (a ^ 0x9e37_79b9_7f4a_7c15, b ^ 0xd6e8_feb8_6659_fd93)
  (x *% y) ^ x.mul_high(y)
}

// A slot has a name's number plus one, or 0 if it's empty, and that's its position in `tags`. Most
// searches read only those two lists, which are small enough to stay in a core's cache.
pub type Spellings { slots: List<u32>, tags: List<Tag>, pub readonly names: NameList }

pub fn Spellings.new() -> Spellings {
  Spellings { slots: List.filled(256, u32(0)), tags: [no_tag], names: NameList.new() }
}

pub fn Spellings.into_names(take self) -> NameList { take @names }

inline fn slot_of(tag: Tag, slot_count: Size) -> Size {
  Int(mix(tag.low, tag.high) >> 8) & (slot_count - 1)
}

// Returns the name's number, which is the next one if it's new.
pub fn Spellings.find_or_add(edit self, name: [u8], tag: Tag) -> u32 {
  var slot = slot_of(tag, @slots.size)
  while @slots[slot] != 0 {
    number = @slots[slot] - 1
    if @tags[number + 1] == tag and (tag.high != long_mark or @names.get(number) == name) {
      return number
    }

    slot = (slot + 1) & (@slots.size - 1)
  }

  @slots[slot] = u32(@tags.size)
  @tags.push(tag)
  @names.push(name)
  if 5 * @tags.size > @slots.size { @grow() }
  u32(@names.size() - 1)
}

fn Spellings.grow(edit self) {
  @slots = List.filled(2 * @slots.size, u32(0))
  for position in 1..@tags.size {
    var slot = slot_of(@tags[position], @slots.size)
    while @slots[slot] != 0 { slot = (slot + 1) & (@slots.size - 1) }
    @slots[slot] = u32(position)
  }
}

// Does what `find_or_add` does for each of `tags`, where `name(i)` is the name for `tags[i]`. It
// makes a pass for each list that it reads, so that the waits for memory overlap.
pub inline fn Spellings.number_all(
  edit self,
  tags: [Tag],
  name: fn(Size) -> [u8],
  edit numbers: [u32],
) {
  require numbers.size == tags.size

  for i, tag in tags {
    numbers[i] = u32.wrap(slot_of(tag, @slots.size))
    @slots.prefetch(numbers[i])
  }

  for edit number in numbers {
    number = @slots[number]
    @tags.prefetch(number)
  }

  for i, tag in tags {
    numbers[i] = if tag.proves_same(@tags[numbers[i]]) {
      numbers[i] - 1
    } else {
      @find_or_add(name(i), tag)
    }
  }
}

// Returns the number of each name in the list.
pub simd fn Spellings.number_list(edit self, list: NameList) -> List<u32> {
  var numbers = List.filled(list.size(), u32(0)), tags = List<Tag>()
  for first in 0..numbers.size by 256 {
    end = min(first + 256, numbers.size)
    tags.clear()
    for i in first..end { tags.push(Tag.of_name(list.get(i))) }
    @number_all(tags, i => list.get(first + i), edit numbers[first..end])
  }

  numbers
}
