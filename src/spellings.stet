// A hash table that numbers names just as they're spelled in the file, with any quotes and spaces.
import ./names { NameList }
import ./tags { Tag, no_tag }

// A slot has a name's number plus one, or 0 if it's empty, and that's its position in `tags`. Most
// searches read only those two lists, which are small enough to stay in a core's cache.
pub type Spellings { slots: List<u32>, tags: List<Tag>, pub readonly names: NameList }

pub fn Spellings.new() -> Spellings {
  Spellings { slots: List.filled(256, u32(0)), tags: [no_tag], names: NameList.new() }
}

pub fn Spellings.into_names(take self) -> NameList { take @names }

inline fn slot_of(tag: Tag, slot_count: Size) -> Size { Int(tag.hash() >> 8) & (slot_count - 1) }

// Returns the name's number, which is the next one if it's new.
pub fn Spellings.find_or_add(edit self, name: [u8], tag: Tag) -> u32 {
  var slot = slot_of(tag, @slots.size)
  while @slots[slot] != 0 {
    number = @slots[slot] - 1
    if @tags[number + 1] == tag and (not tag.is_long() or @names.get(number) == name) {
      return number
    }

    slot = (slot + 1) & (@slots.size - 1)
  }

  @slots[slot] = u32(@tags.size)
  @tags.push(tag)
  @names.push(name)
  if 5 * @tags.size > @slots.size { @grow() }
  u32(@names.size() - 1)
}

fn Spellings.grow(edit self) {
  @slots = List.filled(2 * @slots.size, u32(0))
  for position in 1..@tags.size {
    var slot = slot_of(@tags[position], @slots.size)
    while @slots[slot] != 0 { slot = (slot + 1) & (@slots.size - 1) }
    @slots[slot] = u32(position)
  }
}

// Does what `find_or_add` does for each of `tags`, where `name(i)` is the name for `tags[i]`. It
// makes a pass for each list that it reads, so that the waits for memory overlap.
pub inline fn Spellings.number_all(
  edit self,
  tags: [Tag],
  name: fn(Size) -> [u8],
  edit numbers: [u32],
) {
  require numbers.size == tags.size

  for i, tag in tags {
    numbers[i] = u32.wrap(slot_of(tag, @slots.size))
    @slots.prefetch(numbers[i])
  }

  for edit number in numbers {
    number = @slots[number]
    @tags.prefetch(number)
  }

  for i, tag in tags {
    numbers[i] = if tag.proves_same(@tags[numbers[i]]) {
      numbers[i] - 1
    } else {
      @find_or_add(name(i), tag)
    }
  }
}

// Returns the number of each name in the list.
pub simd fn Spellings.number_list(edit self, list: NameList) -> List<u32> {
  var numbers = List.filled(list.size(), u32(0)), tags = List<Tag>()
  for first in 0..numbers.size by 256 {
    end = min(first + 256, numbers.size)
    tags.clear()
    for i in first..end { tags.push(Tag.of_name(list.get(i))) }
    @number_all(tags, i => list.get(first + i), edit numbers[first..end])
  }

  numbers
}
