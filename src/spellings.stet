// A hash table that numbers names just as they're spelled in the file, with any quotes and spaces.
import ./names { NameList }
import ./tags { Tag, no_tag }

// A slot has a name's number plus one, or 0 if it's empty, and that's its position in `tags`. Most
// searches read only those two lists, which are small enough to stay in a core's cache.
pub type Spellings { slots: List<u32>, tags: List<Tag>, pub readonly names: NameList }

// Says that no name is listed twice, and that a search would find each one. It stays true as long
// as every name that's given is UTF-8, and comes with its own tag.
pub spec fn Spellings.is_sound(self) -> Bool {
  @tags.size == @names.size() + 1
    and (every number, name in @names.items() { is_tagged(name, @tags[number + 1]) })
    and @names.are_different()
    and (every position in @slots { position < @tags.size })
    and (every position in 1..@tags.size { can_find(@slots, @tags[position], position) })
}

spec fn is_tagged(name: [u8], tag: Tag) -> Bool {
  opaque
  is_utf8(name) and tag.is_of(name)
}

// Says that a search for the tag comes to `position` before it comes to an empty slot.
spec fn can_find(slots: [u32], tag: Tag, position: Int) -> Bool {
  any end in 0..slots.size {
    slots[end] == position and every slot in 0..slots.size {
      if is_on_way(home_of(tag, slots.size), slot, end) { slots[slot] != 0 }
    }
  }
}

spec fn home_of(tag: Tag, slot_count: Int) -> Int {
  opaque
  if 0 <= slot_count <= 1 << 48 { slot_of(tag, slot_count) } else { 0 }
}

// A search wraps around from the last slot to the first.
spec fn is_on_way(start: Int, slot: Int, end: Int) -> Bool {
  if start <= end { start <= slot < end } else { start <= slot or slot < end }
}

// Comparing tags, and then the names if they're long, comes to the same as comparing names.
proof fn tags_tell_names_apart(a: [u8], a_tag: Tag, b: [u8], b_tag: Tag) {
  about is_tagged(a, a_tag), is_tagged(b, b_tag)
  claim if is_tagged(a, a_tag) and is_tagged(b, b_tag) {
    (a == b) == (a_tag == b_tag and (not a_tag.is_long() or a == b))
  }

  tags.name_has_one_tag(a, a_tag, b_tag)
  tags.short_tag_has_one_name(a_tag, a, b)
}

pub fn Spellings.new() -> Spellings {
  claim result.is_sound() and result.names.size() == 0

  Spellings { slots: List.filled(256, u32(0)), tags: [no_tag], names: NameList.new() }
}

pub fn Spellings.into_names(take self) -> NameList { take @names }

inline fn slot_of(tag: Tag, slot_count: Size) -> Size { Int(tag.hash() >> 8) & (slot_count - 1) }

inline fn slot_after(slot: Size, slot_count: Size) -> Size {
  if slot + 1 < slot_count { slot + 1 } else { 0 }
}

// Returns the name's number, which is the next one if it's new.
pub fn Spellings.find_or_add(edit self, name: [u8], tag: Tag) -> u32 {
  claim @names.begins_with(old @names)
  claim if (old self).is_sound() and is_tagged(name, tag) {
    @is_sound() and @names.has_at(result, name)
  }

  var slot = slot_of(tag, @slots.size)
  spec home = home_of(tag, @slots.size)
  while @slots[slot] != 0 {
    invariant every passed, position in @slots {
      if is_on_way(home, passed, slot) {
        position != 0
          and if @is_sound() and is_tagged(name, tag) { not @names.has_at(position - 1, name) }
      }
    }

    number = @slots[slot] - 1
    if @tags[number + 1] == tag and (not tag.is_long() or @names.get(number) == name) {
      return number
    }

    slot = slot_after(slot, @slots.size)
  }

  // The name is new, since a search for it would have come this way.
  prove if @is_sound() and is_tagged(name, tag) {
    every had in @names.items() { had != name }
  }

  @slots[slot] = u32(@tags.size)
  @tags.push(tag)
  @names.push(name)
  prove can_find(@slots, tag, @tags.size - 1)
  prove if (old self).is_sound() and is_tagged(name, tag) { @is_sound() }
  if 5 * @tags.size > @slots.size { @grow() }
  u32(@names.size() - 1)
}

fn Spellings.grow(edit self) {
  claim if (old self).is_sound() { @is_sound() }

  @slots = List.filled(2 * @slots.size, u32(0))
  for position in 1..@tags.size {
    // Filling an empty slot never cuts off the way to a name that's already been placed.
    invariant every placed in 1..position { can_find(@slots, @tags[placed], placed) }

    var slot = slot_of(@tags[position], @slots.size)
    spec home = home_of(@tags[position], @slots.size)
    while @slots[slot] != 0 {
      invariant every passed in 0..@slots.size {
        if is_on_way(home, passed, slot) { @slots[passed] != 0 }
      }

      slot = slot_after(slot, @slots.size)
    }

    @slots[slot] = u32(position)
  }
}

// Does what `find_or_add` does for each of `tags`, where `name(i)` is the name for `tags[i]`. It
// makes a pass for each list that it reads, so that the waits for memory overlap.
pub inline fn Spellings.number_all(
  edit self,
  tags: [Tag],
  name: fn(Size) -> [u8],
  edit numbers: [u32],
) {
  require numbers.size == tags.size
  claim @names.begins_with(old @names)
  claim if (old self).is_sound()
      and every i, tag in tags { name(i) returns spelled and is_tagged(spelled, tag) } {
    @is_sound() and every i, number in numbers { @names.has_at(number, name(i)) }
  }

  for i, tag in tags {
    numbers[i] = u32.wrap(slot_of(tag, @slots.size))
    @slots.prefetch(numbers[i])
  }

  for edit number in numbers {
    number = @slots[number]
    @tags.prefetch(number)
  }

  for i, tag in tags {
    invariant if (old self).is_sound()
        and every k, each in tags { name(k) returns spelled and is_tagged(spelled, each) } {
      @is_sound() and every k in 0..i { @names.has_at(numbers[k], name(k)) }
    }

    numbers[i] = if tag.proves_same(@tags[numbers[i]]) {
      numbers[i] - 1
    } else {
      @find_or_add(name(i), tag)
    }
  }
}

// Returns the number of each name in the list.
pub simd fn Spellings.number_list(edit self, list: NameList) -> List<u32> {
  claim @names.begins_with(old @names) and result.size == list.size()
  claim if (old self).is_sound() and list.is_utf8() {
    @is_sound() and every i, name in list.items() { @names.has_at(result[i], name) }
  }

  var numbers = List.filled(list.size(), u32(0)), tags = List<Tag>()
  for first in 0..numbers.size by 256 {
    invariant if (old self).is_sound() and list.is_utf8() {
      @is_sound() and every i in 0..first { @names.has_at(numbers[i], list.items()[i]) }
    }

    end = min(first + 256, numbers.size)
    tags.clear()
    for i in first..end {
      invariant tags.size == i - first
      invariant if list.is_utf8() {
        every k, tag in tags { is_tagged(list.items()[first + k], tag) }
      }

      tags.push(Tag.of_name(list.get(i)))
    }

    @number_all(tags, i => list.get(first + i), edit numbers[first..end])
  }

  numbers
}
