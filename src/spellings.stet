// A hash table that numbers names just as they're spelled in the file, with any quotes and spaces.
import masks

// Names are compared this many bytes at a time. So that many must be readable from a name's start,
// however short it is.
pub const margin = 32

// The table is compact, to stay in a core's cache. `records` has each name's number and size, as
// two u32s, and then its bytes. A slot has the place of a record, or 0 if it's empty.
pub type Spellings { slots: List<u32>, records: List<u8>, pub readonly size: Size = 0 }

// Where a name's record is. 0 is a record that matches no name.
pub type Place = u32

// A name in some text, and its hash.
pub data Name { start: Size, size: u32, hash: u32 }

const header_size = 8

// The names take more than 4 GB.
pub type Full {}

pub inline fn Name.of(text: [u8], start: Size, end: Size) -> Name {
  size = u32.of(end - start) else fail Full {}
  var first = text.load_le64(start), last = u64(size)
  if size >= 8 { last ^= text.load_le64(end - 8) } else { first &= (u64(1) << (8 * size)) - 1 }

  if size > 16 {
    for at in start + 8..end - 8 by 8 { first = mix(first, text.load_le64(at)) }
  }

  Name { start, size, hash: u32.wrap(mix(first, last)) }
}

inline fn mix(a: u64, b: u64) -> u64 {
  (x, y) = (a ^ 0x9e37_79b9_7f4a_7c15, b ^ 0xd6e8_feb8_6659_fd93)
  (x *% y) ^ x.mul_high(y)
}

pub fn Spellings.new() -> Spellings {
  var records = List.filled(header_size + margin, u8(0))
  records.store_le32(4, u32.max_value())
  Spellings { slots: List.filled(256, u32(0)), records }
}

pub inline fn Spellings.number_at(self, place: Place) -> u32 { @records.load_le32(place) }

// Says whether the name at `place` is the `size` bytes from `start`.
pub inline fn Spellings.matches(self, place: Place, text: [u8], start: Size, size: Size) -> Bool {
  at = Int(place) + header_size
  if size >= margin {
    return @records.load_le32(at - 4) == size
      and @records[at..at + size] == text[start..start + size]
  }

  (ours, theirs) = (@records[at - 4..at + margin], text[start..start + margin])
  same_bytes = masks.bitmask_x32(k => ours[k + 4] != theirs[k]).trailing_zeros()
  (ours.load_le32(0) == size) & (same_bytes >= size)
}

// Returns the place of the name, which gets the next number if it's new.
pub inline fn Spellings.find_or_add(edit self, text: [u8], name: Name) -> Place {
  var slot = @slot_of(name)
  loop {
    place = @slots[slot]
    if @matches(place, text, name.start, name.size) { return place }
    if place == 0 { return @add(slot, text[name.start..name.start + name.size]) }
    slot = (slot + 1) & (@slots.size - 1)
  }
}

inline fn Spellings.slot_of(self, name: Name) -> Size { Int(name.hash) & (@slots.size - 1) }

// A search reads a slot and then a record. To avoid waiting for memory, call these two in turn,
// each a good while before the next step.
pub inline fn Spellings.prefetch_slot(self, name: Name) { @slots.prefetch(@slot_of(name)) }

pub inline fn Spellings.prefetch_record(self, name: Name) {
  place = @slots[@slot_of(name)]
  @records.prefetch(place)
  @records.prefetch(Int(place) + header_size + margin - 1)
}

fn Spellings.add(edit self, slot: Size, name: [u8]) -> Place {
  at = @records.size - margin
  _end = u32.of(at + header_size + name.size) else fail Full {}
  @records.grow_by(header_size + name.size, 0)
  @records.store_le32(at, u32(@size))
  @records.store_le32(at + 4, u32(name.size))
  @records[at + header_size..at + header_size + name.size].copy_from(name)
  @slots[slot] = u32(at)
  @size += 1
  if 5 * @size > @slots.size { @grow() }
  u32(at)
}

fn Spellings.grow(edit self) {
  @slots = List.filled(2 * @slots.size, u32(0))
  var at: Size = header_size
  for _ in 0..@size {
    end = at + header_size + @records.load_le32(at + 4)
    var slot = @slot_of(Name.of(@records, at + header_size, end))
    while @slots[slot] != 0 { slot = (slot + 1) & (@slots.size - 1) }
    @slots[slot] = u32(at)
    at = end
  }
}

// Returns the names in order of their numbers.
pub fn Spellings.all(self) -> List<[u8]> {
  var at: Size = header_size
  List.filled_by(@size, _ => {
    start = at + header_size
    at = start + @records.load_le32(at + 4)
    @records[start..at]
  })
}
