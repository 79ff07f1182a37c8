// Lists of names that take no allocation for each.
import parallel
import ./spellings { Spellings }

// Name i is between `bounds[i]` and `bounds[i + 1]`.
pub type NameList { bytes: List<u8> = [], bounds: List<Size> = [0] }
  claim @bounds.last() == @bytes.size and every bound in @bounds { bound <= @bytes.size }
  claim every i in 1..@bounds.size { @bounds[i - 1] <= @bounds[i] }

pub spec fn NameList.items(self) -> [[u8]] {
  claim result.size == @size()

  range_list(0, @size()).map(number => @bytes[@bounds[number]..@bounds[number + 1]])
}

pub fn NameList.new() -> NameList { NameList {} }

// Returns an empty list that has room for as much as another holds.
pub fn NameList.with_room_of(other: NameList) -> NameList {
  var list = NameList {}
  list.bytes.reserve_exact(other.bytes.size)
  list.bounds.reserve_exact(other.size())
  list
}

// Lists the keys of a Map that numbers them in order.
pub fn NameList.of<N>(numbers: Map<Text, N>) -> NameList {
  var list = NameList {}
  for name, _ in numbers { list.push(name) }
  list
}

pub fn NameList.size(self) -> Size { @bounds.size - 1 }

pub fn NameList.get(self, number: Size) -> [u8] {
  claim number < @size() and result == @items()[number]

  @bytes[@bounds[number]..@bounds[number + 1]]
}

// The name has to be UTF-8.
pub fn NameList.push(edit self, name: [u8]) {
  claim @size() == old @size() + 1 and @items()[old @size()] == name
  claim every number, had in old @items() { @items()[number] == had }

  @bytes.extend(name)
  @bounds.push(@bytes.size)
}

// Returns the different names in order, and the position there of each name in each list.
pub fn sort(lists: [NameList]) -> (List<Text>, List<List<u32>>) {
  var different = Spellings.new()
  var numbers = lists.map(list => different.number_list(list))
  var sorted =
    List.filled_by(different.names.size(), number => (different.names.get(number), number))
  parallel.sort_owned(edit sorted, (a, b) => a.0.less(b.0))

  var positions = List.filled(sorted.size, u32(0))
  for position, (_, number) in sorted { positions[number] = u32(position) }
  for edit list in numbers {
    for edit number in list { number = positions[number] }
  }

  (sorted.map(((name, _)) => copy (name.utf8() else panic("names are UTF-8"))), numbers)
}
