// Lists of names that take no allocation for each.
import parallel
import ./spellings { Spellings }

// Name i is between `edges[i]` and `edges[i + 1]`.
pub type NameList { bytes: List<u8> = [], edges: List<Size> = [0] }
  claim @edges.last() == @bytes.size and every edge in @edges { edge <= @bytes.size }
  claim every i in 1..@edges.size { @edges[i - 1] <= @edges[i] }

pub spec fn NameList.items(self) -> [[u8]] {
  opaque

  claim result.size == @size()

  range_list(0, @size()).map(number => @bytes[@edges[number]..@edges[number + 1]])
}

pub spec fn NameList.has_at(self, number: Int, name: [u8]) -> Bool {
  0 <= number < @size() and @items()[number] == name
}

pub spec fn NameList.begins_with(self, other: NameList) -> Bool {
  every number, name in other.items() { @has_at(number, name) }
}

pub spec fn NameList.are_different(self) -> Bool {
  every j in 0..@size() {
    every i in 0..j { @items()[i] != @items()[j] }
  }
}

pub spec fn NameList.is_utf8(self) -> Bool {
  every name in @items() { is_utf8(name) }
}

pub fn NameList.new() -> NameList { NameList {} }

// Returns an empty list that has room for as much as another holds.
pub fn NameList.with_room_of(other: NameList) -> NameList {
  var list = NameList {}
  list.bytes.reserve_exact(other.bytes.size)
  list.edges.reserve_exact(other.size())
  list
}

// Lists the keys of a Map that numbers them in order.
pub fn NameList.of<N>(numbers: Map<Text, N>) -> NameList {
  claim result.is_utf8()

  var list = NameList {}
  for name, _ in numbers { list.push(name) }
  list
}

pub fn NameList.size(self) -> Size { @edges.size - 1 }

pub fn NameList.get(self, number: Size) -> [u8] {
  claim number < @size() and result == @items()[number]

  @bytes[@edges[number]..@edges[number + 1]]
}

// The name has to be UTF-8.
pub fn NameList.push(edit self, name: [u8]) {
  claim @size() == old @size() + 1 and @items()[old @size()] == name
  claim every number, had in old @items() { @items()[number] == had }
  claim if (old self).is_utf8() and is_utf8(name) { @is_utf8() }

  @bytes.extend(name)
  @edges.push(@bytes.size)
}

pub spec fn are_different(names: [Text]) -> Bool {
  every j in 0..names.size {
    every i in 0..j { names[i] != names[j] }
  }
}

// Says that `numbers` has the position in `all` of each name in the list.
pub spec fn NameList.is_numbered(self, numbers: [u32], all: [Text]) -> Bool {
  numbers.size == @size()
    and every i, number in numbers { number < all.size and all[number].bytes == @items()[i] }
}

// Returns the different names in order, and the position there of each name in each list.
pub fn sort(lists: [NameList]) -> (List<Text>, List<List<u32>>) {
  proved require every list in lists { list.is_utf8() }

  // A name gets exactly one number, whichever lists it's in, and no other name gets that number.
  claim are_different(result.0)
  claim result.1.size == lists.size
    and every i, list in lists { list.is_numbered(result.1[i], result.0) }

  var different = Spellings.new(), numbers = List<List<u32>>()
  for done, list in lists {
    invariant every k in 0..done {
      numbers[k].size == lists[k].size()
        and every i, name in lists[k].items() { different.names.has_at(numbers[k][i], name) }
    }

    numbers.push(different.number_list(list))
  }

  (sorted, positions) = different.names.sorted()
  (sorted, numbers.map(list => list.map(number => positions[number])))
}

// Returns the names in order, and the position there of each.
fn NameList.sorted(self) -> (List<Text>, List<u32>) {
  claim if @are_different() { are_different(result.0) }
  claim @is_numbered(result.1, result.0)

  var order = List.filled_by(@size(), number => (@get(number), number))
  parallel.sort_owned(edit order, (a, b) => a.0.less(b.0))

  var positions = List.filled(order.size, u32(0))
  for position, (_, number) in order {
    invariant every k in 0..position { positions[order[k].1] == k }

    positions[number] = u32(position)
  }

  (order.map(((name, _)) => copy (name.utf8() else panic("names are UTF-8"))), positions)
}
