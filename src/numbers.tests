import ./series { Series }

fn short_value(cell: [u8]) -> F64? {
  var numbers = Numbers.new(), codes: [Code; chunk_size] = [0; chunk_size]
  numbers.set(7, concat([cell, ",9.9-9999"]), 0, cell.size)
  numbers.decode(edit codes)
  expect code_of_cell(cell) == codes[7]
  if codes[7] == not_short { none } else { Series.new().value(codes[7]) }
}

// These are the digits, their neighbors in ASCII, and the bytes that differ from a point by a bit.
const alphabet: [u8] = "0123456789..-/:*&,>+e \u{ae}".bytes

test "a short cell is read exactly as to_float reads it, or not at all" (picks: List<u8>) {
  cell = picks.first_items(10).map(pick => alphabet[pick % alphabet.size])
  if short_value(cell) is some(value) { expect value.bits() == cell.to_float()?.bits() }
}

test "every number of up to eight digits and a point is read as a short one" (
  digits: u32,
  is_negative: Bool,
) {
  for size in 1..=8 {
    whole = (Int(digits) * 7919).zero_pad(8).last_bytes(size)
    for point in 0..=size {
      body = if size == 8 { "{whole}" } else { "{whole[..point]}.{whole[point..]}" }
      for cell in [body, "{whole}"].map(each => if is_negative { "-{each}" } else { "{each}" }) {
        expect short_value(cell)?.bits() == cell.to_float()?.bits()
      }
    }
  }
}

test "no other byte passes for a digit or a point" {
  for byte in 0..256 {
    for at in 0..3 {
      var cell = copy "123".bytes
      cell[at] = u8(byte)
      is_short = byte is 0x30..=0x39 | 0x2e or (at == 0 and byte == 0x2d)
      expect (short_value(cell) is not none) == is_short
    }
  }

  for cell in ["", "-", ".", "-.", "1..", "1.2.3"] { expect short_value(cell) is none }
}
