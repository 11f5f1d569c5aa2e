import ./lattices { Node }
import ./layouts { Width, main_stream }
import ./numbers

type Bound = any | one_range(u8, u8) | two_ranges(u8, u8)

fn field_of(width: Width, is_big_endian: Bool, bound: Bound, into: Register?) -> NumberField {
  top = i128(1) << (8 * width - 8)
  ranges: List<(i128, i128)> = match bound {
    :any => [(0, 256 * top - 1)]
    :one_range(a, b) => [(min(a, b) * top, max(a, b) * top)]
    :two_ranges(a, b) => [(0, a * top), (b * top, 255 * top)]
  }

  NumberField { stream: main_stream, width, is_big_endian, allowed: Values { ranges }, into }
}

test "a row reads what its numbers do one at a time" (
  drawn: List<(Width, Bool, Bound, Bool)>,
  bytes: [u8; 64],
) {
  file = bytes.map(byte => if byte is '\r' | '\n' { 0 } else { byte })
  lattice = Lattice(file, :any_to_lf)
  var row = Row(), expected = List.filled(drawn.size, i128(0)), is_allowed = true
  for index, (width, is_big_endian, bound, is_kept) in drawn {
    field = field_of(width, is_big_endian, bound, if is_kept { index } else { none })
    from = Node { cell: row.width }
    if not row.add(field) { break }

    var value: u64? = none
    numbers.each_value(lattice, from, field, number => value = number.value)
    if value is some(read) and is_kept { expected[index] = read }
    if value is none { is_allowed = false }
  }

  var registers = List.filled(drawn.size, i128(0))
  expect row.is_clear(lattice, 0) and row.read(file, edit registers) == is_allowed
  if is_allowed { expect registers == expected }
}
