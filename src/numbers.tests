import ./expressions { Values }
import ./layouts { main_stream }

// Describes each way to read a two-byte number at the start of "\n\n", after any-to-lf.
fn ways(is_big_endian: Bool, highest: Int) -> List<Text> {
  lattice = Lattice("\n\n", :any_to_lf)
  allowed = Values.between(0, highest)
  field = NumberField { stream: main_stream, width: 2, is_big_endian, allowed, into: none }
  var found = List<Text>()
  each_value(lattice, Node { cell: 0 }, field, number => {
    var text = number.value.hex(4)
    number.spelling().each_reading(lattice, (cell, reading) => text.add(" {cell}:{reading.label}"))
    found.push(text)
  })

  found.sorted()
}

test ways {
  true, 0xffff  => ["0a0a 1:LF 0:LF", "0a0d 1:CR 0:LF", "0a0d 1:CRLF 0:LF", "0d0a 0:CRLF", "0d0d 1:CR 0:CR", "0d0d 1:CRLF 0:CR"]
  false, 0x0aff => ["0a0a 1:LF 0:LF", "0a0d 0:CRLF"]
  false, 0x00ff => []
}
