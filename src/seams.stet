// Rules out readings of a table that comes before its records, once they can't end where it does.
//
// The layout only checks that after the last record. If an entry is one byte, a misread spot just
// adds an entry, so each spot would start a false reading that lasted until then.
import ./expressions { Register }
import ./lattices { Lattice, Node }
import ./layouts { Layout, Operation, Stream, main_stream }
import ./spans { Span }

// The table that `stream` reads has to end at the node in `end`, after the bytes in `size`.
pub data Seam { stream: Stream, end: Register, size: Register }

// Returns none unless the operation reads from such a table.
pub fn Seam.of(layout: Layout, operation: Operation) -> Seam? {
  stream = match operation {
    :number(field) => field.stream
    :bytes(field) => field.stream
    else => main_stream
  }

  if stream.is_main() { return none }

  // The parser notes where the table begins, skips it, and notes where it ends.
  begun = Operation.set(stream.cursor, :register(main_stream.cursor))
  at = try layout.instructions.find_where(it => it.operation == begun)
  :skip(field) = layout.instructions[at + 1].operation else return none
  :size(:register(size)) = field.extent else panic("a table's size is in a register")
  :set(end, _) = layout.instructions[at + 2].operation else panic("a table's end is noted")
  Seam { stream, end, size }
}

// Whether the table can still end as it should, if its stream gets to a node in `size` more bytes.
pub fn Seam.is_in_reach(self, lattice: Lattice, registers: [i128], node: Node, size: Int) -> Bool {
  left = Int(registers[@size] - registers[@stream.bytes_read]) - size
  from_node = lattice.bytes_after(node)
  from_end = lattice.bytes_after(Node.from_number(Size(registers[@end])))
  Span { low: from_node.low - from_end.low, high: from_node.high - from_end.high }.has(left)
}
