// Rules out readings of a table that comes before its records, once they can't end where it does.
//
// The layout only checks that after the last record. If an entry is one byte, a misread spot just
// adds an entry, so each spot would start a false reading that lasted until then.
import ./lattices { Lattice, Node }
import ./layouts { EarlyTable, Layout, Operation }
import ./spans { Span }

// Where such a table has to end.
pub data Seam { table: EarlyTable }

// Returns none unless the operation reads from such a table.
pub fn Seam.of(layout: Layout, operation: Operation) -> Seam? {
  cursor = try operation.table_cursor()
  Seam { table: try layout.early_tables.first_where(table => table.stream.cursor == cursor) }
}

// Whether the table can still end as it should, if its stream gets to a node in `size` more bytes.
pub fn Seam.is_in_reach(self, lattice: Lattice, registers: [i128], node: Node, size: Int) -> Bool {
  left = Int(registers[@table.size] - registers[@table.stream.bytes_read]) - size
  from_node = lattice.bytes_after(node)
  from_end = lattice.bytes_after(Node.from_number(Size(registers[@table.end])))
  Span { low: from_node.low - from_end.low, high: from_node.high - from_end.high }.has(left)
}
