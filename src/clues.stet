// Narrows down where an index that comes after its records can begin.
//
// Its first entry has the first record's offset, and that's known when the guess is made. So the
// bytes of that number can be searched for.
import ./budgets { Meter }
import ./expressions { Expression, Register }
import ./lattices { Lattice, Node }
import ./layouts { Layout, NumberField, main_stream }

// A field that's `distance` bytes into a table has to have this value.
pub data Clue { distance: Size, field: NumberField, value: Expression }

// Looks at the instructions that follow a guess.
pub fn find(layout: Layout, guess_at: Int) -> Clue? {
  :guess(cursor) = layout.instructions[guess_at].operation else panic("a clue is for a guess")
  var fields = List<NumberField>(), assigned = List<Register>()
  for instruction in layout.instructions[guess_at + 1..] {
    match instruction.operation {
      :number(field) if field.stream.cursor == cursor => {
        fields.push(field)
        if field.into is some(register) { assigned.push(register) }
      }
      :set(register, _) if fields.is_empty() => assigned.push(register)
      // A `from` block begins with a jump to its first line.
      :jump(target) if target > guess_at => {}
      :check(condition) => {
        var distance = 0
        for field in fields {
          if field.into is some(register)
              and condition.solve_for(register) is some(value)
              and value.reads(main_stream.bytes_read)
              and not assigned.any(other => value.reads(other)) {
            return Clue { distance, field, value }
          }

          distance += field.width
        }
      }
      else => return none
    }
  }

  none
}

// Some bytes that no transfer changes, which come `distance` bytes into a table.
pub type Landmark { bytes: List<u8>, distance: Size }

pub fn no_landmark() -> Landmark { Landmark { bytes: [], distance: 0 } }

// A value that's too large for the field is cut short, and will fail its check.
pub fn Clue.landmark(self, value: i128) -> Landmark {
  var bytes = u64.wrap(value).le_bytes()[..@field.width].list()
  if @field.is_big_endian { bytes.reverse() }

  var best = no_landmark(), start = 0
  for end in 0..=bytes.size {
    if end < bytes.size and bytes[end] is not '\r' | '\n' { continue }
    if end - start > best.bytes.size {
      best = Landmark { bytes: bytes[start..end], distance: @distance + start }
    }

    start = end + 1
  }

  best
}

// Calls `visit` with the nodes from `first` on that are near enough before the landmark, in order.
pub fn Landmark.each_start<E>(self, lattice: Lattice, first: Node, visit: fn(Node) fails E) {
  var node = first
  while lattice.damaged[node.cell..].find_bytes(@bytes) is some(ahead) {
    Meter.spend(:byte_scanned, ahead)
    found = node.cell + ahead
    earliest = found - @distance * lattice.spot_width
    if earliest > node.cell { node = Node { cell: earliest } }
    while node.cell <= found {
      Meter.spend(:table_start, 1)
      visit(node)
      node = lattice.next_node(node) else return
    }
  }

  Meter.spend(:byte_scanned, lattice.damaged.size - node.cell)
}
