// Narrows down where a table that comes after its records can begin, by its distance from the end
// of the file. That's often known from a count in the header.
import ./expressions { Expression, Register }
import ./layouts { Layout, main_stream }
import ./shapes

// The sizes of a table and of all that comes after it.
pub type Tail = List<Expression>

const here = main_stream.bytes_read

// Returns none unless all those sizes are known when the guess is made.
pub fn find(layout: Layout, guess_at: Int) -> Tail? {
  instructions = layout.instructions[..]
  :guess(cursor) = instructions[guess_at].operation else panic("a tail is for a guess")
  table = layout.late_tables.first_where(it => it.stream.cursor == cursor)
    else panic("a guess is for a late table")

  var sizes = List<Expression>()
  for at in table.added_at..instructions.size {
    if layout.late_tables.first_where(it => it.added_at == at) is some(passed) {
      sizes.push(passed.size)
      continue
    }

    match instructions[at].operation {
      :number(field) if field.stream.is_main() => sizes.push(:constant(field.width))
      :bytes(field) if field.stream.is_main() => {
        :size(size) = field.extent else return none
        sizes.push(size)
      }
      :check(_) | :set(_, _) => {}
      // A branch that only sets registers, as a table's place has, changes no size.
      :jump_unless(_, target)
        if instructions[at + 1..target].all(it => it.operation is :set(_, _)) => {}
      else => return none
    }
  }

  var inputs = Set<Register>()
  for size in sizes { size.add_inputs(edit inputs) }
  if inputs.all(input => is_settled(layout, input, guess_at)) { sizes } else { none }
}

// Whether a name keeps its value once this instruction has been reached.
fn is_settled(layout: Layout, name: Register, at: Int) -> Bool {
  if name == here { return false }
  for position, instruction in layout.instructions {
    if instruction.operation.assigned() != name { continue }
    if position > at or shapes.loops_around(layout, position).any(head => head.exit > at) {
      return false
    }
  }

  true
}
