// Recognizes a counted loop whose records have counts of their own, such as turns made of words.
import ./expressions { Expression, Register }
import ./layouts { Layout, NumberField, Operation, Repeat }
import ./shapes

// `body` reads one record wherever it begins, so it leaves out the checks that look at anything
// before the record. It has the instructions that follow the one at `head`.
pub data Nest { head: Int, body: List<Part> }

// Positions are in the body.
pub type Part = plain(Operation) | inner(InnerLoop) | left_out | end_of_round

// Each round takes at least `least_bytes`.
pub data InnerLoop { count: Expression, least_bytes: Int, exit: Int }

// The body is read by recursion.
const longest_body = 200

// Returns the last such loop that's in no other.
pub fn Nest.of(layout: Layout) -> Nest? {
  for at, instruction in reverse layout.instructions {
    :repeat(head) = instruction.operation else continue
    if head.rounds_left is none or not shapes.loops_around(layout, at).is_empty() { continue }
    body = body_of(layout, at + 1, head.exit) else continue
    if body.any(part => part is :inner(_)) { return Nest { head: at, body } }
  }

  none
}

// Returns none if a record's extent depends on anything outside it.
fn body_of(layout: Layout, start: Int, end: Int) -> List<Part>? {
  if end - start > longest_body { return none }

  var body = List<Part>(), known = Set<Register>()
  for at in start..end {
    operation = layout.instructions[at].operation
    if operation.table_cursor() is not none { return none }

    part: Part = match operation {
      :number(_) => :plain(operation)
      :bytes(field) => {
        if field.extent is :size(size) and not is_known(size, known) { return none }
        :plain(operation)
      }
      :check(condition) => if is_known(condition.subject, known) {
        :plain(operation)
      } else {
        :left_out
      }
      :set(_, value) => if is_known(value, known) { :plain(operation) } else { :left_out }
      :jump_unless(condition, target) => {
        if not is_known(condition.subject, known) { return none }
        :plain(:jump_unless(condition, target - start))
      }
      :jump(target) => if target < at { :end_of_round } else { :left_out }
      :repeat(head) => {
        if shapes.loops_around(layout, at).size > 1 { return none }
        count = layout.counter(try head.rounds_left).count
        if not is_known(count, known) { return none }
        :inner(InnerLoop {
          count,
          least_bytes: least_bytes(layout, at, head),
          exit: head.exit - start,
        })
      }
      :skip(_) | :guess(_) => return none
    }

    if part is :plain(_) and operation.assigned() is some(name) and is_set_once(layout, name) {
      known.add(name)
    }

    body.push(part)
  }

  body
}

fn is_known(expression: Expression, known: Set<Register>) -> Bool {
  var inputs = Set<Register>()
  expression.add_inputs(edit inputs)
  known.has_all(inputs)
}

fn is_set_once(layout: Layout, name: Register) -> Bool {
  layout.instructions.count(instruction => instruction.operation.assigned() == name) == 1
}

// Adds up the numbers that every round of a loop reads.
fn least_bytes(layout: Layout, head_at: Int, head: Repeat) -> Int {
  var total = 0, at = head_at + 1
  while at < head.exit {
    operation = layout.instructions[at].operation
    if operation is :number(field) { total += field.width }
    at = if operation is :jump_unless(_, target) { target } else { at + 1 }
  }

  total
}

// Returns the numbers that every record begins with.
pub fn Nest.first_fields(self) -> List<NumberField> {
  var fields = List<NumberField>()
  for part in @body {
    match part {
      :plain(:number(field)) => fields.push(field)
      :plain(:check(_) | :set(_, _)) | :left_out => {}
      else => break
    }
  }

  fields
}

// Returns the inner loop whose head is at this position in the layout, if there is one.
pub fn Nest.inner_loop(self, at: Int) -> read InnerLoop? {
  :inner(inner) = try @body.get(at - @head - 1) else return none
  inner
}
