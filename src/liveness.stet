// Works out which registers can still matter at each instruction. The search ignores the others
// when it compares two states, and that's what lets different readings of the past share one
// future.
import ./expressions { Register }
import ./layouts { Layout, Operation, main_stream }

// Returns the live registers at the start of each instruction, and then at the program's end.
pub fn live_registers(layout: Layout) -> List<List<Register>> {
  live_between(layout, 0, layout.instructions.size).map(registers => registers.keys())
}

// Returns the registers that decide how many rounds a loop could go on for, if it had no count.
pub fn loop_inputs(layout: Layout, at: Int) -> List<Register> {
  :repeat(head) = layout.instructions[at].operation else return []
  live_between(layout, at, head.exit)[at].keys().filter(register => head.rounds_left != register)
}

// Treats the instructions from `start` to `end` as if they were the whole program.
fn live_between(layout: Layout, start: Int, end: Int) -> List<Set<Register>> {
  var live = List.filled(end, Set<Register>())
  live.push(Set.of([main_stream.cursor]))
  var has_changed = true
  while replace(edit has_changed, false) {
    for at in reverse start..end {
      var after = Set<Register>()
      for successor in layout.successors(at) { after.add_all(live[successor]) }
      before = live_before(layout.instructions[at].operation, after)
      if before != live[at] { (live[at], has_changed) = (before, true) }
    }
  }

  live
}

// A field adds to `bytes_read`, but that only matters if a later instruction looks at the sum.
fn live_before(operation: Operation, take live: Set<Register>) -> Set<Register> {
  match operation {
    :number(field) => {
      if field.into is some(register) { _ = live.swap_remove(register) }
      live.add(field.stream.cursor)
    }
    :bytes(field) | :skip(field) => {
      if field.extent is :size(size) { size.add_inputs(edit live) }
      live.add(field.stream.cursor)
    }
    :guess(cursor) => {
      _ = live.swap_remove(cursor)
      live.add(main_stream.cursor)
    }
    :check(condition) | :jump_unless(condition, _) => condition.subject.add_inputs(edit live)
    :set(register, value) => if live.swap_remove(register) { value.add_inputs(edit live) }
    :repeat(head) => if head.rounds_left is some(register) { live.add(register) }
    :jump(_) => {}
  }

  live
}
