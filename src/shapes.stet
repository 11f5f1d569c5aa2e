// Recognizes what a layout's loops are for, so that the sweep can treat them specially.
import ./expressions { Expression, Register }
import ./layouts { Layout, Repeat, main_stream }

// Returns the heads of the loops that an instruction is in.
pub fn loops_around(layout: Layout, at: Int) -> List<Repeat> {
  layout.instructions[..at].filter_map(instruction => {
    if instruction.operation is :repeat(head) and head.exit > at { some(head) } else { none }
  })
}

// Returns the offset that's required straight after a loop, if the loop can't change it.
pub fn limit_of(layout: Layout, at: Int, head: Repeat) -> Expression? {
  for instruction in layout.instructions[head.exit..] {
    :check(condition) = instruction.operation else return none
    limit = condition.solve_for(main_stream.bytes_read) else continue
    assigned = layout.instructions[at..head.exit].filter_map(inner => inner.operation.assigned())
    if not assigned.any(register => limit.reads(register)) { return limit }
  }

  none
}

// A name that only goes up or down by 1 in some loop, and is then compared once. `rounds` is how
// often the instruction at `change` must have run, in terms of the name's value before the loop.
pub data RunningCount { change: Int, check: Int, rounds: Expression }

pub fn running_count(layout: Layout) -> RunningCount? {
  for at, instruction in layout.instructions {
    :set(register, value) = instruction.operation else continue
    change = value.change_to(register) else continue
    goes_up = change == :constant(1)
    goes_down = change == :binary(:constant(0), :subtract, :constant(1))
    if not (goes_up or goes_down) or loops_around(layout, at).is_empty() { continue }
    check = only_check(layout, register, at) else continue
    :check(condition) = layout.instructions[check].operation else continue
    last = condition.solve_for(register) else continue
    if last.reads(main_stream.bytes_read) { continue }

    first = Expression.register(register)
    rounds: Expression = if goes_up {
      :binary(last, :subtract, first)
    } else {
      :binary(first, :subtract, last)
    }

    return RunningCount { change: at, check, rounds }
  }

  none
}

// Returns the one other instruction that reads a register, if that always runs once after `change`,
// and nothing else sets the register meanwhile.
fn only_check(layout: Layout, register: Register, change: Int) -> Int? {
  var found: Int? = none
  for at, instruction in layout.instructions {
    if at == change { continue }
    if instruction.operation.assigned() == register {
      if at > change or not loops_around(layout, at).is_empty() { return none }
    }

    if instruction.operation.reads(register) {
      if found is not none or at < change or is_in_block(layout, at) { return none }
      found = at
    }
  }

  found
}

fn is_in_block(layout: Layout, at: Int) -> Bool {
  List.filled_by(at, earlier => layout.successors(earlier)).flatten().any(next => next > at)
}

// A limit that's the sum of some stored numbers, the offset and a constant.
data Sum { numbers: List<Int> = [], constant: i128 = 0, term_count: Int = 0 }

// Names can stand for sums of names, so a short layout can have a vast number of terms.
const most_terms = 32

// Returns the most that each chunk's length can be, by the position of its instruction.
pub fn chunk_lengths(layout: Layout, most_bytes: Int) -> Map<Int, i128> {
  var found = Map<Int, i128>()
  for at, instruction in layout.instructions {
    :repeat(head) = instruction.operation else continue
    limit = limit_of(layout, at, head) else continue
    var sum = Sum {}
    if not sum.add(layout, limit) { continue }

    for number in sum.numbers.filter(number => number < at) {
      is_loop_next = layout.instructions[number..at].all(between => {
        between.operation is :number(_) | :set(_, _) | :check(_)
      })

      if is_loop_next { found[number] = most_bytes - sum.constant }
    }
  }

  found
}

// Returns false if the term may be negative, or is too long to look into.
fn Sum.add(edit self, layout: Layout, term: Expression) -> Bool {
  @term_count += 1
  if @term_count > most_terms { return false }

  match term {
    :constant(number) => @constant += number
    :register(register) => {
      if register == main_stream.bytes_read { return true }
      instructions = layout.instructions[..]
      at = instructions.find_where(it => it.operation.assigned() == register) else return false
      if instructions[at + 1..].any(it => it.operation.assigned() == register) { return false }
      if instructions[at].operation is :set(_, value) { return @add(layout, value) }
      @numbers.push(at)
    }
    :binary(left, :add, right) => return @add(layout, left) and @add(layout, right)
    :binary(left, :subtract, :constant(number)) => {
      @constant -= number
      return @add(layout, left)
    }
    :binary(_, _, _) => return false
  }

  true
}
