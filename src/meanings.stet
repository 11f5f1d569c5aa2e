// What it means for a file to fit a layout, for claims to refer to. This knows nothing of damage,
// so a cursor is just an offset in the file.
import ./expressions { Expression, Register, exact_value, is_true }
import ./layouts { BytesField, Layout, NumberField, Operation, Stream, main_stream }

// `at` is the position of the next instruction.
pub data State { at: Int, registers: List<i128> }

pub spec data Reading { states: [State] }

pub spec fn fits(layout: Layout, file: [u8]) -> Bool {
  any reading: Reading { is_whole(layout, file, reading.states) }
}

pub spec fn is_whole(layout: Layout, file: [u8], states: [State]) -> Bool {
  last = states.last() else return false
  is_begun(layout, file, states)
    and last.at == layout.instructions.size
    and value_in(last, main_stream.cursor) == file.size
}

pub spec fn is_begun(layout: Layout, file: [u8], states: [State]) -> Bool {
  first = states.first() else return false
  first.at == 0
    and (every value in first.registers { value == 0 })
    and every i in 1..states.size { can_follow(layout, file, states[i - 1], states[i]) }
}

pub spec fn can_follow(layout: Layout, file: [u8], before: State, after: State) -> Bool {
  opaque

  instruction = layout.instructions.get(before.at) else return false
  goes_on = after.at == before.at + 1
  is_unchanged = after.registers == before.registers
  match instruction.operation {
    :number(field) => goes_on and reads_number(field, file, before, after)
    :bytes(field) | :skip(field) => goes_on and reads_bytes(field, file, before, after)
    :guess(cursor) => goes_on
      and value_in(before, main_stream.cursor) <= value_in(after, cursor) <= file.size
      and changes_only(before, after, [cursor])
    :check(condition) => goes_on and is_unchanged and is_true(condition, before.registers)
    :set(register, value) => goes_on
      and value_in(after, register) == exact_value(value, before.registers)
      and changes_only(before, after, [register])
    :jump_unless(condition, target) => is_unchanged
      and if is_true(condition, before.registers) { goes_on } else { after.at == target }
    :jump(target) => is_unchanged and after.at == target
    :repeat(head) => is_unchanged and match head.rounds_left {
      some(count) => if value_in(before, count) == 0 { after.at == head.exit } else { goes_on }
      none => goes_on or after.at == head.exit
    }
  }
}

pub spec fn reads_number(field: NumberField, file: [u8], before: State, after: State) -> Bool {
  bytes = bytes_passed(field.stream, file, before, after) else return false
  value = if field.is_big_endian { big_endian(bytes) } else { little_endian(bytes) }
  Stream { cursor, bytes_read } = field.stream
  bytes.size == field.width and field.allowed.include(value) and match field.into {
    some(name) =>
      value_in(after, name) == value and changes_only(before, after, [cursor, bytes_read, name])
    none => changes_only(before, after, [cursor, bytes_read])
  }
}

pub spec fn reads_bytes(field: BytesField, file: [u8], before: State, after: State) -> Bool {
  bytes = bytes_passed(field.stream, file, before, after) else return false
  end = value_in(after, field.stream.cursor)
  field.alphabet.spells(bytes)
    and changes_only(before, after, [field.stream.cursor, field.stream.bytes_read])
    and match field.extent {
      :size(size) => bytes.size == exact_value(size, before.registers)
      :until(some(terminator)) => end < file.size and file[end] == terminator
      :until(none) => end == file.size
    }
}

// The bytes that a stream's cursor has moved over, if it has counted them.
pub spec fn bytes_passed(stream: Stream, file: [u8], before: State, after: State) -> [u8]? {
  (start, end) = (value_in(before, stream.cursor), value_in(after, stream.cursor))
  counted = value_in(after, stream.bytes_read) - value_in(before, stream.bytes_read)
  if 0 <= start <= end <= file.size and counted == end - start { file[start..end] } else { none }
}

spec fn value_in(state: State, register: Register) -> Int {
  if register < state.registers.size { Int(state.registers[register]) } else { 0 }
}

spec fn changes_only(before: State, after: State, changed: [Register]) -> Bool {
  after.registers.size == before.registers.size and every register, value in before.registers {
    changed.has(register) or after.registers[register] == value
  }
}
