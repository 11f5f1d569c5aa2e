// Reads an undamaged file by its layout, to confirm that a repair fits. It does no searching, so
// it has to be told which way to go wherever the layout leaves a choice.
import ./layouts { BytesField, Layout, NumberField, Stream, main_stream }
import ./meanings { Reading, State, can_follow, fits, is_begun }

// For each instruction, the offsets at which its loop ends or its table begins, last first. A
// loop's offsets are those of its `stream`.
pub type Route = List<List<Size>>

// The file doesn't fit, or the route is wrong.
data Stuck {}

pub fn confirms(layout: Layout, file: [u8], take route: Route) -> Bool {
  claim if result { fits(layout, file) }

  var state = State { at: 0, registers: List.filled(layout.register_count, i128(0)) }
  spec var reading = Reading { states: [state] }
  while state.at != layout.instructions.size {
    invariant is_begun(layout, file, reading.states) and reading.states.last() == state

    advance(layout, file, edit route[state.at], edit state) catch _ { return false }
    spec reading = Reading { states: reading.states + [state] }
  }

  state.registers[main_stream.cursor] == file.size
}

inline fn advance(layout: Layout, file: [u8], edit choices: List<Size>, edit state: State) {
  claim if succeeds { can_follow(layout, file, old state, state) }

  var next = state.at + 1
  match layout.instructions[state.at].operation {
    :number(field) => read_number(field, file, edit state)
    :bytes(field) | :skip(field) => read_bytes(field, file, edit state)
    :guess(cursor) => {
      start = choices.pop() else fail Stuck {}
      if not state.registers[main_stream.cursor] <= start <= file.size { fail Stuck {} }
      state.registers[cursor] = start
    }
    :check(condition) => if not condition.holds(state.registers) { fail Stuck {} }
    :set(register, value) => state.registers[register] = value.value(state.registers)
    :jump_unless(condition, target) => if not condition.holds(state.registers) { next = target }
    :jump(target) => next = target
    :repeat(head) => if head.rounds_left is some(count) {
      if state.registers[count] == 0 { next = head.exit }
    } else if choices.last() is some(end) and end == state.registers[head.stream.cursor] {
      _ = choices.pop()
      next = head.exit
    }
  }

  state.at = next
}

inline fn read_number(field: NumberField, file: [u8], edit state: State) {
  claim if succeeds { meanings.reads_number(field, file, old state, state) }
  claim state.at == old state.at

  start = Size(state.registers[field.stream.cursor])
  bytes = file.slice(start, start + field.width) else fail Stuck {}
  value = if field.is_big_endian { big_endian_value(bytes) } else { little_endian_value(bytes) }
  if not field.allowed.has(value) { fail Stuck {} }

  pass(field.stream, field.width, edit state)
  if field.into is some(name) {
    if name == field.stream.cursor or name == field.stream.bytes_read {
      panic("a name has a register of its own")
    }

    state.registers[name] = value
  }
}

inline fn big_endian_value(bytes: [u8]) -> u64 {
  claim result == big_endian(bytes)

  var value: u64 = 0
  for byte in bytes { value = value * 256 + byte }
  value
}

inline fn little_endian_value(bytes: [u8]) -> u64 {
  claim result == little_endian(bytes)

  var value: u64 = 0
  for byte in reverse bytes { value = value * 256 + byte }
  value
}

inline fn read_bytes(field: BytesField, file: [u8], edit state: State) {
  claim if succeeds { meanings.reads_bytes(field, file, old state, state) }
  claim state.at == old state.at

  start = Size(state.registers[field.stream.cursor])
  var limit = file.size
  if field.extent is :size(stated) {
    size = stated.value(state.registers)
    if not 0 <= size <= file.size - start { fail Stuck {} }
    limit = start + Size(size)
  }

  // A field's terminator isn't in its alphabet.
  end = field.alphabet.skip_with_pairs(file, start, limit)
  is_whole = if field.extent is :until(some(byte)) { file.get(end) == byte } else { end == limit }
  if not is_whole { fail Stuck {} }
  pass(field.stream, Size(end - start), edit state)
}

inline fn pass(stream: Stream, size: Size, edit state: State) {
  require stream.cursor != stream.bytes_read

  state.registers[stream.cursor] += size
  state.registers[stream.bytes_read] += size
}
