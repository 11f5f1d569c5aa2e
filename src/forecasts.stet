// Works out how many bytes a Series has, before the sweep reads it.
//
// Texts that lie back to back can each end in several places, and nothing shows which was right
// until the file ends. So after k spots the sweep would have k threads. But their sizes can be
// added up without reading them, and a thread that knows how many bytes are left can drop each end
// that leaves too many or too few. If the texts had one kind of ending, that's every wrong one.
import ./budgets { Meter, TooLarge }
import ./expressions { Expression, Register, register_bytes }
import ./lattices { Lattice, Node }
import ./layouts { BytesField, Stream, main_stream }
import ./numbers
import ./runs
import ./series { Series }
import ./spans { Span }

const here = main_stream.bytes_read

data State { at: Int, registers: List<i128> }

// A state that waits, or the key of one that has been seen, apart from its registers.
const state_bytes = 64

// One way to read a table's field.
data Move { to: Node, size: Int, value: u64 = 0 }

const move_bytes = 32

// This follows every reading of the tables. The main stream stays at its first node, and only its
// offset moves.
type Forecast {
  series: read Series,
  lattice: read Lattice,
  state: State,
  first_offset: i128,
  first_cell: Int,
  possible: Span,      // The bytes that an original can have from the first node on.
  allowed_until: Int,  // The cells before this one are known to be in the series' alphabet.
  effort_left: Int,
  found: Span = spans.empty,
  moves: List<Move> = [],
  waiting: List<State> = [],
  // The instruction and live registers of each state that has waited.
  seen: Set<List<i128>> = Set(),
}

// Bounds the bytes that are left in any original that fits, if the series begins with these
// registers. Returns none if that wouldn't help, or would take more than the effort that's left.
pub fn bytes_left(
  series: Series,
  lattice: Lattice,
  registers: [i128],
  edit effort_left: Int,
) -> Span? {
  first = Node.from_number(Size(registers[main_stream.cursor]))
  possible = lattice.bytes_after(first)
  if possible.is_single() or effort_left <= 0 { return none }

  var forecast = Forecast {
    series,
    lattice,
    state: State { at: series.start, registers },
    first_offset: registers[here],
    first_cell: first.cell,
    possible,
    allowed_until: first.cell,
    effort_left,
  }

  found = some(forecast.run()) catch TooLarge {} { none }
  effort_left = forecast.effort_left
  found
}

simd fn Forecast.run(edit self) -> Span {
  loop {
    while @take_step() {}
    @state = @waiting.pop() else return @found
  }
}

// Returns false if this state doesn't go on.
inline fn Forecast.take_step(edit self) -> Bool {
  @exert(1)
  at = @state.at
  operations = @series.operations[..]
  operation = operations.get(at) else {
    @found = @found.joined(Span.only(@counted()).overlap(@possible))
    return false
  }

  @state.at += 1
  match operation {
    :number(field) => {
      if field.stream.is_main() { return @count(at, field.width) }
      numbers.each_value(@lattice, @node(field.stream), field, number => {
        @add_move(Move { to: number.to, size: field.width, value: number.value })
      })

      return @make_moves(at, field.stream, field.into)
    }
    :bytes(field) => {
      if field.stream.is_main() and field.extent is :size(size) { return @count(at, @value(size)) }
      @list_runs(field)
      return @make_moves(at, field.stream, none)
    }
    :check(condition) => return condition.allowed.has(@value(condition.subject))
    :set(register, value) => @state.registers[register] = @value(value)
    :jump_unless(condition, target) => if not condition.allowed.has(@value(condition.subject)) {
      @state.at = target
    }
    :jump(target) => @state.at = target
    :repeat(head) => if head.rounds_left is not some(register) {
      @postpone(State { ..@state, at: head.exit })
    } else if @state.registers[register] == 0 {
      @state.at = head.exit
    }
    :skip(_) | :guess(_) => panic("a series has no such part")
  }

  true
}

// Passes some bytes of the main stream. Returns false if the file can't have them.
inline fn Forecast.count(edit self, at: Int, size: i128) -> Bool {
  if not 0 <= size <= @possible.high - @counted() { return false }
  @state.registers[here] += size

  // This soon drops a table that's taken to end too early. No cell stands for more than two bytes.
  passed = @first_cell + @counted() / 2
  if at >= @series.texts_end or passed <= @allowed_until { return true }
  @allowed_until = runs.scan(@lattice, @series.alphabet, @allowed_until, passed)
  @allowed_until == passed
}

fn Forecast.list_runs(edit self, field: BytesField) {
  (lattice, from) = (@lattice, @node(field.stream))
  match field.extent {
    :size(stated) => if Size.of(@value(stated)) is some(size) {
      runs.each_end(lattice, from, size, field.alphabet, ends => {
        for index in 0..=ends.more { @add_move(Move { to: ends.node(index), size }) }
      })
    }
    :until(terminator) => runs.each_until(lattice, from, terminator, field.alphabet, run => {
      for size in run.sizes.low..=run.sizes.high { @add_move(Move { to: run.to, size }) }
    })
  }
}

inline fn Forecast.add_move(edit self, move: Move) {
  @exert(1)
  @moves.push(move)
}

// Returns whether the same state goes on. Where there were several moves, other states may have
// made the same one, even if it's the only one that keeps the table's end in reach.
inline fn Forecast.make_moves(edit self, at: Int, stream: Stream, into: Register?) -> Bool {
  seam = @series.seams[at] else panic("a series only reads tables that come before it")
  is_single = @moves.size == 1
  bytes_read = @state.registers[stream.bytes_read]
  while @moves.pop() is some(move) {
    @state.registers[stream.bytes_read] = bytes_read
    if not seam.is_in_reach(@lattice, @state.registers, move.to, move.size) { continue }

    @state.registers[stream.cursor] = move.to.number()
    @state.registers[stream.bytes_read] += move.size
    if into is some(register) { @state.registers[register] = move.value }
    if is_single { return true }
    @postpone(@state)
  }

  false
}

fn Forecast.postpone(edit self, take state: State) {
  var key: List<i128> = [state.at, state.registers[here]]
  for register in @series.live[state.at] { key.push(state.registers[register]) }
  @exert(2 * state.registers.size)
  if @seen.add(key) { @waiting.push(state) }
}

inline fn Forecast.exert(edit self, effort: Int) {
  Meter.spend(:forecast_step, effort)
  for_each_state = state_bytes + register_bytes * @state.registers.size
  Meter.need(for_each_state * (@seen.size + @waiting.size) + move_bytes * @moves.size)
  @effort_left -= effort
  if @effort_left < 0 { fail TooLarge {} }
}

inline fn Forecast.counted(self) -> Int { Int(@state.registers[here] - @first_offset) }

inline fn Forecast.node(self, stream: Stream) -> Node {
  Node.from_number(Size(@state.registers[stream.cursor]))
}

inline fn Forecast.value(self, expression: Expression) -> i128 {
  Meter.spend(:term, expression.size())
  expression.value(@state.registers) catch _ { panic("a layout that can overflow isn't swept") }
}
