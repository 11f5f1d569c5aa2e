// Finds every reading of every spot that's part of an original which fits the layout.
//
// This is the plain search. sweep.stet is much faster, but this one can say where a file stops
// fitting, handles the layouts that the sweep gives up on, and is what the sweep is tested against.
//
// It runs the layout's program on the lattice, and backtracks wherever there's more than one move.
// A state is an instruction and its live registers. Whether the rest of the file can fit depends
// on nothing else, so each state's outcome is worked out once, and remembered. A move is possible
// just when the search reaches it and the state after it fits.
import ./budgets { Meter }
import ./expressions { Overflow, register_bytes }
import ./findings { Findings, Footprint, footprint_bytes }
import ./lattices { Lattice, Node }
import ./layouts { BytesField, Instruction, Layout, Repeat, StatedSize, Stream, main_stream }
import ./memos { Memo, Outcome }
import ./numbers { Number }
import ./runs { Run }
import ./spans { Span }

// Effort counts each attempt as 1, each spot in a run with no size as 1, and each remembered state
// as 10. This much of it is about ten seconds, or half a gigabyte.
const heavy_effort = 50_000_000

// No original fits. This is where the attempt that got furthest ended. There's no line if the
// layout ended before the file did.
pub data DeadEnd { cell: Int, line: Int? }

// The arithmetic on this line of the layout doesn't fit in a register.
pub data OverflowAt { line: Int }

// One way to get past an instruction.
type Move = number(Number) | run(Run) | jump(target: Int) | guess(Node)

// A state whose moves are being tried. The sizes are those of `moves` and `trail` before it.
data Choice { instruction: Int, moves_size: Int, trail_size: Int, entry: Int }

const move_bytes = 56
const choice_bytes = 32

pub type Search {
  layout: read Layout,
  lattice: read Lattice,
  memo: Memo,
  instruction: Int = 0,
  registers: List<i128>,
  trail: List<Footprint> = [],  // The moves that led here, apart from some that enter no spot.
  choices: List<Choice> = [],
  saved_registers: List<i128> = [],  // The registers of each choice, one after another.
  moves: List<Move> = [],            // The untried moves of each choice, one after another.
  findings: Findings? = none,
  furthest: DeadEnd = DeadEnd { cell: -1, line: none },
  terms: List<Int>,       // For each instruction.
  most_stacked: Int = 0,  // The most bytes that the stacks have had. They don't give them back.
  work: Int = 0,          // The effort so far, apart from the states.
}

// The whole search, which the tests use. The command runs it in parts.
pub fn search(layout: Layout, lattice: Lattice, warn_above: Int = heavy_effort) -> Findings {
  Search(layout, lattice).complete(warn_above)
}

// The same, but returns none if it would take more than this effort.
pub fn search_briefly(layout: Layout, lattice: Lattice, most_effort: Int) -> Findings? {
  var state = Search(layout, lattice)
  if not state.run(most_effort) { return none }
  some(state.answer())
}

pub fn Search.new(layout: Layout, lattice: Lattice) -> Search {
  Search {
    layout,
    lattice,
    memo: Memo(layout, lattice.bytes_after(Node { cell: 0 })),
    registers: List.filled(layout.register_count, i128(0)),
    terms: layout.instructions.map(instruction => instruction.operation.terms()),
  }
}

// Goes on with a search that isn't over yet, for as long as the budget lasts.
pub fn Search.complete(take self, warn_above: Int = heavy_effort) -> Findings {
  if not @run(warn_above) {
    Log.line("unmangle: the layout rules out little, so this may take much time and memory.")
    Log.line("unmangle: more allowed values, above all for text, would speed it up.")
    _ = @run(Int.max_value())
  }

  @answer()
}

// The search has to be over.
pub fn Search.answer(take self) -> Findings { @findings.take() else fail @furthest }

// Returns whether the search is over. If it isn't, it can be run again with a higher limit.
pub fn Search.run(edit self, most_effort: Int) -> Bool {
  instructions = @layout.instructions[..]
  while @work + 10 * @memo.state_count() <= most_effort {
    Meter.spend(:plain_step, 1)
    outcome = if instructions.get(@instruction) is some(instruction) {
      (@execute(instruction) catch Overflow {} { fail OverflowAt { line: instruction.line } })
        else continue
    } else {
      @finish()
    }

    @work += 1
    Meter.need(0)
    if not @backtrack(outcome) { return true }
  }

  false
}

pub fn Search.memory(self) -> Int { @memo.memory() + @most_stacked }

inline fn Search.report_memory(edit self) {
  stacked = footprint_bytes * @trail.size
    + choice_bytes * @choices.size
    + register_bytes * @saved_registers.size
    + move_bytes * @moves.size
  @most_stacked = max(@most_stacked, stacked)
  Meter.hold(@memory())
}

// One instruction can have millions of these.
inline fn Search.add_run(edit self, run: Run) {
  @moves.push(:run(run))
  Meter.spend(:move_listed, 1)
  if @moves.size % 4096 == 0 { @report_memory() }
}

// Returns the outcome of an attempt that has got to the end of the program.
fn Search.finish(edit self) -> Outcome {
  if @node(main_stream) != @lattice.end() { return @dead_end(none) }
  if @findings is none {
    var found = Findings(@lattice)
    for footprint in @trail { found.pick(@layout, @lattice, footprint) }
    @findings = found
  }

  Outcome { fits: true }
}

// Whether the rest of the file is too short or too long to come to the stated size.
fn Search.will_miss(self, stated: StatedSize) -> Bool {
  bytes_read = @registers[main_stream.bytes_read]
  rest = @lattice.bytes_after(@node(main_stream))
  not bytes_read + rest.low <= @registers[stated.register] <= bytes_read + rest.high
}

// Returns none if the program has moved on to another instruction.
fn Search.execute(edit self, instruction: Instruction) -> Outcome? {
  Meter.spend(:term, @terms[@instruction])
  next = @instruction + 1
  moves_size = @moves.size
  match instruction.operation {
    :number(field) => numbers.each_value(@lattice, @node(field.stream), field, number => {
      @moves.push(:number(number))
    })
    :bytes(field) | :skip(field) => @list_runs(field)
    :guess(_) => @moves.push(:guess(@node(main_stream)))
    :check(condition) => if condition.holds(@registers) { return @go_to(next) }
    :set(register, value) => {
      @registers[register] = value.value(@registers)
      return @go_to(next)
    }
    :jump_unless(condition, target) =>
      return @go_to(if condition.holds(@registers) { next } else { target })
    :jump(target) => return @go_to(target)
    :repeat(head) => @list_rounds(head)
  }

  if @moves.size == moves_size { return @dead_end(instruction.line) }

  // States with one move are cheaper to repeat than to remember, as long as no loop is repeated.
  is_remembered = @moves.size > moves_size + 1 or instruction.operation is :repeat(_) | :guess(_)
  if is_remembered and @recall_or_open_choice(moves_size) is some(outcome) { return outcome }

  @make_next_move()
  none
}

fn Search.go_to(edit self, instruction: Int) -> Outcome? {
  @instruction = instruction
  none
}

fn Search.list_runs(edit self, field: BytesField) {
  from = @node(field.stream)
  match field.extent {
    :size(stated) => {
      size = Size.of(stated.value(@registers)) else return  // No file has room for any other size.
      runs.each_end(@lattice, from, size, field.alphabet, ends => {
        for index in 0..=ends.more {
          @add_run(Run { from, to: ends.node(index), sizes: Span.only(size) })
        }
      })
    }
    :until(terminator) => {
      size_matters = @memo.is_live(@instruction + 1, field.stream.bytes_read)
      runs.each_until(@lattice, from, terminator, field.alphabet, run => {
        @work += @lattice.spots_between(from.cell, run.to.cell)
        if not size_matters { return @add_run(run) }
        for size in run.sizes.low..=run.sizes.high {
          @add_run(Run { ..run, sizes: Span.only(size) })
        }
      })
    }
  }
}

fn Search.list_rounds(edit self, head: Repeat) {
  rounds_left = head.rounds_left.map(register => @registers[register])
  if rounds_left is none | some(0) { @moves.push(:jump(head.exit)) }
  if rounds_left != 0 { @moves.push(:jump(@instruction + 1)) }
}

// Returns the outcome of the current state if that's known. Otherwise the state becomes a choice.
fn Search.recall_or_open_choice(edit self, moves_size: Int) -> Outcome? {
  if @memo.tight_size(@instruction, @registers) is some(stated) and @will_miss(stated) {
    @moves.truncate(moves_size)
    return @dead_end(@layout.instructions[stated.instruction].line)
  }

  match @memo.look_up(@instruction, @registers) {
    :known(outcome) => {
      @moves.truncate(moves_size)
      outcome
    }
    :opened(entry) => {
      @choices.push(Choice {
        instruction: @instruction,
        moves_size,
        trail_size: @trail.size,
        entry,
      })

      @saved_registers.extend(@registers)
      @report_memory()
      none
    }
  }
}

fn Search.make_next_move(edit self) {
  move = @moves.pop() else panic("there's a move to make")
  instruction = @instruction
  instructions = @layout.instructions[..]
  match (move, instructions[@instruction].operation) {
    (:number(number), :number(field)) => {
      if field.into is some(register) { @registers[register] = number.value }
      if number.enters_spot() {
        @trail.push(Footprint { instruction, passage: :number(number.spelling()) })
      }

      @pass_field(field.stream, number.to, field.width)
    }
    (:run(run), :bytes(field)) => {
      @trail.push(Footprint { instruction, passage: :run(run) })
      @pass_field(field.stream, run.to, run.sizes.low)
    }
    (:run(run), :skip(field)) => @pass_field(field.stream, run.to, run.sizes.low)
    (:guess(node), :guess(cursor)) => {
      // There are too many guesses to list at once, so each one lists the next.
      if @lattice.next_node(node) is some(next) { @moves.push(:guess(next)) }
      @trail.push(Footprint { instruction, passage: :choice(node) })
      @registers[cursor] = node.number()
      @instruction += 1
    }
    (:jump(target), :repeat(head)) => {
      if target == head.exit and head.rounds_left is none {
        @trail.push(Footprint { instruction, passage: :choice(@node(head.stream)) })
      }

      @instruction = target
    }
    else => panic("a move is made at the instruction that listed it")
  }
}

fn Search.pass_field(edit self, stream: Stream, to: Node, size: Int) {
  @registers[stream.cursor] = to.number()
  @registers[stream.bytes_read] += size
  @instruction += 1
}

// Gives an outcome to the choices that led to it, closes those that have no moves left, and makes
// the next untried move. Returns false if there's none.
fn Search.backtrack(edit self, latest: Outcome) -> Bool {
  var outcome = latest
  while @choices.last() is some(choice) {
    @retreat(choice.trail_size, outcome)
    saved_at = @saved_registers.size - @registers.size
    Meter.spend(:plain_step, 1)
    Meter.spend(:byte_stepped, @registers.size)
    @registers.copy_from(@saved_registers[saved_at..])
    @instruction = choice.instruction
    @memo.add(choice.entry, outcome)
    if @moves.size > choice.moves_size {
      @make_next_move()
      return true
    }

    outcome = @memo.close(choice.entry, @instruction, @registers)
    @saved_registers.truncate(saved_at)
    _ = @choices.pop()
  }

  @retreat(0, outcome)
  false
}

// Shortens the trail. If the part that's removed led to a fit, all of its readings are possible.
fn Search.retreat(edit self, trail_size: Int, outcome: Outcome) {
  if outcome.fits {
    edit found = @findings else panic("the first fit starts the findings")
    for footprint in @trail[trail_size..] { found.allow(@layout, @lattice, footprint) }
  }

  @trail.truncate(trail_size)
}

fn Search.dead_end(edit self, line: Int?) -> Outcome {
  cell = @node(main_stream).cell
  if cell > @furthest.cell { @furthest = DeadEnd { cell, line } }
  Outcome {}
}

fn Search.node(self, stream: Stream) -> Node { Node.from_number(Size(@registers[stream.cursor])) }
