// The table of the dynamic program: what's known about the states that the search has been in.
//
// It has each state's outcome. It also has ceilings, which each rule out many states. A misread
// length can jump over some records and land on a real one, and without them the search would read
// the rest of the file again for each wrong count of the records that are left.
import leb128
import ./budgets { Meter, Work }
import ./expressions { Register }
import ./layouts { Layout, StatedSize, main_stream }
import ./liveness
import ./spans { Span }

// A loop's depth, and the rounds that it has left.
type Countdown = (Int, i128)

// What the search found after some state. `lowest` is the least Countdown of any counted loop that
// it reached. To get out of a loop it has to count that loop down to 0.
pub data Outcome { fits: Bool = false, lowest: Countdown = (Int.max_value(), 0) }

// A state that's opened has an entry, to which the outcomes of its moves are to be added.
pub type Lookup = known(Outcome) | opened(entry: Int)

data CountedLoop { depth: Int, rounds_left: Register }

pub type Memo {
  live: List<List<Register>>,         // For each instruction.
  loops: List<CountedLoop?>,          // For each instruction.
  loop_inputs: List<List<Register>>,  // For each instruction.
  needs_ceilings: Bool,
  stated_size: StatedSize?,
  possible_sizes: Span,  // Those of all the originals in the lattice.
  outcomes: Map<List<u8>, Outcome> = Map(),
  ceilings: Map<List<u8>, i128> = Map(),  // The most rounds that a loop can finish, by its inputs.
  leaf: Int? = none,  // The entry that the latest lookup opened, if it opened one.
  key_bytes: Int = 0,  // What the keys of both maps take up.
  key: List<u8> = [],  // This is only kept to save allocations.
}

// An entry of each map, with its share of the map's spare room, but without its key's own bytes.
const outcome_bytes = 78
const ceiling_bytes = 60

pub fn Memo.new(layout: Layout, possible_sizes: Span) -> Memo {
  loops = List.filled_by(layout.instructions.size, at => counted_loop(layout, at))
  Memo {
    live: liveness.live_registers(layout),
    loops,
    loop_inputs: List.filled_by(layout.instructions.size, at => liveness.loop_inputs(layout, at)),
    needs_ceilings: counts_records_with_lengths(layout),
    stated_size: layout.stated_size,
    possible_sizes,
  }
}

fn counted_loop(layout: Layout, at: Int) -> CountedLoop? {
  :repeat(head) = layout.instructions[at].operation else return none
  rounds_left = try head.rounds_left
  CountedLoop { depth: head.depth, rounds_left }
}

fn counts_records_with_lengths(layout: Layout) -> Bool {
  var counted_until = 0
  for at, instruction in layout.instructions {
    match instruction.operation {
      :repeat(head) if head.rounds_left is not none => counted_until = max(counted_until, head.exit)
      :bytes(field) if at < counted_until => {
        if field.extent is :size(size) and size is not :constant(_) { return true }
      }
      else => {}
    }
  }

  false
}

pub fn Memo.state_count(self) -> Int { @outcomes.size }

pub fn Memo.memory(self) -> Int {
  outcome_bytes * @outcomes.size + ceiling_bytes * @ceilings.size + @key_bytes
}

pub fn Memo.is_live(self, instruction: Int, register: Register) -> Bool {
  @live[instruction].has(register)
}

// Every round of a loop reads a byte, so the search can't come back to a state that's still open.
pub fn Memo.look_up(edit self, instruction: Int, registers: [i128]) -> Lookup {
  @leaf = none
  var outcome = Outcome {}
  if @loops[instruction] is some(counted) {
    rounds_left = registers[counted.rounds_left]
    @write_ceiling_key(instruction, registers)
    count_look_up(:slow_ceiling, @ceilings.size)
    if @ceilings.get(@key) is some(ceiling) and rounds_left > ceiling {
      return :known(Outcome { lowest: (counted.depth, rounds_left - ceiling) })
    }

    outcome.lowest = (counted.depth, rounds_left)
  }

  write_key(edit @key, instruction, @live[instruction], registers)
  count_look_up(:slow_outcome, @outcomes.size)
  entry_count = @outcomes.size
  entry = @outcomes.position_or_insert(@key, outcome)
  if entry < entry_count { return :known(@outcomes.value_at(entry)) }

  @key_bytes += @key_memory()
  @leaf = entry
  :opened(entry)
}

pub fn Memo.add(edit self, entry: Int, outcome: Outcome) {
  edit total = @outcomes.value_at(entry)
  if outcome.fits { total.fits = true }
  if outcome.lowest < total.lowest { total.lowest = outcome.lowest }
}

// Returns the outcome of a state whose moves have all been added.
pub fn Memo.close(edit self, entry: Int, instruction: Int, registers: [i128]) -> Outcome {
  outcome = @outcomes.value_at(entry)
  if @leaf == entry and not outcome.fits {
    // Most wrong guesses end before they reach another state. Those are quick to try again, and
    // would fill the memory. This is the last entry, so no other one moves.
    write_key(edit @key, instruction, @live[instruction], registers)
    @outcomes.swap_remove(@key)
    Meter.spend(:look_up, 1)
    @key_bytes -= @key_memory()
    @leaf = none
    return outcome
  }

  Meter.spend(:state_kept, 1)
  (depth, fewest_left) = outcome.lowest
  if @loops[instruction] is some(counted) and depth == counted.depth and fewest_left > 0 {
    // No path used up the count, so a higher count would stop each one at the same place.
    @write_ceiling_key(instruction, registers)
    count = @ceilings.size
    @ceilings[@key] = registers[counted.rounds_left] - fewest_left
    if @ceilings.size > count { @key_bytes += @key_memory() }
  }

  outcome
}

// Returns the stated size if the search may drop the paths that will miss it. Doing that ties each
// ceiling to one offset, so where those are needed it only pays if the size is near the least or
// the most that's possible. The square root is where choosing wrongly would cost the same either
// way.
pub fn Memo.tight_size(self, instruction: Int, registers: [i128]) -> StatedSize? {
  stated = try @stated_size
  if instruction <= stated.instruction { return none }
  if not @needs_ceilings { return stated }

  Span { low, high } = @possible_sizes
  margin = (high - low).isqrt()
  if low + margin < registers[stated.register] < high - margin { none } else { stated }
}

fn Memo.write_ceiling_key(edit self, instruction: Int, registers: [i128]) {
  write_key(edit @key, instruction, @loop_inputs[instruction], registers)
  if @tight_size(instruction, registers) is some(stated) {
    extend_key(edit @key, [stated.register, main_stream.bytes_read], registers)
  }
}

inline fn count_look_up(slow_work: Work, entries: Size) {
  Meter.spend(:look_up, 1)
  Meter.spend(slow_work, budgets.doublings(entries, cached: 1 << 14))
}

// This is what the allocator gives it.
fn Memo.key_memory(self) -> Int { @key.size.round_up(16) }

// Packs an instruction and some registers into a few bytes. Different values give different keys.
fn write_key(edit key: List<u8>, instruction: Int, chosen: [Register], registers: [i128]) {
  key.clear()
  leb128.put(edit key, u64(instruction))
  extend_key(edit key, chosen, registers)
}

fn extend_key(edit key: List<u8>, chosen: [Register], registers: [i128]) {
  Meter.spend(:register, chosen.size)
  for register in chosen {
    leb128.put(edit key, u64.wrap(registers[register]))
    leb128.put(edit key, u64.wrap(registers[register] >> 64))
  }
}
