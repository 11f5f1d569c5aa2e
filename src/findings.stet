// What the search has learned about each spot, from the originals that fit the layout.
import ./budgets { Meter }
import ./endings { Ending, Endings }
import ./lattices { Lattice, Node }
import ./layouts { Layout }
import ./numbers { Spelling }
import ./runs { EvenRun, Run }
import ./alphabets { Alphabet }

// One way to read a field. A spare way is possible just when another is, and that one is picked. A
// choice is the node at which a loop with no count ends, or at which a table begins.
pub type Passage = number(Spelling) | spare(Spelling) | run(Run) | even(EvenRun) | choice(Node)

// A field that was read, by its instruction.
pub data Footprint { instruction: Int, passage: Passage }

pub const footprint_bytes = 64

// Each of the first three lists has an item for each spot, in order.
pub data Findings {
  picks: List<Ending>,         // These make up one original that fits.
  instructions: List<u32>,     // The field in which that original has the spot begin.
  possible: List<Endings>,     // The readings of all the originals that fit.
  choices: List<Choice> = [],  // Those that the picked original makes, in no special order.
}

pub const spot_bytes = 6
const choice_bytes = 24

pub data Choice { instruction: Int, node: Node }

pub spec fn Findings.allows(self, spot: Int, reading: Ending) -> Bool {
  0 <= spot < @possible.size and @possible[spot].has(reading)
}

pub spec fn Findings.has_doubts(self) -> Bool {
  any set in @possible { set.leaves_doubt() }
}

// The numbers of the spots in doubt, among some spots.
pub spec fn Findings.doubts(self, from: Int, to: Int) -> [Int] {
  range_list(from, to).filter(spot => 0 <= spot < @possible.size and @possible[spot].leaves_doubt())
}

pub fn Findings.new(lattice: Lattice) -> Findings {
  count = lattice.spots.count
  Findings {
    picks: List.filled(count, Ending.cr),
    instructions: List.filled(count, u32(0)),
    possible: List.filled(count, Endings.of([])),
  }
}

pub fn Findings.memory(self) -> Int { spot_bytes * @possible.size + choice_bytes * @choices.size }

// Records the readings of a field that's known to be part of an original that fits.
pub inline fn Findings.allow(edit self, layout: Layout, lattice: Lattice, footprint: Footprint) {
  Meter.spend(:footprint, 1)
  Meter.need(choice_bytes * @choices.size)
  match footprint.passage {
    :number(spelling) | :spare(spelling) => spelling.each_reading(lattice, (cell, reading) => {
      @possible[lattice.spot_at(cell)].add(reading)
    })
    :run(run) => @allow_run(lattice, run, layout.alphabet(footprint.instruction))
    :even(even) => @allow_even(even)
    :choice(_) => {}
  }
}

fn Findings.allow_run(edit self, lattice: Lattice, run: Run, alphabet: Alphabet) {
  if runs.even_run(lattice, run, alphabet) is some(even) { return @allow_even(even) }
  runs.each_reading(lattice, run, alphabet, (cell, reading) => {
    @possible[lattice.spot_at(cell)].add(reading)
  })
}

inline fn Findings.allow_even(edit self, even: EvenRun) {
  Meter.spend(:spot_allowed, even.end_spot - even.first_spot)
  readings = even.readings()
  for edit possible in @possible[even.first_spot..even.end_spot] { possible.add_all(readings) }
}

// Records how the original that will be written reads a field.
pub inline fn Findings.pick(edit self, layout: Layout, lattice: Lattice, footprint: Footprint) {
  instruction = u32(footprint.instruction)
  match footprint.passage {
    :number(spelling) => spelling.each_reading(lattice, (cell, reading) => {
      @pick_spot(lattice.spot_at(cell), reading, instruction)
    })
    :spare(_) => {}
    :run(run) => @pick_run(lattice, run, layout.alphabet(footprint.instruction), instruction)
    :even(even) => @pick_even(even, instruction)
    :choice(node) => @choices.push(Choice { instruction, node })
  }
}

fn Findings.pick_run(edit self, lattice: Lattice, run: Run, alphabet: Alphabet, instruction: u32) {
  if runs.even_run(lattice, run, alphabet) is some(even) and even.can_choose(lattice, run) {
    return @pick_even(even, instruction)
  }

  runs.choose_readings(lattice, run, alphabet, (cell, reading) => {
    @pick_spot(lattice.spot_at(cell), reading, instruction)
  })
}

inline fn Findings.pick_even(edit self, even: EvenRun, instruction: u32) {
  for spot in even.first_spot..even.end_spot { @pick_spot(spot, even.choice(spot), instruction) }
}

fn Findings.pick_spot(edit self, spot: Int, reading: Ending, instruction: u32) {
  @picks[spot] = reading
  @instructions[spot] = instruction
}

// So every spot has a reading, and a certain spot's only reading is the one that's written.
pub spec fn Findings.allows_picks(self) -> Bool {
  @picks.size == @possible.size and every spot, pick in @picks { @allows(spot, pick) }
}

pub simd fn Findings.is_consistent(self) -> Bool {
  claim result == @allows_picks()

  if @picks.size != @possible.size { return false }
  var is_allowed = true
  for spot, pick in @picks { is_allowed &= @possible[spot].has(pick) }
  is_allowed
}

// Adds the readings that were found for the same spots under another transfer.
pub fn Findings.pool(edit self, other: Findings) {
  require other.possible.size == @possible.size
  claim identical(self, Findings { ..old self, possible: @possible })
  claim @possible.size == old @possible.size
  claim every spot in 0..@possible.size {
    every reading: Ending {
      @allows(spot, reading) == ((old self).allows(spot, reading) or other.allows(spot, reading))
    }
  }

  for spot, edit readings in @possible { readings.add_all(other.possible[spot]) }
}
