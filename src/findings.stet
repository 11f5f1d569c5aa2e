// What the search has learned about each spot, from the originals that fit the layout.
import ./endings { Ending, Endings }
import ./lattices { Lattice, Node }
import ./layouts { Layout }
import ./numbers { Number }
import ./runs { Run }

// One way to get past an instruction.
pub type Move = number(Number) | run(Run) | jump(target: Int) | guess(Node)

// A move that was made, and the instruction that it got past.
pub data Footprint { instruction: Int, move: Move }

// How one original reads a spot, and the instruction in whose field the spot begins.
pub data Pick { cell: Int, reading: Ending, instruction: Int }

// Both lists have an item for each spot, in order.
pub data Findings {
  picks: List<Pick>,        // These make up one original that fits.
  possible: List<Endings>,  // The readings of all the originals that fit.
}

// Starts from the first trail that fits. The trail's readings still have to be passed to `allow`.
pub fn Findings.new(layout: Layout, lattice: Lattice, trail: [Footprint]) -> Findings {
  var picks = List<Pick>()
  for Footprint { instruction, move } in trail {
    match (move, layout.instructions[instruction].operation) {
      (:number(number), _) => number.each_reading(lattice, (cell, reading) => {
        picks.push(Pick { cell, reading, instruction })
      })
      (:run(run), :bytes(field)) => runs.choose_readings(
        lattice,
        run,
        field.alphabet,
        (cell, reading) => { picks.push(Pick { cell, reading, instruction }) },
      )
      else => panic("a trail only has moves that read their fields")
    }
  }

  picks.sort_by_int(pick => pick.cell)
  Findings { picks, possible: List.filled(lattice.spots.count, Endings.of([])) }
}

// Records the readings of moves that are known to be part of an original that fits.
pub fn Findings.allow(edit self, layout: Layout, lattice: Lattice, footprints: [Footprint]) {
  for Footprint { instruction, move } in footprints {
    match (move, layout.instructions[instruction].operation) {
      (:number(number), _) => number.each_reading(lattice, (cell, reading) => {
        @possible[lattice.spot_at(cell)].add(reading)
      })
      (:run(run), :bytes(field)) => runs.each_reading(
        lattice,
        run,
        field.alphabet,
        (cell, reading) => { @possible[lattice.spot_at(cell)].add(reading) },
      )
      else => panic("a trail only has moves that read their fields")
    }
  }
}
