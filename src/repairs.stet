// Turns what the search finds into a repaired file and a verdict on each spot.
import ./endings { Ending, Endings }
import ./findings { Findings }
import ./lattices { Lattice }
import ./layouts { Layout }
import ./search { DeadEnd }
import ./transfers { Transfer, transferred }

// A line ending in the damaged file. `instruction` reads the field in which it was written.
pub data Spot {
  damaged_offset: Int,
  repaired_offset: Int,
  written: Ending,
  possible: Endings,
  instruction: Int,
}

pub fn Spot.is_in_doubt(self) -> Bool { @possible.has_several() }

pub data Repair { transfer: Transfer, bytes: List<u8>, spots: List<Spot> }

pub fn Repair.has_doubts(self) -> Bool { @spots.any(spot => spot.is_in_doubt()) }

pub spec fn Repair.reproduces(self, damaged: [u8]) -> Bool {
  transferred(@transfer, @bytes) == damaged
}

// Why a transfer can't have made the damaged file from one that fits the layout. The offsets are in
// the damaged file.
pub type Misfit =
  | stray_ending(offset: Int, ending: Ending)
  | line_fails(offset: Int, line: Int)
  | bytes_left_over(offset: Int)

pub fn repair(layout: Layout, damaged: [u8], transfer: Transfer) -> Repair {
  claim if succeeds { result.transfer == transfer and result.reproduces(damaged) }

  lattice = Lattice(damaged, transfer) catch e { fail Misfit.stray_ending(e.offset, e.ending) }
  found = search.search(layout, lattice) catch DeadEnd { cell, line } {
    if line is some(number) { fail Misfit.line_fails(cell, number) }
    fail Misfit.bytes_left_over(cell)
  }

  (bytes, spots) = rebuild(lattice, found)
  if transfer.apply(bytes) != damaged { panic("the repair doesn't reproduce the damaged file") }
  Repair { transfer, bytes, spots }
}

fn rebuild(lattice: Lattice, found: Findings) -> (List<u8>, List<Spot>) {
  var bytes = List<u8>(), spots = List<Spot>(), next_cell = 0
  lattice.spots.each(0, lattice.damaged.size, cell => {
    index = spots.size
    bytes.extend(lattice.damaged[next_cell..cell])
    spots.push(Spot {
      damaged_offset: cell,
      repaired_offset: bytes.size,
      written: found.picks[index],
      possible: found.possible[index],
      instruction: found.instructions[index],
    })

    bytes.extend(found.picks[index].text)
    next_cell = cell + lattice.spot_width
  })

  bytes.extend(lattice.damaged[next_cell..])
  (bytes, spots)
}
