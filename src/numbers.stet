// Reads a stored number in each way that the lattice allows.
import ./budgets { Meter }
import ./endings { Ending }
import ./lattices { Lattice, Node }
import ./layouts { NumberField }

// The path by which a number is read. `readings` has a digit in base 4 for each spot that it
// enters, with the last spot lowest. A digit is one more than the position of that spot's Ending.
pub data Spelling { to: Node, readings: Size }

// One way to read a number.
pub type Number { pub readonly value: u64, pub readonly to: Node, readings: Size }

// Calls `visit` with each way to read an allowed value of the field.
pub fn each_value<E>(lattice: Lattice, from: Node, field: NumberField, visit: fn(Number) fails E) {
  finish(lattice, field, Number { value: 0, to: from, readings: 0 }, 0, visit)
}

// Reads the rest of a number of which `done` bytes have been read.
simd fn finish<E>(
  lattice: Lattice,
  field: NumberField,
  begun: Number,
  done: Int,
  visit: fn(Number) fails E,
) {
  Meter.spend(:number_read, 1)
  var number = copy begun
  for index in done..field.width {
    shift = 8 * (if field.is_big_endian { field.width - 1 - index } else { index })
    byte = lattice.damaged.get(number.to.cell) else return
    if lattice.is_spot(number.to.cell) {
      return lattice.each_step(number.to, step => {
        var longer = Number {
          ..number,
          value: number.value | (u64(step.byte) << shift),
          to: step.to,
        }

        if step.reading is some(reading) {
          longer.readings = number.readings * 4 + Int(reading) + 1
        }

        finish(lattice, field, longer, index + 1, visit)
      })
    }

    number.value |= u64(byte) << shift
    number.to.cell += 1
  }

  if field.allowed.has(number.value) { visit(number) }
}

pub fn Number.enters_spot(self) -> Bool { @readings > 0 }
pub fn Number.spelling(self) -> Spelling { Spelling { to: @to, readings: @readings } }

// Calls `visit` with the cell and the reading of each spot that the number enters.
pub fn Spelling.each_reading(self, lattice: Lattice, visit: fn(Int, Ending)) {
  var cell = lattice.next_whole_cell(@to), digits = @readings
  while digits > 0 {
    cell -= 1
    if not lattice.is_spot(cell) { continue }

    visit(cell, Ending.all[digits % 4 - 1])
    digits /= 4
  }
}
