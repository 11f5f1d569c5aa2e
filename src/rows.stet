// Reads several numbers that come one after another, where no spot is among them.
import ./expressions { Register, Values }
import ./lattices { Lattice }
import ./layouts { NumberField }

// A row fits in a window of marks, with room to load eight bytes for its last number.
const widest_row = 56

// `cells` leaves out the numbers that nothing looks at.
pub type Row { pub readonly width: Int where 0 <= it <= widest_row = 0, cells: List<Cell> = [] }

data Cell {
  start: Int where 0 <= it < widest_row,
  spare_bits: Int where 0 <= it < 64,
  is_big_endian: Bool,
  low: u64,
  high: u64,
  ranges: Values?,  // This is only needed if some value from `low` to `high` isn't allowed.
  into: Register?,
}

pub fn Row.new() -> Row { Row {} }

// Returns false if there's no room.
pub fn Row.add(edit self, field: NumberField) -> Bool {
  if @width + field.width > widest_row { return false }

  spare_bits = 64 - 8 * field.width
  var cell = Cell {
    start: @width,
    spare_bits,
    is_big_endian: field.is_big_endian,
    low: 0,
    high: u64.max_value() >> spare_bits,
    ranges: field.allowed,
    into: field.into,
  }

  is_free = field.into is none and field.allowed == Values.between(cell.low, cell.high)
  if field.allowed.ranges is [(low, high)] {
    cell = Cell { ..cell, low: u64(low), high: u64(high), ranges: none }
  }

  if not is_free { @cells.push(cell) }
  @width += field.width
  true
}

pub inline fn Row.is_clear(self, lattice: Lattice, cell: Size) -> Bool {
  cell + 64 <= lattice.damaged.size and lattice.spots.window(cell) & ((u64(1) << @width) - 1) == 0
}

// Returns whether each number has an allowed value.
pub inline fn Row.read(self, bytes: [u8], edit registers: [i128]) -> Bool {
  require bytes.size >= 64

  for cell in @cells {
    word = bytes.load_le64(cell.start)
    value = (if cell.is_big_endian { word.swap_bytes() } else { word <<% cell.spare_bits })
      >> cell.spare_bits
    if not cell.low <= value <= cell.high { return false }
    if cell.ranges is some(allowed) and not allowed.has(value) { return false }
    if cell.into is some(register) { registers[register] = value }
  }

  true
}
