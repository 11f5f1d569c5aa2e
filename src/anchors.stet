// Rules out most places where a record could begin, by looking at one byte of it.
//
// A misread length can end at any of hundreds of places. Few of those are followed by a speaker
// from 1 to 4 at the right distance, and vectors can find them.
import masks
import ./alphabets { Alphabet }
import ./budgets { Meter }
import ./endings { cr, lf }
import ./lattices { Lattice, Node }
import ./layouts { NumberField }
import ./runs { Stretch }
import ./spans { Span }

// The byte that's `distance` bytes on in the original is from `low` to `low + spread`.
pub data Anchor { distance: Distance, low: u8, spread: u8 }
type Distance = Int where 0 <= it <= longest_distance

// Twice this fits in a window of marks.
const longest_distance = 30

// A shorter run has few ends.
const shortest_scanned = 32

inline fn Anchor.allows(self, byte: u8) -> Bool { byte -% @low <= @spread }

// Zeros are common in binary fields, and in UTF-16.
fn Anchor.looseness(self) -> Int {
  Int(@spread) + (if @low == 0 { 32 } else { 0 })
}

// Returns the most telling byte of some fields that come one after another.
pub fn best(fields: [NumberField]) -> Anchor? {
  claim if result is some(anchor) {
    any at, field in fields {
      anchor.holds_for(field, fields[..at].sum(earlier => earlier.width))
    }
  }

  var found = List<Anchor>(), start = 0
  for at, field in fields {
    invariant start == fields[..at].sum(earlier => earlier.width)

    found.append(anchors_in(field, start))
    start += field.width
  }

  found.min_by(anchor => anchor.looseness())
}

// Whether the anchor is in a field that's `start` bytes on, and rules out none of its values.
spec fn Anchor.holds_for(self, field: NumberField, start: Int) -> Bool {
  place = @distance - start
  index = if field.is_big_endian { field.width - 1 - place } else { place }
  0 <= place < field.width and every value: u64 {
    if field.allowed.include(value) { @allows(byte_of(value, index)) }
  }
}

// The lowest byte is the first.
inline fn byte_of(value: u64, index: Int) -> u8 { u8.wrap(value >> (8 * index)) }

fn anchors_in(field: NumberField, start: Size) -> List<Anchor> {
  claim every anchor in result { anchor.holds_for(field, start) }

  low = u64(field.allowed.ranges.map(range => range.0).min() else return [])
  high = u64(field.allowed.ranges.map(range => range.1).max() else return [])

  var found = List<Anchor>()
  for index in reverse 0..field.width {
    // Where a higher byte can differ, this one can be anything.
    if index < 7 and low >> (8 * index + 8) != high >> (8 * index + 8) { break }

    (least, most) = (byte_of(low, index), byte_of(high, index))
    distance = start + (if field.is_big_endian { field.width - 1 - index } else { index })
    if distance <= longest_distance and most - least < 255 {
      prove every value: u64 {
        if low <= value <= high { least <= byte_of(value, index) <= most }
      }

      found.push(Anchor { distance, low: least, spread: most - least })
    }
  }

  found
}

// Calls `visit` with the nodes at some positions in a stretch, less most of those from which the
// anchor's byte can't be read. The end of the file is always kept.
pub inline fn Anchor.sift<E>(
  self,
  lattice: Lattice,
  ends: Stretch,
  positions: Span,
  visit: fn(Node) fails E,
) {
  if ends.first.phase is :halfway {
    if not positions.is_empty() and @may_hold(lattice, ends.first) { visit(ends.first) }
    return
  }

  for start in positions.low..positions.high + 1 by 32 {
    Meter.spend(:anchor_test, 1)
    count = min(positions.high + 1 - start, 32)
    var passing = @passing(lattice, ends.first.cell + start, count)
    while passing != 0 {
      visit(ends.node(start + passing.trailing_zeros()))
      passing = masks.clear_first_set_bit(passing)
    }
  }
}

// Whether `each_end` can be used for a run, and is likely to be quicker than sifting all its ends.
pub inline fn Anchor.suits(
  self,
  lattice: Lattice,
  from: Node,
  size: Int,
  alphabet: Alphabet,
) -> Bool {
  size >= shortest_scanned
    and from.phase is :before
    and runs.can_count(lattice, alphabet)
    and lattice.sources.has(:crlf)
    and not @allows(cr)
    and not @allows(lf)
}

// Calls `visit` with the ends of a long run that `sift` would keep, give or take a few that it
// needn't. It may leave out those after which the file can't have `bytes_left`. It looks for the
// anchor's byte first, and only then asks whether the run can end before one.
pub simd fn Anchor.each_end<E>(
  self,
  lattice: Lattice,
  from: Node,
  size: Int,
  alphabet: Alphabet,
  bytes_left: Span?,
  visit: fn(Node) fails E,
) {
  damaged = lattice.damaged
  first_spot = lattice.spot_at(from.cell)
  var cells = cells_of_ends(lattice, from.cell, first_spot, size)
  cells.high = runs.scan(lattice, alphabet, from.cell, cells.high)
  if bytes_left is some(left) { cells = lattice.cells_that_leave(left, cells) }
  if cells.is_empty() { return }

  reach = 2 * @distance
  if cells.high + reach + 32 >= damaged.size {
    return @walk(lattice, from, size, alphabet, cells, visit)
  }

  for start in cells.low..cells.high + reach + 1 by 32 {
    Meter.spend(:byte_scanned, 32)
    bytes = damaged[start..start + 32]
    var hits = u64(masks.bitmask_x32(k => @allows(bytes[k])))
    while hits != 0 {
      Meter.spend(:anchor_test, 1)
      hit = start + hits.trailing_zeros()
      hits = masks.clear_first_set_bit(hits)
      margin = hit - reach - 2
      if margin < 0 or lattice.spots.window(margin) <<% (62 - reach) != 0 {
        near = cells.overlap(Span { low: hit - reach, high: hit })
        @walk(lattice, from, size, alphabet, near, visit)
        cells.low = max(cells.low, hit + 1)
        continue
      }

      cell = hit - @distance
      if not cells.has(cell) { continue }
      cells.low = cell + 1
      sizes = lattice.bytes_between(from.cell, cell, lattice.spot_at(cell) - first_spot)
      if sizes.has(size) { visit(Node { cell }) }
    }
  }
}

// Returns some cells among which a run has to end.
inline fn cells_of_ends(lattice: Lattice, from: Int, first_spot: Int, size: Int) -> Span {
  end = lattice.damaged.size
  nominal = min(from + size, end)
  if lattice.spot_width == 1 {
    return Span {
      low: max(nominal - (lattice.spot_at(nominal) - first_spot) - 1, from),
      high: nominal,
    }
  }

  var high = nominal
  loop {
    further = min(nominal + lattice.spot_at(high) - first_spot, end)
    if further == high { return Span { low: max(nominal - 1, from), high } }
    high = further
  }
}

// Sifts those of a run's ends that are at some cells.
inline fn Anchor.walk<E>(
  self,
  lattice: Lattice,
  from: Node,
  size: Int,
  alphabet: Alphabet,
  cells: Span,
  visit: fn(Node) fails E,
) {
  if cells.is_empty() { return }
  runs.walk_to_ends(lattice, from, size, alphabet, cells, ends => {
    positions = cells.plus(-ends.first.cell).overlap(Span { low: 0, high: ends.more })
    @sift(lattice, ends, positions, visit)
  })
}

pub inline fn Anchor.may_hold(self, lattice: Lattice, node: Node) -> Bool {
  if node.phase is not :halfway { return @is_in_reach(lattice, node.cell) }
  if @distance == 0 { return @allows(lf) }
  cell = lattice.next_whole_cell(node)
  Anchor { ..self, distance: @distance - 1 }.is_in_reach(lattice, cell)
}

// Returns a bit for each of `count` cells in a row, which is set if the anchor may hold there.
pub inline fn Anchor.passing(self, lattice: Lattice, cell: Size, count: Int) -> u64 {
  require 1 <= count <= 32

  at = cell + @distance
  is_spot_near = lattice.spots.window(cell) <<% (64 - count - @distance) != 0
  if is_spot_near or at + 32 > lattice.damaged.size {
    return @passing_near_spots(lattice, cell, count)
  }

  bytes = lattice.damaged[at..at + 32]
  u64(masks.bitmask_x32(k => @allows(bytes[k]))) & ((u64(1) << count) - 1)
}

simd fn Anchor.passing_near_spots(self, lattice: Lattice, cell: Size, count: Int) -> u64 {
  var passing = (u64(1) << count) - 1

  // Spots can only move the anchor to another byte that's allowed, or make one of their own.
  if count > 4 and cell + 96 <= lattice.damaged.size and not @allows(cr) and not @allows(lf) {
    bytes = lattice.damaged[cell..cell + 96]
    early = masks.bitmask_x64(k => @allows(bytes[k]))
    late = u64(masks.bitmask_x32(k => @allows(bytes[64 + k])))
    var near: u64 = 0
    for shift in 0..=2 * @distance { near |= (early >> shift) | (late <<% 1 <<% (63 - shift)) }
    passing &= near
  }

  var untried = passing
  while untried != 0 {
    Meter.spend(:anchor_test, 1)
    index = untried.trailing_zeros()
    untried = masks.clear_first_set_bit(untried)
    if not @is_in_reach(lattice, cell + index) { passing ^= u64(1) << index }
  }

  passing
}

// Whether an allowed byte is at one of the places to which the spots could have moved the anchor.
inline fn Anchor.is_in_reach(self, lattice: Lattice, cell: Int) -> Bool {
  spot_count = (lattice.spots.window(cell) <<% (63 - 2 * @distance)).count_ones()
  nominal = cell + @distance
  if cell == lattice.damaged.size { return true }
  if spot_count == 0 {
    return lattice.damaged.get(nominal) is some(byte) and @allows(byte)
  }

  if @allows(cr) or @allows(lf) { return true }

  first = if lattice.spot_width == 1 { max(nominal - spot_count, cell) } else { nominal }
  for at in first..=nominal + spot_count * (lattice.spot_width - 1) {
    if lattice.damaged.get(at) is some(byte) and @allows(byte) { return true }
  }

  false
}
