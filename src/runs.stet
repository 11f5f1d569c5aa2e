// Reads a run: a field of many bytes, each of which has to be in some alphabet.
//
// A run with k spots has some 2^k paths, and k^2 pairs of a node and a count of bytes. But the
// counts with which a node can be reached have no gaps, because changing a lone ending to CR LF
// adds one byte and never spoils a path, wherever the spot allows that. So one Span for each node
// is exact, and the work is linear.
import ./alphabets { Alphabet }
import ./budgets { Meter }
import ./endings { Ending, Endings, cr, lf }
import ./lattices { Lattice, Node, Phase, Step }
import ./spans { Span }

// The paths from one node to another whose count of bytes is in `sizes`.
pub data Run { from: Node, to: Node, sizes: Span }

pub const run_bytes = 48

// One step, or all the steps over a stretch of copied bytes. `before` has the counts of bytes with
// which the run can arrive at `from`.
data Hop { from: Node, to: Node, size: Int, reading: Ending?, before: Span }

const hop_bytes = 48

// A Span for each Phase of one cell.
type Counts = [Span; 3]
const unreached: Counts = [spans.empty; 3]

// It's quicker to walk over fewer bytes than this.
const shortest_leap = 16

// Some nodes in a row: `first`, and those after each of the `more` copied bytes that follow it.
pub data Stretch { first: Node, more: Int = 0 }

pub fn Stretch.node(self, index: Int) -> Node { Node { ..@first, cell: @first.cell + index } }

// Whether a run can take every reading of a spot, so that counting spots can stand in for a walk.
pub inline fn can_count(lattice: Lattice, alphabet: Alphabet) -> Bool {
  alphabet.endings.has(:crlf) and not lattice.is_narrowed()
}

// Calls `visit` with the nodes at which a run of exactly `size` bytes can end.
pub inline fn each_end<E>(
  lattice: Lattice,
  from: Node,
  size: Int,
  alphabet: Alphabet,
  visit: fn(Stretch) fails E,
) {
  if from.phase is :before
      and can_count(lattice, alphabet)
      and clear_ends(lattice, from.cell, lattice.spot_at(from.cell), size) is some(ends) {
    first = ends.cells.low
    last = scan(lattice, alphabet, from.cell, ends.cells.high)
    if first <= last {
      visit(Stretch { first: Node { cell: first }, more: last - first })
    }
  } else if alphabet.has_pairs {
    end = walk_pairs(lattice, from, lattice.damaged.size, size, alphabet, _ => {})
    if end is some(node) { visit(Stretch { first: node }) }
  } else {
    anywhere = Span { low: from.cell, high: lattice.damaged.size }
    walk_to_ends(lattice, from, size, alphabet, anywhere, visit)
  }
}

// To end at the last of these cells, a run has no CR LF. It has one more for each cell before that.
pub data ClearEnds { cells: Span, end_spot: Int }

// Most runs have a few spots, none of them near the end, and counting those says where the run can
// end if its bytes are allowed. Returns none for any other run. `first_spot` is the next spot's
// number.
pub inline fn clear_ends(lattice: Lattice, from: Size, first_spot: Int, size: Int) -> ClearEnds? {
  if not 0 < size < lattice.damaged.size - from - 64 { return none }

  // This is the end if each spot was as wide as it is now.
  nominal = from + size
  end_spot = lattice.spot_at(nominal)
  high = nominal + (end_spot - first_spot) * (lattice.spot_width - 1)
  low = if lattice.sources.has(:crlf) { high - (end_spot - first_spot) } else { high }
  margin = min(low, nominal) - 2
  if margin < 0 or high - margin >= 64 { return none }
  if lattice.spots.window(margin) <<% (64 - (high - margin)) != 0 { return none }
  if lattice.forced_between(from, high) > 0 { return none }
  ClearEnds { cells: Span { low, high }, end_spot }
}

// The same as `each_end`, but it may leave out the ends whose cells aren't `wanted`.
pub simd fn walk_to_ends<E>(
  lattice: Lattice,
  from: Node,
  size: Int,
  alphabet: Alphabet,
  wanted: Span,
  visit: fn(Stretch) fails E,
) {
  if size == 0 { return visit(Stretch { first: from }) }

  var cell = from.cell, here = unreached
  here[Int(from.phase)] = Span.only(0)
  var latest = [-1; 3]  // Several hops can lead to one node. This is the last cell for each phase.
  while cell < lattice.damaged.size
      and cell <= wanted.high
      and here.any(counts => not counts.is_empty() and counts.low < size) {
    if lattice.is_spot(cell) {
      here = cross_spot(lattice, cell, here, alphabet, hop => if hop.before.has(size - 1) {
        if replace(edit latest[Int(hop.to.phase)], hop.to.cell) != hop.to.cell {
          visit(Stretch { first: hop.to })
        }
      })

      cell += lattice.spot_width
      continue
    }

    edit before = here[Int(Phase.before)]
    landing = leap(lattice, cell, size - before.high - 1, wanted.low - 1, alphabet)
    if landing > cell {
      if scan(lattice, alphabet, cell, landing) < landing { return }
      passed = lattice.bytes_between(cell, landing, lattice.spots_between(cell, landing))
      before = Span { low: before.low + passed.low, high: before.high + passed.high }
      cell = landing
      continue
    }

    stop = next_spot(lattice, cell, min(cell + size - before.low, lattice.damaged.size))
    last = scan(lattice, alphabet, cell, stop)
    first = cell + max(size - before.high, 1)
    if first <= last {
      visit(Stretch { first: Node { cell: first }, more: last - first })
    }

    if last < stop { return }
    before = before.plus(stop - cell)
    cell = stop
  }
}

// Returns a cell up to which the spots need only be counted, because no path takes more than `most`
// bytes to reach it, or because it's no later than `unwanted`. It follows a copied byte, or else is
// the cell that the leap starts from.
inline fn leap(lattice: Lattice, cell: Int, most: Int, unwanted: Int, alphabet: Alphabet) -> Int {
  if not can_count(lattice, alphabet) { return cell }
  var landing = max(cell, unwanted)
  if most >= shortest_leap and cell + most > landing {
    far = min(cell + most, lattice.damaged.size)
    landing = max(
      landing,
      if lattice.spot_width == 1 { far - lattice.spots_between(cell, far) } else { far },
    )
  }

  furthest = landing
  while landing > cell and lattice.damaged[landing - 1] is '\r' | '\n' { landing -= 1 }
  Meter.spend(:leap, 1)
  Meter.spend(:byte_stepped, furthest - landing)
  landing
}

// Returns the first cell in `from..limit` whose byte is outside the alphabet, or else `limit`.
pub inline fn scan(lattice: Lattice, alphabet: Alphabet, from: Size, limit: Size) -> Size {
  end = alphabet.skip(lattice.damaged, from, limit)
  if not alphabet.allows_all { Meter.spend(:byte_scanned, end - from) }
  end
}

inline fn next_spot(lattice: Lattice, from: Size, limit: Size) -> Size {
  cell = lattice.spots.next(from, limit)
  Meter.spend(:mark_scanned, cell - from)
  cell
}

// Calls `visit` with runs of any size that end before the terminator, or at the end of the file if
// there's none. They cover all such paths, and may overlap.
pub fn each_until<E>(
  lattice: Lattice,
  from: Node,
  terminator: u8?,
  alphabet: Alphabet,
  visit: fn(Run) fails E,
) {
  if can_stop(lattice, from, terminator) { visit(Run { from, to: from, sizes: Span.only(0) }) }
  each_hop(lattice, from, lattice.damaged.size, alphabet, hop => {
    if can_stop(lattice, hop.to, terminator) {
      visit(Run { from, to: hop.to, sizes: hop.before.plus(hop.size) })
    }
  })
}

fn can_stop(lattice: Lattice, node: Node, terminator: u8?) -> Bool {
  byte = terminator else return node == lattice.end()
  var is_next = false
  lattice.each_step(node, step => if step.byte == byte { is_next = true })
  is_next
}

// A run whose spots are all alike: each may be any of the `lone` endings, and any of them may be
// among the `pairs` that are CR LF. Most runs are like that, and need no walk.
pub data EvenRun { first_spot: Int, end_spot: Int, lone: Endings, pairs: Span }

pub inline fn even_run(lattice: Lattice, run: Run, alphabet: Alphabet) -> EvenRun? {
  Run { from, to, sizes } = run
  if from.phase is not :before or to.phase is not :before { return none }
  if lattice.is_narrowed() or alphabet.has_pairs { return none }
  if lattice.forced_between(from.cell, to.cell) > 0 { return none }

  // If there are spots on both sides of the end, its phase rules out a CR before it.
  if lattice.is_spot(to.cell) and lattice.damaged.get(to.cell - 1) is some('\r' | '\n') {
    return none
  }

  (first_spot, end_spot) = (lattice.spot_at(from.cell), lattice.spot_at(to.cell))
  least = lattice.bytes_between(from.cell, to.cell, end_spot - first_spot).low
  EvenRun { ..EvenRun.empty(lattice, first_spot, alphabet), end_spot, pairs: sizes.plus(-least) }
}

pub inline fn EvenRun.empty(lattice: Lattice, next_spot: Int, alphabet: Alphabet) -> EvenRun {
  var lone = lattice.sources.overlap(alphabet.endings)
  lone.remove(:crlf)
  EvenRun { first_spot: next_spot, end_spot: next_spot, lone, pairs: Span.only(0) }
}

// Returns what `each_reading` would give each of the spots.
pub inline fn EvenRun.readings(self) -> Endings {
  var readings = if @pairs.low < @end_spot - @first_spot { @lone } else { Endings.of([]) }
  if @pairs.high > 0 { readings.add(:crlf) }
  readings
}

// Whether `choice` agrees with `choose_readings`. It may not where a CR could pair with the next
// spot.
pub inline fn EvenRun.can_choose(self, lattice: Lattice, run: Run) -> Bool {
  if not (@lone.has(:cr) and lattice.sources.has(:crlf)) { return true }
  if @end_spot - @first_spot < 2 { return true }
  Meter.spend(:mark_scanned, run.to.cell - run.from.cell)
  for at in run.from.cell..run.to.cell by 62 {
    spots = lattice.spots.window(at)
    if spots & (spots >> lattice.spot_width) != 0 { return false }
  }

  true
}

pub inline fn EvenRun.choice(self, spot: Int) -> Ending {
  if spot >= @end_spot - @pairs.high { :crlf } else if @lone.has(:lf) { :lf } else { :cr }
}

// Calls `visit` with a spot's cell and a reading, for each reading that some path of the run takes.
pub fn each_reading(lattice: Lattice, run: Run, alphabet: Alphabet, visit: fn(Int, Ending)) {
  // Going backward, these have the counts from which the run can still end as it should.
  var cell = run.to.cell, here = unreached, later = unreached
  here[Int(run.to.phase)] = run.sizes
  for hop in reverse hops_of(lattice, run, alphabet) {
    if hop.from.cell != cell { (cell, here, later) = (hop.from.cell, unreached, here) }
    wanted = (if hop.to.cell == cell { here } else { later })[Int(hop.to.phase)]
    useful = wanted.plus(-hop.size).overlap(hop.before)
    if useful.is_empty() { continue }

    here[Int(hop.from.phase)] = here[Int(hop.from.phase)].joined(useful)
    if hop.reading is some(reading) { visit(cell, reading) }
  }
}

// The same as `each_reading`, for just one of the run's paths.
pub fn choose_readings(lattice: Lattice, run: Run, alphabet: Alphabet, visit: fn(Int, Ending)) {
  var node = run.to, wanted = run.sizes
  for hop in reverse hops_of(lattice, run, alphabet) {
    useful = wanted.plus(-hop.size).overlap(hop.before)
    if hop.to != node or useful.is_empty() { continue }

    (node, wanted) = (hop.from, useful)
    if hop.reading is some(reading) { visit(node.cell, reading) }
  }
}

fn hops_of(lattice: Lattice, run: Run, alphabet: Alphabet) -> List<Hop> {
  var hops = List<Hop>()
  each_hop(lattice, run.from, lattice.next_whole_cell(run.to), alphabet, hop => {
    hops.push(hop)
    Meter.spend(:hop_kept, 1)
    Meter.need(hop_bytes * hops.size)
  })

  hops
}

// Visits each hop that a run can make within the cells before `limit`. The hops into a node come
// before those out of it.
fn each_hop<E>(
  lattice: Lattice,
  start: Node,
  limit: Int,
  alphabet: Alphabet,
  visit: fn(Hop) fails E,
) {
  if alphabet.has_pairs {
    _ = walk_pairs(lattice, start, limit, Int.max_value(), alphabet, visit)
    return
  }

  var cell = start.cell, here = unreached
  here[Int(start.phase)] = Span.only(0)
  while cell < limit and not here.all(counts => counts.is_empty()) {
    if lattice.is_spot(cell) {
      here = cross_spot(lattice, cell, here, alphabet, visit)
      cell += lattice.spot_width
      continue
    }

    stop = scan(lattice, alphabet, cell, next_spot(lattice, cell, limit))
    if stop == cell { return }
    edit before = here[Int(Phase.before)]
    visit(Hop {
      from: Node { cell },
      to: Node { cell: stop },
      size: stop - cell,
      reading: none,
      before,
    })

    before = before.plus(stop - cell)
    cell = stop
  }
}

// The same, for a run whose CRs and LFs all come in pairs, and which so has just one path. Returns
// the node at which it has exactly `size` bytes, unless that's inside a pair. A run with no size
// can't stop inside one either, since an alphabet with pairs has no LF for its terminator.
fn walk_pairs<E>(
  lattice: Lattice,
  start: Node,
  limit: Int,
  size: Int,
  alphabet: Alphabet,
  visit: fn(Hop) fails E,
) -> Node? {
  var from = start, done = 0
  while from.cell < limit and done < size {
    before = Span.only(done)
    stop = scan(lattice, alphabet, from.cell, from.cell + min(limit - from.cell, size - done))
    if stop > from.cell {
      visit(Hop { from, to: Node { cell: stop }, size: stop - from.cell, reading: none, before })
      (from, done) = (Node { cell: stop }, done + stop - from.cell)
      continue
    }

    Meter.spend(:spot_crossed, 1)
    Meter.spend(:hop, 2)
    (first, second) = try pair_at(lattice, from)
    visit(Hop { from, to: first.to, size: 1, reading: first.reading, before })
    visit(Hop {
      from: first.to,
      to: second.to,
      size: 1,
      reading: second.reading,
      before: before.plus(1),
    })

    (from, done) = (second.to, done + 2)
  }

  if done == size { from } else { none }
}

// Returns the steps that spell CR LF. Under some transfers they're in two cells.
inline fn pair_at(lattice: Lattice, from: Node) -> (Step, Step)? {
  var pair: (Step, Step)? = none
  lattice.each_step(from, first => if first.byte == cr {
    lattice.each_step(first.to, second => if second.byte == lf { pair = (first, second) })
  })

  pair
}

// Visits the hops within a spot, and returns the counts at the next cell.
inline fn cross_spot<E>(
  lattice: Lattice,
  cell: Int,
  arriving: Counts,
  alphabet: Alphabet,
  visit: fn(Hop) fails E,
) -> Counts {
  Meter.spend(:spot_crossed, 1)
  var here = copy arriving, next = unreached
  for phase in Phase.all {
    from = Node { cell, phase }
    before = here[Int(phase)]
    if before.is_empty() { continue }

    lattice.each_step(from, step => if alphabet.has(step.byte) {
      Meter.spend(:hop, 1)
      visit(Hop { from, to: step.to, size: 1, reading: step.reading, before })
      edit counts = if step.to.cell == cell { here } else { next }
      counts[Int(step.to.phase)] = counts[Int(step.to.phase)].joined(before.plus(1))
    })
  }

  next
}
