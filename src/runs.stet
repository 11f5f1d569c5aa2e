// Reads a run: a field of many bytes, each of which has to be in some alphabet.
//
// A run with k spots has some 2^k paths, and k^2 pairs of a node and a count of bytes. But the
// counts with which a node can be reached have no gaps, because changing a lone ending to CR LF
// adds one byte and never spoils a path. So one Span for each node is exact, and the work is
// linear.
import ./endings { Ending }
import ./lattices { Lattice, Node, Phase }
import ./spans { Span }

pub type Alphabet { allows: [Bool; 256], allows_all: Bool }

pub fn Alphabet.of(is_allowed: fn(u8) -> Bool) -> Alphabet {
  var allows = [false; 256]
  for byte in 0..256 { allows[byte] = is_allowed(u8(byte)) }
  Alphabet { allows, allows_all: not allows.has(false) }
}

pub fn Alphabet.has(self, byte: u8) -> Bool { @allows[byte] }

// The paths from one node to another whose count of bytes is in `sizes`.
pub data Run { from: Node, to: Node, sizes: Span }

// One step, or all the steps over a stretch of copied bytes. `before` has the counts of bytes with
// which the run can arrive at `from`.
data Hop { from: Node, to: Node, size: Int, reading: Ending?, before: Span }

// A Span for each Phase of one cell.
type Counts = [Span; 3]
const unreached: Counts = [spans.empty; 3]

// Calls `visit` with each node at which a run of exactly `size` bytes can end.
pub fn each_end(lattice: Lattice, from: Node, size: Int, alphabet: Alphabet, visit: fn(Node)) {
  if size == 0 { return visit(from) }
  if not 0 < size <= lattice.bytes_after(from).high { return }

  limit = min(from.cell + size * lattice.spot_width, lattice.damaged.size)
  var latest = [-1; 3]  // Several hops can lead to one node. This is the last cell for each phase.
  each_hop(lattice, from, limit, alphabet, hop => {
    fitting = Span { low: size - hop.before.high, high: size - hop.before.low }
    for taken in max(fitting.low, 1)..=min(fitting.high, hop.size) {
      end = if taken == hop.size { hop.to } else { Node { cell: hop.from.cell + taken } }
      if replace(edit latest[Int(end.phase)], end.cell) != end.cell { visit(end) }
    }
  })
}

// Calls `visit` with runs of any size that end before the terminator, or at the end of the file if
// there's none. They cover all such paths, and may overlap.
pub fn each_until(
  lattice: Lattice,
  from: Node,
  terminator: u8?,
  alphabet: Alphabet,
  visit: fn(Run),
) {
  if can_stop(lattice, from, terminator) { visit(Run { from, to: from, sizes: Span.only(0) }) }
  each_hop(lattice, from, lattice.damaged.size, alphabet, hop => {
    if can_stop(lattice, hop.to, terminator) {
      visit(Run { from, to: hop.to, sizes: hop.before.plus(hop.size) })
    }
  })
}

fn can_stop(lattice: Lattice, node: Node, terminator: u8?) -> Bool {
  byte = terminator else return node == lattice.end()
  var is_next = false
  lattice.each_step(node, step => if step.byte == byte { is_next = true })
  is_next
}

// Calls `visit` with a spot's cell and a reading, for each reading that some path of the run takes.
pub fn each_reading(lattice: Lattice, run: Run, alphabet: Alphabet, visit: fn(Int, Ending)) {
  // Going backward, these have the counts from which the run can still end as it should.
  var cell = run.to.cell, here = unreached, later = unreached
  here[Int(run.to.phase)] = run.sizes
  for hop in reverse hops_of(lattice, run, alphabet) {
    if hop.from.cell != cell { (cell, here, later) = (hop.from.cell, unreached, here) }
    wanted = (if hop.to.cell == cell { here } else { later })[Int(hop.to.phase)]
    useful = wanted.plus(-hop.size).overlap(hop.before)
    if useful.is_empty() { continue }

    here[Int(hop.from.phase)] = here[Int(hop.from.phase)].joined(useful)
    if hop.reading is some(reading) { visit(cell, reading) }
  }
}

// The same as `each_reading`, for just one of the run's paths.
pub fn choose_readings(lattice: Lattice, run: Run, alphabet: Alphabet, visit: fn(Int, Ending)) {
  var node = run.to, wanted = run.sizes
  for hop in reverse hops_of(lattice, run, alphabet) {
    useful = wanted.plus(-hop.size).overlap(hop.before)
    if hop.to != node or useful.is_empty() { continue }

    (node, wanted) = (hop.from, useful)
    if hop.reading is some(reading) { visit(node.cell, reading) }
  }
}

fn hops_of(lattice: Lattice, run: Run, alphabet: Alphabet) -> List<Hop> {
  var hops = List<Hop>()
  each_hop(lattice, run.from, lattice.next_whole_cell(run.to), alphabet, hop => hops.push(hop))
  hops
}

// Visits each hop that a run can make within the cells before `limit`. The hops into a node come
// before those out of it.
fn each_hop(lattice: Lattice, start: Node, limit: Int, alphabet: Alphabet, visit: fn(Hop)) {
  var cell = start.cell, here = unreached
  here[Int(start.phase)] = Span.only(0)
  while cell < limit and not here.all(counts => counts.is_empty()) {
    size = alphabet.span(lattice.damaged[cell..lattice.spots.next(cell, limit)])
    if size > 0 {
      edit before = here[Int(Phase.before)]
      visit(Hop {
        from: Node { cell },
        to: Node { cell: cell + size },
        size,
        reading: none,
        before,
      })

      before = before.plus(size)
      cell += size
      continue
    }

    var next = unreached
    for phase in Phase.all {
      from = Node { cell, phase }
      before = here[Int(phase)]
      if before.is_empty() { continue }

      lattice.each_step(from, step => if alphabet.has(step.byte) {
        visit(Hop { from, to: step.to, size: 1, reading: step.reading, before })
        edit counts = if step.to.cell == cell { here } else { next }
        counts[Int(step.to.phase)] = counts[Int(step.to.phase)].joined(before.plus(1))
      })
    }

    here = copy next
    cell += lattice.spot_width
  }
}

// Counts the bytes before the first that's outside the alphabet.
fn Alphabet.span(self, bytes: [u8]) -> Int {
  if @allows_all { return bytes.size }
  bytes.find_where(byte => not @has(byte)) else bytes.size
}
