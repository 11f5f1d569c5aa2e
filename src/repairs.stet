// Turns what the search finds into a repaired file and a verdict on each spot.
import ./budgets { Meter }
import ./endings { Ending, Endings, cr, lf }
import ./findings { Findings }
import ./lattices { Lattice, Node }
import ./layouts { Layout }
import ./marks { Marks }
import ./meanings
import ./overwrites
import ./readers { Route }
import ./search { DeadEnd, Search }
import ./second_opinions
import ./sweep
import ./transfers { Transfer, transferred }

// A transfer that can have made the damaged file from one that fits the layout.
pub data Fit {
  transfer: Transfer,
  spots: Marks,
  findings: Findings,
  undecided: List<Endings>? = none,  // If there are decisions, each spot's readings without them.
}

pub fn Fit.memory(self) -> Int { @spots.memory() + @findings.memory() }

pub fn Fit.has_doubts(self) -> Bool {
  claim result == @findings.has_doubts()

  endings.count_in_doubt(@findings.possible) > 0
}

// Why a transfer can't have made the damaged file from one that fits the layout. The offsets are in
// the damaged file.
pub type Misfit =
  | stray_ending(offset: Int, ending: Ending)
  | line_fails(offset: Int, line: Int)
  | bytes_left_over(offset: Int)
  | unlocated  // No reading fits, but it would take too long to find how far they get.

fn misfit_at(end: DeadEnd) -> Misfit {
  if end.line is some(line) { :line_fails(end.cell, line) } else { :bytes_left_over(end.cell) }
}

// What the sweep made of a transfer. It can't say why one doesn't fit, and it may give up. If it's
// impossible, then the transfer can't have made the damaged file from any file at all.
pub type Attempt = fits(Fit) | impossible | misfit | gave_up

// Unless `allowed` is empty, it has the readings that may be tried for each spot.
pub fn attempt(
  layout: Layout,
  damaged: [u8],
  transfer: Transfer,
  allowed: [Endings] = [],
) -> Attempt {
  claim if succeeds and result is :fits(fit) { fit.transfer == transfer }
  claim if succeeds and result is :impossible {
    every original: List<u8> { transferred(transfer, original) != damaged }
  }

  claim if succeeds and result is :fits(_) | :misfit { second_opinions.allows returned true }

  var lattice = Lattice(damaged, transfer, allowed) catch e {
    if not transfer.never_leaves(damaged, e.offset) { panic("the ending isn't a stray one") }
    proof transfers.stray_rules_out(transfer, damaged, e.offset)
    return :impossible
  }

  set_aside_for(lattice)
  outcome = sweep.sweep(layout, lattice)
  if not second_opinions.allows(outcome, layout, lattice) { panic("the two searches disagree") }
  match take outcome {
    :fits(findings) => :fits(Fit { transfer, spots: lattice.into_spots(), findings })
    :misfit => :misfit
    :gave_up => :gave_up
  }
}

// This is for when `attempt` has given up. It's much slower, but only the budget stops it.
pub fn find_fit(layout: Layout, damaged: [u8], transfer: Transfer, allowed: [Endings] = []) -> Fit {
  claim if succeeds { result.transfer == transfer }

  var lattice = Lattice(damaged, transfer, allowed) catch e {
    fail Misfit.stray_ending(e.offset, e.ending)
  }

  set_aside_for(lattice)
  findings = persist(layout, lattice) catch DeadEnd(end) { fail misfit_at(end) }
  Fit { transfer, spots: lattice.into_spots(), findings }
}

// Either search can take seconds where the other would take minutes, so each has a turn with a
// limit of its own before the plain one runs on.
fn persist(layout: Layout, lattice: Lattice) -> Findings {
  var plain = Search(layout, lattice)
  if plain.run(modest_effort(lattice)) { return plain.answer() }

  set_aside_for(lattice, plain.memory())
  outcome = sweep.sweep_with_ample_room(layout, lattice)
  set_aside_for(lattice)
  match take outcome {
    :fits(found) => found
    :misfit => fail Misfit.unlocated
    :gave_up => plain.complete()
  }
}

// Says where a transfer that `attempt` has ruled out goes wrong, if that's soon found.
pub fn locate_misfit(layout: Layout, damaged: [u8], transfer: Transfer) -> Misfit {
  lattice = Lattice(damaged, transfer) catch e { return :stray_ending(e.offset, e.ending) }
  set_aside_for(lattice)
  answer = search.search_briefly(layout, lattice, modest_effort(lattice)) catch DeadEnd(end) {
    return misfit_at(end)
  }

  if answer is not none { panic("the two searches disagree") }
  :unlocated
}

// Any search needs its lattice, and room for what it finds.
fn set_aside_for(lattice: Lattice, others: Int = 0) {
  Meter.set_aside(lattice.memory() + findings.spot_bytes * lattice.spots.count + others)
  Meter.hold(0)
}

// This is a second or two, and enough for a file of any size whose layout rules out a good deal.
fn modest_effort(lattice: Lattice) -> Int { 10_000_000 + lattice.damaged.size / 2 }

// A place in the repaired file, the same place in the damaged one, and the next spot's number.
pub data Cut { original: Size, damaged: Size, spot: Size }

// The files are cut into pieces, each of which one core can rebuild, check or report on.
pub type Repair { pub readonly fit: Fit, pub readonly bytes: List<u8>, cuts: List<Cut> }
  claim shares_out(@cuts, @fit.findings.possible.size)

// Whether each spot is in just one piece.
spec fn shares_out(cuts: [Cut], spot_count: Int) -> Bool {
  cuts.size > 0
    and cuts[0].spot == 0
    and cuts[cuts.size - 1].spot == spot_count
    and every i in 1..cuts.size { cuts[i - 1].spot <= cuts[i].spot }
}

pub spec fn Repair.reproduces(self, damaged: [u8]) -> Bool {
  transferred(@fit.transfer, @bytes) == damaged
}

// The repair takes over the memory of `file`, which has the damaged bytes.
pub fn Repair.new(take fit: Fit, take file: List<u8>, piece_size: Size = 1 << 16) -> Repair {
  claim identical(result.fit, fit) and result.reproduces(old file)

  cuts = cut_into_pieces(fit, file, piece_size)
  overwrites.overwrite(edit file, fit.transfer, cuts.map(cut => cut.damaged), (piece, damaged) => {
    rebuild(fit, cuts[piece], cuts[piece + 1], damaged)
  }) catch _ {
    panic("the repair doesn't reproduce the damaged file")
  }

  Repair { fit, bytes: file, cuts }
}

pub fn Repair.into_fit(take self) -> Fit { take @fit }

// No cut comes straight after a CR or an LF, so none splits an ending in either file.
fn cut_into_pieces(fit: Fit, damaged: [u8], piece_size: Size) -> List<Cut> {
  require piece_size > 0
  claim shares_out(result, fit.findings.possible.size)

  var cut = Cut { original: 0, damaged: 0, spot: 0 }, cuts: List<Cut> = [cut]
  while cut.damaged < damaged.size {
    invariant shares_out(cuts, cut.spot)

    var end = min(cut.damaged + piece_size, damaged.size)
    while end < damaged.size and damaged[end - 1] is '\r' | '\n' { end += 1 }

    spot = fit.spots.rank(end)
    added = added_bytes(fit.transfer, fit.findings.picks[cut.spot..spot])
    cut = Cut { original: cut.original + end - cut.damaged - added, damaged: end, spot }
    cuts.push(cut)
  }

  if cut.spot != fit.findings.possible.size { panic("each spot has findings") }
  cuts
}

// Returns how many bytes the transfer added to some spots, if they had these readings.
inline fn added_bytes(transfer: Transfer, picks: [Ending]) -> Int {
  picks.size * (transfer.target.text.size - 1) - picks.count(pick => pick is :crlf)
}

// Returns the original of the piece between two cuts.
simd fn rebuild(fit: Fit, start: Cut, end: Cut, damaged: [u8]) -> List<u8> {
  picks = fit.findings.picks[..]
  target = fit.transfer.target
  var rebuilt = List<u8>(), spot = start.spot, copied = 0
  rebuilt.reserve_exact(end.original - start.original)
  fit.spots.each(start.damaged, end.damaged, cell => {
    pick = picks[spot]
    spot += 1
    if pick != target {
      rebuilt.extend(damaged[copied..cell - start.damaged])
      if pick is :crlf { rebuilt.push(cr) }
      rebuilt.push(if pick is :cr { cr } else { lf })
      copied = cell - start.damaged + target.text.size
    }
  })

  rebuilt.extend(damaged[copied..])
  rebuilt
}

// Whether the repaired bytes can be read by the layout, in the way that the search read them.
pub fn Repair.is_confirmed(self, layout: Layout) -> Bool {
  claim if result { meanings.fits(layout, @bytes) }

  readers.confirms(layout, @bytes, route_of(@fit, layout))
}

fn route_of(fit: Fit, layout: Layout) -> Route {
  var route = List.filled(layout.instructions.size, List<Size>()), spot = 0, shift = 0
  for choice in fit.findings.choices.sorted_by(choice => choice.node.number()) {
    Node { cell, phase } = choice.node
    picks = fit.findings.picks[spot..fit.spots.rank(cell)]
    (spot, shift) = (spot + picks.size, shift - added_bytes(fit.transfer, picks))
    route[choice.instruction].push(cell + shift + Int(phase is :halfway))
  }

  for edit offsets in route { offsets.reverse() }
  route
}

// A line ending in the damaged file. `instruction` reads the field in which it was written.
pub data Spot {
  number: Int,
  damaged_offset: Int,
  repaired_offset: Int,
  written: Ending,
  possible: Endings,
  instruction: Int,
}

pub fn Spot.is_in_doubt(self) -> Bool { @possible.has_several() }

pub fn Repair.piece_count(self) -> Int { @cuts.size - 1 }

// Returns the number of a piece's first spot. After the last piece, that's the count of spots.
pub fn Repair.first_spot(self, piece: Int) -> Int { @cuts[piece].spot }

pub fn Repair.doubt_count(self, piece: Int) -> Int {
  endings.count_in_doubt(@fit.findings.possible[@first_spot(piece)..@first_spot(piece + 1)])
}

// Whether these are the spots in doubt from one piece up to another, in order, each with its own
// readings.
pub spec fn Repair.has_doubts_at(self, spots: [Spot], from: Int, to: Int) -> Bool {
  findings = @fit.findings
  0 <= from <= to < @cuts.size
    and spots.map(spot => spot.number) == findings.doubts(@cuts[from].spot, @cuts[to].spot)
    and every spot in spots {
      findings.possible.get(spot.number) == spot.possible
        and findings.picks.get(spot.number) == spot.written
    }
}

// The same, for the whole file.
pub spec fn Repair.lists_doubts(self, spots: [Spot]) -> Bool {
  @has_doubts_at(spots, 0, @cuts.size - 1)
    and spots.map(spot => spot.number) == @fit.findings.doubts(0, @fit.findings.possible.size)
}

pub inline fn Repair.doubts_in(self, piece: Int) -> List<Spot> {
  claim @has_doubts_at(result, piece, piece + 1)

  var doubts = List<Spot>()
  @each_spot(piece, spot => if spot.is_in_doubt() { doubts.push(spot) })
  doubts
}

// Calls `visit` with each spot in one piece, in order.
pub inline fn Repair.each_spot(self, piece: Int, visit: fn(Spot)) {
  Findings { picks, instructions, possible, .. } = @fit.findings
  (start, end) = (@cuts[piece], @cuts[piece + 1])
  width = @fit.transfer.target.text.size
  var next_cell = start.damaged, shift = start.original - start.damaged
  for number in start.spot..end.spot {
    cell = @fit.spots.next(next_cell, end.damaged)
    visit(Spot {
      number,
      damaged_offset: cell,
      repaired_offset: cell + shift,
      written: picks[number],
      possible: possible[number],
      instruction: instructions[number],
    })

    shift += 1 + Int(picks[number] is :crlf) - width
    next_cell = cell + 1
  }
}

pub proof fn Repair.joins_doubts(self, earlier: [Spot], latest: [Spot], piece: Int) {
  require @has_doubts_at(earlier, 0, piece), @has_doubts_at(latest, piece, piece + 1)
  claim @has_doubts_at(earlier + latest, 0, piece + 1)

  (middle, end) = (@cuts[piece].spot, @cuts[piece + 1].spot)
  prove range_list(0, end) == range_list(0, middle) + range_list(middle, end)
  prove @fit.findings.doubts(0, end)
    == @fit.findings.doubts(0, middle) + @fit.findings.doubts(middle, end)
}
