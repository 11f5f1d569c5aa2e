// Turns what the search finds into a repaired file and a verdict on each spot.
import ./endings { Ending, Endings, cr, lf }
import ./findings { Findings }
import ./lattices { Lattice }
import ./layouts { Layout }
import ./marks { Marks }
import ./overwrites
import ./search { DeadEnd }
import ./spans { Span }
import ./sweep
import ./transfers { Transfer, transferred }

// A transfer that can have made the damaged file from one that fits the layout.
pub data Fit { transfer: Transfer, spots: Marks, findings: Findings }

pub fn Fit.has_doubts(self) -> Bool {
  claim result == @findings.has_doubts()

  endings.count_in_doubt(@findings.possible) > 0
}

// Why a transfer can't have made the damaged file from one that fits the layout. The offsets are in
// the damaged file.
pub type Misfit =
  | stray_ending(offset: Int, ending: Ending)
  | line_fails(offset: Int, line: Int)
  | bytes_left_over(offset: Int)

// What the sweep made of a transfer. It can't say why one doesn't fit, and it may give up.
pub type Attempt = fits(Fit) | misfit | gave_up

pub fn attempt(layout: Layout, damaged: [u8], transfer: Transfer) -> Attempt {
  claim if result is :fits(fit) { fit.transfer == transfer }

  var lattice = Lattice(damaged, transfer) catch _ { return :misfit }
  match take sweep.sweep(layout, lattice) {
    :fits(findings) => :fits(Fit { transfer, spots: lattice.into_spots(), findings })
    :misfit => :misfit
    :gave_up => :gave_up
  }
}

// Uses the plain search, which is much slower but always has an answer.
pub fn find_fit(layout: Layout, damaged: [u8], transfer: Transfer) -> Fit {
  claim if succeeds { result.transfer == transfer }

  var lattice = Lattice(damaged, transfer) catch e { fail Misfit.stray_ending(e.offset, e.ending) }
  findings = search.search(layout, lattice) catch DeadEnd { cell, line } {
    if line is some(number) { fail Misfit.line_fails(cell, number) }
    fail Misfit.bytes_left_over(cell)
  }

  Fit { transfer, spots: lattice.into_spots(), findings }
}

// A place in the repaired file, and the same place in the damaged one.
pub data Cut { original: Size, damaged: Size }

// The files are cut into pieces, each of which one core can rebuild, check or report on.
pub data Repair { fit: Fit, bytes: List<u8>, cuts: List<Cut> }

pub spec fn Repair.reproduces(self, damaged: [u8]) -> Bool {
  transferred(@fit.transfer, @bytes) == damaged
}

// The repair takes over the memory of `file`, which has the damaged bytes.
pub fn Repair.new(take fit: Fit, take file: List<u8>, piece_size: Size = 1 << 16) -> Repair {
  claim identical(result.fit, fit) and result.reproduces(old file)

  cuts = cut_into_pieces(fit, file, piece_size)
  overwrites.overwrite(edit file, fit.transfer, cuts.map(cut => cut.damaged), (piece, damaged) => {
    rebuild(fit, cuts[piece], cuts[piece + 1], damaged)
  }) catch _ {
    panic("the repair doesn't reproduce the damaged file")
  }

  Repair { fit, bytes: file, cuts }
}

// No cut comes straight after a CR or an LF, so none splits an ending in either file.
fn cut_into_pieces(fit: Fit, damaged: [u8], piece_size: Size) -> List<Cut> {
  require piece_size > 0

  var cut = Cut { original: 0, damaged: 0 }, cuts: List<Cut> = [cut]
  while cut.damaged < damaged.size {
    var end = min(cut.damaged + piece_size, damaged.size)
    while end < damaged.size and damaged[end - 1] is '\r' | '\n' { end += 1 }

    picks = fit.findings.picks[fit.spots.rank(cut.damaged)..fit.spots.rank(end)]
    added = picks.size * (fit.transfer.target.text.size - 1) - picks.count(pick => pick is :crlf)
    cut = Cut { original: cut.original + end - cut.damaged - added, damaged: end }
    cuts.push(cut)
  }

  cuts
}

// Returns the original of the piece between two cuts.
simd fn rebuild(fit: Fit, start: Cut, end: Cut, damaged: [u8]) -> List<u8> {
  picks = fit.findings.picks[..]
  target = fit.transfer.target
  var rebuilt = List<u8>(), spot = fit.spots.rank(start.damaged), copied = 0
  rebuilt.reserve_exact(end.original - start.original)
  fit.spots.each(start.damaged, end.damaged, cell => {
    pick = picks[spot]
    spot += 1
    if pick != target {
      rebuilt.extend(damaged[copied..cell - start.damaged])
      if pick is :crlf { rebuilt.push(cr) }
      rebuilt.push(if pick is :cr { cr } else { lf })
      copied = cell - start.damaged + target.text.size
    }
  })

  rebuilt.extend(damaged[copied..])
  rebuilt
}

// A line ending in the damaged file. `instruction` reads the field in which it was written.
pub data Spot {
  damaged_offset: Int,
  repaired_offset: Int,
  written: Ending,
  possible: Endings,
  instruction: Int,
}

pub fn Spot.is_in_doubt(self) -> Bool { @possible.has_several() }

pub fn Repair.piece_count(self) -> Int { @cuts.size - 1 }

// Returns the numbers of a piece's spots.
pub fn Repair.spots_in(self, piece: Int) -> Span {
  Span {
    low: @fit.spots.rank(@cuts[piece].damaged),
    high: @fit.spots.rank(@cuts[piece + 1].damaged) - 1,
  }
}

pub fn Repair.doubt_count(self, piece: Int) -> Int {
  spots = @spots_in(piece)
  endings.count_in_doubt(@fit.findings.possible[spots.low..spots.high + 1])
}

// Calls `visit` with each spot in one piece, in order.
pub inline fn Repair.each_spot(self, piece: Int, visit: fn(Spot)) {
  Findings { picks, instructions, possible } = @fit.findings
  start = @cuts[piece]
  width = @fit.transfer.target.text.size
  var spot = @fit.spots.rank(start.damaged), shift = start.original - start.damaged
  @fit.spots.each(start.damaged, @cuts[piece + 1].damaged, cell => {
    visit(Spot {
      damaged_offset: cell,
      repaired_offset: cell + shift,
      written: picks[spot],
      possible: possible[spot],
      instruction: instructions[spot],
    })

    shift += 1 + Int(picks[spot] is :crlf) - width
    spot += 1
  })
}
