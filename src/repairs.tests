import random
import ./formats { Format }
import ./parser

fn repair(layout: Layout, damaged: [u8], transfer: Transfer, piece_size: Size = 3) -> Repair {
  Repair(find_fit(layout, damaged, transfer), damaged, piece_size)
}

fn Repair.spots(self) -> List<Spot> {
  var spots = List<Spot>()
  for piece in 0..@piece_count() { @each_spot(piece, spot => spots.push(spot)) }
  spots
}

test "a length decides which CRs were added" {
  layout = parser.parse("u8 a\nbytes first a\nu8 b\nbytes second b")
  fixed = repair(layout, "\u{2}x\r\n\u{3}\r\ny", :lf_to_crlf)
  expect fixed.bytes == "\u{2}x\n\u{3}\r\ny".bytes
  expect fixed.spots().map(spot => (spot.damaged_offset, spot.repaired_offset, spot.is_in_doubt()))
    == [(2, 2, false), (5, 4, false)]
}

test "a misfit's offset is in the damaged file" {
  layout = parser.parse("magic 10 10\nu8 last in 0")
  expect repair(layout, "\r\n\n", :lf_to_crlf) fails Misfit.stray_ending(2, :lf)
  expect repair(layout, "\r\n\r\nx", :lf_to_crlf) fails Misfit.line_fails(4, 2)
  expect repair(layout, "\r\n\r\n\u{0}x", :lf_to_crlf) fails Misfit.bytes_left_over(5)
}

test "a repair fits, and is the true original up to its first doubt" (
  seed: u64,
  transfer: Transfer,
) {
  var rng = random.new(seed)
  for format in Format.all {
    original = format.sample(edit rng)
    damaged = transfer.apply(original)
    fixed = repair(parser.parse(format.layout()), damaged, transfer)
    expect format.accepts(fixed.bytes) and transfer.apply(fixed.bytes) == damaged
    if fixed.spots().first_where(spot => spot.is_in_doubt()) is some(doubt) {
      expect original.starts_with(fixed.bytes[..doubt.repaired_offset])
    } else {
      expect fixed.bytes == original
    }
  }
}
