import random
import ./brute_force
import ./formats { Format }
import ./helpers { layout_of }
import ./interviews { Shape }

fn repair(layout: Layout, damaged: [u8], transfer: Transfer, piece_size: Size = 3) -> Repair {
  Repair(find_fit(layout, damaged, transfer), damaged, piece_size)
}

fn Repair.spots(self) -> List<Spot> {
  var spots = List<Spot>()
  for piece in 0..@piece_count() { @each_spot(piece, spot => spots.push(spot)) }
  spots
}

test "a length decides which CRs were added" {
  layout = layout_of("u8 a; bytes first a; u8 b; bytes second b")
  fixed = repair(layout, "\u{2}x\r\n\u{3}\r\ny", :lf_to_crlf)
  expect fixed.bytes == "\u{2}x\n\u{3}\r\ny".bytes
  expect fixed.spots().map(spot => (spot.damaged_offset, spot.repaired_offset, spot.is_in_doubt()))
    == [(2, 2, false), (5, 4, false)]
}

test "a misfit's offset is in the damaged file" {
  layout = layout_of("magic 10 10; u8 last in 0")
  expect repair(layout, "\r\n\n", :lf_to_crlf) fails Misfit.stray_ending(2, :lf)
  expect repair(layout, "\r\n\r\nx", :lf_to_crlf) fails Misfit.line_fails(4, 2)
  expect repair(layout, "\r\n\r\n\u{0}x", :lf_to_crlf) fails Misfit.bytes_left_over(5)
}

test "a repair fits, and is the true original up to its first doubt" (
  seed: u64,
  transfer: Transfer,
) {
  var rng = random.new(seed)
  for format in Format.all {
    original = format.sample(edit rng)
    damaged = transfer.apply(original)
    fixed = repair(layout_of(format.source), damaged, transfer)
    expect format.accepts(fixed.bytes) and transfer.apply(fixed.bytes) == damaged
    if fixed.spots().first_where(spot => spot.is_in_doubt()) is some(doubt) {
      expect original.starts_with(fixed.bytes[..doubt.repaired_offset])
    } else {
      expect fixed.bytes == original
    }
  }
}

fn check_confirmed(source: Str, file: [u8], transfer: Transfer) {
  layout = layout_of(source)
  damaged = transfer.apply(file)
  :fits(fit) = attempt(layout, damaged, transfer) else return
  if not Repair(fit, damaged).is_confirmed(layout) {
    panic("not confirmed: {damaged} with\n{source}")
  }
}

test "the reader confirms each repair that's found" (seed: u64, transfer: Transfer, shape: Shape) {
  var rng = random.new(seed)
  for format in Format.all {
    check_confirmed(format.source, format.sample(edit rng), transfer)
  }

  check_confirmed(shape.layout(edit rng), shape.sample(edit rng), transfer)
  for source in [interviews.any_layout(edit rng), interviews.any_nest(edit rng)] {
    check_confirmed(source, formats.noise(edit rng) + formats.noise(edit rng), transfer)
  }
}

test "the reader refuses a repair with a wrong reading" (seed: u64, transfer: Transfer) {
  var rng = random.new(seed)
  for format in Format.all {
    layout = layout_of(format.source)
    damaged = transfer.apply(format.sample(edit rng))
    var fit = find_fit(layout, damaged, transfer)
    originals = brute_force.originals(damaged, transfer)
    other = originals[rng.below(originals.size)]
    fit.findings.picks = brute_force.replaced_endings(other, transfer)
    if not format.accepts(other) { expect not Repair(fit, damaged).is_confirmed(layout) }
  }
}
