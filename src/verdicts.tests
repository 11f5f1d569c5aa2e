import random
import ./brute_force
import ./endings { Endings }
import ./formats { Format }
import ./parser

test "a spot is in doubt if two transfers read it differently" {
  verdict = settle(parser.parse("u8 a"), "\r\n", Transfer.all)
  expect verdict.repair.fit.transfer == :lf_to_crlf and verdict.fitting.size == 5
  expect verdict.repair.fit.findings.possible.map(readings => readings.list()) == [[:cr, :lf]]
}

test "an undamaged file is certain, however many transfers would have left it alone" {
  verdict = settle(parser.parse("bytes text 3 in 10, 32..126"), "a\nb", Transfer.all)
  expect verdict.repair.bytes == "a\nb".bytes and not verdict.repair.fit.has_doubts()
}

test "transfers that can't be pooled are reported" {
  expect settle(parser.parse("bytes all until eof"), "\r\n", [
    :lf_to_crlf,
    :crlf_to_lf,
  ]) fails Unsettled.disagreement([:lf_to_crlf, :crlf_to_lf])
}

test "another transfer's doubts aren't dropped because its best guess agrees" {
  layout = parser.parse("magic 13 0\nu8 a\nbytes rest until eof")
  damaged = "\r\u{0}\n"
  expect settle(layout, damaged.bytes, [each(:crlf_to_cr, :crlf_to_lf)]).repair.bytes
    == damaged.bytes
  expect settle(layout, damaged.bytes, [:crlf_to_cr, :crlf_to_lf]) fails :disagreement(_)
}

test "no original under any transfer differs from the repair before its first doubt" (
  seed: u64,
  format: Format,
  transfer: Transfer,
) {
  var rng = random.new(seed)
  damaged = transfer.apply(format.sample(edit rng))
  verdict = settle(parser.parse(format.layout()), damaged, Transfer.all) catch :disagreement(_) {
    return
  }

  repair = verdict.repair
  var doubts = List<Int>()
  for piece in 0..repair.piece_count() {
    repair.each_spot(piece, spot => if spot.is_in_doubt() { doubts.push(spot.repaired_offset) })
  }

  for other in Transfer.all {
    for original in brute_force.originals(damaged, other).filter(file => format.accepts(file)) {
      if doubts.first() is some(doubt) {
        expect original.starts_with(repair.bytes[..doubt])
      } else {
        expect original == repair.bytes
      }
    }
  }
}

test "the transfers that fit, and their pooled readings, are those of brute force" (
  seed: u64,
  format: Format,
  transfer: Transfer,
) {
  var rng = random.new(seed)
  damaged = transfer.apply(format.sample(edit rng))
  var fitting = List<Transfer>(), originals = List<(Transfer, List<u8>)>()
  for other in Transfer.all {
    for original in brute_force.originals(damaged, other).filter(file => format.accepts(file)) {
      fitting.push_unique(other)
      originals.push((other, original))
    }
  }

  verdict = settle(
    parser.parse(format.layout()),
    damaged,
    Transfer.all,
  ) catch :disagreement(named) {
    expect named == fitting and originals.any(((_, file)) => file != originals[0].1)
    return
  }

  fit = verdict.repair.fit
  pooled = originals
    .filter(((other, _)) => other.target == fit.transfer.target)
    .map(((other, file)) => brute_force.replaced_endings(file, other))
  expect verdict.fitting == fitting
  expect fit.findings.possible
    == List.filled_by(pooled[0].size, spot => Endings.of(pooled.map(readings => readings[spot])))
}

test "the plain search takes over where the sweep gives up" {
  layout = parser.parse("u64le n\nbytes text n * n * n")
  damaged = concat([u64(1).le_bytes(), "\r\n"])
  expect repairs.attempt(layout, damaged, :lf_to_crlf) is :gave_up
  verdict = settle(layout, damaged, [:crlf_to_cr, :lf_to_crlf])
  expect verdict.fitting == [:lf_to_crlf] and verdict.repair.bytes[8..] == "\n".bytes
}
