import random
import ./brute_force
import ./endings { Endings }
import ./formats { Format }
import ./helpers { layout_of, only_plain }
import ./interviews { Shape }
import ./report
import ./search

test "a spot is in doubt if two transfers read it differently" {
  verdict = settle(layout_of("u8 a"), "\r\n", Transfer.all)
  expect verdict.repair.fit.transfer == :lf_to_crlf and verdict.fitting.size == 5
  expect verdict.repair.fit.findings.possible.map(readings => readings.list()) == [[:cr, :lf]]
}

test "an undamaged file is certain, however many transfers would have left it alone" {
  verdict = settle(layout_of("bytes text 3 in 10, 32..126"), "a\nb", Transfer.all)
  expect verdict.repair.bytes == "a\nb".bytes and not verdict.repair.fit.has_doubts()
}

test "transfers that can't be pooled are reported" {
  expect settle(layout_of("bytes all until eof"), "\r\n", [
    :lf_to_crlf,
    :crlf_to_lf,
  ]) fails Unsettled.disagreement([:lf_to_crlf, :crlf_to_lf])
}

test "another transfer's doubts aren't dropped because its best guess agrees" {
  layout = layout_of("magic 13 0; u8 a; bytes rest until eof")
  damaged = "\r\u{0}\n"
  expect settle(layout, damaged.bytes, [each(:crlf_to_cr, :crlf_to_lf)]).repair.bytes
    == damaged.bytes
  expect settle(layout, damaged.bytes, [:crlf_to_cr, :crlf_to_lf]) fails :disagreement(_)
}

test "no original under any transfer differs from the repair before its first doubt" (
  seed: u64,
  format: Format,
  transfer: Transfer,
) {
  var rng = random.new(seed)
  damaged = transfer.apply(format.sample(edit rng))
  verdict = settle(layout_of(format.source), damaged, Transfer.all) catch :disagreement(_) {
    return
  }

  repair = verdict.repair
  var doubts = List<Int>()
  for piece in 0..repair.piece_count() {
    repair.each_spot(piece, spot => if spot.is_in_doubt() { doubts.push(spot.repaired_offset) })
  }

  for other in Transfer.all {
    for original in brute_force.originals(damaged, other).filter(file => format.accepts(file)) {
      if doubts.first() is some(doubt) {
        expect original.starts_with(repair.bytes[..doubt])
      } else {
        expect original == repair.bytes
      }
    }
  }
}

test "the transfers that fit, and their pooled readings, are those of brute force" (
  seed: u64,
  format: Format,
  transfer: Transfer,
) {
  var rng = random.new(seed)
  damaged = transfer.apply(format.sample(edit rng))
  var fitting = List<Transfer>(), originals = List<(Transfer, List<u8>)>()
  for other in Transfer.all {
    for original in brute_force.originals(damaged, other).filter(file => format.accepts(file)) {
      fitting.push_unique(other)
      originals.push((other, original))
    }
  }

  verdict = settle(layout_of(format.source), damaged, Transfer.all) catch :disagreement(named) {
    expect named == fitting and originals.any(((_, file)) => file != originals[0].1)
    return
  }

  fit = verdict.repair.fit
  pooled = originals
    .filter(((other, _)) => other.target == fit.transfer.target)
    .map(((other, file)) => brute_force.replaced_endings(file, other))
  expect verdict.fitting == fitting
  expect fit.findings.possible
    == List.filled_by(pooled[0].size, spot => Endings.of(pooled.map(readings => readings[spot])))
}

test "the plain search takes over where the sweep gives up" {
  layout = layout_of("u64le n; bytes text n * n * n")
  damaged = concat([u64(1).le_bytes(), "\r\n"])
  expect repairs.attempt(layout, damaged, :lf_to_crlf) is :gave_up
  verdict = settle(layout, damaged, [:crlf_to_cr, :lf_to_crlf])
  expect verdict.fitting == [:lf_to_crlf] and verdict.repair.bytes[8..] == "\n".bytes
}

// Returns all that a user would be given, or none if the search was cut short.
fn answer_within(
  budget: Budget,
  layout: Layout,
  damaged: [u8],
  candidates: [Transfer],
) -> List<u8>? {
  verdict = settle(layout, damaged, candidates, budget) catch e {
    return match e {
      Unsettled(reason) => some(copy report.explain(reason).bytes)
      CutShort { transfer } => {
        expect candidates.has(transfer)
        none
      }
      search.OverflowAt { .. } => panic("these layouts don't overflow")
    }
  }

  var answer = copy verdict.repair.bytes
  _ = report.write(verdict, layout, part => answer.extend(part))
  answer
}

test "wherever the limit falls, a run gives up or has the answer that it has with none" (
  seed: u64,
  transfer: Transfer,
  shape: Shape,
  is_named: Bool,
) {
  set_time_limit(120s)
  var rng = random.new(seed)
  layout = layout_of(shape.layout(edit rng) + if rng.below(3) == 0 { only_plain } else { "" })
  damaged =
    transfer.apply(shape.sample(edit rng) + if rng.below(4) == 0 { [u8(7)].list() } else { [] })
  candidates = Transfer.all.filter(other => not is_named or other == transfer)
  expect helpers.check_rising_limits(
    edit rng,
    limit => answer_within(limit, layout, damaged, candidates),
  )
}

test "it gives up even if another transfer has fitted" {
  layout = layout_of(`repeat {; u8 n; bytes text n; }`)
  damaged = "\n".repeat(220).bytes.list()
  budget = Budget(1 << 60, 30_000)
  expect settle(layout, damaged, [:cr_to_crlf], budget).fitting == [:cr_to_crlf]
  expect settle(layout, damaged, [:cr_to_crlf, :any_to_lf], budget) fails CutShort {
    transfer: :any_to_lf,
  }
}

test "the limit is for all transfers together" {
  layout = layout_of(`u64le n; at n * n * n - n * n * n + 8; repeat {; u8 any; }`)
  damaged = concat([u64(1).le_bytes(), "a".repeat(200)])
  var time = 1_000_000
  while answer_within(Budget(time, 1 << 40), layout, damaged, [:lf_to_crlf]) is none { time *= 2 }
  expect answer_within(Budget(time, 1 << 40), layout, damaged, Transfer.all) is none
  expect answer_within(Budget(11 * time, 1 << 40), layout, damaged, Transfer.all) is not none
}
