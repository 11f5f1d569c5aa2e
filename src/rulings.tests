import random { Rng }
import ./brute_force
import ./endings { Ending }
import ./formats { Format }
import ./helpers { layout_of, only_plain }
import ./interviews { Shape }
import ./schedules { CutShort }

// A file that some transfer turns into the damaged one. `ways` has the bytes of the fields named x,
// for each way that the layout can read it.
data Original { transfer: Transfer, bytes: List<u8>, ways: List<List<List<u8>>> }

// These are read by `ways_to_read`.
table Sample | source: Str {
  whole      | `bytes x until eof`
  middle     | `u8 n; bytes x n % 4; bytes rest until eof`
  line       | `bytes x until 10; bytes rest until eof`
  records    | `repeat {; u8 n; bytes x n % 4; }`
  anywhere   | `repeat {; u8 a; }; bytes x 2; bytes rest until eof`
  tabled     | `table t 2; from t {; bytes x 2; }; bytes rest 3`
}

fn ways_to_read(sample: Sample, file: [u8]) -> List<List<List<u8>>> {
  match sample {
    :whole => [[file]]
    :middle => if file.size > 0 and file.slice(1, 1 + file[0] % 4) is some(x) { [[x]] } else { [] }
    :line => if file.cut('\n') is (x, some(_)) { [[x]] } else { [] }
    :records => {
      var fields = List<List<u8>>(), at = 0
      while at < file.size {
        fields.push(file.slice(at + 1, at + 1 + file[at] % 4) else return [])
        at += 1 + file[at] % 4
      }

      [fields]
    }
    :anywhere => List.filled_by(max(file.size - 1, 0), at => [file[at..at + 2].list()].list())
    :tabled => if file.size == 5 { [[file[..2]]] } else { [] }
  }
}

fn spot_offsets(damaged: [u8], transfer: Transfer) -> List<Size> {
  List
    .filled_by(damaged.size, at => Size(at))
    .filter(at => damaged[at..].starts_with(transfer.target.text))
}

// `transfer` is the one whose spots the decisions name.
fn Original.agrees(self, decisions: [Decision], damaged: [u8], transfer: Transfer) -> Bool {
  is_pooled = @transfer.target == transfer.target
  readings = brute_force.replaced_endings(@bytes, if is_pooled { @transfer } else { transfer })
  offsets = spot_offsets(damaged, transfer)
  @ways.any(fields => decisions.all(decision => match decision.subject {
    :spot(offset) => offsets.find(offset) is some(spot) and readings[spot] == decision.ending
    :field(_) => fields.all(field => brute_force.has_only(field, decision.ending))
  }))
}

// Most of the decisions on spots are true of one original.
fn any_decisions(edit rng: Rng, offsets: [Size], truth: [Ending], has_x: Bool) -> List<Decision> {
  var made = List<Decision>()
  for index in 0..rng.below(6) {
    (line, ending) = (2 * index + 1, Ending.all[rng.below(3)])
    if not offsets.is_empty() and rng.below(4) > 0 {
      spot = rng.below(offsets.size)
      said = if rng.below(6) > 0 { truth[spot] } else { ending }
      made.push(Decision { line, subject: :spot(offsets[spot]), ending: said })
    } else if has_x {
      made.push(Decision { line, subject: :field("x"), ending })
    }
  }

  made
}

fn check_decisions(source: Str, damaged: [u8], originals: [Original], has_x: Bool, edit rng: Rng) {
  if originals.is_empty() { return }
  layout = layout_of(source)
  candidates = Set.of(originals.map(original => original.transfer)).keys()
  first = verdicts.settle(layout, damaged, candidates) catch :disagreement(_) { return }
  transfer = first.repair.fit.transfer
  pooled = originals.filter(original => original.transfer.target == transfer.target)
  truth = pooled[rng.below(pooled.size)]
  readings = brute_force.replaced_endings(truth.bytes, truth.transfer)
  made = any_decisions(edit rng, spot_offsets(damaged, transfer), readings, has_x)

  verdict = decide(first, layout, made) catch Clash { line } {
    above = made.filter(decision => decision.line < line)
    expect made[above.size].line == line
    expect originals.any(original => original.agrees(above, damaged, transfer))
    expect not originals.any(original => original.agrees(made[..above.size + 1], damaged, transfer))
    return
  }

  agreeing = originals.filter(original => original.agrees(made, damaged, transfer))
  fit = verdict.repair.fit
  expect verdict.fitting == Set.of(agreeing.map(original => original.transfer)).keys()
  expect agreeing.any(it => it.transfer == fit.transfer and it.bytes == verdict.repair.bytes)
  if agreeing.any(original => original.bytes == first.repair.bytes) {
    expect verdict.repair.bytes == first.repair.bytes and fit.transfer == transfer
  }

  left = agreeing
    .filter(original => original.transfer.target == transfer.target)
    .map(original => brute_force.replaced_endings(original.bytes, original.transfer))
  expect fit.findings.possible
    == List.filled_by(readings.size, spot => Endings.of(left.map(endings => endings[spot])))
  expect fit.undecided == first.repair.fit.findings.possible

  var shuffled = made + made
  rng.shuffle(edit shuffled)
  again = decide(first, layout, shuffled)
  expect again.repair == verdict.repair and again.fitting == verdict.fitting
}

test "decisions leave what brute force does" (seed: u64, transfer: Transfer, is_named: Bool) {
  var rng = random.new(seed)
  candidates = Transfer.all.filter(other => not is_named or other == transfer)
  for sample in Sample.all {
    damaged = transfer.apply(formats.noise(edit rng).first_items(7))
    originals = candidates.flat_map(other => brute_force.originals(damaged, other).map(bytes => {
      Original { transfer: other, bytes, ways: ways_to_read(sample, bytes) }
    }))

    fitting = originals.filter(original => not original.ways.is_empty())
    for _ in 0..3 {
      check_decisions(sample.source, damaged, fitting, has_x: true, edit rng)
    }
  }
}

test "so do decisions on spots, in each format" (seed: u64, format: Format, transfer: Transfer) {
  var rng = random.new(seed)
  damaged = transfer.apply(format.sample(edit rng))
  originals = each(Transfer.all.list(), [transfer].list()).flat_map(other => {
    brute_force.originals(damaged, other)
      .filter(bytes => format.accepts(bytes))
      .map(bytes => Original { transfer: other, bytes, ways: [[]] })
  })

  // The second layout is left to the plain search.
  source = format.source + each("", only_plain)
  check_decisions(source, damaged, originals, has_x: false, edit rng)
}

fn decide_text(source: Str, damaged: [u8], candidates: [Transfer], text: Str) -> Verdict {
  layout = layout_of(source)
  first = verdicts.settle(layout, damaged, candidates)
  made = decisions.parse(text, layout, first.repair.fit.spots)
  decide(first, layout, made)
}

test "the first repair is kept if any way to read it agrees" {
  // It's first read with its last two bytes as x, and the last of those could be a CR too.
  source = Sample.anywhere.source
  first = decide_text(source, "ab\n", [:cr_to_lf], "")
  expect first.repair.bytes == "ab\n".bytes
  expect decide_text(source, "ab\n", [:cr_to_lf], "x CR").repair.bytes == "ab\n".bytes
}

test "a transfer that writes another ending stays as long as the first repair does" {
  verdict = decide_text("bytes text 3 in 10, 32..126", "a\nb", Transfer.all, "1 LF\ntext LF")
  expect verdict.fitting.has(:cr_to_crlf) and verdict.repair.fit.transfer == :crlf_to_lf

  changed = decide_text("bytes text 3", "a\nb", Transfer.all, "1 CR")
  expect changed.fitting == [:cr_to_lf, :any_to_lf] and changed.repair.bytes == "a\rb".bytes
}

// Returns the readings, or the line that clashes, or none if a search was cut short.
fn outcome_within(budget: Budget, first: Verdict, layout: Layout, made: [Decision]) -> Text? {
  verdict = decide(Verdict { ..first, budget }, layout, made) catch e {
    return match e {
      Clash { line } => "line {line}"
      CutShort { .. } => none
      else => panic("these layouts don't overflow")
    }
  }

  Findings { picks, possible, .. } = verdict.repair.fit.findings
  "{picks} {possible.map(readings => readings.list())}"
}

test "wherever the limit falls, decisions give up or have the outcome that they have with none" (
  seed: u64,
  transfer: Transfer,
  shape: Shape,
) {
  set_time_limit(120s)
  var rng = random.new(seed)
  source = shape.layout(edit rng) + if rng.below(3) == 0 { only_plain } else { "" }
  layout = layout_of(source.replace("bytes text", "bytes x"))
  original = shape.sample(edit rng)
  damaged = transfer.apply(original)
  first = verdicts.settle(layout, damaged, [transfer]) catch :none_fits(_) { return }
  truth = brute_force.replaced_endings(original, transfer)
  made = any_decisions(edit rng, spot_offsets(damaged, transfer), truth, has_x: true)
  _ = helpers.check_rising_limits(edit rng, budget => outcome_within(budget, first, layout, made))
}

test "the limit is for the searches with and without decisions together" {
  layout = layout_of(`repeat {; u8 any; }; bytes x 0`)
  damaged = "a\n".repeat(200)
  made = [Decision { line: 1, subject: :field("x"), ending: :lf }]
  var budget = Budget(0, 1 << 40), time = 1_000_000
  while (verdicts.settle(layout, damaged.bytes, [:cr_to_lf], budget) catch _ { none }) is none {
    (budget, time) = (Budget(time, 1 << 40), time + time / 4)
  }

  first = verdicts.settle(layout, damaged.bytes, [:cr_to_lf], budget)
  expect decide(first, layout, made) fails CutShort { transfer: :cr_to_lf }
  expect decide(Verdict { ..first, budget: Budget(time, 1 << 40) }, layout, made) succeeds
}
