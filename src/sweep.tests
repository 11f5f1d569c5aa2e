// The plain search is tested against brute force. The sweep has to give exactly what that does,
// including which repair is picked.
import random
import ./agreements
import ./brute_force
import ./decisions { Decision }
import ./endings { Ending, Endings }
import ./formats { Format }
import ./helpers { layout_of, only_plain }
import ./interviews { Ahead, Shape }
import ./search { DeadEnd }
import ./transfers { Transfer }

fn agree(take first: Outcome, take second: Outcome) -> Bool {
  var outcomes = [first, second]
  for edit outcome in outcomes {
    if edit outcome is :fits(found) {
      found.choices.sort_by(it => (it.instruction, it.node.number()))
    }
  }

  outcomes[0] == outcomes[1]
}

fn check_against_search(
  source: Str,
  file: [u8],
  transfer: Transfer,
  allowed: [Endings] = [],
  only: Ending? = none,
) {
  var layout = layout_of(source)
  if only is some(ending) {
    made = ["x", "text"].map(name => Decision { line: 1, subject: :field(name), ending })
    layout = agreements.narrowed(layout, made)
  }

  damaged = transfer.apply(file)
  lattice = Lattice(damaged, transfer, allowed)
  expected: Outcome = :fits(search.search(layout, lattice)) catch DeadEnd { .. } { :misfit }
  if not agree(sweep(layout, lattice), expected) {
    panic("they differ on {damaged} with\n{source}")
  }

  // A short file never needs ceilings, and would never reach their usual limits.
  nest = Nest.of(layout) else return
  for care in [Care {}, Care { margin: 0 }, Care { margin: 1, record_effort: 8 }] {
    if not agree(find_in_nest(layout, lattice, nest, room: 1 << 20, care), expected) {
      panic("ceilings change the answer on {damaged} with\n{source}")
    }
  }
}

test "short files in each format" (seed: u64, transfer: Transfer) {
  var rng = random.new(seed)
  for format in Format.all {
    check_against_search(format.source, format.sample(edit rng), transfer)
    check_against_search(format.source, formats.noise(edit rng), transfer)
  }
}

test "small interviews in each shape" (seed: u64, transfer: Transfer, shape: Shape) {
  var rng = random.new(seed)
  check_against_search(shape.layout(edit rng), shape.sample(edit rng), transfer)
}

test "random layouts" (seed: u64, transfer: Transfer) {
  var rng = random.new(seed)
  for source in [interviews.any_layout(edit rng), interviews.any_nest(edit rng)] {
    for count in 1..=4 {
      file = List.filled_by(count, _ => formats.noise(edit rng)).flatten()
      check_against_search(source, file, transfer)
    }
  }
}

test "narrowed lattices, and fields with one ending" (seed: u64, transfer: Transfer, shape: Shape) {
  var rng = random.new(seed)
  for (source, file) in [
    (shape.layout(edit rng), shape.sample(edit rng)),
    interviews.with_late_table(edit rng, filler: ""),
    (interviews.any_layout(edit rng), formats.noise(edit rng) + formats.noise(edit rng)),
    (interviews.any_nest(edit rng), formats.noise(edit rng) + formats.noise(edit rng)),
  ] {
    allowed = brute_force.some_readings(file, transfer, edit rng)
    check_against_search(source, file, transfer, allowed)
    for only in Ending.all {
      check_against_search(
        source,
        file,
        transfer,
        if rng.below(2) == 0 { allowed } else { [] },
        only,
      )
    }
  }
}

test "a table that comes last, with no offsets in it" (seed: u64, transfer: Transfer) {
  var rng = random.new(seed)
  (source, file) = interviews.with_late_table(edit rng, filler: "")
  check_against_search(source, file, transfer)
}

test "longer texts make such a table no harder to find" (seed: u64, transfer: Transfer) {
  var rng = random.new(seed)
  (source, file) = interviews.with_late_table(edit rng, filler: "a".repeat(40_000))
  damaged = transfer.apply(file)
  expect find(layout_of(source), Lattice(damaged, transfer), room: 30_000) is :fits(_)
}

test "texts whose lengths are ahead of them all" (seed: u64, transfer: Transfer, ahead: Ahead) {
  var rng = random.new(seed)
  pieces: List<Text> = ["\n", "\r\n", "\r", "a", "aaaaa", "aaaaaaaaa"]
  usual = List.filled_by(3, _ => pieces[rng.below(pieces.size)])
  texts = List.filled_by(
    rng.below(14),
    _ => List.filled_by(rng.below(5), _ => usual[rng.below(3)]).join(""),
  )
  (source, file) = ahead.store(texts, ["", "in 10, 13, 97"][rng.below(2)], edit rng)
  check_against_search(source, file, transfer)
  check_against_search(source, file[..file.size - 1], transfer)
  check_against_search(source, file, transfer, brute_force.some_readings(file, transfer, edit rng))
  check_against_search(source, file, transfer, only: Ending.all[rng.below(3)])
}

test "random layouts that end in a series" (seed: u64, transfer: Transfer) {
  var rng = random.new(seed)
  source = interviews.any_series(edit rng)
  for count in 0..12 {
    file = List.filled_by(1 + count % 3, _ => formats.noise(edit rng)).flatten()
    check_against_search(source, file, transfer)
  }
}

test "a count that begins before a series is checked after it" {
  source = "let k = 0; repeat \{; u8 a in 1; set k = k + 1; }; bytes x 2; bytes y 2; check k == 2"
  check_against_search(source, "\u{1}\u{1}a\na\n", each(Transfer.all))
}

test "such texts take linear room, if they have one kind of ending" (
  seed: u64,
  transfer: Transfer,
  ahead: Ahead,
) {
  var rng = random.new(seed)
  ending = ["\n", "\r\n"][rng.below(2)]
  texts = List.filled_by(1000, _ => "aaaaaaaaaaaaaa{ending.repeat(rng.below(3))}a{ending}a")
  (source, file) = ahead.store(texts, "in 10, 13, 97", edit rng)
  damaged = transfer.apply(file)
  expect find(layout_of(source), Lattice(damaged, transfer), room: 50 * texts.size) is :fits(_)
}

test "a misread spot in a table of bytes is dropped at once" {
  turn = "from t \{; u8 k; }; bytes text k in 97"
  layout = layout_of("u16le n; table t n; repeat n \{; {turn}; }")
  file = concat([u16(1001).le_bytes(), "\n".repeat(1000), "\u{1}", "a".repeat(10_001)])
  transfer = each(:lf_to_crlf, Transfer.crlf_to_lf)
  damaged = transfer.apply(file)
  expect find(layout, Lattice(damaged, transfer), room: 20_000) is :fits(_)
}

test "a nest's records can begin inside a spot, or straight after a lone CR" {
  (first, record) = each((10, "\n\r"), (13, "\r\r"))
  source = "repeat 6 \{; u8 words in {first}; repeat words % 3 \{; u8 last in 13; }; }"
  check_against_search(source, record.repeat(6), each(Transfer.all))
}

test "it gives up on a layout that can overflow, or that needs too much room" {
  lattice = Lattice("\n".repeat(200), :any_to_lf)
  expect sweep(layout_of("u64le n; at n * n"), lattice) is :gave_up

  // test/exact_readings.py uses the same lines to make the built program use the plain search.
  expect sweep(layout_of(only_plain), lattice) is :gave_up

  loose = layout_of(`repeat {; u8 n; bytes x n; }`)
  expect sweep(loose, lattice, least_room: 0) is :gave_up
  expect sweep(loose, lattice) is :fits(_)
  expect agree(sweep_with_ample_room(loose, lattice), sweep(loose, lattice))
  expect sweep_with_ample_room(layout_of(only_plain), lattice) is :gave_up
}

test "a running total is swept however its sum is spelled" (seed: u64, transfer: Transfer) {
  var rng = random.new(seed), sum: Text = "k"
  for _ in 0..1 + rng.below(3) {
    term = ["1", "1", "0", "a", "a % 2"][rng.below(5)]
    sum = ["{sum} + {term}", "{term} + ({sum})", "{sum} - {term}"][rng.below(3)]
  }

  source = "u8 n; let k = n % 3; repeat \{; u8 a; set k = {sum}; }; u8 m; check k == m % 5"
  for _ in 0..10 {
    check_against_search(source, formats.noise(edit rng), transfer)
  }
}
