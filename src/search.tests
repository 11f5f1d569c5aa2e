import random
import system { FakeLog }
import ./brute_force
import ./endings { Endings }
import ./formats { Format }
import ./helpers { layout_of }
import ./transfers { Transfer }

fn check_against_brute_force(
  format: Format,
  layout: Layout,
  transfer: Transfer,
  file: [u8],
  allowed: [Endings] = [],
) {
  damaged = transfer.apply(file)
  lattice = Lattice(damaged, transfer, allowed)
  fitting = brute_force.originals(damaged, transfer)
    .filter(original => format.accepts(original))
    .map(original => brute_force.replaced_endings(original, transfer))
    .filter(readings => every spot in 0..allowed.size { allowed[spot].has(readings[spot]) })

  if fitting.is_empty() {
    expect search(layout, lattice) fails DeadEnd { .. }
    return
  }

  found = search(layout, lattice)
  expect fitting.has(found.picks)
  expect found.possible
    == List.filled_by(fitting[0].size, spot => Endings.of(fitting.map(readings => readings[spot])))
}

test "the readings are exactly those of the originals that fit" (seed: u64, transfer: Transfer) {
  var rng = random.new(seed)
  for format in Format.all {
    layout = layout_of(format.source)
    check_against_brute_force(format, layout, transfer, format.sample(edit rng))
    check_against_brute_force(format, layout, transfer, formats.noise(edit rng))
  }
}

test "a narrowed lattice has just the originals that it allows" (seed: u64, transfer: Transfer) {
  var rng = random.new(seed)
  for format in Format.all {
    file = format.sample(edit rng)
    allowed = brute_force.some_readings(file, transfer, edit rng)
    check_against_brute_force(format, layout_of(format.source), transfer, file, allowed)
  }
}

// Pairs of layouts that mean the same. The first lets the search take a shortcut, and the second
// doesn't.
const shortcuts: List<(Text, Text)> = [
  (
    `u8 c; repeat c {; u8 n; bytes x n % 9; }; repeat {; u8 z in 1..13; }`,
    `u8 c; repeat {; set c = c - 1; u8 n; bytes x n % 9; }; check c == 0; repeat {; u8 z in 1..13; }`,
  ),
  (
    `repeat 5 {; u8 c; repeat c % 4 {; u8 n; bytes x n % 9; }; }; check here % 3 == 0`,
    `let r = 5; repeat {; set r = r - 1; u8 c; set c = c % 4;`
      + `repeat {; set c = c - 1; u8 n; bytes x n % 9; check c >= 0; }; check c == 0; };`
      + `check r == 0; check here % 3 == 0`,
  ),
  (
    `u8 s; size s + 20; repeat 9 {; u8 n; bytes x n % 9; }`,
    `u8 s; repeat 9 {; u8 n; bytes x n % 9; }; at s + 20`,
  ),
  (
    `u8 s; size s + 20; repeat 8 {; from t {; u8 n; }; bytes x n % 9; }; table t 8; u8 z`,
    `u8 s; repeat 8 {; from t {; u8 n; }; bytes x n % 9; }; table t 8; u8 z; at s + 20`,
  ),
]

fn possible_readings(layout: Str, lattice: Lattice) -> List<Endings>? {
  found = search(layout_of(layout), lattice) catch DeadEnd { .. } { return none }

  found.possible
}

// The shortcuts seldom come into play in files that are short enough for brute force.
test "shortcuts change no answer in longer files" (seed: u64, transfer: Transfer) {
  var rng = random.new(seed)
  for (quick, plain) in shortcuts {
    var file = List<u8>()
    for _ in 0..7 { file.extend(formats.noise(edit rng)) }
    lattice = Lattice(transfer.apply(file), transfer)
    expect possible_readings(quick, lattice) == possible_readings(plain, lattice)
  }
}

// Searches a file that has had each CR LF turned into LF.
fn search_text(layout: Str, damaged: [u8]) -> Findings {
  search(layout_of(layout), Lattice(damaged, :crlf_to_lf))
}

test "readings that don't matter later are merged, so 2^200 originals take no time" {
  layout = List.filled_by(200, i => "u8 field{i}").join("; ")
  found = search(layout_of(layout), Lattice("\n".repeat(200), :cr_to_lf))
  expect found.possible == List.filled(200, Endings.of([:cr, :lf]))
}

test "a file that can't fit is reported where the best attempt ended" {
  expect search_text("u8 a; u8 b in 0", "xy") fails DeadEnd { cell: 1, line: some(2) }
  expect search_text("u8 a", "xy") fails DeadEnd { cell: 1, line: none }
  expect search_text("u64le n; bytes text n", [0xff; 8]) fails DeadEnd { cell: 8, line: some(2) }
}

test "an overflow isn't taken for a misfit" {
  expect search_text("u64le n; at n * n", [0xff; 8]) fails OverflowAt { line: 2 }
}

test "a crowded search warns once, and goes on" with Log = FakeLog.new() {
  layout = layout_of(`repeat {; u8 any; }`)
  lattice = Lattice("\n".repeat(20), :cr_to_lf)
  expect search(layout, lattice, warn_above: 5) == search(layout, lattice)
  expect Log.line.calls.size == 2
}
