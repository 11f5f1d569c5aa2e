// That ceilings change no answer is tested in sweep.tests.
import random
import ./brute_force
import ./formats
import ./helpers { layout_of }
import ./transfers { Transfer }

const source = `repeat 9 {; u8 words; repeat words % 3 {; u8 n; bytes word n % 2; }; }`

fn ceilings_of(lattice: Lattice, care: Care = Care {}, most_effort: Int = 1 << 20) -> Ceilings {
  layout = layout_of(source)
  nest = Nest.of(layout) else panic("the layout has a nest")
  Ceilings(nest, lattice, layout.register_count, most_effort, care)
}

// Counts the whole records at the start of a file.
fn count_records(file: [u8]) -> Int {
  var at = 0, count = 0
  while file.get(at) is some(words) {
    at += 1
    for _ in 0..words % 3 { at += 1 + (file.get(at) else return count) % 2 }
    if at <= file.size { count += 1 }
  }

  count
}

test "no original has more records than its ceiling" (seed: u64, transfer: Transfer) {
  var rng = random.new(seed)
  damaged = transfer.apply(formats.noise(edit rng).first_items(6))
  lattice = Lattice(damaged, transfer)
  ceilings = ceilings_of(lattice, Care { margin: rng.below(3), record_effort: 2 + rng.below(30) })
  for original in brute_force.originals(damaged, transfer) {
    expect ceilings.allows(count_records(original), space_after(lattice, Node { cell: 0 }))
  }
}

test "the ceilings are exact where false records gain nothing" {
  lattice = Lattice("\u{2}\u{5}\u{5}\u{5}\u{5}".repeat(20), :lf_to_crlf)
  ceilings = ceilings_of(lattice)
  expect ceilings.allows(20, space: 100) and not ceilings.allows(21, space: 100)
  expect not ceilings.allows(11, space: 50)
  expect ceilings_of(lattice, most_effort: 10) fails TooLarge {}
}
