import random
import ./formats
import ./helpers { layout_of }
import ./transfers { Transfer }

fn best_of(source: Str) -> (Int, u8, u8)? {
  fields = layout_of(source).instructions.filter_map(instruction => {
    if instruction.operation is :number(field) { some(field) } else { none }
  })

  anchor = try best(fields)
  (anchor.distance, anchor.low, anchor.spread)
}

test best_of {
  `u32le start; u16le length`            => none
  `u32le start; u8 speaker in 1..4`      => (4, 1, 3)
  `u32le n in 0..70000; u8 kind in 3, 9` => (4, 3, 6)
  `u8 a; u24be n in 0x010000..0x01ffff`  => (1, 1, 0)
  `u8 a; u24le n in 0x000500..0x0006ff`  => (2, 5, 1)
}

fn can_read(lattice: Lattice, from: Node, anchor: Anchor, distance: Int) -> Bool {
  var is_found = false
  lattice.each_step(from, step => {
    if distance == 0 and anchor.allows(step.byte) { is_found = true }
    if distance > 0 and can_read(lattice, step.to, anchor, distance - 1) { is_found = true }
  })

  is_found
}

test "no place from which the anchor can be read is sifted out" (seed: u64, transfer: Transfer) {
  var rng = random.new(seed)
  file = List.filled_by(12, _ => concat([formats.noise(edit rng), "x".repeat(rng.below(9))]))
  damaged = transfer.apply(file.flatten())
  lattice = Lattice(damaged, transfer)
  anchor = Anchor { distance: rng.below(8), low: u8(rng.below(14)), spread: u8(rng.below(3)) }
  var cell = 0
  while cell < damaged.size {
    stop = lattice.spots.next(cell, damaged.size)
    var kept = List<Int>()
    ends = Stretch { first: Node { cell }, more: stop - cell }
    anchor.sift(lattice, ends, Span { low: 0, high: ends.more }, node => kept.push(node.cell))
    expect kept.is_sorted()
    for at in cell..=stop {
      is_readable =
        at == damaged.size or can_read(lattice, Node { cell: at }, anchor, anchor.distance)
      is_clear = lattice.spots.window(at) & 0xffff == 0
      if is_readable or is_clear { expect kept.has(at) == is_readable }
    }

    halfway = Node { cell: stop, phase: :halfway }
    if stop < damaged.size and can_read(lattice, halfway, anchor, anchor.distance) {
      expect anchor.may_hold(lattice, halfway)
    }

    cell = stop + lattice.spot_width
  }
}

test "looking for the anchor first finds the same ends, in the same order" (
  seed: u64,
  transfer: Transfer,
) {
  var rng = random.new(seed)
  gap = 1 + rng.below(30)
  file = List.filled_by(30, _ => concat([formats.noise(edit rng), "x".repeat(rng.below(gap))]))
  damaged = transfer.apply(file.flatten())
  lattice = Lattice(damaged, transfer)
  anchor = Anchor { distance: rng.below(8), low: u8(rng.below(3)), spread: u8(rng.below(2)) }
  banned = [11, 99, 99, 99][rng.below(4)]
  alphabet = Alphabet.of(byte => byte != banned)
  from = Node { cell: 0 }
  for _ in 0..20 {
    size = rng.below(damaged.size + 20)
    if not anchor.suits(lattice, from, size, alphabet) { continue }

    var all = List<Node>(), found = List<Node>()
    runs.each_end(lattice, from, size, alphabet, ends => {
      for index in 0..=ends.more { all.push(ends.node(index)) }
    })

    left = Span { low: 0, high: rng.below(20) }.plus(
      lattice.bytes_after(from).low - size + rng.below(30)
    )
    anchor.each_end(lattice, from, size, alphabet, left, end => found.push(end))
    expect found == all.filter(end => found.has(end))
    for end in all.filter(end => not left.overlap(lattice.bytes_after(end)).is_empty()) {
      if end == lattice.end() or can_read(lattice, end, anchor, anchor.distance) {
        expect found.has(end)
      }
    }
  }
}
