import ./brute_force { ShortFile }
import ./surveys { StrayEnding }

// Returns what each path from a node to the end spells, and checks `bytes_after` on the way.
fn spellings(lattice: Lattice, from: Node) -> List<List<u8>> {
  var found: List<List<u8>> = if from == lattice.end() { [[]] } else { [] }
  lattice.each_step(from, step => {
    for rest in spellings(lattice, step.to) { found.push(concat([[step.byte], rest])) }
  })

  sizes = found.map(spelling => spelling.size)
  expect sizes.min() == lattice.bytes_after(from).low
  expect sizes.max() == lattice.bytes_after(from).high
  found
}

test "the paths spell each original once, and nothing else" (file: ShortFile) {
  for transfer in Transfer.all {
    damaged = brute_force.damage(file, transfer)
    expect spellings(Lattice(damaged, transfer), Node { cell: 0 }).sorted()
      == brute_force.originals(damaged, transfer)
  }
}

test "a file is refused just when the transfer can't have made it" (
  file: ShortFile,
  transfer: Transfer,
) {
  bytes = file.map(symbol => symbol.byte)
  if brute_force.originals(bytes, transfer).is_empty() {
    expect Lattice(bytes, transfer) fails StrayEnding { .. }
    _ = Lattice(bytes, transfer) catch e { expect transfer.never_leaves(bytes, e.offset) }
  } else {
    expect Lattice(bytes, transfer) succeeds
  }
}

test "the first stray ending is the one that's reported" {
  expect Lattice("a\r\nb\nc\r", :any_to_crlf) fails StrayEnding { offset: 4, ending: :lf }
}

test "a node can be recovered from its number" (cell: u32, phase: Phase) {
  expect Node.from_number(Node { cell, phase }.number()) == Node { cell, phase }
}
