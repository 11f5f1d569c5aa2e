import random { Rng }
import ./brute_force { ShortFile, Symbol }
import ./transfers { Transfer }

data Walk { end: Node, size: Int, bytes: List<u8> = [], readings: List<(Int, Ending)> }

// Lists every path from a node whose bytes are in the alphabet.
fn all_walks(lattice: Lattice, from: Node, alphabet: Alphabet) -> List<Walk> {
  var walks = List<Walk>(), waiting: List<Walk> = [Walk { end: from, size: 0, readings: [] }]
  while waiting.pop() is some(walk) {
    lattice.each_step(walk.end, step => if alphabet.has(step.byte) {
      var readings = copy walk.readings
      if step.reading is some(reading) { readings.push((walk.end.cell, reading)) }
      waiting.push(Walk {
        end: step.to,
        size: walk.size + 1,
        bytes: walk.bytes + [step.byte],
        readings,
      })
    })

    walks.push(walk)
  }

  walks
}

fn check_readings(lattice: Lattice, run: Run, alphabet: Alphabet, walks: [Walk]) {
  fitting = walks.filter(walk => walk.end == run.to and run.sizes.has(walk.size))
  var possible = Set<(Int, Ending)>(), chosen = List<(Int, Ending)>()
  each_reading(lattice, run, alphabet, (cell, reading) => possible.add((cell, reading)))
  choose_readings(lattice, run, alphabet, (cell, reading) => chosen.insert(0, (cell, reading)))
  expect possible == Set.of(fitting.flat_map(walk => copy walk.readings))
  expect fitting.any(walk => walk.readings == chosen)

  even = even_run(lattice, run, alphabet) else return
  expect even.end_spot - even.first_spot == chosen.size
  for (cell, reading) in chosen {
    expect even.readings().list() == Ending.all.filter(ending => possible.has((cell, ending)))
    if even.can_choose(lattice, run) { expect even.choice(lattice.spot_at(cell)) == reading }
  }
}

fn list_ends(lattice: Lattice, from: Node, size: Int, alphabet: Alphabet) -> List<Node> {
  var ends = List<Node>()
  each_end(lattice, from, size, alphabet, stretch => {
    for index in 0..=stretch.more { ends.push(stretch.node(index)) }
  })

  ends
}

test "runs agree with a list of all the paths" (
  file: ShortFile,
  transfer: Transfer,
  banned: Symbol?,
  seed: u64,
) {
  var rng = random.new(seed)
  only: Ending? = each(none, :cr, :crlf, :lf)
  allowed = brute_force.some_readings(file.map(symbol => symbol.byte), transfer, edit rng)
  lattice = Lattice(brute_force.damage(file, transfer), transfer, each(List<Endings>(), allowed))
  loose = Alphabet.of(byte => banned?.byte != byte)
  alphabet = if only is some(ending) { loose.with_only(ending) } else { loose }
  starts = all_walks(lattice, Node { cell: 0 }, Alphabet.of(_ => true)).map(walk => walk.end)
  for from in Set.of(starts) {
    walks = all_walks(lattice, from, loose)
      .filter(walk => only is not some(ending) or brute_force.has_only(walk.bytes, ending))
    for size in -1..=2 * file.size + 1 {
      ends = list_ends(lattice, from, size, alphabet)
      expected = Set.of(walks.filter(walk => walk.size == size).map(walk => walk.end))
      expect Set.of(ends) == expected and ends.size == expected.size
      for to in ends {
        check_readings(lattice, Run { from, to, sizes: Span.only(size) }, alphabet, walks)
      }
    }
  }
}

// Finds the ends by making every hop. Their order decides which repair is written.
fn plain_ends(lattice: Lattice, from: Node, size: Int, alphabet: Alphabet) -> List<Node> {
  if size == 0 { return [from] }
  var ends = List<Node>()
  each_hop(lattice, from, lattice.damaged.size, alphabet, hop => {
    for taken in 1..=hop.size {
      if not hop.before.has(size - taken) { continue }
      ends.push_unique(
        if taken == hop.size { hop.to } else { Node { cell: hop.from.cell + taken } }
      )
    }
  })

  ends
}

// Returns a text with a few line endings or with many.
fn lines(edit rng: Rng) -> List<u8> {
  rarity = 2 + rng.below(40)
  var text = List<u8>()
  for _ in 0..200 {
    text.extend(if rng.below(rarity) == 0 { ["\r", "\n", "\r\n"][rng.below(3)] } else { "a" })
  }

  text[rng.below(200)] = 'b'
  text
}

test "counting spots finds the same ends as walking" (
  seed: u64,
  transfer: Transfer,
  banned: Symbol?,
) {
  var rng = random.new(seed)
  text = lines(edit rng)
  damaged = transfer.apply(text)
  allowed = brute_force.some_readings(text, transfer, edit rng)
  lattice = Lattice(damaged, transfer, each(List<Endings>(), allowed))
  alphabet = Alphabet.of(byte => banned?.byte != byte)
  for from in plain_ends(lattice, Node { cell: 0 }, rng.below(40), Alphabet.of(_ => true)) {
    for _ in 0..10 {
      size = rng.below(220)
      expect list_ends(lattice, from, size, alphabet) == plain_ends(lattice, from, size, alphabet)
    }
  }
}
