import ./brute_force { ShortFile, Symbol }
import ./transfers { Transfer }

data Walk { end: Node, size: Int, readings: List<(Int, Ending)> }

// Lists every path from a node whose bytes are in the alphabet.
fn all_walks(lattice: Lattice, from: Node, alphabet: Alphabet) -> List<Walk> {
  var walks = List<Walk>(), waiting: List<Walk> = [Walk { end: from, size: 0, readings: [] }]
  while waiting.pop() is some(walk) {
    lattice.each_step(walk.end, step => if alphabet.has(step.byte) {
      var readings = copy walk.readings
      if step.reading is some(reading) { readings.push((walk.end.cell, reading)) }
      waiting.push(Walk { end: step.to, size: walk.size + 1, readings })
    })

    walks.push(walk)
  }

  walks
}

fn check_readings(lattice: Lattice, run: Run, alphabet: Alphabet, walks: [Walk]) {
  fitting = walks.filter(walk => walk.end == run.to and run.sizes.has(walk.size))
  var possible = Set<(Int, Ending)>(), chosen = List<(Int, Ending)>()
  each_reading(lattice, run, alphabet, (cell, reading) => possible.add((cell, reading)))
  choose_readings(lattice, run, alphabet, (cell, reading) => chosen.insert(0, (cell, reading)))
  expect possible == Set.of(fitting.flat_map(walk => copy walk.readings))
  expect fitting.any(walk => walk.readings == chosen)
}

test "runs agree with a list of all the paths" (
  file: ShortFile,
  transfer: Transfer,
  banned: Symbol?,
) {
  lattice = Lattice(brute_force.damage(file, transfer), transfer)
  alphabet = Alphabet.of(byte => banned?.byte != byte)
  starts = all_walks(lattice, Node { cell: 0 }, Alphabet.of(_ => true)).map(walk => walk.end)
  for from in Set.of(starts) {
    walks = all_walks(lattice, from, alphabet)
    for size in -1..=2 * file.size + 1 {
      var ends = List<Node>()
      each_end(lattice, from, size, alphabet, end => ends.push(end))
      expected = Set.of(walks.filter(walk => walk.size == size).map(walk => walk.end))
      expect Set.of(ends) == expected and ends.size == expected.size
      for to in ends {
        check_readings(lattice, Run { from, to, sizes: Span.only(size) }, alphabet, walks)
      }
    }
  }
}
