// The three kinds of line ending, and sets of them.

pub const cr: u8 = '\r'
pub const lf: u8 = '\n'

pub table Ending | text: Str | label: Str {
  cr             | "\r"      | "CR"
  crlf           | "\r\n"    | "CRLF"
  lf             | "\n"      | "LF"
}

// Whether a field's bytes have no other ending than this.
pub spec fn has_only(bytes: [u8], ending: Ending) -> Bool {
  every at in 0..bytes.size {
    match ending {
      :lf => bytes[at] != cr
      :cr => bytes[at] != lf
      :crlf => (bytes[at] != cr and bytes[at] != lf) or is_in_pair(bytes, at)
    }
  }
}

// Whether a byte is half of a CR LF that lies wholly inside these bytes.
pub spec fn is_in_pair(bytes: [u8], at: Int) -> Bool {
  (bytes.get(at) == cr and bytes.get(at + 1) == lf)
    or (bytes.get(at) == lf and bytes.get(at - 1) == cr)
}

// This takes one byte, since there's one for each spot of a damaged file.
pub type Endings { bits: u8 }
  claim @bits < 8

fn bit(ending: Ending) -> u8 { u8(1) << Int(ending) }

pub fn Endings.of(endings: [Ending]) -> Endings {
  claim every ending: Ending { result.has(ending) == endings.has(ending) }

  var set = Endings { bits: 0 }
  for ending in endings { set.add(ending) }
  set
}

// Each of the eight sets has its own number, which is its position in `all`.
pub fn Endings.all() -> List<Endings> { List.filled_by(8, number => Endings { bits: u8(number) }) }
pub fn Endings.number(self) -> Int { @bits }

pub fn Endings.has(self, ending: Ending) -> Bool { @bits & bit(ending) != 0 }
pub fn Endings.is_empty(self) -> Bool { @bits == 0 }
pub fn Endings.list(self) -> List<Ending> { Ending.all.filter(ending => @has(ending)) }
pub fn Endings.overlap(self, others: Endings) -> Endings { Endings { bits: @bits & others.bits } }
pub fn Endings.remove(edit self, ending: Ending) { @bits &= ~bit(ending) }

pub fn Endings.add(edit self, ending: Ending) {
  claim every other: Ending { @has(other) == (other == ending or (old self).has(other)) }

  @bits |= bit(ending)
}

pub fn Endings.keep_only(edit self, ending: Ending) {
  claim every other: Ending { @has(other) == (other == ending and (old self).has(other)) }

  @bits &= bit(ending)
}

pub fn Endings.add_all(edit self, others: Endings) {
  claim every ending: Ending {
    @has(ending) == ((old self).has(ending) or others.has(ending))
  }

  @bits |= others.bits
}

// A spot is in doubt if it has two readings or more.
pub spec fn Endings.leaves_doubt(self) -> Bool {
  Int(@has(:cr)) + Int(@has(:crlf)) + Int(@has(:lf)) >= 2
}

pub fn Endings.has_several(self) -> Bool {
  claim result == @leaves_doubt()

  @bits & (@bits -% 1) != 0
}

pub simd fn count_in_doubt(sets: [Endings]) -> Int {
  claim result == sets.count(set => set.leaves_doubt())

  sets.count(set => set.has_several())
}

test "a set agrees with a list" (first: List<Ending>, second: List<Ending>, removed: Ending) {
  var set = Endings.of(first)
  set.add_all(Endings.of(second))
  set.remove(removed)
  added = first + second
  expected = Ending.all.filter(ending => added.has(ending) and ending != removed)
  expect set.list() == expected
  expect set.is_empty() == expected.is_empty()
  expect set.has_several() == (expected.size > 1)
}
