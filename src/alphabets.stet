// The bytes that a field may have.
import masks
import ./endings { Endings, cr, lf }

pub type Alphabet {
  bits: [u8; 32],  // This is small enough for vectors to look up by shuffles.
  pub readonly allows_all: Bool,
  pub readonly endings: Endings,  // The line endings that can be spelled.
}
  claim if @allows_all {
    every part in @bits { part == 255 }
  }

const bit_at: [u8; 8] = [1, 2, 4, 8, 16, 32, 64, 128]

pub fn Alphabet.of(is_allowed: fn(u8) -> Bool) -> Alphabet {
  var bits = [u8(0); 32], endings = Endings.of([])
  for byte in 0..256 {
    if is_allowed(u8(byte)) { bits[byte / 8] |= bit_at[byte % 8] }
  }

  if is_allowed(cr) { endings.add(:cr) }
  if is_allowed(lf) { endings.add(:lf) }
  if is_allowed(cr) and is_allowed(lf) { endings.add(:crlf) }
  Alphabet { bits, allows_all: bits.all(part => part == 255), endings }
}

pub inline fn Alphabet.has(self, byte: u8) -> Bool { @bits[byte >> 3] & bit_at[byte & 7] != 0 }

spec fn Alphabet.ends_at(self, file: [u8], from: Int, limit: Int, end: Int) -> Bool {
  0 <= from <= end <= limit <= file.size
    and (every at in from..end { @has(file[at]) })
    and (end == limit or not @has(file[end]))
}

// Returns the first offset in `from..limit` whose byte is outside the alphabet, or else `limit`.
pub inline fn Alphabet.skip(self, file: [u8], from: Size, limit: Size) -> Size {
  claim if from <= limit <= file.size { @ends_at(file, from, limit, result) }

  if @allows_all { limit } else { @find_outsider(file, from, limit) }
}

simd fn Alphabet.find_outsider(self, file: [u8], from: Size, limit: Size) -> Size {
  claim if from <= limit <= file.size { @ends_at(file, from, limit, result) }

  bits = @bits
  var at = from
  while at < limit and at + 64 <= file.size {
    bytes = file[at..at + 64]
    outsiders = masks.bitmask_x64(k => bits[bytes[k] >> 3] & bit_at[bytes[k] & 7] == 0)
    if outsiders != 0 { return min(at + outsiders.trailing_zeros(), limit) }
    at += 64
  }

  while at < limit and @has(file[at]) { at += 1 }
  min(at, limit)
}

test "skipping agrees with a loop" (banned: List<u8>, drawn: List<u8>, a: u8, b: u8) {
  alphabet = Alphabet.of(byte => not banned.has(byte))
  file = concat([drawn, "x".repeat(70), drawn])
  (from, limit) = (min(Int(min(a, b)), file.size), min(Int(max(a, b)), file.size))
  expect alphabet.skip(file, from, limit)
    == from + (file[from..limit].find_where(byte => banned.has(byte)) else limit - from)
}
