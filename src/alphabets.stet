// The bytes that a field may have.
import masks
import ./endings { Ending, Endings, cr, lf }

pub type Alphabet {
  bits: [u8; 32],  // This is small enough for vectors to look up by shuffles.
  pub readonly allows_all: Bool,
  pub readonly endings: Endings,         // The line endings that can be spelled with those bytes.
  pub readonly has_pairs: Bool = false,  // Whether CR LF is allowed, though neither half is alone.
}
  claim if @allows_all {
    every part in @bits { part == 255 }
  }
  claim if @has_pairs { not has_byte(@bits, cr) and not has_byte(@bits, lf) }

const bit_at: [u8; 8] = [1, 2, 4, 8, 16, 32, 64, 128]

pub fn Alphabet.of(is_allowed: fn(u8) -> Bool) -> Alphabet {
  var bits = [u8(0); 32], endings = Endings.of([])
  for byte in 0..256 {
    if is_allowed(u8(byte)) { bits[byte / 8] |= bit_at[byte % 8] }
  }

  if is_allowed(cr) { endings.add(:cr) }
  if is_allowed(lf) { endings.add(:lf) }
  if is_allowed(cr) and is_allowed(lf) { endings.add(:crlf) }
  Alphabet { bits, allows_all: bits.all(part => part == 255), endings }
}

inline fn has_byte(bits: [u8; 32], byte: u8) -> Bool { bits[byte >> 3] & bit_at[byte & 7] != 0 }
pub inline fn Alphabet.has(self, byte: u8) -> Bool { has_byte(@bits, byte) }

// Whether a field may have these bytes.
pub spec fn Alphabet.spells(self, bytes: [u8]) -> Bool {
  every at in 0..bytes.size {
    @has(bytes[at]) or (@has_pairs and endings.is_in_pair(bytes, at))
  }
}

// Rules out the other two endings.
pub fn Alphabet.with_only(self, ending: Ending) -> Alphabet {
  claim every bytes: List<u8> {
    result.spells(bytes) == (@spells(bytes) and endings.has_only(bytes, ending))
  }

  var bits = copy @bits, spelled = Endings.of([])
  if ending is not :cr { bits[cr >> 3] &= ~bit_at[cr & 7] }
  if ending is not :lf { bits[lf >> 3] &= ~bit_at[lf & 7] }
  if ending is not :crlf { spelled = @endings.overlap(Endings.of([ending])) }
  has_pairs = ending is :crlf and (@has_pairs or (@has(cr) and @has(lf)))
  Alphabet { bits, allows_all: false, endings: spelled, has_pairs }
}

spec fn Alphabet.ends_at(self, file: [u8], from: Int, limit: Int, end: Int) -> Bool {
  0 <= from <= end <= limit <= file.size
    and (every at in from..end { @has(file[at]) })
    and (end == limit or not @has(file[end]))
}

// Returns the first offset in `from..limit` whose byte is outside the alphabet, or else `limit`.
pub inline fn Alphabet.skip(self, file: [u8], from: Size, limit: Size) -> Size {
  claim if from <= limit <= file.size { @ends_at(file, from, limit, result) }

  if @allows_all { limit } else { @find_outsider(file, from, limit) }
}

// The same, but it also passes any pairs that are allowed.
pub inline fn Alphabet.skip_with_pairs(self, file: [u8], from: Size, limit: Size) -> Size {
  claim if from <= limit <= file.size { from <= result <= limit and @spells(file[from..result]) }

  var end = @skip(file, from, limit)
  while @has_pairs and end + 2 <= limit and file[end] == cr and file[end + 1] == lf {
    end = @skip(file, end + 2, limit)
  }

  end
}

simd fn Alphabet.find_outsider(self, file: [u8], from: Size, limit: Size) -> Size {
  claim if from <= limit <= file.size { @ends_at(file, from, limit, result) }

  bits = @bits
  var at = from
  while at < limit and at + 64 <= file.size {
    bytes = file[at..at + 64]
    outsiders = masks.bitmask_x64(k => bits[bytes[k] >> 3] & bit_at[bytes[k] & 7] == 0)
    if outsiders != 0 { return min(at + outsiders.trailing_zeros(), limit) }
    at += 64
  }

  while at < limit and @has(file[at]) { at += 1 }
  min(at, limit)
}

test "skipping agrees with a loop" (banned: List<u8>, drawn: List<u8>, a: u8, b: u8) {
  alphabet = Alphabet.of(byte => not banned.has(byte))
  file = concat([drawn, "x".repeat(70), drawn])
  (from, limit) = (min(Int(min(a, b)), file.size), min(Int(max(a, b)), file.size))
  expect alphabet.skip(file, from, limit)
    == from + (file[from..limit].find_where(byte => banned.has(byte)) else limit - from)
}
