// Small formats for testing. Each has a layout, and a reader that's written by hand to match it.
// Their lengths and offsets are near 10 and 13, so that those get damaged too.
import random { Rng }

// The sources are for `helpers.layout_of`.
pub table Format | source: Str {
  free_bytes     | `u16le a; bytes b 4`
  two_lengths    | `u8 a; bytes x a % 4; u8 b; bytes y b - 9 in 1, 10, 13`
  values         | `magic 13; u16be a in 0x0a00..0x0d01; u16le b in 0..0x0a0a; bytes x 2 in 0..10`
  offset         | `u8 end; u8 a; bytes x a % 4; at end - 8; u8 b`
  tagged         | `u8 t; let n = 1; if t == 13 {; u8 m; set n = m % 4; }; bytes x n; u8 z; check z >= t`
  records        | `repeat {; u8 n in 1..13; bytes x n % 4; }`
  counted        | `u8 count; repeat count % 7 - 2 {; u8 n; bytes x n % 4; }`
  until_offset   | `u8 end; repeat until end - 6 {; u8 n; bytes x n % 4; }; u8 z`
  nested         | `u8 a; repeat a % 4 {; u8 b; repeat b % 4 {; u8 n; bytes x n % 2; }; }`
  rising         | `let last = 0; repeat {; u16be time; check time >= last; set last = time; }`
  table_first    | `u8 c; table t c % 4; repeat {; from t {; u8 n; }; bytes x n % 4; }`
  table_last     | `repeat {; from t {; u8 o; at o % 5; }; u8 n; bytes x n % 4; }; u8 c; table t c % 4`
  terminated     | `u8 s; size s - 5; bytes name until 0; bytes rest until eof in 1..13`
  lines          | `repeat 2 {; bytes line until 10; }; bytes last until 13; u8 z`
}

pub fn Format.accepts(self, file: [u8]) -> Bool {
  size_read(self, file.map(byte => Int(byte))) == file.size
}

// Returns how many bytes the format says that the file has, or none if it breaks some other rule.
fn size_read(format: Format, file: [Int]) -> Int? {
  match format {
    :free_bytes => 6
    :two_lengths => {
      second = 1 + (try file.get(0)) % 4
      size = (try file.get(second)) - 9
      if size < 0 or file[second + 1..].any(byte => byte is not 1 | 10 | 13) { return none }
      second + 1 + size
    }
    :values => {
      if file is not [13, a, b, c, d, 0..=10, 0..=10] { return none }
      if 0x0a00 <= a * 256 + b <= 0x0d01 and d * 256 + c <= 0x0a0a { 7 } else { none }
    }
    :offset => {
      [end, a, ..] = file else return none
      if end - 8 == 2 + a % 4 { end - 7 } else { none }
    }
    :tagged => {
      if (try file.last()) < file[0] { return none }
      if file[0] == 13 { 3 + (try file.get(1)) % 4 } else { 3 }
    }
    :records => {
      var at = 0
      while file.get(at) is some(1..=13) { at += 1 + file[at] % 4 }
      at
    }
    :counted => end_of_records(file, 1, try Size.of((try file.get(0)) % 7 - 2), modulus: 4)
    :until_offset => {
      var at = 1
      while at < (try file.get(0)) - 6 { at += 1 + (try file.get(at)) % 4 }
      if at == file[0] - 6 { at + 1 } else { none }
    }
    :nested => {
      var at = 1
      for _ in 0..(try file.get(0)) % 4 {
        at = try end_of_records(file, at + 1, (try file.get(at)) % 4, modulus: 2)
      }

      at
    }
    :rising => {
      times = List.filled_by(file.size / 2, i => file[2 * i] * 256 + file[2 * i + 1])
      if times.is_sorted() { 2 * times.size } else { none }
    }
    :terminated => {
      size = (try file.get(0)) - 5
      if file[1..].count(byte => byte == 0) == 1 { size } else { none }
    }
    :lines => {
      var at = 0
      for terminator in [10, 10, 13] { at += 1 + try file[at..].find(terminator) }
      at + 1
    }
    :table_first => {
      sizes = try file.slice(1, 1 + (try file.get(0)) % 4)
      1 + sizes.size + sizes.sum(n => n % 4)
    }
    :table_last => if [0, 1, 2, 3].any(count => ends_with_table(file, count)) {
      file.size
    } else {
      none
    }
  }
}

fn ends_with_table(file: [Int], count: Int) -> Bool {
  end = end_of_records(file, 0, count, modulus: 4) else return false
  if end + 1 + count != file.size or file[end] % 4 != count { return false }
  for i, offset in file[end + 1..] {
    if end_of_records(file, 0, i, modulus: 4) != offset % 5 { return false }
  }

  true
}

fn end_of_records(file: [Int], start: Int, count: Int, modulus: Int) -> Int? {
  var at = start
  for _ in 0..count { at += 1 + (try file.get(at)) % modulus }
  at
}

// Returns a short file with many line endings.
pub fn noise(edit rng: Rng) -> List<u8> {
  bytes: [u8; 10] = [10, 13, 10, 13, 10, 13, 0, 1, 2, 11]
  List.filled_by(rng.below(10), _ => bytes[rng.below(bytes.size)])
}

pub fn Format.sample(self, edit rng: Rng) -> List<u8> {
  loop {
    file = noise(edit rng)
    if @accepts(file) { return file }
  }
}
