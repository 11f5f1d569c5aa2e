// Small formats for testing. Each has a layout, and a reader that's written by hand to match it.
// Their lengths and offsets are near 10 and 13, so that those get damaged too.
import random { Rng }

pub table Format | layout: Str {
  free_bytes     | "u16le a\nbytes b 4"
  two_lengths    | "u8 a\nbytes x a % 4\nu8 b\nbytes y b - 9 in 1, 10, 13"
  values         | "magic 13\nu16be a in 0x0a00..0x0d01\nu16le b in 0..0x0a0a\nbytes x 2 in 0..10"
  offset         | "u8 end\nu8 a\nbytes x a % 4\nat end - 8\nu8 b"
  tagged         | "u8 tag\nlet size = 1\nif tag == 13 \{\nu8 n\nset size = n % 4\n}\nbytes x size\nu8 z\ncheck z >= tag"
}

pub fn Format.accepts(self, file: [u8]) -> Bool {
  size_read(self, file.map(byte => Int(byte))) == file.size
}

// Returns how many bytes the format says that the file has, or none if it breaks some other rule.
fn size_read(format: Format, file: [Int]) -> Int? {
  match format {
    :free_bytes => 6
    :two_lengths => {
      second = 1 + (try file.get(0)) % 4
      size = (try file.get(second)) - 9
      if size < 0 or file[second + 1..].any(byte => byte is not 1 | 10 | 13) { return none }
      second + 1 + size
    }
    :values => {
      if file is not [13, a, b, c, d, 0..=10, 0..=10] { return none }
      if 0x0a00 <= a * 256 + b <= 0x0d01 and d * 256 + c <= 0x0a0a { 7 } else { none }
    }
    :offset => {
      [end, a, ..] = file else return none
      if end - 8 == 2 + a % 4 { end - 7 } else { none }
    }
    :tagged => {
      if (try file.last()) < file[0] { return none }
      if file[0] == 13 { 3 + (try file.get(1)) % 4 } else { 3 }
    }
  }
}

// Returns a short file with many line endings.
pub fn noise(edit rng: Rng) -> List<u8> {
  bytes: [u8; 10] = [10, 13, 10, 13, 10, 13, 0, 1, 2, 11]
  List.filled_by(rng.below(10), _ => bytes[rng.below(bytes.size)])
}

pub fn Format.sample(self, edit rng: Rng) -> List<u8> {
  loop {
    file = noise(edit rng)
    if @accepts(file) { return file }
  }
}
