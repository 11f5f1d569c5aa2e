// Finds the originals of a damaged file the slow way, knowing nothing of spots or readings.
import random { Rng }
import ./endings { Ending, Endings }
import ./transfers { Transfer }

pub table Symbol | byte: u8 {
  cr             | '\r'
  lf             | '\n'
  a              | 'a'
  b              | 'b'
}

pub type ShortFile = List<Symbol> where it.size <= 7

pub fn damage(file: ShortFile, transfer: Transfer) -> List<u8> {
  transfer.apply(file.map(symbol => symbol.byte))
}

// Returns every file that the transfer turns into `damaged`, in sorted order.
pub fn originals(damaged: [u8], transfer: Transfer) -> List<List<u8>> {
  var found = List<List<u8>>(), beginnings: List<List<u8>> = [[]]
  while beginnings.pop() is some(beginning) {
    // More bytes can only add to the damaged copy, or change a CR that it ends with.
    sent = transfer.apply(beginning)
    if not damaged.starts_with(sent.strip_suffix("\r") else sent) { continue }
    if sent == damaged { found.push(copy beginning) }

    var next_bytes: List<u8> = ['\r', '\n']
    if damaged.get(sent.size) is some(byte) { next_bytes.push_unique(byte) }
    for byte in next_bytes { beginnings.push(concat([beginning, [byte]])) }
  }

  found.sorted()
}

// Returns the endings in an original that the transfer replaces, in order.
pub fn replaced_endings(original: [u8], transfer: Transfer) -> List<Ending> {
  var found = List<Ending>(), at = 0
  while at < original.size {
    matching = transfer.sources.filter(ending => original[at..].starts_with(ending.text))
    if matching.max_by(ending => ending.text.size) is some(longest) {
      found.push(longest)
      at += longest.text.size
    } else {
      at += 1
    }
  }

  found
}

// Whether a field's bytes have no other ending than this.
pub fn has_only(field: [u8], ending: Ending) -> Bool {
  field.replace(ending.text, "x").all(byte => byte is not '\r' | '\n')
}

// Returns some readings for each spot of an original's damaged copy, nearly always with its own.
pub fn some_readings(original: [u8], transfer: Transfer, edit rng: Rng) -> List<Endings> {
  replaced = replaced_endings(original, transfer)
  replaced.map(ending => {
    var readings = Endings.all()[min(rng.below(12), 7)]
    if rng.below(4 * replaced.size) > 0 { readings.add(ending) }
    readings
  })
}

test "the originals of a few files, worked by hand" {
  expect originals("a\r\n", :lf_to_crlf).map(file => file.utf8_lossy()) == ["a\n", "a\r\n"]
  expect originals("\r\n", :crlf_to_lf).map(file => file.utf8_lossy()) == ["\r\r\n"]
  expect originals("\n\n", :any_to_lf).size == 8
  expect originals("\n", :lf_to_crlf).is_empty()
}

test "a file is among the originals of its damaged copy" (file: ShortFile, transfer: Transfer) {
  expect originals(damage(file, transfer), transfer).has(file.map(symbol => symbol.byte))
}
