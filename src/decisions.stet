// Reads what an archivist has decided about spots and fields. README.md describes the file.
import ./endings { Ending }
import ./layouts { Layout }
import ./marks { Marks }

// A spot is known by its offset in the damaged file.
pub type Subject = spot(offset: Size) | field(name: Text)

pub data Decision { line: Int, subject: Subject, ending: Ending }

pub data BadDecision { line: Int, message: Text }

// This is about what each takes, with its line of the file.
const decision_bytes = 64

pub fn memory(decisions: [Decision]) -> Int { decision_bytes * decisions.size }

const blanks = ascii_set(" \t")
const line_breaks = ascii_set("\r\n")

// Returns the decisions in the order of their lines, or fails at the first line with a mistake.
pub fn parse(text: [u8], layout: Layout, spots: Marks) -> List<Decision> fails BadDecision {
  var decisions = List<Decision>(), rest = text.strip_prefix("\u{feff}") else text, line = 0
  while not rest.is_empty() {
    line += 1
    end = rest.find_in(line_breaks) else rest.size
    (first, after_first) = next_word(rest[..end].cut('#').0)
    (second, after_second) = next_word(after_first)
    rest = rest[end..].strip_prefix("\r\n") else rest[min(end + 1, rest.size)..]
    if first.is_empty() { continue }

    ending = Ending.all.first_where(ending => ending.label.bytes == second)
    if ending is not some(known) or not next_word(after_second).0.is_empty() {
      fail BadDecision { line, message: "expected an offset or a name, and then LF, CR or CRLF" }
    }

    decisions.push(Decision {
      line,
      subject: subject_of(first, line, layout, spots),
      ending: known,
    })
  }

  decisions
}

// Returns the first word, which is empty if there's none, and what follows it.
fn next_word(text: [u8]) -> ([u8], [u8]) {
  rest = text[text.skip(0, blanks)..]
  end = rest.find_in(blanks) else rest.size
  (rest[..end], rest[end..])
}

fn subject_of(word: [u8], line: Int, layout: Layout, spots: Marks) -> Subject {
  if word.all(byte => byte.is_digit()) {
    if word.parse_digits(10) is some(offset) and spots.covers(offset) and spots.has(offset) {
      return :spot(offset)
    }

    fail BadDecision { line, message: "no spot begins at byte {word.utf8_lossy()}" }
  }

  name = word.utf8_lossy()
  if layout.instructions.any(it => it.operation is :bytes(_) and it.field == name) {
    return :field(name)
  }

  fail BadDecision { line, message: "no bytes field is named {name}" }
}
