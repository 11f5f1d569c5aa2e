import ./helpers { layout_of }
import ./lattices { Lattice }

// The spots are at 2 and 5.
fn parse_example(text: [u8]) -> List<Decision> {
  source = `u8 n; table t 0; bytes text n; from t {; bytes entry 0; }; magic 0`
  parse(text, layout_of(source), Lattice("\u{6}a\r\nb\r\nc\0", :lf_to_crlf).spots)
}

test "lines may end in any way, and blank ones and comments are counted" {
  end = each("\n", "\r\n", "\r")
  lines = ["\u{feff}# From the tape", " 5\t \tCRLF  # page 1", "", " \t", "text LF#", "002 CR"]
  expect parse_example(lines.join(end) + each("", end)) == [
    Decision { line: 2, subject: :spot(5), ending: :crlf },
    Decision { line: 5, subject: :field("text"), ending: :lf },
    Decision { line: 6, subject: :spot(2), ending: :cr },
  ]
}

test "an LF and then a CR are two line breaks" {
  expect parse_example("\n\r\r\nentry CR").map(decision => decision.line) == [4]
}

test "a comment needn't be UTF-8" {
  expect parse_example(concat(["# caf", [u8(0xe9)]])).is_empty()
}

test "a malformed line is refused" {
  line = each("2", "LF", "2 lf", "2 CR LF", "2 LF 5", "2 #LF", "2\u{c}LF", "2 LF\u{b}", "LF 2")
  expect parse_example("2 LF\n{line}\n3 LF") fails BadDecision {
    line: 2,
    message: "expected an offset or a name, and then LF, CR or CRLF",
  }
}

fn refusal(text: Str) -> BadDecision? {
  _ = parse_example(text) catch BadDecision(bad) { return bad }
  none
}

test "an offset has to be where a spot begins" {
  offset = each("0", "3", "9", "127", "128", "9223372036854775807", "99999999999999999999999")
  expect refusal("{offset} LF\nmalformed")
    == BadDecision { line: 1, message: "no spot begins at byte {offset}" }
}

test "a name has to be that of a bytes field" {
  name = each("n", "t", "magic", "Text", "+2", "-2", "0x2")
  expect refusal("{name} LF") == BadDecision { line: 1, message: "no bytes field is named {name}" }
}

test "any bytes are read or refused" (text: List<u8>) {
  _ = parse_example(text) catch BadDecision { line, .. } { expect 1 <= line <= text.size }
}
