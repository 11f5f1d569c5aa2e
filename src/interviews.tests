// Small interviews in the usual shapes. Their numbers are near 10 and 13, and their texts are full
// of bytes that could be a turn's first fields, so they can be misread in far more ways than real
// ones.
import random { Rng }

// A semicolon stands for a line break, and TURN for the fields of a turn.
pub table Shape | source: Str {
  counted       | `repeat count {; TURN; }`
  uncounted     | `repeat {; TURN; }`
  index_before  | `table index 2 * count; repeat count {; from index {; u16le o; }; at o; TURN; }`
  index_after   | `repeat count {; from index {; u16le o; }; at o; TURN; }; table index 2 * count`
  chunks        | `repeat (count + 3) / 4 {; u16le n; repeat until here + n {; TURN; }; }`
  tallied       | `repeat {; u16le n; u8 k; let end = here + n; repeat k {; TURN; }; at end; }`
  running_count | `let seen = 0; repeat {; u16le n; repeat until here + n {; TURN; set seen = seen + 1; }; }; check seen == count`
  terminated    | `repeat count {; u8 start; u8 speaker in 1..4; bytes text until 0; }`
  worded        | `repeat count {; u8 who in 1..4; u8 words; repeat words {; TURN; }; }`
}

pub fn Shape.layout(self, edit rng: Rng) -> Text {
  allowed = ["", "", "in 10, 13, 97", "in 1..97", "in 1..10, 97"][rng.below(5)]
  turn = "u8 start; u8 speaker in 1..4; u8 length; bytes text length {allowed}"
  size = if rng.below(4) == 0 { "" } else { "size total" }
  "u16le total; {size}; u8 count; {@source.replace("TURN", turn)}".replace(";", "\n")
}

pub fn Shape.sample(self, edit rng: Rng) -> List<u8> {
  pieces: List<Text> = ["\n", "\r\n", "\r", "\u{2}", "a", "aaaaaaaaaaaaaaaaaaaaa"]
  usual = List.filled_by(4, _ => pieces[rng.below(pieces.size)]) + [pieces[0], pieces[4]].list()
  turns = List.filled_by(rng.below(15), _ => {
    text = List.filled_by(rng.below(12), _ => usual[rng.below(usual.size)]).join("")
    fields = [[u8(1), 2, 10, 13, 50][rng.below(5)], u8(1 + rng.below(4))]
    if self is :terminated {
      concat([fields, text, "\0"])
    } else {
      concat([fields, [u8(text.size)], text])
    }
  })

  records = if self is :worded { grouped(turns, edit rng) } else { turns }
  body = body_of(self, records)
  concat([u16(3 + body.size).le_bytes(), [u8(records.size)], body])
}

fn grouped(words: [List<u8>], edit rng: Rng) -> List<List<u8>> {
  size = [1, 1, 2, 3, 10, 13][rng.below(6)]
  words.chunks(size).map(group => concat([[u8(1 + rng.below(4)), u8(group.size)], group.flatten()]))
}

fn body_of(shape: Shape, turns: [List<u8>]) -> List<u8> {
  match shape {
    :counted | :uncounted | :terminated | :worded => turns.flatten()
    :index_before => index_of(turns, 3 + 2 * turns.size) + turns.flatten()
    :index_after => turns.flatten() + index_of(turns, 3)
    :chunks | :tallied | :running_count => {
      var body = List<u8>()
      for chunk in turns.chunks(4) {
        body.put_le16(u16(chunk.flatten().size))
        if shape is :tallied { body.push(u8(chunk.size)) }
        body.extend(chunk.flatten())
      }

      body
    }
  }
}

fn index_of(turns: [List<u8>], first: Int) -> List<u8> {
  var index = List<u8>(), offset = first
  for turn in turns {
    index.put_le16(u16(offset))
    offset += turn.size
  }

  index
}

// Returns the layout and the bytes of an interview whose table comes after its turns, and has no
// offsets. Each text begins with `filler`.
pub fn with_late_table(edit rng: Rng, filler: Str) -> (Text, List<u8>) {
  count = [1, 2, 3, 10, 13][rng.below(5)]
  texts = List.filled_by(count, _ => filler + ["", "\n", "a\r\n", "\r\r"][rng.below(4)])
  has_lengths = rng.below(2) == 0
  var file: List<u8> = [u8(count)], entries = List<u8>()
  for text in texts {
    (time, length) = (u16([1, 2, 3, 10, 13][rng.below(5)]).le_bytes(), u16(text.size).le_bytes())
    entries.extend(if has_lengths { length } else { time })
    file.extend(concat([[u8(1)], if has_lengths { time } else { length }, text]))
  }

  (entry, field) = if has_lengths { ("length", "time") } else { ("time", "length") }
  turn = "from t \{; u16le {entry}; }; u8 who in 1..4; u16le {field}; bytes x length in 10, 13, 97"
  (place, ending): (Text, List<u8>) = match rng.below(4) {
    0 => ("table t 2 * count", entries)
    1 => ("u8 a; table t count + count; magic 13 10; u8 b", concat(["a", entries, "\r\nb"]))
    2 => ("table t 2 * count; bytes z count", concat([entries, "z".repeat(count)]))
    else => ("from u \{; u8 e in 7; }; table t 2 * count; table u 1", concat([entries, "\u{7}"]))
  }

  ("u8 count; repeat count \{; {turn}; }; {place}".replace(";", "\n"), file + ending)
}

// Returns a layout that's put together at random, and that a good many files fit.
pub fn any_layout(edit rng: Rng) -> Text {
  var names = 0
  size = ["", "", "size v + 12", "size 3 * v"][rng.below(4)]
  body = any_block(edit rng, edit names, depth: 0)
  ending = ["", "bytes rest until eof", "repeat \{; u8 z; }"][rng.below(3)]
  source = match rng.below(5) {
    0 => "table t v % 4; {body}; repeat \{; from t \{; u8 e; }; bytes x e % 3; }"
    1 => "repeat \{; from t \{; u8 e; }; check e % 3 != here % 3; u8 f; }; {body}; table t v % 3"
    else => body
  }

  tally = ["", "", "", "check w == v % 3"][rng.below(4)]
  "u8 v; let w = 0; {size}; {source}; {ending}; {tally}".replace(";", "\n")
}

// The same, for a counted loop whose records have counts of their own.
pub fn any_nest(edit rng: Rng) -> Text {
  var names = 0
  extras = List.filled_by(3, _ => {
    if rng.below(2) == 0 { "" } else { any_statement(edit rng, edit names, depth: 3) }
  })

  size = ["", "", "size v + 12", "size 3 * v"][rng.below(4)]
  ending = ["", "bytes rest until eof", "check w == v % 3; repeat \{; u8 z; }"][rng.below(3)]
  record = "u8 c; {extras[0]}; repeat c % 4 \{; u8 d; {extras[1]}; }; {extras[2]}"
  "u8 v; let w = 0; {size}; repeat v % 7 \{; {record}; }; {ending}".replace(";", "\n")
}

fn any_block(edit rng: Rng, edit names: Int, depth: Int) -> Text {
  List.filled_by(1 + rng.below(3), _ => any_statement(edit rng, edit names, depth)).join("; ")
}

fn any_statement(edit rng: Rng, edit names: Int, depth: Int) -> Text {
  names += 1
  n = "n{names}"
  kind = rng.below(if depth < 4 { 16 } else { 10 })
  inner = if kind < 10 { "" } else { "u8 {n}b; {any_block(edit rng, edit names, depth + 1)}" }
  match kind {
    0 => "u16be {n}"
    1 => "u8 {n} in 0..11"
    2 | 3 => "u8 {n}; bytes x {n} % 6"
    4 => "u8 {n}; bytes x {n} % 4 in 2..13"
    5 => "bytes x until {[0, 1, 10, 13][rng.below(4)]}"
    6 => "bytes x here % 3"
    7 => "set w = w + 1"
    8 => "u8 {n}; let {n}e = here + {n} % 4; bytes x until 0; at {n}e + 1"
    9 => "check (w + here) % 5 != 0"
    10 | 11 => "u8 {n}; repeat {n} % 4 \{; {inner}; }"
    12 => "repeat \{; {inner}; }"
    13 => "u8 {n}; repeat until here + {n} \{; {inner}; }"
    14 => "u8 {n}; let {n}e = here + {n}; repeat 1 + v % 2 \{; {inner}; }; at {n}e"
    else => "u8 {n}; if {n} > 10 \{; {inner}; }"
  }
}
