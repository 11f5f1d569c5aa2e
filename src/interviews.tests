// Small interviews in the usual shapes. Their numbers are near 10 and 13, and their texts are full
// of bytes that could be a turn's first fields, so they can be misread in far more ways than real
// ones. The layouts are for `helpers.layout_of`.
import random { Rng }

// TURN stands for the fields of a turn.
pub table Shape | source: Str {
  counted       | `repeat count {; TURN; }`
  uncounted     | `repeat {; TURN; }`
  index_before  | `table index 2 * count; repeat count {; from index {; u16le o; }; at o; TURN; }`
  index_after   | `repeat count {; from index {; u16le o; }; at o; TURN; }; table index 2 * count`
  chunks        | `repeat (count + 3) / 4 {; u16le n; repeat until here + n {; TURN; }; }`
  tallied       | `repeat {; u16le n; u8 k; let end = here + n; repeat k {; TURN; }; at end; }`
  running_count | `let seen = 0; repeat {; u16le n; repeat until here + n {; TURN; set seen = seen + 1; }; }; check seen == count`
  terminated    | `repeat count {; u8 start; u8 speaker in 1..4; bytes text until 0; }`
  worded        | `repeat count {; u8 who in 1..4; u8 words; repeat words {; TURN; }; }`
}

pub fn Shape.layout(self, edit rng: Rng) -> Text {
  allowed = ["", "", "in 10, 13, 97", "in 1..97", "in 1..10, 97"][rng.below(5)]
  turn = "u8 start; u8 speaker in 1..4; u8 length; bytes text length {allowed}"
  size = if rng.below(4) == 0 { "" } else { "size total" }
  "u16le total; {size}; u8 count; {@source.replace("TURN", turn)}"
}

pub fn Shape.sample(self, edit rng: Rng) -> List<u8> {
  pieces: List<Text> = ["\n", "\r\n", "\r", "\u{2}", "a", "aaaaaaaaaaaaaaaaaaaaa"]
  usual = List.filled_by(4, _ => pieces[rng.below(pieces.size)]) + [pieces[0], pieces[4]].list()
  turns = List.filled_by(rng.below(15), _ => {
    text = List.filled_by(rng.below(12), _ => usual[rng.below(usual.size)]).join("")
    fields = [[u8(1), 2, 10, 13, 50][rng.below(5)], u8(1 + rng.below(4))]
    if self is :terminated {
      concat([fields, text, "\0"])
    } else {
      concat([fields, [u8(text.size)], text])
    }
  })

  records = if self is :worded { grouped(turns, edit rng) } else { turns }
  body = body_of(self, records)
  concat([u16(3 + body.size).le_bytes(), [u8(records.size)], body])
}

fn grouped(words: [List<u8>], edit rng: Rng) -> List<List<u8>> {
  size = [1, 1, 2, 3, 10, 13][rng.below(6)]
  words.chunks(size).map(group => concat([[u8(1 + rng.below(4)), u8(group.size)], group.flatten()]))
}

fn body_of(shape: Shape, turns: [List<u8>]) -> List<u8> {
  match shape {
    :counted | :uncounted | :terminated | :worded => turns.flatten()
    :index_before => index_of(turns, 3 + 2 * turns.size) + turns.flatten()
    :index_after => turns.flatten() + index_of(turns, 3)
    :chunks | :tallied | :running_count => {
      var body = List<u8>()
      for chunk in turns.chunks(4) {
        body.put_le16(u16(chunk.flatten().size))
        if shape is :tallied { body.push(u8(chunk.size)) }
        body.extend(chunk.flatten())
      }

      body
    }
  }
}

fn index_of(turns: [List<u8>], first: Int) -> List<u8> {
  var index = List<u8>(), offset = first
  for turn in turns {
    index.put_le16(u16(offset))
    offset += turn.size
  }

  index
}

// Returns the layout and the bytes of an interview whose table comes after its turns, and has no
// offsets. Each text begins with `filler`.
pub fn with_late_table(edit rng: Rng, filler: Str) -> (Text, List<u8>) {
  count = [1, 2, 3, 10, 13][rng.below(5)]
  texts = List.filled_by(count, _ => filler + ["", "\n", "a\r\n", "\r\r"][rng.below(4)])
  has_lengths = rng.below(2) == 0
  var file: List<u8> = [u8(count)], entries = List<u8>()
  for text in texts {
    (time, length) = (u16([1, 2, 3, 10, 13][rng.below(5)]).le_bytes(), u16(text.size).le_bytes())
    entries.extend(if has_lengths { length } else { time })
    file.extend(concat([[u8(1)], if has_lengths { time } else { length }, text]))
  }

  (entry, field) = if has_lengths { ("length", "time") } else { ("time", "length") }
  turn = "from t \{; u16le {entry}; }; u8 who in 1..4; u16le {field}; bytes x length in 10, 13, 97"
  (place, ending): (Text, List<u8>) = match rng.below(4) {
    0 => ("table t 2 * count", entries)
    1 => ("u8 a; table t count + count; magic 13 10; u8 b", concat(["a", entries, "\r\nb"]))
    2 => ("table t 2 * count; bytes z count", concat([entries, "z".repeat(count)]))
    else => ("from u \{; u8 e in 7; }; table t 2 * count; table u 1", concat([entries, "\u{7}"]))
  }

  ("u8 count; repeat count \{; {turn}; }; {place}", file + ending)
}

// Ways to store the lengths of some texts ahead of them all. TEXT stands for their allowed values.
pub table Ahead | source: Str {
  header        | `u16le a; u16le b; TITLE; bytes text a TEXT; bytes x b TEXT`
  header_ends   | `u16le a; u16le b; TITLE; bytes text a - here TEXT; bytes x b - here TEXT`
  lengths       | `u16le n; table t 2 * n; TITLE; repeat n {; from t {; u16le k in 0..99; }; bytes text k TEXT; }`
  short_lengths | `u16le n; table t n; TITLE; repeat n {; from t {; u8 k; }; bytes text k TEXT; }`
  uncounted     | `u16le n; table t n; TITLE; repeat {; from t {; u8 k; }; bytes text k TEXT; }`
  end_offsets   | `u16le n; table t 2 * n; TITLE; repeat n {; from t {; u16le e; }; bytes text e - here TEXT; }`
  named         | `u16le n; table t 3 * n; TITLE; repeat n {; from t {; u8 k; bytes x until 0; }; bytes text k TEXT; }`
}

// Returns a layout, and a file that fits it and has these texts. A header joins them into two.
pub fn Ahead.store(self, texts: [Text], allowed: Str, edit rng: Rng) -> (Text, List<u8>) {
  (title_source, title): (Text, Text) = match rng.below(5) {
    0 => (`magic 1 2`, "\u{1}\u{2}")
    1 => ("bytes title until 0 in 10, 13, 97", "a\na\0")
    else => ("", "")
  }

  (tail_source, tail): (Text, Text) = match rng.below(5) {
    0 => (`magic "END"`, "END")
    1 => ("u8 z; check z == 7; bytes x 2", "\u{7}\0\0")
    else => ("", "")
  }

  (first, second) = (texts[..texts.size / 2].join("").size, texts[texts.size / 2..].join("").size)
  var head = List<u8>()
  if self is :header | :header_ends {
    start = 4 + title.size
    head.put_le16(u16(if self is :header { first } else { start + first }))
    head.put_le16(u16(if self is :header { second } else { start + first + second }))
  } else {
    head.put_le16(u16(texts.size))
    var end = 2 + 2 * texts.size + title.size
    for text in texts {
      end += text.size
      match self {
        :lengths => head.put_le16(u16(text.size))
        :end_offsets => head.put_le16(u16(end))
        :named => head.extend([u8(text.size), 'a', 0])
        else => head.push(u8(text.size))
      }
    }
  }

  source = @source.replace("TITLE", title_source).replace("TEXT", allowed)
  ("{source}; {tail_source}", concat([head, title, texts.join(""), tail]))
}

// Returns a layout that's put together at random, and that a good many files fit.
pub fn any_layout(edit rng: Rng) -> Text {
  var names = 0
  size = ["", "", "size v + 12", "size 3 * v"][rng.below(4)]
  body = any_block(edit rng, edit names, depth: 0)
  ending = ["", "bytes rest until eof", "repeat \{; u8 z; }"][rng.below(3)]
  source = match rng.below(5) {
    0 => "table t v % 4; {body}; repeat \{; from t \{; u8 e; }; bytes x e % 3; }"
    1 => "repeat \{; from t \{; u8 e; }; check e % 3 != here % 3; u8 f; }; {body}; table t v % 3"
    else => body
  }

  tally = ["", "", "", "check w == v % 3"][rng.below(4)]
  "u8 v; let w = 0; {size}; {source}; {ending}; {tally}"
}

// The same, for a counted loop whose records have counts of their own.
pub fn any_nest(edit rng: Rng) -> Text {
  var names = 0
  extras = List.filled_by(3, _ => {
    if rng.below(2) == 0 { "" } else { any_statement(edit rng, edit names, depth: 3) }
  })

  size = ["", "", "size v + 12", "size 3 * v"][rng.below(4)]
  ending = ["", "bytes rest until eof", "check w == v % 3; repeat \{; u8 z; }"][rng.below(3)]
  record = "u8 c; {extras[0]}; repeat c % 4 \{; u8 d; {extras[1]}; }; {extras[2]}"
  "u8 v; let w = 0; {size}; repeat v % 7 \{; {record}; }; {ending}"
}

// The same, for a layout that mostly ends in runs whose sizes are known before them.
pub fn any_series(edit rng: Rng) -> Text {
  var names = 0
  size = ["", "", "", "size v + 12"][rng.below(4)]
  before = if rng.below(2) == 0 { "" } else { any_statement(edit rng, edit names, depth: 2) }
  var parts = List<Text>()
  for at in 0..1 + rng.below(3) {
    n = "s{at}"
    allowed = ["", "", "in 2..13"][rng.below(3)]
    entry = [
      "u8 {n}",
      "u8 {n}; bytes y {n} % 3",
      "u8 {n}; bytes y until 0",
      "u8 {n} in 0..11",
    ][rng.below(4)]
    record = "from t \{; {entry}; }; bytes x {n} % 6 {allowed}"
    parts.push(match rng.below(12) {
      0 | 1 => "bytes x v % {2 + rng.below(12)} {allowed}"
      2 => "bytes x here % 5"
      3 => "u8 {n}; check {n} != v"
      4 => "if v > 10 \{; bytes x 3; u8 {n}; }"
      5 => "repeat v % 4 \{; bytes x 2 {allowed}; set w = w + 1; }"
      6 => "at v + {rng.below(4)}"
      7 => record
      8 => "repeat v % 5 \{; {record}; }"
      9 => "repeat until v + 3 \{; {record}; }"
      else => "repeat \{; {record}; }"
    })
  }

  body = parts.join("; ")
  table = if body.contains("from") { "table t v % 7" } else { "" }
  tally = ["", "", "check w == v % 3"][rng.below(3)]
  first = if rng.below(2) == 0 { "{table}; {before}" } else { "{before}; {table}" }
  "u8 v; let w = 0; {size}; {first}; {body}; {tally}"
}

fn any_block(edit rng: Rng, edit names: Int, depth: Int) -> Text {
  List.filled_by(1 + rng.below(3), _ => any_statement(edit rng, edit names, depth)).join("; ")
}

fn any_statement(edit rng: Rng, edit names: Int, depth: Int) -> Text {
  names += 1
  n = "n{names}"
  kind = rng.below(if depth < 4 { 16 } else { 10 })
  inner = if kind < 10 { "" } else { "u8 {n}b; {any_block(edit rng, edit names, depth + 1)}" }
  match kind {
    0 => "u16be {n}"
    1 => "u8 {n} in 0..11"
    2 | 3 => "u8 {n}; bytes x {n} % 6"
    4 => "u8 {n}; bytes x {n} % 4 in 2..13"
    5 => "bytes x until {[0, 1, 10, 13][rng.below(4)]}"
    6 => "bytes x here % 3"
    7 => "set w = w + 1"
    8 => "u8 {n}; let {n}e = here + {n} % 4; bytes x until 0; at {n}e + 1"
    9 => "check (w + here) % 5 != 0"
    10 | 11 => "u8 {n}; repeat {n} % 4 \{; {inner}; }"
    12 => "repeat \{; {inner}; }"
    13 => "u8 {n}; repeat until here + {n} \{; {inner}; }"
    14 => "u8 {n}; let {n}e = here + {n}; repeat 1 + v % 2 \{; {inner}; }; at {n}e"
    else => "u8 {n}; if {n} > 10 \{; {inner}; }"
  }
}
