// What a layout means is tested in search.tests, by the files that it accepts.
import random
import ./endings { Ending }
import ./helpers { layout_of }
import ./interviews

fn problem(text: Str) -> Text {
  _ = parse(text) catch e { return "{e.line}: {e.message}" }
  "none"
}

test problem {
  "size 1\nsize 1"             => "2: the size can only be stated once, and outside any block"
  "if 1 \{"                    => "1: expected a comparison or `in`"
  "if 1 < 2 \{\nu8 n"          => "1: this block is never closed"
  "}"                          => "1: there's no block to close"
  "if 1 < 2 \{\nu8 n\n}\nat n" => "4: no number named n is known here"
  "let n = n"                  => "1: no number named n is known here"
  "set here = 1"               => "1: here can't be set"
  "u8 n\nfloat x"              => "2: a line can't begin with float"
  "u8 n\nu8 n"                 => "2: the name n is already in use"
  "u8 here"                    => "1: the name here is already in use"
  "u8 n in 256"                => "1: 256 doesn't fit here, where the most is 255"
  "u8 n 3"                     => "1: expected the end of the line"
  "bytes 4"                    => "1: expected a name"
  "bytes text n"               => "1: no number named n is known here"
  "magic"                      => "1: expected a number of at most 64 bits"
}

test "a table has one place, and is read on one side of it" {
  expect problem("table t 1") == "1: nothing is read from t"
  expect problem("from t \{\n}") == "1: there's no table named t"
  expect problem("table t 1\ntable t 1") == "2: there's already a table named t"
  expect problem("repeat \{\ntable t 1") == "2: a table can't be inside a block"
  expect problem("from t \{\n}\ntable t 1\nfrom t \{")
    == "4: a table can't be read both before and after its place"
}

test "a repeat that might never end is refused" {
  body = each("", "bytes text n", "bytes text 0", "if n > 0 \{\nu8 x\n}", "repeat \{\nu8 x\n}")
  expect problem("u8 n\nrepeat \{\n{body}\n}")
    .ends_with("a repeat needs a field that always takes a byte")
}

test "a layout may have comments, blank lines, CR LF and a byte-order mark" {
  layout =
    parse("\u{feff}# header\r\n\r\nmagic \"A#\" 0x1a # end\r\nu16be n\r\nbytes text n\r\nat 9")
  expect layout.instructions.map(instruction => instruction.line) == [3, 4, 5, 6]
}

table Line  | text: Str               | is_statement: Bool {
  blank     | ""                      | false
  indented  | " \t"                   | false
  comment   | "# check 1 == 2"        | false
  quoting   | `# "`                   | false
  statement | "check 1 == 1"          | true
  commented | "check 1 == 1 # always" | true
  quoted    | `magic "#"`             | true
}

test "each statement is read, with its line's number, however each line ends" (
  lines: List<(Line, Ending)>,
) {
  var text = "", expected = List<Int>(), count = 0
  for (line, ending) in lines {
    // This would be the second half of a CR LF.
    if line is :blank and ending is :lf and text.ends_with("\r") { continue }

    text.add(line.text + ending.text)
    count += 1
    if line.is_statement { expected.push(count) }
  }

  expect parse(text).instructions.map(instruction => instruction.line) == expected
  expect problem(text + "float x") == "{count + 1}: a line can't begin with float"
}

test "a line ends even inside quotes" {
  ending = each(Ending.all)
  expect problem("u8 n\nmagic \"a{ending.text}b\"").starts_with("2: expected ")
}

fn any_layouts(seed: u64) -> List<Layout> {
  var rng = random.new(seed)
  sources = [interviews.any_layout(edit rng), interviews.any_series(edit rng)]
  sources.map(source => layout_of(source))
}

test "only a loop's end jumps back, and no other jump skips anything" (seed: u64) {
  for layout in any_layouts(seed) {
    operations = layout.instructions.map(it => it.operation)
    for at, operation in operations {
      if operation is :repeat(head) {
        expect at < head.last and operations[head.last + 1..head.exit] == [:jump(at)]
      }

      if operation is :jump(target) and target != at + 1 {
        expect operations[target] is :repeat(head) and head.exit == at + 1
      }
    }
  }
}

test "a counter's note has every instruction that uses it" (seed: u64) {
  for layout in any_layouts(seed) {
    operations = layout.instructions.map(it => it.operation)
    for head_at, operation in operations {
      :repeat(Repeat { rounds_left: some(register), .. }) = operation else continue
      counter = layout.counter(register)
      users = List.filled_by(operations.size, at => at).filter(at => {
        operations[at].reads(register) or operations[at].assigned() == register
      })

      expect users == [counter.set_at, counter.check_at, head_at, counter.decrement_at]
      expect operations[counter.set_at] == :set(register, counter.count)
    }
  }
}

test "each table is noted, and only a late one's place adds to the offset" (seed: u64) {
  for layout in any_layouts(seed) {
    cursors = layout.early_tables.map(it => it.stream.cursor)
      + layout.late_tables.map(it => it.stream.cursor)
    expect cursors.sorted() == layout.table_cursors().sorted()
    for at, instruction in layout.instructions {
      expect (instruction.operation.assigned() == main_stream.bytes_read)
        == layout.late_tables.any(table => table.added_at == at)
    }
  }
}
