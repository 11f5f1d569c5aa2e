// These tests run the real main on a simulated machine. Those of saving are in saves.tests.
import server/scenarios {
  CommandResult, main_host, read_file, read_file_bytes, run_command, write_file,
}

// The files "layout", "certain" and "doubtful" have these three. After lf-to-crlf, the length
// settles the first text's ending. The second has one added CR, which could be either of its two.
pub const one_text = "u8 n\nbytes text n\n"
pub const certain_file = "\u{3}a\r\nb"
pub const doubtful_file = "\u{6}a\r\nb\r\nc"

pub const certain_repair = "\u{3}a\nb"

pub fn with_tool(scene: fn()) {
  scenarios.run(
    main,
    autostart: false,
    files: [("layout", one_text), ("certain", certain_file), ("doubtful", doubtful_file)],
    scene,
  )
}

// Runs the command on another layout and file, and checks that it leaves them alone.
pub fn run_on(layout: Str, damaged: Str, options: Str) -> CommandResult {
  write_file("layout", layout)
  write_file("damaged", damaged)
  answer = run_command("layout damaged out {options}")
  expect read_file("layout") == layout and read_file("damaged") == damaged
  answer
}

// The same, with a file of decisions.
pub fn run_decided(layout: Str, damaged: Str, decided: Str, options: Str) -> CommandResult {
  write_file("decisions", decided)
  answer = run_on(layout, damaged, "--decisions decisions {options}")
  expect read_file("decisions") == decided
  answer
}

// Returns the report of a run that leaves no doubts.
pub fn summary(transfer: Str, spots: Str, changed: Int) -> Text {
  "transfer: {transfer}\nsuspect spots: {spots}\nspots changed: {changed}\n"
}

pub fn certain_answer() -> CommandResult {
  CommandResult { stdout: summary("lf-to-crlf", "1 (1 certain, 0 in doubt)", changed: 1) }
}

// `line` is the line of the layout that has the text.
pub fn doubtful_answer(line: Int = 2) -> CommandResult {
  stdout = """
    transfer: lf-to-crlf
    suspect spots: 2 (0 certain, 2 in doubt)
    spots changed: 1

    damaged at  repaired at  wrote  could be  field          after
             2            2  LF     CRLF      text (line {line})  .a
             5            4  CRLF   LF        text (line {line})  .a.b

    """
  CommandResult { exit_code: 1, stdout }
}

pub fn names() -> List<Text> { main_host().run_function(() => io.list_names(".")) }

// Repairs and their reports

test "a repair with no doubts exits with 0" with scenarios {
  with_tool(() => {
    expect run_command("layout certain out -t lf-to-crlf") == certain_answer()
    expect read_file("out") == certain_repair
    expect read_file("certain") == certain_file
  })
}

test "places in doubt are listed, and the exit code is 1" with scenarios {
  stdout = """
    transfer: lf-to-crlf
    suspect spots: 3 (1 certain, 2 in doubt)
    spots changed: 2

    damaged at  repaired at  wrote  could be  field            after
            12           11  LF     CRLF      answer (line 4)  .Hello..Yes
            19           17  CRLF   LF        answer (line 4)  .Hello..Yes.maybe

    """
  layout = "u8 a\nbytes question a\nu8 b\nbytes answer b\n"
  with_tool(() => {
    expect run_on(layout, "\u{6}Hello\r\n\u{b}Yes\r\nmaybe\r\n", "-t lf-to-crlf")
      == CommandResult { exit_code: 1, stdout }
    expect read_file("out") == "\u{6}Hello\n\u{b}Yes\nmaybe\r\n"
  })
}

const example_layout: [u8] = embed "../example/interview.layout"
const example_damaged: [u8] = embed "../example/damaged.oht"
const example_decisions: [u8] = embed "../example/typescript.decisions"

test "the example in README.md" with scenarios {
  with_tool(() => {
    write_file("layout", example_layout)
    write_file("damaged", example_damaged)
    answer = run_command("layout damaged out --transfer lf-to-crlf")
    expect answer.exit_code == 1 and answer.stdout.contains("7 (5 certain, 2 in doubt)")

    write_file("decisions", example_decisions)
    decided = run_command("layout damaged decided --transfer lf-to-crlf --decisions decisions")
    expect decided.exit_code == 0 and decided.stdout.contains("(5 certain, 2 settled, 0 in doubt)")
  })
}

test "the transfer that's asked for is the one that's undone and reported" with scenarios {
  transfer = each(Transfer.all)
  damaged = transfer.apply("a\rb\nc\r\nd")
  with_tool(() => {
    write_file("layout", "bytes all 8")
    write_file("damaged", damaged)
    answer = run_command("layout damaged out -t {transfer.label()}")
    expect answer.stdout.starts_with("transfer: {transfer.label()}\nsuspect spots: ")
    expect read_file_bytes("out").map(repaired => transfer.apply(repaired)) == damaged
  })
}

test "with no --transfer, the layout decides that too" with scenarios {
  with_tool(() => {
    answer = run_on("u8 n\nbytes text n in 10, 32..126\nmagic 0", certain_file + "\0", "")
    expect answer.exit_code == 0 and read_file("out") == certain_repair + "\0"
    expect answer.stdout.starts_with(
      "transfer: lf-to-crlf\nalso fits: every-lf-to-crlf, any-to-crlf\n"
    )

    write_file("layout", "bytes all until eof")
    refusal = run_command("layout certain other")
    expect refusal.exit_code == 3 and refusal.stderr.contains("choose one with --transfer")
    expect read_file("other") is none
  })
}

test "a spot may be in a length or a time, or move what an index points to" with scenarios {
  spots = "2 (2 certain, 0 in doubt)"
  rising = "u8 total\nsize total\nlet last = 0\nrepeat until total \{\nu8 time\ncheck time > last\n"
    + "set last = time\nu8 kind in 0..1\nif kind == 1 \{\nbytes note until 0\n}\n}\n"
  indexed = "u8 n\nu8 total\nsize total\ntable index n\nrepeat n \{\nfrom index \{\nu8 offset\n}\n"
    + "at offset\nbytes text until 0\n}\n"
  cases: List<(Text, Text, Text, Text)> = [
    (
      "magic \"OH\"\nu16be n\nbytes text n in 10, 32..126\n",
      "OH\0\r\nthe\r\nflood!",
      "",
      summary("lf-to-crlf\nalso fits: every-lf-to-crlf, any-to-crlf", spots, changed: 2),
    ),
    (
      rising,
      "\u{c}\t\0\r\n\u{1}a\r\nb\0\u{b}\0",
      "-t any-to-crlf",
      summary("any-to-crlf", spots, changed: 1),
    ),
    (
      indexed,
      "\u{2}\u{e}\u{4}\ta\rb\0c\rde\0",
      "-t crlf-to-cr",
      summary("crlf-to-cr", spots, changed: 1),
    ),
  ]
  (layout, damaged, option, stdout) = cases[each(0..cases.size)]
  with_tool(() => {
    expect run_on(layout, damaged, option) == CommandResult { stdout }
  })
}

test "a spot that could be any ending lists the two that weren't written" with scenarios {
  stdout = """
    transfer: any-to-lf
    suspect spots: 1 (0 certain, 1 in doubt)
    spots changed: 1

    damaged at  repaired at  wrote  could be  field          after
            37           37  CRLF   CR or LF  text (line 2)  the mill until the flood

    """
  damaged = "\u{1}We lived by the mill until the flood\ncame.\0"
  with_tool(() => {
    expect run_on("u8 speaker in 1..4\nbytes text until 0\n", damaged, "-t any-to-lf")
      == CommandResult { exit_code: 1, stdout }
  })
}

test "a layout's lines may end in CR" with scenarios {
  with_tool(() => {
    checked = "u8 n\r\nbytes text n\n# Every text has seven bytes\rcheck n == 7\r"
    refusal = run_on(checked, doubtful_file, "-t lf-to-crlf")
    expect refusal.exit_code == 3 and refusal.stdout == "" and read_file("out") is none
    expect refusal.stderr.contains("line 4 of the layout")

    expect run_on("# An interview\ru8 n\rbytes text n\r", doubtful_file, "-t lf-to-crlf")
      == doubtful_answer(line: 3)

    write_file("layout", "u8 n\rbytes text n")
    expect run_command("layout certain other -t lf-to-crlf") == certain_answer()
  })
}

// Refusals

test "nothing is written if no repair fits" with scenarios {
  with_tool(() => {
    expect run_command("layout certain out -t cr-to-lf") == CommandResult {
      exit_code: 3,
      stderr: "unmangle: no repair fits the layout\n"
        + "  cr-to-lf: it would have replaced the CR at byte 2\n",
    }

    expect read_file("out") is none
  })
}

test "transfers that disagree, or a stray ending, leave no file" with scenarios {
  (layout, damaged, option, message) = each(
    ("bytes text until eof\n", "Yes\r\nNo", "", "choose one with --transfer"),
    (one_text, "\u{5}a\r\nb\nc", "-t lf-to-crlf", "it would have replaced the LF at byte 5"),
  )
  with_tool(() => {
    answer = run_on(layout, damaged, option)
    expect answer.exit_code == 3 and answer.stdout == "" and answer.stderr.contains(message)
    expect read_file("out") is none
  })
}

test "a misfit or an overflow says where it is" with scenarios {
  (layout, exit_code, message) = each(
    ("u8 a\nu8 b in 0", 3, "the furthest reading fails line 2 of the layout at byte 1\n"),
    ("u8 a", 3, "the layout ends at byte 1, but the file goes on\n"),
    ("u64le n\nat n * n * n", 2, "line 2 of the layout: a result doesn't fit in 128 bits\n"),
  )
  with_tool(() => {
    answer = run_on(layout, "\u{6}Hello\r\n\0", "-t lf-to-crlf")
    expect answer.exit_code == exit_code and answer.stderr.ends_with(message)
  })
}

test "a missing file or a bad layout exits with 2" with scenarios {
  with_tool(() => {
    expect run_command("layout gone out -t lf-to-crlf")
      == CommandResult { exit_code: 2, stderr: "unmangle: gone: no such file or folder\n" }

    expect run_on("u8 a\nbytes text b", certain_file, "-t lf-to-crlf") == CommandResult {
      exit_code: 2,
      stderr: "unmangle: line 2 of the layout: no number named b is known here\n",
    }
  })
}

// Options

test "--no-limit changes no answer" with scenarios {
  option = each("", " --no-limit")
  padded = "u8 turns\nrepeat turns \{\nu8 length\nbytes text length\n"
    + "bytes pad (4 - here % 4) % 4 in 0\n}\n"
  timed = "u8 turns\nrepeat turns \{\nfrom times \{\nu8 start\n}\nu8 length\n"
    + "bytes text length in 10, 13, 32..126\n}\ntable times turns\n"
  both = "2 (2 certain, 0 in doubt)"
  cases: List<(Text, Text, CommandResult)> = [
    (one_text, certain_file, certain_answer()),
    (one_text, doubtful_file, doubtful_answer()),
    (
      padded,
      "\u{2}\u{3}a\r\nb\0\0\0\u{4}c\r\nd\0\0\0",
      CommandResult { stdout: summary("lf-to-crlf", both, changed: 1) },
    ),
    (
      timed,
      "\u{2}\u{3}a\r\nb\u{2}cd\u{5}\r\n",
      CommandResult { stdout: summary("lf-to-crlf", both, changed: 2) },
    ),
  ]
  (layout, damaged, expected) = cases[each(0..cases.size)]
  with_tool(() => {
    expect run_on(layout, damaged, "-t lf-to-crlf{option}") == expected
  })
}

test "--no-limit changes no refusal" with scenarios {
  (layout, damaged, output, exit_code, message) = each(
    (one_text, certain_file, "earlier", 2, "exists"),
    (one_text, "\ta\r\nb", "out", 3, "no repair fits"),
    ("u64le n\nat n * n * n\n", "zzzzzzzz", "out", 2, "128 bits"),
  )
  with_tool(() => {
    write_file("layout", layout)
    write_file("damaged", damaged)
    write_file("earlier", certain_repair)
    answer = run_command("--no-limit layout damaged {output} -t lf-to-crlf")
    expect answer.exit_code == exit_code and answer.stdout == "" and answer.stderr.contains(message)
    expect read_file("out") is none and read_file("earlier") == certain_repair
  })
}

test "a second --decisions or --transfer is refused, however it's spelled" with scenarios {
  spellings: List<(Text, List<Text>)> = [
    ("--decisions", ["--decisions first", "--decisions=first", "--decisions second"]),
    (
      "--transfer",
      ["-t lf-to-crlf", "-tlf-to-crlf", "--transfer lf-to-crlf", "--transfer=cr-to-crlf"],
    ),
  ]
  (option, uses) = spellings[each(0..spellings.size)]
  (earlier, later) = (uses[each(0..uses.size)], uses[each(0..uses.size)])
  other = if option == "--decisions" { "-t lf-to-crlf" } else { "" }
  with_tool(() => {
    write_file("first", "2 CRLF\n")
    write_file("second", "2 LF\n")
    before = names()
    answer = run_command("{earlier} layout doubtful out {other} {later}")
    expect answer.exit_code == 2 and answer.stdout == "" and names() == before
    expect answer.stderr.contains("{option} was given twice")
  })
}

test "a flag may be repeated, since that drops nothing" with scenarios {
  flag = each("--replace", "--no-limit")
  with_tool(() => {
    expect run_command("layout certain out -t lf-to-crlf {flag} {flag}").exit_code == 0
  })
}

// Decisions

const turns = "u8 turns\nrepeat turns \{\n  u8 n\n  bytes text n in 10, 13, 32..126\n}\n"

data Decided {
  layout: Str,
  damaged: Str,
  decided: Str,
  transfer: Str,
  spots: Str,
  changed: Int,
  repaired: Str,
}

test "decisions settle spots" with scenarios {
  case = each(
    Decided {
      layout: one_text,
      damaged: doubtful_file,
      decided: "2 CRLF\n",
      transfer: "lf-to-crlf",
      spots: "2 (0 certain, 2 settled, 0 in doubt)",
      changed: 1,
      repaired: "\u{6}a\r\nb\nc",
    },
    Decided {
      layout: turns,
      damaged: "\u{2}\r\nthe\r\nflood!\u{6}a\r\nb\r\nc!",
      decided: "text LF\n",
      transfer: "any-to-crlf",
      spots: "4 (1 certain, 3 settled, 0 in doubt)",
      changed: 4,
      repaired: "\u{2}\nthe\nflood!\u{6}a\nb\nc!",
    },
    Decided {
      layout: "bytes text until 0\nbytes note until 0\n",
      damaged: "a\nb\nc\0d\ne\0",
      decided: "text CRLF\nnote LF\n",
      transfer: "crlf-to-lf",
      spots: "3 (0 certain, 3 settled, 0 in doubt)",
      changed: 2,
      repaired: "a\r\nb\r\nc\0d\ne\0",
    },
    Decided {
      layout: "bytes text until 10\n",
      damaged: "a\nb\n",
      decided: "text CR\n3 LF",
      transfer: "cr-to-lf",
      spots: "2 (2 certain, 0 settled, 0 in doubt)",
      changed: 1,
      repaired: "a\rb\n",
    },
  )
  with_tool(() => {
    stdout = summary(case.transfer, case.spots, case.changed)
    expect run_decided(case.layout, case.damaged, case.decided, "-t {case.transfer}")
      == CommandResult { stdout }
    expect read_file("out") == case.repaired
  })
}

test "confirming a guess changes no other, and the rest are still listed" with scenarios {
  stdout = """
    transfer: lf-to-crlf
    suspect spots: 5 (1 certain, 2 settled, 2 in doubt)
    spots changed: 3

    damaged at  repaired at  wrote  could be  field          after
            16           14  LF     CRLF      text (line 4)  ..a.b..c.d.e.f
            19           16  CRLF   LF        text (line 4)  ..a.b..c.d.e.f.g

    """
  damaged = "\u{3}\u{6}a\r\nb\r\nc\u{3}d\r\ne\u{6}f\r\ng\r\nh"
  decided = "# From the typescript\r6\tCRLF  # page 1\r\r11 LF\r\n6 CRLF"
  with_tool(() => {
    expect run_decided(turns, damaged, decided, "-t lf-to-crlf")
      == CommandResult { exit_code: 1, stdout }
    expect run_command("layout damaged plain -t lf-to-crlf").exit_code == 1
    expect read_file("out") == read_file("plain")
  })
}

test "a transfer that has no agreeing original is dropped" with scenarios {
  stdout = summary("any-to-crlf", "2 (0 certain, 2 settled, 0 in doubt)", changed: 2)
  with_tool(() => {
    expect run_decided(one_text, "\u{5}a\r\nb\r\nc", "2 CR\n5 LF\n", "") == CommandResult { stdout }
    expect read_file("out") == "\u{5}a\rb\nc"
  })
}

test "a clash or a mistake in the decisions names its line" with scenarios {
  (layout, damaged, decided, exit_code, line) = each(
    (one_text, doubtful_file, "2 LF\n# From the tape\n5 LF\n2 CRLF\n", 3, 3),
    ("bytes text 2\nu8 mark\n", "a\r\n", "text CRLF\n", 3, 1),
    (one_text, doubtful_file, "2 CR\n3 LF\n", 2, 2),
    (one_text, doubtful_file, "2 CR\n\nn LF\n", 2, 3),
    (one_text, doubtful_file, "2 CR\r\n5\r\n", 2, 2),
  )
  with_tool(() => {
    answer = run_decided(layout, damaged, decided, "-t lf-to-crlf")
    expect answer.exit_code == exit_code and answer.stdout == "" and read_file("out") is none
    expect answer.stderr.starts_with("unmangle: line {line} of the decisions: ")
    expect not answer.stderr.contains("fits")
  })
}

test "decisions change no refusal" with scenarios {
  (layout, damaged, option) = each(
    (one_text, "\ta\r\nb", "-t lf-to-crlf"),
    ("bytes text until eof", "ab\r\n", ""),
    ("u64le n\nat n * n * n\nbytes text 0", "zzzzzzzz", ""),
  )
  decided = each("", "2 LF\ntext LF", "2 LF\n2 CR", "malformed")
  with_tool(() => {
    answer = run_decided(layout, damaged, decided, option)
    expect answer.exit_code > 1 and answer == run_command("layout damaged out {option}")
    expect read_file("out") is none
  })
}

test "the decisions have to be there, and are never replaced" with scenarios {
  with_tool(() => {
    expect run_command("layout certain out --decisions gone")
      == CommandResult { exit_code: 2, stderr: "unmangle: gone: no such file or folder\n" }

    write_file("decisions", "2 LF")
    expect run_command("layout certain decisions -t lf-to-crlf --decisions decisions").exit_code
      == 2
    expect read_file("decisions") == "2 LF" and read_file("out") is none
  })
}
