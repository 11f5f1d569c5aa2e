// These tests run the real main on a simulated machine.
import server/scenarios {
  CommandResult, check_all_or_nothing, check_concurrent, main_host, read_file, read_file_bytes,
  run_command, write_file,
}
import file_details
import sim

// The files "layout", "certain" and "doubtful" have these three. After lf-to-crlf, the length
// settles the first text's ending. The second has one added CR, which could be either of its two.
const one_text = "u8 n\nbytes text n\n"
const certain_file = "\u{3}a\r\nb"
const doubtful_file = "\u{6}a\r\nb\r\nc"

const certain_repair = "\u{3}a\nb"
const earlier_repair = "an earlier repair, longer than the new one\n"
const turns = "u8 turns\nrepeat turns \{\n  u8 n\n  bytes text n in 10, 13, 32..126\n}\n"

fn with_tool(scene: fn()) {
  scenarios.run(
    main,
    autostart: false,
    files: [("layout", one_text), ("certain", certain_file), ("doubtful", doubtful_file)],
    scene,
  )
}

// Runs the command on another layout and file, and checks that it leaves them alone.
fn run_on(layout: Str, damaged: Str, options: Str) -> CommandResult {
  write_file("layout", layout)
  write_file("damaged", damaged)
  answer = run_command("layout damaged out {options}")
  expect read_file("layout") == layout and read_file("damaged") == damaged
  answer
}

// The same, with a file of decisions.
fn run_decided(layout: Str, damaged: Str, decided: Str, options: Str) -> CommandResult {
  write_file("decisions", decided)
  answer = run_on(layout, damaged, "--decisions decisions {options}")
  expect read_file("decisions") == decided
  answer
}

// Returns the report of a run that leaves no doubts.
fn summary(transfer: Str, spots: Str, changed: Int) -> Text {
  "transfer: {transfer}\nsuspect spots: {spots}\nspots changed: {changed}\n"
}

fn certain_answer() -> CommandResult {
  CommandResult { stdout: summary("lf-to-crlf", "1 (1 certain, 0 in doubt)", changed: 1) }
}

// `line` is the line of the layout that has the text.
fn doubtful_answer(line: Int = 2) -> CommandResult {
  stdout = """
    transfer: lf-to-crlf
    suspect spots: 2 (0 certain, 2 in doubt)
    spots changed: 1

    damaged at  repaired at  wrote  could be  field          after
             2            2  LF     CRLF      text (line {line})  .a
             5            4  CRLF   LF        text (line {line})  .a.b

    """
  CommandResult { exit_code: 1, stdout }
}

fn names() -> List<Text> { main_host().run_function(() => io.list_names(".")) }

test "a repair with no doubts exits with 0" with scenarios {
  with_tool(() => {
    expect run_command("layout certain out -t lf-to-crlf") == certain_answer()
    expect read_file("out") == certain_repair
    expect read_file("certain") == certain_file
  })
}

test "places in doubt are listed, and the exit code is 1" with scenarios {
  stdout = """
    transfer: lf-to-crlf
    suspect spots: 3 (1 certain, 2 in doubt)
    spots changed: 2

    damaged at  repaired at  wrote  could be  field            after
            12           11  LF     CRLF      answer (line 4)  .Hello..Yes
            19           17  CRLF   LF        answer (line 4)  .Hello..Yes.maybe

    """
  layout = "u8 a\nbytes question a\nu8 b\nbytes answer b\n"
  with_tool(() => {
    expect run_on(layout, "\u{6}Hello\r\n\u{b}Yes\r\nmaybe\r\n", "-t lf-to-crlf")
      == CommandResult { exit_code: 1, stdout }
    expect read_file("out") == "\u{6}Hello\n\u{b}Yes\nmaybe\r\n"
  })
}

const example_layout: [u8] = embed "../example/interview.layout"
const example_damaged: [u8] = embed "../example/damaged.oht"
const example_decisions: [u8] = embed "../example/typescript.decisions"

test "the example in README.md" with scenarios {
  with_tool(() => {
    write_file("layout", example_layout)
    write_file("damaged", example_damaged)
    answer = run_command("layout damaged out --transfer lf-to-crlf")
    expect answer.exit_code == 1 and answer.stdout.contains("7 (5 certain, 2 in doubt)")

    write_file("decisions", example_decisions)
    decided = run_command("layout damaged decided --transfer lf-to-crlf --decisions decisions")
    expect decided.exit_code == 0 and decided.stdout.contains("(5 certain, 2 settled, 0 in doubt)")
  })
}

test "the transfer that's asked for is the one that's undone and reported" with scenarios {
  transfer = each(Transfer.all)
  damaged = transfer.apply("a\rb\nc\r\nd")
  with_tool(() => {
    write_file("layout", "bytes all 8")
    write_file("damaged", damaged)
    answer = run_command("layout damaged out -t {transfer.label()}")
    expect answer.stdout.starts_with("transfer: {transfer.label()}\nsuspect spots: ")
    expect read_file_bytes("out").map(repaired => transfer.apply(repaired)) == damaged
  })
}

test "with no --transfer, the layout decides that too" with scenarios {
  with_tool(() => {
    answer = run_on("u8 n\nbytes text n in 10, 32..126\nmagic 0", certain_file + "\0", "")
    expect answer.exit_code == 0 and read_file("out") == certain_repair + "\0"
    expect answer.stdout.starts_with(
      "transfer: lf-to-crlf\nalso fits: every-lf-to-crlf, any-to-crlf\n"
    )

    write_file("layout", "bytes all until eof")
    refusal = run_command("layout certain other")
    expect refusal.exit_code == 3 and refusal.stderr.contains("choose one with --transfer")
    expect read_file("other") is none
  })
}

test "without --replace, no file is replaced" with scenarios {
  name = each("certain", "./certain", "doubtful", "layout")
  with_tool(() => {
    before = read_file(name)
    answer = run_command("layout certain {name} -t lf-to-crlf")
    expect answer.exit_code == 2 and answer.stderr.contains("exists") and answer.stdout == ""
    expect answer.stderr.contains("--replace")
    expect read_file(name) == before and read_file("certain") == certain_file
  })
}

fn mode_of(path: Path) -> Int? {
  main_host().run_function(() => file_details.metadata(path, follow: false)?.mode)
}

test "a repair is private unless the group and all others can read the original" with scenarios {
  (owner, group, others) = (each(4, 7), each(0..8), each(0..8))
  name = each("certain", "link")
  with_tool(() => {
    main_host().edit_disk(disk => { disk.default_umask = 0o002 })
    main_host().run_function(() => {
      file_details.chmod("certain", 64 * owner + 8 * group + others)
      file_details.make_symlink("certain", "link")
    })

    expect run_command("layout {name} out -t lf-to-crlf").exit_code == 0
    expect mode_of("out") == if group >= 4 and others >= 4 { 0o664 } else { 0o600 }
  })
}

test "nothing is written if no repair fits" with scenarios {
  with_tool(() => {
    expect run_command("layout certain out -t cr-to-lf") == CommandResult {
      exit_code: 3,
      stderr: "unmangle: no repair fits the layout\n"
        + "  cr-to-lf: it would have replaced the CR at byte 2\n",
    }

    expect read_file("out") is none
  })
}

test "a misfit or an overflow says where it is" with scenarios {
  (layout, exit_code, message) = each(
    ("u8 a\nu8 b in 0", 3, "the furthest reading fails line 2 of the layout at byte 1\n"),
    ("u8 a", 3, "the layout ends at byte 1, but the file goes on\n"),
    ("u64le n\nat n * n * n", 2, "line 2 of the layout: a result doesn't fit in 128 bits\n"),
  )
  with_tool(() => {
    answer = run_on(layout, "\u{6}Hello\r\n\0", "-t lf-to-crlf")
    expect answer.exit_code == exit_code and answer.stderr.ends_with(message)
  })
}

test "a missing file or a bad layout exits with 2" with scenarios {
  with_tool(() => {
    expect run_command("layout gone out -t lf-to-crlf")
      == CommandResult { exit_code: 2, stderr: "unmangle: gone: no such file or folder\n" }

    expect run_on("u8 a\nbytes text b", certain_file, "-t lf-to-crlf") == CommandResult {
      exit_code: 2,
      stderr: "unmangle: line 2 of the layout: no number named b is known here\n",
    }
  })
}

test "--no-limit changes no answer" with scenarios {
  option = each("", " --no-limit")
  padded = "u8 turns\nrepeat turns \{\nu8 length\nbytes text length\n"
    + "bytes pad (4 - here % 4) % 4 in 0\n}\n"
  timed = "u8 turns\nrepeat turns \{\nfrom times \{\nu8 start\n}\nu8 length\n"
    + "bytes text length in 10, 13, 32..126\n}\ntable times turns\n"
  both = "2 (2 certain, 0 in doubt)"
  cases: List<(Text, Text, CommandResult)> = [
    (one_text, certain_file, certain_answer()),
    (one_text, doubtful_file, doubtful_answer()),
    (
      padded,
      "\u{2}\u{3}a\r\nb\0\0\0\u{4}c\r\nd\0\0\0",
      CommandResult { stdout: summary("lf-to-crlf", both, changed: 1) },
    ),
    (
      timed,
      "\u{2}\u{3}a\r\nb\u{2}cd\u{5}\r\n",
      CommandResult { stdout: summary("lf-to-crlf", both, changed: 2) },
    ),
  ]
  (layout, damaged, expected) = cases[each(0..cases.size)]
  with_tool(() => {
    expect run_on(layout, damaged, "-t lf-to-crlf{option}") == expected
  })
}

test "--no-limit changes no refusal" with scenarios {
  (layout, damaged, output, exit_code, message) = each(
    (one_text, certain_file, "earlier", 2, "exists"),
    (one_text, "\ta\r\nb", "out", 3, "no repair fits"),
    ("u64le n\nat n * n * n\n", "zzzzzzzz", "out", 2, "128 bits"),
  )
  with_tool(() => {
    write_file("layout", layout)
    write_file("damaged", damaged)
    write_file("earlier", certain_repair)
    answer = run_command("--no-limit layout damaged {output} -t lf-to-crlf")
    expect answer.exit_code == exit_code and answer.stdout == "" and answer.stderr.contains(message)
    expect read_file("out") is none and read_file("earlier") == certain_repair
  })
}

data Decided {
  layout: Str,
  damaged: Str,
  decided: Str,
  transfer: Str,
  spots: Str,
  changed: Int,
  repaired: Str,
}

test "decisions settle spots" with scenarios {
  case = each(
    Decided {
      layout: one_text,
      damaged: doubtful_file,
      decided: "2 CRLF\n",
      transfer: "lf-to-crlf",
      spots: "2 (0 certain, 2 settled, 0 in doubt)",
      changed: 1,
      repaired: "\u{6}a\r\nb\nc",
    },
    Decided {
      layout: turns,
      damaged: "\u{2}\r\nthe\r\nflood!\u{6}a\r\nb\r\nc!",
      decided: "text LF\n",
      transfer: "any-to-crlf",
      spots: "4 (1 certain, 3 settled, 0 in doubt)",
      changed: 4,
      repaired: "\u{2}\nthe\nflood!\u{6}a\nb\nc!",
    },
    Decided {
      layout: "bytes text until 0\nbytes note until 0\n",
      damaged: "a\nb\nc\0d\ne\0",
      decided: "text CRLF\nnote LF\n",
      transfer: "crlf-to-lf",
      spots: "3 (0 certain, 3 settled, 0 in doubt)",
      changed: 2,
      repaired: "a\r\nb\r\nc\0d\ne\0",
    },
    Decided {
      layout: "bytes text until 10\n",
      damaged: "a\nb\n",
      decided: "text CR\n3 LF",
      transfer: "cr-to-lf",
      spots: "2 (2 certain, 0 settled, 0 in doubt)",
      changed: 1,
      repaired: "a\rb\n",
    },
  )
  with_tool(() => {
    stdout = summary(case.transfer, case.spots, case.changed)
    expect run_decided(case.layout, case.damaged, case.decided, "-t {case.transfer}")
      == CommandResult { stdout }
    expect read_file("out") == case.repaired
  })
}

test "confirming a guess changes no other, and the rest are still listed" with scenarios {
  stdout = """
    transfer: lf-to-crlf
    suspect spots: 5 (1 certain, 2 settled, 2 in doubt)
    spots changed: 3

    damaged at  repaired at  wrote  could be  field          after
            16           14  LF     CRLF      text (line 4)  ..a.b..c.d.e.f
            19           16  CRLF   LF        text (line 4)  ..a.b..c.d.e.f.g

    """
  damaged = "\u{3}\u{6}a\r\nb\r\nc\u{3}d\r\ne\u{6}f\r\ng\r\nh"
  decided = "# From the typescript\r6\tCRLF  # page 1\r\r11 LF\r\n6 CRLF"
  with_tool(() => {
    expect run_decided(turns, damaged, decided, "-t lf-to-crlf")
      == CommandResult { exit_code: 1, stdout }
    expect run_command("layout damaged plain -t lf-to-crlf").exit_code == 1
    expect read_file("out") == read_file("plain")
  })
}

test "a transfer that has no agreeing original is dropped" with scenarios {
  stdout = summary("any-to-crlf", "2 (0 certain, 2 settled, 0 in doubt)", changed: 2)
  with_tool(() => {
    expect run_decided(one_text, "\u{5}a\r\nb\r\nc", "2 CR\n5 LF\n", "") == CommandResult { stdout }
    expect read_file("out") == "\u{5}a\rb\nc"
  })
}

test "a clash or a mistake in the decisions names its line" with scenarios {
  (layout, damaged, decided, exit_code, line) = each(
    (one_text, doubtful_file, "2 LF\n# From the tape\n5 LF\n2 CRLF\n", 3, 3),
    ("bytes text 2\nu8 mark\n", "a\r\n", "text CRLF\n", 3, 1),
    (one_text, doubtful_file, "2 CR\n3 LF\n", 2, 2),
    (one_text, doubtful_file, "2 CR\n\nn LF\n", 2, 3),
    (one_text, doubtful_file, "2 CR\r\n5\r\n", 2, 2),
  )
  with_tool(() => {
    answer = run_decided(layout, damaged, decided, "-t lf-to-crlf")
    expect answer.exit_code == exit_code and answer.stdout == "" and read_file("out") is none
    expect answer.stderr.starts_with("unmangle: line {line} of the decisions: ")
    expect not answer.stderr.contains("fits")
  })
}

test "decisions change no refusal" with scenarios {
  (layout, damaged, option) = each(
    (one_text, "\ta\r\nb", "-t lf-to-crlf"),
    ("bytes text until eof", "ab\r\n", ""),
    ("u64le n\nat n * n * n\nbytes text 0", "zzzzzzzz", ""),
  )
  decided = each("", "2 LF\ntext LF", "2 LF\n2 CR", "malformed")
  with_tool(() => {
    answer = run_decided(layout, damaged, decided, option)
    expect answer.exit_code > 1 and answer == run_command("layout damaged out {option}")
    expect read_file("out") is none
  })
}

test "the decisions have to be there, and are never replaced" with scenarios {
  with_tool(() => {
    expect run_command("layout certain out --decisions gone")
      == CommandResult { exit_code: 2, stderr: "unmangle: gone: no such file or folder\n" }

    write_file("decisions", "2 LF")
    expect run_command("layout certain decisions -t lf-to-crlf --decisions decisions").exit_code
      == 2
    expect read_file("decisions") == "2 LF" and read_file("out") is none
  })
}

test "whatever fails, the repaired file is whole or absent" with scenarios {
  with_tool(() => check_all_or_nothing("layout certain out -t lf-to-crlf"))
}

test "of two runs with the same output, one wins" with scenarios {
  with_tool(
    () => check_concurrent("layout certain out -t lf-to-crlf", "layout doubtful out -t lf-to-crlf")
  )
}

test "each round replaces the repair of the one before" with scenarios {
  settled = summary("lf-to-crlf", "2 (0 certain, 2 settled, 0 in doubt)", changed: 1)
  with_tool(() => {
    expect run_command("layout doubtful out -t lf-to-crlf --replace") == doubtful_answer()
    expect read_file("out") == "\u{6}a\nb\r\nc"

    expect run_decided(one_text, doubtful_file, "2 CRLF\n", "-t lf-to-crlf --replace")
      == CommandResult { stdout: settled }
    expect read_file("out") == "\u{6}a\r\nb\nc"

    clash = run_decided(one_text, doubtful_file, "2 LF\n5 LF\n", "-t lf-to-crlf --replace")
    expect clash.exit_code == 3 and clash.stdout == ""
    expect clash.stderr.contains("line 2 of the decisions")
    expect read_file("out") == "\u{6}a\r\nb\nc"

    expect run_decided(one_text, doubtful_file, "2 LF\n", "-t lf-to-crlf") == CommandResult {
      exit_code: 2,
      stderr: "unmangle: out: it already exists. To replace it, add --replace\n",
    }

    expect read_file("out") == "\u{6}a\r\nb\nc"
  })
}

test "nothing is left of a longer earlier repair" with scenarios {
  with_tool(() => {
    write_file("out", earlier_repair)
    write_file("exact", `magic 3 "a" 10 "b"`)
    expect run_command("--replace layout certain out -t lf-to-crlf") == certain_answer()
    expect read_file("out") == certain_repair
    expect run_command("exact out again -t cr-to-lf")
      == CommandResult { stdout: summary("cr-to-lf", "1 (1 certain, 0 in doubt)", changed: 0) }
  })
}

test "a run that saves no repair leaves the earlier one" with scenarios {
  (layout, damaged, option, exit_code, message) = each(
    (one_text, "\u{7}a\r\nb", "", 3, "no repair fits"),
    (one_text, doubtful_file, "--decisions clash", 3, "line 1 of the decisions"),
    (one_text, doubtful_file, "--decisions mistake", 2, "line 1 of the decisions"),
    ("bytes text n", doubtful_file, "", 2, "line 1 of the layout"),
    ("u64le n\nat n * n * n", "zzzzzzzz", "", 2, "128 bits"),
  )
  with_tool(() => {
    write_file("clash", "2 CR")
    write_file("mistake", "3 LF")
    write_file("out", earlier_repair)
    answer = run_on(layout, damaged, "-t lf-to-crlf --replace {option}")
    expect answer.exit_code == exit_code and answer.stdout == "" and answer.stderr.contains(message)
    expect read_file("out") == earlier_repair
  })
}

// Unlike `read_file`, this follows links.
fn text_at(path: Path) -> Text { main_host().run_function(() => io.read_text(path)) }

test "--replace spares the inputs, under any of their names" with scenarios {
  inputs: List<(Path, Text)> = [
    ("certain", "damaged file"),
    ("layout", "layout"),
    ("decisions", "decisions"),
  ]
  (input, role) = inputs[each(0..inputs.size)]
  name = each("{input}", "./{input}", "hard", "soft")
  with_tool(() => {
    write_file("decisions", "2 LF")
    main_host().run_function(() => {
      file_details.make_hard_link(input, "hard")
      file_details.make_symlink(input, "soft")
    })

    before = text_at(input)
    answer = run_command("layout certain {name} -t lf-to-crlf --decisions decisions --replace")
    expect answer.exit_code == 2 and answer.stdout == ""
    expect answer.stderr.ends_with("{role}, which is never replaced\n")
    expect text_at(input) == before and text_at("hard") == before and text_at("soft") == before
  })
}

test "--replace spares anything that isn't a file" with scenarios {
  (name, message) =
    each(("r", "folder"), ("link", "folder"), ("pipe", "pipe"), ("/dev/null", "device"))
  with_tool(() => {
    write_file("r/note", "keep this\n")
    main_host().run_function(() => {
      file_details.make_symlink("r", "link")
      file_details.make_pipe("pipe", 0o644)
    })

    answer = run_command("layout certain {name} -t lf-to-crlf --replace")
    expect answer.exit_code == 2 and answer.stdout == "" and answer.stderr.contains(message)
    expect read_file("r/note") == "keep this\n" and text_at("link/note") == "keep this\n"
  })
}

test "a link is replaced, and not the file that it leads to" with scenarios {
  name = each("hard", "soft", "dangling")
  with_tool(() => {
    write_file("kept", earlier_repair)
    main_host().run_function(() => {
      file_details.make_hard_link("kept", "hard")
      file_details.make_symlink("kept", "soft")
      file_details.make_symlink("gone", "dangling")
    })

    expect run_command("layout certain {name} -t lf-to-crlf --replace").exit_code == 0
    expect read_file(name) == certain_repair
    expect text_at("kept") == earlier_repair and read_file("gone") is none
  })
}

test "a repair takes no permissions from the file that it replaces" with scenarios {
  (damaged_mode, repaired_mode) = each((0o600, 0o600), (0o640, 0o600), (0o644, 0o664))
  earlier_mode = each(0o000, 0o444, 0o600, 0o777)
  with_tool(() => {
    write_file("out", earlier_repair)
    main_host().edit_disk(disk => { disk.default_umask = 0o002 })
    main_host().run_function(() => {
      file_details.chmod("certain", damaged_mode)
      file_details.chmod("out", earlier_mode)
    })

    expect run_command("layout certain out -t lf-to-crlf --replace").exit_code == 0
    expect mode_of("out") == repaired_mode and read_file("out") == certain_repair
  })
}

test "whatever fails, there's the whole earlier file or the whole repair" with scenarios {
  mode = each(0o644, 0o600)
  with_tool(() => {
    write_file("out", earlier_repair)
    main_host().run_function(() => file_details.chmod("certain", mode))
    check_all_or_nothing("layout certain out -t lf-to-crlf --replace")
  })
}

test "a full disk leaves the earlier file, and nothing beside it" with scenarios {
  room = each(0, 3)
  with_tool(() => {
    write_file("out", earlier_repair)
    before = names()
    main_host().edit_disk(disk => { disk.free_bytes = room })
    answer = run_command("layout certain out -t lf-to-crlf --replace")
    expect answer.exit_code == 2 and answer.stdout == ""
    expect answer.stderr.ends_with("unmangle: out: the disk is full\n")
    expect read_file("out") == earlier_repair and names() == before
  })
}

test "a name such as /dev/stdout isn't written in place, or replaced" with scenarios {
  with_tool(() => {
    write_file("out", earlier_repair)
    main_host().run_function(() => file_details.make_symlink("/here/out", "/dev/output"))
    answer = run_command("layout certain /dev/output -t lf-to-crlf --replace")
    expect answer.exit_code == 2 and answer.stdout == ""
    expect read_file("out") == earlier_repair and text_at("/dev/output") == earlier_repair
  })
}

test "two runs with the same output take effect in turn" with scenarios {
  (has_earlier, option) = (each(false, true), each("", "--replace"))
  with_tool(() => {
    if has_earlier { write_file("out", earlier_repair) }
    check_concurrent(
      "layout certain out -t lf-to-crlf {option}",
      "layout doubtful out -t lf-to-crlf --replace",
    )
  })
}

const last_pause = 40

test "a private repair is never readable as it replaces a public one" with scenarios {
  operation = each(1..=last_pause)
  with_tool(() => {
    others = names()
    write_file("out", earlier_repair)
    main_host().run_function(() => file_details.chmod("certain", 0o600))
    (answer, paused) = sim.pause_at_file_operation(
      operation,
      1m,
      () => run_command("layout certain out -t lf-to-crlf --replace"),
      _ => for name in names() {
        is_earlier = name == "out" and read_file(name) == earlier_repair
        expect others.has(name) or is_earlier or mode_of("./{name}") == 0o600
      },
    )

    expect answer.exit_code == 0
    if operation == last_pause { expect paused is none }  // So no operation was left out.
  })
}

test "a second --decisions or --transfer is refused, however it's spelled" with scenarios {
  spellings: List<(Text, List<Text>)> = [
    ("--decisions", ["--decisions first", "--decisions=first", "--decisions second"]),
    (
      "--transfer",
      ["-t lf-to-crlf", "-tlf-to-crlf", "--transfer lf-to-crlf", "--transfer=cr-to-crlf"],
    ),
  ]
  (option, uses) = spellings[each(0..spellings.size)]
  (earlier, later) = (uses[each(0..uses.size)], uses[each(0..uses.size)])
  other = if option == "--decisions" { "-t lf-to-crlf" } else { "" }
  with_tool(() => {
    write_file("first", "2 CRLF\n")
    write_file("second", "2 LF\n")
    before = names()
    answer = run_command("{earlier} layout doubtful out {other} {later}")
    expect answer.exit_code == 2 and answer.stdout == "" and names() == before
    expect answer.stderr.contains("{option} was given twice")
  })
}

test "a flag may be repeated, since that drops nothing" with scenarios {
  flag = each("--replace", "--no-limit")
  with_tool(() => {
    expect run_command("layout certain out -t lf-to-crlf {flag} {flag}").exit_code == 0
  })
}

test "a layout's lines may end in CR" with scenarios {
  with_tool(() => {
    checked = "u8 n\r\nbytes text n\n# Every text has seven bytes\rcheck n == 7\r"
    refusal = run_on(checked, doubtful_file, "-t lf-to-crlf")
    expect refusal.exit_code == 3 and refusal.stdout == "" and read_file("out") is none
    expect refusal.stderr.contains("line 4 of the layout")

    expect run_on("# An interview\ru8 n\rbytes text n\r", doubtful_file, "-t lf-to-crlf")
      == doubtful_answer(line: 3)

    write_file("layout", "u8 n\rbytes text n")
    expect run_command("layout certain other -t lf-to-crlf") == certain_answer()
  })
}
