// Tests main_saves.stet, by running the real main on a simulated machine. Real pipes, and the names
// of a real save's drafts, are tested by test/run.sh and test/spared_inputs.py.
import file_details
import io
import server/scenarios {
  CommandResult, check_all_or_nothing, check_concurrent, main_host, read_file, run_command,
  write_file,
}
import sim
import ./main {
  certain_answer, certain_file, certain_repair, doubtful_answer, doubtful_file, names, one_text,
  run_decided, run_on, summary, with_tool,
}

const earlier_repair = "an earlier repair, longer than the new one\n"

fn mode_of(path: Path) -> Int? {
  main_host().run_function(() => file_details.metadata(path, follow: false)?.mode)
}

// Unlike `read_file`, this follows links.
fn text_at(path: Path) -> Text { main_host().run_function(() => io.read_text(path)) }

// Replacing an earlier repair

test "without --replace, no file is replaced" with scenarios {
  name = each("certain", "./certain", "doubtful", "layout")
  with_tool(() => {
    before = read_file(name)
    answer = run_command("layout certain {name} -t lf-to-crlf")
    expect answer.exit_code == 2 and answer.stderr.contains("exists") and answer.stdout == ""
    expect answer.stderr.contains("--replace")
    expect read_file(name) == before and read_file("certain") == certain_file
  })
}

test "each round replaces the repair of the one before" with scenarios {
  settled = summary("lf-to-crlf", "2 (0 certain, 2 settled, 0 in doubt)", changed: 1)
  with_tool(() => {
    expect run_command("layout doubtful out -t lf-to-crlf --replace") == doubtful_answer()
    expect read_file("out") == "\u{6}a\nb\r\nc"

    expect run_decided(one_text, doubtful_file, "2 CRLF\n", "-t lf-to-crlf --replace")
      == CommandResult { stdout: settled }
    expect read_file("out") == "\u{6}a\r\nb\nc"

    clash = run_decided(one_text, doubtful_file, "2 LF\n5 LF\n", "-t lf-to-crlf --replace")
    expect clash.exit_code == 3 and clash.stdout == ""
    expect clash.stderr.contains("line 2 of the decisions")
    expect read_file("out") == "\u{6}a\r\nb\nc"

    expect run_decided(one_text, doubtful_file, "2 LF\n", "-t lf-to-crlf") == CommandResult {
      exit_code: 2,
      stderr: "unmangle: out: it already exists. To replace it, add --replace\n",
    }

    expect read_file("out") == "\u{6}a\r\nb\nc"
  })
}

test "nothing is left of a longer earlier repair" with scenarios {
  with_tool(() => {
    write_file("out", earlier_repair)
    write_file("exact", `magic 3 "a" 10 "b"`)
    expect run_command("--replace layout certain out -t lf-to-crlf") == certain_answer()
    expect read_file("out") == certain_repair
    expect run_command("exact out again -t cr-to-lf")
      == CommandResult { stdout: summary("cr-to-lf", "1 (1 certain, 0 in doubt)", changed: 0) }
  })
}

test "a run that saves no repair leaves the earlier one" with scenarios {
  (layout, damaged, option, exit_code, message) = each(
    (one_text, "\u{7}a\r\nb", "", 3, "no repair fits"),
    (one_text, doubtful_file, "--decisions clash", 3, "line 1 of the decisions"),
    (one_text, doubtful_file, "--decisions mistake", 2, "line 1 of the decisions"),
    ("bytes text n", doubtful_file, "", 2, "line 1 of the layout"),
    ("u64le n\nat n * n * n", "zzzzzzzz", "", 2, "128 bits"),
  )
  with_tool(() => {
    write_file("clash", "2 CR")
    write_file("mistake", "3 LF")
    write_file("out", earlier_repair)
    answer = run_on(layout, damaged, "-t lf-to-crlf --replace {option}")
    expect answer.exit_code == exit_code and answer.stdout == "" and answer.stderr.contains(message)
    expect read_file("out") == earlier_repair
  })
}

test "a link is replaced, and not the file that it leads to" with scenarios {
  name = each("hard", "soft", "dangling")
  with_tool(() => {
    write_file("kept", earlier_repair)
    main_host().run_function(() => {
      file_details.make_hard_link("kept", "hard")
      file_details.make_symlink("kept", "soft")
      file_details.make_symlink("gone", "dangling")
    })

    expect run_command("layout certain {name} -t lf-to-crlf --replace").exit_code == 0
    expect read_file(name) == certain_repair
    expect text_at("kept") == earlier_repair and read_file("gone") is none
  })
}

// What's never replaced

test "--replace spares the inputs, under any of their names" with scenarios {
  inputs: List<(Path, Text)> = [
    ("certain", "damaged file"),
    ("layout", "layout"),
    ("decisions", "decisions"),
  ]
  (input, role) = inputs[each(0..inputs.size)]
  name = each("{input}", "./{input}", "hard", "soft")
  with_tool(() => {
    write_file("decisions", "2 LF")
    main_host().run_function(() => {
      file_details.make_hard_link(input, "hard")
      file_details.make_symlink(input, "soft")
    })

    before = text_at(input)
    answer = run_command("layout certain {name} -t lf-to-crlf --decisions decisions --replace")
    expect answer.exit_code == 2 and answer.stdout == ""
    expect answer.stderr.ends_with("{role}, which is never replaced\n")
    expect text_at(input) == before and text_at("hard") == before and text_at("soft") == before
  })
}

test "a save spares an input that has the name of its draft" with scenarios {
  draft = ".r.af63ef4c86020cd5.saving~"
  with_tool(() => {
    write_file(draft, certain_file)
    expect run_command("layout {draft} r -t lf-to-crlf") == CommandResult {
      exit_code: 2,
      stderr: "unmangle: r: saving it would remove {draft}, which is the damaged file. "
        + "Choose another name\n",
    }

    expect read_file(draft) == certain_file and read_file("r") is none
  })
}

test "--replace spares anything that isn't a file" with scenarios {
  (name, message) =
    each(("r", "folder"), ("link", "folder"), ("pipe", "pipe"), ("/dev/null", "device"))
  with_tool(() => {
    write_file("r/note", "keep this\n")
    main_host().run_function(() => {
      file_details.make_symlink("r", "link")
      file_details.make_pipe("pipe", 0o644)
    })

    answer = run_command("layout certain {name} -t lf-to-crlf --replace")
    expect answer.exit_code == 2 and answer.stdout == "" and answer.stderr.contains(message)
    expect read_file("r/note") == "keep this\n" and text_at("link/note") == "keep this\n"
  })
}

test "a name such as /dev/stdout isn't written in place, or replaced" with scenarios {
  with_tool(() => {
    write_file("out", earlier_repair)
    main_host().run_function(() => file_details.make_symlink("/here/out", "/dev/output"))
    answer = run_command("layout certain /dev/output -t lf-to-crlf --replace")
    expect answer.exit_code == 2 and answer.stdout == ""
    expect read_file("out") == earlier_repair and text_at("/dev/output") == earlier_repair
  })
}

// Permissions

test "a repair is private unless the group and all others can read the original" with scenarios {
  (owner, group, others) = (each(4, 7), each(0..8), each(0..8))
  name = each("certain", "link")
  with_tool(() => {
    main_host().edit_disk(disk => { disk.default_umask = 0o002 })
    main_host().run_function(() => {
      file_details.chmod("certain", 64 * owner + 8 * group + others)
      file_details.make_symlink("certain", "link")
    })

    expect run_command("layout {name} out -t lf-to-crlf").exit_code == 0
    expect mode_of("out") == if group >= 4 and others >= 4 { 0o664 } else { 0o600 }
  })
}

test "a repair takes no permissions from the file that it replaces" with scenarios {
  (damaged_mode, repaired_mode) = each((0o600, 0o600), (0o640, 0o600), (0o644, 0o664))
  earlier_mode = each(0o000, 0o444, 0o600, 0o777)
  with_tool(() => {
    write_file("out", earlier_repair)
    main_host().edit_disk(disk => { disk.default_umask = 0o002 })
    main_host().run_function(() => {
      file_details.chmod("certain", damaged_mode)
      file_details.chmod("out", earlier_mode)
    })

    expect run_command("layout certain out -t lf-to-crlf --replace").exit_code == 0
    expect mode_of("out") == repaired_mode and read_file("out") == certain_repair
  })
}

const last_pause = 40

test "a private repair is never readable as it replaces a public one" with scenarios {
  operation = each(1..=last_pause)
  with_tool(() => {
    others = names()
    write_file("out", earlier_repair)
    main_host().run_function(() => file_details.chmod("certain", 0o600))
    (answer, paused) = sim.pause_at_file_operation(
      operation,
      1m,
      () => run_command("layout certain out -t lf-to-crlf --replace"),
      _ => for name in names() {
        is_earlier = name == "out" and read_file(name) == earlier_repair
        expect others.has(name) or is_earlier or mode_of("./{name}") == 0o600
      },
    )

    expect answer.exit_code == 0
    if operation == last_pause { expect paused is none }  // So no operation was left out.
  })
}

// Failures, and runs at the same time

test "whatever fails, the repaired file is whole or absent" with scenarios {
  with_tool(() => check_all_or_nothing("layout certain out -t lf-to-crlf"))
}

test "whatever fails, there's the whole earlier file or the whole repair" with scenarios {
  mode = each(0o644, 0o600)
  with_tool(() => {
    write_file("out", earlier_repair)
    main_host().run_function(() => file_details.chmod("certain", mode))
    check_all_or_nothing("layout certain out -t lf-to-crlf --replace")
  })
}

test "a full disk leaves the earlier file, and nothing beside it" with scenarios {
  room = each(0, 3)
  with_tool(() => {
    write_file("out", earlier_repair)
    before = names()
    main_host().edit_disk(disk => { disk.free_bytes = room })
    answer = run_command("layout certain out -t lf-to-crlf --replace")
    expect answer.exit_code == 2 and answer.stdout == ""
    expect answer.stderr.ends_with("unmangle: out: the disk is full\n")
    expect read_file("out") == earlier_repair and names() == before
  })
}

test "of two runs with the same output, one wins" with scenarios {
  with_tool(
    () => check_concurrent("layout certain out -t lf-to-crlf", "layout doubtful out -t lf-to-crlf")
  )
}

test "two runs with the same output take effect in turn" with scenarios {
  (has_earlier, option) = (each(false, true), each("", "--replace"))
  with_tool(() => {
    if has_earlier { write_file("out", earlier_repair) }
    check_concurrent(
      "layout certain out -t lf-to-crlf {option}",
      "layout doubtful out -t lf-to-crlf --replace",
    )
  })
}
