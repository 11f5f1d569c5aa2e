// unmangle LAYOUT DAMAGED REPAIRED
part main_saves

import cli
import file_changes { SaveOptions }
import file_details
import io
import system { Stat }
import unix { Metadata }
import ./agreements
import ./budgets { Budget }
import ./decisions { BadDecision }
import ./drafts
import ./layouts { Layout }
import ./meanings
import ./parser
import ./repairs { Repair }
import ./report
import ./rulings { Clash }
import ./schedules { CutShort }
import ./search { OverflowAt }
import ./transfers { Transfer }
import ./verdicts { Unsettled, Verdict }

// Repairs a binary file whose line endings were changed by a text transfer, and lists the places
// that are still in doubt. Exits with 0 if there are none, 1 if there are some, 3 if it can't
// settle on a repair, 4 if it gives up, and 2 for any other trouble. It gives up after about a
// minute or 2 GB of searching, a limit that grows with files of over 30 MB.
//
// A file of decisions has one on each line. `139 CRLF` says that the spot that's damaged at 139 was
// CR LF, and `text LF` that the bytes fields named text had no other ending than LF.
data Options {
  layout: cli.File,     // the record layout
  damaged: cli.File,    // the damaged file, which is only read
  repaired: cli.File,   // the file to write, which has to be new unless there's --replace
  transfer: Transfer?,  // what the transfer did (default: try them all)
  // the endings (LF, CR or CRLF) that some spots or fields are known to have had
  decisions: cli.File?,
  replace: Bool,   // if REPAIRED exists, put the new repair in its place, and keep no backup
  no_limit: Bool,  // search to the end, however much time and memory that takes
}

Options is cli.Cli {
  layout as "LAYOUT",
  damaged as "DAMAGED",
  repaired as "REPAIRED",
  transfer as "-t --transfer",
  decisions as "--decisions FILE"
}

table Exit  | code: u8 {
  certain   | 0
  in_doubt  | 1
  trouble   | 2
  no_repair | 3
  gave_up   | 4
}

data LayoutFile { text: Text, layout: Layout }
data Damaged { bytes: List<u8>, details: Metadata }

data Stop { exit: Exit, message: Text }

fn main() -> u8 {
  claim never uses files except [files.read, save]

  // What's saved is a repair of the file that was named, for the transfer that was asked for.
  claim before save(_, repair, _) {
    any cli.read<Options>(_, _, _, _, _) returned options {
      (options.transfer is none or options.transfer == repair.fit.transfer)
        and any read_damaged(path) returned damaged {
          path == options.damaged.path() and repair.reproduces(damaged.bytes)
        }
    }
  }

  // A file that others may read is only made if they could all read the damaged one.
  claim before io.save_new(_, _, _) {
    any file_details.metadata_of(_) returned details { details.mode & 0o044 == 0o044 }
  }

  claim before file_changes.with_uncommitted_file_in(_, _, how, _) {
    how.mode == 0o600
      or any file_details.metadata_of(_) returned details { details.mode & 0o044 == 0o044 }
  }

  // A file is only replaced if the user asked for that, and it wasn't the one that was read.
  claim before save_over(path, _, _) {
    any cli.read<Options>(_, _, _, _, _) returned options {
      options.replace and path == options.repaired.path()
    }
  }

  claim before save_over(path, _, _) {
    any file_details.metadata_of(_) returned damaged { is_another_file(path, damaged) }
  }

  // Any save may remove a file that has its draft's name.
  claim before save_new(_, _, _) { check_drafts returned _ }
  claim before save_over(_, _, _) { check_drafts returned _ }

  claim read_damaged.calls.size <= 1 and file_details.metadata_of.calls.size <= 1

  // It fits the layout that was named.
  claim before save(_, repair, _) {
    any cli.read<Options>(_, _, _, _, _) returned options {
      any read_layout(path) returned file {
        path == options.layout.path() and meanings.fits(file.layout, repair.bytes)
      }
    }
  }

  // The report comes after that, and begins by naming the same transfer and counting its spots.
  claim save.calls.size <= 1
  claim before io.write_stdout(part) {
    any save(_, repair, _) returned _ { io.write_stdout called or report.sums_up(part, repair.fit) }
  }

  // Nobody is told that all is well while a spot is in doubt, or while nothing has been saved.
  claim if result == 0 {
    any save(_, repair, _) returned _ { not repair.fit.findings.has_doubts() }
  }

  claim if result == 1 {
    any save(_, repair, _) returned _ { repair.fit.findings.has_doubts() }
  }

  claim if result == 3 { save never called }

  // A search that was cut short leads to no file, no report, and no word that nothing fits.
  claim if result == 4 { save never called and io.write_stdout never called }
  claim (result == 4) == (verdicts.settle failed CutShort or rulings.decide failed CutShort)

  claim (result <= 1) == (run returned _)
  claim if result <= 1 {
    any save(_, repair, _) returned _ {
      io.write_stdout returned _
        and any report.write(_, _, _) returned rows { repair.lists_doubts(rows) }
    }
  }

  options = cli.read<Options>("unmangle", reject_repeats: true) catch e { return cli.report(e) }
  exit = run(options) catch e {
    stop = match e {
      Stop(reason) => reason
      Unsettled(reason) => Stop { exit: :no_repair, message: report.explain(reason) }
      BadDecision { line, message } => decision_stop(:trouble, line, message)
      Clash { line } =>
        decision_stop(:no_repair, line, "no original agrees with this decision and those above it")
      CutShort { transfer } => Stop { exit: :gave_up, message: report.explain_limit(transfer) }
      io.Error(error) => Stop { exit: :trouble, message: "{error.unquoted()}" }
      OverflowAt { line } => layout_trouble(line, "a result doesn't fit in 128 bits")
    }

    io.print_error("unmangle: {stop.message}")
    stop.exit
  }

  exit.code
}

fn run(options: Options) -> Exit {
  claim before save(_, repair, _) {
    any find_verdict(_, _, _, _) returned found { identical(found.repair, repair) }
  }

  LayoutFile { text, layout } = take read_layout(options.layout.path())
  Damaged { bytes, details } = take read_damaged(options.damaged.path())
  decided = if options.decisions is some(file) { io.read(file.path()) } else { none }
  verdict = find_verdict(options, layout, bytes, decided)
  save(options, verdict.repair, Inputs(options, details, text.bytes, decided))
  _ = report.write(verdict, layout, part => io.write_stdout(part))
  if verdict.repair.fit.has_doubts() { :in_doubt } else { :certain }
}

fn find_verdict(
  options: Options,
  layout: Layout,
  take damaged: List<u8>,
  decided: [u8]?,
) -> Verdict {
  proved require (decided is none) == (options.decisions is none)
  claim if succeeds {
    options.transfer is none or options.transfer == result.repair.fit.transfer
  }

  claim if succeeds { result.repair.reproduces(old damaged) }
  claim if succeeds { meanings.fits(layout, result.repair.bytes) }
  claim if succeeds { result.repair.fit.findings.allows_picks() }

  // A spot could seem certain if a transfer were never tried.
  claim before verdicts.settle(_, _, tried, _) {
    options.transfer is not none or every transfer: Transfer { tried.has(transfer) }
  }

  claim before verdicts.settle(_, file, _, limit) {
    limit == if options.no_limit { Budget.unlimited() } else { Budget.for_file(file.size) }
  }

  // The searches with decisions have just what the others have left of the limit.
  claim before rulings.decide(first, _, _) {
    any verdicts.settle(_, _, _, _) returned settled { identical(settled, first) }
  }

  // Certainty is judged by the readings that there are without the decisions.
  claim if succeeds {
    any verdicts.settle(_, _, _, _) returned settled {
      if options.decisions is none {
        identical(settled.repair, result.repair)
      } else {
        result.repair.fit.undecided == settled.repair.fit.findings.possible
          and any rulings.decide(_, _, _) returned ruled { identical(ruled.repair, result.repair) }
      }
    }
  }

  claim if succeeds and options.decisions is not none {
    any decisions.parse(_, _, _) returned made { agreements.agrees(result.repair, layout, made) }
  }

  candidates =
    Transfer.all.filter(transfer => options.transfer is none or options.transfer == transfer)
  budget = if options.no_limit { Budget.unlimited() } else { Budget.for_file(damaged.size) }
  verdict = verdicts.settle(layout, damaged, candidates, budget)
  text = decided else return verdict
  made = decisions.parse(text, layout, verdict.repair.fit.spots)
  rulings.decide(verdict, layout, made)
}

fn read_layout(path: Path) -> LayoutFile {
  text = io.read_text(path)
  layout = parser.parse(text) catch e { fail layout_trouble(e.line, e.message) }
  LayoutFile { text, layout }
}

fn layout_trouble(line: Int, message: Str) -> Stop {
  Stop { exit: :trouble, message: "line {line} of the layout: {message}" }
}

fn decision_stop(exit: Exit, line: Int, message: Str) -> Stop {
  Stop { exit, message: "line {line} of the decisions: {message}" }
}

// The mode comes from the open file, since a name may lead to another by the time it's looked up.
fn read_damaged(path: Path) -> Damaged {
  claim if succeeds {
    any io.File.read_all(file, _) returned bytes {
      file.name == path.display() and result.bytes == bytes
    }
  }

  claim if succeeds {
    any file_details.metadata_of<io.File>(file) returned _ { file.name == path.display() }
  }

  claim io.open.calls.size <= 1

  file = io.open(path)
  bytes = file.read_all()
  Damaged { bytes, details: file_details.metadata_of(file) }
}
