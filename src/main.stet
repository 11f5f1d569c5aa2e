// unmangle LAYOUT DAMAGED REPAIRED
import cli
import file_changes { SaveOptions }
import file_details
import io
import system { Stat }
import unix { Metadata }
import ./agreements
import ./budgets { Budget }
import ./decisions { BadDecision }
import ./drafts
import ./layouts { Layout }
import ./meanings
import ./parser
import ./repairs { Repair }
import ./report
import ./rulings { Clash }
import ./schedules { CutShort }
import ./search { OverflowAt }
import ./transfers { Transfer }
import ./verdicts { Unsettled, Verdict }

// Repairs a binary file whose line endings were changed by a text transfer, and lists the places
// that are still in doubt. Exits with 0 if there are none, 1 if there are some, 3 if it can't
// settle on a repair, 4 if it gives up, and 2 for any other trouble. It gives up after about a
// minute or 2 GB of searching, a limit that grows with files of over 30 MB.
//
// A file of decisions has one on each line. `139 CRLF` says that the spot that's damaged at 139 was
// CR LF, and `text LF` that the bytes fields named text had no other ending than LF.
data Options {
  layout: cli.File,     // the record layout
  damaged: cli.File,    // the damaged file, which is only read
  repaired: cli.File,   // the file to write, which has to be new unless there's --replace
  transfer: Transfer?,  // what the transfer did (default: try them all)
  // the endings (LF, CR or CRLF) that some spots or fields are known to have had
  decisions: cli.File?,
  replace: Bool,   // if REPAIRED exists, put the new repair in its place, and keep no backup
  no_limit: Bool,  // search to the end, however much time and memory that takes
}

Options is cli.Cli {
  layout as "LAYOUT",
  damaged as "DAMAGED",
  repaired as "REPAIRED",
  transfer as "-t --transfer",
  decisions as "--decisions FILE"
}

table Exit  | code: u8 {
  certain   | 0
  in_doubt  | 1
  trouble   | 2
  no_repair | 3
  gave_up   | 4
}

const group_and_others_read = 0o044

data LayoutFile { text: Text, layout: Layout }
data Damaged { bytes: List<u8>, details: Metadata }

// What a save needs to know of the files that were read, in order to spare them.
data Inputs { layout: [u8], damaged: Metadata, decisions: [u8] }

data Stop { exit: Exit, message: Text }

fn main() -> u8 {
  claim never uses files except [files.read, save]

  // What's saved is a repair of the file that was named, for the transfer that was asked for.
  claim before save(_, repair, _) {
    any cli.read<Options>(_, _, _, _, _) returned options {
      (options.transfer is none or options.transfer == repair.fit.transfer)
        and any read_damaged(path) returned damaged {
          path == options.damaged.path() and repair.reproduces(damaged.bytes)
        }
    }
  }

  // A file that others may read is only made if they could all read the damaged one.
  claim before io.save_new(_, _, _) {
    any file_details.metadata_of(_) returned details { details.mode & 0o044 == 0o044 }
  }

  claim before file_changes.with_uncommitted_file_in(_, _, how, _) {
    how.mode == 0o600
      or any file_details.metadata_of(_) returned details { details.mode & 0o044 == 0o044 }
  }

  // A file is only replaced if the user asked for that, and it wasn't the one that was read.
  claim before save_over(path, _, _) {
    any cli.read<Options>(_, _, _, _, _) returned options {
      options.replace and path == options.repaired.path()
    }
  }

  claim before save_over(path, _, _) {
    any file_details.metadata_of(_) returned damaged { is_another_file(path, damaged) }
  }

  // Any save may remove a file that has its draft's name.
  claim before save_new(_, _, _) { check_drafts returned _ }
  claim before save_over(_, _, _) { check_drafts returned _ }

  claim read_damaged.calls.size <= 1 and file_details.metadata_of.calls.size <= 1

  // It fits the layout that was named.
  claim before save(_, repair, _) {
    any cli.read<Options>(_, _, _, _, _) returned options {
      any read_layout(path) returned file {
        path == options.layout.path() and meanings.fits(file.layout, repair.bytes)
      }
    }
  }

  // The report comes after that, and begins by naming the same transfer and counting its spots.
  claim save.calls.size <= 1
  claim before io.write_stdout(part) {
    any save(_, repair, _) returned _ { io.write_stdout called or report.sums_up(part, repair.fit) }
  }

  // Nobody is told that all is well while a spot is in doubt, or while nothing has been saved.
  claim if result == 0 {
    any save(_, repair, _) returned _ { not repair.fit.findings.has_doubts() }
  }

  claim if result == 1 {
    any save(_, repair, _) returned _ { repair.fit.findings.has_doubts() }
  }

  claim if result == 3 { save never called }

  // A search that was cut short leads to no file, no report, and no word that nothing fits.
  claim if result == 4 { save never called and io.write_stdout never called }
  claim (result == 4) == (verdicts.settle failed CutShort or rulings.decide failed CutShort)

  claim (result <= 1) == (run returned _)
  claim if result <= 1 {
    any save(_, repair, _) returned _ {
      io.write_stdout returned _
        and any report.write(_, _, _) returned rows { repair.lists_doubts(rows) }
    }
  }

  options = cli.read<Options>("unmangle", reject_repeats: true) catch e { return cli.report(e) }
  exit = run(options) catch e {
    stop = match e {
      Stop(reason) => reason
      Unsettled(reason) => Stop { exit: :no_repair, message: report.explain(reason) }
      BadDecision { line, message } => decision_stop(:trouble, line, message)
      Clash { line } =>
        decision_stop(:no_repair, line, "no original agrees with this decision and those above it")
      CutShort { transfer } => Stop { exit: :gave_up, message: report.explain_limit(transfer) }
      io.Error(error) => Stop { exit: :trouble, message: "{error.unquoted()}" }
      OverflowAt { line } => layout_trouble(line, "a result doesn't fit in 128 bits")
    }

    io.print_error("unmangle: {stop.message}")
    stop.exit
  }

  exit.code
}

fn run(options: Options) -> Exit {
  claim before save(_, repair, _) {
    any find_verdict(_, _, _, _) returned found { identical(found.repair, repair) }
  }

  LayoutFile { text, layout } = take read_layout(options.layout.path())
  Damaged { bytes, details } = take read_damaged(options.damaged.path())
  decided = if options.decisions is some(file) { io.read(file.path()) } else { none }
  verdict = find_verdict(options, layout, bytes, decided)
  inputs = Inputs { layout: text.bytes, damaged: details, decisions: decided else [] }
  save(options, verdict.repair, inputs)
  _ = report.write(verdict, layout, part => io.write_stdout(part))
  if verdict.repair.fit.has_doubts() { :in_doubt } else { :certain }
}

fn find_verdict(
  options: Options,
  layout: Layout,
  take damaged: List<u8>,
  decided: [u8]?,
) -> Verdict {
  proved require (decided is none) == (options.decisions is none)
  claim if succeeds {
    options.transfer is none or options.transfer == result.repair.fit.transfer
  }

  claim if succeeds { result.repair.reproduces(old damaged) }
  claim if succeeds { meanings.fits(layout, result.repair.bytes) }
  claim if succeeds { result.repair.fit.findings.allows_picks() }

  // A spot could seem certain if a transfer were never tried.
  claim before verdicts.settle(_, _, tried, _) {
    options.transfer is not none or every transfer: Transfer { tried.has(transfer) }
  }

  claim before verdicts.settle(_, file, _, limit) {
    limit == if options.no_limit { Budget.unlimited() } else { Budget.for_file(file.size) }
  }

  // The searches with decisions have just what the others have left of the limit.
  claim before rulings.decide(first, _, _) {
    any verdicts.settle(_, _, _, _) returned settled { identical(settled, first) }
  }

  // Certainty is judged by the readings that there are without the decisions.
  claim if succeeds {
    any verdicts.settle(_, _, _, _) returned settled {
      if options.decisions is none {
        identical(settled.repair, result.repair)
      } else {
        result.repair.fit.undecided == settled.repair.fit.findings.possible
          and any rulings.decide(_, _, _) returned ruled { identical(ruled.repair, result.repair) }
      }
    }
  }

  claim if succeeds and options.decisions is not none {
    any decisions.parse(_, _, _) returned made { agreements.agrees(result.repair, layout, made) }
  }

  candidates =
    Transfer.all.filter(transfer => options.transfer is none or options.transfer == transfer)
  budget = if options.no_limit { Budget.unlimited() } else { Budget.for_file(damaged.size) }
  verdict = verdicts.settle(layout, damaged, candidates, budget)
  text = decided else return verdict
  made = decisions.parse(text, layout, verdict.repair.fit.spots)
  rulings.decide(verdict, layout, made)
}

fn read_layout(path: Path) -> LayoutFile {
  text = io.read_text(path)
  layout = parser.parse(text) catch e { fail layout_trouble(e.line, e.message) }
  LayoutFile { text, layout }
}

fn layout_trouble(line: Int, message: Str) -> Stop {
  Stop { exit: :trouble, message: "line {line} of the layout: {message}" }
}

fn decision_stop(exit: Exit, line: Int, message: Str) -> Stop {
  Stop { exit, message: "line {line} of the decisions: {message}" }
}

// The mode comes from the open file, since a name may lead to another by the time it's looked up.
fn read_damaged(path: Path) -> Damaged {
  claim if succeeds {
    any io.File.read_all(file, _) returned bytes {
      file.name == path.display() and result.bytes == bytes
    }
  }

  claim if succeeds {
    any file_details.metadata_of<io.File>(file) returned _ { file.name == path.display() }
  }

  claim io.open.calls.size <= 1

  file = io.open(path)
  bytes = file.read_all()
  Damaged { bytes, details: file_details.metadata_of(file) }
}

fn save(options: Options, repair: Repair, inputs: Inputs) {
  claim never uses files except [files.read, file_details.with_parent, save_new, save_over]
  claim before save_new(_, saved, _) { identical(saved, repair) }
  claim before save_over(_, saved, _) { identical(saved, repair) }
  claim if succeeds { save_new returned _ or save_over returned _ }

  // If the name is free, --replace makes no difference.
  claim before save_over(_, _, _) { save_new failed io.Error { reason: :exists, .. } }

  path = options.repaired.path()
  if file_details.metadata(path, follow: false) is not none { check_replaceable(options, inputs) }
  check_drafts(options, inputs)

  is_private = inputs.damaged.mode & group_and_others_read != group_and_others_read
  save_new(path, repair, is_private) catch io.Error { reason: :exists, .. } {
    check_replaceable(options, inputs)  // It may only just have appeared.
    save_over(path, repair, is_private)
  }
}

fn output_trouble(path: Path, message: Str) -> Stop {
  Stop { exit: :trouble, message: "{path.display()}: {message}" }
}

// Whether `path` was seen to lead to nothing, or to some other file than `damaged`. That can't be
// seen if its bytes came through a pipe or a device.
spec fn is_another_file(path: Path, damaged: Metadata) -> Bool {
  damaged.kind is :file and any io.stat(seen) returned found {
    seen == path
      and if found is some(file) { (file.device, file.inode) != (damaged.device, damaged.inode) }
  }
}

const may_be_piped = "DAMAGED may be a pipe, whose bytes could have come from there"

// Fails without --replace, or if REPAIRED may lead to an input, or leads to anything but a file.
fn check_replaceable(options: Options, inputs: Inputs) {
  claim if fails Stop(stop) { stop.exit is :trouble }

  path = options.repaired.path()
  if not options.replace {
    fail output_trouble(path, "it already exists. To replace it, add --replace")
  }

  if inputs.damaged.kind is not :file {
    fail output_trouble(path, "it already exists, and {may_be_piped}. Choose a new name")
  }

  earlier = io.stat(path) else return
  if earlier.kind is :folder { fail io.error(path, :is_folder) }
  if earlier.kind is not :file { fail io.error(path, :not_file) }
  if which_input(options, inputs, earlier, () => io.read(path)) is some(input) {
    fail output_trouble(path, "it's {input}, which is never replaced")
  }
}

// Fails if a save of REPAIRED could remove one of the run's inputs.
fn check_drafts(options: Options, inputs: Inputs) {
  claim if fails Stop(stop) { stop.exit is :trouble }

  path = options.repaired.path()
  file_details.with_parent(path, (folder, name) => {
    var number = 1
    loop {
      draft = drafts.name_of(name, number)
      found = folder.stat(draft) else return
      removal = "saving it would remove {draft}"
      if inputs.damaged.kind is not :file {
        fail output_trouble(path, "{removal}, and {may_be_piped}. Choose another name")
      }

      if which_input(options, inputs, found, () => folder.read(draft)) is some(input) {
        fail output_trouble(path, "{removal}, which is {input}. Choose another name")
      }

      number += 1
    }
  })
}

fn which_input(
  options: Options,
  inputs: Inputs,
  file: Stat,
  contents: fn() -> List<u8> fails io.Error,
) -> Text? {
  // The file that was read may have been given another name during the search.
  was_read = file.device == inputs.damaged.device and file.inode == inputs.damaged.inode
  if was_read or (io.stat(options.damaged.path()) is some(named) and named.is_same_file(file)) {
    return "the damaged file"
  }

  if is_source(file, contents, options.layout.path(), inputs.layout) { return "the layout" }
  decided = try options.decisions
  if is_source(file, contents, decided.path(), inputs.decisions) { return "the file of decisions" }
  none
}

// Whether a file is where `text` came from, when `path` was read. If that's a pipe, there's only
// the text to go by.
fn is_source(
  file: Stat,
  contents: fn() -> List<u8> fails io.Error,
  path: Path,
  text: [u8],
) -> Bool {
  if io.stat(path) is some(named) and named.kind is :file { return named.is_same_file(file) }
  not text.is_empty() and file.size == text.size and contents() == text
}

// Writes a new file, and renames it to `path`. An `io.save` would follow a link, keep the earlier
// file's permissions, and write in place to a name such as /dev/stdout.
fn save_over(path: Path, repair: Repair, is_private: Bool) {
  claim never uses files except [
    file_details.with_parent,
    file_changes.with_uncommitted_file_in,
    system.OpenFile.write_at,
    file_changes.PendingFile.commit,
  ]

  claim before file_details.with_parent(named, _) { named == path }

  // The new file inherits none of the earlier one's permissions.
  claim before file_changes.with_uncommitted_file_in(_, _, how, _) { how.overwrite is :anything }

  // The name only changes once the whole repair has been written.
  claim before system.OpenFile.write_at(_, at, written) { at == 0 and written == repair.bytes }
  claim before file_changes.PendingFile.commit(_) { system.OpenFile.write_at returned _ }
  claim if succeeds { file_changes.PendingFile.commit returned _ }

  how = SaveOptions { mode: if is_private { 0o600 } else { 0o666 }, overwrite: :anything }
  file_details.with_parent(path, (folder, name) => {
    file_changes.with_uncommitted_file_in(folder, name, how, pending => {
      pending.file.write_at(0, repair.bytes)
      pending.commit()
    })
  })
}

fn save_new(path: Path, repair: Repair, is_private: Bool) {
  claim before io.save_new(_, written, _) { written == repair.bytes }
  claim before io.save_new_private(_, written, _) { written == repair.bytes }

  // Neither can replace a file.
  claim never uses files except [io.save_new, io.save_new_private]

  if is_private { io.save_new_private(path, repair.bytes) } else { io.save_new(path, repair.bytes) }
}
