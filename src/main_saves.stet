// Saves the repair, and sees that none of the run's inputs is lost by that.
//
// This is a part, and not a module, since package.stet lets only main use files.
part of main

const group_and_others_read = 0o044

// What a save needs to know of the files that were read, in order to spare them.
data Inputs { layout: [u8], damaged: Metadata, decisions: [u8] }

fn save(options: Options, repair: Repair, inputs: Inputs) {
  claim never uses files except [files.read, file_details.with_parent, save_new, save_over]
  claim before save_new(_, saved, _) { identical(saved, repair) }
  claim before save_over(_, saved, _) { identical(saved, repair) }
  claim if succeeds { save_new returned _ or save_over returned _ }

  // If the name is free, --replace makes no difference.
  claim before save_over(_, _, _) { save_new failed io.Error { reason: :exists, .. } }

  path = options.repaired.path()
  if file_details.metadata(path, follow: false) is not none { check_replaceable(options, inputs) }
  check_drafts(options, inputs)

  is_private = inputs.damaged.mode & group_and_others_read != group_and_others_read
  save_new(path, repair, is_private) catch io.Error { reason: :exists, .. } {
    check_replaceable(options, inputs)  // It may only just have appeared.
    save_over(path, repair, is_private)
  }
}

fn output_trouble(path: Path, message: Str) -> Stop {
  Stop { exit: :trouble, message: "{path.display()}: {message}" }
}

// Whether `path` was seen to lead to nothing, or to some other file than `damaged`. That can't be
// seen if its bytes came through a pipe or a device.
spec fn is_another_file(path: Path, damaged: Metadata) -> Bool {
  damaged.kind is :file and any io.stat(seen) returned found {
    seen == path
      and if found is some(file) { (file.device, file.inode) != (damaged.device, damaged.inode) }
  }
}

const may_be_piped = "DAMAGED may be a pipe, whose bytes could have come from there"

// Fails without --replace, or if REPAIRED may lead to an input, or leads to anything but a file.
fn check_replaceable(options: Options, inputs: Inputs) {
  claim if fails Stop(stop) { stop.exit is :trouble }

  path = options.repaired.path()
  if not options.replace {
    fail output_trouble(path, "it already exists. To replace it, add --replace")
  }

  if inputs.damaged.kind is not :file {
    fail output_trouble(path, "it already exists, and {may_be_piped}. Choose a new name")
  }

  earlier = io.stat(path) else return
  if earlier.kind is :folder { fail io.error(path, :is_folder) }
  if earlier.kind is not :file { fail io.error(path, :not_file) }
  if which_input(options, inputs, earlier, () => io.read(path)) is some(input) {
    fail output_trouble(path, "it's {input}, which is never replaced")
  }
}

// Fails if a save of REPAIRED could remove one of the run's inputs.
fn check_drafts(options: Options, inputs: Inputs) {
  claim if fails Stop(stop) { stop.exit is :trouble }

  path = options.repaired.path()
  file_details.with_parent(path, (folder, name) => {
    var number = 1
    loop {
      draft = drafts.name_of(name, number)
      found = folder.stat(draft) else return
      removal = "saving it would remove {draft}"
      if inputs.damaged.kind is not :file {
        fail output_trouble(path, "{removal}, and {may_be_piped}. Choose another name")
      }

      if which_input(options, inputs, found, () => folder.read(draft)) is some(input) {
        fail output_trouble(path, "{removal}, which is {input}. Choose another name")
      }

      number += 1
    }
  })
}

fn which_input(
  options: Options,
  inputs: Inputs,
  file: Stat,
  contents: fn() -> List<u8> fails io.Error,
) -> Text? {
  // The file that was read may have been given another name during the search.
  was_read = file.device == inputs.damaged.device and file.inode == inputs.damaged.inode
  if was_read or (io.stat(options.damaged.path()) is some(named) and named.is_same_file(file)) {
    return "the damaged file"
  }

  if is_source(file, contents, options.layout.path(), inputs.layout) { return "the layout" }
  decided = try options.decisions
  if is_source(file, contents, decided.path(), inputs.decisions) { return "the file of decisions" }
  none
}

// Whether a file is where `text` came from, when `path` was read. If that's a pipe, there's only
// the text to go by.
fn is_source(
  file: Stat,
  contents: fn() -> List<u8> fails io.Error,
  path: Path,
  text: [u8],
) -> Bool {
  if io.stat(path) is some(named) and named.kind is :file { return named.is_same_file(file) }
  not text.is_empty() and file.size == text.size and contents() == text
}

// Writes a new file, and renames it to `path`. An `io.save` would follow a link, keep the earlier
// file's permissions, and write in place to a name such as /dev/stdout.
fn save_over(path: Path, repair: Repair, is_private: Bool) {
  claim never uses files except [
    file_details.with_parent,
    file_changes.with_uncommitted_file_in,
    system.OpenFile.write_at,
    file_changes.PendingFile.commit,
  ]

  claim before file_details.with_parent(named, _) { named == path }

  // The new file inherits none of the earlier one's permissions.
  claim before file_changes.with_uncommitted_file_in(_, _, how, _) { how.overwrite is :anything }

  // The name only changes once the whole repair has been written.
  claim before system.OpenFile.write_at(_, at, written) { at == 0 and written == repair.bytes }
  claim before file_changes.PendingFile.commit(_) { system.OpenFile.write_at returned _ }
  claim if succeeds { file_changes.PendingFile.commit returned _ }

  how = SaveOptions { mode: if is_private { 0o600 } else { 0o666 }, overwrite: :anything }
  file_details.with_parent(path, (folder, name) => {
    file_changes.with_uncommitted_file_in(folder, name, how, pending => {
      pending.file.write_at(0, repair.bytes)
      pending.commit()
    })
  })
}

fn save_new(path: Path, repair: Repair, is_private: Bool) {
  claim before io.save_new(_, written, _) { written == repair.bytes }
  claim before io.save_new_private(_, written, _) { written == repair.bytes }

  // Neither can replace a file.
  claim never uses files except [io.save_new, io.save_new_private]

  if is_private { io.save_new_private(path, repair.bytes) } else { io.save_new(path, repair.bytes) }
}
