// Saves the repair, and sees that none of the run's inputs is lost by that.
//
// This is a part, and not a module, since package.stet lets only main use files.
part of main

const group_and_others_read = 0o044

table Role  | description: Str {
  damaged   | "the damaged file"
  layout    | "the layout"
  decisions | "the file of decisions"
}

// A file that the run has read. The damaged one has no `text`, since the repair has taken over its
// memory.
data Input { role: Role, path: Path, text: [u8]? }

// What a save needs to know in order to spare them. `damaged` describes that file as it was opened.
data Inputs { damaged: Metadata, all: List<Input> }

// Why a file mustn't be replaced or removed.
type Risk = maybe_piped | input(Role)

const may_be_piped = "DAMAGED may be a pipe, whose bytes could have come from there"

fn Inputs.new(options: Options, damaged: Metadata, layout: [u8], decided: [u8]?) -> Inputs {
  var all: List<Input> = [
    Input { role: :damaged, path: options.damaged.path(), text: none },
    Input { role: :layout, path: options.layout.path(), text: layout },
  ]
  if options.decisions is some(file) {
    all.push(Input { role: :decisions, path: file.path(), text: decided })
  }

  Inputs { damaged, all }
}

fn save(options: Options, repair: Repair, inputs: Inputs) {
  claim never uses files except [files.read, file_details.with_parent, save_new, save_over]
  claim before save_new(_, saved, _) { identical(saved, repair) }
  claim before save_over(_, saved, _) { identical(saved, repair) }
  claim if succeeds { save_new returned _ or save_over returned _ }

  // If the name is free, --replace makes no difference.
  claim before save_over(_, _, _) { save_new failed io.Error { reason: :exists, .. } }

  path = options.repaired.path()
  if file_details.metadata(path, follow: false) is not none { check_replaceable(options, inputs) }
  check_drafts(options, inputs)

  is_private = inputs.damaged.mode & group_and_others_read != group_and_others_read
  save_new(path, repair, is_private) catch io.Error { reason: :exists, .. } {
    check_replaceable(options, inputs)  // It may only just have appeared.
    save_over(path, repair, is_private)
  }
}

fn output_trouble(path: Path, message: Str) -> Stop {
  Stop { exit: :trouble, message: "{path.display()}: {message}" }
}

// Whether `path` was seen to lead to nothing, or to some other file than `damaged`. That can't be
// seen if its bytes came through a pipe or a device.
spec fn is_another_file(path: Path, damaged: Metadata) -> Bool {
  damaged.kind is :file and any io.stat(seen) returned found {
    seen == path
      and if found is some(file) { (file.device, file.inode) != (damaged.device, damaged.inode) }
  }
}

// Fails without --replace, or if REPAIRED may lead to an input, or leads to anything but a file.
fn check_replaceable(options: Options, inputs: Inputs) {
  claim if fails Stop(stop) { stop.exit is :trouble }

  path = options.repaired.path()
  if not options.replace {
    fail output_trouble(path, "it already exists. To replace it, add --replace")
  }

  risk = inputs.risk_of(() => ordinary_file(path), () => io.read(path)) else return
  fail output_trouble(path, match risk {
    :maybe_piped => "it already exists, and {may_be_piped}. Choose a new name"
    :input(role) => "it's {role.description}, which is never replaced"
  })
}

// Returns none if the name leads to nothing, and fails if it leads to anything but a file.
fn ordinary_file(path: Path) -> Stat? {
  found = try io.stat(path)
  if found.kind is :folder { fail io.error(path, :is_folder) }
  if found.kind is not :file { fail io.error(path, :not_file) }
  found
}

// Fails if a save of REPAIRED could remove one of the run's inputs.
fn check_drafts(options: Options, inputs: Inputs) {
  claim if fails Stop(stop) { stop.exit is :trouble }

  path = options.repaired.path()
  file_details.with_parent(path, (folder, name) => {
    var number = 1
    loop {
      draft = drafts.name_of(name, number)
      found = folder.stat(draft) else return
      if inputs.risk_of(() => found, () => folder.read(draft)) is some(risk) {
        reason = match risk {
          :maybe_piped => "and {may_be_piped}"
          :input(role) => "which is {role.description}"
        }

        fail output_trouble(path, "saving it would remove {draft}, {reason}. Choose another name")
      }

      number += 1
    }
  })
}

// Says why a name that's in use has to be left alone, if it does. `look` returns the file that the
// name leads to, and `contents` reads it.
fn Inputs.risk_of(
  self,
  look: fn() -> Stat? fails io.Error,
  contents: fn() -> List<u8> fails io.Error,
) -> Risk? {
  if @damaged.kind is not :file { return :maybe_piped }
  file = try look()

  // The file that was read may have been given another name during the search.
  if file.device == @damaged.device and file.inode == @damaged.inode { return :input(:damaged) }

  for input in @all {
    if input.came_from(file, contents) { return :input(input.role) }
  }

  none
}

// An input is known by its name. If that's a pipe's, there's only the text to go by.
fn Input.came_from(self, file: Stat, contents: fn() -> List<u8> fails io.Error) -> Bool {
  named = io.stat(@path)
  if named?.kind is not some(:file) and @text is some(text) {
    return not text.is_empty() and file.size == text.size and contents() == text
  }

  named is some(source) and source.is_same_file(file)
}

// Writes a new file, and renames it to `path`. An `io.save` would follow a link, keep the earlier
// file's permissions, and write in place to a name such as /dev/stdout.
fn save_over(path: Path, repair: Repair, is_private: Bool) {
  claim never uses files except [
    file_details.with_parent,
    file_changes.with_uncommitted_file_in,
    system.OpenFile.write_at,
    file_changes.PendingFile.commit,
  ]

  claim before file_details.with_parent(named, _) { named == path }

  // The new file inherits none of the earlier one's permissions.
  claim before file_changes.with_uncommitted_file_in(_, _, how, _) { how.overwrite is :anything }

  // The name only changes once the whole repair has been written.
  claim before system.OpenFile.write_at(_, at, written) { at == 0 and written == repair.bytes }
  claim before file_changes.PendingFile.commit(_) { system.OpenFile.write_at returned _ }
  claim if succeeds { file_changes.PendingFile.commit returned _ }

  how = SaveOptions { mode: if is_private { 0o600 } else { 0o666 }, overwrite: :anything }
  file_details.with_parent(path, (folder, name) => {
    file_changes.with_uncommitted_file_in(folder, name, how, pending => {
      pending.file.write_at(0, repair.bytes)
      pending.commit()
    })
  })
}

fn save_new(path: Path, repair: Repair, is_private: Bool) {
  claim before io.save_new(_, written, _) { written == repair.bytes }
  claim before io.save_new_private(_, written, _) { written == repair.bytes }

  // Neither can replace a file.
  claim never uses files except [io.save_new, io.save_new_private]

  if is_private { io.save_new_private(path, repair.bytes) } else { io.save_new(path, repair.bytes) }
}
