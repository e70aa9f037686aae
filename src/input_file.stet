// Rule 8: a report is about one version of each file. Parts from before and after a change would
// make up a track or an upload that nobody wrote.
import file_details
import io
import system
import unix { FileInfo, Metadata }
import ./words { BadInput }

// What the system says about an open file at one moment. `path` is none once it has no name.
type State { metadata: Metadata, path: Text?, has_writer: Bool }

// `place` is where the system can be asked about the file's writers, if anywhere.
pub type InputFile { file: io.File, place: Path?, state: State }

// This is false if the system can't say.
fn has_writer(metadata: Metadata, place: Path?) -> Bool {
  path = place else return false
  {
    // The answer is about a name, which another file may have taken.
    io.is_open_for_writing(path) == true
      and io.stat_no_follow(path) is some(there)
      and (there.device, there.inode) == (metadata.device, metadata.inode)
  } catch _ {
    false
  }
}

fn current_path(file: io.File) -> Text? {
  :ok(path) = FileInfo.real_path_of(file.handle) else return none
  path
}

fn State.of(file: io.File, place: Path?) -> State {
  loop {
    path = current_path(file)
    metadata = file_details.metadata_of(file)
    if current_path(file) != path { continue }  // It has just been renamed.

    // This comes after the times, so a writer that's too late to be seen here will change those.
    return State { metadata, path, has_writer: has_writer(metadata, place) }
  }
}

// The usual things, other than a write, that set a file's `changed` time.
fn State.details(self) -> (Text?, Int, Int, Int, Int) {
  (@path, @metadata.links, @metadata.mode, @metadata.user, @metadata.group)
}

fn InputFile.new(take file: io.File, take place: Path?) -> InputFile {
  state = State.of(file, place)
  if state.has_writer {
    fail BadInput { line: none, message: "a program has it open for writing" }
  }

  InputFile { file, place, state }
}

// The program's limits don't reach the file behind a descriptor, as in /dev/stdin or /dev/fd/3.
fn names_descriptor(path: Path) -> Bool {
  ["/dev/stdin", "/dev/fd/", "/proc/"].any(start => path.display().starts_with(start))
}

// Refuses a file that's open for writing.
pub fn InputFile.open(path: Path) -> InputFile {
  file = io.open(path)

  // The system doesn't follow a link to say whether a file has a writer.
  is_named = file.stat().kind is :file and not names_descriptor(path)
  place = if is_named { current_path(file).map(real => system.any_path(real)) } else { none }
  InputFile(file, place)
}

// Returns none if standard input isn't a file.
pub fn InputFile.open_stdin() -> InputFile? {
  if take io.open_stdin() is some(file) { return InputFile(file, none) }

  // `open_stdin` takes some files for pipes. So does this, if the system can't say what it has.
  found = io.stat("/dev/stdin") catch _ { none }
  if found is some(stat) and stat.kind is :file {
    fail BadInput {
      line: none,
      message: "standard input is a file that's open for writing, or that has been partly read",
    }
  }

  none
}

// Fails if the file has been written to since the last look. Returns true if that can't be told.
fn InputFile.may_have_changed(edit self) -> Bool {
  // A pipe's times change with every write, but what has been read from it can't change.
  if @state.metadata.kind is not :file { return false }
  before = replace(edit @state, State.of(@file, @place))
  (then, now) = (before.metadata, @state.metadata)

  // A writer can put `modified` back, but not `changed`. A rename or a chmod sets that too, and so
  // could hide a write.
  is_touched = now.changed != then.changed
  if (now.size, now.modified) != (then.size, then.modified)
      or (is_touched and @state.details() == before.details()) {
    fail @file.error(:changed)
  }

  // On some disks, a write through a memory map changes neither time.
  is_touched or @state.has_writer != before.has_writer
}

// What's read can't be relied on until it's confirmed.
pub fn InputFile.read<T: Owned>(edit self, read: fn(io.File) -> T fails BadInput | io.Error) -> T {
  read(@file) catch e {
    _ = @may_have_changed()  // A change can make a mistake that neither version has.
    fail e
  }
}

// Fails if the file has been written to since it was opened. Where the system can't tell,
// `reads_the_same` has to read it again.
pub fn InputFile.confirm(edit self, reads_the_same: fn(io.File) -> Bool fails BadInput | io.Error) {
  while @may_have_changed() {
    if not @read(reads_the_same) { fail @file.error(:changed) }
  }
}
