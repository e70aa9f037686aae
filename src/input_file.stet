// Rule 8: a report is about one version of each file. Parts from before and after a change would
// make up a track or an upload that nobody wrote.
import file_details
import io
import system
import unix { FileInfo, Metadata }
import ./words { BadInput }

// Whether any program has a file open for writing. README.md lists when the system can't say.
type Writer = present | absent | unknown

// The usual things, other than a write, that set a file's `changed` time. `path` is none once the
// file has no name.
type Details { path: Text?, links: Int, mode: Int, user: Int, group: Int }

// What the system says about an open file at one moment.
type State { metadata: Metadata, details: Details, writer: Writer }

// What happened to a file's bytes between two states. If it's unclear, only reading them can tell.
type Change = unchanged | written | unclear

// `place` is where the system can be asked about the file's writers, if anywhere. `state` is from
// just before the latest reading.
type InputFile { file: io.File, place: Path?, state: State }

// What there is to read. Standard input counts as a file if it's redirected from one.
pub type Source = file(read io.File) | piped_stdin

pub fn Source.reader(self) -> io.Reader {
  match self {
    :file(file) => file.reader()
    :piped_stdin => io.stdin()
  }
}

fn ask_for_writer(metadata: Metadata, place: Path?) -> Writer {
  path = place else return :unknown
  {
    is_open = io.is_open_for_writing(path) else return :unknown

    // The answer is about a name, which the file may have lost.
    there = io.stat_no_follow(path) else return :unknown
    if (there.device, there.inode) != (metadata.device, metadata.inode) { return :unknown }
    if is_open { Writer.present } else { Writer.absent }
  } catch _ {
    :unknown
  }
}

fn current_path(file: io.File) -> Text? {
  :ok(path) = FileInfo.real_path_of(file.handle) else return none
  path
}

fn State.of(file: io.File, place: Path?) -> State {
  loop {
    path = current_path(file)
    metadata = file_details.metadata_of(file)
    if current_path(file) != path { continue }  // It has just been renamed.

    Metadata { links, mode, user, group, .. } = metadata
    details = Details { path, links, mode, user, group }

    // This comes after the times, so a writer that's too late to be seen here will change those.
    return State { metadata, details, writer: ask_for_writer(metadata, place) }
  }
}

fn change_between(before: State, after: State) -> Change {
  (then, now) = (before.metadata, after.metadata)
  if (now.size, now.modified) != (then.size, then.modified) { return :written }

  // A writer can put `modified` back, but not `changed`. A rename or a chmod sets that too, and so
  // could hide a write.
  if now.changed != then.changed {
    return if after.details == before.details { :written } else { :unclear }
  }

  // On some disks, a write through a memory map changes neither time.
  if (after.writer is :present) != (before.writer is :present) { :unclear } else { :unchanged }
}

fn InputFile.new(take file: io.File, take place: Path?) -> InputFile {
  state = State.of(file, place)
  if state.writer is :present {
    fail BadInput { line: none, message: "a program has it open for writing" }
  }

  InputFile { file, place, state }
}

// The program's limits don't reach the file behind a descriptor, as in /dev/stdin or /dev/fd/3.
fn names_descriptor(path: Path) -> Bool {
  ["/dev/stdin", "/dev/fd/", "/proc/"].any(start => path.display().starts_with(start))
}

// Refuses a file that's open for writing.
fn InputFile.open(path: Path) -> InputFile {
  file = io.open(path)

  // The system doesn't follow a link to say whether a file has a writer.
  is_named = file.stat().kind is :file and not names_descriptor(path)
  place = if is_named { current_path(file).map(real => system.any_path(real)) } else { none }
  InputFile(file, place)
}

// Returns none if standard input isn't a file.
fn InputFile.open_stdin() -> InputFile? {
  if take io.open_stdin() is some(file) { return InputFile(file, none) }

  // `open_stdin` takes some files for pipes. So does this, if the system can't say what it has.
  found = io.stat("/dev/stdin") catch _ { none }
  if found is some(stat) and stat.kind is :file {
    fail BadInput {
      line: none,
      message: "standard input is a file that's open for writing, or that has been partly read",
    }
  }

  none
}

fn InputFile.current_state(self) -> State {
  // A pipe's times change with every write, but what has been read from it can't change.
  if @state.metadata.kind is :file { State.of(@file, @place) } else { @state }
}

// What's read can't be relied on until it's confirmed.
fn InputFile.read_once<T: Owned>(self, read: fn(io.File) -> T fails BadInput | io.Error) -> T {
  read(@file) catch e {
    // A write can make a mistake that neither version has, so it's reported instead.
    if change_between(@state, @current_state()) is :written { fail @file.error(:changed) }
    fail e
  }
}

// Fails if the file has been written to since `found` was read from it. While that's unclear, it's
// read again, and has to agree with the reading before. Returns the last reading.
fn InputFile.confirm<T: Owned>(
  edit self,
  take found: T,
  read: fn(io.File) -> T fails BadInput | io.Error,
  agree: fn(T, T) -> Bool,
) -> T {
  loop {
    now = @current_state()
    match change_between(@state, now) {
      :unchanged => return found
      :written => fail @file.error(:changed)
      :unclear => {
        @state = now
        again = @read_once(read)
        if not agree(found, again) { fail @file.error(:changed) }
        found = again
      }
    }
  }
}

// Returns what `read` makes of one version of a file, or of standard input if there's no path.
// `agree` says whether two readings could be of the same version.
pub fn read_one_version<T: Owned>(
  path: Path?,
  read: fn(Source) -> T fails BadInput | io.Error,
  agree: fn(T, T) -> Bool,
) -> T {
  opened: InputFile? = if path is some(name) {
    InputFile.open(name)
  } else {
    InputFile.open_stdin()
  }

  var input = take opened else return read(:piped_stdin)
  found = input.read_once(file => read(:file(file)))
  input.confirm(found, file => read(:file(file)), agree)
}

// Passes `work` what `read` makes of a file. The file must stay at that version until `work` ends.
pub fn with_one_version<T: Owned + Equal, R: Owned, E>(
  path: Path,
  read: fn(io.File) -> T fails BadInput | io.Error,
  work: fn(T) -> R fails E,
) -> R {
  var input = InputFile.open(path)
  found = input.read_once(read)
  outcome = work(found)
  _ = input.confirm(found, read, (earlier, later) => earlier == later)
  outcome
}
