// Keeps a journal on the disk, for one run at a time.
import file_details
import io
import system { FsError }
import ./journal
import ./progress { Progress }

pub type JournalFile {
  name: Path,  // As the player gave it.
  path: Path,  // Where any link leads, so that each name for the journal meets the same lock.
  lock: io.Lock,
  pub readonly saved: Progress?,  // This is none until a missing journal has been made.
}

// Each of these but the last leaves the journal as it was found.
type Problem =
  | in_use
  | changed
  | wrong_line(Int)
  | cannot_open(FsError)
  | cannot_save(FsError)
  | cannot_put_back(FsError)  // The journal is whole, but may have the change that failed to save.

pub type Trouble { name: Path, problem: Problem }

pub Trouble is Shown {
  fn text(self) -> LogLine {
    match @problem {
      :in_use => "the journal {@name} is in use by another game"
      :changed => "the journal {@name} has changed outside this game, and was left as it is"
      :wrong_line(line) => "the journal {@name} is damaged: line {line} is wrong or missing"
      :cannot_open(reason) => "can't open the journal {@name}: {reason}"
      :cannot_save(reason) => "can't save the journal {@name}: {reason}"
      :cannot_put_back(reason) =>
        "can't save the journal {@name}: {reason}, and it may or may not have the last change"
    }
  }
}

pub fn JournalFile.open(name: Path) -> JournalFile {
  lock_and_read(name) catch e {
    problem: Problem = match e {
      journal.WrongLine(wrong) => :wrong_line(wrong.line)
      Problem(found) => found
      io.Error(cause) => :cannot_open(cause.reason)
    }

    fail Trouble { name, problem }
  }
}

fn lock_and_read(name: Path) -> JournalFile {
  // Reading a pipe could wait forever, and no lock file belongs beside a device or a folder.
  if io.stat(name) is some(stat) and stat.kind != :file {
    fail io.error(name, if stat.kind == :folder { :is_folder } else { :not_file })
  }

  // A save puts a new file in the journal's place, so the lock has to be on another.
  path = file_details.resolve_link(name)
  lock = io.lock("{path}.lock", wait: 0s) catch io.Error { reason: :busy, .. } {
    fail Problem.in_use
  }

  contents = io.read(path) catch io.Error { reason: :missing, .. } {
    return JournalFile { name, path, lock, saved: none }
  }

  JournalFile { name, path, lock, saved: journal.decode(contents) }
}

// Saves the progress, unless it's been saved already. Fails if something else has changed the
// journal.
pub fn JournalFile.keep(edit self, progress: Progress) {
  claim if succeeds { @saved == progress }
  claim if old @saved == progress {
    io.save never called and io.remove never called
  } else if succeeds {
    any io.save(path, contents, durable) returned _ {
      path == @path and contents == journal.encode(progress).bytes and durable
    }
  }

  // It only saves once it has seen that the file is missing, or holds what it last read or saved.
  claim before io.save(path, _, _) {
    (any io.stat(at) returned stat { at == path and stat is none })
      or any io.read(from, _) returned contents {
        from == path and old @saved is some(known) and contents == journal.encode(known).bytes
      }
  }

  if @saved == progress { return }
  @check_and_save(progress) catch e {
    problem: Problem = match e {
      Problem(found) => found
      io.Error(cause) => :cannot_save(cause.reason)
    }

    fail Trouble { name: @name, problem }
  }

  @saved = progress
}

fn JournalFile.check_and_save(self, progress: Progress) {
  if @has_changed() { fail Problem.changed }

  text = journal.encode(progress)
  io.save(@path, text) catch e {
    @put_back(text) catch _ { fail Problem.cannot_put_back(e.reason) }
    fail e
  }
}

// The lock only keeps out other runs, and only while its file lasts.
fn JournalFile.has_changed(self) -> Bool {
  known = @saved.map(progress => journal.encode(progress))

  // A link may have been replaced since it was followed, so both names count.
  holds_other_than(known, @path) or holds_other_than(known, @name)
}

// A file that's missing holds nothing that a save could lose.
fn holds_other_than(known: Text?, path: Path) -> Bool {
  stat = io.stat(path) else return false
  text = known else return true

  // Reading a pipe could wait forever, and a huge file needn't be read.
  stat.kind != :file or stat.size != text.size or io.read(path) != text.bytes
}

// A save can fail at its last sync, when the new file has already taken the journal's place.
fn JournalFile.put_back(self, unsaved: Str) {
  contents = io.read(@path) catch io.Error { reason: :missing, .. } { return }
  if contents != unsaved.bytes { return }
  if @saved is some(progress) { io.save(@path, journal.encode(progress)) } else { io.remove(@path) }
}
