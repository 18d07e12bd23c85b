// The file that a life is kept in.
import file_changes { Snapshot }
import io
import ./save { Problem, Save }

// `last` is what this game last read or wrote there.
pub type SaveFile { path: Path, last: Snapshot }

pub fn SaveFile.open(path: Path) -> SaveFile {
  // Some other file may be huge, or a pipe, so it's refused before it's read whole.
  if io.stat(path) is some(found) and not (found.kind == :file and has_mark(path)) {
    fail Problem.not_a_save
  }

  SaveFile { path, last: file_changes.snapshot(path) }
}

fn has_mark(path: Path) -> Bool {
  io.open(path).read_exact(0, save.mark.size) is some(start) and start == save.mark.bytes
}

// Returns none if there's no file yet.
pub fn SaveFile.read(self) -> Save? { save.decode(try @last.bytes) }

// This doesn't look at the file, which may have changed since. `confirm` does.
pub fn SaveFile.was_last_seen_holding(self, life: Save) -> Bool { @last.bytes == save.encode(life) }

pub type NotSaved = changed | unreadable(io.Error)

// Fails unless the file holds this life now.
pub fn SaveFile.confirm(self, life: Save) {
  claim never uses files except [files.read]

  is_held = has_contents(@path, save.encode(life)) catch e { fail NotSaved.unreadable(e) }
  if not is_held { fail NotSaved.changed }
}

// A pipe or a huge file may have taken the name, and isn't read.
fn has_contents(path: Path, contents: [u8]) -> Bool {
  found = io.stat(path) else return false
  found.kind == :file and found.size == contents.size and io.read(path) == contents
}

// Replaces the whole file in one step, unless another game has saved its own moves there.
pub fn SaveFile.write(edit self, life: Save) {
  contents = save.encode(life)
  @last.replace_if_unchanged(@path, contents)
  @last = Snapshot { bytes: contents }
}
