// Keeps a script in its file, without ever overwriting what somebody else has saved there.
import io
import ./document { Document }
import ./script { Line }
import ./script_file

// How long to wait for another copy of the editor that's saving the same file.
const lock_wait = 2s

pub type Store {
  // The file that was opened.
  original: Path,
  // The file that's saved to, and its name. After a conflict, that's a copy.
  path: Path,
  pub readonly name: Text,
  // The script's name without its extension, from which other files' names are made.
  pub readonly stem: Text,
  // What this editor last read from the file or wrote to it.
  contents: Frozen<Text>,
  saved_revision: Int = 0,
  pub readonly is_copy: Bool = false,
}

data ChangedElsewhere {}

// A file that isn't there is an empty script. It's created when there's something to save.
pub fn open(take path: Path) -> (Store, List<Line>) {
  text = io.read_text(path) catch io.Error { reason: :missing, .. } { "" }
  whole_name = path.display()
  name = whole_name.cut_last('/').1 else whole_name
  stem = if name.cut_last('.') is (before, some(_)) and not before.is_empty() {
    before
  } else {
    name
  }

  lines = script_file.decode(text)
  (Store { name, stem, contents: Frozen.of(text), original: path, path }, lines)
}

pub fn Store.is_saved(self, document: Document) -> Bool { document.revision == @saved_revision }

// Saves any changes. If the file has been changed by someone else, they go to a copy from then on.
pub fn Store.save(edit self, document: Document) {
  if @is_saved(document) { return }

  text = script_file.encode(document.lines)
  io.update(@path, wait: lock_wait, found => {
    if found is some(bytes) and bytes != @contents.value.bytes { fail ChangedElsewhere {} }
    copy text.bytes
  }) catch ChangedElsewhere(_) {
    return @save_copy(document)
  }

  (@contents, @saved_revision) = (Frozen.of(text), document.revision)
}

// Saves the script under a new name in the working folder.
pub fn Store.save_copy(edit self, document: Document) {
  text = script_file.encode(document.lines)
  var number = 0
  loop {
    number += 1
    name = "{@stem}.copy-{number}.txt"
    io.save_new("./{name}", text, wait: lock_wait) catch io.Error { reason: :exists, .. } {
      continue
    }

    (@path, @name, @is_copy) = ("./{name}", name, true)
    (@contents, @saved_revision) = (Frozen.of(text), document.revision)
    return
  }
}

// Writes an output to the working folder, in place of any earlier one. Returns false, and writes
// nothing, if a link makes that the script's own file.
pub fn Store.export(self, name: Str, text: Str) -> Bool {
  if io.is_same_file("./{name}", @original) { return false }
  io.save("./{name}", text)
  true
}
