// Keeps a script in its file, without ever overwriting what somebody else has saved there.
import io
import ./document { Document }
import ./script { Line }
import ./script_file

// How long to wait for another copy of the editor that's saving the same file.
const lock_wait = 2s

pub type Store {
  // The file that was opened.
  original: Path,
  // The file that's saved to, and its name. After a conflict, that's a copy.
  path: Path,
  pub readonly name: Text,
  // The script's name without its extension, from which other files' names are made.
  pub readonly stem: Text,
  // What this editor last read from the file or wrote to it.
  contents: Frozen<Text>,
  // What it has tried to write since. A save can fail after the new file has taken its place.
  attempt: Frozen<Text>? = none,
  // The revision that's in the file. It's none if the file was found to have lost it.
  saved_revision: Int? = 0,
  pub readonly is_copy: Bool = false,
}

data ChangedElsewhere {}

// A file that isn't there is an empty script. It's created when there's something to save.
pub fn open(take path: Path) -> (Store, List<Line>) {
  text = io.read_text(path) catch io.Error { reason: :missing, .. } { "" }
  whole_name = path.display()
  name = whole_name.cut_last('/').1 else whole_name
  stem = if name.cut_last('.') is (before, some(_)) and not before.is_empty() {
    before
  } else {
    name
  }

  lines = script_file.decode(text)
  (Store { name, stem, contents: Frozen.of(text), original: path, path }, lines)
}

pub fn Store.is_saved(self, document: Document) -> Bool { document.revision == @saved_revision }

// Sees that the script is in the file, if it's been edited at all. If the file has been changed by
// someone else, the script goes to a copy from then on.
pub fn Store.save(edit self, document: Document) {
  claim never uses files except [files.read, io.update, io.update_private, Store.save_copy]
  claim if old @is_copy { @is_copy and io.update never called }
  claim @is_saved(document) == succeeds
  claim if fails {
    @saved_revision == old @saved_revision or @saved_revision is none
  }

  claim if succeeds and not (old self).is_saved(document) {
    @contents.value == script_file.encode(document.lines)
      and (Store.update_file returned _ or Store.save_copy returned _)
  }

  // Once the script has been edited, no save relies on what the file held some time ago.
  claim if succeeds and document.revision > 0 {
    Store.update_file returned _ or Store.save_copy returned _ or io.read returned _
  }

  if @is_saved(document) {
    if document.revision == 0 or @is_file_unchanged() { return }
    @saved_revision = none
  }

  text = Frozen.of(script_file.encode(document.lines))
  @update_file(text) catch ChangedElsewhere(_) { return @save_copy(document) }
  (@contents, @attempt, @saved_revision) = (text, none, document.revision)
}

// A plain update would keep a copy private too, but not one that it had to create again.
fn Store.update_file(edit self, text: Frozen<Text>) {
  claim if succeeds { io.update returned _ or io.update_private returned _ }

  path = copy @path
  if @is_copy {
    io.update_private(path, wait: lock_wait, found => @attempt_to_replace(found, text))
  } else {
    io.update(path, wait: lock_wait, found => @attempt_to_replace(found, text))
  }
}

// Returns the bytes to write in place of those that were found, unless those are somebody else's.
fn Store.attempt_to_replace(edit self, found: [u8]?, text: Frozen<Text>) -> List<u8> {
  if found is some(bytes) and bytes != @contents.value.bytes {
    attempt = @attempt else fail ChangedElsewhere {}
    if bytes != attempt.value.bytes { fail ChangedElsewhere {} }
    @contents = attempt
  }

  @attempt = text
  copy text.value.bytes
}

// A file that can't be read doesn't count. The save that follows reports why.
fn Store.is_file_unchanged(self) -> Bool {
  claim if result { io.read returned _ }

  found = io.read(@path) catch _ { return false }
  found == @contents.value.bytes
}

// Saves the script under a new name in the working folder, where only its owner can read it.
pub fn Store.save_copy(edit self, document: Document) {
  claim never uses files except [io.save_new_private]
  claim before io.save_new_private(_, bytes) { bytes == script_file.encode(document.lines).bytes }
  claim if fails {
    identical(self, old self)
  } else {
    io.save_new_private returned _ and @is_copy and @is_saved(document)
  }

  text = script_file.encode(document.lines)
  var number = 0
  loop {
    number += 1
    name = "{@stem}.copy-{number}.txt"
    io.save_new_private("./{name}", text, wait: lock_wait) catch io.Error { reason: :exists, .. } {
      continue
    }

    (@path, @name, @is_copy) = ("./{name}", name, true)
    (@contents, @attempt, @saved_revision) = (Frozen.of(text), none, document.revision)
    return
  }
}

// Writes an output to the working folder, in place of any earlier one. Returns false, and leaves
// the text unwritten, if a link makes that the script's own file.
pub fn Store.export(self, name: Str, text: Str) -> Bool {
  claim never uses files except [files.read, io.save, io.save_new]
  claim before io.save_new(_, bytes) { bytes.is_empty() }
  claim before io.save(_, _) { last io.is_same_file returned false }

  // Only files that exist can be compared, and an empty script is the same as a missing one.
  if io.stat(@original) is none {
    io.save_new("./{name}", "", wait: lock_wait) catch io.Error { reason: :exists, .. } {}
  }

  if io.is_same_file("./{name}", @original) { return false }
  io.save("./{name}", text)
  true
}
