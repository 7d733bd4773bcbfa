import file_details
import system { FakeDisk }

with Fs, Disk, FileInfo, FileControl = FakeDisk.new()

fn opened() -> (Store, Document) {
  (store, lines) = open("play.txt")
  (store, Document(lines))
}

fn on_disk(name: Str) -> Text { io.read_text("./{name}") }

// A save makes fewer changes to the disk than this.
const disk_changes = 12

test "a power cut during a save leaves the old script or the new, and the new if it was reported" {
  io.save("play.txt", "Rain\n")
  var (store, document) = opened()
  document.insert("!")
  cut_at = each(0..=disk_changes)
  Disk.power_loss_after = cut_at
  store.save(document) catch _ {}
  Disk.restart(each(0..4))

  expect on_disk("play.txt") == "Rain!\n"
    or (on_disk("play.txt") == "Rain\n" and not store.is_saved(document))
  if cut_at == disk_changes { expect store.is_saved(document) }
}

test "after a save fails at any point, the next one goes to the script's own file" {
  io.save("play.txt", "Rain\n")
  var (store, document) = opened()
  for _ in 0..2 {
    document.insert("!")
    Fs.failing_changes = [each(0..=disk_changes)]
    store.save(document) catch _ {}
    Fs.failing_changes = []
  }

  document.insert(each("", "?"))
  store.save(document)
  Disk.restart(0)
  expect on_disk("play.txt") == script_file.encode(document.lines) and not store.is_copy
}

test "a failed save doesn't hide somebody else's change" {
  io.save("play.txt", "Rain\n")
  var (store, document) = opened()
  document.insert("!")
  Fs.failing_changes = [each(0..=disk_changes)]
  store.save(document) catch _ {}
  Fs.failing_changes = []

  io.save("play.txt", "Theirs\n")
  document.insert("!")
  store.save(document)
  expect on_disk("play.txt") == "Theirs\n" and on_disk("play.copy-1.txt") == "Rain!!\n"
}

type Step = write | undo | redo | save | save_on_full_disk | reopen | change_elsewhere
type Steps = List<Step> where it.size <= 20

test "whatever happens, a save has all of my work and overwrites none of theirs" (steps: Steps) {
  var (store, document) = opened()

  // What someone else has put in each file, which this editor hasn't read.
  var theirs = Map<Text, Text>()
  for serial, step in [Step.write] + steps + [Step.write, Step.save] {
    match step {
      :write => document.insert("word{serial} ")
      :undo => _ = document.undo()
      :redo => _ = document.redo()
      :save => store.save(document)
      :save_on_full_disk => {
        free_bytes = replace(edit Fs.free_bytes, 0)
        store.save(document) catch io.Error { reason: :full, .. } {}
        Fs.free_bytes = free_bytes
      }
      :reopen => {
        store.save(document)
        (store, document) = opened()
        _ = theirs.swap_remove("play.txt")
      }
      :change_elsewhere => {
        theirs[store.name] = "Theirs {serial}\n"
        io.save("./{store.name}", "Theirs {serial}\n")
      }
    }

    for name, text in theirs { expect on_disk(name) == text }
    if step is :save { expect store.is_saved(document) }
    if store.is_saved(document) and not theirs.has(store.name) {
      expect script_file.decode(on_disk(store.name)) == document.lines
    }
  }

  expect not theirs.has(store.name)
}

type Mishap = replaced | emptied | removed | full_disk | typing

// `free_bytes` is the room that the disk has when it isn't full.
fn suffer(mishaps: [Mishap], store: Store, edit document: Document, free_bytes: Int) {
  for mishap in mishaps.first_items(4) {
    Fs.free_bytes = free_bytes
    match mishap {
      :replaced => io.save("./{store.name}", "Theirs\n")
      :emptied => io.save("./{store.name}", "")
      :removed => io.remove("./{store.name}")
      :full_disk => Fs.free_bytes = 0
      :typing => document.insert("!")
    }
  }
}

test "once I've typed, a save leaves my work in a file, or else says that it's unsaved" (
  rounds: List<List<Mishap>>,
) {
  var (store, document) = opened()
  document.insert("Rain")
  store.save(document)
  free_bytes = Fs.free_bytes
  for mishaps in rounds.first_items(5) {
    suffer(mishaps, store, edit document, free_bytes)
    store.save(document) catch io.Error { reason: :full, .. } {}
    is_in_file =
      io.exists("./{store.name}") and on_disk(store.name) == script_file.encode(document.lines)
    expect store.is_saved(document) == is_in_file
    expect is_in_file or Fs.free_bytes == 0
  }
}

// Opens a script that nobody else can read, and goes on to type "Secret" in it.
fn opened_in_private() -> (Store, Document) {
  io.save_private("play.txt", "Rain\n")
  var (store, document) = opened()
  document.insert("Secret")
  (store, document)
}

// This looks at every file, including any that a save left unfinished.
fn expect_secret_kept() {
  for name in io.list_names(".") {
    if io.read("./{name}").contains("Secret") {
      expect file_details.metadata("./{name}", follow: true)?.mode == 0o600
    }
  }
}

test "whatever happens to a copy, my work is only in files that are mine alone" (
  rounds: List<List<Mishap>>,
) {
  var (store, document) = opened_in_private()
  store.save_copy(document)
  free_bytes = Fs.free_bytes
  for mishaps in rounds.first_items(5) {
    suffer(mishaps, store, edit document, free_bytes)
    store.save(document) catch io.Error { reason: :full, .. } {}
    expect_secret_kept()
  }
}

test "a copy is mine alone at every step of making it and of saving it again" {
  var (store, document) = opened_in_private()
  io.save("play.txt", "Theirs\n")
  cut_at = each(0..=2 * disk_changes)
  Disk.power_loss_after = cut_at
  for _ in 0..2 {
    document.insert("!")
    store.save(document) catch _ {}
  }

  Disk.restart(each(0..4))
  expect_secret_kept()
  if cut_at == 2 * disk_changes { expect on_disk("play.copy-1.txt") == "RainSecret!!\n" }
}

type Links = script_to_export | export_to_script | both_to_a_third | through_a_third

test "however links join them, an export doesn't go in the script, saved or not" {
  match each(Links.all) {
    :script_to_export => file_details.make_symlink("out.txt", "play.txt")
    :export_to_script => file_details.make_symlink("play.txt", "out.txt")
    :both_to_a_third => {
      file_details.make_symlink("third.txt", "play.txt")
      file_details.make_symlink("third.txt", "out.txt")
    }
    :through_a_third => {
      file_details.make_symlink("third.txt", "play.txt")
      file_details.make_symlink("out.txt", "third.txt")
    }
  }

  var (store, document) = opened()
  document.insert("Rain")
  if each(true, false) { store.save(document) }
  is_written = store.export("out.txt", "Pages") catch io.Error { reason: :denied, .. } { false }
  store.save(document)
  expect not is_written and on_disk("play.txt") == "Rain\n" and not store.is_copy
}
