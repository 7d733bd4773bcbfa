// Rewrites a script of over a thousand pages in the built program, PROGRAM, on a real terminal.
import exec
import io
import settings
import tasks

fn main() {
  room = "INT. ROOM - DAY\n\nRain falls.\n\nMARA\n{"Here is a line of it. ".repeat(9)}\n\n"
  (rooms, pier) = (room.repeat(5000), "EXT. PIER\nmara\nToo late.\n")
  io.save("rewrite.txt", rooms + pier)

  program = settings.program("PROGRAM") else panic("PROGRAM isn't set")
  options = exec.Start {
    input: :terminal,
    output: :terminal,
    rows: 24,
    columns: 80,
    input_permit: exec.any_input(),
  }

  :started(child) = exec.start("{program} rewrite.txt", options) else panic("it didn't start")
  terminal = Exec.stream(child, :input) else panic("it has no terminal")
  var drawn = List<u8>()
  while not drawn.contains("quit") {
    drawn.extend(tasks.limit_waits(60s, () => terminal.next()) else panic("it drew no help row"))
  }

  (cut_and_paste_all, replace_late, move_up) =
    ("\x01\x03\x18\x16", "\x06LATE\rsoon", "\x0f\x1b[1;2A")
  rename_undo_redo = "\r\x06MARA\r\x12ANNA\r\x1a\x19"
  terminal.add("{cut_and_paste_all}{replace_late}{move_up}{rename_undo_redo}\x11".bytes)
  while tasks.limit_waits(60s, () => terminal.next()) is not none {}
  if not exec.wait_for_end(child) is :exited(0) { panic("it didn't end cleanly") }

  moved = rooms[room.size..] + pier.replace("late", "soon") + room
  expected = moved.replace("MARA", "ANNA").replace("mara", "ANNA")
  if io.read_text("rewrite.txt") != expected { panic("it saved something else") }
}
