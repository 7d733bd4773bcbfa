// These tests run the real main on a simulated machine, where waiting takes no time.
import file_details
import unix
import extra/tui
import server/scenarios {
  HostProcess, becomes_true, read_file, run_command, set_disk_fault, start_command, write_file,
}
import ./editor { alt, backspace, ctrl, shift, up }

fn screen(editor: HostProcess) -> Text {
  var pane = tui.Pane.new(80, 24, 0)
  _ = pane.push(editor.terminal_output().bytes)
  pane.frame(0).text()
}

// Types the keys, and waits for the screen to show the text.
fn press(editor: HostProcess, keys: Str, expected: Str) {
  editor.type_text(keys)
  expect becomes_true(5s, () => screen(editor).contains(expected))
}

fn open_editor() -> HostProcess {
  editor = start_command("play.txt", has_terminal: true)
  press(editor, "", "play.txt")
  editor
}

fn quit(editor: HostProcess) -> Int? {
  editor.type_text(ctrl("q"))
  editor.wait_for_exit(10s)
}

test "a script and its chosen types are there when it's opened again" with scenarios {
  scenarios.run(main, autostart: false, () => {
    first = open_editor()
    press(first, "MARA\rGo.\rINT. BAR{alt(5)}", "unsaved")
    expect quit(first) == 0 and read_file("play.txt") == "MARA\nGo.\n[speech] INT. BAR\n"

    second = open_editor()
    expect screen(second).contains("Speech (chosen)") and quit(second) == 0
  })
}

test "McCLANE is a speaker as it's typed, and is saved as it was typed" with scenarios {
  scenarios.run(main, autostart: false, () => {
    editor = open_editor()
    press(editor, "McCLANE", " ".repeat(22) + "MCCLANE")
    press(editor, "\rGo.{ctrl("s")}", "Go.")
    expect quit(editor) == 0 and read_file("play.txt") == "McCLANE\nGo.\n"
  })
}

test "a script that isn't changed isn't written" with scenarios {
  scenarios.run(main, autostart: false, () => {
    expect quit(open_editor()) == 0 and read_file("play.txt") is none
    write_file("play.txt", "Rain.\r\n")
    expect quit(open_editor()) == 0 and read_file("play.txt") == "Rain.\r\n"
  })
}

test "typing is saved by itself, and outlasts a power cut" with scenarios {
  scenarios.run(main, autostart: false, () => {
    press(open_editor(), "Rain.", "Rain.")
    scenarios.wait(3s)
    scenarios.power_loss()
    expect read_file("play.txt") == "Rain.\n"
  })
}

test "every kind of change is saved by itself, even just after a save" with scenarios {
  scenarios.run(main, autostart: false, () => {
    write_file("play.txt", "INT. BAR\n")
    editor = open_editor()
    for (keys, last_line) in [
      ("\rext. b", "ext. b"),
      ("\t", "EXT. BAR"),
      (ctrl("z"), "ext. b"),
      (ctrl("y"), "EXT. BAR"),
      (alt(2), "[action] EXT. BAR"),
      (backspace, "[action] EXT. BA"),
      ("Y{ctrl("o")}", "[action] EXT. BAY"),  // The scene list stays open.
    ] {
      editor.type_text(keys)
      scenarios.wait(2100ms)
      expect read_file("play.txt") == "INT. BAR\n{last_line}\n"
    }

    expect screen(editor).contains("Who speaks") and quit(editor) == 0
  })
}

test "a move, a cut and a paste are each saved by themselves" with scenarios {
  scenarios.run(main, autostart: false, () => {
    write_file("play.txt", "INT. BAR\nMARA\nGo.\n\nEXT. PIER\nmara\nNo.\n")
    editor = open_editor()
    moved = "EXT. PIER\n[speaker] mara\nNo.\nINT. BAR\nMARA\nGo.\n\n"
    (move_up, cut_all, paste) = (ctrl("o") + shift(up), "\r" + ctrl("a") + ctrl("x"), ctrl("v"))
    for (keys, saved) in [(move_up, moved), (cut_all, "\n"), (paste, moved)] {
      editor.type_text(keys)
      scenarios.wait(2100ms)
      expect read_file("play.txt") == saved
    }

    expect quit(editor) == 0
  })
}

test "a rename is saved by itself, and so are its undo and redo" with scenarios {
  scenarios.run(main, autostart: false, () => {
    before = "MARA\nGo.\nmara (O.S.)\nNo.\n"
    renamed = "[speaker] Al\nGo.\n[speaker] Al (O.S.)\nNo.\n"
    write_file("play.txt", before)
    editor = open_editor()
    for (keys, saved) in [
      ("{up}{ctrl("r")}Al\r", renamed),
      (ctrl("z"), before),
      (ctrl("y"), renamed),
    ] {
      editor.type_text(keys)
      scenarios.wait(2100ms)
      expect read_file("play.txt") == saved
    }

    // A name that hasn't been entered is neither exported nor saved.
    press(editor, "{ctrl("r")}TOM{ctrl("e")}", "Wrote")
    expect screen(editor).lines()[23] == " Rename AL to: TOM"
    expect read_file("play.scenes.txt") == "Before the first scene\n   AL\n"
    expect quit(editor) == 0 and read_file("play.txt") == renamed
  })
}

test "typing without a pause doesn't put off saving" with scenarios {
  scenarios.run(main, autostart: false, () => {
    editor = open_editor()
    for typed in 1..=20 {
      editor.type_text("x")
      scenarios.wait(550ms)
      expect (read_file("play.txt") else "").count("x") >= typed - 3
    }

    expect quit(editor) == 0
  })
}

const leave_screen = "\x1b[?1049l"

test "Ctrl-Z in the scene list or the prompt doesn't suspend with my work unsaved" with scenarios {
  scenarios.run(main, autostart: false, () => {
    editor = open_editor()
    (key, shown) = each((ctrl("o"), "Who speaks"), (ctrl("f"), "Find:"))
    press(editor, "INT. BAR{key}", shown)
    editor.type_text(ctrl("z"))
    scenarios.wait(2100ms)
    expect not editor.terminal_output().contains(leave_screen)
    expect read_file("play.txt") == "INT. BAR\n" and quit(editor) == 0
    expect editor.terminal_output().contains(leave_screen)
  })
}

test "saving and exporting work whether or not the scene list or the prompt is open"
    with scenarios {
  scenarios.run(main, autostart: false, () => {
    editor = open_editor()
    (key, name) = each((ctrl("s"), "play.txt"), (ctrl("e"), "play.scenes.txt"))
    editor.type_text("INT. BAR{each("", ctrl("o"), ctrl("f"))}{key}")
    expect becomes_true(1s, () => (read_file(name) else "").contains("INT. BAR"))
    expect quit(editor) == 0
  })
}

test "Ctrl-C doesn't quit, wherever it's pressed" with scenarios {
  scenarios.run(main, autostart: false, () => {
    editor = open_editor()
    editor.type_text("INT. BAR{each("", ctrl("o"), ctrl("f"))}{ctrl("c")}")
    expect editor.wait_for_exit(5s) is none
    expect quit(editor) == 0 and read_file("play.txt") == "INT. BAR\n"
  })
}

test "signals save too" with scenarios {
  scenarios.run(main, autostart: false, () => {
    for signal in [unix.SignalKind.int, unix.SignalKind.term, unix.SignalKind.hup] {
      editor = open_editor()
      press(editor, "x", "unsaved")
      editor.signal(signal)
      expect editor.wait_for_exit(10s) == signal.exit_code()
    }

    expect read_file("play.txt") == "xxx\n"
  })
}

test "two editors on one file both keep their work" with scenarios {
  scenarios.run(main, autostart: false, () => {
    write_file("play.copy-1.txt", "Earlier.\n")
    (first, second) = (open_editor(), open_editor())
    first.type_text("Rain.{ctrl("s")}")
    second.type_text("Wind.{ctrl("s")}")
    expect becomes_true(
      5s,
      () => (screen(first) + screen(second)).contains("is now play.copy-2.txt"),
    )

    first.type_text("..")
    second.type_text("..")
    expect [quit(first), quit(second)].count(code => code == 0) == 1
    saved = ["play.txt", "play.copy-1.txt", "play.copy-2.txt"].filter_map(name => read_file(name))
    expect saved.sorted() == ["Earlier.\n", "Rain...\n", "Wind...\n"]
  })
}

test "my work is kept if someone replaces the script after it was saved" with scenarios {
  scenarios.run(main, autostart: false, () => {
    editor = open_editor()
    editor.type_text("Rain.")
    expect becomes_true(5s, () => read_file("play.txt") == "Rain.\n")

    write_file("play.txt", "Theirs.\n")
    if each(false, true) { press(editor, ctrl("s"), "is now play.copy-1.txt") }
    expect quit(editor) == 1
    expect read_file("play.txt") == "Theirs.\n" and read_file("play.copy-1.txt") == "Rain.\n"
  })
}

fn set_mode(path: Path, mode: Int) {
  scenarios.main_host().edit_disk(disk => with Fs, Disk, FileInfo, FileControl = edit disk {
    file_details.chmod(path, mode) catch e { panic("{e}") }
  })
}

fn mode_of(path: Path) -> Int? {
  var mode: Int? = none
  scenarios.main_host().edit_disk(disk => with Fs, Disk, FileInfo, FileControl = edit disk {
    mode = (file_details.metadata(path, follow: true) catch e { panic("{e}") })?.mode
  })

  mode
}

test "a private script's copy is private, and its exports are like any new file" with scenarios {
  scenarios.run(main, autostart: false, () => {
    write_file("play.txt", "Rain\n")
    set_mode("play.txt", 0o600)
    editor = open_editor()
    press(editor, " falls", "unsaved")
    write_file("play.txt", "Theirs.\n")
    press(editor, ctrl("s"), "is now play.copy-1.txt")
    expect read_file("play.copy-1.txt") == "Rain falls\n" and mode_of("play.copy-1.txt") == 0o600

    press(editor, " hard{ctrl("e")}", "Wrote")
    expect quit(editor) == 1 and read_file("play.copy-1.txt") == "Rain falls hard\n"
    expect mode_of("play.copy-1.txt") == 0o600 and mode_of("play.pages.txt") == 0o644
    expect read_file("play.txt") == "Theirs.\n"
  })
}

test "a script that's removed while it's open is written again like any new file" with scenarios {
  scenarios.run(main, autostart: false, () => {
    write_file("play.txt", "Rain\n")
    set_mode("play.txt", 0o600)
    editor = open_editor()
    scenarios.remove_file("play.txt")
    press(editor, " falls.", "Rain falls.")
    expect quit(editor) == 0 and read_file("play.copy-1.txt") is none
    expect read_file("play.txt") == "Rain falls.\n" and mode_of("play.txt") == 0o644
  })
}

test "a save that fails is shown, and tried again" with scenarios {
  scenarios.run(main, autostart: false, () => {
    editor = open_editor()
    set_disk_fault(:full)
    press(editor, "Rain.", "Not saved")
    set_disk_fault(:ok)
    expect becomes_true(5s, () => read_file("play.txt") == "Rain.\n")
    expect becomes_true(1s, () => not screen(editor).contains("Not saved")) and quit(editor) == 0
  })
}

test "a save that fails is shown while the prompt is open too" with scenarios {
  scenarios.run(main, autostart: false, () => {
    editor = open_editor()
    set_disk_fault(:full)
    press(editor, "Rain.{ctrl("f")}ra", "Not saved")
    expect screen(editor).lines()[23] == " Find: ra"
    set_disk_fault(:ok)
    expect quit(editor) == 0 and read_file("play.txt") == "Rain.\n"
  })
}

test "a script that can't be saved at all is printed at the end" with scenarios {
  scenarios.run(main, autostart: false, () => {
    editor = open_editor()
    set_disk_fault(:full)
    press(editor, "{alt(5)}Rain.", "Rain.")
    expect quit(editor) == 1 and editor.terminal_output().contains("[speech] Rain.")
  })
}

test "it refuses a file that isn't text, and says so if there's no terminal" with scenarios {
  scenarios.run(main, autostart: false, () => {
    write_file("photo.jpg", [0xff, 0xd8])
    expect run_command("photo.jpg", has_terminal: true).exit_code == 1

    result = run_command("play.txt")
    expect result.exit_code == 1 and result.stderr.contains("can't use the terminal")
  })
}

test "Ctrl-E writes the pages and the scene list, and --print gives the same" with scenarios {
  scenarios.run(main, autostart: false, () => {
    editor = open_editor()
    press(
      editor,
      "int. bar\rMARA\rGo.\r\rTHE END{ctrl("e")}",
      "Wrote play.pages.txt and play.scenes.txt",
    )

    // An autosave doesn't take the message away.
    scenarios.wait(3s)
    expect screen(editor).contains("Wrote") and quit(editor) == 0

    pages =
      "{" ".repeat(58)}1.\n\nINT. BAR\n\n{" ".repeat(22)}MARA\n{" ".repeat(10)}Go.\n\nTHE END\n"
    for (name, expected) in [("pages", pages), ("scenes", "1. INT. BAR\n   MARA\n")] {
      expect read_file("play.{name}.txt") == expected
      expect run_command("play.txt --print {name}") == scenarios.CommandResult { stdout: expected }
    }
  })
}

test "joined scripts that each began with a byte order mark keep their scenes" with scenarios {
  scenarios.run(main, autostart: false, () => {
    joined = "\u{feff}INT. A - DAY\nMARA\nHi.\n\n\u{feff}INT. B - DAY\nJON\nYo.\n\n"
      + "\u{feff}[heading] Later\nTOM\nGo.\n"
    write_file("play.txt", joined)
    expect run_command("play.txt --print scenes").stdout
      == "1. INT. A - DAY\n   MARA\n2. INT. B - DAY\n   JON\n3. LATER\n   TOM\n"
    pages = run_command("play.txt --print pages").stdout
    expect pages.contains("\nLATER\n") and not pages.contains("\u{feff}")
    expect quit(open_editor()) == 0 and read_file("play.txt") == joined

    // The marks that were dropped aren't taken for somebody else's change.
    editor = open_editor()
    press(editor, "..", "Go...")
    expect quit(editor) == 0
    expect read_file("play.txt") == joined.replace("\u{feff}", "").replace("Go.", "Go...")
  })
}

fn link_script_to(target: Path) {
  scenarios.main_host().edit_disk(disk => with Fs, Disk, FileInfo, FileControl = edit disk {
    file_details.make_symlink(target, "play.txt") catch e { panic("{e}") }
  })
}

test "an export never replaces the script, even through a link" with scenarios {
  scenarios.run(main, autostart: false, () => {
    write_file("play.pages.txt", "[speech] Go.\n")
    link_script_to("play.pages.txt")
    editor = open_editor()

    // Once this editor has moved to a copy, the script has somebody else's work in it.
    expected = if each(false, true) {
      write_file("play.pages.txt", "Theirs.\n")
      press(editor, "x{ctrl("s")}", "Someone else")
      "Theirs.\n"
    } else {
      "[speech] Go.\n"
    }

    press(editor, ctrl("e"), "Not exported: play.pages.txt is the script itself")
    expect read_file("play.pages.txt") == expected and quit(editor) is not none
  })
}

test "an export doesn't become a new script that's a link to its name" with scenarios {
  scenarios.run(main, autostart: false, () => {
    link_script_to("play.pages.txt")
    editor = open_editor()
    editor.type_text("Rain.{ctrl("e")}")
    code = quit(editor)
    expect read_file("play.pages.txt") == "Rain.\n" and code == 0
  })
}

test "an output that can't be made is reported" with scenarios {
  scenarios.run(main, autostart: false, () => {
    expect run_command("missing.txt --print pages").exit_code == 1

    editor = open_editor()
    set_disk_fault(:full)
    press(editor, "Rain.{ctrl("e")}", "Not exported")
    set_disk_fault(:ok)
    expect quit(editor) == 0
  })
}
