// screenplay FILE [--print pages|scenes]
//
// Edits a screenplay on the terminal, and saves it as it changes.
import cli
import io
import screen_io { ScreenIo }
import terminal
import extra/term_ui as ui
import ./app { App }
import ./printing
import ./recognize
import ./scenes
import ./script { Element }
import ./script_file
import ./storage { Store }
import ./view

// Edits the screenplay in FILE, which is created if it isn't there.
data Options {
  file: cli.File,
  print: Output?,  // print the paginated script or the scene list, without opening the editor
}

type Output = pages | scenes

Options is cli.Cli { file as "FILE", print as "--print" }

// How long the program has to finish after a signal such as SIGTERM.
const time_to_stop = 5s
const save_interval = 2s
const not_saved = "Not saved: "

// Nothing else writes a file, so nothing can go round the checks that these make.
claim never uses files except [files.read, Store.save, Store.save_copy, Store.export]

type State { app: App, store: Store }

fn show(edit state: State) {
  is_saved = state.store.is_saved(state.app.document)
  view.show(edit state.app, state.store.name, is_saved)

  // These work while the scene list is open too.
  ui.intercept_keys(event => {
    match event {
      :key(:char('s'), :ctrl) => save(edit state)
      :key(:char('e'), :ctrl) => export(edit state.app, state.store)
      else => return false
    }

    true
  })

  if not is_saved and ui.every("save", save_interval) { save(edit state) }
}

// The writer can carry on after a failure, and the save is tried again.
fn save(edit state: State) {
  name = state.store.name
  state.store.save(state.app.document) catch e {
    state.app.notice = "{not_saved}{e}"
    return
  }

  if state.store.name != name {
    state.app.notice = "Someone else changed {name}, so yours is now {state.store.name}."
  } else if state.app.notice.starts_with(not_saved) {
    state.app.notice.clear()
  }
}

fn render(output: Output, elements: [Element]) -> Text {
  match output {
    :pages => printing.print_script(elements)
    :scenes => scenes.report(elements)
  }
}

// Writes each output to a file in the working folder.
fn export(edit app: App, store: Store) {
  claim before render(_, elements) { elements == recognize.elements(old app.document.lines) }
  claim app.display.typed_line is none

  app.stop_typing()
  var written = List<Text>()
  for output in Output.all {
    name = "{store.stem}.{output.name}.txt"
    is_written = store.export(name, render(output, app.display.layout.elements)) catch e {
      app.notice = "Not exported: {e}"
      return
    }

    if not is_written {
      app.notice = "Not exported: {name} is the script itself."
      return
    }

    written.push(name)
  }

  app.notice = "Wrote {written.join(" and ")}"
}

// Takes over the terminal, runs the view until it ends, and then puts the terminal back.
fn run_on_screen(edit state: State) -> ui.Ending {
  (ending, received) = terminal.full_screen(time_to_stop, screen => with ScreenIo = screen.io() {
    options = ui.Options { uses_mouse: false }
    ui.run(edit state, options, (edit draft, edit provider) => with ui.View = edit provider {
      show(edit draft)
    })
  })

  // If a signal stopped the program, it exits by that signal once main has returned.
  if received is some(signal) { Signals.exit_with_signal(signal) }
  ending
}

// This is the last chance to keep the work, so it tries a copy, and then standard output. Returns
// whether the script is in its own file.
fn save_at_exit(edit store: Store, app: App) -> Bool {
  claim store.is_saved(app.document) or Console.print called
  claim before Console.print(text) { text == script_file.encode(app.document.lines) }

  store.save(app.document) catch problem {
    Log.line("screenplay: can't save: {problem}")
    store.save_copy(app.document) catch e {
      Console.print(script_file.encode(app.document.lines))
      Log.line("screenplay: can't save a copy either, so the script is printed above: {e}")
      return false
    }
  }

  if store.is_copy { Log.line("screenplay: your version is in {store.name}") }
  not store.is_copy
}

fn edit_script(path: Path) -> u8 {
  claim after run_on_screen returned _ { save_at_exit called }
  claim after run_on_screen failed _ { save_at_exit called }

  (store, lines) = storage.open(path)
  var state = State { app: App(lines), store }
  code: u8 = match run_on_screen(edit state) {
    :quit => 0
    :interrupted => 130  // as a shell reports an interrupt
  } catch e {
    io.report(1, "screenplay: can't use the terminal: {e}")
  }

  if save_at_exit(edit state.store, state.app) { code } else { 1 }
}

fn print_output(path: Path, output: Output) -> u8 {
  lines = script_file.decode(io.read_text(path))
  io.write_stdout(render(output, recognize.elements(lines)))
  0
}

fn main() -> u8 {
  options = cli.read<Options>("screenplay") catch e { return cli.report(e) }
  path = options.file.path()
  (if options.print is some(output) {
    print_output(path, output)
  } else {
    edit_script(path)
  }) catch e {
    io.report(1, "screenplay: {e}")
  }
}
