// What each key does.
import extra/tui { Event, Key, Mods }
import ./app { Command, Motion, PromptCommand }
import ./passage

// `screenful` is how many rows Page Up and Page Down move.
pub fn command_for(event: Event, screenful: Size) -> Command? {
  match event {
    :key(:char(character), :plain) => :insert("{character}")
    :key(key, mods) => {
      motion = motion_for(key, mods, screenful) else return shortcut(key, mods)
      if mods.has_shift { :select(motion) } else { :move(motion) }
    }
    :paste(text) => :paste(passage.plain(text))
    else => none
  }
}

// The prompt takes the script's other keys too, or Ctrl-C would quit and Ctrl-Z would suspend.
pub fn prompt_command_for(event: Event) -> PromptCommand? {
  match event {
    :key(:char(character), :plain) => :insert("{character}")
    :key(:enter, :plain) | :key(:char('j'), :ctrl) => :accept
    :key(:escape, :plain) => :cancel
    :key(:backspace, :plain) | :key(:char('h'), :ctrl) => :delete_backward
    :key(:char('v'), :ctrl) => :paste_clipboard
    :paste(text) => :paste(passage.plain(text))
    else => if command_for(event, screenful: 0) is none { none } else { :ignore }
  }
}

fn motion_for(key: Key, mods: Mods, screenful: Size) -> Motion? {
  match (key, mods) {
    (:left, :plain | :shift) => :left
    (:right, :plain | :shift) => :right
    (:up, :plain | :shift) => :rows(-1)
    (:down, :plain | :shift) => :rows(1)
    (:page_up, :plain | :shift) => :rows(-screenful)
    (:page_down, :plain | :shift) => :rows(screenful)
    (:home, :plain | :shift) => :row_start
    (:end, :plain | :shift) => :row_end
    (:left, :ctrl | :ctrl_shift) => :word_left
    (:right, :ctrl | :ctrl_shift) => :word_right
    (:home, :ctrl | :ctrl_shift) => :script_start
    (:end, :ctrl | :ctrl_shift) => :script_end
    else => none
  }
}

table shortcut(key: Key, mods: Mods) -> Command? {
  :enter     | :plain => :insert("\n")
  :char('j') | :ctrl  => :insert("\n")  // This is how a bare LF arrives.
  :backspace | :plain => :delete_backward
  :char('h') | :ctrl  => :delete_backward  // Some terminals send this for Backspace.
  :delete    | :plain => :delete_forward
  :char('a') | :ctrl  => :select_all
  :char('x') | :ctrl  => :cut_selection
  :char('c') | :ctrl  => :copy_selection
  :char('v') | :ctrl  => :paste_clipboard
  :char('f') | :ctrl  => :find
  :char('g') | :ctrl  => :find_next
  :char('r') | :ctrl  => :rename
  :escape    | :plain => :deselect
  :tab       | :plain => :accept_suggestion
  :tab       | :shift => :next_suggestion
  :char('z') | :ctrl  => :undo
  :char('y') | :ctrl  => :redo
  :char('t') | :ctrl  => :choose_next
  :char('1') | :alt   => :choose(:heading)
  :char('2') | :alt   => :choose(:action)
  :char('3') | :alt   => :choose(:speaker)
  :char('4') | :alt   => :choose(:direction)
  :char('5') | :alt   => :choose(:speech)
  :char('0') | :alt   => :choose(none)
  _          | _      => none
}
