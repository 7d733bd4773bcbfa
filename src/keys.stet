// What each key does.
import extra/tui { Event, Key, Mods }
import ./app { Command }

// `screenful` is how many rows Page Up and Page Down move.
pub fn command_for(event: Event, screenful: Size) -> Command? {
  match event {
    :key(:char(character), :plain) => :insert("{character}")
    :key(:page_up, :plain) => :move(:rows(-screenful))
    :key(:page_down, :plain) => :move(:rows(screenful))
    :key(key, mods) => shortcut(key, mods)
    :paste(text) => :insert(text)
    else => none
  }
}

table shortcut(key: Key, mods: Mods) -> Command? {
  :enter     | :plain => :insert("\n")
  :char('j') | :ctrl  => :insert("\n")  // This is how a bare LF arrives.
  :backspace | :plain => :delete_backward
  :char('h') | :ctrl  => :delete_backward  // Some terminals send this for Backspace.
  :delete    | :plain => :delete_forward
  :left      | :plain => :move(:left)
  :right     | :plain => :move(:right)
  :left      | :ctrl  => :move(:word_left)
  :right     | :ctrl  => :move(:word_right)
  :up        | :plain => :move(:rows(-1))
  :down      | :plain => :move(:rows(1))
  :home      | :plain => :move(:row_start)
  :end       | :plain => :move(:row_end)
  :home      | :ctrl  => :move(:script_start)
  :end       | :ctrl  => :move(:script_end)
  :tab       | :plain => :accept_suggestion
  :tab       | :shift => :next_suggestion
  :char('z') | :ctrl  => :undo
  :char('y') | :ctrl  => :redo
  :char('t') | :ctrl  => :choose_next
  :char('1') | :alt   => :choose(:heading)
  :char('2') | :alt   => :choose(:action)
  :char('3') | :alt   => :choose(:speaker)
  :char('4') | :alt   => :choose(:direction)
  :char('5') | :alt   => :choose(:speech)
  :char('0') | :alt   => :choose(none)
  _          | _      => none
}
