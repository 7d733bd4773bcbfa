// Measures text in columns, and finds where it wraps.
import unicode
import ./script

// Returns the text as it's drawn and printed. Control characters stay in the script, but one such
// as a tab or a form feed would spoil a page.
pub fn printable(text: Str) -> Text {
  var shown = ""
  for c in text.chars {
    shown.push_char(if c.is_space() { ' ' } else if c.is_unsafe_to_print() { '?' } else { c })
  }

  shown
}

pub fn width(text: Str) -> Int {
  if text.is_ascii() { text.size } else { unicode.display_width(printable(text)) }
}

// Returns where the row that begins at `start` ends. It takes as many whole words as fit, and cuts
// a word only if that alone is too wide. Spaces at either end of a row take no room.
pub fn row_end(text: Str, start: Size, columns: Size) -> Size {
  claim start <= result <= text.size

  var at = start, used = 0, word_start = start, is_after_space = false
  for character in unicode.graphemes(text[start..]) {
    if script.is_blank(character) {
      is_after_space = used > 0
      if is_after_space { used += width(character) }
    } else {
      if is_after_space { word_start = at }
      is_after_space = false
      if used > 0 and used + width(character) > columns {
        return if word_start > start { word_start } else { at }
      }

      used += width(character)
    }

    at += character.size
  }

  text.size
}
