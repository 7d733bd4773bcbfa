// Measures text in columns, and finds where it wraps.
import unicode
import ./script

// Returns the text as it's drawn and printed. Control characters stay in the script, but one such
// as a tab or a form feed would spoil a page.
pub fn printable(text: Str) -> Text {
  var shown = ""
  for c in text.chars {
    shown.push_char(if c.is_space() { ' ' } else if c.is_unsafe_to_print() { '?' } else { c })
  }

  shown
}

pub fn width(text: Str) -> Int {
  if text.is_ascii() { text.size } else { unicode.display_width(printable(text)) }
}

// Returns where the row that begins at `start` ends. It takes as many whole words as fit, and cuts
// a word only if that alone is too wide. Spaces at either end of a row take no room.
pub fn row_end(text: Str, start: Size, columns: Size) -> Size {
  require columns >= 2
  claim start <= result <= text.size

  var at = start, used = 0, word_start = start, has_text = false, is_after_space = false
  for character in unicode.graphemes(text[start..]) {
    if script.is_blank(character) {
      is_after_space = has_text
      if is_after_space { used += width(character) }
    } else {
      if is_after_space { word_start = at }
      (has_text, is_after_space) = (true, false)
      if used > 0 and used + width(character) > columns {
        return if word_start > start { word_start } else { at }
      }

      // One character as a person sees it can be any number of code points, of up to two columns.
      if width(character) > columns { return at + character.first_chars(columns / 2).size }
      used += width(character)
    }

    at += character.size
  }

  text.size
}
