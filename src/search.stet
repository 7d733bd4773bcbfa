// Finds places in a script's lines, as they were typed.
import unicode
import ./script { Line, Position }

// Returns the last start of a word before this place.
pub fn word_before(lines: [Line], place: Position) -> Position? {
  for line in reverse 0..place.line + 1 {
    text = lines[line].text
    end = if line == place.line { place.offset } else { text.size }
    for offset in reverse 0..end {
      if starts_word(text, offset) { return Position { line, offset } }
    }
  }

  none
}

// Returns the first start of a word after this place.
pub fn word_after(lines: [Line], place: Position) -> Position? {
  for line in place.line..lines.size {
    text = lines[line].text
    start = if line == place.line { place.offset + 1 } else { 0 }
    for offset in start..text.size {
      if starts_word(text, offset) { return Position { line, offset } }
    }
  }

  none
}

// A word is a run of non-spaces.
fn starts_word(text: Str, offset: Size) -> Bool {
  text.is_boundary(offset)
    and text[offset..].chars.first() is some(first)
    and not first.is_space()
    and (offset == 0 or ends_in_space(text[..offset]))
    and is_between_characters(text, offset)
}

fn ends_in_space(text: Str) -> Bool {
  not unicode.split_suffix_where(text, c => c.is_space()).1.is_empty()
}

// Whether the caret can stop here. It doesn't go between a letter and its accent.
fn is_between_characters(text: Str, offset: Size) -> Bool {
  offset == text.size or unicode.grapheme_start(text, offset) == offset
}
