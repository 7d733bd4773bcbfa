// Finds places in a script's lines, as they were typed.
import unicode
import ./script { Line, Position, Span }

// Returns the last start of a word before this place.
pub fn word_before(lines: [Line], place: Position) -> Position? {
  for line in reverse 0..place.line + 1 {
    text = lines[line].text
    end = if line == place.line { place.offset } else { text.size }
    for offset in reverse 0..end {
      if starts_word(text, offset) { return Position { line, offset } }
    }
  }

  none
}

// Returns the first start of a word after this place.
pub fn word_after(lines: [Line], place: Position) -> Position? {
  for line in place.line..lines.size {
    text = lines[line].text
    start = if line == place.line { place.offset + 1 } else { 0 }
    for offset in start..text.size {
      if starts_word(text, offset) { return Position { line, offset } }
    }
  }

  none
}

// A word is a run of non-spaces.
fn starts_word(text: Str, offset: Size) -> Bool {
  text.is_boundary(offset)
    and text[offset..].chars.first() is some(first)
    and not first.is_space()
    and (offset == 0 or ends_in_space(text[..offset]))
    and is_between_characters(text, offset)
}

fn ends_in_space(text: Str) -> Bool {
  not unicode.split_suffix_where(text, c => c.is_space()).1.is_empty()
}

// Returns the first match that starts at or after this place, or else the first in the script.
pub fn next_match(lines: [Line], from: Position, wanted: Str) -> Span? {
  folded = unicode.fold_simple(wanted)
  match_from(lines, from, folded) else match_from(lines, script.start, folded)
}

fn match_from(lines: [Line], from: Position, folded_wanted: Str) -> Span? {
  for line in from.line..lines.size {
    offset = if line == from.line { from.offset } else { 0 }
    (start, end) = match_in(lines[line].text, offset, folded_wanted) else continue
    return Span { start: Position { line, offset: start }, end: Position { line, offset: end } }
  }

  none
}

// Folding keeps the number of Chars but not their sizes, so the two texts are read in step.
fn match_in(text: Str, from: Size, folded_wanted: Str) -> (Size, Size)? {
  folded = unicode.fold_simple(text[from..])
  var start = from, rest = folded[..]
  for c in text[from..].chars {
    if rest.starts_with(folded_wanted) and is_between_characters(text, start) {
      end = start + text[start..].first_chars(folded_wanted.char_count()).size
      if is_between_characters(text, end) { return (start, end) }
    }

    start += c.utf8_size()
    _ = rest.next_char()
  }

  none
}

// Whether the caret can stop here. It doesn't go between a letter and its accent.
fn is_between_characters(text: Str, offset: Size) -> Bool {
  offset == text.size or unicode.grapheme_start(text, offset) == offset
}
