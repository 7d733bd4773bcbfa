// Finds where sentences end.
import unicode
import ./punctuation {
  is_closing_mark, is_joiner, is_opening_mark, is_stop, is_wide_stop, may_close,
}

// Returns the last place after `start`, and no later than `end`, where a sentence has just ended.
// That's past any spaces, so it's where the next one begins.
pub fn last_end(text: Str, start: Size, end: Size) -> Size? {
  claim if result is some(offset) { start < offset <= end and ends_at(text, offset) }
  claim if result is none {
    every offset in start + 1..end + 1 { not ends_at(text, offset) }
  }

  for offset in reverse start + 1..end + 1 {
    if ends_at(text, offset) { return offset }
  }

  none
}

pub fn ends_at(text: Str, offset: Int) -> Bool {
  text.is_boundary(offset) and is_between_sentences(text[..offset], text[offset..])
}

fn is_between_sentences(before: Str, after: Str) -> Bool {
  // Each side is cut short before it's read as characters, which takes time for all of them.
  next = after.first_chars(1).chars.first()
  if next is some(c) and c.is_space() { return false }

  (words, spaces) = unicode.split_suffix_where(before, c => c.is_space())
  is_joined = not after.is_empty() and spaces.is_empty()
  if is_joined and next is some(c) and (is_closing_mark(c) or is_wide_stop(c)) { return false }
  if starts_with_lone_mark(after) { return false }

  // With words joined to it, as in `。“今`, a quote that could close a quotation opens one.
  (sentence, closers) = punctuation.split_closing_marks(words, c => if is_joined {
    is_closing_mark(c)
  } else {
    may_close(c)
  })

  stop = sentence.last_bytes(4).chars.last() else return false
  if is_wide_stop(stop) {
    return not (is_joined and has_only_closers_before_space(after))
  }

  if is_joined or not is_stop(stop) { return false }

  // These don't end the sentence in `Well... maybe`, `"Why?" she asks` or `Oak Ave. and`.
  word = last_word(sentence)
  is_ellipsis = stop == '…' or sentence.ends_with("..") or sentence.ends_with(". .")
  may_go_on = is_ellipsis or not closers.is_empty() or punctuation.is_short_form(word)
  if may_go_on and next is some(c) and unicode.is_lower(c) { return false }
  if word == "No." and next is some(c) and c.is_digit() { return false }

  not punctuation.is_title_or_initials(word)
}

// The line's end counts as a space.
fn has_only_closers_before_space(text: Str) -> Bool {
  rest = unicode.split_prefix_where(text, may_close).1
  rest.first_chars(1).chars.all(c => c.is_space())
}

// A mark with spaces around it, as in `Well . . .` or `« Pars. »`, belongs to the words before it.
// Those two may have more closing marks after them.
fn starts_with_lone_mark(text: Str) -> Bool {
  mark = text.first_chars(1).chars.first() else return false
  rest = text[mark.utf8_size()..]
  if is_stop(mark) or mark == '»' { return has_only_closers_before_space(rest) }
  is_closing_mark(mark) and unicode.trim(rest.first_chars(1)).is_empty()
}

// A word needn't have a space before it, as in `him—Dr.` or `Well...Dr.`
fn last_word(text: Str) -> Str {
  run = unicode.split_suffix_where(text, c => not c.is_space() and not is_joiner(c)).1
  parts = run.split_text("...")
  unicode.split_prefix_where(parts[parts.size - 1], is_opening_mark).1
}
