// Finds where sentences end.
import unicode
import ./wording

// Returns the last place after `start`, and no later than `end`, where a sentence has just ended.
// That's past any spaces, so it's where the next one begins.
pub fn last_end(text: Str, start: Size, end: Size) -> Size? {
  claim if result is some(offset) { start < offset <= end and ends_at(text, offset) }
  claim if result is none {
    every offset in start + 1..end + 1 { not ends_at(text, offset) }
  }

  for offset in reverse start + 1..end + 1 {
    if ends_at(text, offset) { return offset }
  }

  none
}

pub fn ends_at(text: Str, offset: Int) -> Bool {
  text.is_boundary(offset) and is_between_sentences(text[..offset], text[offset..])
}

fn is_between_sentences(before: Str, after: Str) -> Bool {
  // Each side is cut short before it's read as characters, which takes time for all of them.
  next = after.first_chars(1).chars.first()
  if next is some(c) and c.is_space() { return false }

  (words, spaces) = unicode.split_suffix_where(before, c => c.is_space())
  is_joined = not after.is_empty() and spaces.is_empty()
  if is_joined and next is some(c) and (is_closer(c) or is_wide_stop(c)) { return false }

  (sentence, closers) = unicode.split_suffix_where(words, is_closer)
  stop = sentence.last_bytes(4).chars.last() else return false
  if is_wide_stop(stop) { return true }
  if is_joined or stop is not '.' | '!' | '?' | '…' { return false }

  // These don't end the sentence in `Well... maybe` or `"Why?" she asks`.
  may_go_on = stop == '…' or sentence.ends_with("..") or not closers.is_empty()
  if may_go_on and next is some(c) and unicode.is_lower(c) { return false }

  word = unicode.split_suffix_where(sentence, c => not c.is_space()).1
  not wording.is_abbreviation(unicode.split_prefix_where(word, is_opener).1)
}

fn is_opener(c: Char) -> Bool { c is '"' | '\'' | '(' | '[' | '“' | '‘' | '«' }

fn is_closer(c: Char) -> Bool { c is '"' | '\'' | ')' | ']' | '”' | '’' | '»' | '」' | '』' }

// Chinese and Japanese put no space after these.
fn is_wide_stop(c: Char) -> Bool { c is '。' | '！' | '？' }
