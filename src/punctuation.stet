// The marks that open and end a sentence, and the words whose period may not end one.
import unicode

// A name's title, and the like. Its period never ends a sentence.
const titles: List<Text> = [
  "adm", "capt", "cmdr", "col", "cpl", "det", "dr", "gen", "gov", "insp", "jr", "lt", "maj", "mr",
  "mrs", "ms", "mt", "prof", "pvt", "rev", "sen", "sgt", "sr", "st", "vs",
]

// Unlike a title, these may be a sentence's last word.
const short_forms: List<Text> = [
  "approx.", "ave.", "blvd.", "dept.", "etc.", "inc.", "ltd.", "ph.d.",
]

// Whether a word's final period belongs to the word, as in Dr., J. or a.m.
pub fn is_title_or_initials(word: Str) -> Bool {
  stem = word.strip_suffix(".") else return false
  is_initials = stem.split('.').all(part => {
    part.char_count() == 1 and part.chars.all(c => unicode.is_letter(c))
  })

  (is_initials and stem != "I") or titles.has(stem.lower_ascii())
}

pub fn is_short_form(word: Str) -> Bool { short_forms.has(word.lower_ascii()) }

pub fn is_stop(c: Char) -> Bool { c is '.' | '!' | '?' | '…' }

// Chinese and Japanese put no space after these.
pub fn is_wide_stop(c: Char) -> Bool { c is '。' | '！' | '？' }

// These break a sentence off, but don't end it.
pub fn is_pause(c: Char) -> Bool { c is ':' | ';' | ',' | '-' | '–' | '—' }

// These part two words with no space between them.
pub fn is_joiner(c: Char) -> Bool { c is '-' | '–' | '—' | '/' | '…' }

pub fn is_opening_mark(c: Char) -> Bool {
  c is '"' | '\'' | '(' | '[' | '“' | '‘' | '«' | '„' | '‚' | '»' | '¿' | '¡'
}

pub fn is_closing_mark(c: Char) -> Bool {
  c is '"' | '\'' | ')' | ']' | '”' | '’' | '»' | '」' | '』'
}

// The three that this adds close a German quotation, but open an English or a French one. So they
// count only in a run of closing marks that goes from a sentence's stop to a space or the line's
// end.
pub fn may_close(c: Char) -> Bool { is_closing_mark(c) or c is '“' | '‘' | '«' }

// Returns a text's words, and the closing marks after them. French has a space between the two.
pub fn split_closing_marks(text: Str, closes: fn(Char) -> Bool) -> (Str, Str) {
  (quoted, marks) = unicode.split_suffix_where(text, closes)
  (unicode.split_suffix_where(quoted, c => c.is_space() and marks.starts_with("»")).0, marks)
}
