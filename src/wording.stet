// What the words of one line suggest, without looking at its neighbors.
import unicode
import ./punctuation
import ./script { Kind }

// An opener is the word that begins a scene heading. Each comes before any that it begins with.
const heading_openers: List<Text> = [
  "INT./EXT", "EXT./INT", "INT/EXT", "EXT/INT", "I/E", "INT", "EXT",
]

const times_of_day: List<Text> = [
  "day", "night", "morning", "afternoon", "evening", "dawn", "dusk", "later", "continuous",
]

const name_prefixes: List<Text> = ["Mc", "Mac", "De", "Di", "Du", "La", "Le"]

// Returns what follows the INT. or EXT. of a scene heading, or none if the line has no such opener.
pub fn after_opener(text: Str) -> Str? {
  line = unicode.split_prefix_where(text, c => c.is_space()).1
  for opener in heading_openers {
    if line.first_bytes(opener.size).bytes.equals_no_case_ascii(opener)
        and line.get(opener.size) is some('.' | ' ') {
      return line[opener.size + 1..].trim_start()
    }
  }

  none
}

// Whether the line is a heading even where speech is due. An opener isn't enough for that, since
// "Ext. 204, please." is something to say.
pub fn is_sure_heading(text: Str) -> Bool {
  after_opener(text) is not none and (ends_in_time_of_day(text) or is_in_capitals(text))
}

fn ends_in_time_of_day(text: Str) -> Bool {
  words = unicode.words(text)
  [dash, time] = words.last_items(2) else return false
  is_dash(dash) and times_of_day.has(time.lower_ascii())
}

fn is_dash(word: Str) -> Bool { word is "-" | "--" | "–" | "—" }

// Returns a heading's location, which is between its opener and the dash before the time of day.
pub fn location(heading: Str) -> Text {
  words = unicode.words(after_opener(heading) else heading)
  dash = words.find_last_where(word => is_dash(word))
  standard_form(words[..dash else words.size].join(" "))
}

// Whether more typing could turn this text into a heading's opener.
pub fn could_open_heading(text: Str) -> Bool {
  heading_openers.any(opener => opener.starts_with(text))
}

// Whether all of the line is in parentheses. The last may be open, as it is while it's being typed.
pub fn is_parenthesized(text: Str) -> Bool {
  line = unicode.trim(text)
  var depth = 0
  for c in line.chars {
    match c {
      '(' => depth += 1
      ')' => if depth > 0 { depth -= 1 }
      else => if depth == 0 and not c.is_space() { return false }
    }
  }

  line.starts_with("(")
}

// Whether the text is in capitals, as a screenwriter types them. That includes McCOY and DeLUCA.
pub fn is_in_capitals(text: Str) -> Bool {
  words = unicode.split_where(text, c => not is_in_word(c))
  not words.any(word => without_name_prefix(word).chars.any(c => unicode.is_lower(c)))
    and text.chars.any(c => unicode.is_upper(c))
}

// An accent may be a character of its own.
fn is_in_word(c: Char) -> Bool {
  unicode.is_letter(c) or c.is_digit() or unicode.category(c) is :nonspacing_mark
}

// A prefix counts only directly before a capital.
fn without_name_prefix(word: Str) -> Str {
  for prefix in name_prefixes {
    rest = word.strip_prefix(prefix) else continue
    if rest.chars.first() is some(c) and unicode.is_upper(c) { return rest }
  }

  word
}

// Returns a speaker's line without its extensions, such as (V.O.) or (CONT'D).
pub fn bare_name(text: Str) -> Str { unicode.trim(text.cut('(').0) }

// Returns a name or a location in the one spelling by which it's compared and listed.
pub fn standard_form(text: Str) -> Text {
  script.upper_case(unicode.words(unicode.nfc(text)).join(" "))
}

// Returns who a speaker's line is for. If it's all in parentheses, that's the name.
pub fn speaker_name(text: Str) -> Text {
  name = bare_name(text)
  standard_form(if name.is_empty() { text } else { name })
}

// Returns a speaker's line with another name in place of the one that `speaker_name` reads.
pub fn with_name(text: Str, name: Str) -> Text {
  // The extensions are kept.
  claim if text.bytes.find('(') is some(at) and not bare_name(text).is_empty() {
    result.bytes.ends_with(text.bytes[at..])
  }

  end = if bare_name(text).is_empty() { text.size } else { text.bytes.find_or_end('(') }
  (indent, padded_name) = unicode.split_prefix_where(text[..end], c => c.is_space())
  spaces = unicode.split_suffix_where(padded_name, c => c.is_space()).1
  indent + name + spaces + text[end..]
}

// Whether the line could be a name and its extensions, in any case. A sentence can't, and nor can
// a shout or a transition such as CUT TO:.
pub fn has_name_shape(text: Str) -> Bool {
  name = bare_name(text)
  if ends_like_prose(name) { return false }
  if text.cut('(').1 is some(extension) and not is_parenthesized("({extension}") { return false }
  unicode.display_width(name) <= Kind.speaker.width
}

// A name may end in a period or a closing mark too, as SAM JR., DARLIN' and GUARD [2] do, so each
// kind of ending has its own check.
fn ends_like_prose(text: Str) -> Bool {
  last_word = unicode.split_suffix_where(text, c => not c.is_space()).1

  // A whole sentence, such as „RAUS!“. Only this check looks past a German quote, since that closes
  // nothing without a stop before it.
  sentence = punctuation.split_closing_marks(text, punctuation.may_close).0
  if sentence.last_bytes(4).chars.last() is some(c)
      and (punctuation.is_stop(c) or punctuation.is_wide_stop(c)) {
    return not punctuation.is_title_or_initials(last_word)
  }

  // A quotation with no stop, such as "GET OUT". A single quote could be an apostrophe.
  if text.ends_with(`"`) or text.ends_with("”") { return true }

  // A sentence that breaks off, such as CUT TO:, or a closing mark with no word, as in « PARS ».
  bare_word = unicode.split_suffix_where(last_word, punctuation.is_closing_mark).0
  last = bare_word.chars.last() else return true
  punctuation.is_pause(last)
}

// Whether the line reads as a name even if nobody of that name has spoken, and never as a heading.
pub fn is_sure_name(text: Str) -> Bool {
  has_name_shape(text) and is_in_capitals(bare_name(text)) and after_opener(text) is none
}

expect after_opener("  int./ext.  car - day") == "car - day"
expect after_opener("Interesting.") is none
expect location("int. house - kitchen -- day") == "HOUSE - KITCHEN"
expect location("EXT. DRIVE-IN") == "DRIVE-IN" and location("EXT. BAR -") == "BAR"
expect standard_form(" Rene\u{301}e   Roy") == "RENÉE ROY"
