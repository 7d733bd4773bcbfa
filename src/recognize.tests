import ./samples

table letter(kind: Kind) -> Str {
  :heading   => "H"
  :action    => "A"
  :speaker   => "N"
  :direction => "D"
  :speech    => "S"
}

// Returns a letter for each line's type, or a dot if it's blank. N is a speaker's name.
fn letters(lines: [Line], typing: Size? = none) -> Text {
  elements(lines, typing)
    .map(element => if element.is_blank() { "." } else { letter(element.kind) })
    .join("")
}

fn kinds(text: Str, typing: Size? = none) -> Text { letters(samples.lines(text), typing) }

test "a scene is recognized with or without blank lines" {
  expect kinds("INT. BAR - DAY\n\nRain.\n\nMARA\n(low)\nGo.\nNow.\n\nHe goes.") == "H.A.NDSS.A"
  expect kinds("INT. BAR - DAY\nRain.\nMARA\nGo.\nJON\nNo.\next. street") == "HANSNSH"
}

test "headings open with INT or EXT, in any case" {
  expect kinds(each("INT. BAR", "ext bar", "I/E. CAR", "Int./Ext. car", "  EXT.BAR")) == "H"
  expect kinds(each("Interior decorators arrive.", "EXTRA!", "INT")) == "A"
}

test "names may have titles, numbers, accents and extensions" {
  name = each("DR. O'HARA", "COP #2", "ÉLODIE", "J.J.", "SAM JR.", "Q", "JON (on phone) (V.O.)")
  expect kinds("{name}\nHello.") == "NS"
}

test "capitals alone don't make a speaker" {
  text = each("BANG!", "CUT TO:", "FADE OUT.", "1984", "MARA (30) enters", "A".repeat(39))
  expect kinds("{text}\nSmoke.") == "AA"
  expect kinds("THE END") == "A"
  expect kinds("LATER\n\nSmoke.") == "A.A"
  expect kinds("BLACK\nINT. BAR") == "AH"
}

test "a prefix such as Mc excuses no other small letter, and overrules no choice" {
  var lines = samples.lines(
    "INT. LOBBY - NIGHT\nMcClane\nwaits.\n\nMcCLANE ducks\nGlass falls.\n\nMcCLANE\nStay down."
  )
  lines[7].chosen = :action
  expect letters(lines) == "HAA.AA.AA"
}

test "a heading with a name like McCOY in it is in capitals" {
  expect kinds("FADE IN\nINT. McCOY'S BAR\nRain.") == "AHA"
}

// The tests below put a word for the @ in each of these names, and the name in each of these
// places.
const name_forms: List<Text> = [
  "@", " @ JR.", "DR. @", "DR.@", "ÉVA @'S SON", "LEE-@", "@/@", "AL ‘@’",
]

const places_for_capitals: List<Text> = [
  "@",
  "@\n",
  "@\nGo.",
  "JON\nHi.\n@ (V.O.)\nGo.",
  "FADE IN\nINT.@\nRain.",
  "JON\n(low)\nEXT. @",
]

const prefixes: List<Text> = ["Mc", "Mac", "De", "Di", "Du", "La", "Le"]

// Returns the types of each such script, while its last line is being typed.
fn kinds_with_word(word: Str) -> List<Text> {
  places_for_capitals.flat_map(place => name_forms.map(form => {
    kinds(place.replace("@", form.replace("@", word)), typing: place.count("\n"))
  }))
}

test "a prefix before capitals is read as capitals are, in any word of a name or a heading" {
  word = each(prefixes) + each("COY", "X", "ÉON", "E\u{301}ON")
  expect kinds_with_word(word) == kinds_with_word("SMITH")
}

test "any other small letter keeps a word from being in capitals" {
  expected = kinds_with_word("Smith")
  for prefix in prefixes {
    for form in ["@", "@ COY", "@-COY", "@2", "@coy", "@Coy", "@COy", "@@COY", "@CO@Y"] {
      expect kinds_with_word(form.replace("@", prefix)) == expected
    }

    for start in ["A", "É", "E\u{301}", "2"] {
      expect kinds_with_word("{start}{prefix}COY") == expected
    }
  }

  for other in ["mc", "mC", "MaC", "MAc", "Ma", "de", "Da", "Del", "Van"] {
    expect kinds_with_word("{other}COY") == expected
  }
}

test "a sentence's punctuation rules out a name, whatever closes it" {
  for mark in ".!?…:;,-–—。！？".chars {
    for closer in ["", "'", "’", `"`, "”", "»", " »", "]", "」", "'”"] {
      expect kinds("GET OUT{mark}{closer}\nSmoke.") == "AA"
    }
  }

  expect kinds("{each("DARLIN'", "JON ‘DOC’", "GUARD [2]")}\nHello.") == "NS"
}

test "a German closing quote rules out a name just when it closes a sentence" {
  quote = each("“", "‘", "«")
  for closers in ["{quote}", "{quote}“", "’{quote}", "{quote}]", " »{quote}"] {
    for stop in ".!?…。！？".chars {
      expect kinds("„RAUS{stop}{closers}\nRauch.") == "AA"
      expect kinds("„RAUS{stop}{closers} (laut)\nRauch.") == "AA"
    }
  }

  expect kinds("JON „DOC{quote}\nHallo.") == "NS"
}

test "someone who has spoken is recognized in lower case" {
  expect kinds("mara\nHi.\n\nMARA\nHi.\n\nmara\nHi.") == "AA.NS.NS"
}

test "what follows a name is said, however it looks" {
  expect kinds("MARA\nNO\n(beat)\nJON\nWait.") == "NSDNS"
  expect kinds("MARA\nExt. 204, please.") == "NS"
}

test "under a direction, only what's in capitals and would be a speaker under speech is one" {
  for (line, under_speech, under_direction) in [
    ("McCOY (on phone)", "NS", "NS"),
    ("mara", "NS", "SS"),
    ("GET OUT!", "SS", "SS"),
    ("INT. VOICE", "HA", "HA"),
    ("INT. VOICE (on phone)", "HA", "SS"),
  ] {
    expect kinds("MARA\nGo.\n{line}\nWait.") == "NS{under_speech}"
    expect kinds("MARA\n(low)\n{line}\nWait.") == "ND{under_direction}"
  }
}

test "a label over a heading in lower case is action" {
  expect kinds("COLD OPEN\nint. bar - night\nRain hammers the glass.\n\nMARA\nYou are late.")
    == "AHA.NS"
}

const dashes: List<Text> = ["-", "--", "–", "—"]

const times: List<Text> = [
  "day", "night", "morning", "afternoon", "evening", "dawn", "dusk", "later", "continuous",
]

// Returns the types with this line under a label, a name in dialogue, a direction and a chosen
// name.
fn kinds_where_speech_is_due(line: Str) -> Text {
  var lines = samples.lines(
    "COLD OPEN\n{line}\nRain.\n\nAL\nHi.\nJON\n{line}\n\nAL\n(low)\n{line}\n\nAl\n{line}"
  )
  lines[lines.size - 2].chosen = :speaker
  letters(lines)
}

test "an opener, a dash and a time make a heading under any line, in any case" {
  for start in [
    "int. bar",
    " Ext bar",
    "i/e. car - back seat",
    "Int./Ext.van",
    "INT. BAR",
    "int.",
  ] {
    for dash in dashes {
      for time in times {
        title_case = time[..1].upper_ascii() + time[1..]
        for ending in [
          " {dash} {time}",
          "  {dash}  {title_case}  ",
          "\t{dash}\u{a0}{time.upper_ascii()}",
        ] {
          expect kinds_where_speech_is_due(start + ending) == "AHA.NSSH.NDH.NH"
        }
      }
    }
  }
}

test "a line that lacks the opener, the spaced dash or the final time is still said" {
  for form in [
    "ext. 204 night",
    "ext. 204@night",
    "ext. 204 @night",
    "ext. 204@ night",
    "ext.@ night",
    "ext. 204 @-- night",
    "ext. 204 @",
    "ext. 204 @ noon",
    "ext. 204 @ tonight",
    "ext. 204 @ nights",
    "ext. 204 @ night.",
    "ext. 204 @ at night",
    "ext. 204 @ night desk",
    "ext. 204 @ night @ please",
    "extra @ night",
    "see you @ later",
  ] {
    for dash in dashes {
      expect kinds_where_speech_is_due(form.replace("@", dash)) == "NSS.NSNS.NDS.NS"
    }
  }
}

test "parentheses make a direction only in dialogue, and only around the whole line" {
  expect kinds("(A note.)\n\nMARA\n(laughs) Fine.\n(still typ") == "A.NSD"
}

table Piece | text: Str {
  aside     | "(low)"
  nested    | "(to Jon (40) only)"
  words     | "so it goes"
  space     | " "
}

test "a line is a direction, or a name's extensions, just if no words are outside parentheses" (
  pieces: List<Piece>,
) {
  unfinished = each("", "(to", "(to Jon (40) on")
  text = "(beat)" + pieces.map(piece => copy piece.text).join("") + unfinished
  has_words = pieces.has(:words)
  expect kinds("MARA\n{text}") == if has_words { "NS" } else { "ND" }
  expect kinds("MARA {text}\nGo.") == if has_words { "AA" } else { "NS" }
}

test "a name that's being typed doesn't wait for its speech" {
  expect kinds("MARA", typing: 0) == "N"
  expect kinds("MARA\n\nRain.", typing: 1) == "N.A"
  expect kinds("BOOM\n\n", typing: 2) == "A.."
  expect kinds("MARA\nHi.\n\n{each("A", "IN", "EXT", "Mara")}", typing: 3) == "NS.A"
}

test "a chosen type stands, whatever the wording and the neighbors" {
  var lines = samples.lines("INT. BAR\n\nMARA\n(low)\nGo.\n\nRain.")
  (index, kind) = (each(0..7), each(Kind.all))
  lines[index].chosen = kind
  expect elements(lines, typing: each(0..7))[index].kind == kind
}

test "neighbors follow a chosen type" {
  var lines = samples.lines("BOOM\nSmoke.\n\n美咲\n行け。\n\n美咲\n今。")
  expect letters(lines) == "NS.AA.AA"
  lines[1].chosen = :action
  lines[3].chosen = :speaker
  expect letters(lines) == "AA.NS.NS"
}
