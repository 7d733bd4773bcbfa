import ./recognize
import ./samples
import ./script { Line }

fn reported(text: Str) -> Text { report(samples.elements(text)) }

test "each scene lists its speakers once, in order, whatever their extensions" {
  text = "int. bar\nMARA\nGo.\nJON (O.S.)\nNo.\nmara (cont'd)\nNow.\nEXT. ROAD\nINT. BAR\nJON\n(low)\nGone."
  expect reported(text).lines() == [
    "1. INT. BAR",
    "   MARA, JON",
    "2. EXT. ROAD",
    "   (nobody speaks)",
    "3. INT. BAR",
    "   JON",
  ]
}

test "being named, or having only a direction, isn't speaking" {
  expect reported("INT. BAR\nMARA waits.\nJON\n(nods)\n\nHe goes.")
    == "1. INT. BAR\n   (nobody speaks)\n"
}

test "words between two parentheses are still speech, or still action" {
  expect reported("INT. BAR\nMARA\n(laughs) Fine, go. (beat)") == "1. INT. BAR\n   MARA\n"
  expect reported("INT. BAR\nMARA (30) sits down beside JON (40)\nThe door opens.")
    == "1. INT. BAR\n   (nobody speaks)\n"
}

test "a shout in quotes isn't someone who speaks" {
  expect reported("INT. BAR\nMARA\nHe said:\n'GET OUT!'\nSo I did.") == "1. INT. BAR\n   MARA\n"
}

test "a shout in German quotes isn't someone who speaks" {
  expect reported("INT. BAR\nMARA\nEr schrie:\n„RAUS!“\nIch ging.") == "1. INT. BAR\n   MARA\n"
}

test "McCLANE and DeLUCA speak" {
  text = "INT. LOBBY - NIGHT\nHOLLY\nJohn?\nMcCLANE\n(whispering)\nStay down.\n\nDR. DeLUCA (V.O.)\nHe is gone."
  expect reported(text) == "1. INT. LOBBY - NIGHT\n   HOLLY, MCCLANE, DR. DELUCA\n"
}

test "a heading with a name like McCOY in it is listed under a label" {
  expect reported("FADE IN\nINT. McCOY'S BAR\nRain.") == "1. INT. MCCOY'S BAR\n   (nobody speaks)\n"
}

test "a label doesn't swallow the scene under it" {
  expect reported("COLD OPEN\nint. bar - night\nRain hammers the glass.\n\nMARA\nYou are late.")
    == "1. INT. BAR - NIGHT\n   MARA\n"
}

test "speech that's like a heading begins no scene" {
  var lines = samples.lines(
    "INT. HOTEL - DAY\nMARA\nExt. 204, please.\nJON\nExt. 204 - the night desk.\nMARA\nint. bar - night"
  )
  lines[6].chosen = :speech
  elements = recognize.elements(lines)
  expect elements.count(element => element.kind is :speech) == 3
  expect report(elements) == "1. INT. HOTEL - DAY\n   MARA, JON\n"
}

test "an opening is listed only if someone speaks in it" {
  expect reported("VOICE\nListen.") == "Before the first scene\n   VOICE\n"
  expect reported("FADE IN:").is_empty() and reported("").is_empty()
}

// The test below writes a script whose scenes and speakers it knows, and reads only the report.

type Person = mara | elodie | doctor
type Spelling = capitals | extension | marked_by_hand
type Heading = typed | marked_by_hand
type Turn = speech | direction_then_speech | direction_only | speech_after_blank_line

type Passage =
  | scene(Heading)
  | turn(Person, Spelling, Turn)
  | mention(Person)
  | unsaid_name(Person)
  | action_like_heading
  | blank_heading

table name_of(person: Person) -> Str {
  :mara   => "MARA"
  :elodie => "ÉLODIE"
  :doctor => "DR. O'HARA"
}

table loose_name_of(person: Person) -> Str {
  :mara   => " mara "
  :elodie => "e\u{301}lodie"
  :doctor => "Dr.  O'Hara (cont'd)"
}

fn name_line(person: Person, spelling: Spelling) -> Line {
  match spelling {
    :capitals => Line { text: name_of(person) }
    :extension => Line { text: "{name_of(person)} (V.O.)" }
    :marked_by_hand => Line { text: loose_name_of(person), chosen: :speaker }
  }
}

fn lines_of(passage: Passage) -> List<Line> {
  match passage {
    :scene(:typed) => [Line { text: "int. bar" }]
    :scene(:marked_by_hand) => [Line { text: "Later", chosen: :heading }]
    :mention(person) => [Line { text: "{name_of(person)} waits." }]
    :unsaid_name(person) => [Line { text: name_of(person), chosen: :speaker }]
    :action_like_heading => [Line { text: "INT. BAR", chosen: :action }]
    :blank_heading => [Line { text: " ", chosen: :heading }]
    :turn(person, spelling, turn) => [name_line(person, spelling)] + match turn {
      :speech => samples.lines("Go.")
      :direction_then_speech => samples.lines("(low)\n(slowly)\nGo.")
      :direction_only => samples.lines("(nods)")
      :speech_after_blank_line => samples.lines("(low)\n") + [Line { text: "GO", chosen: :speech }]
    }
  }
}

test "the report names those who were given words in each scene" (passages: List<Passage>) {
  var lines = List<Line>(), titles: List<Text> = ["Before the first scene"]
  var casts: List<List<Text>> = [[]]
  for passage in passages {
    lines.append(lines_of(passage) + [Line { text: "" }])
    if passage is :scene(heading) {
      titles.push("{titles.size}. {if heading is :typed { "INT. BAR" } else { "LATER" }}")
      casts.push([])
    } else if passage is :turn(person, _, turn) and turn is not :direction_only {
      casts[casts.size - 1].push_unique(name_of(person))
    }
  }

  var expected = ""
  for number, cast in casts {
    if number == 0 and cast.is_empty() { continue }
    names = if cast.is_empty() { "(nobody speaks)" } else { cast.join(", ") }
    expected.add("{titles[number]}\n   {names}\n")
  }

  expect report(recognize.elements(lines)) == expected
}

test "with no blank lines, each turn is its speaker's, however the one before it ended" (
  turns: List<(Person, Bool, List<Bool>)>,
) {
  var text = "INT. BAR", cast = List<Text>()
  for (person, has_extension, are_words) in turns {
    if are_words.is_empty() { continue }
    text.add("\n{name_of(person)}{if has_extension { " (on phone)" } else { "" }}")
    for is_words in are_words {
      text.add(if is_words { "\nGo." } else { "\n(nods)" })
    }

    if are_words.has(true) { cast.push_unique(name_of(person)) }
  }

  expect list(samples.elements(text)) == [Scene { number: 1, line: 0, speakers: cast }]
}
