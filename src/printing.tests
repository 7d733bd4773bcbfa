import ./pages { Height }
import ./samples

fn printed(text: Str, height: Height) -> Text {
  elements = samples.elements(text)
  print(elements, pages.paginate(elements, height))
}

test "a split speech is marked on both pages" {
  expect printed("INT. BAR\nMARA\nGo.\nGo now.\nPlease.", 5).lines() == [
    "                                                          1.",
    "",
    "INT. BAR",
    "",
    "                      MARA",
    "          Go.",
    "                      (MORE)",
    "\x0c                                                          2.",
    "",
    "                      MARA (CONT'D)",
    "          Go now.",
    "          Please.",
  ]
}

test "a speech doesn't break after a known title, but can after any other" {
  (title, last_row) = each(("Dr.", "Go home now."), ("Fr.", "Go home now. Ask for Fr."))
  speech = "Go home now. Ask for {title} Brown when you get there, "
    + "and tell them that nobody is coming for us tonight or tomorrow."
  output = print_script(samples.elements("Rain.\n".repeat(49) + "\nMARA\n{speech}"))
  expect output.cut('\x0c').0.lines().last_items(2).map(row => copy row.trim())
    == [last_row, "(MORE)"]
}

expect continued_row("mara (cont'd) (v.o.)").trim() == "MARA (V.O.) (CONT'D)"
expect continued_row("").trim() == "(CONT'D)"
expect continued_row("N".repeat(70)) == "N".repeat(50) + "… (CONT'D)"

// The test below reads only the printed text, as a person would.

type WordCount = Int where 1 <= it <= 12
type Speaker = mara | jon
type Passage = heading | action(List<WordCount>) | speech(Speaker, List<Utterance>) | blank_line
type Utterance = sentence(WordCount) | direction | new_line
type TestHeight = Int where 3 <= it <= 14

// Every word is different, so that one can't stand in for another.
fn sentence(edit serial: Int, words: WordCount) -> Text {
  serial += words
  List.filled_by(words, i => "word{serial - i}").join(" ") + ". "
}

fn write(passages: [Passage]) -> Text {
  var text = "", serial = 0
  for passage in passages {
    match passage {
      :heading => text.add("\nINT. BAR\n")
      :blank_line => text.add("\n")
      :action(sentences) => {
        text.add("\n")
        for words in sentences { text.add(sentence(edit serial, words)) }
        text.add("\n")
      }
      :speech(speaker, utterances) => {
        text.add("\n{speaker.name.upper_ascii()}\n{sentence(edit serial, 2)}")
        for utterance in utterances {
          match utterance {
            :sentence(words) => text.add(sentence(edit serial, words))
            :direction => text.add("\n(beat)\n{sentence(edit serial, 2)}")
            :new_line => text.add("\n{sentence(edit serial, 2)}")
          }
        }

        text.add("\n")
      }
    }
  }

  text
}

fn indent(row: Str) -> Int { row.size - row.trim_start().size }

fn is_heading_or_name(row: Str) -> Bool { row.trim() is "INT. BAR" | "MARA" | "JON" }

test "printed pages keep every word and every rule" (passages: List<Passage>, height: TestHeight) {
  text = write(passages)
  output = printed(text, height)
  sheets = if output.is_empty() { [] } else { output.split('\x0c').map(sheet => sheet.lines()) }
  var words = List<Text>(), speaker = "", is_split = false
  for number, sheet in sheets {
    expect sheet[0].trim() == "{number + 1}." and sheet.all(row => row.size <= 60)
    var body = sheet[2..]
    expect body.size <= height and not is_heading_or_name(body[body.size - 1])

    // A page begins in the middle of a speech exactly when the last one said so.
    expect (body[0].trim() == "{speaker} (CONT'D)") == is_split
    if is_split { body = body[1..] }
    expect (indent(body[0]) is 10 | 16) == is_split

    foot = body[body.size - 1].trim()
    is_split = foot == "(MORE)"
    if foot is "(MORE)" | "(CONTINUED)" { body = body[..body.size - 1] }
    if foot == "(CONTINUED)" and number + 1 < sheets.size {
      expect body.all(row => row.is_empty() or is_heading_or_name(row))
    }

    // If it stops inside a sentence, no sentence ended on it.
    last = body[body.size - 1]
    expect not last.is_empty() and not body[0].is_empty()
    if not last.ends_with(".") and not is_heading_or_name(last) {
      expect not body.any(row => row.contains(".") and not is_heading_or_name(row))
    }

    for row in body {
      if indent(row) == 22 { speaker = row.trim() }
      for word in row.words() { words.push(word) }
    }
  }

  expect words.join(" ") == text.words().list().join(" ")
}

// Pieces that are wide, invisible, joining or unsafe to print, and some that end a sentence.
const odd_pieces: List<Text> = [
  "word ",
  "Go. ",
  "   ",
  "w".repeat(37),
  "東京の夜".repeat(5),
  "。",
  "」",
  "ß",
  "\u{301}",
  "\u{600}",
  "\u{200d}",
  "\u{fe0f}",
  "❤",
  "👍",
  "\u{1f3fd}",
  "\t",
  "\x0c",
  "\x1b",
  "\u{a0}",
  "\u{2028}",
  "\u{3000}",
]

// Returns the characters that a reader should find, in capitals since some types are printed so.
fn visible(text: Str) -> List<Char> {
  text.chars
    .filter(c => not c.is_space())
    .map(c => if c.is_unsafe_to_print() { '?' } else { unicode.upper_char(c) })
}

fn expect_printed_whole(elements: [Element], height: Height) {
  output = print(elements, pages.paginate(elements, height))
  var found = List<Char>()
  for sheet in output.split('\x0c') {
    if sheet.is_empty() { continue }
    expect sheet.lines().size <= height + 2
    for row in sheet.lines()[2..] {
      expect unicode.display_width(row) <= 60 and not row.chars.any(c => c.is_unsafe_to_print())
      is_mark = row.trim() is "(MORE)" | "(CONTINUED)" or row.ends_with("(CONT'D)")
      if not is_mark { found.append(visible(row)) }
    }
  }

  expect found == elements.flat_map(element => visible(element.text))
}

test "odd text of any type is printed whole, and on the page" (
  lines: List<(Kind, List<u8>)>,
  height: TestHeight,
) {
  elements = lines.map(((kind, picks)) => Element {
    text: picks.map(pick => copy odd_pieces[pick % odd_pieces.size]).join(""),
    kind,
  })

  expect_printed_whole(elements, height)
}

test "a long line of any two odd pieces is printed whole, as a name and as its speech" {
  for first in odd_pieces {
    for second in odd_pieces {
      text = "{(first + second).repeat(4)}{"x".repeat(45)}{first}{second}"
      expect_printed_whole([Element { text, kind: :speaker }, Element { text, kind: :speech }], 3)
    }
  }
}

test "a printed page has 54 rows under its number" {
  output = print_script(samples.elements("Rain.\n".repeat(55)))
  expect output.split('\x0c').map(sheet => sheet.lines().size) == [2 + 54, 2 + 1]
}
