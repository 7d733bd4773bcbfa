import ./pages { Height }
import ./samples

fn printed(text: Str, height: Height) -> Text {
  elements = samples.elements(text)
  print(elements, pages.paginate(elements, height))
}

test "a split speech is marked on both pages" {
  expect printed("INT. BAR\nMARA\nGo.\nGo now.\nPlease.", 5).lines() == [
    "                                                          1.",
    "",
    "INT. BAR",
    "",
    "                      MARA",
    "          Go.",
    "                      (MORE)",
    "\x0c                                                          2.",
    "",
    "                      MARA (CONT'D)",
    "          Go now.",
    "          Please.",
  ]
}

expect continued_row("mara (cont'd) (v.o.)").trim() == "MARA (V.O.) (CONT'D)"
expect continued_row("").trim() == "(CONT'D)"
expect continued_row("N".repeat(70)) == "N".repeat(50) + "… (CONT'D)"

// The test below reads only the printed text, as a person would.

type WordCount = Int where 1 <= it <= 12
type Speaker = mara | jon
type Passage = heading | action(List<WordCount>) | speech(Speaker, List<Utterance>) | blank_line
type Utterance = sentence(WordCount) | direction | new_line
type TestHeight = Int where 3 <= it <= 14

// Every word is different, so that one can't stand in for another.
fn sentence(edit serial: Int, words: WordCount) -> Text {
  serial += words
  List.filled_by(words, i => "word{serial - i}").join(" ") + ". "
}

fn write(passages: [Passage]) -> Text {
  var text = "", serial = 0
  for passage in passages {
    match passage {
      :heading => text.add("\nINT. BAR\n")
      :blank_line => text.add("\n")
      :action(sentences) => {
        text.add("\n")
        for words in sentences { text.add(sentence(edit serial, words)) }
        text.add("\n")
      }
      :speech(speaker, utterances) => {
        text.add("\n{speaker.name.upper_ascii()}\n{sentence(edit serial, 2)}")
        for utterance in utterances {
          match utterance {
            :sentence(words) => text.add(sentence(edit serial, words))
            :direction => text.add("\n(beat)\n{sentence(edit serial, 2)}")
            :new_line => text.add("\n{sentence(edit serial, 2)}")
          }
        }

        text.add("\n")
      }
    }
  }

  text
}

fn indent(row: Str) -> Int { row.size - row.trim_start().size }

fn is_heading_or_name(row: Str) -> Bool { row.trim() is "INT. BAR" | "MARA" | "JON" }

test "printed pages keep every word and every rule" (passages: List<Passage>, height: TestHeight) {
  text = write(passages)
  output = printed(text, height)
  sheets = if output.is_empty() { [] } else { output.split('\x0c').map(sheet => sheet.lines()) }
  var words = List<Text>(), speaker = "", is_split = false
  for number, sheet in sheets {
    expect sheet[0].trim() == "{number + 1}." and sheet.all(row => row.size <= 60)
    var body = sheet[2..]
    expect body.size <= height and not is_heading_or_name(body[body.size - 1])

    // A page begins in the middle of a speech exactly when the last one said so.
    expect (body[0].trim() == "{speaker} (CONT'D)") == is_split
    if is_split { body = body[1..] }
    expect (indent(body[0]) is 10 | 16) == is_split

    foot = body[body.size - 1].trim()
    is_split = foot == "(MORE)"
    if foot is "(MORE)" | "(CONTINUED)" { body = body[..body.size - 1] }
    if foot == "(CONTINUED)" and number + 1 < sheets.size {
      expect body.all(row => row.is_empty() or is_heading_or_name(row))
    }

    // If it stops inside a sentence, no sentence ended on it.
    last = body[body.size - 1]
    expect not last.is_empty() and not body[0].is_empty()
    if not last.ends_with(".") and not is_heading_or_name(last) {
      expect not body.any(row => row.contains(".") and not is_heading_or_name(row))
    }

    for row in body {
      if indent(row) == 22 { speaker = row.trim() }
      for word in row.words() { words.push(word) }
    }
  }

  expect words.join(" ") == text.words().list().join(" ")
}
