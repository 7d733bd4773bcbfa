test "chosen types are tagged, and the rest is as it was typed" {
  lines = [Line { text: "[music] " }, Line { text: "" }, Line { text: "GO", chosen: :speech }]
  expect encode(lines) == "[music] \n\n[speech] GO\n"
}

test "a file from another editor is read" {
  expect decode("\u{feff}One\r\nTwo") == [Line { text: "One" }, Line { text: "Two" }]
  expect decode("").is_empty()
}

test "a line that looks like a tag isn't taken for one" {
  line = Line { text: each("[speech] x", "[auto] x", "\u{feff}x"), chosen: each(none, :action) }
  expect decode(encode([line])) == [line]
}

test "a script reads back the same" (paragraphs: List<(Text, Kind?)>) {
  lines = paragraphs.flat_map(((text, chosen)) => script.split_lines(text)
    .map(piece => Line { text: piece, chosen }))
  expect decode(encode(lines)) == lines
}

const fragments: List<Text> = [
  "INT. A",
  "[heading] ",
  "[auto] ",
  " ",
  "\n",
  "\r",
  "\r\n",
  byte_order_mark,
]

const line_ends: List<Text> = ["\n", "\r\n", "\r"]

test "joined scripts read the same whether or not each began with a byte order mark" (
  scripts: List<(Bool, List<u8>, u8)>,
) {
  var plain = "", marked = ""
  for (has_mark, choices, end) in scripts {
    var text = choices.map(choice => copy fragments[choice % fragments.size]).join("")
    if not text.is_empty() { text.add(line_ends[end % line_ends.size]) }
    plain.add(text)
    marked.add(if has_mark { byte_order_mark + text } else { text })
  }

  expect decode(marked) == decode(plain)
}

test "an empty script's byte order mark adds nothing, wherever it's joined" {
  (before, after) = (each("", "One\n", "One\r"), each("", "Two", "\nTwo"))
  expect decode(before + byte_order_mark.repeat(2) + after) == decode(before + after)
}

test "a byte order mark is kept anywhere but at the very start of a line" {
  for start in [" ", "x", "[auto] ", "[speech] "] {
    file = "One\n{start}\u{feff}x\u{feff}\n"
    expect encode(decode(file)) == file
  }
}
