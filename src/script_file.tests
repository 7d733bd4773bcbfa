test "chosen types are tagged, and the rest is as it was typed" {
  lines = [Line { text: "[music] " }, Line { text: "" }, Line { text: "GO", chosen: :speech }]
  expect encode(lines) == "[music] \n\n[speech] GO\n"
}

test "a file from another editor is read" {
  expect decode("\u{feff}One\r\nTwo") == [Line { text: "One" }, Line { text: "Two" }]
  expect decode("").is_empty()
}

test "a line that looks like a tag isn't taken for one" {
  line = Line { text: each("[speech] x", "[auto] x", "\u{feff}x"), chosen: each(none, :action) }
  expect decode(encode([line])) == [line]
}

test "a script reads back the same" (paragraphs: List<(Text, Kind?)>) {
  lines = paragraphs.flat_map(((text, chosen)) => script.split_lines(text)
    .map(piece => Line { text: piece, chosen }))
  expect decode(encode(lines)) == lines
}
