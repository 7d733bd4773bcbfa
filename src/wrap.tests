fn wrapped(text: Str, columns: Size) -> List<Text> {
  var rows = List<Text>(), start = 0
  while start < text.size {
    end = row_end(text, start, columns)
    rows.push(text[start..end])
    start = end
  }

  rows
}

expect wrapped("one two three", 7) == ["one two ", "three"]
expect wrapped("one two three", 6) == ["one ", "two ", "three"]
expect wrapped("    one    two   ", 3) == ["    one    ", "two   "]
expect wrapped("a abcdefgh", 3) == ["a ", "abc", "def", "gh"]
expect wrapped("東京の夜", 5) == ["東京", "の夜"]
expect wrapped("e\u{301}e\u{301}e\u{301}", 2) == ["e\u{301}e\u{301}", "e\u{301}"]
expect wrapped("\u{200d} aaaa", 4) == ["\u{200d} ", "aaaa"]
expect wrapped("x\u{1f3fd}\u{1f3fd}", 4) == ["x\u{1f3fd}", "\u{1f3fd}"]
expect printable("a\tb\x0c\x1b[2J") == "a b ?[2J"

test "rows fit, and together they're the whole text" (text: Text) {
  rows = wrapped(text, 4)
  expect rows.join("") == text
  for row in rows { expect unicode.display_width(printable(row).trim()) <= 4 }
}

test "rows fit whatever invisible and joining characters they have" {
  odd = [
    "a",
    " ",
    "\t",
    "\x01",
    "\u{200d}",
    "\u{301}",
    "\u{fe0f}",
    "\u{202e}",
    "\u{3000}",
    "❤",
    "👍",
    "\u{1f3fd}",
  ]
  for a in odd {
    for b in odd {
      for c in odd {
        for text in ["{a}{b}{c}xx", "{a}{b}{c}xxx", "xx{a}{b}{c}x"] {
          for row in wrapped(text, 4) { expect unicode.display_width(printable(row).trim()) <= 4 }
        }
      }
    }
  }
}
