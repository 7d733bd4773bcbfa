import ./samples

// Lists the line and offset of each place that `next` stops at, going on from `from`.
fn stops(from: Position, next: fn(Position) -> Position?) -> List<(Int, Int)> {
  var found = List<(Int, Int)>(), at = from
  while next(at) is some(place) {
    found.push((place.line, place.offset))
    at = place
  }

  found
}

test "a word starts after any kind of space, and across blank lines" {
  lines = samples.lines(" Go,  é-b\n\n \n東\u{3000}x\ty. ")
  starts: List<(Int, Int)> = [(0, 1), (0, 6), (3, 0), (3, 6), (3, 8)]
  expect stops(script.start, at => word_after(lines, at)) == starts
  expect stops(Position { line: 3, offset: 11 }, at => word_before(lines, at)) == starts.reversed()
}

test "from inside a word, the one before is its own start" {
  (lines, inside) = (samples.lines("One three four"), Position { line: 0, offset: 6 })
  expect word_before(lines, inside)?.offset == 4 and word_after(lines, inside)?.offset == 10
}

test "no word starts between a space and its accent" {
  lines = samples.lines("a \u{301} b")
  expect word_after(lines, script.start)?.offset == 5
}

test "a very long word or run of spaces is crossed in one pass" {
  lines = samples.lines("a".repeat(200_000) + " ".repeat(200_000) + "b")
  last = Position { line: 0, offset: 400_000 }
  expect word_after(lines, script.start) == last and word_before(lines, last) == script.start
}
