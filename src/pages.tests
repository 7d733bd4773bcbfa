import ./samples

// Returns each page as one text, with a | between its rows and no indents.
fn paged(text: Str, height: Height) -> List<Text> {
  elements = samples.elements(text)
  paginate(elements, height).map(page => {
    var lines = page.rows.map(row => copy row.text(elements).trim())
    if page.continued_name is some(name) { lines.insert(0, "<{name}>") }
    if page.foot is some(foot) { lines.push(foot.text) }
    lines.join("|")
  })
}

test "a page is filled to its last row, and blank lines at its edges are dropped" {
  expect paged("\nOne.\n\nTwo.\n\n\nThree.\n", 3) == ["One.||Two.", "Three."]
  expect paged(" \n\n", 3).is_empty()
}

test "a heading and a name move to the next page with what they introduce" {
  expect paged("Rain.\n\nINT. BAR\n\nWind.", 4) == ["Rain.", "INT. BAR||Wind."]
  expect paged("Rain.\n\nINT. BAR\n\nMARA\n(low)\nGo.", each(5, 6))
    == ["Rain.", "INT. BAR||MARA|(low)|Go."]
}

test "a speech breaks between sentences, even in the middle of a row" {
  speech = "I waited at the station for hours. Nobody came. Then the last train left without me, and I walked all the way home."
  expect paged("MARA (V.O.)\n{speech}", 4) == [
    "MARA (V.O.)|I waited at the station for hours.|Nobody came.|(MORE)",
    "<MARA (V.O.)>|Then the last train left without|me, and I walked all the way home.",
  ]
}

test "a speech moves whole if its first sentence doesn't fit" {
  expect paged(
    "Rain.\n\nMARA\nI waited and waited for hours for Dr. Ray, who had promised that he would come.",
    5,
  )
    == [
      "Rain.",
      "MARA|I waited and waited for hours for|Dr. Ray, who had promised that he|would come.",
    ]
}

test "a speech isn't split at a period that's inside a sentence" {
  start =
    each("I asked him—Dr. Ray", "I waited there for many hours . . . and", "Bring rope, etc. to")
  expect paged("MARA\nGo. {start} {"on and ".repeat(12)}on.", 3)[0] == "MARA|Go.|(MORE)"
}

test "a long speech in German quotes breaks between its sentences" {
  sentence = "„Geh jetzt nach Hause und komm bitte nie wieder hierher zurück zu uns allen.“"
  sheets = paged("MARA\n" + "{sentence} ".repeat(39) + sentence, standard_height)
  expect sheets[0].ends_with("allen.“|(MORE)") and sheets[1].starts_with("<MARA>|„Geh jetzt")
}

// Returns the pages of a script in which the first has room for two rows of this speech and (MORE).
fn paged_at_foot(speech: Str) -> List<Text> {
  paged("Regen.\n".repeat(49) + "\nMARA\n{speech}", standard_height)
}

test "a speech breaks after each kind of German closing quote" {
  quotation = each("„Geh nach Hause.“", "»Geh nach Hause.«", "‚Geh nach Hause.‘")
  sheets = paged_at_foot(
    "Er sagte: {quotation} Dann ging er ohne ein weiteres Wort die lange Treppe hinunter und hinaus in den Regen."
  )
  expect sheets[0].ends_with("|Er sagte: {quotation}|(MORE)")
  expect sheets[1].starts_with("<MARA>|Dann ging er ohne ein weiteres Wort|")
}

test "a speech isn't split at a title that opens a German quotation" {
  sheets = paged_at_foot(
    "Er kam. „Dr. Roth wartet schon seit Stunden unten vor dem Haus im Regen und will dich endlich unter vier Augen sprechen.“"
  )
  expect sheets[0].ends_with("|Er kam.|(MORE)")
}

test "a French opening quote goes overleaf with its words" {
  sheets = paged_at_foot(
    "Il partit. « Rentre chez toi et ne reviens plus jamais dans cette ville, tu entends, plus jamais, tant que je vivrai. »"
  )
  expect sheets[0].ends_with("|Il partit.|(MORE)") and sheets[1].starts_with("<MARA>|« Rentre")
}

test "a French closing quote inside a German one doesn't begin a page" {
  sheets = paged_at_foot(
    "Geh. „Sie schrieb mir gestern nur flüchtig diese Worte: « Pars vite. »“ Dann ging er die lange Treppe hinunter und hinaus."
  )
  expect sheets[0].ends_with("|Geh.|(MORE)")
}

test "a speech that just fits isn't split" {
  expect paged("MARA\nOne.\nTwo.\n\nRain.", 3) == ["MARA|One.|Two.", "Rain."]
}

test "a direction stays with the words after it" {
  expect paged("MARA\nGo.\n(softly.)\nNow.\nPlease.", 4)
    == ["MARA|Go.|(MORE)", "<MARA>|(softly.)|Now.|Please."]
}

test "a direction stays with the words after it where no sentence ends, as in a song" {
  expect paged("MARA\nla la\n(softly)\nla\nla", 4) == ["MARA|la la|(MORE)", "<MARA>|(softly)|la|la"]
}

test "only a sentence that's longer than a page is broken, with the name on every page" {
  expect paged("MARA\nand\nso\non\nand on", 3)
    == ["MARA|and|(MORE)", "<MARA>|so|(MORE)", "<MARA>|on|and on"]
}

test "action breaks between sentences too, with no marks" {
  sentence = "The rain comes down on the roofs of the old town"
  expect paged("One.\nTwo.\nThree. {sentence} all night.", 3)
    == ["One.|Two.|Three.", "{sentence} all night."]
}

test "where there's nothing to keep a heading with, the page ends with a mark" {
  expect paged("Rain.\n\nINT. BAR\n", 4) == ["Rain.||INT. BAR|(CONTINUED)"]
  expect paged("INT. A\nINT. B\nINT. C\nRain.", 6)
    == ["INT. A||INT. B|(CONTINUED)", "INT. C||Rain."]
}

test "if blank lines push a speech off its heading's page, the name goes with it" {
  expect paged("INT. BAR\n\n\n\nJON\nOne.\nTwo.", 6) == ["INT. BAR|(CONTINUED)", "JON|One.|Two."]
}

test "a heading stays on its page with as little of its scene as can be" {
  expect paged("INT. BAR\nRain.\nWind.", 3) == ["INT. BAR||Rain.", "Wind."]
  expect paged("INT. BAR\nMARA\nGo.\n\nRain.", 4) == ["INT. BAR||MARA|Go.", "Rain."]
  expect paged("INT. BAR\nMARA\nand\nso\non", 5) == ["INT. BAR||MARA|and|(MORE)", "<MARA>|so|on"]
}
