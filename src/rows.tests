import ./samples

fn set(text: Str) -> List<Text> {
  elements = samples.elements(text)
  flow(elements, Position { line: 0, offset: 0 }, 100).map(row => row.text(elements))
}

test "each type has its margins, and gets the space above it that the writer left out" {
  speech = "I told you on the phone that I would not be staying."
  expect set("int. bar - day\n   Rain.\nWind.\nMARA\n(low)\n{speech}\n\n\nShe goes.") == [
    "INT. BAR - DAY",
    "",
    "Rain.",
    "Wind.",
    "",
    "                      MARA",
    "                (low)",
    "          I told you on the phone that I",
    "          would not be staying.",
    "",
    "",
    "She goes.",
  ]
}

test "a name like McCLANE is set all in capitals" {
  expect set("HOLLY\nJohn?\nMcCLANE\n(whispering)\nStay down.\n\nDR. DeLUCA (V.O.)\nHe is gone.")
    == [
      "                      HOLLY",
      "          John?",
      "",
      "                      MCCLANE",
      "                (whispering)",
      "          Stay down.",
      "",
      "                      DR. DELUCA (V.O.)",
      "          He is gone.",
    ]
}

test "a heading that wraps has no gap inside it" {
  expect set("INT. {"A".repeat(55)} - DAY") == ["INT. {"A".repeat(55)}", "- DAY"]
}
