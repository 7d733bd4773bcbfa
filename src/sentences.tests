// Returns the text with a | wherever a sentence ends.
fn marked(text: Str) -> Text {
  var result = copy text, end = text.size
  while last_end(text, 0, end) is some(offset) {
    result.insert(offset, "|")
    end = offset - 1
  }

  result
}

expect marked("Go. Now!  Why? no. And") == "Go. |Now!  |Why? |no. |And"
expect marked(`He said "Go." So did I. I can't.`) == `He said "Go." |So did I. |I can't.|`
expect marked(`Ask "Dr. J. Ray" at 9 a.m. for $2.50.`) == `Ask "Dr. J. Ray" at 9 a.m. for $2.50.|`
expect marked(`Well... maybe… No. "Why?" she asks`) == `Well... maybe… |No. |"Why?" she asks`
expect marked("「行け。」なぜ！？今") == "「行け。」|なぜ！？|今"
expect last_end("Go. Now. Run.", 4, 8) is none

// The test below writes sentences whose ends it knows, with periods inside them too.

const lead_ins: List<Text> = [
  "", "Ask ", "Ask (", "So—", "So--", "An ex-", "So...", "So…", "Al/", "¿",
]

const subjects: List<Text> = [
  "Dr. Ray", "Sen. Ray", "J.-P. Roy", "No. 5", "Oak Ave. and", "Rope, etc. and", "Ph.D. work",
  "Well... maybe", "Well . . . maybe", "« Quoi ? » dit Al",
]

const endings: List<Text> = [
  "now.",
  "now?!",
  "can't.",
  "no.",
  "1st.",
  "so-so.",
  "cafe\u{301}s.",
  "etc.",
  "now...",
  "now . . .",
  `"now."`,
  "« ici. »",
]

test "a sentence ends at its end, and nowhere inside it" {
  for lead_in in lead_ins {
    for subject in subjects {
      for ending in endings {
        sentence = "{lead_in}{subject} {ending}"

        // Between a stop and a space, « is taken for a German closing quote, even if it's French.
        expected = sentence.replace("...« ", "...« |").replace("…« ", "…« |")
        expect marked("{sentence} {sentence}") == "{expected} |{expected}|"
      }
    }
  }
}

// Expects a sentence's end at each | and nowhere else, with this quote in place of each @.
fn expect_ends(form: Str, quote: Str) {
  expected = form.replace("@", quote)
  expect marked(expected.replace("|", "")) == expected
}

test "a German closing quote counts as ” does, after any stop and among any closing marks" {
  quote = each("”", "“", "‘", "«")
  for closers in ["@", "@@", "‘@", "@«", ")@", "@)", "’@]", "»@", `@"`] {
    for stop in [".", "!", "?", "?!", "…", "..."] {
      expect_ends("„Geh{stop}{closers}  |Dann ging er{stop}{closers}|", quote)
      expect_ends("„Geh{stop}{closers} sagt er. |„Nein{stop}{closers}, Jon", quote)
    }

    expect_ends("行け。{closers} |なぜ！？{closers}|", quote)
    expect_ends("Im „Adler{closers} Bier, „Wein,{closers} Tee", quote)
  }
}

test "a sentence's spaced last mark stays with it, whatever closes it" {
  for closers in ["", "”", "“", "‘", "«", "»", `"`, ")", "‘“)"] {
    expect_ends("« Pars. »@ |Well . . .@ |Quoi ? !@|", closers)
  }
}

test "a title, an initial or a short form is seen behind any opening quotes" {
  quote = each(`"`, "'", "“", "‘", "«", "„", "‚", "»", "„‚", "(»")
  for subject in ["Dr. Ray", "Prof. Ray", "J.-P. Roy", "z.B. Al", "No. 5", "etc. and"] {
    expect_ends("Go. |@{subject} now.|", quote)
  }
}

test "an opening quote ends no sentence, and stays with the words after it" {
  for form in [
    "Go. |@Now",
    "Go. |@ Now",
    "Go. |@@ Now",
    "Go.” |(@ Now",
    "Go. » |@ Now",
    "Go. |@",
    "Go.@Now",
    "行け。|@今",
    "行け。」|@@今",
    "行け。|@”今",
  ] {
    for quote in ["“", "‘", "«"] { expect_ends(form, quote) }
  }
}
