import ./samples

fn reported(text: Str) -> Text { report(samples.elements(text)) }

test "each scene lists its speakers once, in order, whatever their extensions" {
  text = "int. bar\nMARA\nGo.\nJON (O.S.)\nNo.\nmara (cont'd)\nNow.\nEXT. ROAD\nINT. BAR\nJON\n(low)\nGone."
  expect reported(text).lines() == [
    "1. INT. BAR",
    "   MARA, JON",
    "2. EXT. ROAD",
    "   (nobody speaks)",
    "3. INT. BAR",
    "   JON",
  ]
}

test "being named, or having only a direction, isn't speaking" {
  expect reported("INT. BAR\nMARA waits.\nJON\n(nods)\n\nHe goes.")
    == "1. INT. BAR\n   (nobody speaks)\n"
}

test "an opening is listed only if someone speaks in it" {
  expect reported("VOICE\nListen.") == "Before the first scene\n   VOICE\n"
  expect reported("FADE IN:").is_empty() and reported("").is_empty()
}
