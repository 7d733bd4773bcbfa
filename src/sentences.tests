// Returns the text with a | wherever a sentence ends.
fn marked(text: Str) -> Text {
  var result = copy text, end = text.size
  while last_end(text, 0, end) is some(offset) {
    result.insert(offset, "|")
    end = offset - 1
  }

  result
}

expect marked("Go. Now!  Why? no. And") == "Go. |Now!  |Why? |no. |And"
expect marked(`He said "Go." So did I. I can't.`) == `He said "Go." |So did I. |I can't.|`
expect marked(`Ask "Dr. J. Ray" at 9 a.m. for $2.50.`) == `Ask "Dr. J. Ray" at 9 a.m. for $2.50.|`
expect marked(`Well... maybe… No. "Why?" she asks`) == `Well... maybe… |No. |"Why?" she asks`
expect marked("「行け。」なぜ！？今") == "「行け。」|なぜ！？|今"
expect last_end("Go. Now. Run.", 4, 8) is none
