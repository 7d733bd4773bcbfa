// What a script is made of.

pub data Line { text: Text }

// A place in a script. `offset` counts bytes from the start of the line.
pub data Position { line: Size, offset: Size }

// Splits text at LF, CR LF or CR, which is what terminals send in a paste. There's always one more
// piece than there are line breaks.
pub fn split_lines(text: Str) -> List<Text> {
  text.replace("\r\n", "\n").replace("\r", "\n").split('\n').map(piece => copy piece)
}

expect split_lines("a\r\nb\rc\n") == ["a", "b", "c", ""]
expect split_lines("") == [""]
