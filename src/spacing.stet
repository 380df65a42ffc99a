// Text that's pasted or retyped seldom keeps its line breaks, so texts are compared without them.

// Turns each run of spaces, tabs and line breaks into one space, and drops any at the start.
pub fn collapse(text: [u8]) -> List<u8> {
  var out = List<u8>()
  out.reserve(text.size)
  for byte in text {
    if not byte.is_space() {
      out.push(byte)
    } else if out.last() is some(last) and last != ' ' {
      out.push(' ')
    }
  }

  out
}

expect collapse("\n  a grey\r\n\tcafé  ") == "a grey café ".bytes
expect collapse(" \n").is_empty()

// Returns where the byte `collapsed[at]`, which isn't a space, is in the text that was collapsed.
pub fn original_position(text: [u8], collapsed: [u8], at: Size) -> Size {
  var to_skip = collapsed[..at].count(byte => byte != ' ')
  for position, byte in text {
    to_skip -= Int(not byte.is_space())  // A branch here would be mispredicted at most words.
    if to_skip < 0 { return position }
  }

  panic("collapsing only changes spaces")
}

expect original_position("\n a \r\n bc", "a bc", 3) == 8
