// Text that's pasted or retyped seldom keeps its line breaks, so texts are compared without them.

// Turns each run of spaces, tabs and line breaks into one space, and drops any at the start.
pub fn collapse(text: [u8]) -> List<u8> {
  var out = List<u8>()
  out.reserve(text.size)
  for byte in text {
    if not byte.is_space() {
      out.push(byte)
    } else if out.last() is some(last) and last != ' ' {
      out.push(' ')
    }
  }

  out
}

expect collapse("\n  a grey\r\n\tcafé  ") == "a grey café ".bytes
expect collapse(" \n").is_empty()
