// Pasting often swaps one kind of space for another, such as a no-break space for a plain one. So
// before texts are compared, each of Unicode's other spaces and line breaks is made plain.
part proofs/unicode_spaces

// Gives each byte of such a character a plain space, so that every other byte keeps its position.
pub fn make_plain(text: Str) -> Text {
  claim result.bytes == plain(text.bytes)

  var out = copy text.bytes
  for at, byte in text.bytes {
    invariant out.size == text.size and every i, each in out {
      each == if is_in_space(text.bytes, i, at) { ' ' } else { text[i] }
    }

    size = space_size(byte, text.get(at + 1) else 0, text.get(at + 2) else 0)
    if size > 0 { out[at] = ' ' }
    if size > 1 { out[at + 1] = ' ' }
    if size > 2 { out[at + 2] = ' ' }
  }

  out.into_text() else panic("only whole characters are replaced")
}

expect make_plain("é\u{a0}a\u{2028}\n") == "é  a   \n"

test "it changes just the white space that ASCII's functions don't know" {
  for n in 0..=0x10FFFF {
    char = Char.of(u32(n)) else continue
    text = "{char}"
    is_other_space = char.is_space() and not text.bytes[0].is_space()
    expect make_plain(text) == if is_other_space { " ".repeat(text.size) } else { text }
  }
}

// How many bytes such a character has, if these three begin with one.
table space_size(first: u8, second: u8, third: u8) -> Int {
  0x0B | _    | _            => 1  // Vertical tab, which is Word's line break
  0xC2 | 0x85 | _            => 2  // Next line
  0xC2 | 0xA0 | _            => 2  // No-break space
  0xE1 | 0x9A | 0x80         => 3  // Ogham space mark
  0xE2 | 0x80 | 0x80..=0x8A  => 3  // En quad to hair space
  0xE2 | 0x80 | 0xA8 or 0xA9 => 3  // Line and paragraph separators
  0xE2 | 0x80 | 0xAF         => 3  // Narrow no-break space
  0xE2 | 0x81 | 0x9F         => 3  // Medium mathematical space
  0xE3 | 0x80 | 0x80         => 3  // Ideographic space
  _    | _    | _            => 0
}

// What `make_plain` returns, for claims.
pub spec fn plain(text: [u8]) -> [u8] {
  opaque

  claim result.size == text.size
  claim every i, byte in result {
    byte == if is_in_space(text, i, text.size) { ' ' } else { text[i] }
  }

  range_list(0, text.size)
    .map(i => if is_in_space(text, i, text.size) { u8(' ') } else { text.get(i) else 0 })
}

// Whether the byte at `i` is part of such a character, which starts before `limit`.
spec fn is_in_space(text: [u8], i: Int, limit: Int) -> Bool {
  (i < limit and space_size_at(text, i) > 0)
    or (i - 1 < limit and space_size_at(text, i - 1) > 1)
    or (i - 2 < limit and space_size_at(text, i - 2) > 2)
}

spec fn space_size_at(text: [u8], at: Int) -> Int {
  space_size(text.get(at) else 0, text.get(at + 1) else 0, text.get(at + 2) else 0)
}
