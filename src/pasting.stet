// Many websites and editors tidy the text that's pasted into them. If that could turn one of a
// spot's variants into the other, a leak could be traced to the wrong judge.
import unicode

// Straightens quotes, drops invisible characters, and then composes accents.
pub fn tidy(text: Str) -> Text {
  var out = ""
  for char in text.chars {
    match char {
      '‘' | '’' => out.push('\'')
      '“' | '”' => out.push('"')
      else => if not unicode.is_default_ignorable(char) { out.push_char(char) }
    }
  }

  unicode.nfc(out)
}

expect tidy("“Zoe\u{200b}\u{308} didn’t ‘har\u{ad}bour’ it.”")
  == "\"Zo\u{eb} didn't 'harbour' it.\""

expect tidy("«ﬁne» – „so“…") == "«ﬁne» – „so\"…"

// Tidies a text, and turns each run of white space into one space, even at either end.
pub fn read_loosely(text: Str) -> Text {
  var out = ""
  for char in tidy(text).chars {
    if not char.is_space() { out.push_char(char) } else if not out.ends_with(" ") { out.push(' ') }
  }

  out
}

expect read_loosely("\n\tZoe\u{308} \u{200b}\u{a0}didn’t\u{2028}\r\n") == " Zo\u{eb} didn't "

// Given pieces that have each been read loosely, returns how they read together. A run of spaces
// may cross from one to the next, and an accent may belong to an earlier piece's letter.
pub fn join_loose(pieces: [Str]) -> Text {
  // Nothing composes across a space, so only a word that's at a join needs composing again.
  var out = "", word = ""
  for piece in pieces {
    first_space = piece.bytes.find(' ') else piece.size
    word.add(piece[..first_space])
    last_space = piece.bytes.find_last(' ') else continue
    out.add(unicode.nfc(word))
    out.add(piece[first_space + Int(out.ends_with(" "))..last_space + 1])
    word = copy piece[last_space + 1..]
  }

  out + unicode.nfc(word)
}

expect join_loose([" a ", "", " e", "\u{301}"]) == " a \u{e9}"
