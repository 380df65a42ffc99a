// Many websites and editors tidy the text that's pasted into them. An upload is refused if that
// could turn one of a spot's variants into the other, and loose reading starts by doing the same.
import unicode

// Straightens quotes, drops invisible characters, and then composes accents.
pub fn tidy(text: Str) -> Text {
  var out = ""
  for char in text.chars {
    match char {
      '‘' | '’' => out.push('\'')
      '“' | '”' => out.push('"')
      else => if not unicode.is_default_ignorable(char) { out.push_char(char) }
    }
  }

  unicode.nfc(out)
}

expect tidy("“Zoe\u{200b}\u{308} didn’t ‘har\u{ad}bour’ it.”")
  == "\"Zo\u{eb} didn't 'harbour' it.\""

expect tidy("«ﬁne» – „so“…") == "«ﬁne» – „so\"…"
