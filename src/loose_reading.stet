// Reads a text so that what pasting changes doesn't matter. A trace's near copies and an
// examination's clues are both found in texts that were read this way.
//
// A fit handles white space separately, in unicode_spaces.stet and collapsing.stet. It has to say
// where its passage is in the downloaded copy, so it works on bytes whose positions can be traced
// back, and it's proved. Reading loosely drops and composes characters, which loses their
// positions. It also keeps a space at either end, since that's part of a mark.
import unicode
import ./combinations { Combination }
import ./pasting
import ./templates { Spot, Template }

// Tidies a text, and turns each run of white space into one space, even at either end.
pub fn read_loosely(text: Str) -> Text {
  var out = ""
  for char in pasting.tidy(text).chars {
    if not char.is_space() { out.push_char(char) } else if not out.ends_with(" ") { out.push(' ') }
  }

  out
}

expect read_loosely("\n\tZoe\u{308} \u{200b}\u{a0}didn’t\u{2028}\r\n") == " Zo\u{eb} didn't "

// Reading loosely is slow, so it's done once for all of a book's copies.
pub type LooseBook { pieces: Template }

pub fn LooseBook.new(book: Template) -> LooseBook {
  spots = book.spots.map(spot => Spot {
    variants: [read_loosely(spot.variants[0]), read_loosely(spot.variants[1])],
    then: read_loosely(spot.then),
  })

  LooseBook { pieces: Template { opening: read_loosely(book.opening), spots } }
}

// Returns the copy's text, read loosely.
pub fn LooseBook.assemble(self, combination: Combination) -> Text {
  var chosen: List<Str> = [@pieces.opening]
  for index, spot in @pieces.spots {
    chosen.push(spot.variants[combination.choice(index)])
    chosen.push(spot.then)
  }

  join_loose(chosen)
}

// Whether the copy contains this loosely read text. None has an empty one.
pub fn LooseBook.has(self, combination: Combination, text: Str) -> Bool {
  not text.is_empty() and @assemble(combination).contains(text)
}

// Given pieces that have each been read loosely, returns how they read together. A run of spaces
// may cross from one to the next, and an accent may belong to an earlier piece's letter.
fn join_loose(pieces: [Str]) -> Text {
  // Nothing composes across a space, so only a word that's at a join needs composing again.
  var out = "", word = ""
  for piece in pieces {
    first_space = piece.bytes.find(' ') else piece.size
    word.add(piece[..first_space])
    last_space = piece.bytes.find_last(' ') else continue
    out.add(unicode.nfc(word))
    out.add(piece[first_space + Int(out.ends_with(" "))..last_space + 1])
    word = copy piece[last_space + 1..]
  }

  out + unicode.nfc(word)
}

expect join_loose([" a ", "", " e", "\u{301}"]) == " a \u{e9}"
