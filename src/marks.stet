// A book as it's read loosely: its marks, and the text of its copies.
import unicode
import ./combinations { Combination }
import ./pasting { read_loosely }
import ./templates { Spot, Template }

// Both count characters.
const context_size = 16
const min_mark_size = 16

// Returns each variant of each spot, with the nearest fixed text on each side. That's composed
// before it's counted, so that the marks are the same however the book's accents were uploaded.
pub fn of_book(book: Template) -> List<Text> {
  var marks = List<Text>(), previous = unicode.nfc(book.opening)
  for spot in book.spots {
    next = unicode.nfc(spot.then)
    before = last_chars(previous, context_size)
    after = next.first_chars(context_size)
    for variant in spot.variants {
      mark = read_loosely("{before}{variant}{after}")
      if mark.char_count() >= min_mark_size { marks.push(mark) }
    }

    previous = next
  }

  marks
}

fn last_chars(text: Str, count: Size) -> Str {
  var rest = text
  for _ in 0..count { _ = rest.next_back() }
  text[rest.size..]
}

// Reading loosely is slow, so it's done once for all of a book's copies.
pub type LooseBook { pieces: Template }

pub fn LooseBook.new(book: Template) -> LooseBook {
  spots = book.spots.map(spot => Spot {
    variants: [read_loosely(spot.variants[0]), read_loosely(spot.variants[1])],
    then: read_loosely(spot.then),
  })

  LooseBook { pieces: Template { opening: read_loosely(book.opening), spots } }
}

// Returns the copy's text, read loosely.
pub fn LooseBook.assemble(self, combination: Combination) -> Text {
  var chosen: List<Str> = [@pieces.opening]
  for index, spot in @pieces.spots {
    chosen.push(spot.variants[combination.choice(index)])
    chosen.push(spot.then)
  }

  pasting.join_loose(chosen)
}

// Whether the copy contains this loosely read text. None has an empty one.
pub fn LooseBook.has(self, combination: Combination, text: Str) -> Bool {
  not text.is_empty() and @assemble(combination).contains(text)
}
