// A book's marks, which an examination looks for in a leak.
import unicode
import ./loose_reading { read_loosely }
import ./templates { Template }

// Both count characters.
const context_size = 16
const min_mark_size = 16

// Returns each variant of each spot, with the nearest fixed text on each side. That's composed
// before it's counted, so that the marks are the same however the book's accents were uploaded.
pub fn of_book(book: Template) -> List<Text> {
  var marks = List<Text>(), previous = unicode.nfc(book.opening)
  for spot in book.spots {
    next = unicode.nfc(spot.then)
    before = last_chars(previous, context_size)
    after = next.first_chars(context_size)
    for variant in spot.variants {
      mark = read_loosely("{before}{variant}{after}")
      if mark.char_count() >= min_mark_size { marks.push(mark) }
    }

    previous = next
  }

  marks
}

fn last_chars(text: Str, count: Size) -> Str {
  var rest = text
  for _ in 0..count { _ = rest.next_back() }
  text[rest.size..]
}
