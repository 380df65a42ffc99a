// Makes a publisher's correction to a book's fixed text.
import json { Json }
import ./templates { Template }

type Sought = Text where not it.is_empty(), "can't be empty"

pub data Correction { find: Sought, replace: Text }
pub Correction is Json

pub type Mismatch = not_found | repeated

// Puts `replace` in the only place where the fixed text has `find`.
pub fn Correction.apply(self, book: Template) -> Template {
  (index, at) = @only_place(book)
  text = book.fixed_text_up_to(index)
  fixed = text[..at] + @replace + text[at + @find.size..]

  var corrected = copy book
  if index == 0 { corrected.opening = fixed } else { corrected.spots[index - 1].then = fixed }
  corrected
}

// Returns which piece of fixed text has `find`, counting the opening as 0, and where in it.
fn Correction.only_place(self, book: Template) -> (Size, Size) {
  var place: (Size, Size)? = none
  for index in 0..book.spots.size + 1 {
    text = book.fixed_text_up_to(index).bytes
    at = text.find_bytes(@find) else continue

    // The next search starts just one byte on, since two places may overlap.
    if place is not none or text[at + 1..].contains(@find) { fail Mismatch.repeated }
    place = (index, at)
  }

  place else fail Mismatch.not_found
}
