// Makes a publisher's correction to a book's fixed text.
import json { Json }
import ./templates { Template }

type Sought = Text where not it.is_empty(), "can't be empty"

pub data Correction { find: Sought, replace: Text }
pub Correction is Json

pub type Mismatch = not_found | repeated

// A piece of fixed text has `find` at this byte. The opening is piece 0.
spec fn Correction.is_at(self, book: Template, piece: Int, at: Int) -> Bool {
  0 <= piece <= book.spots.size and appears_at(book.fixed_text_before(piece), @find.bytes, at)
}

spec fn Correction.is_only_at(self, book: Template, piece: Int, at: Int) -> Bool {
  @is_at(book, piece, at) and every other_piece: Int {
    every other_at: Int {
      if @is_at(book, other_piece, other_at) { other_piece == piece and other_at == at }
    }
  }
}

spec fn Correction.is_nowhere(self, book: Template) -> Bool {
  every piece: Int {
    every at: Int { not @is_at(book, piece, at) }
  }
}

spec fn Correction.has_one_place(self, book: Template) -> Bool {
  any piece: Int {
    any at: Int { @is_only_at(book, piece, at) }
  }
}

// `corrected` is the book with `replace` in the only place that had `find`, and no other change.
pub spec fn Correction.turns(self, book: Template, corrected: Template) -> Bool {
  corrected.spots.size == book.spots.size
    and (every i, spot in corrected.spots { spot.variants == book.spots[i].variants })
    and any piece: Int {
      any at: Int {
        @is_only_at(book, piece, at) and @is_made_at(book, corrected, piece, at)
      }
    }
}

spec fn Correction.is_made_at(
  self,
  book: Template,
  corrected: Template,
  piece: Int,
  at: Int,
) -> Bool {
  text = book.fixed_text_before(piece)
  0 <= at <= text.size - @find.size
    and corrected.fixed_text_before(piece) == text[..at] + @replace.bytes + text[at + @find.size..]
    and every other in 0..=book.spots.size {
      if other != piece {
        corrected.fixed_text_before(other) == book.fixed_text_before(other)
      }
    }
}

pub fn Correction.apply(self, book: Template) -> Template {
  claim if @has_one_place(book) {
    succeeds and @turns(book, result)
  } else if @is_nowhere(book) {
    fails Mismatch.not_found
  } else {
    fails Mismatch.repeated
  }

  (index, at) = @only_place(book)
  text = book.fixed_text_up_to(index)
  fixed = text[..at] + @replace + text[at + @find.size..]

  var corrected = copy book
  if index == 0 { corrected.opening = fixed } else { corrected.spots[index - 1].then = fixed }
  corrected
}

// Returns which piece of fixed text has `find`, and where in it.
fn Correction.only_place(self, book: Template) -> (Size, Size) {
  claim if succeeds { @is_only_at(book, result.0, result.1) }
  claim if fails Mismatch.not_found { @is_nowhere(book) }
  claim if fails Mismatch.repeated { not @is_nowhere(book) and not @has_one_place(book) }

  var place: (Size, Size)? = none
  for index in 0..book.spots.size + 1 {
    invariant if place is some(found) { found.0 < index and @is_at(book, found.0, found.1) }
    invariant every piece in 0..index {
      every at: Int {
        if @is_at(book, piece, at) { place is some(found) and found.0 == piece and found.1 == at }
      }
    }

    text = book.fixed_text_up_to(index).bytes
    at = text.find_bytes(@find) else continue

    // The next search starts just one byte on, since two places may overlap.
    if place is not none or text[at + 1..].contains(@find) { fail Mismatch.repeated }
    place = (index, at)
  }

  place else fail Mismatch.not_found
}
