// The route by which a publisher corrects a book's fixed text, and how a correction is made.
import error
import json { Json }
import server/http { Later, Request, Response, SignedIn }
import server/private_rows { Private }
import server/saved_state { Tx }
import server/verbs { Verbs }
import ./access
import ./capacity
import ./checked_text { check_text, CheckedText }
import ./request_limits { book_sized }
import ./state { database, State }
import ./templates { Template }

pub fn add_routes(edit router: http.Router<Text>) {
  router.with(book_sized, group => {
    group.write("POST /prizes/:prize/manuscripts/:id/correct", correct)
  })
}

type Sought = Text where not it.is_empty(), "can't be empty"

pub data Correction { find: Sought, replace: Text }
pub Correction is Json

fn correct(
  caller: SignedIn<Text>,
  request: Request,
  prize: Str,
  id: Str,
  body: Later<Correction>,
) -> Response {
  claim before retry_until_saved(by, _, in_prize, book, asked) {
    by.id == caller.id
      and in_prize == prize
      and book == id
      and Later<Correction>.read returned asked
  }

  capacity.in_turn(() => retry_until_saved(caller, request, prize, id, body.read()))
}

// If another correction is saved while this one is being checked, it starts again from that text.
fn retry_until_saved(
  caller: SignedIn<Text>,
  request: Request,
  prize: Str,
  id: Str,
  correction: Correction,
) -> Response {
  claim before draft_for(_, member, in_prize, book, asked) {
    member == caller.id and in_prize == prize and book == id and asked == correction
  }

  loop {
    draft = database.read(
      request,
      state => draft_for(state, caller.id, prize, id, correction),
    ) catch e {
      // This may be a repeat of a correction that was made, which only a write can tell.
      return database.write(request, caller, (_, _) => fail e)
    }

    return capacity.write_if_room(request, caller, (state, tx) => {
      if save_if_current(edit state, tx, prize, id, draft) { return http.empty(204) }
      tx.rollback()  // so that this request may write again
      fail error.conflict("another correction was saved first", code: "overtaken")
    }) catch error.Error { code: "overtaken", .. } {
      continue
    }
  }
}

// Like an upload, a correction is checked before the change that saves it.
pub type Draft { original: Frozen<Template>, corrected: CheckedText }
  claim @corrected.template.has_variants_of(@original)

pub fn draft_for(state: State, member: Str, prize: Str, id: Str, correction: Correction) -> Draft {
  claim if succeeds { correction.turns(result.original, result.corrected.template) }
  claim if succeeds { result.corrected.template.byte_count() <= 4 << 20 }

  original = access.viewer_for(state, member, prize).text_to_correct(state, id)
  corrected = correction.apply(original) catch mismatch {
    fail match mismatch {
      :not_found => error.conflict("the fixed text doesn't have that", code: "text_not_found")
      :repeated => error.conflict("the fixed text has that more than once", code: "text_repeated")
    }
  }

  Draft { original, corrected: check_text(corrected) }
}

// Returns false if the book's text has changed since the draft was made.
pub fn save_if_current(edit state: State, tx: Tx, prize: Str, id: Str, draft: Draft) -> Bool {
  claim if succeeds and result {
    (old state).saved_text(prize, id) == draft.original
      and state.saved_text(prize, id) == draft.corrected.template
  } else {
    identical(state, old state)
  }

  // No other book changes, and nothing else about this one.
  claim identical(state, State { ..old state, templates: state.templates })
  claim every key: (Text, Text) {
    if key.0 != prize or key.1 != id {
      identical(state.templates.row(key), (old state).templates.row(key))
    }
  }

  text = access.viewer_for(state, tx.user_id, prize).text_to_correct(state, id)
  if text != draft.original { return false }
  if text == draft.corrected.template { return true }

  // A judge's copy is assembled from this text for each download and each trace.
  if state.loans.count_under((prize, id)) > 0 {
    fail error.conflict(
      "a judge has borrowed this book, and their copy can't change",
      code: "already_borrowed",
    )
  }

  state.templates.put((prize, id), Private(prize, draft.corrected.clear_template()))
  true
}

type Mismatch = not_found | repeated

// A piece of fixed text has `find` at this byte. The opening is piece 0.
spec fn Correction.is_at(self, book: Template, piece: Int, at: Int) -> Bool {
  0 <= piece <= book.spots.size and appears_at(book.fixed_text_before(piece), @find.bytes, at)
}

spec fn Correction.is_only_at(self, book: Template, piece: Int, at: Int) -> Bool {
  @is_at(book, piece, at) and every other_piece: Int {
    every other_at: Int {
      if @is_at(book, other_piece, other_at) { other_piece == piece and other_at == at }
    }
  }
}

spec fn Correction.is_nowhere(self, book: Template) -> Bool {
  every piece: Int {
    every at: Int { not @is_at(book, piece, at) }
  }
}

spec fn Correction.has_one_place(self, book: Template) -> Bool {
  any piece: Int {
    any at: Int { @is_only_at(book, piece, at) }
  }
}

// `corrected` is the book with `replace` in the only place that had `find`, and no other change.
spec fn Correction.turns(self, book: Template, corrected: Template) -> Bool {
  corrected.spots.size == book.spots.size
    and (every i, spot in corrected.spots { spot.variants == book.spots[i].variants })
    and any piece: Int {
      any at: Int {
        @is_only_at(book, piece, at) and @is_made_at(book, corrected, piece, at)
      }
    }
}

spec fn Correction.is_made_at(
  self,
  book: Template,
  corrected: Template,
  piece: Int,
  at: Int,
) -> Bool {
  text = book.fixed_text_before(piece)
  0 <= at <= text.size - @find.size
    and corrected.fixed_text_before(piece) == text[..at] + @replace.bytes + text[at + @find.size..]
    and every other in 0..=book.spots.size {
      if other != piece {
        corrected.fixed_text_before(other) == book.fixed_text_before(other)
      }
    }
}

fn Correction.apply(self, book: Template) -> Template {
  claim if @has_one_place(book) {
    succeeds and @turns(book, result)
  } else if @is_nowhere(book) {
    fails Mismatch.not_found
  } else {
    fails Mismatch.repeated
  }

  (index, at) = @only_place(book)
  text = book.fixed_text_up_to(index)
  fixed = text[..at] + @replace + text[at + @find.size..]

  var corrected = copy book
  if index == 0 { corrected.opening = fixed } else { corrected.spots[index - 1].then = fixed }
  corrected
}

// Returns which piece of fixed text has `find`, and where in it.
fn Correction.only_place(self, book: Template) -> (Size, Size) {
  claim if succeeds { @is_only_at(book, result.0, result.1) }
  claim if fails Mismatch.not_found { @is_nowhere(book) }
  claim if fails Mismatch.repeated { not @is_nowhere(book) and not @has_one_place(book) }

  var place: (Size, Size)? = none
  for index in 0..book.spots.size + 1 {
    invariant if place is some(found) { found.0 < index and @is_at(book, found.0, found.1) }
    invariant every piece in 0..index {
      every at: Int {
        if @is_at(book, piece, at) { place is some(found) and found.0 == piece and found.1 == at }
      }
    }

    text = book.fixed_text_up_to(index).bytes
    at = text.find_bytes(@find) else continue

    // The next search starts just one byte on, since two places may overlap.
    if place is not none or text[at + 1..].contains(@find) { fail Mismatch.repeated }
    place = (index, at)
  }

  place else fail Mismatch.not_found
}
