// Who may do what. Handlers ask here, and don't test the caller or open a private row themselves.
part proofs/access

import error
import server/private_rows { Private, Reader }
import ./combinations { Combination }
import ./examining { Examination }
import ./state { Loan, Manuscript, Role, State }
import ./templates { Template }
import ./tracing { Book, Excerpt, Report }

pub type Action = manage_seats | upload | correct | withdraw | borrow | trace | examine

table may(role: Role, action: Action) -> Bool {
  :secretary | :manage_seats or :trace or :examine => true
  :publisher | :upload or :correct or :withdraw    => true
  :judge     | :borrow                             => true
  _          | _                                   => false
}

// A member who has a seat in a prize at this moment. `reader` opens that prize's private rows.
pub check Viewer { reader: Reader, member: Text, role: Role }

// A prize in which the member has no seat gets 404, as if it didn't exist.
pub fn viewer_for(state: State, member: Str, prize: Str) -> Viewer {
  claim if succeeds {
    result.member == member and result.prize() == prize and state.role(prize, member) == result.role
  }

  role = error.found(state.role(prize, member))
  Viewer { reader: private_rows.read_as(prize), member, role }
}

pub fn Viewer.permit(self, action: Action) {
  if not may(@role, action) {
    fail error.forbidden("your role in this prize doesn't allow that", code: "not_allowed")
  }
}

// Publishers compete, so each sees only their own manuscripts.
pub fn Viewer.read_manuscript(self, stored: Private<Manuscript>) -> Manuscript? {
  manuscript = try stored.read(@reader)
  if @role is :publisher and manuscript.publisher != @member { return none }
  manuscript
}

// Returns the manuscript, if the viewer may do this with it.
pub fn Viewer.manuscript(self, state: State, id: Str, action: Action) -> Manuscript {
  @permit(action)
  stored = error.found(state.manuscripts.get((@prize(), id)))
  manuscript = error.found(@read_manuscript(stored))
  if action is :borrow | :correct and manuscript.is_withdrawn {
    fail error.new(410, "the publisher has withdrawn this manuscript", code: "withdrawn")
  }

  manuscript
}

// Whoever uploaded a book may withdraw it, with any seat or none.
pub fn manuscript_to_withdraw(state: State, member: Str, prize: Str, id: Str) -> Manuscript {
  claim succeeds
    == (state.manuscripts.row((prize, id))?.owner == prize
      and state.saved_manuscript(prize, id)?.publisher == member)

  claim if succeeds { state.saved_manuscript(prize, id) == result }

  if own_upload(state, member, prize, id) is some(manuscript) { return manuscript }

  // Anyone else's refusal goes by their seat, so it doesn't say whether the book exists.
  viewer_for(state, member, prize).permit(:withdraw)
  fail error.not_found()
}

// The only row of a prize that's opened for someone with no seat in it.
fn own_upload(state: State, member: Str, prize: Str, id: Str) -> Manuscript? {
  stored = try state.manuscripts.get((prize, id))
  manuscript = try stored.read(private_rows.read_as(prize))
  if manuscript.publisher == member { manuscript } else { none }
}

pub fn Viewer.own_loan(self, state: State, id: Str) -> Loan? {
  @open(try state.loans.get((@prize(), id, @member)))
}

// A judge's only way to a book's text.
pub fn Viewer.own_copy(self, state: State, id: Str) -> List<u8> {
  claim if succeeds { @role is :judge }
  claim if succeeds { state.saved_manuscript(@prize(), id)?.is_withdrawn == false }
  claim if succeeds {
    state.loans.row((@prize(), id, @member)) is some(loan)
      and state.templates.row((@prize(), id)) is some(template)
      and result == @open(template).copy_text(@open(loan).combination)
  }

  _ = @manuscript(state, id, :borrow)
  loan = @own_loan(state, id)
    else fail error.conflict("first accept that your copy is traceable", code: "not_borrowed")

  @template(state, id).assemble(loan.combination)
}

// A publisher's only way to a book's text.
pub fn Viewer.text_to_correct(self, state: State, id: Str) -> Frozen<Template> {
  claim succeeds
    == (@role is :publisher
      and state.manuscripts.row((@prize(), id))?.owner == @prize()
      and state.saved_manuscript(@prize(), id) is some(manuscript)
      and manuscript.publisher == @member
      and not manuscript.is_withdrawn)

  claim if succeeds { state.saved_text(@prize(), id) == result }

  _ = @manuscript(state, id, :correct)
  @template(state, id)
}

// Covers every copy that the prize has ever issued, including those of withdrawn books and of
// judges who have left. If the request names a book, that only has to exist.
pub fn Viewer.trace_leak(self, state: State, named: Str?, excerpt: Excerpt) -> Report {
  spec prize = @prize()
  claim succeeds
    == (@role is :secretary
      and if named is some(id) { state.manuscripts.row((prize, id))?.owner == prize })

  // The trace is given the prize's books and no others.
  claim if succeeds { result == tracing.trace_leak(@books(state), excerpt) }

  // Every judge whose saved copy of any of the prize's books fits is listed, and two of them make
  // it inconclusive.
  claim if succeeds {
    every id: Text {
      every judge: Text {
        if state.saved_manuscript(prize, id) is not none
            and state.saved_loan(prize, id, judge) is some(loan)
            and copy_fits(state, prize, id, judge, excerpt) {
          result.lists(id, loan)
        }
      }
    }
  }

  claim if succeeds {
    result.fits.size == state.book_ids(prize).sum(id => fit_count(state, prize, id, excerpt))
  }

  claim if succeeds and result.fits.size > 1 { result.verdict is :inconclusive }

  @permit(:trace)
  if named is some(id) { _ = @manuscript(state, id, :trace) }
  books = @books(state)
  proof fits_add_up(state, prize, books, state.book_ids(prize), excerpt)
  tracing.trace_leak(books, excerpt)
}

// Covers the same copies as a trace.
pub fn Viewer.examine(self, state: State, excerpt: Excerpt) -> Examination {
  claim succeeds == (@role is :secretary)
  claim if succeeds { result == examining.examine(@books(state), excerpt) }

  @permit(:examine)
  examining.examine(@books(state), excerpt)
}

spec fn fit_count(state: State, prize: Str, id: Str, excerpt: Excerpt) -> Int {
  state.borrowers(prize, id).count(judge => copy_fits(state, prize, id, judge, excerpt))
}

spec fn copy_fits(state: State, prize: Str, id: Str, judge: Str, excerpt: Excerpt) -> Bool {
  state.saved_text(prize, id) is some(book)
    and state.saved_loan(prize, id, judge) is some(loan)
    and tracing.explains(book.copy_text(loan.combination), excerpt)
}

// Draws a combination for a new copy, so that the earlier ones never leave this module.
pub fn Viewer.draw_combination(self, state: State, id: Str) -> Combination? {
  claim if succeeds and result is some(new) {
    every judge: Text {
      if state.saved_loan(@prize(), id, judge) is some(loan) {
        new.is_far_from(loan.combination) and loan.combination.is_far_from(new)
      }
    }
  }

  claim if succeeds and result is some(new) {
    new.has_even_patterns()
      and state.saved_manuscript(@prize(), id) is some(manuscript)
      and new.is_for(manuscript.spot_count)
  }

  claim if succeeds
      and state.is_valid()
      and state.loans.count_under((@prize(), id)) < combinations.max_copies {
    result is not none
  }

  manuscript = @manuscript(state, id, :borrow)
  combinations.draw(manuscript.spot_count, @loans(state, id).map(loan => loan.combination))
}

// Each of the prize's books once.
fn Viewer.books(self, state: State) -> List<Book> {
  spec ids = state.book_ids(@prize())
  claim result.size == ids.size
    and every i, book in result { book.id == ids[i] and is_as_saved(state, @prize(), book) }

  state.book_ids(@prize()).map(id => {
    stored = state.manuscripts.get((@prize(), id)) else panic("a book has a manuscript")
    Book {
      id,
      title: @open(stored).title,
      template: @template(state, id),
      loans: @loans(state, id),
    }
  })
}

// The book has its own title and text, and each of its saved loans once.
spec fn is_as_saved(state: State, prize: Str, book: Book) -> Bool {
  judges = state.borrowers(prize, book.id)
  state.saved_manuscript(prize, book.id)?.title == book.title
    and state.saved_text(prize, book.id) == book.template
    and book.loans.size == judges.size
    and every i, judge in judges { state.saved_loan(prize, book.id, judge) == book.loans[i] }
}

fn Viewer.loans(self, state: State, id: Str) -> List<Loan> {
  spec judges = state.borrowers(@prize(), id)
  claim result.size == judges.size
    and every i, judge in judges { state.saved_loan(@prize(), id, judge) == result[i] }

  claim every judge: Text {
    if state.saved_loan(@prize(), id, judge) is some(loan) { result.has(loan) }
  }

  state.borrowers(@prize(), id).map(judge => {
    @open(state.loans.get((@prize(), id, judge)) else panic("a borrower has a loan"))
  })
}

fn Viewer.template(self, state: State, id: Str) -> Frozen<Template> {
  @open(state.templates.get((@prize(), id)) else panic("a manuscript is saved with its text"))
}

fn Viewer.prize(self) -> Str { @reader.owner }

fn Viewer.open<T: Copy + Owned>(self, stored: Private<T>) -> T {
  stored.read(@reader) else panic("a row belongs to the prize in its key")
}
