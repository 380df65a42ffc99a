// Proves that a reply to a judge or a publisher gives away neither the variants nor another judge's
// combination, with which they could frame that judge. Nothing calls this code.
//
// Each proof makes a reply from two states that differ in their secrets. A claim in main.stet shows
// that no other reply opens a text or a loan. They say nothing of timing or panics.
//
// There's one exception. An index opens every text, in every prize, to add up their shares of
// memory, and whether an upload or a correction gets 507 depends on that total. So a publisher can
// work it out, in steps of 64 KiB. These proofs leave out that check for room, and other claims in
// main.stet show that nothing else reads the total.
import error
import server/saved_state { Tx }
import ./copies { Consent, Lent }
import ./correcting { Correction, Draft }
import ./examining { Examination }
import ./leaks
import ./state { State }
import ./tracing { Excerpt, Report }

type Outcome<T> = replied(T) | refused(error.Error)

// A member who isn't the secretary gets the same refusal, whatever any text or loan holds.
pub fn trace_keeps_secrets(
  state: State,
  other: State,
  member: Str,
  prize: Str,
  id: Str?,
  excerpt: Excerpt,
) -> ProofOnly<Bool> fails nothing {
  claim result

  before = trace_outcome(state, member, prize, id, excerpt)
  after = trace_outcome(other, member, prize, id, excerpt)
  proof_only(
    not differ_only_in_secrets(state, other)
      or state.seats.row((prize, member))?.role == :secretary
      or identical(before, after),
  )
}

fn trace_outcome(
  state: State,
  member: Str,
  prize: Str,
  id: Str?,
  excerpt: Excerpt,
) -> Outcome<Report> {
  :replied(leaks.report_for(state, member, prize, id, excerpt) catch e { return :refused(e) })
}

// The same goes for an examination.
pub fn examination_keeps_secrets(
  state: State,
  other: State,
  member: Str,
  prize: Str,
  excerpt: Excerpt,
) -> ProofOnly<Bool> fails nothing {
  claim result

  before = examination_outcome(state, member, prize, excerpt)
  after = examination_outcome(other, member, prize, excerpt)
  proof_only(
    not differ_only_in_secrets(state, other)
      or state.seats.row((prize, member))?.role == :secretary
      or identical(before, after),
  )
}

fn examination_outcome(
  state: State,
  member: Str,
  prize: Str,
  excerpt: Excerpt,
) -> Outcome<Examination> {
  :replied(leaks.examination_for(state, member, prize, excerpt) catch e { return :refused(e) })
}

// A download depends on the secrets only through the text of the member's own copy.
pub fn download_keeps_secrets(
  state: State,
  other: State,
  member: Str,
  prize: Str,
  id: Str,
) -> ProofOnly<Bool> fails nothing {
  claim result

  before = download_outcome(state, member, prize, id)
  after = download_outcome(other, member, prize, id)
  proof_only(
    not differ_only_in_secrets(state, other)
      or own_text(state, (prize, id, member)) != own_text(other, (prize, id, member))
      or identical(before, after),
  )
}

fn download_outcome(state: State, member: Str, prize: Str, id: Str) -> Outcome<List<u8>> {
  :replied(copies.copy_for(state, member, prize, id) catch e { return :refused(e) })
}

spec fn own_text(state: State, key: (Text, Text, Text)) -> [u8]? {
  book = try state.saved_text(key.0, key.1)
  book.copy_text((try state.saved_loan(key.0, key.1, key.2)).combination)
}

// The reply to a request for a copy depends on no text and no combination, even the one it draws.
// It only tells whether the book has any copies left, and when the member's own was issued.
pub fn borrowing_keeps_secrets(
  edit state: State,
  edit other: State,
  tx: Tx,
  prize: Str,
  id: Str,
  consent: Consent,
) -> ProofOnly<Bool> fails nothing {
  claim result

  if state.loans.count_under((prize, id)) != other.loans.count_under((prize, id)) {
    return proof_only(true)
  }

  spec are_alike = differ_only_in_secrets(state, other)
    and state.saved_loan(prize, id, tx.user_id)?.issued_at
      == other.saved_loan(prize, id, tx.user_id)?.issued_at

  before = borrow_outcome(edit state, tx, prize, id, consent)
  after = borrow_outcome(edit other, tx, prize, id, consent)
  proof_only(not are_alike or identical(before, after))
}

fn borrow_outcome(
  edit state: State,
  tx: Tx,
  prize: Str,
  id: Str,
  consent: Consent,
) -> Outcome<Lent> {
  :replied(copies.lend(edit state, tx, prize, id, consent) catch e { return :refused(e) })
}

// A correction is drafted from the member's own book, and no other text or any loan.
pub fn drafting_keeps_secrets(
  state: State,
  other: State,
  member: Str,
  prize: Str,
  id: Str,
  correction: Correction,
) -> ProofOnly<Bool> fails nothing {
  claim result

  before = draft_outcome(state, member, prize, id, correction)
  after = draft_outcome(other, member, prize, id, correction)
  proof_only(
    not look_alike_to_publisher(state, other, member, prize, id) or identical(before, after)
  )
}

fn draft_outcome(
  state: State,
  member: Str,
  prize: Str,
  id: Str,
  correction: Correction,
) -> Outcome<Draft> {
  :replied(correcting.draft_for(state, member, prize, id, correction) catch e {
    return :refused(e)
  })
}

// Saving it also tells the book's publisher whether anyone has borrowed it.
pub fn correcting_keeps_secrets(
  edit state: State,
  edit other: State,
  tx: Tx,
  prize: Str,
  id: Str,
  draft: Draft,
) -> ProofOnly<Bool> fails nothing {
  claim result

  is_borrowed = state.loans.count_under((prize, id)) > 0
  is_other_borrowed = other.loans.count_under((prize, id)) > 0
  spec are_alike = look_alike_to_publisher(state, other, tx.user_id, prize, id)
    and if is_its_publisher(state, tx.user_id, prize, id) { is_borrowed == is_other_borrowed }

  before = save_outcome(edit state, tx, prize, id, draft)
  after = save_outcome(edit other, tx, prize, id, draft)
  proof_only(not are_alike or identical(before, after))
}

fn save_outcome(edit state: State, tx: Tx, prize: Str, id: Str, draft: Draft) -> Outcome<Bool> {
  :replied(correcting.save_if_current(edit state, tx, prize, id, draft) catch e {
    return :refused(e)
  })
}

// Every secret may be different, except for this book's text if the member is its publisher.
spec fn look_alike_to_publisher(a: State, b: State, member: Str, prize: Str, id: Str) -> Bool {
  differ_only_in_secrets(a, b)
    and if is_its_publisher(a, member, prize, id) {
      identical(a.saved_text(prize, id), b.saved_text(prize, id))
    }
}

spec fn is_its_publisher(state: State, member: Str, prize: Str, id: Str) -> Bool {
  state.seats.row((prize, member))?.role == :publisher
    and state.saved_manuscript(prize, id)?.publisher == member
}

// Every text and every loan may be different.
spec fn differ_only_in_secrets(a: State, b: State) -> Bool {
  identical(b, State { ..a, templates: b.templates, loans: b.loans })
}
