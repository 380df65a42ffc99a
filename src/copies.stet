// The routes by which a judge borrows a manuscript and downloads their copy of it.
import error
import json { Json }
import server/http { Created, Reply, Request, Response, SignedIn }
import server/private_rows { Private }
import server/saved_state { Tx }
import server/verbs { Verbs }
import ./access
import ./combinations { max_copies }
import ./state { database, Loan, State }

pub const tracing_notice = "Each judge's copy is worded slightly differently, so a leaked excerpt can be traced to its judge."

pub fn add_routes(edit router: http.Router<Text>) {
  router.with(http.Options { cpu: 1s }, group => {
    group.write("POST /prizes/:prize/manuscripts/:id/copy", borrow)
  })

  router.read("GET /prizes/:prize/manuscripts/:id/copy", download)
}

pub data Consent { accept_tracing: Bool }
pub Consent is Json

data LoanView is Json { issued_at: Moment, notice: Text }

fn borrow(
  caller: SignedIn<Text>,
  request: Request,
  prize: Str,
  id: Str,
  consent: Consent,
) -> Response {
  database.write(request, caller, (state, tx) => {
    Lent { issued_at, is_new } = lend(edit state, tx, prize, id, consent)
    view = LoanView { issued_at, notice: tracing_notice }
    if is_new { Created(view).respond() } else { http.json_of(200, view) }
  })
}

// All that a judge is told of their loan.
pub data Lent { issued_at: Moment, is_new: Bool }

// A judge who asks again keeps the copy that they have.
pub fn lend(edit state: State, tx: Tx, prize: Str, id: Str, consent: Consent) -> Lent {
  viewer = access.viewer_for(state, tx.user_id, prize)
  _ = viewer.manuscript(state, id, :borrow)
  error.check(consent.accept_tracing, tracing_notice, code: "tracing_not_accepted")
  if viewer.own_loan(state, id) is some(loan) {
    return Lent { issued_at: loan.issued_at, is_new: false }
  }

  // The refusal goes by the count, so that it says nothing of the other judges' combinations.
  if state.loans.count_under((prize, id)) >= max_copies {
    fail error.conflict("all 128 copies have been issued", code: "no_copies_left")
  }

  combination = viewer.draw_combination(state, id) else panic("there's room for every copy")
  judge = tx.members.get(tx.user_id) else panic("accounts are never removed")
  loan = Loan { judge_name: judge.name, combination, issued_at: tx.now }
  state.loans.insert((prize, id, tx.user_id), Private(prize, loan))
  Lent { issued_at: tx.now, is_new: true }
}

fn download(caller: SignedIn<Text>, request: Request, prize: Str, id: Str) -> Response {
  claim before copy_for(_, member, in_prize, book) {
    member == caller.id and in_prize == prize and book == id
  }

  text = database.read(request, state => copy_for(state, caller.id, prize, id))

  // A copy never changes, so its name will do for a tag, which saves hashing it for each range.
  var response = http.user_file("text/plain; charset=utf-8", text)
    .header("etag", "\"{id}-{caller.id}\"")
    .header("tracing-notice", tracing_notice)

  response.apply_conditions(request)
  response
}

pub fn copy_for(state: State, member: Str, prize: Str, id: Str) -> List<u8> {
  access.viewer_for(state, member, prize).own_copy(state, id)
}
