// The routes for prizes, and for the people who have a seat in them.
import error
import json { Json }
import settings
import server/http { Created, Reply, Request, Response, SignedIn }
import server/verbs { Verbs }
import ./access
import ./paging { PageQuery }
import ./prize_key { PrizeKey }
import ./state { database, Prize, Role, Seat, Title }

pub fn add_routes(edit router: http.Router<Text>) {
  router.write("POST /prizes", create)
  router.read("GET /prizes", list)
  router.write("POST /prizes/:prize/seats", appoint)
  router.read("GET /prizes/:prize/seats", list_seats)
  router.write("DELETE /prizes/:prize/seats/:id", dismiss)
}

// `key` may be any JSON, since it's ignored unless the operator has set one.
data NewPrize is Json { name: Title, key: json.RawJson? = none }

// `role` is the caller's own.
data PrizeView is Json { id: Text, name: Text, role: Role }
data PrizePage is Json { prizes: List<PrizeView>, next: Text? }

fn create(caller: SignedIn<Text>, request: Request, new: NewPrize) -> Response {
  settings.Given<PrizeKey>.get().check(json.try_decode<Text>(new.key?.text() else "null"))

  // The store saves a hash of the request to know its repeats, and guesses could be tried on that.
  keyless_body = json.encode(NewPrize { ..new, key: none })
  keyless = if new.key is none { request } else { request.with_body(keyless_body) }
  database.write(keyless, caller, (state, tx) => {
    secretary = tx.members.get(tx.user_id) else panic("accounts are never removed")
    id = tx.new_id()
    state.prizes.insert(id, Prize { name: new.name, secretary: tx.user_id })
    state.seats.insert((id, tx.user_id), Seat { name: secretary.name, role: :secretary })
    Created(PrizeView { id, name: new.name, role: :secretary }).respond()
  })
}

fn list(caller: SignedIn<Text>, request: Request, query: PageQuery) -> PrizePage {
  database.read(request, state => {
    seats = state.seats.all_with_key(it => it.member, caller.id)
    page = seats.page(query.from, query.limit, ((id, _), seat) => {
      prize = state.prizes.get(id) else panic("prizes are never removed")
      PrizeView { id, name: prize.name, role: seat.role }
    })

    PrizePage { prizes: page.items, next: page.next }
  })
}

data Appointment is Json { name: Text, role: Role }

// `id` is the member's.
data SeatView is Json { id: Text, name: Text, role: Role }
data SeatPage is Json { seats: List<SeatView>, next: Text? }

// A member has one role in a prize. A judge who could also trace, or who knew the variants, could
// forge an excerpt that fits another judge's copy.
fn appoint(caller: SignedIn<Text>, request: Request, prize: Str, new: Appointment) -> Response {
  database.write(request, caller, (state, tx) => {
    access.viewer_for(state, tx.user_id, prize).permit(:manage_seats)
    error.check(new.role is not :secretary, "the role must be judge or publisher")
    member = tx.members.any_by_name(new.name)
      else fail error.new(422, "nobody has signed up with that name", code: "unknown_member")

    if new.role is :judge and state.has_uploaded(prize, member.id) {
      fail error.conflict("that member has uploaded a book to this prize", code: "was_publisher")
    }

    if state.seats.has((prize, member.id)) {
      fail error.conflict("that member already has a seat in this prize", code: "already_seated")
    }

    state.seats.insert((prize, member.id), Seat { name: member.name, role: new.role })
    Created(SeatView { id: member.id, name: member.name, role: new.role }).respond()
  })
}

fn list_seats(caller: SignedIn<Text>, request: Request, prize: Str, query: PageQuery) -> SeatPage {
  database.read(request, state => {
    access.viewer_for(state, caller.id, prize).permit(:manage_seats)
    page = state.seats.all().under(prize).page(query.from, query.limit, ((_, id), seat) => {
      SeatView { id, name: seat.name, role: seat.role }
    })

    SeatPage { seats: page.items, next: page.next }
  })
}

fn dismiss(caller: SignedIn<Text>, request: Request, prize: Str, id: Str) -> Response {
  database.write(request, caller, (state, tx) => {
    access.viewer_for(state, tx.user_id, prize).permit(:manage_seats)
    if error.found(state.role(prize, id)) is :secretary {
      fail error.conflict("a prize can't lose its secretary", code: "is_secretary")
    }

    state.seats.remove((prize, id))
    http.empty(204)
  })
}
