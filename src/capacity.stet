// How much of the server's memory books may take.
//
// The store would take them until memory is three quarters full, which is also where requests start
// to be stopped and sign-ins refused. So they're refused far sooner. They're counted by an
// estimate, since what's in use depends on the requests that are running, and changes at a restart.
import error
import runtime
import system
import server/http { Request, Response, SignedIn }
import server/saved_state { Edit }
import server/slots
import ./combinations { group_size, max_copies }
import ./state { database, State }
import ./templates { Template }

// The next quarter is left for accounts, and for the work of requests.
fn room_for_books() -> Size { memory_limit() / 2 }

fn memory_limit() -> Size { Size(runtime.read(:memory_limit) else system.no_limit) }

// A spot's record and its three texts take 128 bytes besides their own, and an examination may hold
// a clue for each variant.
const bytes_per_spot = 128 + 2 * 32

// A loan's row, and its entries in a report, which repeat the book's title.
const bytes_per_copy = 4 << 10

// A refusal depends on every book's share, so that mustn't give away the size of its variants.
const unit = 64 << 10

// What a book may come to take, once all its copies are issued and while it's being examined. So no
// loan needs more room.
pub fn share_of(book: Template) -> Size {
  text = book.byte_count() * 5 / 4                        // An allocation is rounded up.
  combination = 2 * book.spots.size.ceil_div(group_size)  // A trace copies it.
  total = text + book.spots.size * bytes_per_spot + max_copies * (bytes_per_copy + combination)
  Size(total.round_up(unit))
}

// Makes a change that saves a text, unless the books then don't fit. The change's own refusals come
// first.
pub fn write_if_room(
  request: Request,
  caller: SignedIn<Text>,
  change: Edit<State, Response>,
) -> Response {
  room = room_for_books()
  database.write(request, caller, (state, tx) => {
    before = state.memory_for_books()
    response = change(edit state, edit tx)
    check(room, before, state.memory_for_books())
    response
  })
}

// Refuses a change that took the books' shares from `before` to `after`, if that doesn't fit. They
// may already be over `room`, if they were saved under a higher limit or by an earlier version.
fn check(room: Size, before: Size, after: Size) {
  if after > max(room, before) {
    fail error.new(507, "books have taken their half of STET_MEMORY", code: "memory")
  }
}

// A book takes several times its size to read, check and save, so only a few are handled at once.
const memory_per_turn = 512 << 20

pub fn in_turn<R, E>(work: fn() -> R fails E) -> R fails E | error.Error {
  turns = memory_limit().ceil_div(memory_per_turn)
  slots.run_when_free("books", () => turns, forever, work)
    else fail error.unavailable("too many books are being sent at once")
}
