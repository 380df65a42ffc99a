// These tests run the real server on a simulated network, disk and clock, and cover every route.
// Those about one subject are in scenes/.
import server/access_test { Customer }
import server/request_search
import server/scenarios
import ./samples { story }
import ./scenes/helpers { start_prize }

pub fn with_server(scenario: fn()) { scenarios.run(main, scenario) }

// The next tests find each route by themselves, starting from the requests that this makes.
fn set_up_customer(name: Str) -> Customer {
  jury = start_prize(name)
  publisher = jury.add("{name}_publisher", "publisher")
  book = jury.add_book(publisher, "By {name}. {story}")
  expect book.correct("island", "island of {name}") == "204"
  (judge, spare) = (book.add_reader("{name}_judge"), book.add_reader("{name}_spare"))
  _ = (book.trace("By {name}."), jury.trace("By {name}."))
  _ = jury.examine(book.text_for(judge))

  books = "/prizes/:prize/manuscripts"
  Customer {
    people: [jury.secretary, publisher, judge],
    leavers: [(spare, jury.secretary.new_request("DELETE", jury.seat_path(spare.name), ""))],
    refused: [
      (jury.secretary, "POST {books}"),
      (jury.secretary, "{books}/:id/copy"),
      (jury.secretary, "{books}/:id/correct"),
      (jury.secretary, "{books}/:id/withdraw"),
      (publisher, "/prizes/:prize/* except {books} {books}/:id/correct {books}/:id/withdraw"),
      (judge, "/prizes/:prize/* except {books} {books}/:id/copy"),
      (judge, "POST {books}"),
    ],
  }
}

test "each route keeps prizes apart" with scenarios {
  set_time_limit(5m)

  // People serve several prizes, so a secretary may appoint any member.
  access_test.run(with_server, set_up_customer, [
    :shared_input("POST /prizes/:prize/seats", "name"),
  ])
}

test "no sequence of requests breaks a rule" (seed: request_search.Seed) with scenarios {
  request_search.run(with_server, seed, set_up_customer)
}
