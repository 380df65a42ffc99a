// These tests break each rule in `State.rules` on purpose. The routes never do, so nothing else
// would notice if a rule were weakened or removed.

// Sam is the secretary of the prize "p".
fn sample_state() -> State {
  var state = State {}
  add_prize(edit state, "p", "sam")
  state
}

fn is_allowed(user_id: Str, make_edit: fn(edit State)) -> Bool {
  before = sample_state()
  var after = copy before, tx = saved_state.fake_tx(user_id, Moment.epoch())
  make_edit(edit after)
  saved_state.run_rules(before, after, edit tx)
  tx.broken_rule is none
}

fn add_prize(edit state: State, id: Str, secretary: Str) {
  state.prizes.put(id, Prize { name: "A prize", secretary })
}

test "a prize's secretary is always the member who started it" {
  expect is_allowed("bo", state => add_prize(edit state, "q", "bo"))
  expect not is_allowed("bo", state => add_prize(edit state, "q", "sam"))
  expect not is_allowed("bo", state => add_prize(edit state, "p", "bo"))
  expect not is_allowed("sam", state => state.prizes.remove("p"))
}

test "a secretary has at most 100 prizes" {
  expect is_allowed("sam", state => for i in 1..100 { add_prize(edit state, "{i}", "sam") })
  expect not is_allowed("sam", state => for i in 1..101 { add_prize(edit state, "{i}", "sam") })
}
