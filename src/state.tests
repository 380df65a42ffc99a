// These tests break each rule in `State.rules` on purpose. The routes never do, so nothing else
// would notice if a rule were weakened or removed.
import clock
import server/members
import ./samples

// In the prize "p", Sam is the secretary, Pia and Rex are publishers, and Ann and Bo are judges.
// Of Pia's manuscripts, Ann has borrowed "m", nobody has borrowed "u", and "w" is withdrawn.
fn sample_state() -> State {
  var state = State {}
  add_prize(edit state, "p", "sam")
  for publisher in ["pia", "rex"] { add_seat(edit state, publisher, :publisher) }
  for judge in ["ann", "bo"] { add_seat(edit state, judge, :judge) }
  for id in ["m", "u", "w"] { add_manuscript(edit state, id) }
  change_manuscript(edit state, "w", it => it.is_withdrawn = true)
  add_loan(edit state, "ann", 0b0000)
  state
}

// Everyone's accounts, which get the same ids each time.
fn accounts() -> members.Members {
  with Random = clock.FakeRandom.new() {
    var tx = saved_state.fake_tx("", Moment.epoch())
    for name in ["sam", "pia", "rex", "ann", "bo", "eve"] {
      _ = members.add_account(edit tx, name, members.no_password(), database)
    }

    tx.members
  }
}

fn id_of(name: Str) -> Text {
  accounts().any_by_name(name)?.id else panic("no such account")
}

fn is_allowed(user: Str, make_edit: fn(edit State)) -> Bool {
  is_allowed_from(sample_state(), user, make_edit)
}

fn is_allowed_from(before: State, user: Str, make_edit: fn(edit State)) -> Bool {
  var after = copy before, tx = saved_state.fake_tx(id_of(user), Moment.epoch())
  tx.members = accounts()
  make_edit(edit after)
  saved_state.run_rules(before, after, edit tx)
  tx.broken_rule is none
}

fn add_prize(edit state: State, id: Str, secretary: Str) {
  state.prizes.put(id, Prize { name: "A prize", secretary: id_of(secretary) })
  state.seats.put((id, id_of(secretary)), Seat { name: secretary, role: :secretary })
}

test "a prize's secretary is always the member who started it" {
  expect is_allowed("bo", state => add_prize(edit state, "q", "bo"))
  expect not is_allowed("bo", state => add_prize(edit state, "q", "sam"))
  expect not is_allowed("bo", state => add_prize(edit state, "p", "bo"))
  expect not is_allowed("sam", state => state.prizes.remove("p"))
}

test "a secretary has at most 100 prizes" {
  expect is_allowed("sam", state => for i in 1..100 { add_prize(edit state, "{i}", "sam") })
  expect not is_allowed("sam", state => for i in 1..101 { add_prize(edit state, "{i}", "sam") })
}

fn add_seat(edit state: State, member: Str, role: Role) {
  state.seats.put(("p", id_of(member)), Seat { name: member, role })
}

test "only a prize's secretary changes its seats" {
  user = each("sam", "pia", "ann", "eve")
  expect is_allowed(user, state => add_seat(edit state, "eve", :judge)) == (user == "sam")
  expect is_allowed(user, state => state.seats.remove(("p", id_of("ann")))) == (user == "sam")
}

test "the member who started a prize has its one secretary's seat" {
  expect not is_allowed("sam", state => add_seat(edit state, each("eve", "ann"), :secretary))
  expect not is_allowed(
    "sam",
    state => add_seat(edit state, "sam", each(Role.judge, Role.publisher)),
  )
  expect not is_allowed("sam", state => state.seats.remove(("p", id_of("sam"))))
  expect not is_allowed("bo", state => {
    add_prize(edit state, "q", "bo")
    state.seats.remove(("q", id_of("bo")))
  })
}

test "nobody becomes a judge of a prize to which they've uploaded" {
  expect not is_allowed("sam", state => add_seat(edit state, "pia", :judge))
  expect is_allowed("sam", state => add_seat(edit state, "rex", :judge))
}

test "a former publisher whose judge's seat is already saved keeps it, and can borrow" {
  var before = sample_state()
  add_seat(edit before, "pia", :judge)
  expect is_allowed_from(before, "sam", state => add_seat(edit state, "eve", :judge))
  expect is_allowed_from(before, "pia", state => add_loan(edit state, "pia", 0b1111))
}

test "a prize has at most 1,000 seats" {
  seat = Seat { name: "A judge", role: :judge }
  expect is_allowed("sam", state => for i in 5..1_000 { state.seats.put(("p", "{i}"), seat) })
  expect not is_allowed("sam", state => for i in 5..1_001 { state.seats.put(("p", "{i}"), seat) })
}

fn add_manuscript(edit state: State, id: Str, publisher: Str = "pia") {
  manuscript = Manuscript {
    title: "Salt",
    publisher: id_of(publisher),
    spot_count: 8,
    uploaded_at: Moment.epoch(),
  }

  state.manuscripts.put(("p", id), Private("p", manuscript))
  set_text(edit state, id, "Once")
}

fn change_manuscript(edit state: State, id: Str, change: fn(edit Manuscript)) {
  var manuscript = open(state.manuscripts.get(("p", id)) else panic("no such manuscript"))
  change(edit manuscript)
  state.manuscripts.put(("p", id), Private("p", manuscript))
}

fn set_text(edit state: State, id: Str, opening: Str, spot_count: Size = 8, owner: Str = "p") {
  template = samples.template(opening + " [grey|gray]".repeat(spot_count))
  state.templates.put(("p", id), Private(owner, Frozen.of(template)))
}

test "only its own publisher saves a manuscript, and nobody removes one" {
  user = each("sam", "pia", "rex", "ann", "eve")
  expect is_allowed(user, state => add_manuscript(edit state, "n")) == (user == "pia")
  expect is_allowed(user, state => add_manuscript(edit state, "n", user)) == (user is "pia" | "rex")
  expect is_allowed(user, state => change_manuscript(edit state, "m", it => it.is_withdrawn = true))
    == (user == "pia")
  expect not is_allowed(user, state => state.manuscripts.remove(("p", "m")))
}

test "a former publisher, with any seat or none, can withdraw a book but not upload one" {
  var before = sample_state()
  before.seats.remove(("p", id_of("pia")))
  if each(false, true) { add_seat(edit before, "pia", :judge) }
  expect is_allowed_from(
    before,
    "pia",
    state => change_manuscript(edit state, "m", it => it.is_withdrawn = true),
  )
  expect not is_allowed_from(before, "pia", state => add_manuscript(edit state, "n"))
}

test "a rival can't take over a manuscript, even by withdrawing it" {
  is_withdrawn = each(false, true)
  expect not is_allowed("rex", state => change_manuscript(edit state, "m", it => {
    it.publisher = id_of("rex")
    it.is_withdrawn = is_withdrawn
  }))
}

test "the only change to a manuscript is its withdrawal" {
  expect not is_allowed("pia", state => {
    change_manuscript(edit state, "w", it => it.is_withdrawn = false)
  })

  id = each("m", "w")
  expect not is_allowed("pia", state => change_manuscript(edit state, id, it => it.spot_count = 9))
  expect not is_allowed("pia", state => change_manuscript(edit state, id, it => it.title = "Sea"))
}

test "a new manuscript has a text, with as many spots as it says" {
  spot_count = each(7, 8, 9)
  is_saved = is_allowed("pia", state => {
    add_manuscript(edit state, "n")
    set_text(edit state, "n", "Once", spot_count)
  })

  expect is_saved == (spot_count == 8)
  expect not is_allowed("pia", state => {
    add_manuscript(edit state, "n")
    state.templates.remove(("p", "n"))
  })
}

test "a text is first saved with a new manuscript, and nobody removes one" {
  expect not is_allowed(each("sam", "pia", "eve"), state => set_text(edit state, "n", "Once"))
  expect not is_allowed("pia", state => state.templates.remove(("p", each("m", "u"))))
}

test "a manuscript and its text can't be given to another prize" {
  expect not is_allowed("pia", state => {
    add_manuscript(edit state, "n")
    set_text(edit state, "n", "Once", owner: "q")
  })

  expect not is_allowed("pia", state => set_text(edit state, "u", "Twice", owner: "q"))
  expect not is_allowed("pia", state => {
    stored = state.manuscripts.get(("p", "w")) else panic("no such manuscript")
    state.manuscripts.put(("p", "w"), Private("q", open(stored)))
  })
}

test "only its own seated publisher corrects a text, until it's withdrawn" {
  user = each("sam", "pia", "rex", "ann", "eve")
  expect is_allowed(user, state => set_text(edit state, "u", "Twice")) == (user == "pia")
  expect not is_allowed(user, state => set_text(edit state, "w", "Twice"))

  var before = sample_state()
  before.seats.remove(("p", id_of("pia")))
  if each(false, true) { add_seat(edit before, "pia", :judge) }
  expect not is_allowed_from(before, "pia", state => set_text(edit state, "u", "Twice"))
}

test "a text's variants never change" {
  last_spots = each("", " [gray|grey]", " [grey|green]", " [grey|gray] [grey|gray]")
  template = Frozen.of(samples.template("Once" + " [grey|gray]".repeat(7) + last_spots))
  expect not is_allowed("pia", state => state.templates.put(("p", "u"), Private("p", template)))
}

test "a text never changes once it's been borrowed" {
  expect not is_allowed("pia", state => set_text(edit state, "m", "Twice"))
}

test "the books' memory counts each one's latest text, even if it's withdrawn or in another prize" {
  var state = sample_state()
  small = capacity.share_of(samples.template("Once" + " [grey|gray]".repeat(8)))
  expect state.memory_for_books() == 3 * small

  large = Frozen.of(samples.template("-".repeat(100_000) + " [grey|gray]".repeat(8)))
  for prize in ["p", "q"] { state.templates.put((prize, "u"), Private(prize, large)) }
  expect state.memory_for_books() == 2 * small + 2 * capacity.share_of(large)
}

test "a publisher has at most 200 manuscripts" {
  expect is_allowed("pia", state => for i in 3..200 { add_manuscript(edit state, "{i}") })
  expect not is_allowed("pia", state => for i in 3..201 { add_manuscript(edit state, "{i}") })
}

fn add_loan(edit state: State, judge: Str, pattern: u8, name: Str? = none) {
  combination = Combination { patterns: [pattern] }
  loan = Loan { judge_name: name else judge, combination, issued_at: Moment.epoch() }
  state.loans.put(("p", "m", id_of(judge)), Private("p", loan))
}

test "a loan is never changed or removed" {
  expect not is_allowed("ann", state => add_loan(edit state, "ann", 0b1111))
  expect not is_allowed("ann", state => state.loans.remove(("p", "m", id_of("ann"))))
}

test "a copy is only issued to a judge who asks for it" {
  expect is_allowed("bo", state => add_loan(edit state, "bo", 0b1111))
  expect not is_allowed("ann", state => add_loan(edit state, "bo", 0b1111))
  expect not is_allowed("sam", state => add_loan(edit state, "sam", 0b1111))
}

test "a loan has the name of its judge's account" {
  name = each("bo", "ann", "Bo", "")
  expect is_allowed("bo", state => add_loan(edit state, "bo", 0b1111, name)) == (name == "bo")
}

fn may_bo_borrow(id: Str, take patterns: List<u8>, owner: Str = "p") -> Bool {
  loan = Loan { judge_name: "bo", combination: Combination { patterns }, issued_at: Moment.epoch() }
  is_allowed("bo", state => state.loans.put(("p", id, id_of("bo")), Private(owner, loan)))
}

test "a new copy is of a book that's on offer, and has its length" {
  expect may_bo_borrow("u", [0b1111])
  expect not may_bo_borrow("u", [])
  expect not may_bo_borrow("u", [0b1111, 0b1111])
  expect not may_bo_borrow("u", [0b1111], owner: "q")
  expect not may_bo_borrow(each("w", "missing"), [0b1111])
}

test "a new copy differs widely from each earlier one" {
  expect not is_allowed("bo", state => add_loan(edit state, "bo", 0b0000))
  expect not is_allowed("bo", state => add_loan(edit state, "bo", 0b0100))
  expect is_allowed("bo", state => add_loan(edit state, "bo", 0b0101))
  expect may_bo_borrow("u", [0b0000])  // It's Ann's combination, but for another book.
}
