// The steps that scenes share. Each scene runs the whole server, by main.tests's `with_server`.
// A book is given as a marked text, such as "a [grey|gray] day".
import json
import server/scenarios { Reply, TestClient, anonymous, as_user }
import ../samples { salt, story }
import ../templates { Spot }

fn enter(path: Str, name: Str) -> TestClient {
  as_user(name).with_login(anonymous().post(path, "name={name}&password={name}+password", :form))
}

pub fn sign_up(name: Str) -> TestClient { enter("/join", name) }

pub fn log_in(name: Str) -> TestClient { enter("/login", name) }

// The status of a reply, and its code if it's a refusal.
pub fn status_and_code(reply: Reply) -> Text {
  if reply.status() < 400 {
    "{reply.status()}"
  } else {
    "{reply.status()} {reply.text_at("error")}"
  }
}

// `path` is the prize's address.
pub data Jury { path: Text, secretary: TestClient }

pub fn start_prize(name: Str) -> Jury {
  secretary = sign_up(name)
  id = secretary.post("/prizes", json.object().put("name", "{name} prize").finish()).text_at("id")
  Jury { path: "/prizes/{id}", secretary }
}

// Starts a second prize with the same secretary.
pub fn Jury.start_another(self) -> Jury {
  id = @secretary.post("/prizes", `{"name":"The Second"}`).text_at("id")
  Jury { path: "/prizes/{id}", secretary: @secretary }
}

pub fn Jury.appoint(self, name: Str, role: Str) -> Reply {
  @secretary.post("{@path}/seats", json.object().put("name", name).put("role", role).finish())
}

pub fn Jury.add(self, name: Str, role: Str) -> TestClient {
  member = sign_up(name)
  expect @appoint(name, role).status() == 201
  member
}

pub fn Jury.seat_path(self, name: Str) -> Text {
  page = @secretary.get("{@path}/seats")
  for i in 0..page.int_at("seats.size") {
    id = page.text_at("seats.{i}.id")
    if page.text_at("seats.{i}.name") == name { return "{@path}/seats/{id}" }
  }

  panic("they have no seat")
}

pub fn Jury.dismiss(self, name: Str) { expect @secretary.delete(@seat_path(name)).status() == 204 }

data Upload is json.Json { title: Text, opening: Text, spots: List<Spot> }

pub fn Jury.upload(self, publisher: TestClient, marked: Str = story, title: Str? = none) -> Reply {
  book = samples.template(marked)
  upload = Upload {
    title: title else "{publisher.name}'s book",
    opening: book.opening,
    spots: book.spots,
  }

  publisher.post("{@path}/manuscripts", json.encode(upload))
}

pub fn Jury.books_for(self, member: TestClient) -> Reply { member.get("{@path}/manuscripts") }

// `path` is a manuscript's address.
pub data Book { jury: Jury, publisher: TestClient, path: Text }

pub fn Jury.book_from(self, publisher: TestClient, upload: Reply) -> Book {
  Book { jury: self, publisher, path: "{@path}/manuscripts/{upload.text_at("id")}" }
}

pub fn Jury.add_book(self, publisher: TestClient, marked: Str, title: Str? = none) -> Book {
  @book_from(publisher, @upload(publisher, marked, title))
}

// Sam starts a prize, and Pia uploads this book to it. Nobody has borrowed it yet.
pub fn prize_with(marked: Str, title: Str? = none) -> Book {
  jury = start_prize("sam")
  jury.add_book(jury.add("pia", "publisher"), marked, title)
}

// Its publisher uploads another book to the same prize.
pub fn Book.add_edition(self, marked: Str, title: Str? = none) -> Book {
  @jury.add_book(@publisher, marked, title)
}

pub fn Book.id(self) -> Str { @path.cut_last('/').1 else panic("not a path") }

pub fn Book.withdraw_as(self, member: TestClient) -> Reply { member.post("{@path}/withdraw", "") }

pub fn Book.withdraw(self) { expect @withdraw_as(@publisher).status() == 204 }

pub fn Book.correct_as(self, member: TestClient, find: Str, replace: Str) -> Reply {
  member.post("{@path}/correct", json.object().put("find", find).put("replace", replace).finish())
}

pub fn Book.correct(self, find: Str, replace: Str) -> Text {
  status_and_code(@correct_as(@publisher, find, replace))
}

pub fn Book.borrow(self, judge: TestClient) -> Reply {
  judge.post("{@path}/copy", `{"accept_tracing":true}`)
}

pub fn Book.download(self, judge: TestClient) -> Reply { judge.get("{@path}/copy") }

pub fn Book.text_for(self, judge: TestClient) -> Text {
  reply = @download(judge)
  expect reply.status() == 200
  reply.body
}

// Appoints a new judge, who borrows the book.
pub fn Book.add_reader(self, name: Str) -> TestClient {
  judge = @jury.add(name, "judge")
  expect @borrow(judge).status() == 201
  judge
}

pub fn Jury.trace(self, excerpt: Str) -> Reply { @trace_as(@secretary, excerpt) }

pub fn Jury.trace_as(self, member: TestClient, excerpt: Str) -> Reply {
  member.post("{@path}/trace", json.object().put("excerpt", excerpt).finish())
}

pub fn Book.trace(self, excerpt: Str) -> Reply { @trace_as(@jury.secretary, excerpt) }

pub fn Book.trace_as(self, member: TestClient, excerpt: Str) -> Reply {
  member.post("{@path}/trace", json.object().put("excerpt", excerpt).finish())
}

// The judges in a report's `fits` or `near`, in its order.
pub fn judges_in(report: Reply, list: Str) -> List<Text> {
  List.filled_by(report.int_at("{list}.size"), i => report.text_at("{list}.{i}.judge"))
}

// The verdict, and the judges whose copies fit.
pub fn Book.outcome(self, excerpt: Str) -> Text {
  reply = @trace(excerpt)
  "{reply.text_at("verdict")}: {judges_in(reply, "fits").sorted().join(" ")}"
}

// The verdict, the number of copies that were checked, and each fit with its book.
pub fn summary(report: Reply) -> Text {
  fits = List.filled_by(report.int_at("fits.size"), i => {
    ["judge", "title", "manuscript"].map(field => report.text_at("fits.{i}.{field}")).join(" ")
  })

  "{report.text_at("verdict")} of {report.int_at("copies_checked")}: {fits.join(", ")}"
}

pub fn Jury.examine_as(self, member: TestClient, excerpt: Str) -> Reply {
  member.post("{@path}/examine", json.object().put("excerpt", excerpt).finish())
}

pub fn Jury.examine(self, excerpt: Str) -> Reply { @examine_as(@secretary, excerpt) }

// Ann and Bo have borrowed the first upload of "Salt", and Cy the second.
pub data Editions { first: Book, second: Book, ann: TestClient, bo: TestClient, cy: TestClient }

pub fn lend_editions() -> Editions {
  first = prize_with(salt, "Salt")
  second = first.add_edition(salt, "Salt")
  (ann, bo, cy) = (first.add_reader("ann"), first.add_reader("bo"), second.add_reader("cy"))
  Editions { first, second, ann, bo, cy }
}

// Quin joins as a publisher, and uploads a book that has no words in common with "Salt".
pub fn Jury.add_fog(self) -> Book {
  @add_book(
    @add("quin", "publisher"),
    "Fog hid everything. " + "[Mist|Haze] fell. ".repeat(8),
    "Fog",
  )
}

pub fn straighten(text: Str) -> Text { text.replace("’", "'") }

// The words around one of the spots in "Tide".
pub fn sea(variant: Str, day: Int) -> Text { "{variant} sea on day {day.zero_pad(2)}" }

pub fn variant_on(text: Str, day: Int) -> Text {
  if text.contains(sea("grey", day)) { "grey" } else { "gray" }
}
