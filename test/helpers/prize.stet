// A prize on the built server, and what its members do there.
import json { Json }
import tasks
import web
import ./books { Upload }
import ./client { post, sign_up }

pub data Made is Json { id: Text }
data Appointment is Json { name: Text, role: Text }
data Correction is Json { find: Text, replace: Text }
data Leak is Json { excerpt: Text }
pub data Fit { judge: Text }
pub data Report is Json { verdict: Text, copies_checked: Int, fits: List<Fit> }
pub data Holder { judge: Text, has: Int }
pub data Examination is Json { verdict: Text, clues: Int, copies: List<Holder> }

pub const consent = `{"accept_tracing":true}`

// `id` is the prize's.
pub data Jury { id: Text, secretary: web.Client, publisher: web.Client, judges: List<web.Client> }

// Its members are sam, pia, and judge0 onward. A second prize on one server needs a `prefix` for
// their names.
pub fn start_prize(judge_count: Size, prefix: Str = "") -> Jury {
  secretary = sign_up("{prefix}sam")
  id = secretary.post_json<Made>("/prizes", `{"name":"The Quill"}`).id
  publisher = appoint(secretary, id, "{prefix}pia", "publisher")
  judges = List.filled_by(judge_count, n => appoint(secretary, id, "{prefix}judge{n}", "judge"))
  Jury { id, secretary, publisher, judges }
}

pub fn appoint(secretary: web.Client, prize: Str, name: Str, role: Str) -> web.Client {
  member = sign_up(name)
  _ = secretary.post_json<Made>("/prizes/{prize}/seats", json.encode(Appointment { name, role }))
  member
}

pub fn Jury.send_upload(self, member: web.Client, book: Upload) -> web.Response {
  post(member, "/prizes/{@id}/manuscripts", json.encode(book))
}

// Returns the book's id, or none if there was no room for it.
pub fn Jury.try_upload(self, book: Upload) -> Text? {
  response = @send_upload(@publisher, book)
  if not had_room(response) { return none }
  json.decode<Made>(response.text()).id
}

pub fn Jury.upload(self, book: Upload) -> Text { @try_upload(book) else panic("a book didn't fit") }

// Uploads the book until there's no room, and returns the ids of those that were accepted.
pub fn Jury.fill_with(self, book: Upload) -> List<Text> {
  var ids = List<Text>()
  while @try_upload(book) is some(id) { ids.push(id) }
  ids
}

// Panics at any refusal but a 507.
pub fn had_room(response: web.Response) -> Bool {
  if response.status == 507 { return false }
  if response.status >= 300 { panic("a request got neither room nor 507") }
  true
}

pub fn Jury.correct(self, book: Str, find: Str, replace: Str) -> web.Response {
  body = json.encode(Correction { find, replace })
  post(@publisher, "/prizes/{@id}/manuscripts/{book}/correct", body)
}

pub fn Jury.withdraw(self, book: Str) {
  _ = @publisher.post("/prizes/{@id}/manuscripts/{book}/withdraw", :json("\{}"))
}

pub fn Jury.copy_path(self, book: Str) -> Url { "/prizes/{@id}/manuscripts/{book}/copy" }

// The first `judge_count` judges all borrow the book at once.
pub fn Jury.lend(self, book: Str, judge_count: Size) {
  _ = tasks.map_index(judge_count, n => @judges[n].post(@copy_path(book), :json(consent)).status)
}

pub fn Jury.download(self, book: Str, judge: Size) -> Text {
  @judges[judge].get(@copy_path(book)).text()
}

// Asks at a book's address, if it's given one.
pub fn Jury.trace(self, excerpt: Str, book: Str? = none) -> Report {
  path: Url = if book is some(id) {
    "/prizes/{@id}/manuscripts/{id}/trace"
  } else {
    "/prizes/{@id}/trace"
  }

  @secretary.post_json<Report>(path, json.encode(Leak { excerpt }))
}

pub fn Jury.examine(self, excerpt: Str) -> Examination {
  @secretary.post_json<Examination>("/prizes/{@id}/examine", json.encode(Leak { excerpt }))
}

pub fn Report.identifies(self, judge: Str) -> Bool {
  @verdict == "identified" and @fits == [Fit { judge }]
}
