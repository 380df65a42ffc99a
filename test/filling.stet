// What the scripts need to fill the built server's memory, and then use it before and after a
// restart.
import error
import exec
import json { Json }
import system { Setting }
import web
import ./client {
  appoint, consent, log_in, sign_up, start, Examination, Fit, Leak, Made, Report, Spot, Upload,
}

// Nearly 4 MiB.
pub fn largest_book() -> Upload {
  spots = List.filled_by(50_000, n => Spot {
    variants: ["grey", "gray"],
    then: " on day {n.zero_pad(5)} was the sea, and nobody on the island saw the ferry come in.\n",
  })

  Upload { title: "Salt", opening: "", spots }
}

// `uploads` has the id of each book that was accepted.
pub data Prize { id: Text, publisher: web.Client, judges: List<web.Client>, uploads: List<Text> }

// Returns none if there was no room, and panics at any other refusal.
pub fn post_if_room(client: web.Client, path: Url, body: Str) -> web.Response? {
  result = client.send(path, web.Request { method: "POST", body: :bytes("application/json", body) })
  :response(response) = result else panic("the server didn't answer")
  if response.status == 507 { return none }
  if response.status >= 300 { panic("a request got neither room nor 507") }
  response
}

pub fn Prize.try_upload(self, book: Str) -> Text? {
  response = try post_if_room(@publisher, "/prizes/{@id}/manuscripts", book)
  json.decode<Made>(response.text()).id
}

pub fn Prize.lend(self, book: Str, judge_count: Size) {
  for judge in @judges[..judge_count] {
    _ = judge.post("/prizes/{@id}/manuscripts/{book}/copy", :json(consent))
  }
}

data Listing is Json { manuscripts: List<Made> }

// Seven judges borrow the largest book, and then `fill` sends more until it's refused.
pub fn check_when_full(
  memory: Setting,
  folder: Setting,
  fill: fn(edit Prize) fails error.Error | json.Error,
) {
  variables: List<exec.EnvVar> = [
    exec.EnvVar { name: "STET_MEMORY", value: memory },
    exec.EnvVar { name: "DATA", value: folder },
  ]

  var server = start(variables)
  secretary = sign_up("sam")
  id = secretary.post_json<Made>("/prizes", `{"name":"The Quill"}`).id
  publisher = appoint(secretary, id, "pia", "publisher")
  judges = List.filled_by(7, n => appoint(secretary, id, "judge{n}", "judge"))
  var prize = Prize { id, publisher, judges, uploads: [] }
  first = prize.try_upload(json.encode(largest_book())) else panic("the first book didn't fit")
  prize.uploads.push(first)
  prize.lend(first, 7)
  copy_path: Url = "/prizes/{id}/manuscripts/{first}/copy"
  whole = prize.judges[3].get(copy_path).text()

  fill(edit prize)
  for round in 0..2 {
    sam = log_in("sam")
    listed = sam.get_json<Listing>("/prizes/{id}/manuscripts?limit=200").manuscripts
    if listed.map(book => book.id).sorted() != prize.uploads.sorted() {
      panic("the books that are listed aren't those that were accepted")
    }

    if log_in("judge3").get(copy_path).text() != whole { panic("a copy changed") }
    _ = log_in("pia")
      .post("/prizes/{id}/manuscripts/{prize.uploads[1 + round]}/withdraw", :json("\{}"))

    leak = json.encode(Leak { excerpt: whole[..4_000] })
    report = sam.post_json<Report>("/prizes/{id}/trace", leak)
    if report.verdict != "identified" or report.fits != [Fit { judge: "judge3" }] {
      panic("the leak wasn't traced to its judge")
    }

    found = sam.post_json<Examination>("/prizes/{id}/examine", leak)
    if found.verdict != "likely" or found.copies[0].judge != "judge3" {
      panic("the examination didn't point to the leak's judge")
    }

    _ = exec.stop(server, :term, 10s)
    if round == 0 { server = start(variables) }
  }
}
