// Takes the largest manuscript and the most judges through the built server, on real sockets and
// files.
import exec
import json
import tasks
import unix
import web
import ./client {
  appoint, consent, sign_up, start, Correction, Examination, Fit, Holder, Leak, Made, Report, Spot,
  Upload,
}

const max_text_bytes = 4 << 20
const max_spots = 50_000
const max_copies = 128
const typo_count = 4

fn book_of(byte_count: Size) -> Upload {
  spots = List.filled_by(max_spots, n => Spot {
    variants: ["grey", "gray"],
    then: " on day {n.zero_pad(5)} was the sea, and nobody on the island saw the ferry come in.\n",
  })

  used = spots.sum(spot => "greygray".size + spot.then.size)
  Upload { title: "Salt", opening: "-".repeat(byte_count - used), spots }
}

fn is_refused(status: u16, client: web.Client, path: Url, body: Str) -> Bool {
  result = client.send(path, web.Request { method: "POST", body: :bytes("application/json", body) })
  result is :response(response) and response.status == status
}

fn main() {
  var server = start()
  secretary = sign_up("sam")
  prize = secretary.post_json<Made>("/prizes", `{"name":"The Quill"}`).id
  publisher = appoint(secretary, prize, "pia", "publisher")

  upload_path: Url = "/prizes/{prize}/manuscripts"
  id = publisher.post_json<Made>(upload_path, json.encode(book_of(max_text_bytes))).id
  if not is_refused(413, publisher, upload_path, json.encode(book_of(max_text_bytes + 1))) {
    panic("a book that's over the limit wasn't refused")
  }

  // Each is checked against the whole book, and all but one are overtaken by another.
  correct_path: Url = "/prizes/{prize}/manuscripts/{id}/correct"
  _ = tasks.map_index(typo_count, n => {
    correction = Correction { find: "0000{n} was the sea", replace: "0000{n} was the bay" }
    publisher.post(correct_path, :json(json.encode(correction))).status
  })

  for replace in ["49999!", "x".repeat(4 * max_text_bytes - 100)] {
    if not is_refused(413, publisher, correct_path, json.encode(Correction {
      find: "49999",
      replace,
    })) {
      panic("a correction that takes the book over the limit wasn't refused")
    }
  }

  copy_path: Url = "/prizes/{prize}/manuscripts/{id}/copy"
  judges = List.filled_by(max_copies + 1, n => appoint(secretary, prize, "judge{n}", "judge"))
  borrowing_began = Clock.monotonic()
  _ = tasks.map_index(max_copies, n => judges[n].post(copy_path, :json(consent)).status)
  time_to_borrow = Clock.monotonic() - borrowing_began
  if not is_refused(409, judges[max_copies], copy_path, consent) {
    panic("one judge too many wasn't refused")
  }

  whole = judges[77].get(copy_path)
  if whole.text().count("was the bay") != typo_count { panic("a correction was lost") }
  _ = exec.stop(server, :kill, 0s)
  server = start()
  if judges[77].get(copy_path).body != whole.body { panic("a restart changed the copy") }

  part = judges[77].request(copy_path, web.Request { headers: [("range", "bytes=-2000")] })
  if part.body != whole.body.last_items(2000) { panic("the range isn't part of the copy") }

  trace_path: Url = "/prizes/{prize}/manuscripts/{id}/trace"
  for excerpt in [part.text(), whole.text()] {
    report = secretary.post_json<Report>(trace_path, json.encode(Leak { excerpt }))
    if report.verdict != "identified" or report.fits != [Fit { judge: "judge77" }] {
      panic("the leak wasn't traced to its judge")
    }
  }

  examine_path: Url = "/prizes/{prize}/examine"
  found =
    secretary.post_json<Examination>(examine_path, json.encode(Leak { excerpt: whole.text() }))
  if found.verdict != "likely" or found.copies[0] != Holder { judge: "judge77", has: max_spots } {
    panic("the examination didn't point to the leak's judge")
  }

  // The longest excerpt, in the form that takes the most memory to read loosely.
  accents = json.encode(Leak { excerpt: "\u{344}".repeat(2 * max_text_bytes - 10) })
  if secretary.post_json<Examination>(examine_path, accents).verdict != "no_match" {
    panic("the longest excerpt wasn't examined")
  }

  if secretary.post_json<Report>(trace_path, accents).verdict != "no_match" {
    panic("the longest excerpt wasn't traced")
  }

  trace_began = Clock.monotonic()
  common = secretary.post_json<Report>(trace_path, `{"excerpt":"on day 49999"}`)
  time_to_trace = Clock.monotonic() - trace_began
  if common.verdict != "inconclusive" or common.fits.size != max_copies {
    panic("words that every copy has weren't traced to them all")
  }

  // Every prize's writes wait while a copy is drawn. A trace is the measure of this machine's
  // speed.
  Log.line("borrowing took {time_to_borrow}, and a trace took {time_to_trace}")
  if time_to_borrow > time_to_trace * 2 { panic("borrowing held up other writes for too long") }

  // On Windows, :term is a kill.
  stopped = exec.stop(server, :term, 10s)
  if stopped is not :exited(0) and Process.system() is not :windows {
    panic("the server didn't stop cleanly")
  }
}
