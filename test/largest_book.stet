// Takes the largest manuscript and the most judges through the built server, on real sockets and
// files.
import exec
import tasks
import unix
import web
import ./helpers/books { max_spots, max_text_bytes, Upload }
import ./helpers/client { post, start }
import ./helpers/prize { consent, start_prize, Holder }

const max_copies = 128
const typo_count = 4

fn main() {
  var server = start()
  jury = start_prize(max_copies + 1)
  book = books.largest()
  id = jury.upload(book)
  if jury.send_upload(jury.publisher, Upload { ..book, opening: book.opening + "-" }).status
      != 413 {
    panic("a book that's over the limit wasn't refused")
  }

  // Each is checked against the whole book, and all but one are overtaken by another.
  statuses = tasks.map_index(typo_count, n => {
    jury.correct(id, "0000{n} was the sea", "0000{n} was the bay").status
  })

  if statuses.any(status => status != 204) { panic("a correction was refused") }
  for replace in ["49999!", "x".repeat(4 * max_text_bytes - 100)] {
    if jury.correct(id, "49999", replace).status != 413 {
      panic("a correction that takes the book over the limit wasn't refused")
    }
  }

  borrowing_began = Clock.monotonic()
  jury.lend(id, max_copies)
  time_to_borrow = Clock.monotonic() - borrowing_began
  if post(jury.judges[max_copies], jury.copy_path(id), consent).status != 409 {
    panic("one judge too many wasn't refused")
  }

  whole = jury.download(id, 77)
  if whole.count("was the bay") != typo_count { panic("a correction was lost") }
  _ = exec.stop(server, :kill, 0s)
  server = start()
  if jury.download(id, 77) != whole { panic("a restart changed the copy") }

  last_bytes = web.Request { headers: [("range", "bytes=-2000")] }
  part = jury.judges[77].request(jury.copy_path(id), last_bytes).text()
  if part != whole.last_bytes(2000) { panic("the range isn't part of the copy") }

  for excerpt in [part, whole] {
    if not jury.trace(excerpt, id).identifies("judge77") {
      panic("the leak wasn't traced to its judge")
    }
  }

  found = jury.examine(whole)
  if found.verdict != "likely" or found.copies[0] != Holder { judge: "judge77", has: max_spots } {
    panic("the examination didn't point to the leak's judge")
  }

  // The longest excerpt, in the form that takes the most memory to read loosely.
  accents = "\u{344}".repeat(2 * max_text_bytes - 10)
  if jury.examine(accents).verdict != "no_match" { panic("the longest excerpt wasn't examined") }
  if jury.trace(accents, id).verdict != "no_match" { panic("the longest excerpt wasn't traced") }

  trace_began = Clock.monotonic()
  common = jury.trace("on day 49999", id)
  time_to_trace = Clock.monotonic() - trace_began
  if common.verdict != "inconclusive" or common.fits.size != max_copies {
    panic("words that every copy has weren't traced to them all")
  }

  // Every prize's writes wait while a copy is drawn. A trace is the measure of this machine's
  // speed.
  Log.line("borrowing took {time_to_borrow}, and a trace took {time_to_trace}")
  if time_to_borrow > time_to_trace * 2 { panic("borrowing held up other writes for too long") }

  // On Windows, :term is a kill.
  stopped = exec.stop(server, :term, 10s)
  if stopped is not :exited(0) and Process.system() is not :windows {
    panic("the server didn't stop cleanly")
  }
}
