// Checks that the built server still works once books have filled their room, before and after a
// restart.
import error
import exec
import json { Json }
import system { Setting }
import ./books
import ./client { log_in, start }
import ./prize { start_prize, Jury, Made }

data Listing is Json { manuscripts: List<Made> }

// Seven judges borrow the largest book. Then `fill` sends more until it's refused, and returns the
// ids of those that were accepted.
pub fn check_when_full(
  memory: Setting,
  folder: Setting,
  fill: fn(Jury) -> List<Text> fails error.Error | json.Error,
) {
  variables: List<exec.EnvVar> = [
    exec.EnvVar { name: "STET_MEMORY", value: memory },
    exec.EnvVar { name: "DATA", value: folder },
  ]

  var server = start(variables), jury = start_prize(7)
  first = jury.upload(books.largest())
  jury.lend(first, 7)
  whole = jury.download(first, 3)

  others = fill(jury)
  accepted = ([first] + others).sorted()
  for round in 0..2 {
    jury.secretary = log_in("sam")
    listed = jury.secretary.get_json<Listing>("/prizes/{jury.id}/manuscripts?limit=200").manuscripts
    if listed.map(book => book.id).sorted() != accepted {
      panic("the books that are listed aren't those that were accepted")
    }

    jury.judges[3] = log_in("judge3")
    if jury.download(first, 3) != whole { panic("a copy changed") }
    jury.publisher = log_in("pia")
    jury.withdraw(others[round])

    leak = whole.last_bytes(4_000)
    if not jury.trace(leak).identifies("judge3") { panic("the leak wasn't traced to its judge") }
    found = jury.examine(leak)
    if found.verdict != "likely" or found.copies[0].judge != "judge3" {
      panic("the examination didn't point to the leak's judge")
    }

    _ = exec.stop(server, :term, 10s)
    if round == 0 { server = start(variables) }
  }
}
