// Times traces of whole prizes. That takes minutes and an optimized build, so the gate leaves it
// out.
//
//     stet build
//     PROGRAM=tmp/main DATA=$(mktemp -d) PORT=8081 URL=http://127.0.0.1:8081 stet run slow/prizes.stet
import exec
import json
import random
import tasks
import ../test/client { appoint, consent, sign_up, start, Fit, Leak, Made, Report, Spot, Upload }

const spot_count = 2_000
const vocabulary = ["a", "of", "the", "rain", "ferry", "island", "harbour", "didn’t", "“nobody”,\n"]

fn novel(seed: Size, word_count: Size) -> Upload {
  var rng = random.new(u64(seed))
  spots = List.filled_by(spot_count, _ => {
    words = List.filled_by(word_count / spot_count - 1, _ => vocabulary[rng.below(vocabulary.size)])
    Spot { variants: ["grey", "gray"], then: " {words.join(" ")} " }
  })

  Upload { title: "Novel {seed}", opening: "", spots }
}

// Lends each book to every judge of a new prize, and returns how long it takes to trace one copy.
fn time_to_trace(name: Str, book_count: Size, word_count: Size, judge_count: Size) -> Duration {
  secretary = sign_up("{name}_secretary")
  prize = secretary.post_json<Made>("/prizes", `{"name":"The Quill"}`).id
  publisher = appoint(secretary, prize, "{name}_publisher", "publisher")
  judges = List.filled_by(judge_count, n => appoint(secretary, prize, "{name}{n}", "judge"))
  var excerpt = ""
  for seed in 0..book_count {
    book = json.encode(novel(seed, word_count))
    id = publisher.post_json<Made>("/prizes/{prize}/manuscripts", book).id
    copy_path: Url = "/prizes/{prize}/manuscripts/{id}/copy"
    _ = tasks.map_index(judge_count, n => judges[n].post(copy_path, :json(consent)).status)
    excerpt = judges[3].get(copy_path).text()
  }

  began = Clock.monotonic()
  report = secretary.post_json<Report>("/prizes/{prize}/trace", json.encode(Leak { excerpt }))
  elapsed = Clock.monotonic() - began
  fits = [Fit { judge: "{name}3" }]
  if report != Report { verdict: "identified", copies_checked: book_count * judge_count, fits } {
    panic("the leak wasn't traced to its judge")
  }

  Log.line("{report.copies_checked} copies of {word_count} words were traced in {elapsed}")
  elapsed
}

fn main() {
  server = start()
  if time_to_trace("large", 150, 100_000, 7) > 10s { panic("a large prize took too long to trace") }

  // This one usually takes longer than the server would allow an ordinary request.
  _ = time_to_trace("huge", 40, 600_000, 128)
  _ = exec.stop(server, :term, 10s)
}
