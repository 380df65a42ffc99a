// Times traces and examinations of whole prizes. That takes minutes and an optimized build, so the
// gate leaves it out.
//
//     stet build
//     PROGRAM=tmp/main DATA=$(mktemp -d) PORT=8081 URL=http://127.0.0.1:8081 stet run slow/prizes.stet
import exec
import random
import ../test/helpers/books { Spot, Upload }
import ../test/helpers/client { start }
import ../test/helpers/prize { start_prize, Holder }

const spot_count = 2_000
const vocabulary = ["a", "of", "the", "rain", "ferry", "island", "harbour", "didn’t", "“nobody”,\n"]

fn novel(seed: Size, word_count: Size) -> Upload {
  var rng = random.new(u64(seed))
  spots = List.filled_by(spot_count, _ => {
    words = List.filled_by(word_count / spot_count - 1, _ => vocabulary[rng.below(vocabulary.size)])
    Spot { variants: ["grey", "gray"], then: " {words.join(" ")} " }
  })

  Upload { title: "Novel {seed}", opening: "", spots }
}

// Every edition has the same words, with its spots at different ones. So a copy has a clue at
// nearly every word, and every other copy has most of them, which makes the slowest examination.
fn edition(seed: Size, word_count: Size) -> Upload {
  var rng = random.new(0)
  words = List.filled_by(word_count + 50, _ => "{vocabulary[rng.below(5)]}{rng.below(1000)}")
  spots = words[seed % 50..][..word_count].chunks(word_count / spot_count)
    .map(run => Spot { variants: [run[0], "{run[0]}s"], then: " {run[1..].join(" ")} " })

  Upload { title: "Edition {seed}", opening: "", spots }
}

data Times { to_trace: Duration, to_examine: Duration }

// Lends each book to every judge of a new prize, and times a leak of one whole copy.
fn time_leak(name: Str, book_count: Size, judge_count: Size, write: fn(Size) -> Upload) -> Times {
  jury = start_prize(judge_count, "{name}_")
  var excerpt = ""
  for seed in 0..book_count {
    id = jury.upload(write(seed))
    jury.lend(id, judge_count)
    excerpt = jury.download(id, 3)
  }

  (leaker, began) = ("{name}_judge3", Clock.monotonic())
  report = jury.trace(excerpt)
  to_trace = Clock.monotonic() - began
  if not report.identifies(leaker) or report.copies_checked != book_count * judge_count {
    panic("the leak wasn't traced to its judge")
  }

  found = jury.examine(excerpt)
  to_examine = Clock.monotonic() - began - to_trace
  if found.verdict != "likely" or found.copies[0] != Holder { judge: leaker, has: found.clues } {
    panic("the examination didn't point to the leak's judge")
  }

  Log.line("{name}: traced in {to_trace}, and {found.clues} clues examined in {to_examine}")
  Times { to_trace, to_examine }
}

fn main() {
  server = start([exec.EnvVar { name: "STET_MEMORY", value: "2G" }])
  for times in [
    time_leak("large", 150, 7, seed => novel(seed, 100_000)),
    time_leak("editions", 150, 7, seed => edition(seed, 100_000)),
  ] {
    if times.to_trace > 10s { panic("a large prize took too long to trace") }
    if times.to_examine > 30s { panic("a large prize took too long to examine") }
  }

  // This one usually takes longer than the server would allow an ordinary request.
  _ = time_leak("huge", 40, 128, seed => novel(seed, 600_000))
  _ = exec.stop(server, :term, 10s)
}
