// Traces in a prize whose combinations alone take more memory than an ordinary request may. That
// needs 8 GB, and about seven minutes.
//
//     stet build
//     PROGRAM=tmp/main DATA=$(mktemp -d) PORT=8081 URL=http://127.0.0.1:8081 stet run slow/huge_prize.stet
import exec
import json
import tasks
import ../test/client { appoint, consent, sign_up, start, Leak, Made, Report, Spot, Upload }

const book_count = 345
const judge_count = 128

fn main() {
  server = start([exec.EnvVar { name: "STET_MEMORY", value: "8G" }])
  var secretary = sign_up("sam")
  secretary.timeout = 40m
  prize = secretary.post_json<Made>("/prizes", `{"name":"The Quill"}`).id
  publishers = ["pia", "quin"].map(name => appoint(secretary, prize, name, "publisher"))
  judges = List.filled_by(judge_count, n => appoint(secretary, prize, "judge{n}", "judge"))

  spots = List.filled(50_000, Spot { variants: ["a", "b"], then: " " })
  book = json.encode(Upload { title: "Letters", opening: "", spots })
  for count in 0..book_count {
    id = publishers[count % 2].post_json<Made>("/prizes/{prize}/manuscripts", book).id
    copy_path: Url = "/prizes/{prize}/manuscripts/{id}/copy"
    _ = tasks.map_index(judge_count, n => judges[n].post(copy_path, :json(consent)).status)
  }

  began = Clock.monotonic()
  leak = json.encode(Leak { excerpt: "nothing like it" })
  report = secretary.post_json<Report>("/prizes/{prize}/trace", leak)
  if report != Report { verdict: "no_match", copies_checked: 44_160, fits: [] } {
    panic("the trace didn't check every copy")
  }

  Log.line("traced in {Clock.monotonic() - began}")
  _ = exec.stop(server, :term, 10s)
}
