// Traces in a prize whose combinations alone take more memory than an ordinary request may. That
// needs 8 GB, and about seven minutes.
//
//     stet build
//     PROGRAM=tmp/main DATA=$(mktemp -d) PORT=8081 URL=http://127.0.0.1:8081 stet run slow/huge_prize.stet
import exec
import ../test/helpers/books
import ../test/helpers/client { start }
import ../test/helpers/prize { appoint, start_prize, Report }

const book_count = 345
const judge_count = 128

fn main() {
  server = start([exec.EnvVar { name: "STET_MEMORY", value: "8G" }])
  var jury = start_prize(judge_count)
  jury.secretary.timeout = 40m

  // That's more books than one publisher may upload.
  publishers = [copy jury.publisher, appoint(jury.secretary, jury.id, "quin", "publisher")]
  book = books.letters()
  for count in 0..book_count {
    jury.publisher = copy publishers[count % 2]
    jury.lend(jury.upload(book), judge_count)
  }

  began = Clock.monotonic()
  report = jury.trace("nothing like it")
  if report != Report { verdict: "no_match", copies_checked: 44_160, fits: [] } {
    panic("the trace didn't check every copy")
  }

  Log.line("traced in {Clock.monotonic() - began}")
  _ = exec.stop(server, :term, 10s)
}
