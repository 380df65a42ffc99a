// The limits of the routes that need more than an ordinary request may use.
import system
import server/http
import ./checked_text { max_text_bytes }

// For a request that may hold a whole book, with room for JSON's names and escapes. The time
// limit is the usual one, but setting it stops a correction's tries from adding up to `cpu`.
pub const book_sized = http.Options { max_body: 4 * max_text_bytes, cpu: 1s, time_limit: 30s }

// A trace's time grows with its prize, so the usual 30 s would make a large one untraceable. The
// server lets a read compute for 40 times its `cpu`, which can be no higher than this.
//
// Its memory grows with its prize too, so that's only limited by the server's.
pub const prize_sized = http.Options {
  ..book_sized,
  slow: :finish,
  cpu: 60s,
  time_limit: 40m,
  memory: system.no_limit,
}
