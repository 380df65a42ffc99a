// Counts the books that fit in 512M, and tries what's left once they've filled it.
import exec
import json { Json }
import ./helpers/books
import ./helpers/client { start }
import ./helpers/prize { start_prize }

data Refusal is Json { error: Text }

fn main() {
  server = start([exec.EnvVar { name: "STET_MEMORY", value: "512M" }])
  (jury, book) = (start_prize(1), books.letters())
  ids = jury.fill_with(book)
  if ids.size != 22 { panic("{ids.size} books fitted") }

  jury.withdraw(ids[0])
  refusal = jury.send_upload(jury.publisher, book)
  if refusal.status != 507 or json.decode<Refusal>(refusal.text()).error != "memory" {
    panic("a withdrawal made room")
  }

  if jury.send_upload(jury.judges[0], book).status != 403 { panic("a judge was told of the room") }
  if jury.send_upload(jury.publisher, books.salt()).status != 201 {
    panic("a small book didn't fit")
  }

  _ = exec.stop(server, :term, 10s)
}
