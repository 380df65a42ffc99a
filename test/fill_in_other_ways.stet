// Fills the server in the other ways that a publisher can.
import tasks
import ./helpers/books
import ./helpers/full_server { check_when_full }
import ./helpers/prize { had_room, Jury }

// A book that was accepted can always be borrowed.
fn lend_many_spots(jury: Jury) -> List<Text> {
  ids = jury.fill_with(books.letters())
  for id in ids { jury.lend(id, 1) }
  ids
}

// Once it's full, a book can still be corrected if that doesn't make it larger.
fn grow_by_corrections(jury: Jury) -> List<Text> {
  var ids = List<Text>()
  while jury.try_upload(books.letters(8, "Once")) is some(id) {
    ids.push(id)
    if had_room(jury.correct(id, "Once", "Twice" + "-".repeat(4_000_000))) { continue }
    if jury.correct(id, "Once", "Then").status != 204 { panic("a correction needed room") }
    break
  }

  ids
}

fn upload_all_at_once(jury: Jury) -> List<Text> {
  book = books.largest()
  ids = tasks.map_index(20, _ => jury.try_upload(book))
  if not ids.has(none) { panic("they all fitted") }
  ids.filter_map(id => id)
}

fn main() {
  check_when_full("512M", "spots", lend_many_spots)
  check_when_full("512M", "corrections", grow_by_corrections)
  check_when_full("512M", "at_once", upload_all_at_once)
}
