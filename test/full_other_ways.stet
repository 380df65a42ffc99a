// Fills the server in the other ways that a publisher can.
import json
import tasks
import ./client { Correction, Spot, Upload }
import ./filling { check_when_full, largest_book, post_if_room, Prize }

fn letters(spot_count: Size, take opening: Text) -> Text {
  spots = List.filled(spot_count, Spot { variants: ["a", "b"], then: " " })
  json.encode(Upload { title: "Letters", opening, spots })
}

// These take 40 times the memory of their text. A book that was accepted can always be borrowed.
fn lend_many_spots(edit prize: Prize) {
  book = letters(50_000, "")
  while prize.try_upload(book) is some(id) { prize.uploads.push(id) }
  for id in prize.uploads[1..] { prize.lend(id, 1) }
}

// Once it's full, a book can still be corrected if that doesn't make it larger.
fn grow_by_corrections(edit prize: Prize) {
  growth = json.encode(Correction { find: "Once", replace: "Twice" + "-".repeat(4_000_000) })
  while prize.try_upload(letters(8, "Once")) is some(id) {
    prize.uploads.push(id)
    path: Url = "/prizes/{prize.id}/manuscripts/{id}/correct"
    if post_if_room(prize.publisher, path, growth) is none {
      _ = prize.publisher.post(path, :json(json.encode(Correction {
        find: "Once",
        replace: "Then",
      })))

      return
    }
  }
}

fn upload_all_at_once(edit prize: Prize) {
  book = json.encode(largest_book())
  ids = tasks.map_index(20, _ => prize.try_upload(book))
  if not ids.has(none) { panic("they all fitted") }
  prize.uploads.extend(ids.filter_map(id => id))
}

fn main() {
  check_when_full("512M", "spots", lend_many_spots)
  check_when_full("512M", "corrections", grow_by_corrections)
  check_when_full("512M", "at_once", upload_all_at_once)
}
