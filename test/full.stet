// Uploads the largest book until the server refuses it.
import json
import ./filling { check_when_full, largest_book, Prize }

fn upload_the_largest(edit prize: Prize) {
  book = json.encode(largest_book())
  while prize.try_upload(book) is some(id) { prize.uploads.push(id) }
}

fn main() {
  check_when_full("2G", "largest_2", upload_the_largest)
  check_when_full("1G", "largest_1", upload_the_largest)
}
