// Uploads the largest book until the server refuses it.
import ./helpers/books
import ./helpers/full_server { check_when_full }

fn main() {
  check_when_full("2G", "largest_2", jury => jury.fill_with(books.largest()))
  check_when_full("1G", "largest_1", jury => jury.fill_with(books.largest()))
}
