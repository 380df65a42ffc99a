// What the whole server's replies give away of the variants, and of other judges' combinations.
import server/scenarios { TestClient }
import server/two_worlds
import ../main { with_server }
import ./helpers { Book, Jury, prize_with, start_prize }

// two_worlds can't make up this request by itself.
fn Jury.try_to_dismiss(self, outsiders: [TestClient], name: Str) {
  seat = @seat_path(name)
  for outsider in outsiders { expect outsider.delete(seat).status() == 403 }
}

// Nor this one.
fn Book.try_to_correct(self, outsiders: [TestClient]) {
  for outsider in outsiders {
    for find in ["a", "b", "bb", " "] { _ = @correct_as(outsider, find, "x") }
  }
}

// two_worlds tries every three words of a scene as a trace's inputs, so these books have very few.
test "neither a judge nor the publisher can tell another judge's combination" with scenarios {
  set_time_limit(10m)
  two_worlds.run(with_server, worlds => {
    book = prize_with("[a|b] ".repeat(8))
    (jury, pia) = (book.jury, book.publisher)
    (ann, bo) = (book.add_reader("ann"), jury.add("bo", "judge"))
    _ = worlds.secretly_either(
      owner: bo,
      outsiders: [ann, pia],
      () => book.borrow(bo),
      () => {
        _ = book.download(bo)  // An extra step gives the draw other random numbers.
        book.borrow(bo)
      },
    )

    jury.try_to_dismiss([ann, pia], "bo")
    book.try_to_correct([ann, pia])
  })
}

test "nobody without a copy can tell a book's variants" with scenarios {
  set_time_limit(10m)
  two_worlds.run(with_server, worlds => {
    jury = start_prize("sam")
    (pia, ann) = (jury.add("pia", "publisher"), jury.add("ann", "judge"))
    outsiders = [jury.add("bo", "judge"), jury.add("rex", "publisher")]
    upload = worlds.secretly_either(
      owner: ann,
      outsiders,
      () => jury.upload(pia, "[a|b] ".repeat(8)),
      () => jury.upload(pia, "[bb|a] ".repeat(9)),
    )

    book = jury.book_from(pia, upload)
    book.try_to_correct(outsiders)
    expect book.borrow(ann).status() == 201
    jury.try_to_dismiss(outsiders, "ann")
  })
}

test "a judge is sent one variant of each spot, and never the other" with scenarios {
  with_server(() => {
    book = prize_with(List.filled_by(16, n => "[(grey {n})|(gray {n})] sea. ").join(""))
    jury = book.jury
    (ann, _) = (book.add_reader("ann"), book.add_reader("bo"))
    replies = [
      jury.books_for(ann),
      book.borrow(ann),
      book.download(ann),
      book.download(ann.with_header("range", "bytes=5-")),
      book.download(ann.with_header("range", "bytes=9999-")),
      book.trace_as(ann, "sea"),
      jury.examine_as(ann, book.text_for(ann)),
    ]

    for n in 0..16 {
      sent = ["(grey {n})", "(gray {n})"].count(word => replies.any(reply => reply.contains(word)))
      expect sent == 1
    }
  })
}
