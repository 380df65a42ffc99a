// Withdrawing a book.
import server/scenarios { main_host }
import ../main { with_server }
import ../samples { story }
import ./helpers { Book, Editions, lend_editions, prize_with, sign_up, summary }

test "a withdrawn book can't be read, but can still be traced" with scenarios {
  with_server(() => {
    book = prize_with(story)
    (ann, _) = (book.add_reader("ann"), book.add_reader("bo"))
    expect book.withdraw_as(book.jury.add("rex", "publisher")).status() == 404
    leak = book.text_for(ann)

    for _ in 0..2 { book.withdraw() }
    expect book.jury.books_for(ann).json_at("manuscripts.0.is_withdrawn") == "true"
    expect book.download(ann).status() == 410
    expect book.borrow(book.jury.add("cy", "judge")).status() == 410
    expect book.outcome(leak) == "identified: ann"
  })
}

test "a dismissed publisher can withdraw their own book, and do nothing else" with scenarios {
  with_server(() => {
    Editions { first, second, ann, cy, .. } = lend_editions()
    (jury, pia, fog) = (first.jury, first.publisher, first.jury.add_fog())
    jury.dismiss("pia")
    leak = first.text_for(ann)

    unknown = Book { ..first, path: "{jury.path}/manuscripts/x" }.withdraw_as(pia)
    for refusal in [
      jury.books_for(pia),
      pia.get("{jury.path}/seats"),
      jury.upload(pia),
      jury.trace_as(pia, leak),
      jury.examine_as(pia, leak),
      first.borrow(pia),
      first.download(pia),
      first.correct_as(pia, "ferry", "boat"),
      fog.withdraw_as(pia),
    ] {
      expect refusal.status() == 404 and refusal.body == unknown.body
    }

    for _ in 0..2 { expect first.withdraw_as(pia).status() == 204 }
    expect first.download(ann).status() == 410 and second.download(cy).status() == 200
    expect summary(first.trace(leak)).contains("ann Salt {first.id()}")
  })
}

test "nobody but its uploader can withdraw a book, even once they've left" with scenarios {
  with_server(() => {
    book = prize_with(story)
    (ann, rex) = (book.add_reader("ann"), book.jury.add("rex", "publisher"))
    book.jury.dismiss(book.publisher.name)
    for member in [book.jury.secretary, ann] { expect book.withdraw_as(member).status() == 403 }
    for member in [rex, sign_up("eve")] { expect book.withdraw_as(member).status() == 404 }
    expect book.download(ann).status() == 200
  })
}

test "a book can be withdrawn, and a judge dismissed, once the disk is full" with scenarios {
  with_server(() => {
    book = prize_with(story)
    (ann, bo) = (book.add_reader("ann"), book.add_reader("bo"))
    main_host().edit_disk(disk => { disk.free_bytes = 0 })
    expect book.jury.upload(book.publisher).status() == 507

    book.jury.dismiss("bo")
    expect book.download(bo).status() == 404

    publisher = each(book.publisher, book.publisher.with_header("idempotency-key", "k"))
    expect book.withdraw_as(publisher).status() == 204
    expect book.download(ann).status() == 410
  })
}
