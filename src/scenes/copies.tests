// Borrowing a book, and downloading the copy.
import tasks
import server/scenarios { power_loss, start }
import ../main { with_server }
import ../samples { salt, story }
import ./helpers { prize_with }

test "a judge is told about tracing, and gets no copy without accepting it" with scenarios {
  with_server(() => {
    book = prize_with(story)
    ann = book.jury.add("ann", "judge")
    expect book.jury.books_for(ann).text_at("notice").contains("traced")
    expect ann.post("{book.path}/copy", `{"accept_tracing":false}`).status() == 400
    expect book.download(ann).status() == 409
    expect book.borrow(ann).text_at("notice").contains("traced")
    expect book.download(ann).header("tracing-notice").contains("traced")
  })
}

test "a judge's copy stays the same through new judges, a dismissal and a power loss"
    with scenarios {
  with_server(() => {
    book = prize_with(story)
    ann = book.add_reader("ann")
    first = book.text_for(ann)
    expect book.text_for(book.add_reader("bo")) != first

    book.jury.dismiss("ann")
    expect book.download(ann).status() == 404
    power_loss()
    start([])

    expect book.jury.appoint("ann", "judge").status() == 201
    expect book.borrow(ann).status() == 200
    expect book.text_for(ann) == first
  })
}

test "a copy's ranges add up to the whole of it" with scenarios {
  with_server(() => {
    book = prize_with(story)
    ann = book.add_reader("ann")
    whole = book.download(ann)
    size = whole.bytes().size
    expect whole.header("cache-control").contains("no-store")

    var joined = List<u8>()
    for from in 0..size by 37 {
      part = book.download(ann.with_header("range", "bytes={from}-{from + 36}"))
      expect part.status() == 206
      expect part.header("content-range") == "bytes {from}-{min(from + 36, size - 1)}/{size}"
      joined.extend(part.bytes())
    }

    expect joined == whole.bytes()
    resuming = ann.with_header("range", "bytes=-5").with_header("if-range", whole.header("etag"))
    expect book.download(resuming).bytes() == joined[size - 5..]
    expect book.download(ann.with_header("range", "bytes={size}-")).status() == 416
  })
}

test "a copy's tag only matches that copy, and several ranges get the whole of it" with scenarios {
  with_server(() => {
    book = prize_with(salt)
    (ann, bo) = (book.add_reader("ann"), book.add_reader("bo"))
    tag = book.download(ann).header("etag")
    unchanged = book.download(ann.with_header("if-none-match", tag))
    expect unchanged.status() == 304 and unchanged.body == ""

    expect book.text_for(bo.with_header("if-none-match", tag)) == book.text_for(bo)
    expect book.text_for(bo.with_header("if-range", tag).with_header("range", "bytes=0-9"))
      == book.text_for(bo)
    expect book.text_for(ann.with_header("range", "bytes=0-1,4-5")) == book.text_for(ann)

    book.withdraw()
    expect book.download(ann.with_header("if-none-match", tag)).status() == 410
  })
}

test "judges who borrow at once, through any fault, each end up with one distinct copy"
    with scenarios {
  with_server(() => {
    book = prize_with(story)
    (ann, bo) = (book.jury.add("ann", "judge"), book.jury.add("bo", "judge"))
    judges = [ann, ann, bo]
    downloads = simulate(() => tasks.map_index(3, i => {
      _ = book.borrow(judges[i])
      book.download(judges[i])
    }))

    for i, judge in judges {
      retry = book.borrow(judge)
      if downloads[i].end is :status(200) {
        expect retry.status() == 200 and book.text_for(judge) == downloads[i].body
      }
    }

    expect book.text_for(ann) != book.text_for(bo)
  })
}
