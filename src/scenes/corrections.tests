// Correcting a book.
import tasks
import server/scenarios { power_loss, set_disk_fault, start, wait }
import ../combinations { Combination }
import ../main { with_server }
import ../samples { salt }
import ./helpers { Book, prize_with, sign_up, start_prize }

// Whether the text is exactly one of the book's 256 copies.
fn is_copy_of(text: Str, marked: Str) -> Bool {
  book = samples.template(marked)
  any n in 0..256 {
    book.assemble(Combination { patterns: [u8(n)] }) == text.bytes
  }
}

test "typos are corrected in place, and judges and traces get the corrected text" with scenarios {
  with_server(() => {
    jury = start_prize("sam")
    pia = jury.add("pia", "publisher")
    upload = jury.upload(pia, salt.replace("ferry", "fery").replace("boats", "baots"), "Salt")
    book = jury.book_from(pia, upload)
    wait(1h)
    expect book.correct("fery", "ferry") == "204" and book.correct("baots", "boats") == "204"
    power_loss()
    start([])

    expect jury.books_for(pia).json_at("manuscripts") == "[{upload.body}]"
    for name in ["ann", "bo"] {
      expect is_copy_of(book.text_for(book.add_reader(name)), salt)
    }

    expect book.outcome("painted boats") == "inconclusive: ann bo"
    expect book.outcome("painted baots") == "no_match: "
  })
}

test "a correction may remove words, and an examination's marks follow it" with scenarios {
  with_server(() => {
    book = prize_with(salt)
    expect book.correct("patched, ", "") == "204"
    text = book.text_for(book.add_reader("ann"))
    expect text.contains("among tarred") or text.contains("amongst tarred")

    reply = book.jury.examine("the tarred, and painted boats.")
    expect reply.int_at("evidence.size") == 1
    expect reply.text_at("evidence.0.text") == " tarred, and painted boa"
  })
}

test "a correction has to name just one place in the fixed text" with scenarios {
  with_server(() => {
    book = prize_with(salt)
    for find in ["grey", "Ferry", "a grey dawn", "a gray dawn", "of a  dawn"] {
      expect book.correct(find, "x") == "409 text_not_found"
    }

    expect book.correct("ed", "x") == "409 text_repeated"
    expect book.correct_as(book.publisher, "", "x").status() == 400
    expect book.publisher.post("{book.path}/correct", `{"find":"ferry"}`).status() == 400
    expect is_copy_of(book.text_for(book.add_reader("ann")), salt)
  })
}

test "places that overlap are several, and a correction isn't made twice" with scenarios {
  with_server(() => {
    book = prize_with(salt + "..")
    expect book.correct("..", ".") == "409 text_repeated"
    expect book.correct("...", ".") == "204"
    expect book.correct("...", ".") == "409 text_not_found"
  })
}

test "a corrected book has to pass an upload's checks" with scenarios {
  with_server(() => {
    book = prize_with(salt)
    unclear = book.correct_as(book.publisher, " the ", "")
    expect unclear.status() == 400 and unclear.text_at("error") == "unclear_spot"
    expect unclear.text_at("field") == "spots[1].variants"
    expect book.correct("ferry", "x".repeat(4 << 20)) == "413 too_large"
    expect is_copy_of(book.text_for(book.add_reader("ann")), salt)
  })
}

test "only its own publisher corrects a book, while they're seated and it's on offer"
    with scenarios {
  with_server(() => {
    book = prize_with(salt)
    Book { jury, publisher, .. } = book
    for member in [jury.add("ann", "judge"), jury.secretary] {
      expect book.correct_as(member, "ferry", "boat").status() == 403
    }

    outsiders = [jury.add("quin", "publisher"), sign_up("eve")]
    for member in outsiders {
      expect book.correct_as(member, "ferry", "boat").status() == 404
    }

    jury.dismiss("pia")
    expect book.correct_as(publisher, "ferry", "boat").status() == 404
    expect jury.appoint("pia", "publisher").status() == 201
    expect book.correct("ferry", "boat") == "204"

    book.withdraw()
    expect book.correct("dawn", "dusk") == "410 withdrawn"
    for member in outsiders {
      expect book.correct_as(member, "dawn", "dusk").status() == 404
    }
  })
}

test "a borrowed book isn't corrected, so its copy stays the same and is still traced"
    with scenarios {
  with_server(() => {
    book = prize_with(salt)
    ann = book.add_reader("ann")
    expect book.correct("ferry", "boat") == "409 already_borrowed"
    leak = book.text_for(ann)
    expect is_copy_of(leak, salt)

    // Nothing else would change her copy, so it's answered as for any other book.
    expect book.correct("ferry", "ferry") == "204"
    expect book.correct("fery", "ferry") == "409 text_not_found"
    expect book.correct(" the ", "") == "400 unclear_spot"
    expect book.text_for(ann) == leak

    book.jury.dismiss("ann")
    expect book.correct("ferry", "boat") == "409 already_borrowed"
    expect book.outcome(leak) == "identified: ann"
  })
}

test "a correction that the disk has no room for changes nothing" with scenarios {
  with_server(() => {
    book = prize_with(salt)
    set_disk_fault(:full)
    expect book.correct_as(book.publisher, "ferry", "boat").status() == 507
    set_disk_fault(:ok)
    expect is_copy_of(book.text_for(book.add_reader("ann")), salt)
  })
}

test "a correction leaves another edition alone, and isn't stopped by its loans" with scenarios {
  with_server(() => {
    first = prize_with(salt)
    second = first.add_edition(salt)
    ann = first.add_reader("ann")
    expect second.correct("ferry", "boat") == "204" and second.borrow(ann).status() == 201
    expect is_copy_of(first.text_for(ann), salt)
    expect is_copy_of(second.text_for(ann), salt.replace("ferry", "boat"))
  })
}

test "a correction that's repeated under its idempotency key is made once" with scenarios {
  with_server(() => {
    book = prize_with(salt)
    pia = book.publisher.with_header("idempotency-key", "k")
    replace = each("boat", "old ferry")
    for _ in 0..2 {
      expect book.correct_as(pia, "ferry", replace).status() == 204
    }

    expect is_copy_of(book.text_for(book.add_reader("ann")), salt.replace("ferry", replace))
    expect book.correct_as(pia, "ferry", replace).status() == 204
  })
}

test "corrections that arrive together are each made once, through any fault" with scenarios {
  with_server(() => {
    book = prize_with(salt)
    words = ["ferry", "dawn", "bell"]
    keyed = words.map(word => book.publisher.with_header("idempotency-key", word))
    _ = simulate(
      () => tasks.map_index(3, i => book.correct_as(keyed[i], words[i], "big {words[i]}"))
    )

    var expected = copy salt
    for i, word in words {
      expect book.correct_as(keyed[i], word, "big {word}").status() == 204
      expected = expected.replace(word, "big {word}")
    }

    expect is_copy_of(book.text_for(book.add_reader("ann")), expected)
  })
}

test "of two corrections at once that are only unclear together, one is refused" with scenarios {
  with_server(() => {
    book = prize_with(salt.replace("] the [", "]&+["))
    outcomes = tasks.map_index(2, i => book.correct(["&", "+"][i], ""))
    expect outcomes.sorted() == ["204", "400 unclear_spot"]
  })
}

test "a correction that races a loan never changes the judge's copy" with scenarios {
  with_server(() => {
    book = prize_with(salt)
    ann = book.jury.add("ann", "judge")
    replies = simulate(() => tasks.map_index(2, i => {
      if i == 0 { return book.correct_as(book.publisher, "ferry", "boat") }
      _ = book.borrow(ann)
      book.download(ann)
    }))

    _ = book.borrow(ann)
    text = book.text_for(ann)
    if replies[1].end is :status(200) { expect replies[1].body == text }
    if replies[0].end is :status(204) { expect text.starts_with("The boat ") }
    if replies[0].end is :status(409) { expect text.starts_with("The ferry ") }
  })
}
