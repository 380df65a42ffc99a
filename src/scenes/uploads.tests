// Uploading books, and listing them.
import server/scenarios { TestClient }
import ../main { with_server }
import ../samples { salt }
import ./helpers { Jury, start_prize, status_and_code }

// The titles on each page of the member's list, at two to a page.
fn pages_of_two(jury: Jury, member: TestClient) -> List<Text> {
  var pages = List<Text>(), from = ""
  loop {
    page = member.get("{jury.path}/manuscripts?limit=2&from={from.percent_encode()}")
    titles =
      List.filled_by(page.int_at("manuscripts.size"), i => page.text_at("manuscripts.{i}.title"))
    pages.push(titles.join(" "))
    if not page.body.contains(`"next"`) { return pages }
    from = page.text_at("next")
  }
}

test "a manuscript is listed for its publisher and the jury, but not for a rival" with scenarios {
  with_server(() => {
    jury = start_prize("sam")
    (pia, rival) = (jury.add("pia", "publisher"), jury.add("rex", "publisher"))
    expect jury.upload(pia).status() == 201
    for member in [pia, jury.secretary, jury.add("ann", "judge")] {
      expect jury.books_for(member).text_at("manuscripts.0.title") == "pia's book"
    }

    expect jury.books_for(rival).int_at("manuscripts.size") == 0
  })
}

test "books are listed in pages, which are full even if a rival's are left out" with scenarios {
  with_server(() => {
    jury = start_prize("sam")
    (pia, quin) = (jury.add("pia", "publisher"), jury.add("quin", "publisher"))
    for (publisher, title) in [(pia, "P1"), (quin, "Q1"), (pia, "P2"), (quin, "Q2"), (pia, "P3")] {
      expect jury.upload(publisher, salt, title).status() == 201
    }

    for member in [jury.secretary, jury.add("ann", "judge")] {
      expect pages_of_two(jury, member) == ["P1 Q1", "P2 Q2", "P3"]
    }

    expect pages_of_two(jury, pia) == ["P1 P2", "P3"]
    expect pages_of_two(jury, quin) == ["Q1 Q2"]
    for (limit, status) in [(0, 400), (1, 200), (200, 200), (201, 400)] {
      expect jury.secretary.get("{jury.path}/manuscripts?limit={limit}").status() == status
    }
  })
}

test "a manuscript whose copies couldn't be told apart is refused" with scenarios {
  with_server(() => {
    jury = start_prize("sam")
    (pia, seven_spots) = (jury.add("pia", "publisher"), "[a|b] ".repeat(7))
    expect jury.upload(pia, seven_spots).text_at("field") == "spots"
    unclear = jury.upload(pia, "{seven_spots}Stop.[ |  ]Go.")
    expect unclear.status() == 400 and unclear.text_at("field") == "spots[7].variants"
    expect jury.books_for(pia).int_at("manuscripts.size") == 0
    expect jury.upload(pia, "{seven_spots}[a|b]").status() == 201
  })
}

test "a book isn't lent if pasting could turn one variant into the other" with scenarios {
  with_server(() => {
    jury = start_prize("sam")
    pia = jury.add("pia", "publisher")
    for variants in [
      "didn’t|didn't",
      "“|\"",
      "sea\u{200b}|sea",
      "har\u{ad}bour|harbour",
      "caf\u{e9}|cafe\u{301}",
    ] {
      refusal = jury.upload(pia, salt.replace("grey|gray", variants))
      expect refusal.status() == 400 and refusal.text_at("error") == "unclear_spot"
      expect refusal.text_at("field") == "spots[0].variants"
    }

    for variants in ["‘Yes’|“Yes”", "café|cafe"] {
      expect jury.upload(pia, salt.replace("grey|gray", variants)).status() == 201
    }
  })
}

test "a title has 1 to 500 bytes of text" with scenarios {
  with_server(() => {
    jury = start_prize("sam")
    (quin, longest) = (jury.add("quin", "publisher"), "é".repeat(250))
    expect jury.upload(quin, salt, longest).status() == 201
    expect jury.upload(quin, salt, longest + "x").status() == 400
    expect jury.upload(quin, salt, " ").status() == 400
  })
}

test "a book is uploaded once for each idempotency key" with scenarios {
  with_server(() => {
    jury = start_prize("sam")
    quin = jury.add("quin", "publisher")
    keyed = quin.with_header("idempotency-key", "k")
    (first, repeat) = (jury.upload(keyed, salt, "Salt"), jury.upload(keyed, salt, "Salt"))
    expect first.status() == 201 and repeat.status() == 201 and repeat.body == first.body
    expect status_and_code(jury.upload(keyed, salt, "Pepper")) == "409 key_reused"
    expect jury.books_for(quin).json_at("manuscripts") == "[{first.body}]"
  })
}

test "a publisher uploads at most 200 books, counting withdrawn ones" with scenarios {
  with_server(() => {
    jury = start_prize("sam")
    quin = jury.add("quin", "publisher")
    books = List.filled_by(200, _ => jury.add_book(quin, salt))
    books[0].withdraw()
    refusal = jury.upload(quin, salt)
    expect status_and_code(refusal) == "409 conflict"
    expect refusal.text_at("message") == "You have too many manuscripts."
    expect jury.upload(jury.add("pia", "publisher"), salt).status() == 201
  })
}
