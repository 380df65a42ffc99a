// Uploading books, and listing them.
import server/scenarios
import ../samples { salt }
import ../main { with_server }
import ./helpers { start_prize }

test "a manuscript is listed for its publisher and the jury, but not for a rival" with scenarios {
  with_server(() => {
    jury = start_prize("sam")
    (pia, rival) = (jury.add("pia", "publisher"), jury.add("rex", "publisher"))
    expect jury.upload(pia).status() == 201
    for member in [pia, jury.secretary, jury.add("ann", "judge")] {
      expect jury.books_for(member).text_at("manuscripts.0.title") == "pia's book"
    }

    expect jury.books_for(rival).int_at("manuscripts.size") == 0
  })
}

test "a manuscript whose copies couldn't be told apart is refused" with scenarios {
  with_server(() => {
    jury = start_prize("sam")
    (pia, seven_spots) = (jury.add("pia", "publisher"), "[a|b] ".repeat(7))
    expect jury.upload(pia, seven_spots).text_at("field") == "spots"
    unclear = jury.upload(pia, "{seven_spots}Stop.[ |  ]Go.")
    expect unclear.status() == 400 and unclear.text_at("field") == "spots[7].variants"
    expect jury.books_for(pia).int_at("manuscripts.size") == 0
    expect jury.upload(pia, "{seven_spots}[a|b]").status() == 201
  })
}

test "a book isn't lent if pasting could turn one variant into the other" with scenarios {
  with_server(() => {
    jury = start_prize("sam")
    pia = jury.add("pia", "publisher")
    for variants in [
      "didn’t|didn't",
      "“|\"",
      "sea\u{200b}|sea",
      "har\u{ad}bour|harbour",
      "caf\u{e9}|cafe\u{301}",
    ] {
      refusal = jury.upload(pia, salt.replace("grey|gray", variants))
      expect refusal.status() == 400 and refusal.text_at("error") == "unclear_spot"
      expect refusal.text_at("field") == "spots[0].variants"
    }

    for variants in ["‘Yes’|“Yes”", "café|cafe"] {
      expect jury.upload(pia, salt.replace("grey|gray", variants)).status() == 201
    }
  })
}
