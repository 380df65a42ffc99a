// Starting a prize, the operator's key, and seats.
import json
import tasks
import server/scenarios {
  Reply, TestClient, anonymous, checkpoint, count_writes_containing, kill, start,
}
import ../main { with_server }
import ../samples { salt, story }
import ./helpers { prize_with, sign_up, start_prize, status_and_code }

fn start_with_key(member: TestClient, key: Str) -> Reply {
  member.post("/prizes", json.object().put("name", "The Quill").put("key", key).finish())
}

test "a prize is started once for each idempotency key, even across a crash" with scenarios {
  with_server(() => {
    sam = sign_up("sam").with_header("idempotency-key", "k")
    first = sam.post("/prizes", `{"name":"The Quill"}`)
    expect first.status() == 201

    kill()
    start([])
    expect sam.post("/prizes", `{"name":"The Quill"}`).text_at("id") == first.text_at("id")
  })
}

test "a prize needs a name, and a member to start it" with scenarios {
  with_server(() => {
    expect sign_up("sam").post("/prizes", `{"name":" "}`).status() == 400
    expect anonymous().post("/prizes", `{"name":"The Quill"}`).status() == 401
  })
}

test "a member starts at most 100 prizes" with scenarios {
  with_server(() => {
    eve = sign_up("eve")
    for _ in 0..100 {
      expect eve.post("/prizes", `{"name":"The Quill"}`).status() == 201
    }

    refusal = eve.post("/prizes", `{"name":"The Quill"}`)
    expect status_and_code(refusal) == "409 conflict"
    expect refusal.text_at("message") == "You have too many prizes."
  })
}

test "once the operator sets a key, only starting a prize needs it" with scenarios {
  with_server(() => {
    book = prize_with(story)
    sam = book.jury.secretary
    start(["PRIZE_KEY=quill-2027"])
    wrong = ["quill-2026", "", "quill-202", "quill-2027 ", "Quill-2027"].map(
      key => start_with_key(sam, key)
    )
    missing = [`{"name":"Q"}`, `{"name":"Q","key":null}`, `{"name":"Q","key":["quill-2027"]}`]
    for refusal in wrong + missing.map(body => sam.post("/prizes", body)) {
      expect refusal.status() == 403 and refusal.text_at("error") == "key_needed"
    }

    expect sam.get("/prizes").int_at("prizes.size") == 1
    expect start_with_key(sam, "quill-2027").status() == 201
    expect start_with_key(anonymous(), "quill-2027").status() == 401
    expect book.outcome(book.text_for(book.add_reader("ann"))) == "identified: ann"
  })
}

test "a key is ignored if the operator's is unset or empty" with scenarios {
  with_server(() => {
    if each(false, true) { start(["PRIZE_KEY="]) }
    sam = sign_up("sam")
    for rest in ["", `,"key":"quill-2026"`, `,"key":null`, `,"key":7`] {
      expect sam.post("/prizes", `{"name":"Q"` + rest + "}").status() == 201
    }
  })
}

test "the key is never saved, logged or sent back, even to know a repeat" with scenarios {
  with_server(() => {
    since = checkpoint()
    start(["PRIZE_KEY=quill-2027"])
    sam = sign_up("sam").with_header("idempotency-key", "k")
    first = start_with_key(sam, "quill-2027")
    expect start_with_key(sam, "quill-2027").text_at("id") == first.text_at("id")

    wrong = start_with_key(sam, "quill-2027?")
    expect wrong.status() == 403
    invalid = [
      `{"name":" ","key":"quill-2027"}`,
      `{"name":"Q","key":"quill-2027`,
      `{"key":quill-2027}`,
    ]
    for reply in [first, wrong, sam.get("/prizes")]
        + invalid.map(body => sam.post("/prizes", body)) {
      expect not reply.contains("quill-2027")
    }

    // It's still a repeat under a new key, so the saved hash of the request left the key out.
    start(["PRIZE_KEY= plume é "])
    expect start_with_key(sam, " plume é ").text_at("id") == first.text_at("id")
    expect count_writes_containing("quill-2027") == 0
      and since.places_reached("quill-2027").is_empty()
  })
}

test "a member sees a prize from their appointment until their dismissal" with scenarios {
  with_server(() => {
    (jury, ann) = (start_prize("sam"), sign_up("ann"))
    expect ann.get("/prizes").int_at("prizes.size") == 0
    expect jury.appoint("ann", "judge").status() == 201
    expect ann.get("/prizes").text_at("prizes.0.role") == "judge"
    jury.dismiss("ann")
    expect ann.get("/prizes").int_at("prizes.size") == 0
  })
}

test "a prize keeps its one secretary, and nobody has two roles in it" with scenarios {
  with_server(() => {
    jury = start_prize("sam")
    _ = sign_up("ann")
    expect jury.appoint("ann", "secretary").status() == 400
    expect jury.appoint("nobody", "judge").status() == 422
    expect jury.appoint("ann", "publisher").status() == 201
    expect jury.appoint("Ann", "judge").status() == 409
    expect jury.appoint("sam", "judge").status() == 409
    expect jury.secretary.delete(jury.seat_path("sam")).status() == 409
  })
}

test "whoever has uploaded to a prize can't judge it, but may publish again or judge another"
    with scenarios {
  with_server(() => {
    book = prize_with(story)
    (jury, name) = (book.jury, book.publisher.name)
    if each(false, true) { book.withdraw() }
    expect jury.appoint(name, "judge").text_at("error") == "was_publisher"
    jury.dismiss(name)
    refusal = jury.appoint(name, "judge")
    expect refusal.status() == 409 and refusal.text_at("error") == "was_publisher"
    expect start_prize("eve").appoint(name, "judge").status() == 201
    expect jury.appoint(name, "publisher").status() == 201

    _ = jury.add("rex", "publisher")
    expect jury.appoint("rex", "judge").text_at("error") == "already_seated"
    jury.dismiss("rex")
    expect jury.appoint("rex", "judge").status() == 201
  })
}

test "an upload that races its publisher's move to the jury never lets them judge it"
    with scenarios {
  with_server(() => {
    jury = start_prize("sam")
    pia = jury.add("pia", "publisher")
    seat = jury.seat_path("pia")
    _ = simulate(() => tasks.map_index(2, i => {
      if i == 0 { return jury.upload(pia, salt) }
      _ = jury.secretary.delete(seat)
      jury.appoint("pia", "judge")
    }))

    prizes = pia.get("/prizes")
    if prizes.int_at("prizes.size") > 0 and prizes.text_at("prizes.0.role") == "judge" {
      expect jury.books_for(pia).int_at("manuscripts.size") == 0
    }
  })
}
