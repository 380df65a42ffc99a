// These tests run the real server on a simulated network, disk and clock.
import json
import tasks
import unicode
import server/access_test { Customer }
import server/request_search
import server/scenarios {
  Reply, TestClient, anonymous, count_writes_containing, kill, power_loss, set_disk_fault, start,
  wait,
}
import server/two_worlds
import ./combinations { Combination }
import ./samples { salt, story, tide }
import ./scenes/helpers {
  Book, Jury, judges_in, prize_with, sea, sign_up, start_prize, straighten, variant_on,
}

pub fn with_server(scenario: fn()) { scenarios.run(main, scenario) }

// The verdict, the number of clues, and how many each copy has.
fn findings(reply: Reply) -> Text {
  copies = List.filled_by(reply.int_at("copies.size"), i => {
    "{reply.text_at("copies.{i}.judge")} {reply.int_at("copies.{i}.has")}"
  })

  "{reply.text_at("verdict")} of {reply.int_at("clues")}: {copies.join(", ")}"
}

// Ann and Bo have borrowed "Tide". `same` and `different` are the days on which their copies agree
// and differ.
data Tide { book: Book, ann: TestClient, leak: Text, same: List<Int>, different: List<Int> }

fn lend_tide() -> Tide {
  book = prize_with(tide, "Tide")
  ann = book.add_reader("ann")
  (leak, other) = (book.text_for(ann), book.text_for(book.add_reader("bo")))
  same = days_agreed(leak, other)
  different = List.filled_by(32, day => day).filter(day => not same.has(day))
  Tide { book, ann, leak, same, different }
}

fn days_agreed(a: Str, b: Str) -> List<Int> {
  List.filled_by(32, day => day).filter(day => variant_on(a, day) == variant_on(b, day))
}

fn mark_on(text: Str, day: Int) -> Text { "didn't like the {sea(variant_on(text, day), day)}, " }

fn swap_variants(text: Str, days: [Int]) -> Text {
  var swapped = copy text
  for day in days {
    variant = variant_on(text, day)
    other = if variant == "grey" { "gray" } else { "grey" }
    swapped = swapped.replace(sea(variant, day), sea(other, day))
  }

  swapped
}

test "a whole copy is likely its judge's, and each of its marks is evidence" with scenarios {
  with_server(() => {
    Tide { book, leak, same, .. } = lend_tide()
    reply = book.jury.examine(leak)
    expect findings(reply) == "likely of 32: ann 32, bo {same.size}" and same.size <= 24
    expect reply.json_at("copies.0")
      == json.object()
        .put("manuscript", book.id())
        .put("title", "Tide")
        .put("judge", "ann")
        .put("has", 32)
        .finish()

    expect reply.json_at("trace") == book.trace(leak).body
    expect reply.text_at("trace.verdict") == "identified" and reply.int_at("evidence.size") == 32
    for day in 0..32 {
      expect reply.text_at("evidence.{day}.text") == mark_on(leak, day)
      expect reply.json_at("evidence.{day}.held_by") == if same.has(day) { "[0,1]" } else { "[0]" }
    }
  })
}

test "a leak that was retyped, cut and quoted is still likely its judge's" with scenarios {
  with_server(() => {
    Tide { book, leak, same, .. } = lend_tide()
    var wrapped = ""
    for i, word in straighten(leak).split(' ').list() {
      wrapped.add(if i == 0 { word } else if i % 10 == 0 { "\n{word}" } else { " {word}" })
    }

    var messy = wrapped
    for space in [" ", "\n"] {
      messy = messy.replace("day{space}05", "dya{space}05").replace("day{space}20", "[...]")
    }

    reply = book.jury.examine("Look: \"{messy}\" Wow.")
    expect findings(reply) == "likely of 30: ann 30, bo {same.count(day => day != 5 and day != 20)}"
    expect reply.text_at("trace.verdict") == "no_match"
  })
}

test "a copy is likely until over a tenth of its variants are swapped" with scenarios {
  with_server(() => {
    Tide { book, leak, same, .. } = lend_tide()
    reply = book.jury.examine(swap_variants(leak, same[..3]))
    expect findings(reply) == "likely of 32: ann 29, bo {same.size - 3}"
    for day in same[..3] { expect reply.json_at("evidence.{day}.held_by") == "[]" }
    expect findings(book.jury.examine(swap_variants(leak, same[..4])))
      == "inconclusive of 32: ann 28, bo {same.size - 4}"
  })
}

test "a likely copy needs eight different clues, and a lead of three" with scenarios {
  with_server(() => {
    Tide { book, leak, same, different, .. } = lend_tide()
    for (agreed, telling, times, expected) in [
      (5, 3, 1, "likely of 8: ann 8, bo 5"),
      (6, 2, 1, "inconclusive of 8: ann 8, bo 6"),
      (4, 3, 1, "inconclusive of 7: ann 7, bo 4"),
      (4, 3, 2, "inconclusive of 7: ann 7, bo 4"),
      (2, 0, 1, "inconclusive of 2: ann 2, bo 2"),
    ] {
      marks = (same[..agreed] + different[..telling]).map(day => mark_on(leak, day)).join("|")
      expect findings(book.jury.examine(List.filled(times, marks).join("|"))) == expected
    }
  })
}

test "an excerpt with no clues is inconclusive if it fits, and otherwise no match" with scenarios {
  with_server(() => {
    jury = lend_tide().book.jury
    reply = jury.examine("sea on day")
    expect findings(reply) == "inconclusive of 0: " and reply.json_at("evidence") == "[]"
    expect judges_in(reply, "trace.fits").sorted() == ["ann", "bo"]
    expect findings(jury.examine("Nothing of the kind")) == "no_match of 0: "
  })
}

test "an examination is refused just as a trace is, and saves nothing" with scenarios {
  with_server(() => {
    Tide { book, ann, leak, .. } = lend_tide()
    jury = book.jury
    for (member, excerpt, status) in [
      (jury.secretary, " \n", 400),
      (ann, leak, 403),
      (book.publisher, leak, 403),
      (sign_up("eve"), leak, 404),
      (anonymous(), leak, 401),
    ] {
      refusal = jury.examine_as(member, excerpt)
      expect refusal.status() == status and refusal.body == jury.trace_as(member, excerpt).body
    }

    expect jury.examine("{leak} Found on a forum.").status() == 200
    expect count_writes_containing("Found on a forum") == 0
  })
}

test "a withdrawn edition and a dismissed judge are weighed against the others" with scenarios {
  with_server(() => {
    first = prize_with(tide, "Tide")
    (jury, second) = (first.jury, first.add_edition(tide, "Tide"))
    others = ["ann", "bo"].map(name => (name, first.text_for(first.add_reader(name))))
    leak = second.text_for(second.add_reader("cy"))
    second.withdraw()
    jury.dismiss("cy")
    kill()
    start([])

    reply = jury.examine(straighten(leak))
    rest = others.map(((name, text)) => (name, days_agreed(leak, text).size)).sorted_by(it => -it.1)
    verdict = if rest[0].1 >= 30 { "inconclusive" } else { "likely" }
    expect findings(reply)
      == "{verdict} of 32: cy 32, {rest.map(((name, has)) => "{name} {has}").join(", ")}"

    expect reply.text_at("copies.0.manuscript") == second.id()
  })
}

test "an examination shows nothing of another prize, and ignores a short mark" with scenarios {
  with_server(() => {
    Tide { book, ann, leak, .. } = lend_tide()
    (other, pia) = (book.jury.start_another(), book.publisher)
    expect findings(other.examine(leak)) == "no_match of 0: "

    expect other.appoint("pia", "publisher").status() == 201
    expect other.upload(pia, tide, "Tide").status() == 201
    reply = other.examine(leak)
    expect findings(reply) == "no_match of 0: " and reply.json_at("evidence") == "[]"

    shortened = other.add_book(pia, salt.replace(" dawn, ", " "), "Salt")
    expect other.appoint("ann", "judge").status() == 201 and shortened.borrow(ann).status() == 201
    whole = other.examine(shortened.text_for(ann))
    expect findings(whole) == "inconclusive of 7: ann 7"
    expect whole.text_at("trace.verdict") == "identified"
  })
}

fn own_book(clues: Int, has: Int, runner_up: Int) -> Text {
  json.object().put("clues", clues).put("has", has).put("runner_up", runner_up).finish()
}

test "uploads with other line breaks don't make three spots enough for a likely copy"
    with scenarios {
  with_server(() => {
    Tide { book, leak, same, different, .. } = lend_tide()
    jury = book.jury

    // Three of Ann's days, with the one variant changed in which Bo's copy differs.
    days = same[..2] + different[..1]
    swapped = swap_variants(leak, different)
    passage =
      days.map(day => "we didn’t like the {sea(variant_on(swapped, day), day)}, and ").join("")
    alone = jury.examine(passage)
    expect findings(alone) == "inconclusive of 3: bo 3, ann 2"

    editions = ["day", "like"].map(word => book.add_edition(tide.replace(" {word}", "\r\n{word}")))
    expect jury.examine(passage).body == alone.body
    expect alone.json_at("own_book") == own_book(3, 3, 2)

    cy = jury.add("cy", "judge")
    for edition in editions { expect edition.borrow(cy).status() == 201 }
    reply = jury.examine(passage)
    expect findings(reply).starts_with("inconclusive of 9: ")
      and reply.int_at("own_book.clues") == 3
  })
}

const remark = "Somebody sent me this last night, and you should read it: "

test "a rival's unborrowed upload takes nothing from a likely copy" with scenarios {
  with_server(() => {
    Tide { book, leak, same, .. } = lend_tide()
    alone = book.jury.examine(remark + leak)
    expect findings(alone) == "likely of 32: ann 32, bo {same.size}"

    spots = List.filled_by(8, n => "[{remark[n..n + 20]}|#]").join("")
    expect book.jury.upload(book.jury.add("quin", "publisher"), spots).status() == 201
    expect book.jury.examine(remark + leak).body == alone.body
    expect alone.json_at("own_book") == own_book(32, 32, same.size)

    other = start_prize("eve")
    expect other.upload(other.add("rex", "publisher"), tide).status() == 201
    reply = other.examine(remark + leak)
    expect findings(reply) == "no_match of 0: " and reply.json_at("own_book") == own_book(0, 0, 0)
  })
}

test "a copy isn't likely on its book's fixed text, though that has another book's marks"
    with scenarios {
  with_server(() => {
    first = prize_with(tide)
    _ = first.add_reader("bo")
    day_16 = tide.bytes.find_bytes("[grey|gray] sea on day 16") else panic("no such day")
    opening = tide[..day_16].replace("[grey|gray]", "grey")
    _ = first.add_edition(opening + tide[day_16..]).add_reader("ann")

    reply = first.jury.examine(opening)
    expect findings(reply).starts_with("inconclusive of 16: ann 16")
    expect reply.json_at("own_book") == own_book(0, 0, 0)
  })
}

test "a book that was uploaded decomposed has the clues of a composed one, and keeps its bytes"
    with scenarios {
  with_server(() => {
    opening = "우리가 끝내 좋아하지 않았던 "
    seas = List.filled_by(32, day => " 바다는 {day.zero_pad(2)}일에 잔잔했고, ")
    book =
      prize_with(unicode.nfd(opening + seas.map(words => "[회색|잿빛]{words}{opening}").join("")))
    (ann, _) = (book.add_reader("ann"), book.add_reader("bo"))
    whole = book.text_for(ann)
    composed = unicode.nfc(whole)
    expect whole == unicode.nfd(whole) and whole != composed

    for leak in [whole, composed] {
      reply = book.jury.examine(leak)
      expect findings(reply).starts_with("likely of 32: ann 32, ")
      for day, words in seas {
        variant = if composed.contains("회색{words}") { "회색" } else { "잿빛" }
        expect reply.text_at("evidence.{day}.text") == "{opening}{variant}{words}"
      }
    }
  })
}

// Whether the text is exactly one of the book's 256 copies.
fn is_copy_of(text: Str, marked: Str) -> Bool {
  book = samples.template(marked)
  any n in 0..256 {
    book.assemble(Combination { patterns: [u8(n)] }) == text.bytes
  }
}

test "typos are corrected in place, and judges and traces get the corrected text" with scenarios {
  with_server(() => {
    jury = start_prize("sam")
    pia = jury.add("pia", "publisher")
    upload = jury.upload(pia, salt.replace("ferry", "fery").replace("boats", "baots"), "Salt")
    book = jury.book_from(pia, upload)
    wait(1h)
    expect book.correct("fery", "ferry") == "204" and book.correct("baots", "boats") == "204"
    power_loss()
    start([])

    expect jury.books_for(pia).json_at("manuscripts") == "[{upload.body}]"
    for name in ["ann", "bo"] {
      expect is_copy_of(book.text_for(book.add_reader(name)), salt)
    }

    expect book.outcome("painted boats") == "inconclusive: ann bo"
    expect book.outcome("painted baots") == "no_match: "
  })
}

test "a correction may remove words, and an examination's marks follow it" with scenarios {
  with_server(() => {
    book = prize_with(salt)
    expect book.correct("patched, ", "") == "204"
    text = book.text_for(book.add_reader("ann"))
    expect text.contains("among tarred") or text.contains("amongst tarred")

    reply = book.jury.examine("the tarred, and painted boats.")
    expect reply.int_at("evidence.size") == 1
    expect reply.text_at("evidence.0.text") == " tarred, and painted boa"
  })
}

test "a correction has to name just one place in the fixed text" with scenarios {
  with_server(() => {
    book = prize_with(salt)
    for find in ["grey", "Ferry", "a grey dawn", "a gray dawn", "of a  dawn"] {
      expect book.correct(find, "x") == "409 text_not_found"
    }

    expect book.correct("ed", "x") == "409 text_repeated"
    expect book.correct_as(book.publisher, "", "x").status() == 400
    expect book.publisher.post("{book.path}/correct", `{"find":"ferry"}`).status() == 400
    expect is_copy_of(book.text_for(book.add_reader("ann")), salt)
  })
}

test "places that overlap are several, and a correction isn't made twice" with scenarios {
  with_server(() => {
    book = prize_with(salt + "..")
    expect book.correct("..", ".") == "409 text_repeated"
    expect book.correct("...", ".") == "204"
    expect book.correct("...", ".") == "409 text_not_found"
  })
}

test "a corrected book has to pass an upload's checks" with scenarios {
  with_server(() => {
    book = prize_with(salt)
    unclear = book.correct_as(book.publisher, " the ", "")
    expect unclear.status() == 400 and unclear.text_at("error") == "unclear_spot"
    expect unclear.text_at("field") == "spots[1].variants"
    expect book.correct("ferry", "x".repeat(4 << 20)) == "413 too_large"
    expect is_copy_of(book.text_for(book.add_reader("ann")), salt)
  })
}

test "only its own publisher corrects a book, while they're seated and it's on offer"
    with scenarios {
  with_server(() => {
    book = prize_with(salt)
    Book { jury, publisher, .. } = book
    for member in [jury.add("ann", "judge"), jury.secretary] {
      expect book.correct_as(member, "ferry", "boat").status() == 403
    }

    outsiders = [jury.add("quin", "publisher"), sign_up("eve")]
    for member in outsiders {
      expect book.correct_as(member, "ferry", "boat").status() == 404
    }

    jury.dismiss("pia")
    expect book.correct_as(publisher, "ferry", "boat").status() == 404
    expect jury.appoint("pia", "publisher").status() == 201
    expect book.correct("ferry", "boat") == "204"

    book.withdraw()
    expect book.correct("dawn", "dusk") == "410 withdrawn"
    for member in outsiders {
      expect book.correct_as(member, "dawn", "dusk").status() == 404
    }
  })
}

test "a borrowed book isn't corrected, so its copy stays the same and is still traced"
    with scenarios {
  with_server(() => {
    book = prize_with(salt)
    ann = book.add_reader("ann")
    expect book.correct("ferry", "boat") == "409 already_borrowed"
    leak = book.text_for(ann)
    expect is_copy_of(leak, salt)

    // Nothing else would change her copy, so it's answered as for any other book.
    expect book.correct("ferry", "ferry") == "204"
    expect book.correct("fery", "ferry") == "409 text_not_found"
    expect book.correct(" the ", "") == "400 unclear_spot"
    expect book.text_for(ann) == leak

    book.jury.dismiss("ann")
    expect book.correct("ferry", "boat") == "409 already_borrowed"
    expect book.outcome(leak) == "identified: ann"
  })
}

test "a correction that the disk has no room for changes nothing" with scenarios {
  with_server(() => {
    book = prize_with(salt)
    set_disk_fault(:full)
    expect book.correct_as(book.publisher, "ferry", "boat").status() == 507
    set_disk_fault(:ok)
    expect is_copy_of(book.text_for(book.add_reader("ann")), salt)
  })
}

test "a correction leaves another edition alone, and isn't stopped by its loans" with scenarios {
  with_server(() => {
    first = prize_with(salt)
    second = first.add_edition(salt)
    ann = first.add_reader("ann")
    expect second.correct("ferry", "boat") == "204" and second.borrow(ann).status() == 201
    expect is_copy_of(first.text_for(ann), salt)
    expect is_copy_of(second.text_for(ann), salt.replace("ferry", "boat"))
  })
}

test "a correction that's repeated under its idempotency key is made once" with scenarios {
  with_server(() => {
    book = prize_with(salt)
    pia = book.publisher.with_header("idempotency-key", "k")
    replace = each("boat", "old ferry")
    for _ in 0..2 {
      expect book.correct_as(pia, "ferry", replace).status() == 204
    }

    expect is_copy_of(book.text_for(book.add_reader("ann")), salt.replace("ferry", replace))
    expect book.correct_as(pia, "ferry", replace).status() == 204
  })
}

test "corrections that arrive together are each made once, through any fault" with scenarios {
  with_server(() => {
    book = prize_with(salt)
    words = ["ferry", "dawn", "bell"]
    keyed = words.map(word => book.publisher.with_header("idempotency-key", word))
    _ = simulate(
      () => tasks.map_index(3, i => book.correct_as(keyed[i], words[i], "big {words[i]}"))
    )

    var expected = copy salt
    for i, word in words {
      expect book.correct_as(keyed[i], word, "big {word}").status() == 204
      expected = expected.replace(word, "big {word}")
    }

    expect is_copy_of(book.text_for(book.add_reader("ann")), expected)
  })
}

test "of two corrections at once that are only unclear together, one is refused" with scenarios {
  with_server(() => {
    book = prize_with(salt.replace("] the [", "]&+["))
    outcomes = tasks.map_index(2, i => book.correct(["&", "+"][i], ""))
    expect outcomes.sorted() == ["204", "400 unclear_spot"]
  })
}

test "a correction that races a loan never changes the judge's copy" with scenarios {
  with_server(() => {
    book = prize_with(salt)
    ann = book.jury.add("ann", "judge")
    replies = simulate(() => tasks.map_index(2, i => {
      if i == 0 { return book.correct_as(book.publisher, "ferry", "boat") }
      _ = book.borrow(ann)
      book.download(ann)
    }))

    _ = book.borrow(ann)
    text = book.text_for(ann)
    if replies[1].end is :status(200) { expect replies[1].body == text }
    if replies[0].end is :status(204) { expect text.starts_with("The boat ") }
    if replies[0].end is :status(409) { expect text.starts_with("The ferry ") }
  })
}

// two_worlds can't make up this request by itself.
fn Jury.try_to_dismiss(self, outsiders: [TestClient], name: Str) {
  seat = @seat_path(name)
  for outsider in outsiders { expect outsider.delete(seat).status() == 403 }
}

// Nor this one.
fn Book.try_to_correct(self, outsiders: [TestClient]) {
  for outsider in outsiders {
    for find in ["a", "b", "bb", " "] { _ = @correct_as(outsider, find, "x") }
  }
}

// two_worlds tries every three words of a scene as a trace's inputs, so these books have very few.
test "neither a judge nor the publisher can tell another judge's combination" with scenarios {
  set_time_limit(10m)
  two_worlds.run(with_server, worlds => {
    book = prize_with("[a|b] ".repeat(8))
    (jury, pia) = (book.jury, book.publisher)
    (ann, bo) = (book.add_reader("ann"), jury.add("bo", "judge"))
    _ = worlds.secretly_either(
      owner: bo,
      outsiders: [ann, pia],
      () => book.borrow(bo),
      () => {
        _ = book.download(bo)  // An extra step gives the draw other random numbers.
        book.borrow(bo)
      },
    )

    jury.try_to_dismiss([ann, pia], "bo")
    book.try_to_correct([ann, pia])
  })
}

test "nobody without a copy can tell a book's variants" with scenarios {
  set_time_limit(10m)
  two_worlds.run(with_server, worlds => {
    jury = start_prize("sam")
    (pia, ann) = (jury.add("pia", "publisher"), jury.add("ann", "judge"))
    outsiders = [jury.add("bo", "judge"), jury.add("rex", "publisher")]
    upload = worlds.secretly_either(
      owner: ann,
      outsiders,
      () => jury.upload(pia, "[a|b] ".repeat(8)),
      () => jury.upload(pia, "[bb|a] ".repeat(9)),
    )

    book = jury.book_from(pia, upload)
    book.try_to_correct(outsiders)
    expect book.borrow(ann).status() == 201
    jury.try_to_dismiss(outsiders, "ann")
  })
}

test "a judge is sent one variant of each spot, and never the other" with scenarios {
  with_server(() => {
    book = prize_with(List.filled_by(16, n => "[(grey {n})|(gray {n})] sea. ").join(""))
    jury = book.jury
    (ann, _) = (book.add_reader("ann"), book.add_reader("bo"))
    replies = [
      jury.books_for(ann),
      book.borrow(ann),
      book.download(ann),
      book.download(ann.with_header("range", "bytes=5-")),
      book.download(ann.with_header("range", "bytes=9999-")),
      book.trace_as(ann, "sea"),
      jury.examine_as(ann, book.text_for(ann)),
    ]

    for n in 0..16 {
      sent = ["(grey {n})", "(gray {n})"].count(word => replies.any(reply => reply.contains(word)))
      expect sent == 1
    }
  })
}

// The next tests find each route by themselves, starting from the requests that this makes.
fn set_up_customer(name: Str) -> Customer {
  jury = start_prize(name)
  publisher = jury.add("{name}_publisher", "publisher")
  book = jury.add_book(publisher, "By {name}. {story}")
  expect book.correct("island", "island of {name}") == "204"
  (judge, spare) = (book.add_reader("{name}_judge"), book.add_reader("{name}_spare"))
  _ = (book.trace("By {name}."), jury.trace("By {name}."))
  _ = jury.examine(book.text_for(judge))

  books = "/prizes/:prize/manuscripts"
  Customer {
    people: [jury.secretary, publisher, judge],
    leavers: [(spare, jury.secretary.new_request("DELETE", jury.seat_path(spare.name), ""))],
    refused: [
      (jury.secretary, "POST {books}"),
      (jury.secretary, "{books}/:id/copy"),
      (jury.secretary, "{books}/:id/correct"),
      (jury.secretary, "{books}/:id/withdraw"),
      (publisher, "/prizes/:prize/* except {books} {books}/:id/correct {books}/:id/withdraw"),
      (judge, "/prizes/:prize/* except {books} {books}/:id/copy"),
      (judge, "POST {books}"),
    ],
  }
}

test "each route keeps prizes apart" with scenarios {
  set_time_limit(5m)

  // People serve several prizes, so a secretary may appoint any member.
  access_test.run(with_server, set_up_customer, [
    :shared_input("POST /prizes/:prize/seats", "name"),
  ])
}

test "no sequence of requests breaks a rule" (seed: request_search.Seed) with scenarios {
  request_search.run(with_server, seed, set_up_customer)
}
