// Examining a leak.
import json
import unicode
import server/scenarios { Reply, TestClient, anonymous, count_writes_containing, kill, start }
import ../main { with_server }
import ../samples { salt, tide }
import ./helpers { Book, judges_in, prize_with, sea, sign_up, start_prize, straighten, variant_on }

// Ann and Bo have borrowed "Tide". `same` and `different` are the days on which their copies agree
// and differ.
data Tide { book: Book, ann: TestClient, leak: Text, same: List<Int>, different: List<Int> }

fn lend_tide() -> Tide {
  book = prize_with(tide, "Tide")
  ann = book.add_reader("ann")
  (leak, other) = (book.text_for(ann), book.text_for(book.add_reader("bo")))
  same = days_agreed(leak, other)
  different = List.filled_by(32, day => day).filter(day => not same.has(day))
  Tide { book, ann, leak, same, different }
}

fn days_agreed(a: Str, b: Str) -> List<Int> {
  List.filled_by(32, day => day).filter(day => variant_on(a, day) == variant_on(b, day))
}

fn mark_on(text: Str, day: Int) -> Text { "didn't like the {sea(variant_on(text, day), day)}, " }

fn swap_variants(text: Str, days: [Int]) -> Text {
  var swapped = copy text
  for day in days {
    variant = variant_on(text, day)
    other = if variant == "grey" { "gray" } else { "grey" }
    swapped = swapped.replace(sea(variant, day), sea(other, day))
  }

  swapped
}

// The verdict, the number of clues, and how many each copy has.
fn findings(reply: Reply) -> Text {
  copies = List.filled_by(reply.int_at("copies.size"), i => {
    "{reply.text_at("copies.{i}.judge")} {reply.int_at("copies.{i}.has")}"
  })

  "{reply.text_at("verdict")} of {reply.int_at("clues")}: {copies.join(", ")}"
}

fn own_book(clues: Int, has: Int, runner_up: Int) -> Text {
  json.object().put("clues", clues).put("has", has).put("runner_up", runner_up).finish()
}

const remark = "Somebody sent me this last night, and you should read it: "

test "a whole copy is likely its judge's, and each of its marks is evidence" with scenarios {
  with_server(() => {
    Tide { book, leak, same, .. } = lend_tide()
    reply = book.jury.examine(leak)
    expect findings(reply) == "likely of 32: ann 32, bo {same.size}" and same.size <= 24
    expect reply.json_at("copies.0")
      == json.object()
        .put("manuscript", book.id())
        .put("title", "Tide")
        .put("judge", "ann")
        .put("has", 32)
        .finish()

    expect reply.json_at("trace") == book.trace(leak).body
    expect reply.text_at("trace.verdict") == "identified" and reply.int_at("evidence.size") == 32
    for day in 0..32 {
      expect reply.text_at("evidence.{day}.text") == mark_on(leak, day)
      expect reply.json_at("evidence.{day}.held_by") == if same.has(day) { "[0,1]" } else { "[0]" }
    }
  })
}

test "a leak that was retyped, cut and quoted is still likely its judge's" with scenarios {
  with_server(() => {
    Tide { book, leak, same, .. } = lend_tide()
    var wrapped = ""
    for i, word in straighten(leak).split(' ').list() {
      wrapped.add(if i == 0 { word } else if i % 10 == 0 { "\n{word}" } else { " {word}" })
    }

    var messy = wrapped
    for space in [" ", "\n"] {
      messy = messy.replace("day{space}05", "dya{space}05").replace("day{space}20", "[...]")
    }

    reply = book.jury.examine("Look: \"{messy}\" Wow.")
    expect findings(reply) == "likely of 30: ann 30, bo {same.count(day => day != 5 and day != 20)}"
    expect reply.text_at("trace.verdict") == "no_match"
  })
}

test "a copy is likely until over a tenth of its variants are swapped" with scenarios {
  with_server(() => {
    Tide { book, leak, same, .. } = lend_tide()
    reply = book.jury.examine(swap_variants(leak, same[..3]))
    expect findings(reply) == "likely of 32: ann 29, bo {same.size - 3}"
    for day in same[..3] { expect reply.json_at("evidence.{day}.held_by") == "[]" }
    expect findings(book.jury.examine(swap_variants(leak, same[..4])))
      == "inconclusive of 32: ann 28, bo {same.size - 4}"
  })
}

test "a likely copy needs eight different clues, and a lead of three" with scenarios {
  with_server(() => {
    Tide { book, leak, same, different, .. } = lend_tide()
    for (agreed, telling, times, expected) in [
      (5, 3, 1, "likely of 8: ann 8, bo 5"),
      (6, 2, 1, "inconclusive of 8: ann 8, bo 6"),
      (4, 3, 1, "inconclusive of 7: ann 7, bo 4"),
      (4, 3, 2, "inconclusive of 7: ann 7, bo 4"),
      (2, 0, 1, "inconclusive of 2: ann 2, bo 2"),
    ] {
      marks = (same[..agreed] + different[..telling]).map(day => mark_on(leak, day)).join("|")
      expect findings(book.jury.examine(List.filled(times, marks).join("|"))) == expected
    }
  })
}

test "an excerpt with no clues is inconclusive if it fits, and otherwise no match" with scenarios {
  with_server(() => {
    jury = lend_tide().book.jury
    reply = jury.examine("sea on day")
    expect findings(reply) == "inconclusive of 0: " and reply.json_at("evidence") == "[]"
    expect judges_in(reply, "trace.fits").sorted() == ["ann", "bo"]
    expect findings(jury.examine("Nothing of the kind")) == "no_match of 0: "
  })
}

test "a withdrawn edition and a dismissed judge are weighed against the others" with scenarios {
  with_server(() => {
    first = prize_with(tide, "Tide")
    (jury, second) = (first.jury, first.add_edition(tide, "Tide"))
    others = ["ann", "bo"].map(name => (name, first.text_for(first.add_reader(name))))
    leak = second.text_for(second.add_reader("cy"))
    second.withdraw()
    jury.dismiss("cy")
    kill()
    start([])

    reply = jury.examine(straighten(leak))
    rest = others.map(((name, text)) => (name, days_agreed(leak, text).size)).sorted_by(it => -it.1)
    verdict = if rest[0].1 >= 30 { "inconclusive" } else { "likely" }
    expect findings(reply)
      == "{verdict} of 32: cy 32, {rest.map(((name, has)) => "{name} {has}").join(", ")}"

    expect reply.text_at("copies.0.manuscript") == second.id()
  })
}

test "a book that was uploaded decomposed has the clues of a composed one, and keeps its bytes"
    with scenarios {
  with_server(() => {
    opening = "우리가 끝내 좋아하지 않았던 "
    seas = List.filled_by(32, day => " 바다는 {day.zero_pad(2)}일에 잔잔했고, ")
    book =
      prize_with(unicode.nfd(opening + seas.map(words => "[회색|잿빛]{words}{opening}").join("")))
    (ann, _) = (book.add_reader("ann"), book.add_reader("bo"))
    whole = book.text_for(ann)
    composed = unicode.nfc(whole)
    expect whole == unicode.nfd(whole) and whole != composed

    for leak in [whole, composed] {
      reply = book.jury.examine(leak)
      expect findings(reply).starts_with("likely of 32: ann 32, ")
      for day, words in seas {
        variant = if composed.contains("회색{words}") { "회색" } else { "잿빛" }
        expect reply.text_at("evidence.{day}.text") == "{opening}{variant}{words}"
      }
    }
  })
}

test "uploads with other line breaks don't make three spots enough for a likely copy"
    with scenarios {
  with_server(() => {
    Tide { book, leak, same, different, .. } = lend_tide()
    jury = book.jury

    // Three of Ann's days, with the one variant changed in which Bo's copy differs.
    days = same[..2] + different[..1]
    swapped = swap_variants(leak, different)
    passage =
      days.map(day => "we didn’t like the {sea(variant_on(swapped, day), day)}, and ").join("")
    alone = jury.examine(passage)
    expect findings(alone) == "inconclusive of 3: bo 3, ann 2"

    editions = ["day", "like"].map(word => book.add_edition(tide.replace(" {word}", "\r\n{word}")))
    expect jury.examine(passage).body == alone.body
    expect alone.json_at("own_book") == own_book(3, 3, 2)

    cy = jury.add("cy", "judge")
    for edition in editions { expect edition.borrow(cy).status() == 201 }
    reply = jury.examine(passage)
    expect findings(reply).starts_with("inconclusive of 9: ")
      and reply.int_at("own_book.clues") == 3
  })
}

test "a rival's unborrowed upload takes nothing from a likely copy" with scenarios {
  with_server(() => {
    Tide { book, leak, same, .. } = lend_tide()
    alone = book.jury.examine(remark + leak)
    expect findings(alone) == "likely of 32: ann 32, bo {same.size}"

    spots = List.filled_by(8, n => "[{remark[n..n + 20]}|#]").join("")
    expect book.jury.upload(book.jury.add("quin", "publisher"), spots).status() == 201
    expect book.jury.examine(remark + leak).body == alone.body
    expect alone.json_at("own_book") == own_book(32, 32, same.size)

    other = start_prize("eve")
    expect other.upload(other.add("rex", "publisher"), tide).status() == 201
    reply = other.examine(remark + leak)
    expect findings(reply) == "no_match of 0: " and reply.json_at("own_book") == own_book(0, 0, 0)
  })
}

test "a copy isn't likely on its book's fixed text, though that has another book's marks"
    with scenarios {
  with_server(() => {
    first = prize_with(tide)
    _ = first.add_reader("bo")
    day_16 = tide.bytes.find_bytes("[grey|gray] sea on day 16") else panic("no such day")
    opening = tide[..day_16].replace("[grey|gray]", "grey")
    _ = first.add_edition(opening + tide[day_16..]).add_reader("ann")

    reply = first.jury.examine(opening)
    expect findings(reply).starts_with("inconclusive of 16: ann 16")
    expect reply.json_at("own_book") == own_book(0, 0, 0)
  })
}

test "an examination is refused just as a trace is, and saves nothing" with scenarios {
  with_server(() => {
    Tide { book, ann, leak, .. } = lend_tide()
    jury = book.jury
    for (member, excerpt, status) in [
      (jury.secretary, " \n", 400),
      (ann, leak, 403),
      (book.publisher, leak, 403),
      (sign_up("eve"), leak, 404),
      (anonymous(), leak, 401),
    ] {
      refusal = jury.examine_as(member, excerpt)
      expect refusal.status() == status and refusal.body == jury.trace_as(member, excerpt).body
    }

    expect jury.examine("{leak} Found on a forum.").status() == 200
    expect count_writes_containing("Found on a forum") == 0
  })
}

test "an examination shows nothing of another prize, and ignores a short mark" with scenarios {
  with_server(() => {
    Tide { book, ann, leak, .. } = lend_tide()
    (other, pia) = (book.jury.start_another(), book.publisher)
    expect findings(other.examine(leak)) == "no_match of 0: "

    expect other.appoint("pia", "publisher").status() == 201
    expect other.upload(pia, tide, "Tide").status() == 201
    reply = other.examine(leak)
    expect findings(reply) == "no_match of 0: " and reply.json_at("evidence") == "[]"

    shortened = other.add_book(pia, salt.replace(" dawn, ", " "), "Salt")
    expect other.appoint("ann", "judge").status() == 201 and shortened.borrow(ann).status() == 201
    whole = other.examine(shortened.text_for(ann))
    expect findings(whole) == "inconclusive of 7: ann 7"
    expect whole.text_at("trace.verdict") == "identified"
  })
}
