// Tracing a leak.
import json
import unicode
import server/scenarios
import ../main { with_server }
import ../samples { salt, story, tide }
import ./helpers {
  Book, Editions, judges_in, lend_editions, prize_with, sea, sign_up, start_prize, straighten,
  summary, variant_on,
}

// Returns a variant that just one of two copies of "Salt" has, with the fixed text on each side.
fn telling_excerpt(leaked: Str, a: Str, b: Str) -> Text? {
  book = samples.template(salt)
  var before = copy book.opening
  for spot in book.spots {
    for variant in spot.variants {
      excerpt = "{before}{variant}{spot.then}"
      if leaked.contains(excerpt) and a.contains(excerpt) != b.contains(excerpt) { return excerpt }
    }

    before = copy spot.then
  }

  none
}

test "a leak is traced to its judge, or else to all whose copies fit" with scenarios {
  with_server(() => {
    book = prize_with(story)
    for judge in ["ann", "bo", "cy"].map(name => book.add_reader(name)) {
      first_group = book.text_for(judge).lines()[1..4].join("  ")
      expect book.outcome(first_group) == "identified: {judge.name}"
      expect book.trace(first_group).int_at("fits.0.passage.spots") == 8
    }

    expect book.outcome("the ferry") == "inconclusive: ann bo cy"
    expect book.trace("the ferry").json_at("fits.0.passage")
      == `{"start":34,"end":43,"line":1,"spots":0,"appears_again":false}`

    expect book.outcome("Call me Ishmael.") == "no_match: "
    expect book.trace(" \t\r\n\u{c}").status() == 400
  })
}

test "a dismissed judge's copy is still traced" with scenarios {
  with_server(() => {
    book = prize_with(story)
    leak = book.text_for(book.add_reader("ann"))
    _ = book.add_reader("bo")
    book.jury.dismiss("ann")
    expect book.outcome(leak) == "identified: ann"
    expect book.outcome("the ferry") == "inconclusive: ann bo"
  })
}

test "a trace includes a judge who only borrowed another of the prize's books" with scenarios {
  with_server(() => {
    book = prize_with(story)
    other = book.add_edition(story)
    _ = (book.add_reader("ann"), book.add_reader("bo"), other.add_reader("cy"))
    expect book.outcome("the ferry") == "inconclusive: ann bo cy"
  })
}

test "a leak from a second upload isn't blamed on a judge of the first" with scenarios {
  with_server(() => {
    Editions { first, second, ann, bo, cy } = lend_editions()
    leak = telling_excerpt(second.text_for(cy), first.text_for(ann), first.text_for(bo))
      else panic("two copies differ")

    innocent = if first.text_for(ann).contains(leak) { "ann" } else { "bo" }
    expect first.outcome(leak) == "inconclusive: {innocent} cy"

    report = first.jury.trace(leak)
    expect summary(report)
      == "inconclusive of 3: {innocent} Salt {first.id()}, cy Salt {second.id()}"

    for book in [first, second] { expect book.trace(leak).body == report.body }
    second.withdraw()
    for book in [first, second] { expect book.trace(leak).body == report.body }
    expect first.jury.trace(leak).body == report.body
  })
}

test "a leak is traced to its own book, whichever book's address is asked" with scenarios {
  with_server(() => {
    Editions { first, cy, .. } = lend_editions()
    fog = first.jury.add_fog()
    expect fog.borrow(cy).status() == 201
    expect summary(first.trace(fog.text_for(cy))) == "identified of 4: cy Fog {fog.id()}"
    expect summary(first.trace("hid everything")) == "inconclusive of 4: cy Fog {fog.id()}"
    expect Book { ..first, path: "{first.jury.path}/manuscripts/x" }.trace("Fog").status() == 404
  })
}

test "quotes, accents and invisible characters are served and matched as they were uploaded"
    with scenarios {
  with_server(() => {
    opening = "“Zoe\u{308} didn’t har\u{ad}bour it.” "
    book = prize_with(opening + salt)
    expect book.text_for(book.add_reader("ann")).starts_with(opening)
    expect book.outcome(opening) == "inconclusive: ann"
    expect book.outcome(each("didn't", "Zo\u{eb}", "harbour it")) == "no_match: "
  })
}

test "a straightened passage lists its copy as near, and names no judge of a straight edition"
    with scenarios {
  with_server(() => {
    straight = prize_with(straighten(tide), "Tide")
    jury = straight.jury
    others = ["ann", "bo"].map(name => (name, straight.text_for(straight.add_reader(name))))
    straight.withdraw()
    curly = straight.add_edition(tide, "Tide")
    whole = curly.text_for(curly.add_reader("cy"))
    just_cy =
      json.object().put("manuscript", curly.id()).put("title", "Tide").put("judge", "cy").finish()

    for day in 1..32 {
      leak = "we didn't like the {sea(variant_on(whole, day), day)}"
      report = jury.trace(leak)
      fitting = others.filter(it => it.1.contains(leak)).map(it => copy it.0)
      expect report.text_at("verdict")
        == if fitting.is_empty() { "no_match" } else { "inconclusive" }
      expect judges_in(report, "fits").sorted() == fitting
        and report.json_at("near") == "[{just_cy}]"
      expect straight.trace(leak).body == report.body
      expect jury.examine(leak).json_at("trace") == report.body
    }

    for (leak, verdict, near) in [
      (copy whole, "identified", copy "[]"),
      (straighten(whole), "no_match", "[{just_cy}]"),
      (copy "\u{ad}", "no_match", copy "[]"),
    ] {
      report = jury.trace(leak)
      expect report.text_at("verdict") == verdict and report.json_at("near") == near
    }
  })
}

test "a copy whose accents were composed across two spots is never taken for another"
    with scenarios {
  set_time_limit(120s)
  with_server(() => {
    book = prize_with("caf" + "[e|\u{e9}][\u{301} x| x] and so on ".repeat(4))
    for judge in List.filled_by(128, n => book.add_reader("judge{n}")) {
      report = book.trace(unicode.nfc(book.text_for(judge)))
      fits = judges_in(report, "fits")
      expect report.text_at("verdict") != "identified" or fits == [judge.name]
      expect (fits + judges_in(report, "near")).has(judge.name)
    }
  })
}

test "a trace shows nothing of another prize, even with the same people and book" with scenarios {
  with_server(() => {
    Editions { first, ann, .. } = lend_editions()
    (jury, pia) = (first.jury, first.publisher)
    other = jury.start_another()
    expect summary(other.trace("rang a bell")) == "no_match of 0: "

    expect other.appoint("pia", "publisher").status() == 201
    expect other.appoint("ann", "judge").status() == 201
    again = other.add_book(pia, salt, "Salt")
    expect again.borrow(ann).status() == 201
    expect jury.trace("rang a bell").int_at("fits.size") == 3
    expect summary(other.trace("rang a bell")) == "inconclusive of 1: ann Salt {again.id()}"

    for member in [ann, pia] { expect jury.trace_as(member, "rang a bell").status() == 403 }
    expect jury.trace_as(sign_up("eve"), "rang a bell").status() == 404
  })
}

test "only the prize's own secretary can trace" with scenarios {
  with_server(() => {
    (book, other) = (prize_with(story), start_prize("eve"))
    expect book.trace_as(book.add_reader("ann"), "the ferry").status() == 403
    expect book.trace_as(book.publisher, "the ferry").status() == 403
    expect book.trace_as(other.secretary, "the ferry").status() == 404
    in_other = Book { ..book, path: book.path.replace(book.jury.path, other.path) }
    expect in_other.trace_as(other.secretary, "the ferry").status() == 404
  })
}
