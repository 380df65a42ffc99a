import ./samples { template }

fn copy_of(book: Template, pattern: u8) -> List<u8> {
  book.assemble(Combination { patterns: [pattern] })
}

test "a copy has the fixed text, and the chosen variant of each spot" {
  book = template("A [grey|gray] café[,|] and rain.\n")
  expect copy_of(book, 0b00) == "A grey café, and rain.\n".bytes
  expect copy_of(book, 0b01) == "A gray café, and rain.\n".bytes
  expect copy_of(book, 0b10) == "A grey café and rain.\n".bytes
}

test "a range counts only the spots that it shows in full" {
  (book, first) = (template("a[bb|x]c[|y]d"), Combination { patterns: [0] })  // abbcd
  expect book.count_spots_within(first, 0, 5) == 2
  expect book.count_spots_within(first, 1, 3) == 1
  expect book.count_spots_within(first, 2, 4) == 0
}

expect template("é[a|bc]d").byte_count() == 6

test "ordinary variants are clear" {
  marked = each("[grey|gray][ sky|, sky]", "red[,|] and", "[toward|towards] [a|the]", "per[ |]cent")
  expect template(marked).find_unclear_spot() is none
}

test "variants that could read the same are unclear" {
  marked = each("[same|same] x", "end.[ |  ]Next", "end.[ |\n]Next", "a [ b|b]", "[a|ab][bc|c]")
  expect template("[x|y] {marked}").find_unclear_spot() == 1
}

test "a no-break space in place of a plain one is unclear" {
  expect template("[x|y] Mr[ |\u{a0}]Grey").find_unclear_spot() == 1
}

test "variants that differ only in their kind of space are unclear" {
  for a in samples.spaces {
    for b in samples.spaces {
      expect template("Mr[{a}|{b}{a}]Grey").find_unclear_spot() == 0
    }
  }
}

type Letter = Int where 0 <= it <= 4

fn letter(index: Letter) -> Text { ["", "a", "b", " ", "\n"][index] }

test "without an unclear spot, different combinations never read the same" (
  letters: [[Letter; 5]],
) {
  var book = Template { opening: "", spots: [] }
  for row in letters {
    variants = [letter(row[0]) + letter(row[1]), letter(row[2]) + letter(row[3])]
    book.spots.push(Spot { variants, then: letter(row[4]) })
    if book.spots.size > 5 or book.find_unclear_spot() is not none { _ = book.spots.pop() }
  }

  readings = List.filled_by(1 << book.spots.size, n => collapsing.collapse(copy_of(book, u8(n))))
  expect Set.of(readings).size == readings.size
}

// What a publisher may write, and what's left of it on a website that tidies text.
const tidied: List<(Text, Text)> = [
  ("", ""),
  ("a", "a"),
  (" ", " "),
  ("'", "'"),
  ("‘", "'"),
  ("’", "'"),
  ("\"", "\""),
  ("“", "\""),
  ("”", "\""),
  ("\u{ad}", ""),
  ("\u{200b}", ""),
  ("\u{e0100}", ""),
  ("e", "e"),
  ("\u{e9}", "\u{e9}"),
  ("e\u{301}", "\u{e9}"),
  ("e\u{200d}\u{301}", "\u{e9}"),
]

type Piece = Int where 0 <= it < 16

// Each spot has a piece that both variants share, one for each variant, and one of fixed text.
fn spell_book(rows: [[Piece; 4]], spell: fn(Piece) -> Text) -> Template {
  spots = rows.map(row => Spot {
    variants: [spell(row[0]) + spell(row[1]), spell(row[0]) + spell(row[2])],
    then: spell(row[3]),
  })

  Template { opening: "", spots }
}

test "a pasted copy of a book that's accepted never reads as another copy" (rows: [[Piece; 4]]) {
  var kept = List<[Piece; 4]>()
  for row in rows {
    kept.push(row)
    book = spell_book(kept, piece => tidied[piece].0)
    if kept.size > 5 or book.find_unclear_spot() is not none { _ = kept.pop() }
  }

  on_website = spell_book(kept, piece => tidied[piece].1)
  readings = List.filled_by(1 << kept.size, n => collapsing.collapse(copy_of(on_website, u8(n))))
  expect Set.of(readings).size == readings.size
}

test "variants within a word are unclear just if they'd be pasted alike" {
  for (a, pasted_a) in tidied {
    for (b, pasted_b) in tidied {
      expect (template("x[{a}|{b}]y").find_unclear_spot() is not none) == (pasted_a == pasted_b)
    }
  }
}

test "a spot is pasted along with the fixed text around it" {
  expect template("[x|y] a \u{200b}[ b|b]").find_unclear_spot() == 1
  expect template("[x|y] caf[e|\u{e9}]\u{301}").find_unclear_spot() == 1
}

test "the first unclear spot is named, whichever way it's unclear" {
  expect template(each("[x|y] [’|'] [a|a]", "[x|y] [a|a] [’|']")).find_unclear_spot() == 1
}

// Composing the accent makes these differ, but the next spot could undo that.
expect template("[e|e\u{301}]").find_unclear_spot() == 0
