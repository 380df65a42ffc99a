import random
import unicode
import ./pasting
import ./samples { edition, loan, text_of }
import ./templates { Template }

fn summary(books: [Book], excerpt: Excerpt) -> Text {
  Examination { verdict, clues, copies, .. } = examine(books, excerpt)
  "{verdict.name} of {clues}: {copies.map(it => "{it.manuscript} {it.judge} {it.has}").join(", ")}"
}

fn verdict_for(
  clues: Size,
  counts: [Int],
  own_book: OwnBook = OwnBook { clues: 8, has: 8, runner_up: 0 },
) -> Verdict {
  copies = counts.map(has => Holder { manuscript: "1", title: "Tide", judge: "{has}", has })
  report = Report { verdict: :no_match, copies_checked: counts.size, fits: [], near: [] }
  weigh(report, clues, copies, own_book)
}

expect verdict_for(8, [8]) is :likely and verdict_for(7, [7]) is :inconclusive
expect verdict_for(8, [8, 5, 5]) is :likely and verdict_for(8, [8, 6, 1]) is :inconclusive
expect verdict_for(30, [27]) is :likely and verdict_for(29, [26]) is :inconclusive
expect verdict_for(30, []) is :no_match

fn verdict_by_own(clues: Size, has: Int, runner_up: Int) -> Verdict {
  verdict_for(100, [100, 50], OwnBook { clues, has, runner_up })
}

expect verdict_by_own(8, 8, 5) is :likely and verdict_by_own(7, 7, 0) is :inconclusive
expect verdict_by_own(8, 8, 6) is :inconclusive and verdict_by_own(9, 8, 9) is :inconclusive
expect verdict_by_own(30, 27, 0) is :likely and verdict_by_own(29, 26, 0) is :inconclusive

test "copies that tie go by their book's id and then their judge's name, in byte order" {
  loans = ["ann", "Émile", "Zed"].map(name => loan(name, [0, 0, 0, 0]))
  books = ["b", "B"].map(id => edition(id, samples.tide, loans))
  expect summary(books, "didn't like the grey sea on day 07, ")
    == "inconclusive of 1: B Zed 1, B ann 1, B Émile 1, b Zed 1, b ann 1, b Émile 1"
}

test "a copy has a clue from another book, even in its fixed text" {
  first = edition("1", samples.tide, [loan("ann", [0, 0, 0, 0])])
  leak = text_of(first, first.loans[0])
  second = edition("2", "{leak}[a|b]", [loan("ann", [0])])
  expect summary([first, second], leak + "!") == "inconclusive of 32: 1 ann 32, 2 ann 32"
}

// Bo's copy has the passage, and then an accent that joins its last letter. So it lacks each of the
// marks that end there, which are variants in Ann's book.
test "an unedited passage of one copy doesn't make another likely, though that has more clues" {
  passage = "nobody had expected the ferry at the cafe"
  endings = List.filled_by(8, from => "[{passage[from..]}|]").join("")
  ann = edition("1", "“{passage.replace("fer", "fer\u{ad}")}[.|!]{endings}", [
    loan("ann", [0xFE, 1]),
  ])
  bo = edition("2", "{passage}\u{301}[.|!]", [loan("bo", [0])])
  expect summary([ann], passage) == "likely of 8: 1 ann 8"
  expect summary([ann, bo], passage) == "inconclusive of 8: 1 ann 8"
}

test "the runner-up on a book's own clues may be far down the copies" {
  (text, extra) = ("nobody had expected the ferry", " and then the fog came down on the island")
  first = edition("1", "[{text}|][{text[1..]}|][a|b]{extra}", [loan("ann", [0])])
  spots = List.filled_by(4, from => "[{extra[from + 1..]}|]").join("")
  second = edition("2", spots, [loan("bo", [0])])
  third = edition("3", "{text[1..]}[.|!]", [loan("cy", [0])])
  expect summary([first, second, third], text + extra)
    == "inconclusive of 6: 1 ann 6, 2 bo 4, 3 cy 1"
  expect examine([first, second, third], text + extra).own_book
    == OwnBook { clues: 2, has: 2, runner_up: 1 }
}

test "each of a large jury's copies has its own count" {
  loans = List.filled_by(20, n => loan("{n}", copy u32((1 << n) - 1).le_bytes()[..]))
  books = ["1", "2"].map(id => edition(id, samples.tide, loans))
  expect examine(books, text_of(books[0], loans[0])).copies.map(it => "{it.judge} {it.has}")
    == List.filled_by(40, at => "{at / 2} {32 - at / 2}")
}

test "clues go by where they first start, and then shortest first, and 100 are shown" {
  numbers = List.filled_by(120, n => "mark number {n.zero_pad(4)}")
  book = edition("1", numbers.map(mark => "[{mark}!|{mark}]").join(""), [
    loan("ann", List.filled(15, u8(0))),
  ])
  found = examine([book], numbers.reversed().join("!") + "!" + numbers.join(""))
  expect found.clues == 240
  expect found.evidence.map(clue => clue.text)
    == numbers.reversed()[..50].flat_map(mark => [mark, "{mark}!"])
}

test "an excerpt that reads as nothing has no clues" {
  books = [edition("1", samples.tide, [loan("ann", [0, 0, 0, 0])])]
  expect summary(books, "\u{ad}") == "no_match of 0: "
}

// The ways in which another upload of "Tide" can have other marks for the same words.
const layouts: List<(Text, Text)> = [
  (" day", " day"),
  (" day", "\r\nday"),
  (" like", "\r\nlike"),
  ("the [grey|gray]", "[the grey|the gray]"),
  ("[grey|gray] sea", "[grey sea|gray sea]"),
  ("[grey|gray] sea on day 0", "grey sea on day 0"),
]

// Returns uploads of "Tide", of which some aren't borrowed, and a few days of a copy of the first.
fn draw_tides(seed: u64) -> (List<Book>, Excerpt) {
  var rng = random.new(seed)
  books = List.filled_by(2 + rng.below(4), id => {
    (from, to) = layouts[rng.below(layouts.size)]
    loans = List.filled_by(if id == 0 { 2 } else { rng.below(2) }, judge => {
      loan("judge {judge}", List.filled_by(4, _ => u8(rng.below(256))))
    })

    edition("{id}", samples.tide.replace(from, to), loans)
  })

  days = text_of(books[0], books[0].loans[0]).split(',').map(day => copy day)
  (books, Excerpt(days[rng.below(16)..][..3 + rng.below(14)].join(",")))
}

test "a copy is only likely if it would be with its book alone in the prize" (seed: u64) {
  (books, excerpt) = draw_tides(seed)
  found = examine(books, excerpt)
  if found.verdict is not :likely { return }

  alone = examine(books.filter(book => book.id == found.copies[0].manuscript), excerpt)
  expect alone.verdict is :likely and alone.copies[0].judge == found.copies[0].judge
}

test "a book that nobody has borrowed changes no trace or examination" (seed: u64) {
  (books, excerpt) = draw_tides(seed)
  expect examine(books, excerpt) == examine(books.filter(book => book.loans.size > 0), excerpt)
}

// The rest is a plain version of README's rules for an examination. It shares only the tidying and
// the trace.
fn plain_loose(text: Str) -> Text {
  padded = unicode.words("<{pasting.tidy(text)}>").join(" ")
  padded[1..padded.size - 1]
}

fn spell(chars: [Char]) -> Text { chars.map(char => "{char}").join("") }

fn plain_marks(book: Template) -> List<Text> {
  var all = List<Text>(), before = unicode.nfc(book.opening).char_list()
  for spot in book.spots {
    after = unicode.nfc(spot.then).char_list()
    for variant in spot.variants {
      all.push(plain_loose(spell(before.last_items(16)) + variant + spell(after.first_items(16))))
    }

    before = after
  }

  all.filter(mark => mark.char_list().size >= 16)
}

fn plain_examine(books: [Book], excerpt: Excerpt) -> Examination {
  (leak, report) = (plain_loose(excerpt), tracing.trace_leak(books, excerpt))
  clues = Set.of(
    books.filter(book => book.loans.size > 0).flat_map(book => plain_marks(book.template))
  )
    .keys()
    .filter(mark => leak.contains(mark))
    .sorted_by(mark => (leak.bytes.find_bytes(mark) else panic("it's there"), mark.size))

  var rows = List<(Int, Text, Text, Text, Text)>()
  for book in books {
    for each in book.loans {
      text = plain_loose(text_of(book, each))
      has = clues.count(clue => text.contains(clue))
      if has > 0 {
        rows.push((-has, book.id, each.judge_name, book.title, text))
      }
    }
  }

  rows.sort()
  copies = rows.map(row => Holder { manuscript: row.1, title: row.3, judge: row.2, has: -row.0 })
  evidence = clues.first_items(100).map(text => {
    var held_by = List<Int>()
    for at, row in rows {
      if row.4.contains(text) { held_by.push(at) }
    }

    Evidence { text, held_by }
  })

  own_marks = books
    .filter(book => copies.first()?.manuscript == book.id)
    .flat_map(book => plain_marks(book.template))
  own_clues = clues.filter(clue => own_marks.has(clue))
  counts = rows.map(row => own_clues.count(clue => row.4.contains(clue))) + [0, 0]
  own_book = OwnBook { clues: own_clues.size, has: counts[0], runner_up: counts[1..].max() else 0 }

  verdict = plain_verdict(report, clues.size, copies, own_book)
  Examination { verdict, trace: report, clues: clues.size, copies, own_book, evidence }
}

fn plain_verdict(report: Report, clues: Size, copies: [Holder], own: OwnBook) -> Verdict {
  if copies.is_empty() and report.fits.is_empty() { return :no_match }
  first = copies.first() else return :inconclusive
  if first.has < 8 or clues - first.has > clues / 10 { return :inconclusive }
  if copies.count(each => each.has + 3 > first.has) > 1 { return :inconclusive }
  if own.has < 8 or own.clues - own.has > own.clues / 10 { return :inconclusive }
  if own.runner_up + 3 > own.has { return :inconclusive }
  for fit in report.fits {
    if (fit.manuscript, fit.judge) != (first.manuscript, first.judge) { return :inconclusive }
  }

  :likely
}

const phrases: List<Text> = [
  "",
  " ",
  "\n\u{a0}",
  "\u{ad}",
  "\u{301}",
  "cafe",
  "café",
  " didn’t ",
  " didn't ",
  "the grey sea",
  "the gray sea",
  " and a ferry",
  "\u{1f30a}",
]

fn draw_phrase(edit rng: random.Rng, max_parts: Size) -> Text {
  List.filled_by(1 + rng.below(max_parts), _ => phrases[rng.below(phrases.size)]).join("")
}

fn draw_spot(edit rng: random.Rng) -> Text {
  "[{draw_phrase(edit rng, 2)}|{draw_phrase(edit rng, 2)}]{draw_phrase(edit rng, 4)}"
}

// Editions of one book, which differ at a spot or so, and have up to three copies each.
fn draw_prize(edit rng: random.Rng) -> List<Book> {
  var spots = List.filled_by(8 + rng.below(120), _ => draw_spot(edit rng))
  List.filled_by(1 + rng.below(3), number => {
    spots[rng.below(spots.size)] = draw_spot(edit rng)
    loans = List.filled_by(if number == 0 { 2 } else { rng.below(4) }, judge => {
      loan("judge {9 - judge}", List.filled_by(16, _ => u8(rng.below(256))))
    })

    edition("{9 - number}", spots.join(""), loans)
  })
}

fn draw_passage(edit rng: random.Rng, text: Str) -> List<Char> {
  chars = text.char_list()
  chars[rng.below(chars.size / 2 + 1)..].first_items(1 + rng.below(2 * chars.size + 1))
}

test "an examination agrees with a plain reading of the rules" (seed: u64) {
  var rng = random.new(seed)
  books = draw_prize(edit rng)
  var leak = draw_passage(edit rng, text_of(books[0], books[0].loans[0]))
  for _ in 0..rng.below(4) { leak.insert(rng.below(leak.size + 1), '#') }
  if rng.below(3) == 0 {
    leak.extend(draw_passage(edit rng, text_of(books[0], books[0].loans[1])).first_items(150))
  }

  excerpt = Excerpt.of(spell(leak)) else return
  expect examine(books, excerpt) == plain_examine(books, excerpt)
}

test "an examination of editions whose marks overlap agrees with it too" (seed: u64) {
  (books, excerpt) = draw_tides(seed)
  expect examine(books, excerpt) == plain_examine(books, excerpt)
}
