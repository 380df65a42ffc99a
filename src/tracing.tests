import codec
import random
import unicode
import ./pasting
import ./samples { edition, loan, text_of }

// Traces in a prize that has just this book.
fn search_one(marked: Str, loans: [Loan], excerpt: Excerpt) -> Report {
  trace_leak([edition("1", marked, loans)], excerpt)
}

// Ann's copy reads "A grey café\nby the harbour, all grey."
const cafe = "A [grey|gray] café\nby the [harbour|harbor][,|] all [grey|gray]."

fn jury() -> List<Loan> {
  [loan("ann", [0b0000]), loan("bo", [0b0011]), loan("cy", [0b1111])]
}

fn outcome(loans: [Loan], excerpt: Excerpt) -> Text {
  report = search_one(cafe, loans, excerpt)
  "{report.verdict.name}: {report.fits.map(fit => fit.judge).join(" ")}"
}

expect outcome(jury(), "the harbour") == "identified: ann"
expect outcome(jury(), "the harbor") == "inconclusive: bo cy"
expect outcome(jury(), "or,") == "identified: bo"
expect outcome(jury(), "café") == "inconclusive: ann bo cy"
expect outcome(jury(), "The Harbour") == "no_match: "
expect outcome([], "café") == "no_match: "

test "an excerpt fits however it's spaced" {
  expect outcome(jury(), "\n grey\r\n\tcafé by  the\n") == "identified: ann"
}

test "a judge isn't blamed because a leak's no-break space became a plain one" {
  book = "[Mr\u{a0}|Mister ]Grey met [Dr\u{a0}Lee|Mr Grey]."
  report = search_one(book, [loan("ann", [0b00]), loan("bo", [0b11])], "Mr Grey")
  expect report.fits.map(fit => fit.judge) == ["ann", "bo"] and report.verdict is :inconclusive
}

test "an excerpt fits with the spaces and line breaks of a word processor" {
  expect outcome(jury(), "\u{3000}grey\u{a0}café\u{b}by\u{2028}the\u{a0}") == "identified: ann"
}

test "an excerpt that's spliced from two copies fits neither" {
  expect outcome(jury(), "grey café by the harbor") == "no_match: "
}

test "a copy that has the same words somewhere else fits too" {
  expect outcome(jury(), "grey") == "inconclusive: ann bo"
  expect search_one(cafe, jury(), "grey").fits.map(fit => fit.passage) == [
    Passage { start: 2, end: 6, line: 1, spots: 1, appears_again: true },
    Passage { start: 32, end: 36, line: 2, spots: 1, appears_again: false },
  ]
}

test "the only judge isn't blamed for words that any copy would have" {
  expect outcome(jury()[..1], "café by the harbo") == "inconclusive: ann"
  expect outcome(jury()[..1], "café by the harbou") == "identified: ann"
}

test "the only judge is identified by no piece of the fixed text, but by the whole copy" (
  patterns: [u8; 3],
) {
  book = edition("1", samples.story, [loan("ann", copy patterns[..])])
  for fixed in [book.template.opening] + book.template.spots.map(spot => spot.then) {
    excerpt = Excerpt.of(fixed) else continue
    expect trace_leak([book], excerpt).verdict is :inconclusive
  }

  expect trace_leak([book], text_of(book, book.loans[0])).verdict is :identified
}

// A plain version of what it means to fit, which shares nothing with the code.
fn has_words(text: Str, excerpt: Str) -> Bool { words_of(text).contains(words_of(excerpt)) }

fn words_of(text: Str) -> Text { unicode.words(text).join(" ") }

// Two editions share most of their words, and a judge may have a copy of each.
test "a prize's report agrees with reading every copy of every book" (
  uploads: [(Bool, List<u8>)],
  from: u8,
  length: u8,
  leaker: u8,
) {
  leaked = text_of(edition("0", cafe, []), loan("leaker", [leaker])).char_list()
  var piece = ""
  for char in leaked[Int(from) % leaked.size..].first_items(Int(length) % 24 + 1) {
    piece.push_char(char)
  }

  excerpt = Excerpt.of(piece) else return
  var books = List<Book>(), expected = List<Text>(), copies = 0, is_in_doubt = false
  for id, (is_revised, patterns) in uploads {
    marked = if is_revised { cafe.replace("by the", "near the") } else { cafe }
    book = edition("{id}", marked, patterns.map(pattern => loan("{pattern}", [pattern])))
    for i, pattern in patterns {
      copies += 1
      if not has_words(text_of(book, book.loans[i]), excerpt) { continue }
      expected.push("{id}, Edition {id}, {pattern}")
      opposite = text_of(book, loan("nobody", [~pattern]))
      is_in_doubt = patterns.size == 1 and has_words(opposite, excerpt)
    }

    books.push(book)
  }

  report = trace_leak(books, excerpt)
  expect report.fits.map(fit => "{fit.manuscript}, {fit.title}, {fit.judge}") == expected
  expect report.copies_checked == copies
  expect report.verdict == match expected.size {
    0 => Verdict.no_match
    1 if not is_in_doubt => Verdict.identified
    else => Verdict.inconclusive
  }
}

test "two fits are inconclusive, even if they're one judge's" {
  books = ["1", "2"].map(id => edition(id, cafe, jury()))
  report = trace_leak(books, "the harbour")
  expect report.fits.map(fit => fit.judge) == ["ann", "ann"] and report.verdict is :inconclusive
}

test "a book's only judge isn't blamed for its fixed text, however many copies other books have" {
  other = edition("2", "[Fog|Mist] again.", each(jury(), jury()[..0]))
  books = [other, edition("1", cafe, jury()[..1]), other]
  expect trace_leak(books, "café").verdict is :inconclusive
  expect trace_leak(books, "harbour").verdict is :identified
}

// Replaces each white-space character with one that the seeds choose.
fn respace(text: Str, seeds: [u8; 7]) -> Text {
  var out = ""
  for i, char in text.char_list() {
    space = samples.spaces[Int(seeds[i % 7]) % samples.spaces.size]
    out.push_char(if char.is_space() { space } else { char })
  }

  out
}

test "a piece of a copy is traced to just the copies that have its words, however it's spaced" (
  leaker: [u8; 3],
  others: [[u8; 3]],
  from: u16,
  length: u8,
  book_spaces: [u8; 7],
  leak_spaces: [u8; 7],
) {
  loans = ([leaker] + others).map(patterns => loan(codec.hex(patterns), copy patterns[..]))
  book = edition("1", respace(samples.story.replace("\n", " \r\n\t"), book_spaces), loans)
  texts = loans.map(each => text_of(book, each))

  chars = texts[0].char_list()
  var piece = ""
  for char in chars[Int(from) % chars.size..].first_items(Int(length) + 1) { piece.push_char(char) }
  excerpt = Excerpt.of(respace(piece, leak_spaces)) else return

  report = trace_leak([book], excerpt)
  var expected = List<Text>()
  for i, text in texts {
    if has_words(text, excerpt) { expected.push(loans[i].judge_name) }
  }

  expect report.fits.map(fit => fit.judge) == expected
  expect report.fits[0].judge == loans[0].judge_name
  if loans.size > 1 {
    expect (report.verdict is :identified) == (expected.size == 1)
  }

  Passage { start, end, .. } = report.fits[0].passage
  expect words_of(texts[0][start..end]) == words_of(excerpt)
}

// One of the changes that loose reading ignores, or none.
fn restyle(text: Str, style: Int) -> Text {
  match style {
    0 => text.replace("’", "'").replace("“", "\"")
    1 => text.replace("'", "’").replace("\"", "”")
    2 => unicode.nfc(text)
    3 => unicode.nfd(text)
    4 => text.replace("\u{ad}", "")
    5 => text.replace("e", "e\u{200b}")
    6 => text.replace(" ", "\u{a0}\u{ad}\r\n")
    else => text
  }
}

const style_count = 8

const styled = """
  “Zoe\u{308} didn’t [see|spot] the har\u{ad}[bour|bor], or the caf[e|\u{e9}][\u{301} by| by] it.
  It's \"[grey|gray] 바[다|닥][\u{11ab} | ]now, and [Zo\u{eb}’s|she's] gone.
  """

// Neither the ids nor the judges' names are in order.
fn draw_editions(edit rng: random.Rng) -> List<Book> {
  List.filled_by(1 + rng.below(3), number => {
    loans = List.filled_by(1 + rng.below(3), n => loan("{9 - n}/{number}", [u8(rng.below(256))]))
    edition("{9 - number}", restyle(styled, rng.below(style_count)), loans)
  })
}

test "words that were only restyled list their copy, and never identify another" (seed: u64) {
  var rng = random.new(seed)
  books = draw_editions(edit rng)
  for book in books {
    for leaker in book.loans {
      words = unicode.words(text_of(book, leaker)).map(word => copy word)
      passage = words[rng.below(words.size)..].first_items(1 + rng.below(12)).join(" ")
      leak = restyle(restyle(passage, rng.below(style_count)), rng.below(style_count))
      if not leak.chars.any(char => unicode.is_letter(char)) { continue }

      report = trace_leak(books, Excerpt(leak))
      expect report.verdict is not :identified or report.fits[0].judge == leaker.judge_name
      expect (report.fits.map(it => it.judge) + report.near.map(it => it.judge)).has(
        leaker.judge_name
      )
    }
  }
}

test "the near copies agree with reading every copy loosely, and go by id and name" (seed: u64) {
  var rng = random.new(seed)
  books = draw_editions(edit rng)
  chars = restyle(text_of(books[0], books[0].loans[0]), rng.below(style_count)).char_list()
  piece = chars[rng.below(chars.size)..].first_items(1 + rng.below(20)).map(char => "{char}")
  excerpt = Excerpt.of(["", "\u{ad} "][rng.below(2)] + piece.join("") + "\n") else return

  tidied = pasting.tidy(excerpt)
  var expected = List<Near>()
  for book in reverse books {
    for each in reverse book.loans {
      text = text_of(book, each)
      if has_words(text, excerpt) or words_of(tidied).is_empty() { continue }
      if has_words(pasting.tidy(text), tidied) {
        expected.push(Near { manuscript: book.id, title: book.title, judge: each.judge_name })
      }
    }
  }

  report = trace_leak(books, excerpt)
  expect report.near == expected
  expect (report.verdict is :no_match) == report.fits.is_empty()
  if not expected.is_empty() { expect report.verdict is not :identified }
}

test "a passage is placed by the bytes and lines of the copy as it was downloaded" {
  book = "\r\n é [a|b]\r\n\r\n\t[a|b] [a|b]  [a|b]\n"
  fits = search_one(book, [loan("ann", [0b0001]), loan("bo", [0b0010])], "a a").fits
  expect fits.map(fit => fit.passage) == [
    Passage { start: 12, end: 15, line: 4, spots: 2, appears_again: true },  // They overlap.
    Passage { start: 14, end: 18, line: 4, spots: 2, appears_again: false },
  ]
}

type Letter = Int where 0 <= it <= 4

// With so few letters, a passage often repeats, overlaps itself, or ends at the edge of a spot.
fn spell(letters: [Letter]) -> Text { letters.map(n => ["", "a", "b", " ", "\n"][n]).join("") }

// Tries every range of the copy. `spots` has the range of each variant in it.
fn plain_passage(text: Str, spots: [(Int, Int)], excerpt: Str) -> Passage? {
  var places = List<(Size, Size)>()
  for start in 0..text.size {
    for end in start + 1..=text.size {
      piece = text[start..end]
      if piece == piece.trim() and piece.words().list() == excerpt.words().list() {
        places.push((start, end))
      }
    }
  }

  (start, end) = try places.first()
  Passage {
    start,
    end,
    line: text[..start].split('\n').count(),
    spots: spots.count(((from, to)) => start <= from and to <= end and from < end and start < to),
    appears_again: places.size > 1,
  }
}

test "a passage agrees with a search of every range" (
  rows: [[Letter; 5]; 6],
  pattern: u8,
  wanted: [Letter; 4],
) {
  excerpt = Excerpt.of(spell(wanted)) else return
  var marked = "", text = "", spots = List<(Int, Int)>()
  for index, row in rows {
    (first, second, then) = (spell(row[..2]), spell(row[2..4]), spell(row[4..]))
    chosen = if (pattern >> index) % 2 == 0 { first } else { second }
    spots.push((text.size, text.size + chosen.size))
    marked.add("[{first}|{second}]{then}")
    text.add(chosen + then)
  }

  fits = search_one(marked, [loan("ann", [pattern])], excerpt).fits
  expect fits.first()?.passage == plain_passage(text, spots, excerpt)
}
