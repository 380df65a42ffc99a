import codec
import ./samples

fn loan(judge: Str, take patterns: List<u8>) -> Loan {
  Loan { judge_name: judge, combination: Combination { patterns }, issued_at: Moment.epoch() }
}

// Ann's copy reads "A grey café\nby the harbour, all grey."
const cafe = "A [grey|gray] café\nby the [harbour|harbor][,|] all [grey|gray]."

fn jury() -> List<Loan> {
  [loan("ann", [0b0000]), loan("bo", [0b0011]), loan("cy", [0b1111])]
}

fn outcome(loans: [Loan], excerpt: Excerpt) -> Text {
  report = investigate(samples.template(cafe), loans, excerpt)
  "{report.verdict.name}: {report.fits.map(fit => fit.judge).join(" ")}"
}

expect outcome(jury(), "the harbour") == "identified: ann"
expect outcome(jury(), "the harbor") == "inconclusive: bo cy"
expect outcome(jury(), "or,") == "identified: bo"
expect outcome(jury(), "café") == "inconclusive: ann bo cy"
expect outcome(jury(), "The Harbour") == "no_match: "
expect outcome([], "café") == "no_match: "

test "an excerpt fits however it's spaced" {
  expect outcome(jury(), "\n grey\r\n\tcafé by  the\n") == "identified: ann"
}

test "an excerpt that's spliced from two copies fits neither" {
  expect outcome(jury(), "grey café by the harbor") == "no_match: "
}

test "a copy that has the same words somewhere else fits too" {
  expect outcome(jury(), "grey") == "inconclusive: ann bo"
  expect investigate(samples.template(cafe), jury(), "grey").fits.map(fit => fit.passage) == [
    Passage { start: 2, end: 6, line: 1, spots: 1, appears_again: true },
    Passage { start: 32, end: 36, line: 2, spots: 1, appears_again: false },
  ]
}

test "the only judge isn't blamed for words that any copy would have" {
  expect outcome(jury()[..1], "café by the harbo") == "inconclusive: ann"
  expect outcome(jury()[..1], "café by the harbou") == "identified: ann"
}

// A plain version of what it means to fit, which shares nothing with the code.
fn has_words(text: Str, excerpt: Str) -> Bool {
  text.words().list().join(" ").contains(excerpt.words().list().join(" "))
}

test "a piece of a copy is traced to just the copies that have its words" (
  leaker: [u8; 3],
  others: [[u8; 3]],
  from: u16,
  length: u8,
) {
  book = samples.template(samples.story.replace("\n", " \r\n\t"))
  loans = ([leaker] + others).map(patterns => loan(codec.hex(patterns), copy patterns[..]))
  texts = loans.map(each => book.assemble(each.combination).into_text() else panic("not UTF-8"))

  chars = texts[0].char_list()
  var piece = ""
  for char in chars[Int(from) % chars.size..].first_items(Int(length) + 1) { piece.push_char(char) }
  excerpt = Excerpt.of(piece) else return

  report = investigate(book, loans, excerpt)
  var expected = List<Text>()
  for i, text in texts {
    if has_words(text, excerpt) { expected.push(loans[i].judge_name) }
  }

  expect report.fits.map(fit => fit.judge) == expected
  expect report.fits[0].judge == loans[0].judge_name
  if loans.size > 1 {
    expect (report.verdict is :identified) == (expected.size == 1)
  }

  Passage { start, end, .. } = report.fits[0].passage
  expect texts[0][start..end].words().list() == excerpt.words().list()
}
