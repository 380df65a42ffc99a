import unicode
import ./samples { template }

test "a mark has sixteen characters of fixed text on each side, however many bytes they take" {
  expect of_book(template("We didn’t like the [grey|gray] café on day 07, and so on."))
    == ["didn't like the grey café on day 07,", "didn't like the gray café on day 07,"]
}

test "a mark stops at another spot, or at the book's edge" {
  expect of_book(template("Out of a [grey|gray] dawn, [toward|towards] the wall")) == [
    "Out of a grey dawn, ",
    "Out of a gray dawn, ",
    " dawn, toward the wall",
    " dawn, towards the wall",
  ]
}

test "the fixed text is counted once it's composed, and the mark once it's read loosely" {
  expect of_book(template("unseen, a\u{ad}\u{ad}\u{ad}\n\n\n e\u{301}aster [grey|greyer]\r\n"))
    == [" a \u{e9}aster greyer "]
}

test "a mark is ignored if it has under sixteen characters, however many bytes they take" {
  expect of_book(template("ééééééé[a|bb]ééééééé")) == ["ééééééébbééééééé"]
}

// Spaces, invisible characters, accents in any order, and the letters of a Korean syllable.
const awkward: List<Text> = [
  "",
  "e",
  "\u{e9}",
  "’",
  " ",
  "\n",
  "\u{2000}",
  "\u{200b}",
  "\u{34f}",
  "\u{301}",
  "\u{302}",
  "\u{323}",
  "\u{344}",
  "\u{1112}",
  "\u{1161}",
  "\u{11ab}",
]

type Letter = Int where 0 <= it < 16

fn spell(letters: [Letter]) -> Text { letters.map(letter => awkward[letter]).join("") }

test "a copy reads the same from loose pieces as it does when it's read whole" (
  opening: [Letter; 2],
  rows: [[Letter; 6]; 8],
  pattern: u8,
) {
  spots =
    rows.map(row => Spot { variants: [spell(row[..2]), spell(row[2..4])], then: spell(row[4..]) })

  book = Template { opening: spell(opening), spots }
  combination = Combination { patterns: [pattern] }
  whole = book.assemble(combination).into_text() else panic("not UTF-8")
  expect LooseBook(book).assemble(combination) == read_loosely(whole)
}

test "a book has the same marks however its accents were uploaded" (
  opening: [Letter; 24],
  rows: [[Letter; 28]; 3],
) {
  marked = spell(opening)
    + rows.map(row => "[{spell(row[..2])}|{spell(row[2..4])}]{spell(row[4..])}").join("")

  expected = of_book(template(unicode.nfc(marked)))
  for spelling in [marked, unicode.nfd(marked)] { expect of_book(template(spelling)) == expected }
}
