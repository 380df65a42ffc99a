import unicode
import ./samples { spell_awkward, template, AwkwardLetter }

test "a mark has sixteen characters of fixed text on each side, however many bytes they take" {
  expect of_book(template("We didn’t like the [grey|gray] café on day 07, and so on."))
    == ["didn't like the grey café on day 07,", "didn't like the gray café on day 07,"]
}

test "a mark stops at another spot, or at the book's edge" {
  expect of_book(template("Out of a [grey|gray] dawn, [toward|towards] the wall")) == [
    "Out of a grey dawn, ",
    "Out of a gray dawn, ",
    " dawn, toward the wall",
    " dawn, towards the wall",
  ]
}

test "the fixed text is counted once it's composed, and the mark once it's read loosely" {
  expect of_book(template("unseen, a\u{ad}\u{ad}\u{ad}\n\n\n e\u{301}aster [grey|greyer]\r\n"))
    == [" a \u{e9}aster greyer "]
}

test "a mark is ignored if it has under sixteen characters, however many bytes they take" {
  expect of_book(template("ééééééé[a|bb]ééééééé")) == ["ééééééébbééééééé"]
}

test "a book has the same marks however its accents were uploaded" (
  opening: [AwkwardLetter; 24],
  rows: [[AwkwardLetter; 28]; 3],
) {
  marked = spell_awkward(opening)
    + rows
      .map(row => "[{spell_awkward(row[..2])}|{spell_awkward(row[2..4])}]{spell_awkward(row[4..])}")
      .join("")

  expected = of_book(template(unicode.nfc(marked)))
  for spelling in [marked, unicode.nfd(marked)] { expect of_book(template(spelling)) == expected }
}
