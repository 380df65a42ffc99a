import ./samples { spell_awkward, AwkwardLetter }

test "a copy reads the same from loose pieces as it does when it's read whole" (
  opening: [AwkwardLetter; 2],
  rows: [[AwkwardLetter; 6]; 8],
  pattern: u8,
) {
  spots = rows.map(row => Spot {
    variants: [spell_awkward(row[..2]), spell_awkward(row[2..4])],
    then: spell_awkward(row[4..]),
  })

  book = Template { opening: spell_awkward(opening), spots }
  combination = Combination { patterns: [pattern] }
  whole = book.assemble(combination).into_text() else panic("not UTF-8")
  expect LooseBook(book).assemble(combination) == read_loosely(whole)
}
