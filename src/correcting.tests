import ./samples { template }

fn corrected(marked: Str, find: Sought, replace: Str) -> Template {
  Correction { find, replace }.apply(template(marked))
}

test "a correction is made in the opening, or after any spot" {
  book = "Teh [grey|gray] caffé[,|] and rian."
  expect corrected(book, "Teh", "The") == template("The [grey|gray] caffé[,|] and rian.")
  expect corrected(book, "ffé", "fé") == template("Teh [grey|gray] café[,|] and rian.")
  expect corrected(book, " and rian.", "") == template("Teh [grey|gray] caffé[,|]")
}

test "a variant is neither a place nor changed" {
  expect corrected("A [grey|gray] grey sea", "grey", "green") == template("A [grey|gray] green sea")
  expect corrected("A [grey|gray] sea", each("grey", "gray"), "") fails :not_found
}

test "a place doesn't cross a spot, even an empty one" {
  expect corrected("red[,|] and", each("red,", ", and", "red and"), "") fails :not_found
}

test "the text has to match byte for byte" {
  find = each("zoë", "Zoe\u{308}", "didn't", "Zoë didn’t")
  expect corrected("Zoë\ndidn’t [a|b]", find, "") fails :not_found
}

test "several places are refused, whether they're in two pieces, in one, or overlap" {
  expect corrected(each("éé [a|b] éé", "[a|b] éé éé", "ééé [a|b]"), "éé", "") fails :repeated
}

type Letter = Int where 0 <= it <= 2

fn spell(letters: [Letter]) -> Text { letters.map(letter => ["a", "é", "è"][letter]).join("") }

test "a correction matches a plain version, which tries every position of a marked book" (
  pieces: [[Letter; 4]],
  first: Letter,
  rest: [Letter; 3],
  replacement: [Letter],
) {
  (marked, replace) = (pieces.map(piece => spell(piece)).join("[x|y]"), spell(replacement))
  for size in 0..=3 {
    find = spell([first]) + spell(rest[..size])
    places =
      List.filled_by(marked.size, at => at).filter(at => marked.bytes[at..].starts_with(find))
    match places {
      [] => expect corrected(marked, find, replace) fails :not_found
      [at] => {
        expected = marked[..at] + replace + marked[at + find.size..]
        expect corrected(marked, find, replace) == template(expected)
      }
      else => expect corrected(marked, find, replace) fails :repeated
    }
  }
}
