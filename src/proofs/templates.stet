// Lemmas about a template's copies.
part of templates

// Two copies are the same up to the first spot where they differ, and read apart from there on.
proof fn same_or_apart(book: Template, a: Combination, b: Combination, count: Int) {
  require book.is_clear(), 0 <= count <= book.spots.size

  spec a_text = book.text_before_spot(a, count)
  spec b_text = book.text_before_spot(b, count)
  claim if every spot in 0..count { a.picks_second(spot) == b.picks_second(spot) } {
    a_text == b_text
  } else {
    collapsing.read_apart(a_text, b_text)
  }

  if count > 0 {
    last = count - 1
    same_or_apart(book, a, b, last)
    Spot { variants, then } = book.spots[last]
    a_start = book.text_before_spot(a, last)
    b_start = book.text_before_spot(b, last)
    a_rest = (if a.picks_second(last) { variants[1] } else { variants[0] }).bytes + then.bytes
    b_rest = (if b.picks_second(last) { variants[1] } else { variants[0] }).bytes + then.bytes
    prove not is_continuation_byte(a_rest, 0) and not is_continuation_byte(b_rest, 0)
    if collapsing.read_apart(a_start, b_start) {
      collapsing.stay_apart_before(a_start, b_start, a_rest, b_rest)
    } else if a.picks_second(last) != b.picks_second(last) {
      before = book.fixed_text_before(last)
      prove is_utf8(before)
      earlier = a_start[..a_start.size - before.size]
      collapsing.stay_apart_after(earlier, before + a_rest, before + b_rest)
    }
  }
}

// Making each piece of a book plain does the same to its copies.
proof fn plain_by_pieces(
  book: Template,
  plain_book: Template,
  combination: Combination,
  count: Int,
) {
  require 0 <= count <= book.spots.size, plain_book.spots.size == book.spots.size
  require plain_book.opening.bytes == unicode_spaces.plain(book.opening.bytes)
  require every i, spot in plain_book.spots {
    spot.variants[0].bytes == unicode_spaces.plain(book.spots[i].variants[0].bytes)
      and spot.variants[1].bytes == unicode_spaces.plain(book.spots[i].variants[1].bytes)
      and spot.then.bytes == unicode_spaces.plain(book.spots[i].then.bytes)
  }

  claim plain_book.text_before_spot(combination, count)
    == unicode_spaces.plain(book.text_before_spot(combination, count))

  if count > 0 {
    last = count - 1
    plain_by_pieces(book, plain_book, combination, last)
    Spot { variants, then } = book.spots[last]
    start = book.text_before_spot(combination, last)
    variant = (if combination.picks_second(last) { variants[1] } else { variants[0] }).bytes
    unicode_spaces.plain_of_joined(start, variant)
    unicode_spaces.plain_of_joined(start + variant, then.bytes)
  }
}
