// Lemmas that carry what a search found in a collapsed copy back to the copy itself.
part of tracing

proof fn no_earlier_place(text: [u8], words: [u8], at: Int, position: Int) {
  require collapsing.moves_to(text, position, at)
  require every earlier in 0..at { not appears_at(collapsing.reading(text), words, earlier) }
  claim every start in 0..position {
    every end in 0..=text.size { not collapsing.reads_as(text, start, end, words) }
  }

  prove every start in 0..position {
    every end in 0..=text.size { not collapsing.reads_as(text, start, end, words) }
  } by {
    if collapsing.reads_as(text, start, end, words) {
      collapsing.piece_in_place(text, start, end)
      collapsing.order_is_kept(text, start, position)
    }
  }
}

proof fn later_places(text: [u8], words: [u8], at: Int, position: Int) {
  require is_trimmed(words),
    collapsing.moves_to(text, position, at),
    at < collapsing.reading(text).size

  spec collapsed = collapsing.reading(text)
  spec rest = collapsed[at + 1..]
  claim rest.contains(words) == appears_after(text, words, position)

  if rest.find_bytes(words) is some(offset) {
    later = at + 1 + offset
    first = collapsing.origin(text, later)
    last = collapsing.origin(text, later + words.size - 1)
    collapsing.match_in_original(text, words, later, first, last)
    if first < position { collapsing.order_is_kept(text, first, position) }
  } else {
    prove every start in position + 1..text.size {
      every end in 0..=text.size { not collapsing.reads_as(text, start, end, words) }
    } by {
      if collapsing.reads_as(text, start, end, words) {
        collapsing.piece_in_place(text, start, end)
        collapsing.order_is_kept(text, position, start)
      }
    }
  }
}

proof fn excerpt_is_trimmed(excerpt: Excerpt) {
  claim collapsing.words(excerpt).size == 0 or is_trimmed(collapsing.words(excerpt))

  trimmed = plain(excerpt.bytes).trim()
  collapsing.reading_ends(trimmed)
}
