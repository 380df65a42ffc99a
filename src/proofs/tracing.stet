// Lemmas that carry what a search found in a collapsed copy back to the copy itself.
part of tracing

proof fn no_earlier_place(text: [u8], words: [u8], at: Int, position: Int) {
  require spacing.moves_to(text, position, at)
  require every earlier in 0..at { not appears_at(spacing.reading(text), words, earlier) }
  claim every start in 0..position {
    every end in 0..=text.size { not spacing.reads_as(text, start, end, words) }
  }

  prove every start in 0..position {
    every end in 0..=text.size { not spacing.reads_as(text, start, end, words) }
  } by {
    if spacing.reads_as(text, start, end, words) {
      spacing.piece_in_place(text, start, end)
      spacing.order_is_kept(text, start, position)
    }
  }
}

proof fn later_places(text: [u8], words: [u8], at: Int, position: Int) {
  require is_trimmed(words), spacing.moves_to(text, position, at), at < spacing.reading(text).size

  spec collapsed = spacing.reading(text)
  spec rest = collapsed[at + 1..]
  claim rest.contains(words) == appears_after(text, words, position)

  if rest.find_bytes(words) is some(offset) {
    later = at + 1 + offset
    first = spacing.origin(text, later)
    last = spacing.origin(text, later + words.size - 1)
    spacing.match_in_original(text, words, later, first, last)
    if first < position { spacing.order_is_kept(text, first, position) }
  } else {
    prove every start in position + 1..text.size {
      every end in 0..=text.size { not spacing.reads_as(text, start, end, words) }
    } by {
      if spacing.reads_as(text, start, end, words) {
        spacing.piece_in_place(text, start, end)
        spacing.order_is_kept(text, position, start)
      }
    }
  }
}

proof fn excerpt_is_trimmed(excerpt: Excerpt) {
  claim spacing.words(excerpt).size == 0 or is_trimmed(spacing.words(excerpt))

  trimmed = plain(excerpt.bytes).trim()
  spacing.reading_ends(trimmed)
}
