// Text that's pasted or retyped seldom keeps its line breaks, so texts are compared without them.
// Collapsing only knows ASCII's spacing, so a text is first made plain by unicode_spaces.stet.
part proofs/collapsing

import ./unicode_spaces { plain }

// Turns each run of spaces, tabs and line breaks into one space, and drops any at the start.
pub fn collapse(text: [u8]) -> List<u8> {
  claim result == reading(text)

  // A trace spends most of its time here, and a branch would be mispredicted at most words. So each
  // byte is written, and then overwritten if it isn't kept.
  var out = List.filled(text.size, u8(0)), size = 0, is_after_word = false
  for at, byte in text {
    invariant out.size == text.size and 0 <= size <= at and out[..size] == reading(text[..at])
    invariant is_after_word == (size > 0 and out[size - 1] != ' ')

    is_word = not byte.is_space()
    out[size] = if is_word { byte } else { ' ' }
    size += Int(is_word) | Int(is_after_word)
    is_after_word = is_word
  }

  out.truncate(size)
  out
}

expect collapse("\n  a grey\r\n\tcafé  ") == "a grey café ".bytes
expect collapse(" \n").is_empty()

// What `collapse` returns, for claims.
pub spec fn reading(text: [u8]) -> [u8] {
  byte = text.last() else return []
  before = reading(text[..text.size - 1])
  if not byte.is_space() { return before + [byte] }
  if before.size == 0 or before[before.size - 1] == ' ' { before } else { before + [' '] }
}

// An excerpt's words, with one plain space between each two.
pub spec fn words(excerpt: Str) -> [u8] { reading(plain(excerpt.bytes).trim()) }

// If a text has an excerpt, it still has its words once it's been made plain and collapsed.
pub proof fn pieces_survive(text: [u8], excerpt: Str) {
  claim if text.contains(excerpt.trim().bytes) { reading(plain(text)).contains(words(excerpt)) }

  piece = excerpt.trim().bytes
  if text.find_bytes(piece) is some(from) {
    unicode_spaces.plain_of_piece(text, from, from + piece.size)
    unicode_spaces.trimmed_is_within(excerpt)
    collapsing_keeps_pieces(plain(text), plain(excerpt.bytes).trim())
  }
}

proof fn collapsing_keeps_pieces(text: [u8], piece: [u8]) {
  claim if text.contains(piece) { reading(text).contains(reading(piece)) }

  if text.find_bytes(piece) is some(from) {
    to = from + piece.size
    ends_with_piece(text, from, to)
  }
}

// The collapsed text up to `to` ends with the collapsed piece, by induction on the last byte.
proof fn ends_with_piece(text: [u8], from: Int, to: Int) {
  require 0 <= from <= to <= text.size

  spec whole = reading(text[..to])
  spec piece = reading(text[from..to])
  claim appears_at(whole, piece, whole.size - piece.size)

  if from < to { ends_with_piece(text, from, to - 1) }
}

// Two texts read differently at some byte that they both have, so nothing that follows can hide it.
pub spec fn read_apart(a: [u8], b: [u8]) -> Bool { diverge(reading(plain(a)), reading(plain(b))) }

spec fn diverge(a: [u8], b: [u8]) -> Bool { not a.is_prefix_of(b) and not b.is_prefix_of(a) }

// The bytes from `start` up to `end` begin with a word, and collapse to `wanted`.
pub spec fn reads_as(text: [u8], start: Int, end: Int, wanted: [u8]) -> Bool {
  0 <= start < end <= text.size
    and not text[start].is_space()
    and reading(text[start..end]) == wanted
}

// The byte `text[position]` isn't a space, and collapsing moves it to `at`.
pub spec fn moves_to(text: [u8], position: Int, at: Int) -> Bool {
  0 <= position < text.size
    and not text[position].is_space()
    and reading(text[..position]).size == at
}

// Returns where the byte `collapsed[at]`, which isn't a space, is in the text that was collapsed.
pub fn original_position(text: [u8], collapsed: [u8], at: Size) -> Size {
  proved require collapsed == reading(text)
  claim if at < collapsed.size and collapsed[at] != ' ' { moves_to(text, result, at) }

  var to_skip = collapsed[..at].count(byte => byte != ' ')
  for position, byte in text {
    to_skip -= Int(not byte.is_space())  // A branch here would be mispredicted at most words.
    if to_skip < 0 {
      proof found_by_counting(text, position, at)
      return position
    }
  }

  panic("collapsing only changes spaces")
}

expect original_position("\n a \r\n bc", "a bc", 3) == 8
