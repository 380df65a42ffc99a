// Lemmas about how texts read once they're joined, and where collapsing moves their bytes.
part of collapsing

pub proof fn stay_apart_after(start: [u8], a: [u8], b: [u8]) {
  require read_apart(a, b), not is_continuation_byte(a, 0), not is_continuation_byte(b, 0)
  claim read_apart(start + a, start + b)

  unicode_spaces.plain_of_joined(start, a)
  unicode_spaces.plain_of_joined(start, b)  // So each part can be made plain by itself.
  diverge_after(plain(start), plain(a), plain(b))
}

proof fn diverge_after(start: [u8], a: [u8], b: [u8]) {
  require diverge(reading(a), reading(b))
  claim diverge(reading(start + a), reading(start + b))

  reading_of_joined(start, a)
  reading_of_joined(start, b)  // So each reads as `start` does, followed by its own part.
  reading_ends(a)
  reading_ends(b)
}

pub proof fn stay_apart_before(a: [u8], b: [u8], a_rest: [u8], b_rest: [u8]) {
  require read_apart(a, b), not is_continuation_byte(a_rest, 0), not is_continuation_byte(b_rest, 0)
  claim read_apart(a + a_rest, b + b_rest)

  unicode_spaces.plain_of_joined(a, a_rest)
  unicode_spaces.plain_of_joined(b, b_rest)  // So each part can be made plain by itself.

  // What follows only adds to the end of each reading.
  reading_of_joined(plain(a), plain(a_rest))
  reading_of_joined(plain(b), plain(b_rest))
}

// The space that's kept where two texts meet, and that neither's own reading has.
spec fn gap(left: [u8], right: [u8]) -> [u8] {
  ends_in_word = left.last() is some(last) and not last.is_space()
  if ends_in_word and right.first() is some(first) and first.is_space() { [' '] } else { [] }
}

proof fn reading_of_joined(left: [u8], right: [u8]) {
  claim reading(left + right) == reading(left) + gap(left, right) + reading(right)

  reading_ends(left)
  if right.size > 0 {
    shorter = right[..right.size - 1]
    reading_of_joined(left, shorter)
  }
}

// A reading never starts with a space, and ends with a word just if its text does.
pub proof fn reading_ends(text: [u8]) {
  spec collapsed = reading(text)
  claim collapsed.size == 0 or collapsed[0] != ' '
  claim (collapsed.size > 0 and collapsed[collapsed.size - 1] != ' ')
    == (text.size > 0 and not text[text.size - 1].is_space())
  claim if collapsed.size == 0 and text.size > 0 { text[0].is_space() }

  if text.size > 0 { reading_ends(text[..text.size - 1]) }
}

proof fn reading_of_start(text: [u8], end: Int) {
  require 0 <= end <= text.size
  claim reading(text[..end]).is_prefix_of(reading(text))
}

proof fn words_are_kept(text: [u8]) {
  claim reading(text).count(byte => byte != ' ') == text.count(byte => not byte.is_space())

  if text.size > 0 { words_are_kept(text[..text.size - 1]) }
}

proof fn found_by_counting(text: [u8], position: Int, at: Int) {
  spec collapsed = reading(text)

  require 0 <= position < text.size, not text[position].is_space(), 0 <= at <= collapsed.size
  require text[..position].count(byte => not byte.is_space())
    == collapsed[..at].count(byte => byte != ' ')

  claim if at < collapsed.size and collapsed[at] != ' ' { moves_to(text, position, at) }

  moved = reading(text[..position]).size
  words_are_kept(text[..position])
  reading_of_start(text, position + 1)
  prove collapsed[..moved] == reading(text[..position]) and collapsed[moved] != ' '
}

// Where the byte `reading(text)[at]` came from.
pub spec fn origin(text: [u8], at: Int) -> Int {
  claim if 0 <= at < reading(text).size and reading(text)[at] != ' ' { moves_to(text, result, at) }

  if text.size == 0 { return 0 }
  shorter = text[..text.size - 1]
  if at < reading(shorter).size { origin(shorter, at) } else { shorter.size }
}

// Collapsing keeps the bytes in order.
pub proof fn order_is_kept(text: [u8], first: Int, second: Int) {
  require 0 <= first < second <= text.size, not text[first].is_space()
  claim reading(text[..first]).size < reading(text[..second]).size
}

// A piece that begins with a word collapses to the same bytes alone as it does within its text.
pub proof fn piece_in_place(text: [u8], start: Int, end: Int) {
  require 0 <= start < end <= text.size, not text[start].is_space()

  spec at = reading(text[..start]).size
  claim appears_at(reading(text), reading(text[start..end]), at)
  claim reading(text[..end]).size == at + reading(text[start..end]).size
}

pub proof fn match_in_original(text: [u8], wanted: [u8], at: Int, start: Int, last: Int) {
  require wanted.size > 0, appears_at(reading(text), wanted, at)
  require moves_to(text, start, at), moves_to(text, last, at + wanted.size - 1)
  claim reads_as(text, start, last + 1, wanted)

  piece_in_place(text, start, last + 1)
}
