// Lemmas that whole characters are made plain in the same way, whatever is around them.
part of spaces

pub proof fn plain_of_joined(left: [u8], right: [u8]) {
  require not is_continuation_byte(right, 0)
  claim plain(left + right) == plain(left) + plain(right)
}

pub proof fn plain_of_piece(text: [u8], from: Int, to: Int) {
  require 0 <= from <= to <= text.size, is_utf8(text[from..to])
  claim plain(text)[from..to] == plain(text[from..to])
}

// Making a text plain can only give `trim` more to remove.
pub proof fn trimmed_is_within(excerpt: Str) {
  claim plain(excerpt.trim().bytes).contains(plain(excerpt.bytes).trim())

  text = excerpt.bytes
  from = spaces_from(text, 0)
  to = spaces_back(text, from, text.size)
  plain_from = spaces_from(plain(text), 0)
  plain_to = spaces_back(plain(text), plain_from, text.size)
  prove excerpt.trim().bytes == text[from..to]
  prove plain(text).trim() == plain(text)[plain_from..plain_to]
  plain_of_piece(text, from, to)
  if plain_from < plain_to {
    leading_are_spaces(text, 0, plain_from)
    trailing_are_spaces(text, from, text.size, plain_to - 1)
    prove from <= plain_from and plain_to <= to
    prove appears_at(plain(text[from..to]), plain(text).trim(), plain_from - from)
  }
}

proof fn leading_are_spaces(text: [u8], start: Int, at: Int) {
  require 0 <= start <= at < text.size
  decreases at - start
  claim if at < spaces_from(text, start) { text[at].is_space() }

  if start < at { leading_are_spaces(text, start + 1, at) }
}

proof fn trailing_are_spaces(text: [u8], start: Int, end: Int, at: Int) {
  require 0 <= start <= end <= text.size, 0 <= at < end
  claim if at >= spaces_back(text, start, end) { text[at].is_space() }

  if start < end and at < end - 1 { trailing_are_spaces(text, start, end - 1, at) }
}

pub proof fn line_feeds_are_kept(text: [u8], end: Int) {
  require 0 <= end <= text.size
  claim plain(text)[..end].count_of('\n') == text[..end].count_of('\n')

  if end > 0 { line_feeds_are_kept(text, end - 1) }
}
