// Lemmas that whole characters are made plain in the same way, whatever is around them.
part of unicode_spaces

pub proof fn plain_of_joined(left: [u8], right: [u8]) {
  require not is_continuation_byte(right, 0)
  claim plain(left + right) == plain(left) + plain(right)
}

pub proof fn plain_of_piece(text: [u8], from: Int, to: Int) {
  require 0 <= from <= to <= text.size, is_utf8(text[from..to])
  claim plain(text)[from..to] == plain(text[from..to])
}

// Making a text plain can only give `trim` more to remove.
pub proof fn trimmed_is_within(excerpt: Str) {
  claim plain(excerpt.trim().bytes).contains(plain(excerpt.bytes).trim())

  text = excerpt.bytes
  from = spaces_from(text, 0)
  to = spaces_back(text, from, text.size)
  plain_from = spaces_from(plain(text), 0)
  plain_to = spaces_back(plain(text), plain_from, text.size)
  plain_of_piece(text, from, to)
  if plain_from < plain_to {
    prove appears_at(plain(text[from..to]), plain(text).trim(), plain_from - from)
  }
}

pub proof fn line_feeds_are_kept(text: [u8], end: Int) {
  require 0 <= end <= text.size
  claim plain(text)[..end].count_of('\n') == text[..end].count_of('\n')

  if end > 0 { line_feeds_are_kept(text, end - 1) }
}
