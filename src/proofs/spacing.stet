// Lemmas about how texts read once they're joined, and where collapsing moves their bytes.
part of spacing

pub proof fn stay_apart_after(start: [u8], a: [u8], b: [u8]) {
  require read_apart(a, b)
  claim read_apart(start + a, start + b)

  reading_of_joined(start, a)
  reading_of_joined(start, b)
  reading_ends(a)
  reading_ends(b)
  a_part = gap(start, a) + reading(a)
  b_part = gap(start, b) + reading(b)
  prove diverge(a_part, b_part) by {
    prefix_after([' '], reading(a), reading(b))
    prefix_after([' '], reading(b), reading(a))
  }

  prefix_after(reading(start), a_part, b_part)
  prefix_after(reading(start), b_part, a_part)
}

proof fn prefix_after(start: [u8], a: [u8], b: [u8]) {
  claim if (start + a).is_prefix_of(start + b) { a.is_prefix_of(b) }

  prove (start + a)[start.size..] == a
  prove if a.size <= b.size {
    (start + b)[..start.size + a.size][start.size..] == b[..a.size]
  }
}

pub proof fn stay_apart_before(a: [u8], b: [u8], a_rest: [u8], b_rest: [u8]) {
  require read_apart(a, b)
  claim read_apart(a + a_rest, b + b_rest)

  reading_of_joined(a, a_rest)
  reading_of_joined(b, b_rest)
}

// The space that's kept where two texts meet, and that neither's own reading has.
spec fn gap(left: [u8], right: [u8]) -> [u8] {
  ends_in_word = left.last() is some(last) and not last.is_space()
  if ends_in_word and right.first() is some(first) and first.is_space() { [' '] } else { [] }
}

proof fn reading_of_joined(left: [u8], right: [u8]) {
  claim reading(left + right) == reading(left) + gap(left, right) + reading(right)

  reading_ends(left)
  if right.size > 0 {
    shorter = right[..right.size - 1]
    reading_of_joined(left, shorter)
    reading_ends(shorter)
    prove (left + right)[..left.size + shorter.size] == left + shorter
  }
}

// A reading never starts with a space, and ends with a word just if its text does.
pub proof fn reading_ends(text: [u8]) {
  spec collapsed = reading(text)
  claim collapsed.size == 0 or collapsed[0] != ' '
  claim (collapsed.size > 0 and collapsed[collapsed.size - 1] != ' ')
    == (text.size > 0 and not text[text.size - 1].is_space())
  claim if collapsed.size == 0 and text.size > 0 { text[0].is_space() }

  if text.size > 0 { reading_ends(text[..text.size - 1]) }
}

proof fn reading_of_start(text: [u8], end: Int) {
  require 0 <= end <= text.size
  claim reading(text[..end]).is_prefix_of(reading(text))

  reading_of_joined(text[..end], text[end..])
  prove text[..end] + text[end..] == text
}

proof fn words_are_kept(text: [u8]) {
  claim reading(text).count(byte => byte != ' ') == text.count(byte => not byte.is_space())

  if text.size > 0 { words_are_kept(text[..text.size - 1]) }
}

proof fn found_by_counting(text: [u8], position: Int, at: Int) {
  spec collapsed = reading(text)

  require 0 <= position < text.size, not text[position].is_space(), 0 <= at <= collapsed.size
  require text[..position].count(byte => not byte.is_space())
    == collapsed[..at].count(byte => byte != ' ')

  claim if at < collapsed.size and collapsed[at] != ' ' { moves_to(text, position, at) }

  moved = reading(text[..position]).size
  words_are_kept(text[..position])
  reading_of_start(text, position + 1)
  prove reading(text[..position + 1]) == reading(text[..position]) + [text[position]]
  prove collapsed[..moved] == reading(text[..position]) and collapsed[moved] != ' '
  if at < collapsed.size {
    count_grows(collapsed, at, moved)
    count_grows(collapsed, moved, at)
  }
}

proof fn count_grows(collapsed: [u8], from: Int, to: Int) {
  require 0 <= from < collapsed.size, 0 <= to < collapsed.size
  claim if from < to and collapsed[from] != ' ' {
    collapsed[..from].count(byte => byte != ' ') < collapsed[..to].count(byte => byte != ' ')
  }
}

// Where the byte `reading(text)[at]` came from.
pub spec fn origin(text: [u8], at: Int) -> Int {
  claim if 0 <= at < reading(text).size and reading(text)[at] != ' ' { moves_to(text, result, at) }

  if text.size == 0 { return 0 }
  shorter = text[..text.size - 1]
  if at < reading(shorter).size { origin(shorter, at) } else { shorter.size }
}

// Collapsing keeps the bytes in order.
pub proof fn order_is_kept(text: [u8], first: Int, second: Int) {
  require 0 <= first < second <= text.size, not text[first].is_space()
  claim reading(text[..first]).size < reading(text[..second]).size

  reading_of_start(text[..second], first + 1)
  prove text[..second][..first + 1] == text[..first + 1]
  prove reading(text[..first + 1]) == reading(text[..first]) + [text[first]]
}

// A piece that begins with a word collapses to the same bytes alone as it does within its text.
pub proof fn piece_in_place(text: [u8], start: Int, end: Int) {
  require 0 <= start < end <= text.size, not text[start].is_space()

  spec at = reading(text[..start]).size
  claim appears_at(reading(text), reading(text[start..end]), at)
  claim reading(text[..end]).size == at + reading(text[start..end]).size

  reading_of_joined(text[..start], text[start..end])
  prove text[..start] + text[start..end] == text[..end]
  reading_of_start(text, end)
}

pub proof fn match_in_original(text: [u8], wanted: [u8], at: Int, start: Int, last: Int) {
  require wanted.size > 0, appears_at(reading(text), wanted, at)
  require moves_to(text, start, at), moves_to(text, last, at + wanted.size - 1)
  claim reads_as(text, start, last + 1, wanted)

  if last < start { order_is_kept(text, last, start) }
  piece_in_place(text, start, last + 1)
  prove reading(text[..last + 1]) == reading(text[..last]) + [text[last]]
}
