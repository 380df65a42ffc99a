// Lemmas about how texts read once they're joined.
part of spacing

pub proof fn stay_apart_after(start: [u8], a: [u8], b: [u8]) {
  require read_apart(a, b)
  claim read_apart(start + a, start + b)

  reading_of_joined(start, a)
  reading_of_joined(start, b)
  reading_ends(a)
  reading_ends(b)
  a_part = gap(start, a) + reading(a)
  b_part = gap(start, b) + reading(b)
  prove diverge(a_part, b_part) by {
    prefix_after([' '], reading(a), reading(b))
    prefix_after([' '], reading(b), reading(a))
  }

  prefix_after(reading(start), a_part, b_part)
  prefix_after(reading(start), b_part, a_part)
}

proof fn prefix_after(start: [u8], a: [u8], b: [u8]) {
  claim if (start + a).is_prefix_of(start + b) { a.is_prefix_of(b) }

  prove (start + a)[start.size..] == a
  prove if a.size <= b.size {
    (start + b)[..start.size + a.size][start.size..] == b[..a.size]
  }
}

pub proof fn stay_apart_before(a: [u8], b: [u8], a_rest: [u8], b_rest: [u8]) {
  require read_apart(a, b)
  claim read_apart(a + a_rest, b + b_rest)

  reading_of_joined(a, a_rest)
  reading_of_joined(b, b_rest)
}

// The space that's kept where two texts meet, and that neither's own reading has.
spec fn gap(left: [u8], right: [u8]) -> [u8] {
  ends_in_word = left.last() is some(last) and not last.is_space()
  if ends_in_word and right.first() is some(first) and first.is_space() { [' '] } else { [] }
}

proof fn reading_of_joined(left: [u8], right: [u8]) {
  claim reading(left + right) == reading(left) + gap(left, right) + reading(right)

  reading_ends(left)
  if right.size > 0 {
    shorter = right[..right.size - 1]
    reading_of_joined(left, shorter)
    reading_ends(shorter)
    prove (left + right)[..left.size + shorter.size] == left + shorter
  }
}

// A reading never starts with a space, and ends with a word just if its text does.
proof fn reading_ends(text: [u8]) {
  spec collapsed = reading(text)
  claim collapsed.size == 0 or collapsed[0] != ' '
  claim (collapsed.size > 0 and collapsed[collapsed.size - 1] != ' ')
    == (text.size > 0 and not text[text.size - 1].is_space())
  claim if collapsed.size == 0 and text.size > 0 { text[0].is_space() }

  if text.size > 0 { reading_ends(text[..text.size - 1]) }
}
