// A book's text as its publisher approved it, from which each copy is assembled.
part proofs/templates

import ./collapsing
import ./combinations { Choice, Combination }
import ./pasting
import ./unicode_spaces

// A place where either variant may stand. `then` is the fixed text up to the next spot, or the end.
pub data Spot { variants: [Text; 2], then: Text }

pub data Template { opening: Text, spots: List<Spot> }

// A copy is the fixed text, with one approved variant at each spot.
pub spec fn Template.copy_text(self, combination: Combination) -> [u8] {
  @text_before_spot(combination, @spots.size)
}

spec fn Template.text_before_spot(self, combination: Combination, index: Int) -> [u8] {
  previous = @spots.get(index - 1) else return @opening.bytes
  variant = if combination.picks_second(index - 1) {
    previous.variants[1]
  } else {
    previous.variants[0]
  }

  @text_before_spot(combination, index - 1) + variant.bytes + previous.then.bytes
}

pub fn Template.assemble(self, combination: Combination) -> List<u8> {
  require combination.patterns.size * combinations.group_size >= @spots.size
  claim result == @copy_text(combination)

  var text = copy @opening.bytes
  for index, spot in @spots {
    text.extend(spot.variants[combination.choice(index)])
    text.extend(spot.then)
  }

  text
}

pub fn Template.with_plain_spaces(self) -> Template {
  claim every combination: Combination {
    result.copy_text(combination) == unicode_spaces.plain(@copy_text(combination))
  }

  plain_book = Template {
    opening: unicode_spaces.make_plain(@opening),
    spots: @spots.map(spot => Spot {
      variants: [
        unicode_spaces.make_plain(spot.variants[0]),
        unicode_spaces.make_plain(spot.variants[1]),
      ],
      then: unicode_spaces.make_plain(spot.then),
    }),
  }

  prove every combination: Combination {
    plain_book.copy_text(combination) == unicode_spaces.plain(@copy_text(combination))
  } by {
    plain_by_pieces(self, plain_book, combination, @spots.size)
  }

  plain_book
}

// How many spots are wholly within a copy's bytes from `start` up to `end`.
pub spec fn Template.spots_within(self, combination: Combination, start: Int, end: Int) -> Int {
  range_list(0, @spots.size).count(index => @is_within(combination, index, start, end))
}

// An empty variant only shows if the range has the text on both sides of it.
spec fn Template.is_within(
  self,
  combination: Combination,
  index: Int,
  start: Int,
  end: Int,
) -> Bool {
  spot = @spots.get(index) else return false
  from = @text_before_spot(combination, index).size
  to = @text_before_spot(combination, index + 1).size - spot.then.size
  if from == to { start < from < end } else { start <= from and to <= end }
}

pub fn Template.count_spots_within(self, combination: Combination, start: Size, end: Size) -> Int {
  claim result == @spots_within(combination, start, end)

  var count = 0, at = @opening.size
  for index, spot in @spots {
    invariant at == @text_before_spot(combination, index).size
    invariant count == range_list(0, index).count(i => @is_within(combination, i, start, end))

    size = spot.variants[combination.choice(index)].size
    is_within = if size == 0 { start < at < end } else { start <= at and at + size <= end }
    if is_within { count += 1 }
    at += size + spot.then.size
  }

  count
}

// Counts both variants of each spot.
pub fn Template.byte_count(self) -> Int {
  @opening.size + @spots.sum(spot => spot.variants[0].size + spot.variants[1].size + spot.then.size)
}

pub fn Template.has_variants_of(self, other: Template) -> Bool {
  @spots.size == other.spots.size
    and every index, spot in @spots { spot.variants == other.spots[index].variants }
}

// Finds a spot where a reader couldn't tell which variant was chosen by the time that the next spot
// begins, in a copy or in a pasted one. With such a spot, different combinations could read the
// same.
pub fn Template.find_unclear_spot(self) -> Size? {
  claim (result is none)
    == (@is_clear() and every index in 0..@spots.size { @survives_pasting(index) })

  claim if result is some(index) {
    index < @spots.size and not (@is_clear_at(index) and @survives_pasting(index))
  }

  for index in 0..@spots.size {
    if not can_tell_apart(@in_context(index, 0), @in_context(index, 1)) { return index }
    if not @survives_pasting(index) { return index }
  }

  none
}

fn Template.survives_pasting(self, index: Size) -> Bool {
  can_tell_apart(pasting.tidy(@in_context(index, 0)), pasting.tidy(@in_context(index, 1)))
}

// One of a spot's variants, with the fixed text on each side.
fn Template.in_context(self, index: Size, choice: Choice) -> Text {
  "{@fixed_text_up_to(index)}{@spots[index].variants[choice]}{@spots[index].then}"
}

// The text between a spot and the one before it, or the book's start.
pub fn Template.fixed_text_up_to(self, index: Size) -> Str {
  if index == 0 { @opening[..] } else { @spots[index - 1].then[..] }
}

fn can_tell_apart(a: Str, b: Str) -> Bool {
  first = collapsing.collapse(unicode_spaces.make_plain(a))
  second = collapsing.collapse(unicode_spaces.make_plain(b))
  not first.starts_with(second) and not second.starts_with(first)
}

pub spec fn Template.is_clear(self) -> Bool {
  opaque
  every index in 0..@spots.size { @is_clear_at(index) }
}

spec fn Template.is_clear_at(self, index: Int) -> Bool {
  Spot { variants, then } = @spots.get(index) else return false
  before = @fixed_text_before(index)
  collapsing.read_apart(
    before + variants[0].bytes + then.bytes,
    before + variants[1].bytes + then.bytes,
  )
}

pub spec fn Template.fixed_text_before(self, index: Int) -> [u8] {
  if @spots.get(index - 1) is some(previous) { previous.then.bytes } else { @opening.bytes }
}

// Without an unclear spot, copies that differ at any spot read differently, however they're spaced.
pub proof fn different_choices_read_apart(
  book: Template,
  a: Combination,
  b: Combination,
  spot: Int,
) {
  require book.is_clear(), 0 <= spot < book.spots.size, a.picks_second(spot) != b.picks_second(spot)
  claim collapsing.read_apart(book.copy_text(a), book.copy_text(b))

  same_or_apart(book, a, b, book.spots.size)
}

pub proof fn far_copies_read_apart(book: Template, a: Combination, b: Combination) {
  require book.is_clear(), book.spots.size >= 8, a.is_for(book.spots.size), a.is_far_from(b)
  claim collapsing.read_apart(book.copy_text(a), book.copy_text(b))

  prove any spot in 0..8 { a.picks_second(spot) != b.picks_second(spot) }

  same_or_apart(book, a, b, book.spots.size)
}
