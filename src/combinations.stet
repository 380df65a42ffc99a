// Chooses which variant a copy has at each spot.
//
// Spots are taken in groups of eight, and a copy's choices in one group are the bits of a byte, its
// pattern. A new copy draws each pattern at random from those that are far from every earlier
// copy's. So copies differ in every part of the book, and one copy doesn't give another away.
part proofs/combinations

pub const group_size = 8

// Only the bytes with an even number of ones are used. Any two differ in at least two bits, so no
// draw rules out more than the one pattern, and there's always room for 128 copies.
const patterns: List<u8> = List.filled_by(256, n => u8(n)).filter(n => n.count_ones() % 2 == 0)

pub const max_copies = 128

// In each group, two copies always differ at `min_distance` spots, and at `preferred_distance`
// while there's room.
const min_distance = 2
const preferred_distance = 4

// No more bytes than this can all be `preferred_distance` apart.
const max_preferred = 16

// The last pattern's high bits are unused if the spots don't fill its group.
pub data Combination { patterns: List<u8> }

pub type Choice = Int where 0 <= it <= 1

pub spec fn Combination.picks_second(self, spot: Int) -> Bool {
  spot >= 0 and @patterns.get(spot / 8) is some(pattern) and ((pattern >> (spot % 8)) & 1) == 1
}

pub fn Combination.choice(self, spot: Size) -> Choice {
  claim (result == 1) == @picks_second(spot)

  Int((@patterns[spot / group_size] >> (spot % group_size)) & 1)
}

// Whether it has a pattern for each group of that many spots, and no more.
pub fn Combination.is_for(self, spot_count: Size) -> Bool {
  @patterns.size == spot_count.ceil_div(group_size)
}

pub spec fn Combination.has_even_patterns(self) -> Bool {
  opaque
  every pattern in @patterns { is_even(pattern) }
}

spec fn is_even(pattern: u8) -> Bool { pattern.count_ones() % 2 == 0 }

pub fn Combination.opposite(self) -> Combination {
  claim result.patterns.size == @patterns.size
  claim every spot in 0..8 * @patterns.size { result.picks_second(spot) != @picks_second(spot) }

  Combination { patterns: @patterns.map(pattern => ~pattern) }
}

pub fn Combination.is_far_from(self, other: Combination) -> Bool {
  @patterns.size == other.patterns.size and every group, pattern in @patterns {
    distance(pattern, other.patterns[group]) >= min_distance
  }
}

// What being far apart means to a reader: two of the eight spots in each group read differently.
pub proof fn far_copies_differ_in_each_group(a: Combination, b: Combination, group: Size) {
  require a.is_far_from(b), group < a.patterns.size
  claim [0, 1, 2, 3, 4, 5, 6, 7].count(i => a.choice(8 * group + i) != b.choice(8 * group + i)) >= 2
}

// Returns a combination that's far from all those already issued, or none if there's no room.
pub fn draw(spot_count: Size, issued: [Combination]) -> Combination? {
  require every other in issued { other.is_for(spot_count) }
  claim if result is some(new) {
    new.is_for(spot_count) and every other in issued { new.is_far_from(other) }
  }

  claim if result is some(new) { new.has_even_patterns() }
  claim if issued.size < max_copies and issued.all(other => other.has_even_patterns()) {
    result is not none
  }

  var drawn = List<u8>()
  for group in 0..spot_count.ceil_div(group_size) {
    invariant every other in issued {
      every at, pattern in drawn { distance(pattern, other.patterns[at]) >= min_distance }
    }

    drawn.push(try draw_pattern(issued.map(other => other.patterns[group])))
  }

  Combination { patterns: drawn }
}

fn draw_pattern(taken: [u8]) -> u8? {
  claim if result is some(new) {
    every other in taken { distance(new, other) >= min_distance }
  }

  claim if result is some(new) { is_even(new) }
  claim if taken.size < max_copies and taken.all(other => is_even(other)) { result is not none }

  proof a_pattern_is_free(taken)
  free = free_patterns(taken)
  if free.is_empty() { return none }
  free[Random.below(free.size)]
}

// Every prize's writes wait while this runs for each group of a book, so test/largest_book.stet
// times it.
fn free_patterns(taken: [u8]) -> List<u8> {
  if taken.size < max_preferred {
    preferred =
      patterns.filter(pattern => taken.all(other => distance(pattern, other) >= preferred_distance))
    if not preferred.is_empty() { return preferred }
  }

  allowed_patterns(taken)
}

// What two bytes can differ by if they're less than `min_distance` apart.
const near_flips: [u8; 9] = [0, 1, 2, 4, 8, 16, 32, 64, 128]

fn allowed_patterns(taken: [u8]) -> List<u8> {
  claim every pattern: u8 {
    result.has(pattern) == (patterns.has(pattern) and is_allowed(pattern, taken))
  }

  var is_near = [false; 256]
  for done, other in taken {
    // It has crossed out just the bytes that are too near a pattern so far.
    invariant every pattern: u8 { is_near[pattern] != is_allowed(pattern, taken[..done]) }

    for count, flip in near_flips {
      invariant every pattern: u8 {
        is_near[pattern]
          == (not is_allowed(pattern, taken[..done]) or near_flips[..count].has(pattern ^ other))
      }

      is_near[other ^ flip] = true
    }

    prove every pattern: u8 {
      near_flips.has(pattern ^ other) == (distance(pattern, other) < min_distance)
    } by {
      near_flips_are_all(pattern ^ other)
    }
  }

  patterns.filter(pattern => not is_near[pattern])
}

spec fn is_allowed(pattern: u8, taken: [u8]) -> Bool {
  every other in taken { distance(pattern, other) >= min_distance }
}

fn distance(a: u8, b: u8) -> Int { (a ^ b).count_ones() }
