// Shows that there's room for a new pattern until all of them are taken.
part of combinations

proof fn a_pattern_is_free(taken: [u8]) {
  claim every pattern in patterns { is_even(pattern) }
  claim if taken.size < max_copies and taken.all(other => is_even(other)) {
    any pattern in patterns {
      every other in taken { distance(pattern, other) >= min_distance }
    }
  }

  if patterns.first_where(pattern => not taken.has(pattern)) is some(free) {
    prove every other in taken {
      if is_even(other) { distance(free, other) >= min_distance }
    } by {
      even_patterns_are_far_apart(free, other)
    }
  } else {
    prove patterns.size == max_copies
    prove patterns.all_distinct(pattern => pattern)
    pigeonhole(patterns, pattern => pattern, taken)
  }
}

proof fn even_patterns_are_far_apart(a: u8, b: u8) {
  claim if is_even(a) and is_even(b) and a != b { distance(a, b) >= min_distance }
}

proof fn near_flips_are_all(flip: u8) {
  claim near_flips.has(flip) == (flip.count_ones() < min_distance)
}
