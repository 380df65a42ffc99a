fn draw_many(spot_count: Size, copies: Size) -> List<Combination> {
  var issued = List<Combination>()
  for _ in 0..copies { issued.push(draw(spot_count, issued) else panic("no room")) }
  issued
}

// The fewest of the spots in from..to at which any two of the combinations differ.
fn fewest_differences(issued: [Combination], from: Size, to: Size) -> Int {
  var fewest = to - from
  for i, a in issued {
    for b in issued[..i] {
      var differences = 0
      for spot in from..to {
        if a.choice(spot) != b.choice(spot) { differences += 1 }
      }

      fewest = min(fewest, differences)
    }
  }

  fewest
}

test "a combination's bits are its choices, lowest first" {
  combination = Combination { patterns: [0b1000_0010, 0b0000_0011] }
  expect List.filled_by(11, spot => Int(combination.choice(spot)))
    == [0, 1, 0, 0, 0, 0, 0, 1, 1, 1, 0]
}

test "there's room for exactly 128 copies, which differ at two spots of every group" {
  spot_count = each(8, 9, 15, 40)
  issued = draw_many(spot_count, 128)
  for group in 0..spot_count / 8 {
    expect fewest_differences(issued, group * 8, group * 8 + 8) == 2
  }

  expect draw(spot_count, issued) is none
}

test "five judges' copies differ at half of the spots or more" {
  expect fewest_differences(draw_many(800, 5), 0, 800) >= 400
}

test "a copy differs at half of a group's spots from each earlier one, whenever any could" {
  taken = draw_many(8, 20).map(combination => combination.patterns[0])
  for i, drawn in taken {
    roomy = patterns.filter(pattern => taken[..i].all(other => (pattern ^ other).count_ones() >= 4))
    expect roomy.is_empty() or roomy.has(drawn)
  }
}

test "the most judges' copies still differ at over a third of a long book's spots" {
  expect fewest_differences(draw_many(800, 128), 0, 800) > 800 / 3
}

test "the first copy doesn't settle what the second will be" {
  first = draw_many(800, 1)
  expect draw(800, first) != draw(800, first)
}

test "combinations are far apart only if all their groups are" {
  base = Combination { patterns: [0, 0] }
  expect base.is_far_from(Combination { patterns: [3, 255] })
  expect not base.is_far_from(Combination { patterns: [255, 1] })
  expect not base.is_far_from(Combination { patterns: [255] })
  expect not base.is_far_from(base)
}
