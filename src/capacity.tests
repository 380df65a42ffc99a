import ./templates { Spot }

// How many books of this size fit in so many GiB.
fn count_in(limit: Int, byte_count: Size, spot_count: Size) -> Int {
  spots = List.filled(spot_count, Spot { variants: ["a", "b"], then: " " })
  (limit << 29) / share_of(Template { opening: "-".repeat(byte_count - 3 * spot_count), spots })
}

test "as many books fit as README says" {
  expect count_in(2, 600_000, 2_000) >= 600 and count_in(1, 600_000, 2_000) >= 300
  expect count_in(2, 4 << 20, 50_000) == 63 and count_in(1, 4 << 20, 50_000) == 31
}

test "150 novels fit in 2G, even in a wide script or with a spot at every fifth word" {
  expect count_in(2, 2_000_000, 10_000) >= 150 and count_in(2, 800_000, 20_000) >= 150
}

test "a change is refused only if it adds to the books and leaves them over their room" {
  check(100, 90, 100)
  check(100, 120, each(110, 120))
  expect check(100, each(90, 100), 101) fails error.Error { status: 507, .. }
  expect check(100, 120, 121) fails error.Error { status: 507, .. }
}
