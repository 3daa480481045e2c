import ./helpers { item, put }

test "a limit can be reached, but not passed" {
  base = put(item("base", bears: 50), 0, 0, 0)
  expect is_bearable([base, put(item("top", weight: 50), 0, 0, 100)])
  expect not is_bearable([base, put(item("top", weight: 51), 0, 0, 100)])
}

test "the same weight presses harder on a smaller area" {
  base = put(item("base", bears: 50), 0, 0, 0)
  expect is_bearable([base, put(item("top", (50, 40, 10), weight: 10), 0, 0, 100)])
  expect not is_bearable([base, put(item("top", (50, 39, 10), weight: 10), 0, 0, 100)])

  // Only the part that touches counts.
  expect not is_bearable([base, put(item("overhanging", weight: 50), 1, 0, 100)])
}

test "the bottom of a stack bears all of it" {
  above = [put(item("a", weight: 20), 0, 0, 100), put(item("b", weight: 20), 0, 0, 200)]
  expect is_bearable([put(item("base", bears: 40), 0, 0, 0)] + above)
  expect not is_bearable([put(item("base", bears: 39), 0, 0, 0)] + above)
}

// The board rests three quarters on one pillar, and a quarter on the other.
fn bridge(near_limit: Int, far_limit: Int) -> List<Placement> {
  [
    put(item("near base", bears: near_limit), 0, 0, 0),
    put(item("far base", bears: far_limit), 100, 0, 0),
    put(item("near pillar", weight: 0), 0, 0, 100),
    put(item("far pillar", weight: 0), 100, 0, 100),
    put(item("board", weight: 80), 25, 0, 200),
  ]
}

test "supports share a weight by the area that each has under it" {
  expect is_bearable(bridge(60, 20))
  expect not is_bearable(bridge(59, 20))
  expect not is_bearable(bridge(60, 19))
}

test "a top that can bear nothing is fine while it's bare" {
  glass = put(item("glass", bears: 0), 0, 0, 0)
  expect is_bearable([glass, put(item("beside"), 100, 0, 0)])
  expect not is_bearable([glass, put(item("on top", weight: 1), 0, 0, 100)])
}

// A share is rounded up to a whole gram.
test share {
  9, 1, 3  => 3
  10, 1, 3 => 4
  0, 1, 3  => 0
}
