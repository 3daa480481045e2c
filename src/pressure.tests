import ./helpers { item, put }
import ./job { Item }

test "a limit can be reached, but not passed" {
  base = put(item("base", bears: 50), 0, 0, 0)
  expect is_bearable([base, put(item("top", weight: 50), 0, 0, 100)])
  expect not is_bearable([base, put(item("top", weight: 51), 0, 0, 100)])
}

test "the same weight presses harder on a smaller area" {
  base = put(item("base", bears: 50), 0, 0, 0)
  expect is_bearable([base, put(item("top", (50, 40, 10), weight: 10), 0, 0, 100)])
  expect not is_bearable([base, put(item("top", (50, 39, 10), weight: 10), 0, 0, 100)])

  // Only the part that touches counts.
  expect not is_bearable([base, put(item("overhanging", weight: 50), 1, 0, 100)])
}

test "the bottom of a stack bears all of it" {
  above = [put(item("a", weight: 20), 0, 0, 100), put(item("b", weight: 20), 0, 0, 200)]
  expect is_bearable([put(item("base", bears: 40), 0, 0, 0)] + above)
  expect not is_bearable([put(item("base", bears: 39), 0, 0, 0)] + above)
}

// The board rests three quarters on one pillar, and a quarter on the other.
fn bridge(near_limit: Int, far_limit: Int) -> List<Placement> {
  [
    put(item("near base", bears: near_limit), 0, 0, 0),
    put(item("far base", bears: far_limit), 100, 0, 0),
    put(item("near pillar", weight: 0), 0, 0, 100),
    put(item("far pillar", weight: 0), 100, 0, 100),
    put(item("board", weight: 80), 25, 0, 200),
  ]
}

test "supports share a weight by the area that each has under it" {
  expect is_bearable(bridge(60, 20))
  expect not is_bearable(bridge(59, 20))
  expect not is_bearable(bridge(60, 19))
}

// Three 1 m cubes, with a board across them.
fn bench(limits: (Int, Int, Int), board_weight: Int) -> List<Placement> {
  [
    put(item("near", bears: limits.0), 0, 0, 0),
    put(item("middle", bears: limits.1), 100, 0, 0),
    put(item("far", bears: limits.2), 200, 0, 0),
    put(item("board", (300, 100, 10), weight: board_weight), 0, 0, 100),
  ]
}

test "a weight goes straight down through a board" {
  safe = put(item("safe", weight: 120), 25, 0, 110)
  expect is_bearable(bench((92, 32, 2), 6) + [safe])
  expect not is_bearable(bench(each((91, 32, 2), (92, 31, 2), (92, 32, 1)), 6) + [safe])
}

test "a board on a second board spreads its load evenly, and thirds reach a limit exactly" {
  above = [
    put(item("second board", (300, 100, 10), weight: 2), 0, 0, 110),
    put(item("safe", weight: 120), 0, 0, 120),
  ]
  expect is_bearable(bench((42, 42, 42), 4) + above)
  expect not is_bearable(bench((42, 42, 41), 4) + above)
}

test "a limit can be reached by a share that isn't a whole number of grams" {
  legs = List.filled_by(3, at => put(item("leg", (1, 1, 1), bears: 1), at, 0, 0))
  rail = put(item("rail", (7, 1, 1), bears: 1), 3, 0, 0)
  strip = item("strip", (10, 1, 1))
  expect is_bearable(legs[..] + [rail, put(Item { ..copy strip, weight: 1 }, 0, 0, 1)])
  expect not is_bearable(legs[..] + [rail, put(Item { ..strip, weight: 2 }, 0, 0, 1)])
}

test "a top that can bear nothing is fine while it's bare" {
  glass = put(item("glass", bears: 0), 0, 0, 0)
  expect is_bearable([glass, put(item("beside"), 100, 0, 0)])
  expect not is_bearable([glass, put(item("on top", weight: 1), 0, 0, 100)])
}

// A share is rounded up to a whole speck.
test share {
  9, 1, 3  => 3
  10, 1, 3 => 4
  0, 1, 3  => 0
}
