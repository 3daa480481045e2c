import ./helpers { centimeters, fitted_with, fixture, item, job_of, marked, put, with_door }

// Returns the rule that a load breaks, in a 3 m cube that carries a tonne.
fn broken_rule(load: [Placement], door: (Int, Int) = (300, 300)) -> BrokenRule? {
  job = with_door(job_of((300, 300, 300), load.map(piece => piece.item)), door.0, door.1)
  _ = Plan.checked(job, load, []) catch rule { return rule }
  none
}

test "the weight limit can be reached, but not passed" {
  safe = put(item("safe", weight: 990), 0, 0, 0)
  expect broken_rule([safe, put(item("box", weight: 10), 100, 0, 0)]) is none
  expect broken_rule([safe, put(item("box", weight: 11), 100, 0, 0)]) == :overweight
}

test "a piece may touch the walls, but not pass them" {
  expect broken_rule([put(item("box"), 200, 200, 0)]) is none
  expect broken_rule([put(item("box"), 201, 200, 0)]) == :outside_truck
  expect broken_rule([put(item("box"), 200, 201, 0)]) == :outside_truck
  expect broken_rule([put(item("pole", (10, 10, 301)), 0, 0, 0)]) == :outside_truck
}

test "a piece keeps its size, and is only tipped as allowed" {
  sofa = item("sofa", (200, 90, 80), orientations: [:upright, :on_end])
  on_end = Block.at(0, 0, 0, centimeters(90, 80, 200))
  on_side = Block.at(0, 0, 0, centimeters(200, 80, 90))
  expect broken_rule([Placement { item: sofa, orientation: :on_end, block: on_end }]) is none
  expect broken_rule([Placement { item: sofa, orientation: :upright, block: on_end }])
    == :wrong_orientation
  expect broken_rule([Placement { item: sofa, orientation: :on_side, block: on_side }])
    == :wrong_orientation
}

test "a later stop's piece may be behind, below or beside, but not in front or on top" {
  first = item("first", stop: 0)
  last = item("last", stop: 1)
  expect broken_rule([put(last, 0, 0, 0), put(first, 100, 0, 0)]) is none
  expect broken_rule([put(last, 0, 0, 0), put(first, 0, 0, 100)]) is none
  expect broken_rule([put(last, 200, 100, 0), put(first, 0, 0, 0)]) is none
  expect broken_rule([put(last, 200, 99, 0), put(first, 0, 0, 0)]) == :blocked
  expect broken_rule([put(last, 0, 0, 100), put(first, 0, 0, 0)]) == :blocked
  expect broken_rule([put(first, 0, 0, 0), put(last, 100, 0, 0)]) == :out_of_order
}

test "a marked piece is loaded after its own stop's others, and before an earlier stop's" {
  rug = put(marked(item("rug", stop: 1)), 0, 0, 0)
  (desk, first) = (put(item("desk", stop: 1), 0, 100, 0), put(item("first"), 0, 200, 0))
  expect broken_rule([desk, rug, first]) is none
  expect broken_rule([rug, desk, first]) == :out_of_order
  expect broken_rule([desk, first, rug]) == :out_of_order
  expect broken_rule([put(desk.item, 100, 0, 0), rug]) == :blocked
}

test "a strip may just touch a piece's lane, and has to be inside the truck" {
  // The bag is on a crate that's too long to reach across, at the left wall or 49 cm from it.
  left = each(0, 49)
  crate = put(item("crate", (201, 100, 100), stop: 1), 0, left, 0)
  expect broken_rule([crate, put(item("bag", (100, 50, 10)), 0, left + 50, 100)]) is none
  expect broken_rule([crate, put(item("bag", (100, 50, 10)), 0, left + 49, 100)]) == :out_of_reach
  expect broken_rule([crate, put(item("bag", (100, 50, 10)), 0, left, 100)]) == :out_of_reach
  expect broken_rule([crate, put(item("bag", (100, 50, 10)), 1, left, 100)]) is none
}

test "a piece's own stop's freight only counts against it if it alone is marked" {
  (crate, bag) = (item("crate", (300, 300, 100)), item("bag"))
  expect broken_rule([put(crate, 0, 0, 0), put(bag, 0, 0, 100)]) is none
  expect broken_rule([put(marked(crate), 0, 0, 0), put(marked(bag), 0, 0, 100)]) is none
  expect broken_rule([put(crate, 0, 0, 0), put(marked(bag), 0, 0, 100)]) == :out_of_reach
}

expect broken_rule([put(item("a"), 0, 0, 0), put(item("b"), 99, 99, 0)]) == :blocked
expect broken_rule([put(item("a", bears: 9), 0, 0, 0), put(item("b"), 0, 0, 100)]) == :crushed
expect broken_rule([put(item("a"), 0, 0, 0), put(item("b"), 60, 0, 100)]) == :unsteady

test "a piece has to go through the door, and not through what it rests on or what's beside it" {
  door = (280, 150)
  expect broken_rule([put(item("a", (100, 100, 151)), 0, 0, 0)], door) == :blocked
  expect broken_rule([put(item("a"), 100, 0, 0), put(item("b"), 100, 0, 100)], door) is none
  expect broken_rule([put(item("a"), 101, 0, 0), put(item("b"), 101, 0, 100)], door) == :blocked
  expect broken_rule([put(item("a"), 200, 0, 0), put(item("b"), 200, 100, 0)], door) is none
  expect broken_rule([put(item("a"), 200, 100, 0), put(item("b"), 200, 0, 0)], door) == :blocked
}

// The same, with a 1 m cube in the middle of the left wall that bears 20 kg.
fn broken_rule_by_locker(load: [Placement]) -> BrokenRule? {
  job = job_of((300, 300, 300), load.map(piece => piece.item))
  locker = fixture("locker", (100, 0), (100, 100, 100), bears: 20)
  _ = Plan.checked(fitted_with(job, [locker]), load, []) catch rule { return rule }
  none
}

test "a fixture holds pieces up as a piece would, and nothing goes inside it" {
  on_top = put(item("a"), 100, 0, 100)
  expect broken_rule_by_locker([on_top, put(item("b"), 100, 0, 200)]) is none
  expect broken_rule_by_locker([on_top, put(item("b", weight: 11), 100, 0, 200)]) == :crushed
  expect broken_rule_by_locker([put(item("a"), 126, 0, 100)]) == :unsteady
  expect broken_rule_by_locker([put(item("a"), 199, 99, 0)]) == :blocked
}

test "being raised over a fixture isn't a lift, unless that takes a piece over freight" {
  load = [
    put(item("bag", (50, 50, 10), stop: 1), 100, 0, 20),
    put(item("rug", (50, 50, 10)), 0, 0, 0),
  ]
  fixtures = [fixture("low", (100, 0), (50, 50, 20)), fixture("high", (50, 0), (50, 50, 30))]
  for first in 0..2 {
    job = fitted_with(job_of((150, 50, 100), load[first..].map(piece => piece.item)), fixtures)
    expect Plan.checked(job, load[first..], []).is_lift(load[1]) == (first == 0)
  }
}

test "each piece is either loaded or left out, once" {
  box = item("box", count: 2)
  job = job_of((300, 300, 300), [box])
  one = [put(box, 0, 0, 0)]
  two = one[..] + [put(box, 100, 0, 0)]
  left = LeftOut { item: box, count: 1, reason: :no_room }
  expect Plan.checked(job, two, []).is_complete()
  expect not Plan.checked(job, one, [left]).is_complete()
  expect Plan.checked(job, one, []) fails :miscounted
  expect Plan.checked(job, two, [left]) fails :miscounted
  expect Plan.checked(job, two, [LeftOut { ..left, item: item("stranger") }]) fails :miscounted
  expect Plan.checked(job, two + [put(item("stowaway"), 200, 0, 0)], []) fails :miscounted
}

test "a piece that slides out under an overhang isn't to be lifted over it" {
  load = [
    put(item("pillar", (100, 75, 100), stop: 1), 100, 0, 0),
    put(item("shelf", stop: 1), 100, 0, 100),
    put(item("board", (100, 25, 100)), 0, 75, 0),
  ]
  plan = Plan.checked(job_of((200, 100, 200), load.map(piece => piece.item)), load, [])
  expect not plan.is_lift(load[2])
}
