import ./helpers { fitted_with, fixture, item, job_of, marked, with_door }
import ./horizon { working_pieces }

// Packs the items in the order given.
fn pack(job: Job) -> Plan {
  proved require all_differ(job.items)

  cargo = Cargo.new(job)
  var work = 0
  Packing.new(cargo, Lifts.avoided).finish(cargo, edit work)
}

fn reasons(job: Job) -> List<Text> {
  proved require all_differ(job.items)

  pack(job).left_out.map(left => "{left.count} {left.item.name}: {left.reason}")
}

test "a wall is finished before the next is begun" {
  plan = pack(job_of((300, 200, 200), [item("box", count: 5)]))
  corners = plan.load.map(piece => (piece.block.x.start, piece.block.y.start, piece.block.z.start))
  expect corners == [(0, 0, 0), (0, 1000, 0), (0, 0, 1000), (0, 1000, 1000), (1000, 0, 0)]
}

test "an item is turned or tipped to make it fit, if that's allowed" {
  expect reasons(job_of((100, 200, 100), [item("sofa", (200, 90, 80))])).is_empty()

  shelf = item("shelf", (80, 30, 190))
  expect reasons(job_of((200, 100, 100), [shelf])) == ["1 shelf: too_large_unless_tipped"]
  plan = pack(job_of((200, 100, 100), [Item { ..shelf, orientations: [:upright, :on_end] }]))
  expect plan.load[0].orientation == :on_end
}

test "each piece that's left out has the reason that stopped it" {
  shaft = (100, 100, 250)
  expect reasons(job_of(shaft, [item("pole", (251, 5, 5))])) == ["1 pole: too_large"]
  expect reasons(job_of(shaft, [item("safe", weight: 1001)])) == ["1 safe: too_heavy"]
  expect reasons(job_of(shaft, [item("safe", weight: 501, count: 2)]))
    == ["1 safe: over_weight_limit"]
  expect reasons(job_of(shaft, [item("box", count: 5)])) == ["3 box: no_room"]
  expect reasons(job_of(shaft, [item("stool", (40, 40, 40)), item("box")])) == ["1 box: unsteady"]
  expect reasons(job_of(shaft, [item("glass", bears: 9), item("box")])) == ["1 box: would_crush"]
  expect reasons(job_of(shaft, [item("first"), item("last", stop: 1)])) == ["1 last: blocked"]
}

test "a piece that would spoil the order is blocked, but its marked twin isn't" {
  job = job_of((100, 100, 200), [marked(item("rug")), item("box"), marked(item("twin"))])
  expect reasons(Job { ..copy job, items: job.items[..2] }) == ["1 box: blocked"]
  expect pack(job).load.map(piece => piece.item.name).join(", ") == "rug, twin"
}

test "the door is only blamed for a piece that would otherwise suit the truck" {
  job = job_of((100, 100, 200), [
    item("wardrobe", (60, 60, 181)),
    item("safe", (60, 60, 181), weight: 1001),
    item("sofa", (190, 80, 80)),
    item("pole", (201, 95, 95)),
  ])
  expect reasons(with_door(job, 90, 180)) == [
    "1 wardrobe: too_large_for_door",
    "1 safe: too_heavy",
    "1 sofa: too_large_unless_tipped",
    "1 pole: too_large",
  ]
}

test "a piece that only has room in a pose that's too tall for the door is blocked" {
  rug = item("rug", (190, 50, 50), orientations: [:upright, :on_end])
  job = job_of((200, 50, 200), [item("crate", (150, 50, 160)), rug])
  expect reasons(with_door(job, 50, 180)) == ["1 rug: blocked"]
}

test "a piece goes in line with the door, if from a corner it would move sideways into a fixture" {
  job = with_door(job_of((200, 150, 100), [item("box", (50, 50, 50))]), 50, 100)
  plan = pack(fitted_with(job, [fixture("step", (150, 50), (50, 50, 10), bears: 0)]))
  expect plan.load.map(piece => (piece.block.x.start, piece.block.y.start)) == [(0, 500)]
}

test "a piece goes in line with a lane between an earlier batch's freight, beyond a fixture" {
  // The mirrors are too tall to be raised over anything, so one stands at each wall by the door.
  // They're for a later stop, or else the boxes are marked.
  stop = each(1, 0)
  mirrors = item("mirror", (30, 10, 50), stop: stop, count: 2)
  boxes = item("box", (30, 20, 40), count: 2)
  job = job_of((110, 40, 50), [mirrors, if stop == 0 { marked(boxes) } else { boxes }])
  plan = pack(fitted_with(job, [
    fixture("step", (100, 10), (10, 20, 10), bears: 0),
    fixture("hump", (40, 0), (20, 40, 10), bears: 0),
  ]))
  expect plan.load.map(piece => (piece.block.x.start, piece.block.y.start))
    == [(600, 0), (600, 300), (0, 100), (600, 100)]
}

test "a piece goes in line with a lane between fixtures that it can't be raised over" {
  // The box stands on the floor behind the hump, or else on top of it.
  (hump_at, floor) = each((50, 0), (0, 100))
  plan = pack(fitted_with(job_of((150, 150, 100), [item("box", (50, 50, 80))]), [
    fixture("hump", (hump_at, 0), (100 - hump_at, 150, 10)),
    fixture("left well", (100, 0), (50, 50, 30)),
    fixture("right well", (100, 100), (50, 50, 30)),
  ]))
  corners = plan.load.map(piece => (piece.block.x.start, piece.block.y.start, piece.block.z.start))
  expect corners == [(0, 500, floor)]
}

// The top overhangs the base toward the door, and the floor under that is all that's left.
fn under_overhang(take last: Item) -> Job {
  job_of((120, 100, 150), [item("base"), item("top", (120, 100, 50)), last])
}

test "a piece goes under an overhang for its own stop, by being loaded before it" {
  plan = pack(under_overhang(item("low", (20, 100, 90))))
  expect plan.load.map(piece => piece.item.name).join(", ") == "base, low, top"
}

test "a piece that's level with its own stop's overhang isn't said to be blocked" {
  expect reasons(under_overhang(item("level", (20, 100, 100)))) == ["1 level: shut_in"]
}

test "a piece that had no base is tried again once others have made one" {
  half = (50, 100, 100)
  job = job_of((50, 200, 200), [
    item("left", half),
    item("top", (50, 200, 100)),
    item("right", half),
  ])
  expect pack(job).is_complete()
}

test "a hole that's passed over in a large load is still filled at the end" {
  // The first wall has a hole above it that only the last piece fits.
  items = [
    item("low", (10, 10, 5)),
    item("tall", (10, 10, 10), count: working_pieces + 9),
    item("filler", (10, 10, 5)),
  ]
  cargo = Cargo.new(job_of(((working_pieces + 10) * 10, 10, 10), items, weight_limit: 9000))
  var packing = Packing.new(cargo, Lifts.avoided), work = 0
  for at in 0..2 {
    for _ in 0..items[at].count { expect packing.add(cargo, at, cargo.poses[at]) }
  }

  expect not packing.add(cargo, 2, cargo.poses[2])
  expect packing.finish(cargo, edit work).is_complete()
}

test "a run of like pieces goes back for a spot that it has passed" {
  // The boxes carry on from the door end, and so miss the hole above the first wall.
  items = [
    item("low", (10, 10, 5)),
    item("tall", (10, 10, 10), count: working_pieces + 9),
    item("box", (10, 10, 5), count: 4),
  ]
  cargo = Cargo.new(job_of(((working_pieces + 11) * 10, 10, 10), items, weight_limit: 9000))
  var packing = Packing.new(cargo, Lifts.avoided), work = 0
  for at, count in [1, working_pieces + 9, 1] {
    for _ in 0..count { expect packing.add(cargo, at, cargo.poses[at]) }
  }

  expect packing.finish(cargo, edit work).left_out
    == [LeftOut { item: items[2], count: 1, reason: :no_room }]
}
