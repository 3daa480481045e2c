import ./crew
import ./geometry { extents }
import ./helpers { fitted_with, fixture, item, job_of, marked, with_door }
import ./job { Fixture, Item, Orientation, Pressure }
import ./plan { LeftOut }

const some_work = 50_000_000

fn left_out(job: Job) -> List<Text> {
  proved require all_differ(job.items)

  best_plan(job, some_work).left_out.map(left => "{left.count} {left.item.name}")
}

test "the last stop goes in first, wherever the file lists it" {
  job = job_of((300, 100, 100), [item("a"), item("c", stop: 2), item("b", stop: 1)])
  expect best_plan(job, 0).load.map(piece => piece.item.name).join("") == "cba"
}

test "each stop's marked pieces go in after its others, and don't shut in an earlier stop's" {
  items = [marked(item("A")), item("a"), marked(item("B", stop: 1)), item("b", stop: 1)]
  job = job_of(each((400, 100, 100), (100, 400, 100), (100, 100, 400)), items)
  expect best_plan(job, 0).load.map(piece => piece.item.name).join("") == "bBaA"
}

test "if a mark keeps two pieces from both going, the larger goes" {
  // The glass can't bear the chest, and can't go on top if the chest is marked.
  (chest, glass) = (item("chest", (100, 100, 80)), item("glass", bears: 0))
  big_chest = item("chest", (100, 100, 120))
  shaft = (100, 100, 220)
  expect left_out(job_of(shaft, [big_chest, marked(glass)])).is_empty()
  expect left_out(job_of(shaft, [marked(big_chest), glass])) == ["1 glass"]
  expect left_out(job_of(shaft, [marked(chest), glass])) == ["1 chest"]
}

test "the fragile piece goes on top, even if it's the largest" {
  items = [item("glass", (100, 100, 150), bears: 0), item("crate", (100, 100, 50))]
  expect left_out(job_of((100, 100, 200), items)).is_empty()
}

test "finds a pinwheel, which no rule of thumb does" {
  job = job_of((50, 50, 10), [item("tile", (30, 20, 10), count: 4), item("hub", (10, 10, 10))])
  expect not best_plan(job, 0).is_complete()
  expect left_out(job).is_empty()
}

test "when weight runs out, it's spent on the most volume" {
  items = [item("safe", (50, 50, 50), weight: 900, stop: 1), item("sofa", weight: 200, count: 2)]
  expect left_out(job_of((400, 100, 100), items)) == ["1 safe"]
}

test "weight is spent on the most volume, even if hundreds of heavy pieces come first" {
  tiles = item("tiles", (30, 30, 15), weight: 25, stop: 1, bears: 5000, count: 300)
  cartons = item("carton", (50, 50, 50), weight: 5, count: 100)
  expect left_out(job_of((400, 200, 200), [cartons, tiles], weight_limit: 2000)) == ["240 tiles"]
}

test "a later stop's goods don't get all the floor, if that would put far more out of reach" {
  // The trays can't be stacked, and would just cover the floor. The cartons need half of it.
  trays = item("tray", (25, 25, 10), weight: 10, stop: 1, bears: 100, count: 256)
  cartons = item("carton", (50, 50, 50), weight: 1, count: 128)
  plan = best_plan(job_of((800, 200, 200), [cartons, trays], weight_limit: 5000), 0)
  expect plan.left_out.all(left => left.item.name == "tray" and left.count <= 128)
}

test "of two loads with the same volume, the one with more pieces wins" {
  items = [item("sofa", (200, 100, 100)), item("box", count: 2)]
  expect left_out(job_of((200, 100, 100), items)) == ["1 sofa"]
}

test "a later stop's fragile piece can't go under an earlier stop's, or on top of it" {
  items = [item("glass", (100, 100, 90), stop: 1, bears: 0), item("crate")]
  expect left_out(job_of((100, 100, 200), items)) == ["1 glass"]
}

test "sturdy cartons are spread out, so that fragile ones have somewhere to go" {
  var items = List<Item>()
  for stop in 0..3 {
    items.push(item("books", (50, 50, 50), weight: 20, stop: stop, bears: 500, count: 72))
    items.push(item("china", (50, 50, 50), weight: 5, stop: stop, bears: 0, count: 24))
  }

  expect left_out(job_of((900, 200, 200), items, weight_limit: 5000)).is_empty()
}

test "lanes are kept clear if everything fits that way" {
  items = [item("crate", (100, 100, 150), stop: 1, count: 2), item("bag", (100, 100, 50), count: 2)]
  roomy = best_plan(job_of((300, 100, 200), items), some_work)
  expect roomy.is_complete() and not roomy.has_lifts()

  tight = best_plan(job_of((200, 100, 200), items), some_work)
  expect tight.is_complete() and tight.load.count(piece => tight.is_lift(piece)) == 1
}

test "a carton isn't put far back on a later stop's crate" {
  items = [item("crate", (400, 200, 150), weight: 300, stop: 1), item("carton", (46, 46, 41))]
  plan = best_plan(job_of((600, 200, 220), items), each(0, some_work))
  expect plan.is_complete() and plan.load[0].block.x.end - plan.load[1].block.x.end <= 500
}

test "bolts aren't put far down the slot beside two crates" {
  // The crates are for a later stop, or else the bolts are marked.
  stop = each(1, 0)
  crates = item("crate", (240, 220, 210), weight: 300, stop: stop, bears: 0, count: 2)
  bolts = item("bolts", (15, 10, 5), weight: 1)
  items = [crates, if stop == 0 { marked(bolts) } else { bolts }]
  plan = best_plan(job_of((600, 234, 218), items), each(0, some_work))
  expect plan.is_complete() and plan.load[1].block.x.end - plan.load[2].block.x.end <= 1000
}

// Where the quickest plan puts the last item, or why it leaves it out. Each item is for an earlier
// stop than the one before, so they're packed in the order given. The others all have to go in.
fn fate_of_last(space: (Int, Int, Int), items: [Item]) -> Text {
  routed = List.filled_by(items.size, at => Item { ..copy items[at], stop: items.size - 1 - at })
  plan = best_plan(Job { ..job_of(space, routed), stops: items.map(each => each.name) }, 0)
  expect plan.left_out.all(left => left.item.stop == 0)

  if plan.left_out.first() is some(left) { return "{left.reason}" }
  block = plan.load[plan.load.size - 1].block
  "at {block.x.start / 10}, {block.y.start / 10}, {block.z.start / 10}"
}

test "a plank doesn't spread a safe's weight to cartons that aren't under it" {
  cartons = item("carton", (50, 50, 55), bears: 200, count: 3)
  crates = item("crate", (50, 50, 20), weight: 5, bears: 2000, count: 3)
  plank = item("plank", (50, 150, 10), weight: 6)
  safe = item("safe", (40, 40, 30), weight: 120, bears: 0)
  low_safe = item("safe", (40, 40, 20), weight: 120, bears: 0)
  expect fate_of_last((50, 150, 100), [cartons, plank, safe]) == "would_crush"
  expect fate_of_last((50, 150, 105), [cartons, crates, plank, low_safe]) == "would_crush"
}

fn safe_over_one_of_two_cartons(limit: Pressure) -> Text {
  fate_of_last((50, 100, 100), [
    Item { ..item("carton", (50, 50, 55), count: 2), pressure_limit: limit },
    item("plank", (50, 100, 15), weight: 4),
    item("lamp box", (50, 50, 30), weight: 3, bears: 0),
    item("safe", (50, 50, 20), weight: 120, bears: 0),
  ])
}

// That carton takes the safe and half of the plank, which is 122 kg on a quarter of a square meter.
test safe_over_one_of_two_cartons {
  4880 => "at 0, 50, 70"
  4879 => "would_crush"
}

test "a safe goes on the end of a plank that has a crate under it" {
  expect fate_of_last((50, 100, 90), [
    item("carton", (50, 50, 55), bears: 20),
    item("crate", (50, 50, 55), weight: 30, bears: 600),
    item("plank", (50, 100, 15), weight: 4),
    item("safe", (50, 50, 20), weight: 120, bears: 0),
  ]) == "at 0, 50, 70"
}

fn slab_over_trunk_and_gap(trunk_limit: Pressure, carton_limit: Pressure) -> Text {
  fate_of_last((40, 200, 75), [
    Item { ..item("trunk", (40, 80, 55), weight: 20), pressure_limit: trunk_limit },
    item("low box", (40, 40, 50), weight: 5, bears: 0),
    Item { ..item("carton", (40, 80, 55)), pressure_limit: carton_limit },
    item("plank", (40, 200, 10), weight: 8),
    item("slab", (40, 120, 10), weight: 120, bears: 0),
  ])
}

// The trunk takes 80 + 20 + 4 kg and the carton 20 + 4 kg, each on 0.32 square meters.
test slab_over_trunk_and_gap {
  3250, 750 => "at 0, 0, 65"
  3250, 749 => "would_crush"
  3249, 750 => "would_crush"
}

test "a plank on a single support presses on it evenly" {
  expect fate_of_last((50, 100, 100), [
    item("chest", (50, 100, 55), weight: 30, bears: 248),
    item("plank", (50, 100, 10), weight: 4),
    item("safe", (40, 40, 30), weight: 120, bears: 0),
  ]) == "at 0, 0, 65"
}

type Side = Int where 1 <= it <= 4
type Few = Int where 0 <= it <= 3
type Stop = Int where 0 <= it <= 2

// Small whole numbers, so that tops are often level and limits are often reached exactly.
data Sample {
  size: (Side, Side, Side),
  weight: Few,
  bears: Few,
  count: Side,
  stop: Stop,
  way_up: Orientation,
  may_stand: Bool,
  is_last_on: Bool,
}

fn Sample.item(self, name: Str) -> Item {
  size = (@size.0 * 10, @size.1 * 10, @size.2 * 10)
  ways_up: List<Orientation> = if @may_stand { [@way_up, :upright] } else { [@way_up] }
  plain = item(name, size, @weight * 2, @stop, @bears * @bears * 100, @count, ways_up)
  if @is_last_on { marked(plain) } else { plain }
}

fn expect_true_reason(plan: Plan, left: LeftOut) {
  box = left.item.dimensions
  (a, b, c) = (box.length / crew.cell, box.width / crew.cell, box.height / crew.cell)
  has_room = left.item.orientations.any(way_up => match way_up {
    :upright => crew.has_room_for(plan, a, b, c) or crew.has_room_for(plan, b, a, c)
    :on_side => crew.has_room_for(plan, a, c, b) or crew.has_room_for(plan, c, a, b)
    :on_end => crew.has_room_for(plan, b, c, a) or crew.has_room_for(plan, c, b, a)
  })

  (door, length) = (plan.job.truck.door, plan.job.truck.space.length)
  spare = plan.job.truck.weight_limit - plan.load.sum(piece => Int(piece.item.weight))
  match left.reason {
    :too_large | :too_large_unless_tipped | :no_room => expect not has_room
    :too_large_for_door => expect left.item.orientations.all(
      way_up => extents(box, way_up)
        .all(size => size.width > door.width or size.height > door.height or size.length > length)
    )
    :too_heavy => expect left.item.weight > plan.job.truck.weight_limit
    :over_weight_limit => expect left.item.weight > spare
    :unsteady | :would_crush | :blocked | :shut_in => expect has_room and left.item.weight <= spare
  }
}

test "a crew can carry out any plan, and its reasons are true" (
  space: (Side, Side, Side),
  weight_limit: u8,
  samples: List<Sample>,
) {
  items = List.filled_by(min(samples.size, 12), at => samples[at].item("item {at}"))
  truck = (space.0 * 20, space.1 * 10 + 10, space.2 * 10 + 20)
  plan = best_plan(job_of(truck, items, weight_limit), 3_000_000)
  crew.carry_out(plan)
  for left in plan.left_out { expect_true_reason(plan, left) }
}

test "a crew can carry out any plan with freight that's too long to reach across" (
  space: (Side, Side),
  crate: (Side, Side, Side),
  samples: List<Sample>,
) {
  var items = List.filled_by(min(samples.size, 8), at => samples[at].item("item {at}"))
  items.push(item("crate", (crate.0 * 20 + 80, crate.1 * 10, 20), stop: 2, count: crate.2))
  plan = best_plan(job_of((space.0 * 40 + 120, space.1 * 20 + 20, 40), items), 3_000_000)
  crew.carry_out(plan)
  for left in plan.left_out { expect_true_reason(plan, left) }
}

data Bump { corner: (Few, Few), size: (Side, Side, Side), bears: Few }

// Makes a fixture of each bump that there's room for.
fn fixtures_in(space: (Int, Int, Int), bumps: [Bump]) -> List<Fixture> {
  var fixtures = List<Fixture>()
  for at, bump in bumps {
    size = (min(bump.size.0 * 10, space.0), bump.size.1 * 10, bump.size.2 * 10)
    corner = (
      (space.0 - size.0) / 10 * bump.corner.0 / 3 * 10,
      (space.1 - size.1) / 10 * bump.corner.1 / 3 * 10,
    )
    added = fixture("fixture {at}", corner, size, bump.bears * bump.bears * 100)
    if not fixtures.any(other => other.block.overlaps(added.block)) { fixtures.push(added) }
  }

  fixtures
}

test "a crew can carry out any plan for a truck that isn't an empty box" (
  space: (Side, Side, Side),
  frame: (Few, Few),
  bumps: List<Bump>,
  samples: List<Sample>,
) {
  items = List.filled_by(min(samples.size, 12), at => samples[at].item("item {at}"))
  (length, width, height) = (space.0 * 20, space.1 * 10 + 30, space.2 * 10 + 30)
  job = with_door(
    job_of((length, width, height), items),
    width - frame.0 / 2 * 20,
    height - frame.1 * 10,
  )
  fixtures = fixtures_in((length, width, height), bumps.first_items(3))
  plan = best_plan(fitted_with(job, fixtures), 3_000_000)
  crew.carry_out(plan)
  for left in plan.left_out { expect_true_reason(plan, left) }
}

// Cuts a space in two, again and again, into boxes that fill it.
fn cut(size: (Int, Int, Int), depth: Int, edit rng: Rng) -> List<(Int, Int, Int)> {
  if depth == 0 { return [size] }
  (length, width, height) = size
  percent = rng.between(30, 70)
  (x, y, z) = (length * percent / 100, width * percent / 100, height * percent / 100)
  (first, second) = match rng.below(3) {
    0 => ((x, width, height), (length - x, width, height))
    1 => ((length, y, height), (length, width - y, height))
    else => ((length, width, z), (length, width, height - z))
  }

  cut(first, depth - 1, edit rng) + cut(second, depth - 1, edit rng)
}

test "finds the way to fill a truck that eight boxes fill exactly" {
  var rng = random.new(each(0..20))
  sizes = cut((400, 200, 220), 3, edit rng)
  items = List.filled_by(sizes.size, at => item("box {at}", sizes[at]))
  expect best_plan(job_of((400, 200, 220), items), 3_000_000_000).is_complete()
}
