import ./crew
import ./helpers { item, job_of }
import ./job { Item, Orientation }
import ./plan { LeftOut }

const some_work = 5_000_000

fn left_out(job: Job) -> List<Text> {
  proved require all_differ(job.items)

  best_plan(job, some_work).left_out.map(left => "{left.count} {left.item.name}")
}

test "the last stop goes in first, wherever the file lists it" {
  job = job_of((300, 100, 100), [item("a"), item("c", stop: 2), item("b", stop: 1)])
  expect best_plan(job, 0).load.map(piece => piece.item.name).join("") == "cba"
}

test "the fragile piece goes on top, even if it's the largest" {
  items = [item("glass", (100, 100, 150), bears: 0), item("crate", (100, 100, 50))]
  expect left_out(job_of((100, 100, 200), items)).is_empty()
}

test "finds a pinwheel, which no rule of thumb does" {
  job = job_of((50, 50, 10), [item("tile", (30, 20, 10), count: 4), item("hub", (10, 10, 10))])
  expect not best_plan(job, 0).is_complete()
  expect left_out(job).is_empty()
}

test "when weight runs out, it's spent on the most volume" {
  items = [item("safe", (50, 50, 50), weight: 900, stop: 1), item("sofa", weight: 200, count: 2)]
  expect left_out(job_of((400, 100, 100), items)) == ["1 safe"]
}

test "of two loads with the same volume, the one with more pieces wins" {
  items = [item("sofa", (200, 100, 100)), item("box", count: 2)]
  expect left_out(job_of((200, 100, 100), items)) == ["1 sofa"]
}

test "a later stop's fragile piece can't go under an earlier stop's, or on top of it" {
  items = [item("glass", (100, 100, 90), stop: 1, bears: 0), item("crate")]
  expect left_out(job_of((100, 100, 200), items)) == ["1 glass"]
}

test "sturdy cartons are spread out, so that fragile ones have somewhere to go" {
  var items = List<Item>()
  for stop in 0..3 {
    items.push(item("books", (50, 50, 50), weight: 20, stop: stop, bears: 500, count: 72))
    items.push(item("china", (50, 50, 50), weight: 5, stop: stop, bears: 0, count: 24))
  }

  expect left_out(job_of((900, 200, 200), items, weight_limit: 5000)).is_empty()
}

test "lanes are kept clear if everything fits that way" {
  items = [item("crate", (100, 100, 150), stop: 1, count: 2), item("bag", (100, 100, 50), count: 2)]
  roomy = best_plan(job_of((300, 100, 200), items), some_work)
  expect roomy.is_complete() and not roomy.load.any(piece => roomy.must_reach_for(piece))

  tight = best_plan(job_of((200, 100, 200), items), some_work)
  expect tight.is_complete() and tight.load.count(piece => tight.must_reach_for(piece)) == 1
}

type Side = Int where 1 <= it <= 4
type Few = Int where 0 <= it <= 3
type Stop = Int where 0 <= it <= 2

// Small whole numbers, so that tops are often level and limits are often reached exactly.
data Sample {
  size: (Side, Side, Side),
  weight: Few,
  bears: Few,
  count: Side,
  stop: Stop,
  way_up: Orientation,
  may_stand: Bool,
}

fn Sample.item(self, name: Str) -> Item {
  size = (@size.0 * 10, @size.1 * 10, @size.2 * 10)
  ways_up: List<Orientation> = if @may_stand { [@way_up, :upright] } else { [@way_up] }
  item(name, size, @weight * 2, @stop, @bears * @bears * 100, @count, ways_up)
}

fn expect_true_reason(plan: Plan, left: LeftOut) {
  box = left.item.dimensions
  (a, b, c) = (box.length / crew.cell, box.width / crew.cell, box.height / crew.cell)
  has_room = left.item.orientations.any(way_up => match way_up {
    :upright => crew.has_room_for(plan, a, b, c) or crew.has_room_for(plan, b, a, c)
    :on_side => crew.has_room_for(plan, a, c, b) or crew.has_room_for(plan, c, a, b)
    :on_end => crew.has_room_for(plan, b, c, a) or crew.has_room_for(plan, c, b, a)
  })

  spare = plan.job.truck.weight_limit - plan.load.sum(piece => Int(piece.item.weight))
  match left.reason {
    :too_large | :too_large_unless_tipped | :no_room => expect not has_room
    :too_heavy => expect left.item.weight > plan.job.truck.weight_limit
    :over_weight_limit => expect left.item.weight > spare
    :unsteady | :would_crush | :blocked | :shut_in => expect has_room and left.item.weight <= spare
  }
}

test "a crew can carry out any plan, and its reasons are true" (
  space: (Side, Side, Side),
  weight_limit: u8,
  samples: List<Sample>,
) {
  items = List.filled_by(min(samples.size, 12), at => samples[at].item("item {at}"))
  truck = (space.0 * 20, space.1 * 10 + 10, space.2 * 10 + 20)
  plan = best_plan(job_of(truck, items, weight_limit), 300_000)
  crew.carry_out(plan)
  for left in plan.left_out { expect_true_reason(plan, left) }
}

// Cuts a space in two, again and again, into boxes that fill it.
fn cut(size: (Int, Int, Int), depth: Int, edit rng: Rng) -> List<(Int, Int, Int)> {
  if depth == 0 { return [size] }
  (length, width, height) = size
  percent = rng.between(30, 70)
  (x, y, z) = (length * percent / 100, width * percent / 100, height * percent / 100)
  (first, second) = match rng.below(3) {
    0 => ((x, width, height), (length - x, width, height))
    1 => ((length, y, height), (length, width - y, height))
    else => ((length, width, z), (length, width, height - z))
  }

  cut(first, depth - 1, edit rng) + cut(second, depth - 1, edit rng)
}

test "finds the way to fill a truck that eight boxes fill exactly" {
  var rng = random.new(each(0..20))
  sizes = cut((400, 200, 220), 3, edit rng)
  items = List.filled_by(sizes.size, at => item("box {at}", sizes[at]))
  expect best_plan(job_of((400, 200, 220), items), 300_000_000).is_complete()
}
