import ./helpers { item, job_of }
import ./job { Item }

const some_work = 5_000_000

fn left_out(job: Job) -> List<Text> {
  best_plan(job, some_work).left_out.map(left => "{left.count} {left.item.name}")
}

test "the last stop goes in first, wherever the file lists it" {
  job = job_of((300, 100, 100), [item("a"), item("c", stop: 2), item("b", stop: 1)])
  expect best_plan(job, 0).load.map(piece => piece.item.name).join("") == "cba"
}

test "the fragile piece goes on top, even if it's the largest" {
  items = [item("glass", (100, 100, 150), bears: 0), item("crate", (100, 100, 50))]
  expect left_out(job_of((100, 100, 200), items)).is_empty()
}

test "finds a pinwheel, which no rule of thumb does" {
  job = job_of((50, 50, 10), [item("tile", (30, 20, 10), count: 4), item("hub", (10, 10, 10))])
  expect not best_plan(job, 0).is_complete()
  expect left_out(job).is_empty()
}

test "when weight runs out, it's spent on the most volume" {
  items = [item("safe", (50, 50, 50), weight: 900, stop: 1), item("sofa", weight: 200, count: 2)]
  expect left_out(job_of((400, 100, 100), items)) == ["1 safe"]
}

test "a later stop's fragile piece can't go under an earlier stop's, or on top of it" {
  items = [item("glass", (100, 100, 90), stop: 1, bears: 0), item("crate")]
  expect left_out(job_of((100, 100, 200), items)) == ["1 glass"]
}

test "sturdy cartons are spread out, so that fragile ones have somewhere to go" {
  var items = List<Item>()
  for stop in 0..3 {
    items.push(item("books", (50, 50, 50), weight: 20, stop: stop, bears: 500, count: 72))
    items.push(item("china", (50, 50, 50), weight: 5, stop: stop, bears: 0, count: 24))
  }

  expect left_out(job_of((900, 200, 200), items, weight_limit: 5000)).is_empty()
}

test "lanes are kept clear if everything fits that way" {
  items = [item("crate", (100, 100, 150), stop: 1, count: 2), item("bag", (100, 100, 50), count: 2)]
  roomy = best_plan(job_of((300, 100, 200), items), some_work)
  expect roomy.is_complete() and not roomy.load.any(piece => roomy.must_reach_for(piece))

  tight = best_plan(job_of((200, 100, 200), items), some_work)
  expect tight.is_complete() and tight.load.count(piece => tight.must_reach_for(piece)) == 1
}
