import ./helpers { item, job_of }

fn counts(items: [Item], weight_limit: u8) -> List<List<Size>> {
  proved require job.all_differ(items)

  all(Cargo.new(job_of((400, 100, 100), items, weight_limit))).map(each => each.counts)
}

test "there's no shortlist if all that could go is within the weight limit" {
  expect counts([item("box", count: 9), item("pole", (401, 5, 5))], weight_limit: 90).is_empty()
}

test "the weight goes to the most volume, and what's over goes to whatever it can" {
  items = [item("safe", weight: 30, count: 3), item("box", count: 2), item("nut", (1, 1, 1), 1)]
  expect counts(items, weight_limit: 79) == [[1, 2, 1]]
}

test "a shortlist never promises more than the truck holds, however much is offered" {
  giant = item("giant", (5000, 5000, 5000), weight: 0, count: 10_000)
  items = List.filled_by(8, at => Item { ..copy giant, stop: at })
  cargo = Cargo.new(job_of((5000, 5000, 5000), items + [item("safe", weight: 600, count: 2)]))
  expect all(cargo).map(each => each.volume)
    == [giant.dimensions.volume(), giant.dimensions.volume()]
}
