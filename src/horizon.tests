// A row of pieces of item 0, a centimeter apart.
fn row(count: Int, took_deepest_spot: Bool = true) -> Horizon {
  var horizon = Horizon.new()
  for at in 1..=count { horizon.add(0, at * 10, took_deepest_spot) }
  horizon
}

test "a small load is searched in full" {
  expect row(working_pieces).past_old_holes_and_twin(each(0, 1)) == 0
}

test "in a large load, a piece passes over old holes, and a twin carries on from the last piece" {
  horizon = row(working_pieces + 1)
  expect horizon.past_old_holes_and_twin(1) == 20 and horizon.past_twin(1) == 0
  expect horizon.past_old_holes_and_twin(0) == (working_pieces + 1) * 10
}

test "a twin doesn't carry on from a piece that may have passed up a deeper spot" {
  expect row(working_pieces + 1, took_deepest_spot: false).past_twin(0) == 0
}
