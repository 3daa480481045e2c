import ./helpers { item, job_of }

// A recipe with a step too many would try to load a piece that doesn't exist.
test "a recipe has one step for each piece that could go, however it's changed" (
  rule: RuleOfThumb,
  seed: u8,
) {
  cargo = Cargo.new(job_of((300, 200, 200), [
    item("box", count: 3),
    item("pole", (301, 5, 5)),
    item("sofa", (200, 90, 80), stop: 2, count: 2, orientations: [:upright, :on_end]),
    item("desk", stop: 2),
  ]))

  var steps = by_rule(cargo, [3, 1, 2, 1], rule), rng = random.new(seed)
  for _ in 0..50 {
    expect steps.map(step => Int(step.item)).sorted() == [0, 0, 0, 2, 2, 3]
    expect steps.all(step => (step.pose else 0) < cargo.poses[step.item].size)
    change(edit steps, rng.below(steps.size), cargo, edit rng)
  }
}
