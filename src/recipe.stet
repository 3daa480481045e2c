// A recipe is the order in which to pack the pieces, and the pose and the kind of spot to try for
// each. Any recipe gives a safe load, but some leave out less than others.
import random { Rng }
import ./hunt { Aim }
import ./job { Batch, Item }
import ./packing { Cargo }
import ./poses

// `pose` is an index into the item's poses, or none to take whichever gets the best spot.
pub data Step { item: Size, pose: Size?, aim: Aim }

// Which of a batch's pieces go in first, and where they aim for. They're tried in this order.
pub table RuleOfThumb | aim: Aim {
  sturdiest           | :walls
  bulkiest            | :walls
  widest_base         | :walls
  strongest_top       | :walls
  heaviest            | :walls
  strongest_layer     | :layers
  evenly_mixed        | :towers
}

// Has a step for each wanted piece that could go in the empty truck, batch by batch.
// `wanted` has a count for each item.
pub fn by_rule(cargo: Cargo, wanted: [Size], rule: RuleOfThumb) -> List<Step> {
  var ranked = List<((Batch, Int, Int), Step)>()
  for at, item in cargo.job.items {
    if poses.why_never(item, cargo.job.truck) is not none { continue }
    for piece in 0..wanted[at] {
      (first, second) = priorities(item, piece, wanted[at], rule)
      ranked.push(((item.batch(), -first, -second), Step { item: at, pose: none, aim: rule.aim }))
    }
  }

  ranked.sorted_by(((rank, _)) => rank).map(((_, step)) => step)
}

// Has a step for every piece that could go, with those on the shortlist before any of the others.
pub fn favoring(cargo: Cargo, shortlist: [Size], rule: RuleOfThumb) -> List<Step> {
  others = List.filled_by(shortlist.size, at => Size(cargo.job.items[at].count - shortlist[at]))
  by_rule(cargo, shortlist, rule) + by_rule(cargo, others, rule)
}

// Higher priorities go in first, and the second breaks a tie.
fn priorities(item: Item, piece: Int, count: Int, rule: RuleOfThumb) -> (Int, Int) {
  base = item.dimensions.length * item.dimensions.width
  volume = item.dimensions.volume()
  match rule {
    :sturdiest => (item.pressure_limit * base, volume)
    :bulkiest => (volume, item.pressure_limit)
    :widest_base => (base, volume)
    :strongest_top | :strongest_layer => (item.pressure_limit, volume)
    :heaviest => (item.weight, volume)

    // This spreads each item's pieces over its batch's run, so that fragile ones cap each tower.
    :evenly_mixed => (-(piece + 1) * 1_000_000_000 / count, item.pressure_limit)
  }
}

type Change = pose_piece | pose_item | aim_piece | aim_item | swap | move_piece | move_item

// Makes a random change to the step at `at`, or to all of its item's steps.
pub fn change(edit steps: List<Step>, at: Size, cargo: Cargo, edit rng: Rng) {
  item = steps[at].item
  pose = if rng.chance(0.2) { none } else { Size.of(rng.below(cargo.poses[item].size)) }
  aim = Aim.all[rng.below(Aim.all.size)]
  other = destination(steps, at, cargo, edit rng)
  match Change.all[rng.below(Change.all.size)] {
    :pose_piece => steps[at].pose = pose
    :pose_item => for edit step in steps {
      if step.item == item { step.pose = pose }
    }
    :aim_piece => steps[at].aim = aim
    :aim_item => for edit step in steps {
      if step.item == item { step.aim = aim }
    }
    :swap => steps.swap(at, other)
    :move_piece => {
      step = steps.remove(at)
      steps.insert(other, step)
    }
    :move_item => {
      steps = steps[..other].filter(step => step.item != item)
        + steps.filter(step => step.item == item)
        + steps[other..].filter(step => step.item != item)
    }
  }
}

// Usually picks another step for the same stop, since mixing the stops seldom helps.
fn destination(steps: [Step], at: Size, cargo: Cargo, edit rng: Rng) -> Size {
  if rng.chance(0.1) { return rng.below(steps.size) }

  stop = cargo.job.items[steps[at].item].stop
  var same_stop = List<Size>()
  for other, step in steps {
    if cargo.job.items[step.item].stop == stop { same_stop.push(other) }
  }

  same_stop[rng.below(same_stop.size)]
}
