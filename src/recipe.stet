// A recipe is the order in which to pack the pieces, and the pose to try first for each. Any recipe
// gives a safe load, but some leave out less than others.
import random { Rng }
import ./job { Item }
import ./packing { Cargo }
import ./poses

// `pose` is an index into the item's poses, or none to take whichever gets the best spot.
pub data Step { item: Size, pose: Size? }

// Which of a stop's items go in first.
pub type RuleOfThumb = sturdiest | bulkiest | widest_base | strongest_top | heaviest

// Has a step for each piece that could go in the empty truck, with the last stop first.
pub fn by_rule(cargo: Cargo, rule: RuleOfThumb) -> List<Step> {
  var steps = List<Step>()
  for at, item in cargo.job.items {
    if poses.why_never(item, cargo.job.truck) is not none { continue }
    steps.grow_by(item.count, Step { item: at, pose: none })
  }

  steps.sorted_by(step => {
    item = cargo.job.items[step.item]
    (-item.stop, -priority(item, rule), -item.dimensions.volume())
  })
}

fn priority(item: Item, rule: RuleOfThumb) -> Int {
  base = item.dimensions.length * item.dimensions.width
  match rule {
    :sturdiest => item.pressure_limit * base
    :bulkiest => item.dimensions.volume()
    :widest_base => base
    :strongest_top => item.pressure_limit
    :heaviest => item.weight
  }
}

type Change = pose_piece | pose_item | swap | move_piece | move_item

// Makes a random change to the step at `at`, or to all of its item's steps.
pub fn change(edit steps: List<Step>, at: Size, cargo: Cargo, edit rng: Rng) {
  item = steps[at].item
  pose = if rng.chance(0.2) { none } else { Size.of(rng.below(cargo.poses[item].size)) }
  other = destination(steps, at, cargo, edit rng)
  match Change.all[rng.below(Change.all.size)] {
    :pose_piece => steps[at].pose = pose
    :pose_item => for edit step in steps {
      if step.item == item { step.pose = pose }
    }
    :swap => steps.swap(at, other)
    :move_piece => {
      step = steps.remove(at)
      steps.insert(other, step)
    }
    :move_item => {
      steps = steps[..other].filter(step => step.item != item)
        + steps.filter(step => step.item == item)
        + steps[other..].filter(step => step.item != item)
    }
  }
}

// Usually picks another step for the same stop, since mixing the stops seldom helps.
fn destination(steps: [Step], at: Size, cargo: Cargo, edit rng: Rng) -> Size {
  if rng.chance(0.1) { return rng.below(steps.size) }

  stop = cargo.job.items[steps[at].item].stop
  var same_stop = List<Size>()
  for other, step in steps {
    if cargo.job.items[step.item].stop == stop { same_stop.push(other) }
  }

  same_stop[rng.below(same_stop.size)]
}
