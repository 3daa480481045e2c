// How weight passes down through a load, and whether anything is crushed by it.
//
// A piece presses with its own weight and all that's passed down to it, spread evenly over the area
// in which it touches the pieces below. So each of those takes a share by area, and all of them
// feel the same pressure. A load is in loading order, so a piece comes after those that it rests
// on.
part proofs/pressure

import ./geometry { Block, contact_area, supports_come_first }
import ./job { Pressure }
import ./placement { Placement, blocks_in }

spec fn contact(lower: Placement, upper: Placement) -> Int {
  contact_area(lower.block, upper.block)
}

pub spec fn resting_area(load: [Placement], at: Int) -> Int {
  require 0 <= at < load.size
  claim result >= 0

  load[..at].sum(lower => contact(lower, load[at]))
}

// Shares are rounded up, so that no weight is lost on the way down.
pub spec fn exact_share(weight: Int, part: Int, whole: Int) -> Int {
  if part > 0 and whole > 0 { (weight * part + whole - 1) / whole } else { 0 }
}

// The piece's own weight, and what the pieces from `first` on pass down to it.
spec fn pressing_weight(load: [Placement], at: Int, first: Int) -> Int {
  require 0 <= at < first <= load.size
  decreases load.size - first
  claim result >= load[at].item.weight

  if first == load.size { return load[at].item.weight }
  upper_weight = pressing_weight(load, first, first + 1)
  pressing_weight(load, at, first + 1)
    + exact_share(upper_weight, contact(load[at], load[first]), resting_area(load, first))
}

spec fn holds_up(load: [Placement], lower: Int, upper: Int) -> Bool {
  require 0 <= lower < upper < load.size

  // A gram on a square millimeter is 1,000 kg on a square meter, or 10,000 tenths.
  contact(load[lower], load[upper]) == 0
    or pressing_weight(load, upper, upper + 1) * 10_000
      <= load[lower].item.pressure_limit * resting_area(load, upper)
}

spec fn is_borne(load: [Placement], upper: Int) -> Bool {
  require 0 <= upper < load.size

  every lower in 0..upper { holds_up(load, lower, upper) }
}

pub spec fn crushes_nothing(load: [Placement]) -> Bool {
  every upper in 0..load.size { is_borne(load, upper) }
}

// What the first `count` pieces put on the truck's floor, once all the weight has been passed down.
pub spec fn weight_on_floor(load: [Placement], count: Int) -> Int {
  require 0 <= count <= load.size

  range_list(0, count)
    .sum(at => if load[at].block.z.start == 0 { pressing_weight(load, at, at + 1) } else { 0 })
}

// The grams that a support takes, if it's under `part` of the `whole` area that a weight rests on.
pub fn share(weight: Int, part: Int, whole: Int) -> Int {
  require weight >= 0, 0 < part <= whole
  claim result == exact_share(weight, part, whole)

  (weight * part).ceil_div(whole)
}

pub fn can_bear(limit: Pressure, weight: Int, area: Int) -> Bool { weight * 10_000 <= limit * area }

fn area_under(upper: Placement, earlier: [Placement]) -> Int {
  claim result == earlier.sum(lower => contact(lower, upper))

  var total = 0
  for lower in earlier {
    part = upper.block.area_on(lower.block)
    total += part
  }

  total
}

pub fn is_bearable(load: [Placement]) -> Bool {
  claim result == crushes_nothing(load)

  var weights = load.map(piece => Int(piece.item.weight))
  for upper in reverse 0..load.size {
    // The pieces that are done have passed their weight down, and crushed nothing.
    invariant every at in 0..upper { weights[at] == pressing_weight(load, at, upper) }
    invariant every at in upper..load.size { is_borne(load, at) }

    block = load[upper].block
    area = area_under(load[upper], load[..upper])
    weight = weights[upper]
    for lower in 0..upper {
      // The pieces before `lower` have had their share of this one's weight, and can bear it.
      invariant every at in 0..lower { weights[at] == pressing_weight(load, at, upper) }
      invariant every at in 0..lower { holds_up(load, at, upper) }

      // The rest haven't had theirs yet.
      invariant every at in lower..upper { weights[at] == pressing_weight(load, at, upper + 1) }

      part = block.area_on(load[lower].block)
      prove part == contact(load[lower], load[upper])
      if part == 0 { continue }
      if not can_bear(load[lower].item.pressure_limit, weight, area) { return false }

      weights[lower] += share(weight, part, area)
    }
  }

  true
}
