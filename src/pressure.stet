// How weight passes down through a load, and whether anything is crushed by it.
//
// A piece presses with its own weight and all that's passed down to it, spread evenly over the area
// in which it touches the pieces below. So each of those takes a share by area, and all of them
// feel the same pressure. A load is in loading order, so a piece comes after those that it rests
// on.
import ./geometry { contact_area }
import ./job { Pressure }
import ./placement { Placement }

spec fn contact(lower: Placement, upper: Placement) -> Int {
  contact_area(lower.block, upper.block)
}

pub spec fn resting_area(load: [Placement], at: Int) -> Int {
  require 0 <= at < load.size
  claim result >= 0

  load[..at].sum(lower => contact(lower, load[at]))
}

// Shares are rounded up, so that no weight is lost on the way down.
spec fn exact_share(weight: Int, part: Int, whole: Int) -> Int {
  if part > 0 and whole > 0 { (weight * part + whole - 1) / whole } else { 0 }
}

// The piece's own weight, and what the pieces from `first` on pass down to it.
spec fn pressing_weight(load: [Placement], at: Int, first: Int) -> Int {
  require 0 <= at < first <= load.size
  decreases load.size - first
  claim result >= load[at].item.weight

  if first == load.size { return load[at].item.weight }
  upper_weight = pressing_weight(load, first, first + 1)
  pressing_weight(load, at, first + 1)
    + exact_share(upper_weight, contact(load[at], load[first]), resting_area(load, first))
}

spec fn holds_up(load: [Placement], lower: Int, upper: Int) -> Bool {
  require 0 <= lower < upper < load.size

  // A gram on a square millimeter is 1,000 kg on a square meter, or 10,000 tenths.
  contact(load[lower], load[upper]) == 0
    or pressing_weight(load, upper, upper + 1) * 10_000
      <= load[lower].item.pressure_limit * resting_area(load, upper)
}

spec fn is_borne(load: [Placement], upper: Int) -> Bool {
  require 0 <= upper < load.size

  every lower in 0..upper { holds_up(load, lower, upper) }
}

pub spec fn crushes_nothing(load: [Placement]) -> Bool {
  every upper in 0..load.size { is_borne(load, upper) }
}

// What the first `count` pieces put on the truck's floor, once all the weight has been passed down.
pub spec fn weight_on_floor(load: [Placement], count: Int) -> Int {
  require 0 <= count <= load.size

  range_list(0, count)
    .sum(at => if load[at].block.z.start == 0 { pressing_weight(load, at, at + 1) } else { 0 })
}

// The grams that a support takes, if it's under `part` of the `whole` area that a weight rests on.
pub fn share(weight: Int, part: Int, whole: Int) -> Int {
  require weight >= 0, 0 < part <= whole
  claim result == exact_share(weight, part, whole)

  (weight * part).ceil_div(whole)
}

pub fn can_bear(limit: Pressure, weight: Int, area: Int) -> Bool { weight * 10_000 <= limit * area }

fn area_under(upper: Placement, earlier: [Placement]) -> Int {
  claim result == earlier.sum(lower => contact(lower, upper))

  var total = 0
  for lower in earlier {
    part = upper.block.area_on(lower.block)
    prove part == contact(lower, upper)
    total += part
  }

  total
}

pub fn is_bearable(load: [Placement]) -> Bool {
  claim result == crushes_nothing(load)

  var weights = load.map(piece => Int(piece.item.weight))
  for upper in reverse 0..load.size {
    // The pieces that are done have passed their weight down, and crushed nothing.
    invariant every at in 0..upper { weights[at] == pressing_weight(load, at, upper) }
    invariant every at in upper..load.size { is_borne(load, at) }

    block = load[upper].block
    area = area_under(load[upper], load[..upper])
    weight = weights[upper]
    prove weight == pressing_weight(load, upper, upper + 1)
    for lower in 0..upper {
      invariant every at in 0..lower { weights[at] == pressing_weight(load, at, upper) }
      invariant every at in lower..upper { weights[at] == pressing_weight(load, at, upper + 1) }
      invariant every at in 0..lower { holds_up(load, at, upper) }

      part = block.area_on(load[lower].block)
      prove part == contact(load[lower], load[upper])
      if part == 0 { continue }
      if not can_bear(load[lower].item.pressure_limit, weight, area) {
        prove not is_borne(load, upper)
        return false
      }

      weights[lower] += share(weight, part, area)
    }
  }

  true
}

pub proof fn unloading_crushes_nothing(load: [Placement], aboard: Size) {
  require aboard <= load.size, crushes_nothing(load)
  claim crushes_nothing(load[..aboard])

  prove every upper in 0..aboard { is_borne(load[..aboard], upper) } by {
    unloading_only_lightens(load, aboard, upper, upper + 1)
  }
}

proof fn unloading_only_lightens(load: [Placement], aboard: Size, at: Int, first: Int) {
  require 0 <= at < first <= aboard <= load.size
  decreases aboard - first
  claim pressing_weight(load[..aboard], at, first) <= pressing_weight(load, at, first)

  if first < aboard {
    unloading_only_lightens(load, aboard, at, first + 1)
    unloading_only_lightens(load, aboard, first, first + 1)
  }
}

// A piece doesn't shield what's under it. If `top` rests only on `middle`, then whatever `middle`
// rests on can bear the weight of both.
pub proof fn weight_reaches_the_bottom(load: [Placement], bottom: Size, middle: Size, top: Size) {
  require bottom < middle < top < load.size, crushes_nothing(load)
  require contact(load[bottom], load[middle]) > 0
  require contact(load[middle], load[top]) == resting_area(load, top) > 0
  claim (load[middle].item.weight + load[top].item.weight) * 10_000
    <= load[bottom].item.pressure_limit * resting_area(load, middle)

  carries_all_of(load, middle, middle + 1, top)
}

proof fn carries_all_of(load: [Placement], lower: Int, first: Int, upper: Int) {
  require 0 <= lower < first <= upper < load.size
  require contact(load[lower], load[upper]) == resting_area(load, upper) > 0
  decreases upper - first
  claim pressing_weight(load, lower, first) >= load[lower].item.weight + load[upper].item.weight

  if first < upper { carries_all_of(load, lower, first + 1, upper) }
}

// If nothing is in midair, then sharing weight out loses none of it.
pub proof fn no_weight_is_lost(load: [Placement]) {
  require every at in 0..load.size { load[at].block.z.start == 0 or resting_area(load, at) > 0 }
  claim weight_on_floor(load, load.size) >= load.sum(piece => piece.item.weight)

  if load.size > 0 { first_pieces_reach_the_floor(load, load.size) }
}

// The pieces before `first` put their own weight on the floor, and all that the rest pass to them.
proof fn first_pieces_reach_the_floor(load: [Placement], first: Int) {
  require 0 <= first <= load.size
  require every at in 0..load.size { load[at].block.z.start == 0 or resting_area(load, at) > 0 }
  decreases first
  claim weight_on_floor(load, first)
    >= range_list(0, first).sum(at => pressing_weight(load, at, first))

  if first > 0 {
    upper = first - 1
    first_pieces_reach_the_floor(load, upper)
    weight = pressing_weight(load, upper, first)
    area = resting_area(load, upper)
    prove range_list(0, upper).sum(at => pressing_weight(load, at, upper))
      == range_list(0, upper).sum(at => pressing_weight(load, at, first))
        + load[..upper].sum(lower => exact_share(weight, contact(lower, load[upper]), area))
    if area > 0 { shares_add_up(load[..upper], load[upper], weight, area) }
  }
}

proof fn shares_add_up(supports: [Placement], upper: Placement, weight: Int, area: Int) {
  require weight >= 0, area > 0
  claim supports.sum(lower => exact_share(weight, contact(lower, upper), area)) * area
    >= weight * supports.sum(lower => contact(lower, upper))

  if supports.last() is some(last) {
    shares_add_up(supports[..supports.size - 1], upper, weight, area)
    prove exact_share(weight, contact(last, upper), area) * area >= weight * contact(last, upper)
  }
}
