// How weight passes down through a load, and whether anything is crushed by it.
//
// The weight that passes between two pieces is spread evenly over the *patch* where they touch. It
// goes straight down through the lower piece, into whichever supports are directly beneath. What
// lands on an *unsupported* part, with nothing directly beneath, is shared among all the supports
// by area, and so is a piece's own weight. A load is in loading order, so a piece comes after those
// that it rests on.
part proofs/pressure

import ./geometry { Area, Block, column_area, contact_area, supports_come_first }
import ./job { Pressure }
import ./placement { Placement, blocks_in }

// Weight is passed down in *specks*. They're so small that the most that a patch can bear is a
// whole number of them, and so is a gram that's split equally among up to ten supports.
pub const specks_per_gram = 630_000

// What a Pressure of 1, a tenth of a kilogram on a square meter, puts on a square millimeter.
const specks_per_pressure = specks_per_gram / 10_000

spec fn contact(lower: Placement, upper: Placement) -> Int {
  contact_area(lower.block, upper.block)
}

// Any of `others` that the block doesn't rest on make no difference, here or in `unsupported_area`.
pub spec fn area_below(block: Block, others: [Placement]) -> Int {
  claim result >= 0

  others.sum(lower => contact_area(lower.block, block))
}

// How much of the patch between `top` and `middle` is unsupported.
pub spec fn unsupported_area(middle: Block, top: Block, others: [Placement]) -> Int {
  contact_area(middle, top) - others.sum(bottom => column_area(bottom.block, middle, top))
}

pub spec fn resting_area(load: [Placement], at: Int) -> Int {
  require 0 <= at < load.size
  claim result >= 0

  area_below(load[at].block, load[..at])
}

// Shares are rounded up, so that no weight is lost on the way down.
pub spec fn exact_share(weight: Int, part: Int, whole: Int) -> Int {
  opaque

  claim if weight >= 0 { result >= 0 }
  claim if weight == 0 or part <= 0 or whole <= 0 { result == 0 }

  if part > 0 and whole > 0 { (weight * part + whole - 1) / whole } else { 0 }
}

// How much of a piece's own weight goes to `lower`.
pub spec fn own_share(upper: Placement, lower: Block, others: [Placement]) -> Int {
  weight = upper.item.weight * specks_per_gram
  exact_share(weight, contact_area(lower, upper.block), area_below(upper.block, others))
}

// How much of the weight that `top` puts on `middle` goes on to `bottom`.
pub spec fn passed_through(
  weight: Int,
  bottom: Block,
  middle: Block,
  top: Block,
  others: [Placement],
) -> Int {
  exact_part(
    weight,
    bottom,
    middle,
    top,
    unsupported_area(middle, top, others),
    area_below(middle, others),
  )
}

// The same, given the area that's unsupported and the area that `middle` rests on.
pub spec fn exact_part(
  weight: Int,
  bottom: Block,
  middle: Block,
  top: Block,
  unsupported: Int,
  supported: Int,
) -> Int {
  opaque

  claim if weight >= 0 { result >= 0 }
  claim if weight == 0 or contact_area(middle, top) == 0 or contact_area(bottom, middle) == 0 {
    result == 0
  }

  patch = contact_area(middle, top)
  straight_down = exact_share(weight, column_area(bottom, middle, top), patch)
  shared_out = exact_share(weight, unsupported, patch)
  straight_down + exact_share(shared_out, contact_area(bottom, middle), supported)
}

// What `upper` puts on `lower`, of its own weight and of what the pieces from `first` on put on it.
spec fn weight_between(load: [Placement], lower: Int, upper: Int, first: Int) -> Int {
  require 0 <= lower < upper < first <= load.size
  decreases load.size - first
  claim result >= own_share(load[upper], load[lower].block, load[..upper]) >= 0
  claim if contact(load[lower], load[upper]) == 0 { result == 0 }

  if first == load.size {
    return own_share(load[upper], load[lower].block, load[..upper])
  }

  landed = weight_between(load, upper, first, first + 1)
  weight_between(load, lower, upper, first + 1)
    + passed_through(landed, load[lower].block, load[upper].block, load[first].block, load[..upper])
}

// The most weight that `upper` may put on `lower`.
pub spec fn capacity(lower: Placement, upper: Block) -> Int {
  claim result >= 0

  lower.item.pressure_limit * contact_area(lower.block, upper) * specks_per_pressure
}

spec fn holds_up(load: [Placement], lower: Int, upper: Int) -> Bool {
  require 0 <= lower < upper < load.size

  weight_between(load, lower, upper, upper + 1) <= capacity(load[lower], load[upper].block)
}

spec fn is_borne(load: [Placement], upper: Int) -> Bool {
  require 0 <= upper < load.size

  every lower in 0..upper { holds_up(load, lower, upper) }
}

pub spec fn crushes_nothing(load: [Placement]) -> Bool {
  every upper in 0..load.size { is_borne(load, upper) }
}

// The piece's own weight, and what the pieces from `first` on put on it.
spec fn pressing_weight(load: [Placement], at: Int, first: Int) -> Int {
  require 0 <= at < first <= load.size
  decreases load.size - first
  claim result >= load[at].item.weight * specks_per_gram

  if first == load.size { return load[at].item.weight * specks_per_gram }
  pressing_weight(load, at, first + 1) + weight_between(load, at, first, first + 1)
}

// What the first `count` pieces put on the truck's floor, once all the weight has been passed down.
pub spec fn weight_on_floor(load: [Placement], count: Int) -> Int {
  require 0 <= count <= load.size

  range_list(0, count)
    .sum(at => if load[at].block.z.start == 0 { pressing_weight(load, at, at + 1) } else { 0 })
}

// How much of a weight falls on `part` of the `whole` area that it's spread over.
pub fn share(weight: Int, part: Int, whole: Int) -> Int {
  require weight >= 0, 0 <= part <= whole, whole > 0
  claim result == exact_share(weight, part, whole)

  // Most shares are all or nothing, and dividing is slow.
  if part == 0 or weight == 0 { return 0 }
  if part == whole { return weight }
  weight.mul_div(part, whole, :ceiling) else never
}

pub fn can_bear(limit: Pressure, weight: Int, area: Int) -> Bool {
  weight <= i128(limit * area) * specks_per_pressure
}

// How many more grams a patch could bear, rounded up, if it has this many specks on it.
pub fn spare_grams(limit: Pressure, weight: Int, area: Area) -> Int {
  (limit * area).ceil_div(specks_per_gram / specks_per_pressure) - weight / specks_per_gram
}

// The patch where `top` rests on `middle`, how much of it is unsupported, and the area that
// `middle` itself rests on.
pub data Patch { top: Block, middle: Block, unsupported_area: Int, resting_area: Int }

// How much of a weight on the patch goes on to one of the supports.
pub inline fn Patch.passes(self, weight: Int, support: Block) -> Int {
  claim result == exact_part(weight, support, @middle, @top, @unsupported_area, @resting_area)

  area = @top.area_on(@middle)
  straight_down = share(weight, @top.area_over(@middle, support), area)
  shared_out = share(weight, @unsupported_area, area)
  straight_down + share(shared_out, @middle.area_on(support), @resting_area)
}

// Weight that one piece puts on another, each of which is known by a number.
pub data Burden { upper: Size, lower: Size, weight: Int }

// The weight that `top` puts on a piece that it rests on.
data Landing { top: Block, weight: Int }

pub fn is_bearable(load: [Placement]) -> Bool {
  claim result == crushes_nothing(load)

  var landings = load.map(_ => List<Landing>())
  for upper in reverse 0..load.size {
    // The pieces that are done have passed their weight down, and crushed nothing.
    invariant every at in 0..upper { have_landed(landings[at], load, at, upper) }
    invariant every at in upper..load.size { is_borne(load, at) }

    block = load[upper].block
    weights = weights_under(load[upper], landings[upper], load[..upper])
    for lower in 0..upper {
      // The pieces before `lower` have had their share of this one's weight, and can bear it.
      invariant every at in 0..lower { have_landed(landings[at], load, at, upper) }
      invariant every at in 0..lower { holds_up(load, at, upper) }

      // The rest haven't had theirs yet.
      invariant every at in lower..upper { have_landed(landings[at], load, at, upper + 1) }

      area = block.area_on(load[lower].block)
      landing = Landing { top: block, weight: weights[lower] }
      proof one_more_lands(landings[lower], load, lower, upper, landing)
      if area == 0 { continue }
      if not can_bear(load[lower].item.pressure_limit, landing.weight, area) { return false }

      landings[lower].push(landing)
    }
  }

  true
}

// What a piece puts on each of the earlier ones, when these weights have landed on it.
fn weights_under(piece: Placement, landings: [Landing], earlier: [Placement]) -> List<Int> {
  claim result.size == earlier.size
  claim every at in 0..earlier.size {
    result[at] == weight_from(piece, landings, earlier[at].block, earlier)
  }

  block = piece.block
  supports = earlier.filter(lower => block.rests_on(lower.block))
  area = supports.sum(lower => Int(block.area_on(lower.block)))
  prove area == area_below(block, earlier)
  patches = landings.map(landing => Patch {
    top: landing.top,
    middle: block,
    unsupported_area: area_without_support(block, landing.top, supports),
    resting_area: area,
  })

  prove every at in 0..landings.size {
    patches[at].unsupported_area == unsupported_area(block, landings[at].top, earlier)
  }

  var weights = List.filled(earlier.size, 0)
  for at, lower in earlier {
    invariant every each in 0..earlier.size {
      weights[each]
        == if each < at { weight_from(piece, landings, earlier[each].block, earlier) } else { 0 }
    }

    if not block.rests_on(lower.block) { continue }
    var weight = share(piece.item.weight * specks_per_gram, block.area_on(lower.block), area)
    for count, landing in landings {
      invariant weight == weight_from(piece, landings[..count], lower.block, earlier)

      weight += patches[count].passes(landing.weight, lower.block)
    }

    weights[at] = weight
  }

  weights
}

fn area_without_support(middle: Block, top: Block, supports: [Placement]) -> Int {
  claim result == unsupported_area(middle, top, supports)

  top.area_on(middle) - supports.sum(lower => Int(top.area_over(middle, lower.block)))
}
