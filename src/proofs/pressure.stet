// Lemmas about how weight passes down.
part of pressure

pub proof fn unloading_crushes_nothing(load: [Placement], aboard: Size) {
  require aboard <= load.size, crushes_nothing(load)
  claim crushes_nothing(load[..aboard])

  prove every upper in 0..aboard { is_borne(load[..aboard], upper) } by {
    unloading_only_lightens(load, aboard, upper, upper + 1)
  }
}

proof fn unloading_only_lightens(load: [Placement], aboard: Size, at: Int, first: Int) {
  require 0 <= at < first <= aboard <= load.size
  decreases aboard - first
  claim pressing_weight(load[..aboard], at, first) <= pressing_weight(load, at, first)

  if first < aboard {
    unloading_only_lightens(load, aboard, at, first + 1)
    unloading_only_lightens(load, aboard, first, first + 1)
  }
}

// A piece doesn't shield what's under it. If `top` rests only on `middle`, then whatever `middle`
// rests on can bear the weight of both.
pub proof fn weight_reaches_the_bottom(load: [Placement], bottom: Size, middle: Size, top: Size) {
  require bottom < middle < top < load.size, crushes_nothing(load)
  require contact(load[bottom], load[middle]) > 0
  require contact(load[middle], load[top]) == resting_area(load, top) > 0
  claim (load[middle].item.weight + load[top].item.weight) * 10_000
    <= load[bottom].item.pressure_limit * resting_area(load, middle)

  carries_all_of(load, middle, middle + 1, top)
}

proof fn carries_all_of(load: [Placement], lower: Int, first: Int, upper: Int) {
  require 0 <= lower < first <= upper < load.size
  require contact(load[lower], load[upper]) == resting_area(load, upper) > 0
  decreases upper - first
  claim pressing_weight(load, lower, first) >= load[lower].item.weight + load[upper].item.weight

  if first < upper { carries_all_of(load, lower, first + 1, upper) }
}

// If nothing is in midair, then sharing weight out loses none of it.
pub proof fn no_weight_is_lost(load: [Placement]) {
  require every at in 0..load.size { load[at].block.z.start == 0 or resting_area(load, at) > 0 }
  claim weight_on_floor(load, load.size) >= load.sum(piece => piece.item.weight)

  if load.size > 0 { first_pieces_reach_the_floor(load, load.size) }
}

// The pieces before `first` put their own weight on the floor, and all that the rest pass to them.
proof fn first_pieces_reach_the_floor(load: [Placement], first: Int) {
  require 0 <= first <= load.size
  require every at in 0..load.size { load[at].block.z.start == 0 or resting_area(load, at) > 0 }
  decreases first
  claim weight_on_floor(load, first)
    >= range_list(0, first).sum(at => pressing_weight(load, at, first))

  if first > 0 {
    upper = first - 1
    first_pieces_reach_the_floor(load, upper)
    weight = pressing_weight(load, upper, first)
    area = resting_area(load, upper)
    prove range_list(0, upper).sum(at => pressing_weight(load, at, upper))
      == range_list(0, upper).sum(at => pressing_weight(load, at, first))
        + load[..upper].sum(lower => exact_share(weight, contact(lower, load[upper]), area))
    if area > 0 { shares_add_up(load[..upper], load[upper], weight, area) }
  }
}

proof fn shares_add_up(supports: [Placement], upper: Placement, weight: Int, area: Int) {
  require weight >= 0, area > 0
  claim supports.sum(lower => exact_share(weight, contact(lower, upper), area)) * area
    >= weight * supports.sum(lower => contact(lower, upper))

  if supports.last() is some(last) {
    shares_add_up(supports[..supports.size - 1], upper, weight, area)
    prove exact_share(weight, contact(last, upper), area) * area >= weight * contact(last, upper)
  }
}
