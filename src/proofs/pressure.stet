// Lemmas about how weight passes down.
part of pressure

pub proof fn unloading_crushes_nothing(load: [Placement], aboard: Size) {
  require aboard <= load.size, crushes_nothing(load)
  claim crushes_nothing(load[..aboard])

  prove every upper in 0..aboard { is_borne(load[..aboard], upper) } by {
    unloading_only_lightens(load, aboard, upper, upper + 1)
  }
}

proof fn unloading_only_lightens(load: [Placement], aboard: Size, at: Int, first: Int) {
  require 0 <= at < first <= aboard <= load.size
  decreases aboard - first
  claim pressing_weight(load[..aboard], at, first) <= pressing_weight(load, at, first)

  if first < aboard {
    unloading_only_lightens(load, aboard, at, first + 1)
    unloading_only_lightens(load, aboard, first, first + 1)
  }
}

// A piece doesn't shield what's under it. If `top` rests only on `middle`, then whatever `middle`
// rests on can bear the weight of both.
pub proof fn weight_reaches_the_bottom(load: [Placement], bottom: Size, middle: Size, top: Size) {
  require bottom < middle < top < load.size, crushes_nothing(load)
  require contact(load[bottom], load[middle]) > 0
  require contact(load[middle], load[top]) == resting_area(load, top) > 0
  claim (load[middle].item.weight + load[top].item.weight) * 10_000
    <= load[bottom].item.pressure_limit * resting_area(load, middle)

  carries_all_of(load, middle, middle + 1, top)
}

proof fn carries_all_of(load: [Placement], lower: Int, first: Int, upper: Int) {
  require 0 <= lower < first <= upper < load.size
  require contact(load[lower], load[upper]) == resting_area(load, upper) > 0
  decreases upper - first
  claim pressing_weight(load, lower, first) >= load[lower].item.weight + load[upper].item.weight

  if first < upper { carries_all_of(load, lower, first + 1, upper) }
}

// If nothing is in midair, then sharing weight out loses none of it.
pub proof fn no_weight_is_lost(load: [Placement]) {
  require every at in 0..load.size { load[at].block.z.start == 0 or resting_area(load, at) > 0 }
  claim weight_on_floor(load, load.size) >= load.sum(piece => piece.item.weight)

  if load.size > 0 { first_pieces_reach_the_floor(load, load.size) }
}

// The pieces before `first` put their own weight on the floor, and all that the rest pass to them.
proof fn first_pieces_reach_the_floor(load: [Placement], first: Int) {
  require 0 <= first <= load.size
  require every at in 0..load.size { load[at].block.z.start == 0 or resting_area(load, at) > 0 }
  decreases first
  claim weight_on_floor(load, first)
    >= range_list(0, first).sum(at => pressing_weight(load, at, first))

  if first > 0 {
    upper = first - 1
    first_pieces_reach_the_floor(load, upper)
    weight = pressing_weight(load, upper, first)
    area = resting_area(load, upper)
    prove range_list(0, upper).sum(at => pressing_weight(load, at, upper))
      == range_list(0, upper).sum(at => pressing_weight(load, at, first))
        + load[..upper].sum(lower => exact_share(weight, contact(lower, load[upper]), area))
    if area > 0 { shares_add_up(load[..upper], load[upper], weight, area) }
  }
}

proof fn shares_add_up(supports: [Placement], upper: Placement, weight: Int, area: Int) {
  require weight >= 0, area > 0
  claim supports.sum(lower => exact_share(weight, contact(lower, upper), area)) * area
    >= weight * supports.sum(lower => contact(lower, upper))

  if supports.last() is some(last) {
    shares_add_up(supports[..supports.size - 1], upper, weight, area)
  }
}

// The same rule, for running totals that are kept in any order. A tally has the area on which a
// piece rests, and the weight with which it presses.
pub spec data Tally { piece: Placement, area: Int, weight: Int }

pub spec fn tallies_hold(tallies: [Tally]) -> Bool {
  (every tally in tallies { tally.area == area_below(tally.piece.block, tallies) })
    and (every tally in tallies { tally.weight == weight_from(tally.piece, tallies) })
    and every upper in tallies { is_borne_by(upper, tallies) }
}

pub spec fn area_below(block: Block, tallies: [Tally]) -> Int {
  tallies.sum(lower => contact_area(lower.piece.block, block))
}

pub spec fn weight_from(piece: Placement, tallies: [Tally]) -> Int {
  piece.item.weight + tallies.sum(upper => passed_down(upper, piece.block))
}

pub spec fn passed_down(upper: Tally, lower: Block) -> Int {
  exact_share(upper.weight, contact_area(lower, upper.piece.block), upper.area)
}

pub spec fn is_borne_by(upper: Tally, tallies: [Tally]) -> Bool {
  every lower in tallies {
    contact(lower.piece, upper.piece) == 0
      or upper.weight * 10_000 <= lower.piece.item.pressure_limit * upper.area
  }
}

pub spec fn tallied(tallies: [Tally]) -> [Placement] { tallies.map(tally => tally.piece) }

pub proof fn tallies_hold_in_any_order(tallies: [Tally], reordered: [Tally]) {
  require tallies_hold(tallies), is_permutation(reordered, tallies)
  claim tallies_hold(reordered)
}

pub proof fn tallies_show_nothing_is_crushed(tallies: [Tally]) {
  require tallies_hold(tallies), supports_come_first(blocks_in(tallied(tallies)))
  claim crushes_nothing(tallied(tallies))

  prove every at in 0..tallies.size { is_borne(tallied(tallies), at) } by {
    only_earlier_pieces_support(tallies, at)
    only_later_pieces_press(tallies, at)
    tallies_give_pressing_weight(tallies, at, at + 1)
  }
}

proof fn only_earlier_pieces_support(tallies: [Tally], at: Int) {
  require 0 <= at < tallies.size,
    tallies_hold(tallies),
    supports_come_first(blocks_in(tallied(tallies)))
  claim tallies[at].area == resting_area(tallied(tallies), at)

  block = tallies[at].piece.block
  prove area_below(block, tallies[at..]) == 0
}

proof fn only_later_pieces_press(tallies: [Tally], at: Int) {
  require 0 <= at < tallies.size,
    tallies_hold(tallies),
    supports_come_first(blocks_in(tallied(tallies)))
  claim tallies[at].weight == weight_from(tallies[at].piece, tallies[at + 1..])

  block = tallies[at].piece.block
  prove every earlier in 0..at + 1 { passed_down(tallies[earlier], block) == 0 }
}

proof fn tallies_give_pressing_weight(tallies: [Tally], at: Int, first: Int) {
  require 0 <= at < first <= tallies.size,
    tallies_hold(tallies),
    supports_come_first(blocks_in(tallied(tallies)))
  decreases tallies.size - first
  claim pressing_weight(tallied(tallies), at, first)
    == weight_from(tallies[at].piece, tallies[first..])

  if first < tallies.size {
    tallies_give_pressing_weight(tallies, at, first + 1)
    tallies_give_pressing_weight(tallies, first, first + 1)
    only_earlier_pieces_support(tallies, first)
    only_later_pieces_press(tallies, first)
  }
}

// The tallies include all that's passed down from `added`, which isn't one of them yet.
pub spec fn tallies_carry(tallies: [Tally], added: Tally) -> Bool {
  (every tally in tallies { tally.area == area_below(tally.piece.block, tallies) })
    and (every tally in tallies {
      tally.weight == weight_from(tally.piece, tallies) + passed_down(added, tally.piece.block)
    })
    and (every upper in tallies { is_borne_by(upper, tallies) })
    and is_borne_by(added, tallies)
}

pub proof fn one_more_tally_holds(tallies: [Tally], added: Tally) {
  require tallies_carry(tallies, added)
  require added.area == area_below(added.piece.block, tallies),
    added.weight == added.piece.item.weight
  require every tally in tallies { not tally.piece.block.rests_on(added.piece.block) }
  claim tallies_hold(tallies + [added])

  prove every tally in tallies { passed_down(tally, added.piece.block) == 0 }
}
