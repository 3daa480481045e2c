// Lemmas about how weight passes down.
part of pressure

// What a piece puts on `lower`, when these weights have landed on it.
spec fn weight_from(
  piece: Placement,
  landings: [Landing],
  lower: Block,
  others: [Placement],
) -> Int {
  own_share(piece, lower, others) + landings.sum(
    landing => passed_through(landing.weight, lower, piece.block, landing.top, others)
  )
}

// The landings on the piece at `at` stand for all that the pieces from `first` on put on it.
spec fn have_landed(landings: [Landing], load: [Placement], at: Int, first: Int) -> Bool {
  opaque

  require 0 <= at < first <= load.size

  every lower in 0..at {
    weight_from(load[at], landings, load[lower].block, load[..at])
      == weight_between(load, lower, at, first)
  }
}

proof fn one_more_lands(
  landings: [Landing],
  load: [Placement],
  at: Int,
  top: Int,
  landing: Landing,
) {
  require 0 <= at < top < load.size, have_landed(landings, load, at, top + 1)
  require landing.top == load[top].block, landing.weight == weight_between(load, at, top, top + 1)
  claim have_landed(landings + [landing], load, at, top)
  claim if landing.weight == 0 { have_landed(landings, load, at, top) }
}

proof fn more_weight_is_a_larger_share(less: Int, more: Int, part: Int, whole: Int) {
  require 0 <= less <= more
  claim exact_share(less, part, whole) <= exact_share(more, part, whole)
}

proof fn more_weight_passes_more(
  less: Int,
  more: Int,
  bottom: Block,
  middle: Block,
  top: Block,
  others: [Placement],
) {
  require 0 <= less <= more
  claim passed_through(less, bottom, middle, top, others)
    <= passed_through(more, bottom, middle, top, others)

  patch = contact_area(middle, top)
  unsupported = unsupported_area(middle, top, others)
  more_weight_is_a_larger_share(less, more, column_area(bottom, middle, top), patch)
  more_weight_is_a_larger_share(less, more, unsupported, patch)
  more_weight_is_a_larger_share(
    exact_share(less, unsupported, patch),
    exact_share(more, unsupported, patch),
    contact_area(bottom, middle),
    area_below(middle, others),
  )
}

pub proof fn unloading_crushes_nothing(load: [Placement], aboard: Size) {
  require aboard <= load.size, crushes_nothing(load)
  claim crushes_nothing(load[..aboard])

  prove every upper in 0..aboard { is_borne(load[..aboard], upper) } by {
    prove every lower in 0..upper { holds_up(load[..aboard], lower, upper) } by {
      unloading_only_lightens(load, aboard, lower, upper, upper + 1)
    }
  }
}

proof fn unloading_only_lightens(
  load: [Placement],
  aboard: Size,
  lower: Int,
  upper: Int,
  first: Int,
) {
  require 0 <= lower < upper < first <= aboard <= load.size
  decreases aboard - first
  claim weight_between(load[..aboard], lower, upper, first)
    <= weight_between(load, lower, upper, first)

  if first < aboard {
    unloading_only_lightens(load, aboard, lower, upper, first + 1)
    unloading_only_lightens(load, aboard, upper, first, first + 1)
    more_weight_passes_more(
      weight_between(load[..aboard], upper, first, first + 1),
      weight_between(load, upper, first, first + 1),
      load[lower].block,
      load[upper].block,
      load[first].block,
      load[..upper],
    )
  }
}

// A piece doesn't shield what's under it. If `top` rests only on `middle`, and all of that patch
// is over `bottom`, then `bottom` can bear the whole of `top`, beside its share of `middle`.
pub proof fn weight_reaches_the_bottom(load: [Placement], bottom: Size, middle: Size, top: Size) {
  require bottom < middle < top < load.size, crushes_nothing(load)
  require contact(load[middle], load[top]) == resting_area(load, top) > 0
  require column_area(load[bottom].block, load[middle].block, load[top].block)
    == resting_area(load, top)
  claim load[top].item.weight * specks_per_gram
      + own_share(load[middle], load[bottom].block, load[..middle])
    <= capacity(load[bottom], load[middle].block)

  carries_all_of(load, bottom, middle, middle + 1, top)
}

proof fn carries_all_of(load: [Placement], bottom: Int, middle: Int, first: Int, top: Int) {
  require 0 <= bottom < middle < first <= top < load.size
  require contact(load[middle], load[top]) == resting_area(load, top) > 0
  require column_area(load[bottom].block, load[middle].block, load[top].block)
    == resting_area(load, top)
  decreases top - first
  claim weight_between(load, bottom, middle, first)
    >= load[top].item.weight * specks_per_gram
      + own_share(load[middle], load[bottom].block, load[..middle])

  if first < top {
    carries_all_of(load, bottom, middle, first + 1, top)
  } else {
    landed = weight_between(load, middle, top, top + 1)
    a_share_is_never_short(
      load[top].item.weight * specks_per_gram,
      resting_area(load, top),
      resting_area(load, top),
    )
    a_share_is_never_short(landed, resting_area(load, top), resting_area(load, top))
  }
}

pub proof fn every_support_bears_something(load: [Placement], lower: Size, upper: Size) {
  require lower < upper < load.size, crushes_nothing(load)
  require load[upper].block.rests_on(load[lower].block), load[upper].item.weight > 0
  claim load[lower].item.pressure_limit > 0

  part = contact(load[lower], load[upper])

  // However small the patch, its share isn't rounded down to nothing.
  a_share_is_never_short(load[upper].item.weight * specks_per_gram, part, resting_area(load, upper))
}

proof fn a_share_is_never_short(weight: Int, part: Int, whole: Int) {
  require weight >= 0, whole > 0
  claim exact_share(weight, part, whole) * whole >= weight * part
  claim if part == whole { exact_share(weight, part, whole) == weight }
}

// If nothing is in midair, then sharing weight out loses none of it.
pub proof fn no_weight_is_lost(load: [Placement]) {
  require every at in 0..load.size { load[at].block.z.start == 0 or resting_area(load, at) > 0 }
  claim weight_on_floor(load, load.size) >= load.sum(piece => piece.item.weight) * specks_per_gram

  if load.size > 0 { first_pieces_reach_the_floor(load, load.size) }
}

// The pieces before `first` put their own weight on the floor, and all that the rest pass to them.
proof fn first_pieces_reach_the_floor(load: [Placement], first: Int) {
  require 0 <= first <= load.size
  require every at in 0..load.size { load[at].block.z.start == 0 or resting_area(load, at) > 0 }
  decreases first
  claim weight_on_floor(load, first)
    >= range_list(0, first).sum(at => pressing_weight(load, at, first))

  if first > 0 {
    upper = first - 1
    first_pieces_reach_the_floor(load, upper)
    prove range_list(0, upper).sum(at => pressing_weight(load, at, upper))
      == range_list(0, upper).sum(at => pressing_weight(load, at, first))
        + range_list(0, upper).sum(at => weight_between(load, at, upper, first))
    if resting_area(load, upper) > 0 { supports_take_it_all(load, upper, first) }
  }
}

proof fn supports_take_it_all(load: [Placement], upper: Int, first: Int) {
  require 0 <= upper < first <= load.size, resting_area(load, upper) > 0
  decreases load.size - first
  claim range_list(0, upper).sum(at => weight_between(load, at, upper, first))
    >= pressing_weight(load, upper, first)

  block = load[upper].block
  if first == load.size {
    weight = load[upper].item.weight * specks_per_gram
    sharing_by_area_loses_nothing(weight, block, load[..upper])
    prove range_list(0, upper).sum(at => weight_between(load, at, upper, first))
      == load[..upper].sum(
        lower => exact_share(
          weight,
          contact_area(lower.block, block),
          area_below(block, load[..upper]),
        )
      )
  } else {
    landed = weight_between(load, upper, first, first + 1)
    top = load[first].block
    supports_take_it_all(load, upper, first + 1)
    prove range_list(0, upper).sum(at => weight_between(load, at, upper, first))
      == range_list(0, upper).sum(at => weight_between(load, at, upper, first + 1))
        + load[..upper].sum(lower => passed_through(landed, lower.block, block, top, load[..upper]))
    if landed > 0 {
      passing_through_loses_nothing(landed, block, top, load[..upper])
    }
  }
}

proof fn passing_through_loses_nothing(
  weight: Int,
  middle: Block,
  top: Block,
  others: [Placement],
) {
  require weight >= 0, contact_area(middle, top) > 0, area_below(middle, others) > 0
  claim others.sum(lower => passed_through(weight, lower.block, middle, top, others)) >= weight

  patch = contact_area(middle, top)
  shared_out = exact_share(weight, unsupported_area(middle, top, others), patch)
  straight_down =
    others.sum(lower => exact_share(weight, column_area(lower.block, middle, top), patch))
  shares_add_up(weight, others, lower => column_area(lower.block, middle, top), patch)

  // The columns and the unsupported part make up the whole patch.
  a_share_is_never_short(weight, unsupported_area(middle, top, others), patch)
  prove (straight_down + shared_out) * patch >= weight * patch
  sharing_by_area_loses_nothing(shared_out, middle, others)
  prove others.sum(lower => passed_through(weight, lower.block, middle, top, others))
    == straight_down + others.sum(
      lower => exact_share(
        shared_out,
        contact_area(lower.block, middle),
        area_below(middle, others),
      )
    )
}

proof fn sharing_by_area_loses_nothing(weight: Int, block: Block, others: [Placement]) {
  require weight >= 0, area_below(block, others) > 0
  claim others.sum(
    lower => exact_share(weight, contact_area(lower.block, block), area_below(block, others))
  ) >= weight

  shares_add_up(
    weight,
    others,
    lower => contact_area(lower.block, block),
    area_below(block, others),
  )
}

proof fn shares_add_up(weight: Int, supports: [Placement], part: fn(Placement) -> Int, whole: Int) {
  require weight >= 0, whole > 0
  claim supports.sum(lower => exact_share(weight, part(lower), whole)) * whole
    >= weight * supports.sum(part)

  if supports.last() is some(last) {
    shares_add_up(weight, supports[..supports.size - 1], part, whole)
  }
}

// The same rule, for running totals that are kept in any order. A tally has the number by which
// burdens know a piece.
pub spec data Tally { piece: Placement, number: Int }

pub spec fn owed(burdens: [Burden], upper: Int, lower: Int) -> Int {
  burdens.sum(burden => if burden.upper == upper and burden.lower == lower {
    burden.weight
  } else {
    0
  })
}

// What `upper` passes to `lower`, of the burdens that `tops` put on it.
pub spec fn passed_on(
  lower: Block,
  upper: Tally,
  tops: [Tally],
  others: [Placement],
  burdens: [Burden],
) -> Int {
  tops.sum(
    top => passed_through(
      owed(burdens, top.number, upper.number),
      lower,
      upper.piece.block,
      top.piece.block,
      others,
    )
  )
}

// The weight between the two is either in `done`, which the lower can bear, or still `pending`.
pub spec fn is_tallied(
  lower: Tally,
  upper: Tally,
  tallies: [Tally],
  others: [Placement],
  done: [Burden],
  pending: [Burden],
) -> Bool {
  opaque

  weight = owed(done, upper.number, lower.number)
  weight <= capacity(lower.piece, upper.piece.block)
    and weight + owed(pending, upper.number, lower.number)
      == own_share(upper.piece, lower.piece.block, others)
        + passed_on(lower.piece.block, upper, tallies, others, done)
}

pub spec fn tallies_hold(tallies: [Tally], others: [Placement], burdens: [Burden]) -> Bool {
  opaque

  every upper in tallies {
    every lower in tallies { is_tallied(lower, upper, tallies, others, burdens, []) }
  }
}

// The burdens include the weight of `added`, which isn't one of the tallies yet.
pub spec fn tallies_carry(
  tallies: [Tally],
  added: Tally,
  others: [Placement],
  done: [Burden],
  pending: [Burden],
) -> Bool {
  opaque

  all = tallies + [added]
  every upper in 0..all.size {
    every lower in 0..tallies.size {
      is_tallied(all[lower], all[upper], all, others, done, pending)
    }
  }
}

pub spec fn tallied(tallies: [Tally]) -> [Placement] { tallies.map(tally => tally.piece) }

pub proof fn tallies_hold_in_any_order(tallies: [Tally], reordered: [Tally], burdens: [Burden]) {
  require tallies_hold(tallies, tallied(tallies), burdens), is_permutation(reordered, tallies)
  claim tallies_hold(reordered, tallied(reordered), burdens)

  prove every upper in reordered {
    every lower in reordered {
      is_tallied(lower, upper, reordered, tallied(reordered), burdens, [])
    }
  } by {
    same_supports_take_the_same(
      lower,
      upper,
      tallies,
      tallied(tallies),
      tallied(reordered),
      burdens,
    )
  }
}

proof fn same_supports_take_the_same(
  lower: Tally,
  upper: Tally,
  tallies: [Tally],
  these: [Placement],
  those: [Placement],
  burdens: [Burden],
) {
  spec block = upper.piece.block

  require is_tallied(lower, upper, tallies, these, burdens, [])
  require area_below(block, these) == area_below(block, those)
  require every top: Block {
    unsupported_area(block, top, these) == unsupported_area(block, top, those)
  }

  claim is_tallied(lower, upper, tallies, those, burdens, [])

  prove passed_on(lower.piece.block, upper, tallies, these, burdens)
    == passed_on(lower.piece.block, upper, tallies, those, burdens)
}

pub proof fn one_more_tally_holds(
  tallies: [Tally],
  added: Tally,
  others: [Placement],
  burdens: [Burden],
) {
  require tallies_carry(tallies, added, others, burdens, [])
  require every tally in tallies { not tally.piece.block.rests_on(added.piece.block) }
  require every burden in burdens { burden.lower != added.number }
  claim tallies_hold(tallies + [added], others + [added.piece], burdens)

  all = tallies + [added]
  prove every upper in 0..all.size {
    every lower in 0..all.size {
      is_tallied(all[lower], all[upper], all, others + [added.piece], burdens, [])
    }
  } by {
    if lower == tallies.size {
      prove passed_on(added.piece.block, all[upper], all, others, burdens) == 0
    }

    same_supports_take_the_same(
      all[lower],
      all[upper],
      all,
      others,
      others + [added.piece],
      burdens,
    )
  }
}

pub proof fn tallies_show_nothing_is_crushed(tallies: [Tally], burdens: [Burden]) {
  require tallies_hold(tallies, tallied(tallies), burdens),
    supports_come_first(blocks_in(tallied(tallies)))
  claim crushes_nothing(tallied(tallies))

  prove every upper in 0..tallies.size {
    every lower in 0..upper { holds_up(tallied(tallies), lower, upper) }
  } by {
    only_later_pieces_press(tallies, burdens, lower, upper)
    tallies_give_the_weight(tallies, burdens, lower, upper, upper + 1)
  }
}

proof fn only_earlier_pieces_support(load: [Placement], at: Int, top: Block) {
  require 0 <= at < load.size, supports_come_first(blocks_in(load))

  spec block = load[at].block
  claim area_below(block, load) == area_below(block, load[..at])
  claim unsupported_area(block, top, load) == unsupported_area(block, top, load[..at])

  prove every later in load[at..] { not block.rests_on(later.block) }
}

proof fn only_later_pieces_press(tallies: [Tally], burdens: [Burden], lower: Int, upper: Int) {
  spec load = tallied(tallies)

  require 0 <= lower < upper < tallies.size
  require tallies_hold(tallies, load, burdens), supports_come_first(blocks_in(load))

  spec weight = owed(burdens, tallies[upper].number, tallies[lower].number)
  claim weight <= capacity(load[lower], load[upper].block)
  claim weight
    == own_share(load[upper], load[lower].block, load)
      + passed_on(load[lower].block, tallies[upper], tallies[upper + 1..], load, burdens)

  prove is_tallied(tallies[lower], tallies[upper], tallies, load, burdens, [])
  prove every earlier in 0..upper + 1 { contact(load[upper], load[earlier]) == 0 }
  prove passed_on(load[lower].block, tallies[upper], tallies[..upper + 1], load, burdens) == 0
}

proof fn tallies_give_the_weight(
  tallies: [Tally],
  burdens: [Burden],
  lower: Int,
  upper: Int,
  first: Int,
) {
  spec load = tallied(tallies)

  require 0 <= lower < upper < first <= tallies.size
  require tallies_hold(tallies, load, burdens), supports_come_first(blocks_in(load))
  decreases tallies.size - first

  claim weight_between(load, lower, upper, first)
    == own_share(load[upper], load[lower].block, load)
      + passed_on(load[lower].block, tallies[upper], tallies[first..], load, burdens)

  if first < tallies.size {
    tallies_give_the_weight(tallies, burdens, lower, upper, first + 1)
    tallies_give_the_weight(tallies, burdens, upper, first, first + 1)
    only_earlier_pieces_support(load, upper, load[first].block)
    only_later_pieces_press(tallies, burdens, upper, first)
  }
}
