// What follows from a plan's being safe, put in terms of the harm that can't happen. README.md's
// list of what's proved rests on these.
part of plan

spec fn fills(block: Block, x: Int, y: Int, z: Int) -> Bool {
  block.x.start <= x < block.x.end
    and block.y.start <= y < block.y.end
    and block.z.start <= z < block.z.end
}

// Take any point of a piece, and go any distance from it toward the door or the roof. You never
// meet a piece that's for a later stop, or that's still aboard when this one goes in or comes out.
pub proof fn nothing_has_to_be_shifted(
  plan: Plan,
  a: Size,
  b: Size,
  x: Int,
  y: Int,
  z: Int,
  distance: Size,
) {
  require a < plan.load.size, b < plan.load.size, fills(plan.load[a].block, x, y, z)
  require plan.load[b].item.stop > plan.load[a].item.stop or b < a
  claim not fills(plan.load[b].block, x + distance, y, z)
    and not fills(plan.load[b].block, x, y, z + distance)
}

// A marked piece comes off before any of that customer's other goods. None of those is above it,
// between it and the door, or anywhere else on its way out.
pub proof fn marked_pieces_are_never_buried(
  plan: Plan,
  a: Size,
  b: Size,
  x: Int,
  y: Int,
  z: Int,
  distance: Size,
) {
  require a < plan.load.size, b < plan.load.size

  spec marked = plan.load[a]
  spec other = plan.load[b]

  require marked.item.stop == other.item.stop, marked.item.is_last_on, not other.item.is_last_on

  claim b < a and not way_out.runs_into(marked.block, other.block, plan.job.truck)
  claim if fills(marked.block, x, y, z) {
    not fills(other.block, x + distance, y, z) and not fills(other.block, x, y, z + distance)
  }
}

// The point is inside the truck or in line with the open door, and isn't in a fixture, or in a
// piece that's aboard when piece `a` goes in or comes out. If that's marked, then all of its stop's
// unmarked pieces are aboard.
spec fn is_clear(plan: Plan, a: Size, x: Int, y: Int, z: Int) -> Bool {
  require a < plan.load.size

  (space, door) = (plan.job.truck.space, plan.job.truck.door)
  frame = (space.width - door.width) / 2
  if x >= space.length {
    return frame <= y < frame + door.width and 0 <= z < door.height
  }

  0 <= y < space.width
    and 0 <= z < space.height
    and (every fixture in plan.job.truck.fixtures { not fills(fixture.block, x, y, z) })
    and every b in 0..plan.load.size {
      if b < a or comes_off_before(plan.load[a].item, plan.load[b].item) {
        not fills(plan.load[b].block, x, y, z)
      }
    }
}

// Each piece can be raised, carried back, moved sideways, lowered and taken through the door, and
// no point of it ever meets the truck or other freight. That includes where it stands.
pub proof fn nothing_is_run_into(plan: Plan, a: Size, x: Int, y: Int, z: Int, step: Int) {
  require a < plan.load.size, fills(plan.load[a].block, x, y, z)

  spec block = plan.load[a].block
  spec truck = plan.job.truck
  spec up = way_out.floor_when_carried(block, truck.fixtures) - block.z.start
  spec back = truck.space.length - block.x.end
  spec right = way_out.left_at_door(block, truck) - block.y.start
  spec down = block.z.start + up - way_out.floor_at_door(block, truck)

  claim up >= 0 and back >= 0 and down >= 0
  claim if 0 <= step <= up { is_clear(plan, a, x, y, z + step) }
  claim if 0 <= step <= back { is_clear(plan, a, x + step, y, z + up) }
  claim if min(right, 0) <= step <= max(right, 0) { is_clear(plan, a, x + back, y + step, z + up) }
  claim if 0 <= step <= down { is_clear(plan, a, x + back, y + right, z + up - step) }
  claim if 0 <= step { is_clear(plan, a, x + back + step, y + right, z + up - down) }
}

// The strip is clear from the door to within a meter of piece `a`, from the floor to the roof, of
// any later stop's goods. If that's marked, it's clear of its owner's other goods too.
spec fn can_walk_in(plan: Plan, a: Size, left: Int) -> Bool {
  require a < plan.load.size

  (piece, room) = (plan.load[a], plan.job.truck.space.width)
  right = left + min(500, room)
  0 <= left <= piece.block.y.end
    and piece.block.y.start <= right <= room
    and every other in plan.load {
      is_owners = other.item.stop == piece.item.stop and not other.item.is_last_on
      if other.item.stop > piece.item.stop or (piece.item.is_last_on and is_owners) {
        every x in piece.block.x.end + 1000..plan.job.truck.space.length {
          every y in left..right { not fills(other.block, x, y, other.block.z.start) }
        }
      }
    }
}

// The crew can walk in to every piece without shifting anything that comes off after it.
pub proof fn every_piece_can_be_fetched(plan: Plan, a: Size) {
  require a < plan.load.size
  claim any left: Int { can_walk_in(plan, a, left) }
}

// If a piece is carried over any point of a later stop's freight that's more than 50 cm beyond
// where it stood, then it counts as a lift, wherever that freight starts.
pub proof fn no_long_crossing_is_missed(plan: Plan, a: Size, b: Size, x: Int, y: Int, z: Int) {
  require a < plan.load.size, b < plan.load.size, fills(plan.load[b].block, x, y, z)
  require plan.load[b].item.stop > plan.load[a].item.stop

  spec block = plan.load[a].block

  require x >= block.x.end + 500, block.y.start <= y < block.y.end
  require z < way_out.floor_when_carried(block, plan.job.truck.fixtures)

  claim plan.is_lift(plan.load[a])
}

// The fixtures, and then the first `aboard` pieces. Those are what's on the truck partway through
// loading, and after each delivery.
pub spec fn Plan.standing(self, aboard: Int) -> [Placement] {
  require 0 <= aboard <= @load.size

  with_fixtures(@load[..aboard], @job.truck)
}

// No piece or fixture is crushed, however many pieces are aboard.
pub proof fn nothing_is_ever_crushed(plan: Plan, aboard: Size) {
  require aboard <= plan.load.size
  claim pressure.crushes_nothing(plan.standing(aboard))

  pressure.unloading_crushes_nothing(
    plan.standing(plan.load.size),
    plan.job.truck.fixtures.size + aboard,
  )
}

// Nothing that has any weight is ever set on a piece or a fixture that can bear none, in whatever
// order the two are loaded.
pub proof fn the_most_fragile_stay_bare(plan: Plan, fragile: Size, other: Size) {
  spec all = plan.standing(plan.load.size)

  require fragile < all.size, other < all.size
  require all[fragile].item.pressure_limit == 0, all[other].item.weight > 0

  claim not all[other].block.rests_on(all[fragile].block)

  if fragile < other and all[other].block.rests_on(all[fragile].block) {
    pressure.every_support_bears_something(all, fragile, other)
  }
}

// A board doesn't shield what's under it. If `top` stands on `middle` alone, and wholly over a
// piece or a fixture that `middle` rests on, then that can bear all of `top`, whatever else holds
// up `middle`.
pub proof fn a_support_bears_what_stands_over_it(
  plan: Plan,
  bottom: Size,
  middle: Size,
  top: Size,
) {
  spec all = plan.standing(plan.load.size)

  require bottom < middle < top < all.size

  spec low = all[bottom].block
  spec board = all[middle].block
  spec high = all[top].block

  require board.rests_on(low), low.x.contains(high.x), low.y.contains(high.y)
  require contact_area(board, high) == pressure.resting_area(all, top) > 0

  claim all[top].item.weight * 10_000 <= all[bottom].item.pressure_limit * contact_area(low, board)

  pressure.weight_reaches_the_bottom(all, bottom, middle, top)
}

// However many pieces are aboard, each is on the floor, or has pieces or fixtures under three
// quarters of its base.
pub proof fn nothing_ever_floats(plan: Plan, aboard: Size, at: Size) {
  require at < aboard <= plan.load.size, plan.load[at].block.z.start > 0

  spec block = plan.load[at].block
  claim plan.standing(aboard).sum(lower => contact_area(lower.block, block)) * 4
    >= (block.x.end - block.x.start) * (block.y.end - block.y.start) * 3

  unloading_keeps_balance(plan, aboard)
  balance.balanced_blocks_are_held_up(
    blocks_in(plan.standing(aboard)),
    plan.job.truck.fixtures.size + at,
  )
}

// However many pieces are aboard, none can tip, whatever the pieces weigh.
pub proof fn nothing_ever_tips(plan: Plan, aboard: Size, at: Size) {
  require at < aboard <= plan.load.size, plan.load[at].block.z.start > 0
  claim balance.cannot_tip(plan.load[at].block, blocks_in(plan.standing(aboard)))

  unloading_keeps_balance(plan, aboard)
  balance.balanced_blocks_cannot_tip(
    blocks_in(plan.standing(aboard)),
    plan.job.truck.fixtures.size + at,
  )
}

proof fn unloading_keeps_balance(plan: Plan, aboard: Size) {
  require aboard <= plan.load.size
  claim balance.is_balanced(blocks_in(plan.standing(aboard)))

  balance.unloading_keeps_balance(
    blocks_in(plan.standing(plan.load.size)),
    plan.job.truck.fixtures.size + aboard,
  )
}

// All the weight that's aboard is passed down to the floor or a fixture, so none escapes the test
// for crushing.
pub proof fn all_weight_reaches_the_floor(plan: Plan, aboard: Size) {
  require aboard <= plan.load.size

  spec all = plan.standing(aboard)
  claim pressure.weight_on_floor(all, all.size)
    >= plan.load[..aboard].sum(piece => piece.item.weight) * pressure.specks_per_gram

  fixed = plan.job.truck.fixtures.size
  prove every at in fixed..all.size {
    if all[at].block.z.start > 0 { pressure.resting_area(all, at) > 0 }
  } by {
    nothing_ever_floats(plan, at - fixed + 1, at - fixed)
  }

  pressure.no_weight_is_lost(all)
}
