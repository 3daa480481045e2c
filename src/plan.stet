// A loading plan that's known to be safe. The search only proposes a load, and `Plan.checked` is
// the only way to turn one into a Plan.
import ./balance
import ./geometry { Block, contact_area, extents }
import ./job { Count, Item, Job, Orientation, Truck }
import ./lifts
import ./placement {
  Placement, all_get_out, all_in_reach, as_piece, blocks_in, comes_off_before, unloads_freely,
  with_fixtures,
}
import ./pressure
import ./reach { Strips }
import ./reason { Reason }
import ./way_out

pub data LeftOut { item: Item, count: Count, reason: Reason }

// `load` is in loading order, and is unloaded in reverse.
pub type Plan {
  pub readonly job: Job,
  pub readonly load: List<Placement>,
  pub readonly left_out: List<LeftOut>,
}
  claim accounts_for(@job.items, @load, @left_out)
  claim @load.sum(piece => piece.item.weight) <= @job.truck.weight_limit
  claim every piece in @load {
    piece.block.is_within(@job.truck.space) and is_placed_as_allowed(piece)
  }
  claim unloads_freely(@load) and all_get_out(@load, @job.truck)
  claim all_in_reach(@load, @job.truck)
  claim balance.is_balanced(blocks_in(with_fixtures(@load, @job.truck)))
  claim pressure.crushes_nothing(with_fixtures(@load, @job.truck))

pub type BrokenRule =
  | miscounted
  | overweight
  | outside_truck
  | wrong_orientation
  | out_of_order
  | blocked
  | out_of_reach
  | unsteady
  | crushed

pub spec fn accounts_for(items: [Item], load: [Placement], left_out: [LeftOut]) -> Bool {
  (every piece in load { items.has(piece.item) })
    and (every left in left_out { items.has(left.item) })
    and every item in items {
      load.count(piece => piece.item == item)
          + left_out.sum(left => if left.item == item { left.count } else { 0 })
        == item.count
    }
}

pub spec fn is_placed_as_allowed(piece: Placement) -> Bool {
  box = piece.item.dimensions
  (up, first, second) = match piece.orientation {
    :upright => (box.height, box.length, box.width)
    :on_side => (box.width, box.length, box.height)
    :on_end => (box.length, box.width, box.height)
  }

  along = piece.block.x.end - piece.block.x.start
  across = piece.block.y.end - piece.block.y.start
  piece.item.orientations.has(piece.orientation)
    and piece.block.z.end - piece.block.z.start == up
    and ((along == first and across == second) or (along == second and across == first))
}

pub fn Plan.checked(
  take job: Job,
  take load: List<Placement>,
  take left_out: List<LeftOut>,
) -> Plan {
  // No safe load is refused. That only safe ones are accepted is the type's own claim.
  claim if accounts_for(job.items, load, left_out)
      and load.sum(piece => piece.item.weight) <= job.truck.weight_limit
      and (every piece in load {
        piece.block.is_within(job.truck.space) and is_placed_as_allowed(piece)
      })
      and unloads_freely(load)
      and all_get_out(load, job.truck)
      and all_in_reach(load, job.truck)
      and balance.is_balanced(blocks_in(with_fixtures(load, job.truck)))
      and pressure.crushes_nothing(with_fixtures(load, job.truck)) {
    succeeds
  }

  claim if succeeds {
    result.job == job and result.load == load and result.left_out == left_out
  }

  check_counts(job.items, load, left_out)
  if load.sum(piece => piece.item.weight) > job.truck.weight_limit { fail BrokenRule.overweight }
  for piece in load { check_fit(piece, job.truck) }
  check_order(load, job.truck)
  if not load.all(piece => can_reach(piece, load, job.truck)) { fail BrokenRule.out_of_reach }
  everything = job.truck.fixtures.map(fixture => as_piece(fixture)) + load
  if not balance.is_steady(everything.map(piece => piece.block)) { fail BrokenRule.unsteady }
  if not pressure.is_bearable(everything) { fail BrokenRule.crushed }
  Plan { job, load, left_out }
}

pub fn Plan.is_complete(self) -> Bool {
  claim result
    == every item in @job.items { @load.count(piece => piece.item == item) == item.count }

  @left_out.is_empty()
}

// How many pieces of each of the job's items are aboard.
pub fn Plan.loaded_counts(self) -> List<Size> {
  @job.items.map(item => Size(@load.count(piece => piece.item == item)))
}

pub fn Plan.is_lift(self, piece: Placement) -> Bool { lifts.is_lift(piece, @load, @job.truck) }

pub fn Plan.has_lifts(self) -> Bool { @load.any(piece => @is_lift(piece)) }

fn check_counts(items: [Item], load: [Placement], left_out: [LeftOut]) {
  claim succeeds == accounts_for(items, load, left_out)

  if not load.all(piece => items.has(piece.item)) { fail BrokenRule.miscounted }
  if not left_out.all(left => items.has(left.item)) { fail BrokenRule.miscounted }
  for item in items {
    loaded = load.count(piece => piece.item == item)
    unloaded = left_out.sum(left => if left.item == item { left.count } else { 0 })
    if loaded + unloaded != item.count { fail BrokenRule.miscounted }
  }
}

fn check_fit(piece: Placement, truck: Truck) {
  claim succeeds == (piece.block.is_within(truck.space) and is_placed_as_allowed(piece))

  if not Block.at(0, 0, 0, truck.space).contains(piece.block) { fail BrokenRule.outside_truck }
  if not piece.item.orientations.has(piece.orientation)
      or not extents(piece.item.dimensions, piece.orientation).has(piece.block.extent()) {
    fail BrokenRule.wrong_orientation
  }
}

fn check_order(load: [Placement], truck: Truck) {
  claim succeeds == (unloads_freely(load) and all_get_out(load, truck))

  for later, piece in load {
    way = way_out.find(piece.block, truck) else fail BrokenRule.blocked
    for earlier in 0..later {
      if load[earlier].item.batch() > piece.item.batch() { fail BrokenRule.out_of_order }
      if way.is_blocked_by(load[earlier].block) { fail BrokenRule.blocked }
    }
  }
}

fn can_reach(piece: Placement, load: [Placement], truck: Truck) -> Bool {
  proved require unloads_freely(load)
  claim result == placement.is_in_reach(piece, load, truck)

  var strips = Strips.new(piece.block, truck)
  for at, other in load {
    invariant every left: Int {
      strips.has(left) == placement.is_open(left, piece, load[..at], truck)
    }

    // The load is in order of batch, so none of the rest count.
    if other.item.batch() >= piece.item.batch() { break }
    strips.bar(other.block)
  }

  not strips.are_all_barred()
}

spec fn fills(block: Block, x: Int, y: Int, z: Int) -> Bool {
  block.x.start <= x < block.x.end
    and block.y.start <= y < block.y.end
    and block.z.start <= z < block.z.end
}

// Take any point of a piece, and go any distance from it toward the door or the roof. You never
// meet a piece that's for a later stop, or that's still aboard when this one goes in or comes out.
pub proof fn nothing_has_to_be_shifted(
  plan: Plan,
  a: Size,
  b: Size,
  x: Int,
  y: Int,
  z: Int,
  distance: Size,
) {
  require a < plan.load.size, b < plan.load.size, fills(plan.load[a].block, x, y, z)
  require plan.load[b].item.stop > plan.load[a].item.stop or b < a
  claim not fills(plan.load[b].block, x + distance, y, z)
    and not fills(plan.load[b].block, x, y, z + distance)
}

// A marked piece comes off before any of that customer's other goods. None of those is above it,
// between it and the door, or anywhere else on its way out.
pub proof fn marked_pieces_are_never_buried(
  plan: Plan,
  a: Size,
  b: Size,
  x: Int,
  y: Int,
  z: Int,
  distance: Size,
) {
  require a < plan.load.size, b < plan.load.size

  spec marked = plan.load[a]
  spec other = plan.load[b]

  require marked.item.stop == other.item.stop, marked.item.is_last_on, not other.item.is_last_on

  claim b < a and not way_out.runs_into(marked.block, other.block, plan.job.truck)
  claim if fills(marked.block, x, y, z) {
    not fills(other.block, x + distance, y, z) and not fills(other.block, x, y, z + distance)
  }
}

// The point is inside the truck or in line with the open door, and isn't in a fixture, or in a
// piece that's aboard when piece `a` goes in or comes out. If that's marked, then all of its stop's
// unmarked pieces are aboard.
spec fn is_clear(plan: Plan, a: Size, x: Int, y: Int, z: Int) -> Bool {
  require a < plan.load.size

  (space, door) = (plan.job.truck.space, plan.job.truck.door)
  frame = (space.width - door.width) / 2
  if x >= space.length {
    return frame <= y < frame + door.width and 0 <= z < door.height
  }

  0 <= y < space.width
    and 0 <= z < space.height
    and (every fixture in plan.job.truck.fixtures { not fills(fixture.block, x, y, z) })
    and every b in 0..plan.load.size {
      if b < a or comes_off_before(plan.load[a].item, plan.load[b].item) {
        not fills(plan.load[b].block, x, y, z)
      }
    }
}

// Each piece can be raised, carried back, moved sideways, lowered and taken through the door, and
// no point of it ever meets the truck or other freight. That includes where it stands.
pub proof fn nothing_is_run_into(plan: Plan, a: Size, x: Int, y: Int, z: Int, step: Int) {
  require a < plan.load.size, fills(plan.load[a].block, x, y, z)

  spec block = plan.load[a].block
  spec truck = plan.job.truck
  spec up = way_out.floor_when_carried(block, truck.fixtures) - block.z.start
  spec back = truck.space.length - block.x.end
  spec right = way_out.left_at_door(block, truck) - block.y.start
  spec down = block.z.start + up - way_out.floor_at_door(block, truck)

  claim up >= 0 and back >= 0 and down >= 0
  claim if 0 <= step <= up { is_clear(plan, a, x, y, z + step) }
  claim if 0 <= step <= back { is_clear(plan, a, x + step, y, z + up) }
  claim if min(right, 0) <= step <= max(right, 0) { is_clear(plan, a, x + back, y + step, z + up) }
  claim if 0 <= step <= down { is_clear(plan, a, x + back, y + right, z + up - step) }
  claim if 0 <= step { is_clear(plan, a, x + back + step, y + right, z + up - down) }
}

// The strip is clear from the door to within a meter of piece `a`, from the floor to the roof, of
// any later stop's goods. If that's marked, it's clear of its owner's other goods too.
spec fn can_walk_in(plan: Plan, a: Size, left: Int) -> Bool {
  require a < plan.load.size

  (piece, room) = (plan.load[a], plan.job.truck.space.width)
  right = left + min(500, room)
  0 <= left <= piece.block.y.end
    and piece.block.y.start <= right <= room
    and every other in plan.load {
      is_owners = other.item.stop == piece.item.stop and not other.item.is_last_on
      if other.item.stop > piece.item.stop or (piece.item.is_last_on and is_owners) {
        every x in piece.block.x.end + 1000..plan.job.truck.space.length {
          every y in left..right { not fills(other.block, x, y, other.block.z.start) }
        }
      }
    }
}

// The crew can walk in to every piece without shifting anything that comes off after it.
pub proof fn every_piece_can_be_fetched(plan: Plan, a: Size) {
  require a < plan.load.size
  claim any left: Int { can_walk_in(plan, a, left) }
}

// If a piece is carried over any point of a later stop's freight that's more than 50 cm beyond
// where it stood, then it counts as a lift, wherever that freight starts.
pub proof fn no_long_crossing_is_missed(plan: Plan, a: Size, b: Size, x: Int, y: Int, z: Int) {
  require a < plan.load.size, b < plan.load.size, fills(plan.load[b].block, x, y, z)
  require plan.load[b].item.stop > plan.load[a].item.stop

  spec block = plan.load[a].block

  require x >= block.x.end + 500, block.y.start <= y < block.y.end
  require z < way_out.floor_when_carried(block, plan.job.truck.fixtures)

  claim plan.is_lift(plan.load[a])
}

// The fixtures, and then the first `aboard` pieces. Those are what's on the truck partway through
// loading, and after each delivery.
pub spec fn Plan.standing(self, aboard: Int) -> [Placement] {
  require 0 <= aboard <= @load.size

  with_fixtures(@load[..aboard], @job.truck)
}

// No piece or fixture is crushed, however many pieces are aboard.
pub proof fn nothing_is_ever_crushed(plan: Plan, aboard: Size) {
  require aboard <= plan.load.size
  claim pressure.crushes_nothing(plan.standing(aboard))

  pressure.unloading_crushes_nothing(
    plan.standing(plan.load.size),
    plan.job.truck.fixtures.size + aboard,
  )
}

// Nothing that has any weight is ever set on a piece or a fixture that can bear none, in whatever
// order the two are loaded.
pub proof fn the_most_fragile_stay_bare(plan: Plan, fragile: Size, other: Size) {
  spec all = plan.standing(plan.load.size)

  require fragile < all.size, other < all.size
  require all[fragile].item.pressure_limit == 0, all[other].item.weight > 0

  claim not all[other].block.rests_on(all[fragile].block)

  if fragile < other and all[other].block.rests_on(all[fragile].block) {
    pressure.every_support_bears_something(all, fragile, other)
  }
}

// A board doesn't shield what's under it. If `top` stands on `middle` alone, and wholly over a
// piece or a fixture that `middle` rests on, then that can bear all of `top`, whatever else holds
// up `middle`.
pub proof fn a_support_bears_what_stands_over_it(
  plan: Plan,
  bottom: Size,
  middle: Size,
  top: Size,
) {
  spec all = plan.standing(plan.load.size)

  require bottom < middle < top < all.size

  spec low = all[bottom].block
  spec board = all[middle].block
  spec high = all[top].block

  require board.rests_on(low), low.x.contains(high.x), low.y.contains(high.y)
  require contact_area(board, high) == pressure.resting_area(all, top) > 0

  claim all[top].item.weight * 10_000 <= all[bottom].item.pressure_limit * contact_area(low, board)

  pressure.weight_reaches_the_bottom(all, bottom, middle, top)
}

// However many pieces are aboard, each is on the floor, or has pieces or fixtures under three
// quarters of its base.
pub proof fn nothing_ever_floats(plan: Plan, aboard: Size, at: Size) {
  require at < aboard <= plan.load.size, plan.load[at].block.z.start > 0

  spec block = plan.load[at].block
  claim plan.standing(aboard).sum(lower => contact_area(lower.block, block)) * 4
    >= (block.x.end - block.x.start) * (block.y.end - block.y.start) * 3

  unloading_keeps_balance(plan, aboard)
  balance.balanced_blocks_are_held_up(
    blocks_in(plan.standing(aboard)),
    plan.job.truck.fixtures.size + at,
  )
}

// However many pieces are aboard, none can tip, whatever the pieces weigh.
pub proof fn nothing_ever_tips(plan: Plan, aboard: Size, at: Size) {
  require at < aboard <= plan.load.size, plan.load[at].block.z.start > 0
  claim balance.cannot_tip(plan.load[at].block, blocks_in(plan.standing(aboard)))

  unloading_keeps_balance(plan, aboard)
  balance.balanced_blocks_cannot_tip(
    blocks_in(plan.standing(aboard)),
    plan.job.truck.fixtures.size + at,
  )
}

proof fn unloading_keeps_balance(plan: Plan, aboard: Size) {
  require aboard <= plan.load.size
  claim balance.is_balanced(blocks_in(plan.standing(aboard)))

  balance.unloading_keeps_balance(
    blocks_in(plan.standing(plan.load.size)),
    plan.job.truck.fixtures.size + aboard,
  )
}

// All the weight that's aboard is passed down to the floor or a fixture, so none escapes the test
// for crushing.
pub proof fn all_weight_reaches_the_floor(plan: Plan, aboard: Size) {
  require aboard <= plan.load.size

  spec all = plan.standing(aboard)
  claim pressure.weight_on_floor(all, all.size)
    >= plan.load[..aboard].sum(piece => piece.item.weight) * pressure.specks_per_gram

  fixed = plan.job.truck.fixtures.size
  prove every at in fixed..all.size {
    if all[at].block.z.start > 0 { pressure.resting_area(all, at) > 0 }
  } by {
    nothing_ever_floats(plan, at - fixed + 1, at - fixed)
  }

  pressure.no_weight_is_lost(all)
}
