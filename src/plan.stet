// A loading plan that's known to be safe. The search only proposes a load, and `Plan.checked` is
// the only way to turn one into a Plan. proofs/plan.stet has the theorems that follow.
part proofs/plan

import ./balance
import ./geometry { Block, contact_area, extents }
import ./job { Count, Item, Job, Orientation, Truck }
import ./lifts
import ./placement {
  Placement, all_get_out, all_in_reach, as_piece, blocks_in, comes_off_before, unloads_freely,
  with_fixtures,
}
import ./pressure
import ./reach { Strips }
import ./reason { Reason }
import ./way_out

pub data LeftOut { item: Item, count: Count, reason: Reason }

// `load` is in loading order, and is unloaded in reverse.
pub type Plan {
  pub readonly job: Job,
  pub readonly load: List<Placement>,
  pub readonly left_out: List<LeftOut>,
}
  claim is_safe(@job, @load, @left_out)

pub spec fn is_safe(job: Job, load: [Placement], left_out: [LeftOut]) -> Bool {
  accounts_for(job.items, load, left_out)
    and load.sum(piece => piece.item.weight) <= job.truck.weight_limit
    and (every piece in load {
      piece.block.is_within(job.truck.space) and is_placed_as_allowed(piece)
    })
    and unloads_freely(load)
    and all_get_out(load, job.truck)
    and all_in_reach(load, job.truck)
    and balance.is_balanced(blocks_in(with_fixtures(load, job.truck)))
    and pressure.crushes_nothing(with_fixtures(load, job.truck))
}

pub type BrokenRule =
  | miscounted
  | overweight
  | outside_truck
  | wrong_orientation
  | out_of_order
  | blocked
  | out_of_reach
  | unsteady
  | crushed

pub spec fn accounts_for(items: [Item], load: [Placement], left_out: [LeftOut]) -> Bool {
  (every piece in load { items.has(piece.item) })
    and (every left in left_out { items.has(left.item) })
    and every item in items {
      load.count(piece => piece.item == item)
          + left_out.sum(left => if left.item == item { left.count } else { 0 })
        == item.count
    }
}

pub spec fn is_placed_as_allowed(piece: Placement) -> Bool {
  box = piece.item.dimensions
  (up, first, second) = match piece.orientation {
    :upright => (box.height, box.length, box.width)
    :on_side => (box.width, box.length, box.height)
    :on_end => (box.length, box.width, box.height)
  }

  along = piece.block.x.end - piece.block.x.start
  across = piece.block.y.end - piece.block.y.start
  piece.item.orientations.has(piece.orientation)
    and piece.block.z.end - piece.block.z.start == up
    and ((along == first and across == second) or (along == second and across == first))
}

pub fn Plan.checked(
  take job: Job,
  take load: List<Placement>,
  take left_out: List<LeftOut>,
) -> Plan {
  // No safe load is refused. That only safe ones are accepted is the type's own claim.
  claim if is_safe(job, load, left_out) { succeeds }
  claim if succeeds {
    result.job == job and result.load == load and result.left_out == left_out
  }

  check_counts(job.items, load, left_out)
  if load.sum(piece => piece.item.weight) > job.truck.weight_limit { fail BrokenRule.overweight }
  for piece in load { check_fit(piece, job.truck) }
  check_order(load, job.truck)
  if not load.all(piece => can_reach(piece, load, job.truck)) { fail BrokenRule.out_of_reach }
  everything = job.truck.fixtures.map(fixture => as_piece(fixture)) + load
  if not balance.is_steady(everything.map(piece => piece.block)) { fail BrokenRule.unsteady }
  if not pressure.is_bearable(everything) { fail BrokenRule.crushed }
  Plan { job, load, left_out }
}

pub fn Plan.is_complete(self) -> Bool {
  claim result
    == every item in @job.items { @load.count(piece => piece.item == item) == item.count }

  @left_out.is_empty()
}

// How many pieces of each of the job's items are aboard.
pub fn Plan.loaded_counts(self) -> List<Size> {
  @job.items.map(item => Size(@load.count(piece => piece.item == item)))
}

pub fn Plan.is_lift(self, piece: Placement) -> Bool { lifts.is_lift(piece, @load, @job.truck) }

pub fn Plan.has_lifts(self) -> Bool { @load.any(piece => @is_lift(piece)) }

fn check_counts(items: [Item], load: [Placement], left_out: [LeftOut]) {
  claim succeeds == accounts_for(items, load, left_out)

  if not load.all(piece => items.has(piece.item)) { fail BrokenRule.miscounted }
  if not left_out.all(left => items.has(left.item)) { fail BrokenRule.miscounted }
  for item in items {
    loaded = load.count(piece => piece.item == item)
    unloaded = left_out.sum(left => if left.item == item { left.count } else { 0 })
    if loaded + unloaded != item.count { fail BrokenRule.miscounted }
  }
}

fn check_fit(piece: Placement, truck: Truck) {
  claim succeeds == (piece.block.is_within(truck.space) and is_placed_as_allowed(piece))

  if not Block.at(0, 0, 0, truck.space).contains(piece.block) { fail BrokenRule.outside_truck }
  if not piece.item.orientations.has(piece.orientation)
      or not extents(piece.item.dimensions, piece.orientation).has(piece.block.extent()) {
    fail BrokenRule.wrong_orientation
  }
}

fn check_order(load: [Placement], truck: Truck) {
  claim succeeds == (unloads_freely(load) and all_get_out(load, truck))

  for later, piece in load {
    way = way_out.find(piece.block, truck) else fail BrokenRule.blocked
    for earlier in 0..later {
      if load[earlier].item.batch() > piece.item.batch() { fail BrokenRule.out_of_order }
      if way.is_blocked_by(load[earlier].block) { fail BrokenRule.blocked }
    }
  }
}

fn can_reach(piece: Placement, load: [Placement], truck: Truck) -> Bool {
  proved require unloads_freely(load)
  claim result == placement.is_in_reach(piece, load, truck)

  var strips = Strips.new(piece.block, truck)
  for at, other in load {
    invariant every left: Int {
      strips.has(left) == placement.is_open(left, piece, load[..at], truck)
    }

    // The load is in order of batch, so none of the rest count.
    if other.item.batch() >= piece.item.batch() { break }
    strips.bar(other.block)
  }

  not strips.are_all_barred()
}
