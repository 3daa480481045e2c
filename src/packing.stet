// Packs a truck one piece at a time, each in the best spot where it's safe.
//
// A large load has too many spots to try them all, so there are two shortcuts. horizon.stet passes
// over those that are deep in the load, and survey.stet over those that are too weak.
import ./costs
import ./free_space { FreeSpace }
import ./horizon { Horizon }
import ./hunt { Aim, Hunt, Request }
import ./job { Dimensions, Item, Job, all_differ }
import ./lifts { Lifts }
import ./plan { LeftOut, Plan }
import ./poses { Pose }
import ./reason { Reason }
import ./stack { Stack }
import ./survey { Survey }

// A job, and what's worked out from it once. `poses` has a list for each item.
pub type Cargo { pub readonly job: Job, pub readonly poses: List<List<Pose>>, smallest: Dimensions }
  claim all_differ(@job.items)
  claim @poses.size == @job.items.size
  claim every at in 0..@poses.size { poses.all_suit(@poses[at], @job.items[at]) }

pub fn Cargo.new(take job: Job) -> Cargo {
  proved require all_differ(job.items)
  claim result.job == job

  usable = job.items.map(item => poses.usable(item, job.truck))
  var smallest = job.truck.space
  for pose in job.items.flat_map(item => poses.allowed(item, job.truck)) {
    smallest = Dimensions {
      length: min(smallest.length, pose.extent.length),
      width: min(smallest.width, pose.extent.width),
      height: min(smallest.height, pose.extent.height),
    }
  }

  Cargo { job, poses: usable, smallest }
}

pub type Packing {
  pub readonly job: ProofOnly<Job>,
  stack: Stack,
  free: FreeSpace,
  waiting: List<Size>,  // how many pieces of each item aren't aboard
  horizon: Horizon,
  survey: Survey,
  weight: Int = 0,
  pub readonly volume: Int = 0,
  pub readonly work: Int = 0,  // the time spent, as costs.stet counts it
}
  claim @stack.is_from(@job.items)
    and @stack.truck == @job.truck
    and @free.space == @job.truck.space
  claim @waiting.size == @job.items.size
  claim every at in 0..@waiting.size {
    @stack.load().count(piece => piece.item == @job.items[at]) + @waiting[at]
      == @job.items[at].count
  }
  claim @weight == @stack.load().sum(piece => piece.item.weight)
    and @weight <= @job.truck.weight_limit
  claim every piece in @stack.load() {
    piece.block.is_within(@job.truck.space) and plan.is_placed_as_allowed(piece)
  }

pub fn Packing.new(cargo: Cargo, lifts: Lifts) -> Packing {
  truck = cargo.job.truck
  var free = FreeSpace.new(truck.space, cargo.smallest), work = costs.piece * truck.fixtures.size
  for fixture in truck.fixtures { free.fill(fixture.block, edit work) }

  Packing {
    job: proof_only(cargo.job),
    stack: Stack.new(truck, lifts),
    free,
    waiting: cargo.job.items.map(item => Size(item.count)),
    horizon: Horizon.new(),
    survey: Survey.new(),
    work,
  }
}

// Adds a piece of the item in one of these poses, and returns whether it went in. In a large load,
// this only looks among the pieces nearest the door.
pub fn Packing.add(
  edit self,
  cargo: Cargo,
  item: Size,
  choices: [Pose],
  aim: Aim = :walls,
) -> Bool {
  proved require identical(@job, cargo.job)
  proved require if item < @job.items.size { poses.all_suit(choices, @job.items[item]) }
  claim @stack.size() == old @stack.size() + if result { 1 } else { 0 }
  claim result or @waiting == old @waiting

  @add_beyond(@horizon.past_old_holes_and_twin(item), cargo, item, choices, aim) is none
}

// Adds a piece in a gap that ends beyond `horizon`, or returns why it can't.
fn Packing.add_beyond(
  edit self,
  horizon: Int,
  cargo: Cargo,
  item: Size,
  choices: [Pose],
  aim: Aim,
) -> Reason? {
  proved require identical(@job, cargo.job)
  proved require if item < @job.items.size { poses.all_suit(choices, @job.items[item]) }
  claim @stack.size() == old @stack.size() + if result is none { 1 } else { 0 }
  claim result is none or @waiting == old @waiting

  @work += costs.step
  weight = cargo.job.items[item].weight
  if @weight + weight > cargo.job.truck.weight_limit { return :over_weight_limit }

  if @survey.is_due(@work) { @survey.renew(@stack, edit @free, edit @work) }
  var found = Hunt.run(@stack, @free.gaps, Request {
    items: cargo.job.items,
    item,
    choices,
    aim,
    horizon,
    survey: @survey,
    space: proof_only(@free.space),
  })

  @work += found.work
  fit = found.take_best() else return found.reason()

  // With another aim, or only some of its poses, it may have passed up a spot nearer the cab.
  took_deepest_spot = aim.seeks_the_cab() and choices.size >= cargo.poses[item].size
  @horizon.add(item, fit.block().x.start, took_deepest_spot)
  @work += costs.piece
  @free.fill(fit.block(), edit @work)
  @stack.add(fit)
  @waiting[item] -= 1
  @weight += weight
  @volume += cargo.job.items[item].dimensions.volume()
  none
}

// Adds whatever else will go in, so that each reason for leaving a piece is true of the final load.
pub fn Packing.finish(take self, cargo: Cargo, edit work: Int) -> Plan {
  proved require identical(@job, cargo.job)
  claim result.job == cargo.job

  // The search's own account of order, support and pressure never disagrees with the check's.
  claim Plan.checked never failed

  @stack.allow_last_resorts()
  @work = 0
  loop {
    size = @stack.size()
    @survey.renew(@stack, edit @free, edit @work)
    left_out = @top_up(cargo)
    if @stack.size() == size {
      entries = size + cargo.job.items.size + cargo.job.truck.fixtures.size
      work += @work + costs.checked_pair * entries * entries / 2
      load = @stack.in_loading_order(cargo.job.items)
      prove plan.accounts_for(cargo.job.items, load, left_out)
      prove plan.is_safe(cargo.job, load, left_out)
      return Plan.checked(cargo.job, load, left_out) catch rule {
        panic("the search proposed an unsafe load: {rule}")
      }
    }
  }
}

// The list has all the waiting pieces of the first `done` items, and nothing else.
spec fn lists_waiting(left_out: [LeftOut], items: [Item], waiting: [Size], done: Int) -> Bool {
  waiting.size == items.size
    and (every left in left_out { items.has(left.item) })
    and every at in 0..items.size {
      left_out.sum(left => if left.item == items[at] { left.count } else { 0 })
        == if at < done { waiting[at] } else { 0 }
    }
}

// Tries all the waiting pieces everywhere, and returns those that still don't go in.
fn Packing.top_up(edit self, cargo: Cargo) -> List<LeftOut> {
  proved require identical(@job, cargo.job)
  claim if @stack.size() == old @stack.size() {
    lists_waiting(result, @job.items, @waiting, @waiting.size)
  }

  var left_out = List<LeftOut>()

  // A file may list thousands of cartons that differ only in name.
  var refused = Map<Item, Reason>()
  for at, item in cargo.job.items {
    invariant if @stack.size() == old @stack.size() {
      lists_waiting(left_out, @job.items, @waiting, at)
    }

    if @waiting[at] == 0 { continue }
    kind = Item { ..copy item, name: "", count: 1 }
    reason = refused.get(kind)
      else poses.why_never(item, cargo.job.truck)
      else @add_all(cargo, at)
      else continue
    refused[kind] = reason
    left_out.push(LeftOut { item, count: @waiting[at], reason })
  }

  left_out
}

fn Packing.add_all(edit self, cargo: Cargo, item: Size) -> Reason? {
  proved require identical(@job, cargo.job)
  claim @stack.size() > old @stack.size()
    or (@stack.size() == old @stack.size() and @waiting == old @waiting)
  claim result is not none or @waiting[item] == 0

  // A pose that's too large for the door is tried too, since it would be false to say that there's
  // no room if there's room for that.
  choices = poses.allowed(cargo.job.items[item], cargo.job.truck)
  while @waiting[item] > 0 {
    horizon = @horizon.past_twin(item)
    reason = @add_beyond(horizon, cargo, item, choices, :walls) else continue
    if horizon == 0 { return reason }

    // A reason has to be true of the whole truck.
    @horizon.forget_twin()
  }

  none
}
