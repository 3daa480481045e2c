// Packs a truck one piece at a time, each as near the cab as it can safely go.
import arrays
import ./balance { Rectangle }
import ./free_space { FreeSpace }
import ./geometry { Block, Span }
import ./job { Dimensions, Job }
import ./plan { LeftOut, Plan, Reason }
import ./poses { Pose }
import ./stack { Fit, Objection, Stack }

// A job, and what's worked out from it once. `poses` has a list for each item.
pub type Cargo { pub readonly job: Job, pub readonly poses: List<List<Pose>>, smallest: Dimensions }

pub fn Cargo.new(take job: Job) -> Cargo {
  all_poses = job.items.map(item => poses.allowed(item, job.truck))
  var smallest = job.truck.space
  for pose in all_poses.flat_map(each_item => each_item) {
    smallest = Dimensions {
      length: min(smallest.length, pose.extent.length),
      width: min(smallest.width, pose.extent.width),
      height: min(smallest.height, pose.extent.height),
    }
  }

  Cargo { job, poses: all_poses, smallest }
}

pub type Packing {
  stack: Stack,
  free: FreeSpace,
  waiting: List<Int>,  // how many pieces of each item aren't aboard
  weight: Int = 0,
  pub readonly volume: Int = 0,
  pub readonly work: Int = 0,  // a rough measure of the time spent
}

pub fn Packing.new(cargo: Cargo) -> Packing {
  Packing {
    stack: Stack.new(),
    free: FreeSpace.new(cargo.job.truck.space, cargo.smallest),
    waiting: cargo.job.items.map(item => Int(item.count)),
  }
}

// Adds a piece of the item in one of these poses, or returns why it can't.
pub fn Packing.add(edit self, cargo: Cargo, item: Size, choices: [Pose]) -> Reason? {
  @work += 1
  weight = cargo.job.items[item].weight
  if @weight + weight > cargo.job.truck.weight_limit { return :over_weight_limit }

  var hunt = Hunt {}
  for gap in @free.gaps {
    if hunt.best is some(best) and best.block().x.start < gap.x.start { break }
    if choices.any(pose => gap.can_hold(pose.extent)) {
      hunt.try_gap(@stack, cargo, item, choices, gap)
    }
  }

  @work += hunt.work + @free.gaps.size
  fit = hunt.best.take() else return hunt.reason()
  @free.fill(fit.block())
  @stack.add(fit)
  @waiting[item] -= 1
  @weight += weight
  @volume += cargo.job.items[item].dimensions.volume()
  none
}

// Adds whatever else will go in, so that each reason for leaving a piece is true of the final load.
pub fn Packing.finish(take self, cargo: Cargo) -> Plan {
  loop {
    size = @stack.size()
    var left_out = List<LeftOut>()
    for at, item in cargo.job.items {
      reason = poses.why_never(item, cargo.job.truck) else @add_all(cargo, at) else continue
      left_out.push(LeftOut { item, count: @waiting[at], reason })
    }

    if @stack.size() == size {
      return Plan.checked(
        cargo.job,
        @stack.in_loading_order(cargo.job.items),
        left_out,
      ) catch rule {
        panic("the search proposed an unsafe load: {rule}")
      }
    }
  }
}

fn Packing.add_all(edit self, cargo: Cargo, item: Size) -> Reason? {
  while @waiting[item] > 0 {
    if @add(cargo, item, cargo.poses[item]) is some(reason) { return reason }
  }

  none
}

// The best spot so far for one piece, and the objection at the spot where it otherwise got
// furthest.
type Hunt { best: Fit? = none, objection: Objection? = none, work: Int = 0 }

// Tries each pose in the corners of the gap's floor, or of each top that forms its floor.
fn Hunt.try_gap(edit self, stack: Stack, cargo: Cargo, item: Size, choices: [Pose], gap: Block) {
  nearby = stack.under(gap)
  bases = if gap.z.start == 0 {
    [Rectangle { x: gap.x, y: gap.y }]
  } else {
    nearby.map(piece => stack.footing(piece))
  }

  for pose in choices {
    if not gap.can_hold(pose.extent) { continue }
    for base in bases {
      for x in flush_starts(pose.extent.length, base.x, gap.x) {
        for y in flush_starts(pose.extent.width, base.y, gap.y) {
          block = Block.at(x, y, gap.z.start, pose.extent)
          if @best is some(best) and rank(best.block()) <= rank(block) { continue }
          @work += 10 + nearby.size + stack.size() / 16
          @best = stack.fit(
            cargo.job.items, item, pose.orientation, block, nearby,
          ) catch objection {
            @note(objection)
            continue
          }
        }
      }
    }
  }
}

fn Hunt.note(edit self, objection: Objection) {
  if @objection is some(furthest) and Int(furthest) >= Int(objection) { return }
  @objection = objection
}

fn Hunt.reason(self) -> Reason {
  match @objection {
    none => :no_room
    some(:unsteady) => :unsteady
    some(:would_crush) => :would_crush
    some(:blocked) => :blocked
  }
}

// Where to start a piece so that it's flush with each end of the base, as far as the gap allows.
fn flush_starts(size: Int, base: Span, gap: Span) -> [Int; 2] {
  arrays.map([base.start, base.end - size], start => start.clamp(gap.start, gap.end - size))
}

// A lower rank is better. This builds walls across the truck, from the cab to the door.
fn rank(block: Block) -> (Int, Int, Int, Int) {
  (block.x.start, block.z.start, block.y.start, block.x.end)
}
