// Finds the best spot for one piece.
import ./balance { Rectangle }
import ./costs
import ./free_space { Gap }
import ./geometry { Block, Span }
import ./job { Batch, Dimensions, Item }
import ./poses { Pose }
import ./reason { Objection, Reason }
import ./stack { Fit, Stack }
import ./survey { Survey }
import ./way_out

// Which of the safe spots is best.
pub type Aim =
  | walls   // the nearest to the cab, and then the lowest
  | towers  // the nearest to the cab, and then the highest
  | layers  // the lowest, and then the nearest to the cab

// Whether a spot that's nearer the cab is always better.
pub fn Aim.seeks_the_cab(self) -> Bool { self is :walls | :towers }

// Asks for a spot for a piece of `items[item]`, in one of these poses. Gaps and tops that end
// within `horizon` of the cab are passed over, and so may be those that `survey` rules out.
pub data Request {
  items: [Item],
  item: Size,
  choices: [Pose],
  aim: Aim,
  horizon: Int,
  survey: read Survey,
  space: ProofOnly<Dimensions>,
}

// The best spot so far, and the objection at the spot where the piece otherwise got furthest.
pub type Hunt { best: Fit? = none, objection: Objection? = none, pub readonly work: Int = 0 }

// Whether the best spot, if there is one, is what was asked for and is safe on this stack.
spec fn Hunt.answers(self, stack: Stack, request: Request) -> Bool {
  fit = @best else return true
  piece = fit.placement()
  stack.accepts(fit)
    and fit.is_from(request.items)
    and request.items.get(request.item) == piece.item
    and piece.block.is_within(request.space)
    and request.choices.has(Pose { orientation: piece.orientation, extent: piece.block.extent() })
}

// `gaps` has to be in order from the cab.
pub fn Hunt.run(stack: Stack, gaps: [Gap], request: Request) -> Hunt {
  proved require every gap in gaps { gap.block.is_within(request.space) }
  claim result.answers(stack, request)

  weight = request.items[request.item].weight
  var hunt = Hunt { work: costs.glance * gaps.size }
  narrowest =
    request.choices.min_by(pose => pose.extent.length * pose.extent.width) else return hunt
  lowest = request.choices.min_by(pose => pose.extent.height) else return hunt
  for Gap { block: gap, label } in gaps {
    if gap.x.end <= request.horizon or not hunt.could_improve(request.aim, gap) { continue }
    is_ruled_out = label is some(surveyed)
      and hunt.has_found_firm_spot()
      and request.survey.rules_out_gap(surveyed, narrowest.extent, weight)
    if is_ruled_out { continue }

    hunt.work += costs.glance * request.choices.size
    if gap.z.size() < lowest.extent.height { continue }  // That saves testing each pose.
    if not request.choices.any(pose => gap.can_hold(pose.extent)) { continue }
    if gap.z.start == 0 {
      hunt.try_floor(stack, request, gap)
    } else {
      hunt.try_tops(stack, request, gap)
    }
  }

  hunt
}

// survey.stet says why a hunt can't consult the survey until it has.
fn Hunt.has_found_firm_spot(self) -> Bool {
  @best is not none or (@objection is some(furthest) and furthest != :unsteady)
}

pub fn Hunt.take_best(edit self) -> Fit? { @best.take() }

// Why no spot was found.
pub fn Hunt.reason(self) -> Reason { @objection?.as_reason() else :no_room }

// Tries each pose in a gap that's on the truck's floor.
fn Hunt.try_floor(edit self, stack: Stack, request: Request, gap: Block) {
  proved require gap.is_within(request.space)
  claim if (old self).answers(stack, request) { @answers(stack, request) }

  doorway = way_out.doorway(stack.truck)
  for pose in request.choices {
    if not gap.can_hold(pose.extent) { continue }
    @try_corners(stack, request, gap, pose, Rectangle { x: gap.x, y: gap.y })

    // From a corner it may have to move sideways into something that it could pass over.
    if not doorway.contains(gap.y) {
      @try_corners(stack, request, gap, pose, Rectangle { x: gap.x, y: doorway })
    }

    for lane in @lanes(stack, request, gap, pose) {
      @try_corners(stack, request, gap, pose, Rectangle { x: gap.x, y: lane })
    }
  }
}

// Tries each pose on each top that's under the gap.
fn Hunt.try_tops(edit self, stack: Stack, request: Request, gap: Block) {
  proved require gap.is_within(request.space)
  claim if (old self).answers(stack, request) { @answers(stack, request) }

  beyond = Span { start: max(gap.x.start, request.horizon), end: gap.x.end }
  tops = stack.under(Block { ..gap, x: beyond }, edit @work)
  area = stack.area_under(gap, tops)
  weight = request.items[request.item].weight
  for pose in request.choices {
    if not gap.can_hold(pose.extent) { continue }
    if not balance.is_enough_support(area, pose.extent) {
      @note(:unsteady)
      continue
    }

    for top in tops {
      is_ruled_out = @has_found_firm_spot()
        and request.survey.rules_out_top(stack, top, gap, pose.extent, weight, edit @work)
      if not is_ruled_out { @try_corners(stack, request, gap, pose, stack.footing(top)) }
    }

    for lane in @lanes(stack, request, gap, pose) {
      for top in tops {
        @try_corners(stack, request, gap, pose, Rectangle { x: stack.footing(top).x, y: lane })
      }
    }
  }
}

// The lanes to the door that are wide enough for the pose, but narrower than the gap.
fn Hunt.lanes(edit self, stack: Stack, request: Request, gap: Block, pose: Pose) -> List<Span> {
  lanes_from(stack, gap, pose.extent.height, request.items[request.item].batch(), edit @work)
    .filter(lane => pose.extent.width <= lane.size() < gap.y.size())
}

// The lanes from a gap to the door for a piece of this height, or none if no fixture is in the way.
// They pass between the fixtures that it can't be raised over, and earlier batches' freight, which
// may stand near the door because it couldn't be either.
fn lanes_from(stack: Stack, gap: Block, height: Int, batch: Batch, edit work: Int) -> List<Span> {
  work += costs.glance * stack.truck.fixtures.size
  var taken = List<Span>(), floor = gap.z.start
  for fixture in stack.truck.fixtures {
    top = fixture.block.z.end
    if not fixture.block.is_in_lane_of(gap) or top <= gap.z.start { continue }
    if top + height > stack.truck.space.height {
      taken.push(fixture.block.y)
    } else {
      floor = max(floor, top)
    }
  }

  if taken.is_empty() and floor == gap.z.start { return [] }

  for other in stack.lineup.places {
    block = other.way.start
    if other.turn.batch < batch and block.is_in_lane_of(gap) and block.z.end > floor {
      taken.push(block.y)
    }
  }

  work += costs.glance * stack.size() + costs.lane_edge * (taken.size + 1)
  gap.y.without(taken)
}

fn Hunt.try_corners(
  edit self,
  stack: Stack,
  request: Request,
  gap: Block,
  pose: Pose,
  base: Rectangle,
) {
  proved require gap.is_within(request.space), gap.can_hold(pose.extent), request.choices.has(pose)
  claim if (old self).answers(stack, request) { @answers(stack, request) }

  @work += costs.top
  (near, far) = flush_starts(pose.extent.length, base.x, gap.x)
  (left, right) = flush_starts(pose.extent.width, base.y, gap.y)
  corners = [(near, left), (near, right), (far, left), (far, right)]
  for at, corner in corners {
    if corners[..at].has(corner) { continue }
    block = Block.at(corner.0, corner.1, gap.z.start, pose.extent)
    if @best is some(best) and rank(request.aim, best.block()) <= rank(request.aim, block) {
      continue
    }

    @best = stack.fit(
      request.items,
      request.item,
      pose.orientation,
      block,
      edit @work,
    ) catch objection {
      @note(objection)
      continue
    }
  }
}

fn Hunt.could_improve(self, aim: Aim, gap: Block) -> Bool {
  best = @best else return true
  rank(aim, gap).0 <= rank(aim, best.block()).0
}

fn Hunt.note(edit self, objection: Objection) {
  if @objection is some(furthest) and Int(furthest) >= Int(objection) { return }
  @objection = objection
}

// Where to start a piece so that it's flush with each end of the base, as far as the gap allows.
fn flush_starts(size: Int, base: Span, gap: Span) -> (Int, Int) {
  last = gap.end - size
  (base.start.clamp(gap.start, last), (base.end - size).clamp(gap.start, last))
}

// A lower rank is better.
fn rank(aim: Aim, block: Block) -> (Int, Int, Int, Int) {
  match aim {
    :walls => (block.x.start, block.z.start, block.y.start, block.x.end)
    :towers => (block.x.start, -block.z.start, block.y.start, block.x.end)
    :layers => (block.z.start, block.x.start, block.y.start, block.x.end)
  }
}
