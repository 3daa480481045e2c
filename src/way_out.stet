// How a piece comes out of the truck. It goes in by the reverse, and is never turned or tipped.
//
// It's raised over any fixtures in its straight path, carried back to the rear face, and moved
// sideways and then down to line up with the door. Each move is as short as it can be. Whatever it
// would run into blocks it, and so does freight that's above it or in its straight path.
import ./geometry { Block, Span }
import ./job { Dimensions, Fixture, Truck }

// Where the piece starts, and the room that it takes on each axis after it has moved along that.
pub type WayOut {
  pub readonly start: Block,
  raised: Span,
  at_rear: Span,
  lined_up: Span,
  lowered: Span,
  pub readonly swept: Span,  // all the width that it passes through
  pub readonly is_straight: Bool,
}
  claim @swept == @start.y.joined_with(@lined_up) and @start.x.start <= @at_rear.start
  claim @is_straight == (@raised == @start.z and @lined_up == @start.y and @lowered == @start.z)

spec fn is_in_straight_path(other: Block, block: Block) -> Bool {
  other.x.end > block.x.start and other.y.overlaps(block.y) and other.z.overlaps(block.z)
}

// The block's distance from the floor as it's carried back, which just clears the fixtures.
pub spec fn floor_when_carried(block: Block, fixtures: [Fixture]) -> Int {
  claim block.z.start <= result <= job.max_millimeters
  claim every fixture in fixtures {
    if is_in_straight_path(fixture.block, block) { fixture.block.z.end <= result }
  }

  claim result == block.z.start or any fixture in fixtures {
    is_in_straight_path(fixture.block, block) and fixture.block.z.end == result
  }

  last = fixtures.last() else return block.z.start
  others = floor_when_carried(block, fixtures[..fixtures.size - 1])
  if is_in_straight_path(last.block, block) { max(others, last.block.z.end) } else { others }
}

// The door is centered, with any odd millimeter of frame on the right.
pub spec fn left_frame(truck: Truck) -> Int { (truck.space.width - truck.door.width) / 2 }

// The block's distance from the left wall as it goes through the door.
pub spec fn left_at_door(block: Block, truck: Truck) -> Int {
  min(max(block.y.start, left_frame(truck)), left_frame(truck) + truck.door.width - block.y.size())
}

// Its distance from the floor then.
pub spec fn floor_at_door(block: Block, truck: Truck) -> Int {
  min(floor_when_carried(block, truck.fixtures), truck.door.height - block.z.size())
}

// Whether the block would pass through the other on its way out.
pub spec fn runs_into(block: Block, other: Block, truck: Truck) -> Bool {
  (length, width, height) = (block.x.size(), block.y.size(), block.z.size())
  (rear, left) = (truck.space.length, left_at_door(block, truck))
  (high, low) = (floor_when_carried(block, truck.fixtures), floor_at_door(block, truck))

  is_level = meets(other.z, high, high + height)
  is_at_rear = meets(other.x, rear - length, rear)
  going_up = other.x.overlaps(block.x) and meets(other.z, block.z.start, high + height)
  going_back = is_level and meets(other.x, block.x.start, rear)
  going_sideways =
    is_level and meets(other.y, min(block.y.start, left), max(block.y.start, left) + width)
  going_down = meets(other.y, left, left + width) and meets(other.z, low, high + height)
  (other.y.overlaps(block.y) and (going_up or going_back))
    or (is_at_rear and (going_sideways or going_down))
}

spec fn meets(span: Span, start: Int, end: Int) -> Bool { span.start < end and start < span.end }

// Whether the block could come out if there were no other freight.
pub spec fn has_way_out(block: Block, truck: Truck) -> Bool {
  block.is_within(truck.space)
    and block.y.size() <= truck.door.width
    and block.z.size() <= truck.door.height
    and floor_when_carried(block, truck.fixtures) + block.z.size() <= truck.space.height
    and every fixture in truck.fixtures { not runs_into(block, fixture.block, truck) }
}

pub spec fn WayOut.is_in(self, truck: Truck) -> Bool {
  @raised.start == floor_when_carried(@start, truck.fixtures)
    and @raised.size() == @start.z.size()
    and @at_rear.end == truck.space.length
    and @at_rear.size() == @start.x.size()
    and @lined_up.start == left_at_door(@start, truck)
    and @lined_up.size() == @start.y.size()
    and @lowered.start == floor_at_door(@start, truck)
    and @lowered.size() == @start.z.size()
}

// The part of the truck's width that the door takes.
pub fn doorway(truck: Truck) -> Span {
  claim result.start == left_frame(truck) and result.size() == truck.door.width

  left = (truck.space.width - truck.door.width) / 2
  Span { start: left, end: left + truck.door.width }
}

pub fn fits_door(extent: Dimensions, truck: Truck) -> Bool {
  extent.width <= truck.door.width and extent.height <= truck.door.height
}

// Returns none if the truck itself leaves the block no way out.
pub fn find(block: Block, truck: Truck) -> WayOut? {
  claim (result is not none) == has_way_out(block, truck)
  claim if result is some(way) { way.start == block and way.is_in(truck) }

  extent = block.extent()
  if not Block.at(0, 0, 0, truck.space).contains(block) or not fits_door(extent, truck) {
    return none
  }

  floor = floor_over(truck.fixtures, block)
  if floor + extent.height > truck.space.height { return none }

  door = doorway(truck)
  out = Block.at(
    truck.space.length - extent.length,
    block.y.start.clamp(door.start, door.end - extent.width),
    min(floor, truck.door.height - extent.height),
    extent,
  )

  way = WayOut {
    start: block,
    raised: Span { start: floor, end: floor + extent.height },
    at_rear: out.x,
    lined_up: out.y,
    lowered: out.z,
    swept: block.y.joined_with(out.y),
    is_straight: floor == block.z.start and out.y == block.y and out.z == block.z,
  }

  is_blocked = truck.fixtures.any(
    fixture => fixture.block.overlaps(block) or way.passes_through(fixture.block)
  )
  if is_blocked { none } else { way }
}

pub fn floor_over(fixtures: [Fixture], block: Block) -> Int {
  claim result == floor_when_carried(block, fixtures)

  var floor: Int = block.z.start
  for fixture in fixtures {
    if fixture.block.is_in_way_of(block) { floor = max(floor, fixture.block.z.end) }
  }

  floor
}

pub fn WayOut.is_blocked_by(self, other: Block) -> Bool {
  claim every truck: Truck {
    if @is_in(truck) {
      result == (other.is_in_way_of(@start) or runs_into(@start, other, truck))
    }
  }

  other.is_in_way_of(@start) or (not @is_straight and @passes_through(other))
}

// Whether the piece would meet the other once it has been raised.
fn WayOut.passes_through(self, other: Block) -> Bool {
  other.overlaps(Block { x: @start.x.joined_with(@at_rear), y: @start.y, z: @raised })
    or other.overlaps(Block { x: @at_rear, y: @swept, z: @raised })
    or other.overlaps(Block { x: @at_rear, y: @lined_up, z: @raised.joined_with(@lowered) })
}
