// How a piece comes out of the truck. It goes in by the reverse, and is never turned or tipped.
//
// It moves straight back to the rear face, then sideways and then down, each just enough to line up
// with the door. Whatever it would run into blocks it, and so does freight that's above it or
// straight behind it.
import ./geometry { Block, Span }
import ./job { Dimensions, Truck }

// Where the piece starts, and the room that it takes on each axis after it has moved along that.
pub type WayOut {
  pub readonly start: Block,
  at_rear: Span,
  lined_up: Span,
  lowered: Span,
  pub readonly reach: Span,  // all the width that it passes through
  pub readonly is_straight: Bool,
}
  claim @reach == @start.y.joined_with(@lined_up) and @start.x.start <= @at_rear.start
  claim @is_straight == (@lined_up == @start.y and @lowered == @start.z)

// The door is centered, with any odd millimeter of frame on the right.
pub spec fn left_frame(truck: Truck) -> Int { (truck.space.width - truck.door.width) / 2 }

// The block's distance from the left wall as it goes through the door.
pub spec fn left_at_door(block: Block, truck: Truck) -> Int {
  min(max(block.y.start, left_frame(truck)), left_frame(truck) + truck.door.width - block.y.size())
}

// Its distance from the floor then.
pub spec fn floor_at_door(block: Block, truck: Truck) -> Int {
  min(block.z.start, truck.door.height - block.z.size())
}

// Whether the block would pass through the other on its way out.
pub spec fn runs_into(block: Block, other: Block, truck: Truck) -> Bool {
  (length, width, height) = (block.x.size(), block.y.size(), block.z.size())
  (rear, left, floor) =
    (truck.space.length, left_at_door(block, truck), floor_at_door(block, truck))

  going_back =
    meets(other.x, block.x.start, rear) and other.y.overlaps(block.y) and other.z.overlaps(block.z)
  going_sideways = meets(other.y, min(block.y.start, left), max(block.y.start, left) + width)
    and other.z.overlaps(block.z)
  going_down = meets(other.y, left, left + width) and meets(other.z, floor, block.z.start + height)
  going_back or (meets(other.x, rear - length, rear) and (going_sideways or going_down))
}

spec fn meets(span: Span, start: Int, end: Int) -> Bool { span.start < end and start < span.end }

// Whether the block could come out if there were no other freight.
pub spec fn has_way_out(block: Block, truck: Truck) -> Bool {
  block.is_within(truck.space)
    and block.y.size() <= truck.door.width
    and block.z.size() <= truck.door.height
}

pub spec fn WayOut.is_in(self, truck: Truck) -> Bool {
  has_way_out(@start, truck)
    and @at_rear.end == truck.space.length
    and @at_rear.size() == @start.x.size()
    and @lined_up.start == left_at_door(@start, truck)
    and @lined_up.size() == @start.y.size()
    and @lowered.start == floor_at_door(@start, truck)
    and @lowered.size() == @start.z.size()
}

pub fn fits_door(extent: Dimensions, truck: Truck) -> Bool {
  extent.width <= truck.door.width and extent.height <= truck.door.height
}

// Returns none if the truck itself leaves the block no way out.
pub fn find(block: Block, truck: Truck) -> WayOut? {
  claim (result is not none) == has_way_out(block, truck)
  claim if result is some(way) { way.start == block and way.is_in(truck) }

  extent = block.extent()
  if not Block.at(0, 0, 0, truck.space).contains(block) or not fits_door(extent, truck) {
    return none
  }

  frame = (truck.space.width - truck.door.width) / 2
  out = Block.at(
    truck.space.length - extent.length,
    block.y.start.clamp(frame, frame + truck.door.width - extent.width),
    min(block.z.start, truck.door.height - extent.height),
    extent,
  )

  WayOut {
    start: block,
    at_rear: out.x,
    lined_up: out.y,
    lowered: out.z,
    reach: block.y.joined_with(out.y),
    is_straight: out.y == block.y and out.z == block.z,
  }
}

pub fn WayOut.is_blocked_by(self, other: Block) -> Bool {
  claim every truck: Truck {
    if @is_in(truck) {
      result == (other.is_in_way_of(@start) or runs_into(@start, other, truck))
    }
  }

  other.is_in_way_of(@start) or (not @is_straight and @detours_into(other))
}

fn WayOut.detours_into(self, other: Block) -> Bool {
  other.overlaps(Block { x: @at_rear, y: @reach, z: @start.z })
    or other.overlaps(Block { x: @at_rear, y: @lined_up, z: @start.z.joined_with(@lowered) })
}
