// Boxes in the cargo space, in millimeters. x runs from the cab wall to the door, y from the left
// wall to the right, and z from the floor up.
import ./job { Dimensions, Orientation, max_millimeters }

pub type Offset = Int where 0 <= it <= max_millimeters
pub type Area = Int where 0 <= it <= max_millimeters * max_millimeters

// The end isn't included, so two spans that only touch don't overlap.
pub data Span { start: Offset, end: Offset } where start < end

pub data Block { x: Span, y: Span, z: Span }

pub fn Span.size(self) -> Int { @end - @start }

pub fn Span.overlaps(self, other: Span) -> Bool { @start < other.end and other.start < @end }

fn Span.touches(self, other: Span) -> Bool { @start <= other.end and other.start <= @end }

pub fn Span.contains(self, other: Span) -> Bool { @start <= other.start and other.end <= @end }

pub fn Span.shared_with(self, other: Span) -> Span {
  require @overlaps(other)

  Span { start: max(@start, other.start), end: min(@end, other.end) }
}

// The smallest span that contains both.
pub fn Span.joined_with(self, other: Span) -> Span {
  Span { start: min(@start, other.start), end: max(@end, other.end) }
}

pub fn Span.shared_size(self, other: Span) -> Offset {
  max(min(@end, other.end) - max(@start, other.start), 0)
}

// What's left of this span, if others that each overlap it are taken out.
pub fn Span.without(self, take others: List<Span>) -> List<Span> {
  others.sort_by_int(other => other.start)
  var parts = List<Span>(), start = @start
  for other in others {
    if start < other.start { parts.push(Span { start, end: other.start }) }
    start = max(start, other.end)
  }

  if start < @end { parts.push(Span { start, end: @end }) }
  parts
}

// The block of these dimensions whose corner is nearest the cab, the left wall and the floor.
pub fn Block.at(x: Int, y: Int, z: Int, extent: Dimensions) -> Block {
  Block {
    x: Span { start: x, end: x + extent.length },
    y: Span { start: y, end: y + extent.width },
    z: Span { start: z, end: z + extent.height },
  }
}

pub fn Block.extent(self) -> Dimensions {
  Dimensions { length: @x.size(), width: @y.size(), height: @z.size() }
}

pub fn Block.contains(self, other: Block) -> Bool {
  @x.contains(other.x) and @y.contains(other.y) and @z.contains(other.z)
}

pub spec fn Block.is_within(self, space: Dimensions) -> Bool {
  @x.end <= space.length and @y.end <= space.width and @z.end <= space.height
}

pub fn Block.overlaps(self, other: Block) -> Bool {
  @x.overlaps(other.x) and @y.overlaps(other.y) and @z.overlaps(other.z)
}

// Whether the two overlap, or meet at a face, an edge or a corner.
pub fn Block.touches(self, other: Block) -> Bool {
  @x.touches(other.x) and @y.touches(other.y) and @z.touches(other.z)
}

pub fn Block.can_hold(self, extent: Dimensions) -> Bool {
  extent.length <= @x.size() and extent.width <= @y.size() and extent.height <= @z.size()
}

pub fn Block.rests_on(self, lower: Block) -> Bool {
  @z.start == lower.z.end and @x.overlaps(lower.x) and @y.overlaps(lower.y)
}

// The area in which the top of one block touches the base of another.
pub spec fn contact_area(lower: Block, upper: Block) -> Int {
  claim result >= 0
  claim (result > 0) == upper.rests_on(lower)

  along = min(lower.x.end, upper.x.end) - max(lower.x.start, upper.x.start)
  across = min(lower.y.end, upper.y.end) - max(lower.y.start, upper.y.start)
  if lower.z.end == upper.z.start and along > 0 and across > 0 { along * across } else { 0 }
}

// The area in which `top` rests on `middle`, directly over where `middle` rests on `bottom`.
pub spec fn column_area(bottom: Block, middle: Block, top: Block) -> Int {
  claim result >= 0
  claim if result > 0 { top.rests_on(middle) and middle.rests_on(bottom) }

  along = min(bottom.x.end, min(middle.x.end, top.x.end))
    - max(bottom.x.start, max(middle.x.start, top.x.start))
  across = min(bottom.y.end, min(middle.y.end, top.y.end))
    - max(bottom.y.start, max(middle.y.start, top.y.start))
  are_stacked = bottom.z.end == middle.z.start and middle.z.end == top.z.start
  if are_stacked and along > 0 and across > 0 { along * across } else { 0 }
}

// No block rests on one that's later in the list.
pub spec fn supports_come_first(blocks: [Block]) -> Bool {
  every later in 0..blocks.size {
    every earlier in 0..later { not blocks[earlier].rests_on(blocks[later]) }
  }
}

pub spec fn are_apart(blocks: [Block]) -> Bool {
  every later in 0..blocks.size {
    every earlier in 0..later { not blocks[earlier].overlaps(blocks[later]) }
  }
}

// The area in which this block rests directly on the other.
pub fn Block.area_on(self, lower: Block) -> Area {
  claim result == contact_area(lower, self)

  if @z.start != lower.z.end { return 0 }
  @x.shared_size(lower.x) * @y.shared_size(lower.y)
}

// The part of the area in which this block rests on `middle` that has `bottom` directly beneath.
pub fn Block.area_over(self, middle: Block, bottom: Block) -> Area {
  claim result == column_area(bottom, middle, self)

  if not @rests_on(middle) { return 0 }
  Block { x: @x.shared_with(middle.x), y: @y.shared_with(middle.y), z: middle.z }.area_on(bottom)
}

// Whether this block is anywhere above the other, between it and the door, or inside it.
pub fn Block.is_in_way_of(self, other: Block) -> Bool {
  is_above = @x.overlaps(other.x) and @z.end > other.z.start
  is_doorward = @z.overlaps(other.z) and @x.end > other.x.start
  @y.overlaps(other.y) and (is_above or is_doorward)
}

// Whether this block is in the lane from the other to the door, at any height.
pub fn Block.is_in_lane_of(self, other: Block) -> Bool {
  @y.overlaps(other.y) and @x.start >= other.x.end
}

// The room that a box takes with this side up, facing each of the two ways.
pub fn extents(box: Dimensions, orientation: Orientation) -> [Dimensions; 2] {
  (length, width, height) = match orientation {
    :upright => (box.length, box.width, box.height)
    :on_side => (box.length, box.height, box.width)
    :on_end => (box.height, box.width, box.length)
  }

  [Dimensions { length, width, height }, Dimensions { length: width, width: length, height }]
}
