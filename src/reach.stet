// Whether the crew can get near enough to a piece to take it.
//
// They walk in along a straight *strip*, which overlaps or touches the piece's lane. Freight that's
// still aboard bars the strip if it ends more than an arm's length nearer the door than the piece
// does, however high or low it is. Fixtures don't bar it.
import ./geometry { Block, Span }
import ./job { Millimeters, Truck }

const widest_strip = 500
const arms_length = 1000

pub spec fn strip_width(truck: Truck) -> Int { min(widest_strip, truck.space.width) }

// Whether the strip that starts this far from the left wall is inside the truck, and leads to the
// block.
pub spec fn leads_to(left: Int, block: Block, truck: Truck) -> Bool {
  right = left + strip_width(truck)
  0 <= left and right <= truck.space.width and left <= block.y.end and block.y.start <= right
}

pub spec fn bars(other: Block, left: Int, block: Block, width: Int) -> Bool {
  other.x.end > block.x.end + arms_length and other.y.start < left + width and left < other.y.end
}

// The strips that are still open to one block. `lefts` has the distances from the left wall at
// which they start.
pub type Strips { pub readonly block: Block, pub readonly width: Millimeters, lefts: List<Span> }

pub spec fn Strips.has(self, left: Int) -> Bool {
  any span in @lefts { span.start <= left < span.end }
}

// All those that lead to a block, which has to be inside the truck.
pub fn Strips.new(block: Block, truck: Truck) -> Strips {
  require block.y.end <= truck.space.width
  claim result.block == block and result.width == strip_width(truck)
  claim every left: Int { result.has(left) == leads_to(left, block, truck) }

  width = min(widest_strip, truck.space.width)
  first = max(block.y.start - width, 0)
  last = min(block.y.end, truck.space.width - width)
  Strips { block, width, lefts: [Span { start: first, end: last + 1 }] }
}

pub fn Strips.are_all_barred(self) -> Bool {
  claim result == not any left: Int { @has(left) }

  if @lefts.first() is some(span) {
    prove @has(span.start)
  }

  @lefts.is_empty()
}

// Whether it's too far to reach the block, across freight that ends this far from the cab.
pub fn is_too_far(end: Int, block: Block) -> Bool { end > block.x.end + arms_length }

// Drops those that the other bars.
pub fn Strips.bar(edit self, other: Block) {
  claim @block == old @block and @width == old @width
  claim every left: Int {
    @has(left) == ((old self).has(left) and not bars(other, left, @block, @width))
  }

  if not is_too_far(other.x.end, @block) { return }
  (start, end) = (other.y.start - @width + 1, other.y.end)
  if @lefts.all(span => span.end <= start or end <= span.start) { return }

  var kept = List<Span>()
  for span in @lefts {
    if span.start < start {
      kept.push(Span { start: span.start, end: min(span.end, start) })
    }

    if end < span.end {
      kept.push(Span { start: max(span.start, end), end: span.end })
    }
  }

  @lefts = kept
}

// Whether the other would bar all that are left.
pub fn Strips.would_be_lost_to(self, other: Block) -> Bool {
  claim if not @are_all_barred() {
    result == every left: Int {
      if @has(left) { bars(other, left, @block, @width) }
    }
  }

  prove every span in @lefts { @has(span.start) and @has(span.end - 1) }
  is_too_far(other.x.end, @block)
    and @lefts.all(span => other.y.start < span.start + @width and span.end <= other.y.end)
}
