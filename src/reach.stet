// Whether the crew can get near enough to a piece to take it.
//
// They walk in along a straight *strip*, which overlaps or touches the piece's lane. Freight that's
// still aboard bars the strip if it ends more than an arm's length nearer the door than the piece
// does, however high or low it is. Fixtures don't bar it.
import ./geometry { Block }
import ./job { Truck }

const widest_strip = 500
const arms_length = 1000

pub spec fn strip_width(truck: Truck) -> Int { min(widest_strip, truck.space.width) }

// Whether the strip that starts this far from the left wall is inside the truck, and leads to the
// block.
pub spec fn leads_to(left: Int, block: Block, truck: Truck) -> Bool {
  right = left + strip_width(truck)
  0 <= left and right <= truck.space.width and left <= block.y.end and block.y.start <= right
}

pub spec fn bars(other: Block, left: Int, block: Block, truck: Truck) -> Bool {
  other.x.end > block.x.end + arms_length
    and other.y.start < left + strip_width(truck)
    and left < other.y.end
}
