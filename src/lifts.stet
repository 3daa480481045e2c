// The rule for lifts. A piece is a *lift* if it has to be carried out over lower freight for a
// later stop. That's safe but awkward, so the search avoids it where it can, and the plan names the
// rest.
//
// Whether the crew can get near a piece at all is another rule, in reach.stet, which always holds.
import ./geometry { Block }
import ./job { Batch, Truck }
import ./placement { Placement }
import ./way_out

// How far freight that's under a piece may stick out toward the door, before it has to be crossed.
const longest_ledge = 500

// Whether a packing may have lifts.
pub type Lifts = avoided | allowed

// Whether the piece has to be lifted out over any of the load.
pub fn is_lift(piece: Placement, load: [Placement], truck: Truck) -> Bool {
  floor = way_out.floor_over(truck.fixtures, piece.block)
  load.any(
    other => other.item.stop > piece.item.stop
      and crosses(piece.block, other.block)
      and other.block.z.end <= floor
  )
}

// Whether one piece may not come out past another. To avoid lifts, the search keeps each lane clear
// of later stops' freight at every height, and so is stricter than `is_lift`.
pub fn Lifts.forbid(
  self,
  leaving: Block,
  leaving_batch: Batch,
  staying: Block,
  staying_batch: Batch,
) -> Bool {
  self == :avoided
    and staying_batch.stop_rank < leaving_batch.stop_rank
    and crosses(leaving, staying)
}

// Whether, seen from above, one block crosses the other on its way to the rear face.
fn crosses(leaving: Block, staying: Block) -> Bool {
  staying.is_in_lane_of(leaving)
    or (staying.y.overlaps(leaving.y) and staying.x.end > leaving.x.end + longest_ledge)
}
