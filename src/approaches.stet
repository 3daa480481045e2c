// The strips that are open to each piece that the search has placed, so that a new piece can be
// tested against each of them at a glance.
import ./costs
import ./geometry { Block, Offset }
import ./job { Batch, Truck }
import ./placement { Placement, all_in_reach, is_open }
import ./reach { Strips }

type Approach { batch: Batch, strips: Strips }

pub type Approaches {
  pub readonly truck: Truck,
  pub readonly load: ProofOnly<List<Placement>> = proof_only([]),
  each_piece: List<Approach> = [],

  // Most new pieces are for the latest batch, and near or beyond the end of the earlier ones.
  latest: Batch? = none,
  end_of_earlier: Offset = 0,
  run_start: Size = 0,  // the pieces from here on are all in the latest batch
}
  claim @run_start <= @each_piece.size
  claim every approach in @each_piece[@run_start..] { approach.batch == @latest }
  claim every approach in @each_piece {
    @latest is some(latest)
      and approach.batch <= latest
      and (approach.batch == latest or approach.strips.block.x.end <= @end_of_earlier)
  }
  claim @each_piece.size == @load.size
  claim every at in 0..@load.size { @each_piece[at].is_for(@load[at], @load, @truck) }
  claim every approach in @each_piece { not approach.strips.are_all_barred() }

spec fn Approach.is_for(self, piece: Placement, load: [Placement], truck: Truck) -> Bool {
  @batch == piece.item.batch()
    and @strips.block == piece.block
    and @strips.width == reach.strip_width(truck)
    and every left: Int { @strips.has(left) == is_open(left, piece, load, truck) }
}

pub fn Approaches.new(truck: Truck) -> Approaches { Approaches { truck } }

// Whether a new piece would be in reach, and would leave all the others in reach.
pub fn Approaches.allow(self, block: Block, batch: Batch, edit work: Int) -> Bool {
  claim every piece: Placement {
    if piece.block == block and piece.item.batch() == batch {
      result == all_in_reach(@load + [piece], @truck)
    }
  }

  if @is_out_front(block, batch) { return true }

  var strips = Strips.new(block, @truck)
  others = if @latest == batch { @each_piece[..@run_start] } else { @each_piece[..] }
  for other in reverse others {
    work += costs.glance
    if reach.is_too_far(other.strips.block.x.end, block) and other.batch < batch {
      strips.bar(other.strips.block)
      if strips.are_all_barred() { return false }
    } else if other.strips.would_be_lost_to(block) and batch < other.batch {
      return false
    }
  }

  true
}

pub fn Approaches.add(edit self, block: Block, batch: Batch, piece: ProofOnly<Placement>) {
  proved require piece.block == block and piece.item.batch() == batch
  proved require all_in_reach(@load + [piece], @truck)
  claim @truck == old @truck and @load == old @load + [piece]

  var strips = Strips.new(block, @truck)
  if not @is_out_front(block, batch) {
    latest = max(@latest else batch, batch)
    var end = if batch < latest { block.x.end } else { 0 }
    for edit other in @each_piece {
      if other.batch < batch { strips.bar(other.strips.block) }
      if batch < other.batch { other.strips.bar(block) }
      if other.batch < latest { end = max(end, other.strips.block.x.end) }
    }

    if batch != @latest {
      @run_start = @each_piece.size + if batch < latest { 1 } else { 0 }
    }

    @latest = latest
    @end_of_earlier = end
  }

  @each_piece.push(Approach { batch, strips })
  @load = proof_only(@load + [piece])
}

// Whether it's plain that a new piece bars no strip, and has none barred.
fn Approaches.is_out_front(self, block: Block, batch: Batch) -> Bool {
  @latest == batch and not reach.is_too_far(@end_of_earlier, block)
}
