// The strips that are open to each piece that the search has placed, so that a new piece can be
// tested against each of them at a glance.
import ./costs
import ./geometry { Block, Offset }
import ./job { Batch, Truck }
import ./placement { Placement, all_in_reach, is_in_reach, is_open }
import ./reach { Strips }

type Approach { batch: Batch, strips: Strips }

pub type Approaches {
  pub readonly truck: Truck,
  pub readonly load: ProofOnly<List<Placement>> = proof_only([]),
  each_piece: List<Approach> = [],

  // Most new pieces are for the latest batch, and near or beyond the end of the earlier ones.
  latest: Batch? = none,
  end_of_earlier: Offset = 0,
  run_start: Size = 0,  // the pieces from here on are all in the latest batch
}
  claim @each_piece.size == @load.size
  claim every at in 0..@load.size { @each_piece[at].is_for(@load[at], @load, @truck) }
  claim all_in_reach(@load, @truck)
  claim @run_start <= @load.size
  claim every at in @run_start..@load.size { @load[at].item.batch() == @latest }
  claim every piece in @load {
    @latest is some(latest)
      and piece.item.batch() <= latest
      and (piece.item.batch() == latest or piece.block.x.end <= @end_of_earlier)
  }

spec fn Approach.is_for(self, piece: Placement, load: [Placement], truck: Truck) -> Bool {
  @batch == piece.item.batch()
    and @strips.block == piece.block
    and @strips.width == reach.strip_width(truck)
    and every left: Int { @strips.has(left) == is_open(left, piece, load, truck) }
}

pub fn Approaches.new(truck: Truck) -> Approaches { Approaches { truck } }

// Whether a new piece would be in reach, and would leave all the others in reach.
pub fn Approaches.allow(
  self,
  block: Block,
  batch: Batch,
  piece: ProofOnly<Placement>,
  edit work: Int,
) -> Bool {
  proved require piece.block == block and piece.item.batch() == batch
  require block.y.end <= @truck.space.width
  claim result == all_in_reach(@load + [piece], @truck)

  if @is_out_front(block, batch) {
    // The strip that starts at its left side is open, or else the one by the right wall.
    prove is_open(
      min(block.y.start, @truck.space.width - reach.strip_width(@truck)),
      piece,
      @load + [piece],
      @truck,
    )
    return true
  }

  var strips = Strips.new(block, @truck)
  count = if @latest == batch { @run_start } else { @each_piece.size }
  for at in reverse 0..count {
    invariant Approach { batch, strips }.is_for(piece, @load[at..], @truck)
    invariant not strips.are_all_barred()
    invariant every done in at..@load.size { not @each_piece[done].is_lost_to(block, batch) }

    work += costs.glance
    other = @each_piece[at]
    if other.is_lost_to(block, batch) { return false }
    if reach.is_too_far(other.strips.block.x.end, block) and other.batch < batch {
      strips.bar(other.strips.block)
      if strips.are_all_barred() { return false }
    }
  }

  true
}

// Whether a new piece would bar all the strips that this one has left.
fn Approach.is_lost_to(self, block: Block, batch: Batch) -> Bool {
  @strips.would_be_lost_to(block) and batch < @batch
}

pub fn Approaches.add(edit self, block: Block, batch: Batch, piece: ProofOnly<Placement>) {
  proved require piece.block == block and piece.item.batch() == batch
  proved require all_in_reach(@load + [piece], @truck)
  claim @truck == old @truck and @load == old @load + [piece]

  var strips = Strips.new(block, @truck)
  if not @is_out_front(block, batch) {
    latest = max(@latest else batch, batch)
    var end = if batch < latest { block.x.end } else { 0 }
    for at in 0..@each_piece.size {
      invariant Approach { batch, strips }.is_for(piece, @load[..at], @truck)
      invariant every done in 0..at {
        @each_piece[done].is_for(@load[done], @load + [piece], @truck)
      }

      invariant every next in at..@load.size {
        @each_piece[next].is_for(@load[next], @load, @truck)
      }

      invariant every done in @load[..at] { done.item.batch() == latest or done.block.x.end <= end }
      invariant batch == latest or block.x.end <= end

      edit other = @each_piece[at]
      if other.batch < batch { strips.bar(other.strips.block) }
      if batch < other.batch { other.strips.bar(block) }
      if other.batch < latest { end = max(end, other.strips.block.x.end) }
    }

    if batch != @latest {
      @run_start = @each_piece.size + if batch < latest { 1 } else { 0 }
    }

    @latest = latest
    @end_of_earlier = end
  }

  @each_piece.push(Approach { batch, strips })
  @load = proof_only(@load + [piece])
}

// Whether it's plain that a new piece bars no strip, and has none barred.
fn Approaches.is_out_front(self, block: Block, batch: Batch) -> Bool {
  @latest == batch and not reach.is_too_far(@end_of_earlier, block)
}
