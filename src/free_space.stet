// The empty part of the truck, kept as the list of the largest empty blocks, or *gaps*. They
// overlap, so that anything that fits anywhere fits wholly inside one of them.
import ./costs
import ./geometry { Block, Span }
import ./job { Dimensions }

// A gap keeps its label for as long as it has the same size and the same tops under it.
pub data Gap { block: Block, label: Size? = none }

// `gaps` is in order from the cab to the door. It leaves out those that can't hold `smallest`.
pub type FreeSpace {
  pub readonly gaps: List<Gap>,
  smallest: Dimensions,
  pub readonly space: ProofOnly<Dimensions>,
}
  claim every gap in @gaps { gap.block.is_within(@space) }

pub fn FreeSpace.new(space: Dimensions, smallest: Dimensions) -> FreeSpace {
  FreeSpace { gaps: [Gap { block: Block.at(0, 0, 0, space) }], smallest, space: proof_only(space) }
}

pub fn FreeSpace.fill(edit self, block: Block, edit work: Int) {
  work += costs.gap * @gaps.size
  var parts = List<Block>(), neighbors = List<Block>()
  for edit gap in @gaps {
    invariant every part in parts { part.is_within(@space) }

    if not gap.block.touches(block) { continue }
    if gap.block.overlaps(block) {
      add_parts_around(edit parts, gap.block, block)
    } else {
      neighbors.push(gap.block)
    }

    if gap.block.rests_on(block) { gap.label = none }
  }

  @gaps.retain(gap => not gap.block.overlaps(block))
  parts.retain(part => part.can_hold(@smallest))

  // Each part touches the block, so any gap that contains it does too. The larger ones go first.
  parts.sort_by_int(part => -part.extent().volume())
  for part in parts {
    work += costs.new_gap + costs.gap * neighbors.size
    if neighbors.any(gap => gap.contains(part)) { continue }
    neighbors.push(part)
    at = @gaps.partition_point(gap => gap.block.x.start <= part.x.start)
    @gaps.insert(at, Gap { block: part })
  }
}

pub fn FreeSpace.label_gaps(edit self, label_for: fn(Block) -> Size?) {
  for edit gap in @gaps { gap.label = label_for(gap.block) }
}

// Adds what's left of the gap on each of the block's six sides.
fn add_parts_around(edit parts: List<Block>, gap: Block, block: Block) {
  proved require gap.overlaps(block)
  claim every part in parts { (old parts).has(part) or gap.contains(part) }

  for side in sides(gap.x, block.x) {
    if side is some(x) { parts.push(Block { ..gap, x }) }
  }

  for side in sides(gap.y, block.y) {
    if side is some(y) { parts.push(Block { ..gap, y }) }
  }

  for side in sides(gap.z, block.z) {
    if side is some(z) { parts.push(Block { ..gap, z }) }
  }
}

fn sides(gap: Span, taken: Span) -> [Span?; 2] {
  [
    if gap.start < taken.start { Span { start: gap.start, end: taken.start } } else { none },
    if taken.end < gap.end { Span { start: taken.end, end: gap.end } } else { none },
  ]
}
