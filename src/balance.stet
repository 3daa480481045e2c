// Whether a stack stands without tipping.
//
// A block's *footing* is the smallest rectangle around all that it rests on. It stands firm if:
// - at least three quarters of its base is supported, which puts its middle inside its footing,
// - each corner of its footing is supported, and
// - it doesn't touch any part of a block that overhangs that block's own footing.
//
// Every force on a block then falls between its four supported corners, so nothing tips, however
// heavy the blocks are and whichever have been taken off.
part proofs/balance

import ./geometry { Block, Span, are_apart, contact_area, supports_come_first }
import ./job { Dimensions }

pub data Rectangle { x: Span, y: Span }

pub type Standing { pub readonly block: Block, pub readonly footing: Rectangle }
  claim @block.x.contains(@footing.x) and @block.y.contains(@footing.y)

// The blocks can be given footings with which all of them stand firm.
pub spec fn is_balanced(blocks: [Block]) -> Bool {
  opaque

  any stack: List<Standing> { blocks_of(stack) == blocks and all_stand_firm(stack) }
}

pub spec fn blocks_of(stack: [Standing]) -> [Block] { stack.map(standing => standing.block) }

pub spec fn all_stand_firm(stack: [Standing]) -> Bool {
  every standing in stack { stands_firm(standing.block, standing.footing, stack) }
}

// The rule above, for one block. Any of `others` that it doesn't rest on make no difference. A
// rectangle is the smallest around the supports if it holds them all, and has one in each corner.
pub spec fn stands_firm(block: Block, footing: Rectangle, others: [Standing]) -> Bool {
  if block.z.start == 0 { return footing.x == block.x and footing.y == block.y }

  supported_area(block, others) * 4 >= block.x.size() * block.y.size() * 3
    and (every lower in others {
      if block.rests_on(lower.block) {
        holds_contact(footing, lower.block, block)
          and holds_contact(lower.footing, lower.block, block)
      }
    })
    and is_supported_at(block, footing.x.start, footing.y.start, others)
    and is_supported_at(block, footing.x.start, footing.y.end - 1, others)
    and is_supported_at(block, footing.x.end - 1, footing.y.start, others)
    and is_supported_at(block, footing.x.end - 1, footing.y.end - 1, others)
}

pub spec fn supported_area(block: Block, others: [Standing]) -> Int {
  others.sum(lower => contact_area(lower.block, block))
}

// Whether the two blocks only touch inside the rectangle.
spec fn holds_contact(rectangle: Rectangle, lower: Block, upper: Block) -> Bool {
  rectangle.x.start <= max(lower.x.start, upper.x.start)
    and rectangle.y.start <= max(lower.y.start, upper.y.start)
    and min(lower.x.end, upper.x.end) <= rectangle.x.end
    and min(lower.y.end, upper.y.end) <= rectangle.y.end
}

spec fn is_supported_at(block: Block, x: Int, y: Int, others: [Standing]) -> Bool {
  any lower in others { touch_at(lower.block, block, x, y) }
}

// Whether the top of one block touches the base of the other, in this square millimeter.
spec fn touch_at(lower: Block, upper: Block, x: Int, y: Int) -> Bool {
  lower.z.end == upper.z.start
    and max(lower.x.start, upper.x.start) <= x < min(lower.x.end, upper.x.end)
    and max(lower.y.start, upper.y.start) <= y < min(lower.y.end, upper.y.end)
}

// What the rule is for. There are four points at which the block is held up, and every force that
// bears down on it falls between them: its own weight, and that of each block on top.
pub spec fn cannot_tip(block: Block, blocks: [Block]) -> Bool {
  any held: Rectangle { holds_every_force(held, block, blocks) }
}

spec fn holds_every_force(held: Rectangle, block: Block, blocks: [Block]) -> Bool {
  (any lower in blocks { touch_at(lower, block, held.x.start, held.y.start) })
    and (any lower in blocks { touch_at(lower, block, held.x.start, held.y.end - 1) })
    and (any lower in blocks { touch_at(lower, block, held.x.end - 1, held.y.start) })
    and (any lower in blocks { touch_at(lower, block, held.x.end - 1, held.y.end - 1) })
    and holds_middle(held, block)
    and every upper in blocks {
      contact_area(block, upper) == 0 or holds_contact(held, block, upper)
    }
}

spec fn holds_middle(rectangle: Rectangle, block: Block) -> Bool {
  rectangle.x.start * 2 < block.x.start + block.x.end < rectangle.x.end * 2
    and rectangle.y.start * 2 < block.y.start + block.y.end < rectangle.y.end * 2
}

// Stands a block on the floor, or on `supports`, which have to be all that it rests on. Returns
// none if it wouldn't be firm.
pub fn stand(block: Block, supports: [Standing]) -> Standing? {
  proved require every support in supports { block.rests_on(support.block) }
  claim if result is some(standing) {
    standing.block == block and stands_firm(block, standing.footing, supports)
  }

  claim every footing: Rectangle {
    if stands_firm(block, footing, supports) {
      result is some(standing) and standing.footing == footing
    }
  }

  if block.z.start == 0 {
    return Standing { block, footing: Rectangle { x: block.x, y: block.y } }
  }

  if not is_enough_support(supports.sum(support => block.area_on(support.block)), block.extent()) {
    return none
  }

  var footing = contact(block, supports[0])
  for at, support in supports {
    invariant block.x.contains(footing.x) and block.y.contains(footing.y)
    invariant every lower in supports[..at] {
      holds_contact(footing, lower.block, block)
        and holds_contact(lower.footing, lower.block, block)
    }

    invariant every firm: Rectangle {
      if stands_firm(block, firm, supports) {
        firm.x.contains(footing.x) and firm.y.contains(footing.y)
      }
    }

    patch = contact(block, support)
    if not (support.footing.x.contains(patch.x) and support.footing.y.contains(patch.y)) {
      return none
    }

    footing = Rectangle { x: footing.x.joined_with(patch.x), y: footing.y.joined_with(patch.y) }
  }

  for x in [footing.x.start, footing.x.end - 1] {
    for y in [footing.y.start, footing.y.end - 1] {
      if not supports.any(support => support.footing.has(x, y)) { return none }
    }
  }

  Standing { block, footing }
}

pub fn is_enough_support(area: Int, extent: Dimensions) -> Bool {
  area * 4 >= extent.length * extent.width * 3
}

// The blocks are in loading order, and each has to stand on earlier ones.
pub fn is_steady(blocks: [Block]) -> Bool {
  proved require supports_come_first(blocks)
  claim result == is_balanced(blocks)

  var stack = List<Standing>()
  for at, block in blocks {
    invariant blocks_of(stack) == blocks[..at] and all_stand_firm(stack)
    invariant every firm: List<Standing> {
      if blocks_of(firm) == blocks and all_stand_firm(firm) { stack == firm[..at] }
    }

    supports = stack.filter(lower => block.rests_on(lower.block))
    prove every footing: Rectangle {
      stands_firm(block, footing, supports) == stands_firm(block, footing, stack)
    } by {
      only_supports_matter(block, footing, stack)
    }

    prove every firm: List<Standing> {
      if blocks_of(firm) == blocks and all_stand_firm(firm) {
        stands_firm(block, firm[at].footing, supports)
      }
    } by {
      later_blocks_make_no_difference(firm, at, at)
    }

    standing = stand(block, supports) else return false
    proof one_more_stands_firm(stack, standing)
    stack.push(standing)
  }

  true
}

fn contact(block: Block, support: Standing) -> Rectangle {
  Rectangle { x: block.x.shared_with(support.block.x), y: block.y.shared_with(support.block.y) }
}

fn Rectangle.has(self, x: Int, y: Int) -> Bool { @x.start <= x < @x.end and @y.start <= y < @y.end }
