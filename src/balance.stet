// Whether a stack stands without tipping.
//
// A block's *footing* is the smallest rectangle around all that it rests on. It stands firm if:
// - at least three quarters of its base is supported, which puts its middle inside its footing,
// - each corner of its footing is supported, and
// - it doesn't touch any part of a block that overhangs that block's own footing.
//
// Every force on a block then falls between its four supported corners, so nothing tips, however
// heavy the blocks are and whichever have been taken off.
import ./geometry { Block, Span }
import ./job { Dimensions }

pub data Rectangle { x: Span, y: Span }

pub data Standing { block: Block, footing: Rectangle }

// Stands a block on the floor, or on `supports`, which have to be all that it rests on. Returns
// none if it wouldn't be firm.
pub fn stand(block: Block, supports: [Standing]) -> Standing? {
  if block.z.start == 0 {
    return Standing { block, footing: Rectangle { x: block.x, y: block.y } }
  }

  if not is_enough_support(supports.sum(support => block.area_on(support.block)), block.extent()) {
    return none
  }

  var footing = contact(block, supports[0])
  for support in supports {
    patch = contact(block, support)
    if not (support.footing.x.contains(patch.x) and support.footing.y.contains(patch.y)) {
      return none
    }

    footing = Rectangle { x: footing.x.joined_with(patch.x), y: footing.y.joined_with(patch.y) }
  }

  for x in [footing.x.start, footing.x.end - 1] {
    for y in [footing.y.start, footing.y.end - 1] {
      if not supports.any(support => support.footing.has(x, y)) { return none }
    }
  }

  Standing { block, footing }
}

pub fn is_enough_support(area: Int, extent: Dimensions) -> Bool {
  area * 4 >= extent.length * extent.width * 3
}

// The blocks are in loading order, and each has to stand on earlier ones.
pub fn is_steady(blocks: [Block]) -> Bool {
  var stack = List<Standing>()
  for block in blocks {
    standing = stand(block, stack.filter(lower => block.rests_on(lower.block))) else return false
    stack.push(standing)
  }

  true
}

fn contact(block: Block, support: Standing) -> Rectangle {
  Rectangle { x: block.x.shared_with(support.block.x), y: block.y.shared_with(support.block.y) }
}

fn Rectangle.has(self, x: Int, y: Int) -> Bool { @x.start <= x < @x.end and @y.start <= y < @y.end }
