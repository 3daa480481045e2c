// Lemmas about standing firm.
part of balance

// Whether a block stands firm depends only on what it rests on.
pub proof fn same_supports_are_as_firm(
  block: Block,
  footing: Rectangle,
  these: [Standing],
  those: [Standing],
) {
  require supported_area(block, these) == supported_area(block, those)
  require every lower in these {
    if block.rests_on(lower.block) { those.has(lower) }
  }

  require every lower in those {
    if block.rests_on(lower.block) { these.has(lower) }
  }

  claim stands_firm(block, footing, these) == stands_firm(block, footing, those)
}

proof fn only_supports_matter(block: Block, footing: Rectangle, stack: [Standing]) {
  claim stands_firm(block, footing, stack.filter(lower => block.rests_on(lower.block)))
    == stands_firm(block, footing, stack)

  // The filter keeps everything that the block rests on.
  same_supports_are_as_firm(
    block,
    footing,
    stack.filter(lower => block.rests_on(lower.block)),
    stack,
  )
}

proof fn later_blocks_make_no_difference(stack: [Standing], at: Int, size: Int) {
  require 0 <= at <= size <= stack.size, at < stack.size, supports_come_first(blocks_of(stack))
  claim stands_firm(stack[at].block, stack[at].footing, stack[..size])
    == stands_firm(stack[at].block, stack[at].footing, stack)

  prove supported_area(stack[at].block, stack[size..]) == 0
}

pub proof fn one_more_stands_firm(stack: [Standing], added: Standing) {
  require all_stand_firm(stack), stands_firm(added.block, added.footing, stack)
  require every other in stack { not other.block.rests_on(added.block) }
  claim all_stand_firm(stack + [added])
}

pub proof fn order_makes_no_difference(stack: [Standing], reordered: [Standing]) {
  require all_stand_firm(stack), is_permutation(reordered, stack)
  claim all_stand_firm(reordered)
}

pub proof fn unloading_keeps_balance(blocks: [Block], aboard: Size) {
  require aboard <= blocks.size, is_balanced(blocks), supports_come_first(blocks)
  claim is_balanced(blocks[..aboard])

  prove every stack: List<Standing> {
    if blocks_of(stack) == blocks and all_stand_firm(stack) { is_balanced(blocks[..aboard]) }
  } by {
    prove every at in 0..aboard {
      stands_firm(stack[at].block, stack[at].footing, stack[..aboard])
    } by {
      later_blocks_make_no_difference(stack, at, aboard)
    }

    firm_blocks_are_balanced(stack[..aboard])
  }
}

pub proof fn firm_blocks_are_balanced(stack: [Standing]) {
  require all_stand_firm(stack), stack.size <= 1 << 48
  claim is_balanced(blocks_of(stack))
}

pub proof fn balanced_blocks_are_held_up(blocks: [Block], at: Size) {
  require at < blocks.size, is_balanced(blocks), blocks[at].z.start > 0
  claim blocks.sum(lower => contact_area(lower, blocks[at])) * 4
    >= blocks[at].x.size() * blocks[at].y.size() * 3
}

pub proof fn balanced_blocks_cannot_tip(blocks: [Block], at: Size) {
  require at < blocks.size, is_balanced(blocks), are_apart(blocks), blocks[at].z.start > 0
  claim cannot_tip(blocks[at], blocks)

  prove every stack: List<Standing> {
    if blocks_of(stack) == blocks and all_stand_firm(stack) { cannot_tip(blocks[at], blocks) }
  } by {
    the_middle_is_over_the_footing(stack, at)
  }
}

proof fn the_middle_is_over_the_footing(stack: [Standing], at: Size) {
  require at < stack.size, all_stand_firm(stack), are_apart(blocks_of(stack))
  require stack[at].block.z.start > 0
  claim holds_middle(stack[at].footing, stack[at].block)

  (block, footing) = (stack[at].block, stack[at].footing)
  patch = Block { x: footing.x, y: footing.y, z: block.z }
  prove stands_firm(block, footing, stack)
  prove every lower in stack {
    contact_area(lower.block, block) == contact_area(lower.block, patch)
  }

  supports_cover_no_more_than_the_base(blocks_of(stack), patch)
  prove footing.x.size() * footing.y.size() * 4 >= block.x.size() * block.y.size() * 3
  prove footing.x.size() * 4 >= block.x.size() * 3
  prove footing.y.size() * 4 >= block.y.size() * 3
}

// Cuts the base down to square millimeters, each of which can only have one block under it.
proof fn supports_cover_no_more_than_the_base(blocks: [Block], upper: Block) {
  require are_apart(blocks)
  decreases upper.x.size() + upper.y.size()
  claim blocks.sum(lower => contact_area(lower, upper)) <= upper.x.size() * upper.y.size()

  if upper.x.size() > 1 {
    near = Block { ..upper, x: Span { start: upper.x.start, end: upper.x.start + 1 } }
    far = Block { ..upper, x: Span { start: upper.x.start + 1, end: upper.x.end } }
    supports_cover_no_more_than_the_base(blocks, near)
    supports_cover_no_more_than_the_base(blocks, far)
    prove every lower in blocks {
      contact_area(lower, upper) == contact_area(lower, near) + contact_area(lower, far)
    }
  } else if upper.y.size() > 1 {
    left = Block { ..upper, y: Span { start: upper.y.start, end: upper.y.start + 1 } }
    right = Block { ..upper, y: Span { start: upper.y.start + 1, end: upper.y.end } }
    supports_cover_no_more_than_the_base(blocks, left)
    supports_cover_no_more_than_the_base(blocks, right)
    prove every lower in blocks {
      contact_area(lower, upper) == contact_area(lower, left) + contact_area(lower, right)
    }
  }
}
