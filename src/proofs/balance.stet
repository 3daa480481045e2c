// Lemmas about standing firm.
part of balance

// Whether a block stands firm depends only on what it rests on.
pub proof fn same_supports_are_as_firm(
  block: Block,
  footing: Rectangle,
  these: [Standing],
  those: [Standing],
) {
  require supported_area(block, these) == supported_area(block, those)
  require every lower in these {
    if block.rests_on(lower.block) { those.has(lower) }
  }

  require every lower in those {
    if block.rests_on(lower.block) { these.has(lower) }
  }

  claim stands_firm(block, footing, these) == stands_firm(block, footing, those)
}

proof fn only_supports_matter(block: Block, footing: Rectangle, stack: [Standing]) {
  claim stands_firm(block, footing, stack.filter(lower => block.rests_on(lower.block)))
    == stands_firm(block, footing, stack)

  filter_sum(stack, lower => block.rests_on(lower.block), lower => contact_area(lower.block, block))
  same_supports_are_as_firm(
    block,
    footing,
    stack.filter(lower => block.rests_on(lower.block)),
    stack,
  )
}

proof fn later_blocks_make_no_difference(stack: [Standing], at: Int, size: Int) {
  require 0 <= at <= size <= stack.size, at < stack.size, supports_come_first(blocks_of(stack))
  claim stands_firm(stack[at].block, stack[at].footing, stack[..size])
    == stands_firm(stack[at].block, stack[at].footing, stack)

  prove every i in size..stack.size { not stack[at].block.rests_on(stack[i].block) }
  prove supported_area(stack[at].block, stack[size..]) == 0

  same_supports_are_as_firm(stack[at].block, stack[at].footing, stack[..size], stack)
}

pub proof fn one_more_stands_firm(stack: [Standing], added: Standing) {
  require all_stand_firm(stack), stands_firm(added.block, added.footing, stack)
  require every other in stack { not other.block.rests_on(added.block) }
  claim all_stand_firm(stack + [added])

  prove every each in stack + [added] {
    stands_firm(each.block, each.footing, stack + [added])
  } by {
    same_supports_are_as_firm(each.block, each.footing, stack, stack + [added])
  }
}
