// Why a stack that's built a piece at a time, in any order, passes the check of the whole load.
//
// What the stack claims of its pieces doesn't depend on their order, so it's still true once they
// have been sorted by turn. The check's own rules then follow from it.
part of stack

spec fn Piece.placement(self) -> Placement {
  Placement { item: @kind, orientation: @orientation, block: @standing.block }
}

spec fn placements(pieces: [Piece]) -> [Placement] { pieces.map(piece => piece.placement()) }

spec fn Piece.is_from(self, items: [Item]) -> Bool { @item < items.size and items[@item] == @kind }

// Whichever of the two is loaded first isn't in the other's way.
spec fn take_turns(a: Piece, b: Piece) -> Bool {
  (b.turn < a.turn or not a.standing.block.is_in_way_of(b.standing.block))
    and (a.turn < b.turn or not b.standing.block.is_in_way_of(a.standing.block))
}

spec fn can_take_turns(pieces: [Piece]) -> Bool {
  every b in 0..pieces.size {
    every a in 0..b { take_turns(pieces[a], pieces[b]) }
  }
}

proof fn sorting_by_turn_unloads_freely(pieces: [Piece], in_turn: [Piece]) {
  require can_take_turns(pieces), is_permutation(in_turn, pieces)
  require every later in 0..in_turn.size {
    every earlier in 0..later { in_turn[earlier].turn <= in_turn[later].turn }
  }

  claim unloads_freely(placements(in_turn))
  claim is_permutation(placements(in_turn), placements(pieces))

  permutation_all_pairs(in_turn, pieces, (a, b) => take_turns(a, b))
  permutation_map(in_turn, pieces, piece => piece.placement())
}

// The level lists some pieces once each, in order from the cab, and none is longer than it says.
spec fn Level.is_in_order(self, pieces: [Piece]) -> Bool {
  (every piece in @pieces {
    piece < pieces.size and pieces[piece].standing.block.x.size() <= @longest
  })
    and every later in 0..@pieces.size {
      every earlier in 0..later {
        @pieces[earlier] != @pieces[later]
          and pieces[@pieces[earlier]].standing.block.x.start
            <= pieces[@pieces[later]].standing.block.x.start
      }
    }
}

spec fn is_indexed(pieces: [Piece], by_top: Map<Int, Level>) -> Bool {
  (every _, level in by_top { level.is_in_order(pieces) }) and every at in 0..pieces.size {
    by_top.get(pieces[at].standing.block.z.end) is some(level) and level.pieces.has(at)
  }
}

// `supports` has each piece that the block rests on, once, and no others.
spec fn are_supports(supports: [Size], block: Block, pieces: [Piece]) -> Bool {
  (every support in supports {
    support < pieces.size and block.rests_on(pieces[support].standing.block)
  })
    and (every at in 0..pieces.size {
      if block.rests_on(pieces[at].standing.block) { supports.has(at) }
    })
    and every later in 0..supports.size {
      every earlier in 0..later { supports[earlier] != supports[later] }
    }
}

spec fn standings(pieces: [Piece]) -> [Standing] { pieces.map(piece => piece.standing) }

spec fn has_access(piece: Piece, others: [Piece]) -> Bool {
  every other in others {
    take_turns(other, piece) and not other.standing.block.rests_on(piece.standing.block)
  }
}

proof fn listed_supports_have_all_the_area(supports: [Size], block: Block, pieces: [Piece]) {
  require are_supports(supports, block, pieces)
  claim supports.sum(support => contact_area(pieces[support].standing.block, block))
    == pieces.sum(piece => contact_area(piece.standing.block, block))

  listed_pieces_add_up(supports, block, pieces)
}

proof fn listed_pieces_add_up(listed: [Size], block: Block, pieces: [Piece]) {
  require every at in listed { at < pieces.size }
  require every later in 0..listed.size {
    every earlier in 0..later { listed[earlier] != listed[later] }
  }

  claim listed.sum(at => contact_area(pieces[at].standing.block, block))
    == range_list(0, pieces.size)
      .sum(at => if listed.has(at) { contact_area(pieces[at].standing.block, block) } else { 0 })

  if listed.last() is some(last) {
    rest = listed[..listed.size - 1]
    listed_pieces_add_up(rest, block, pieces)
    sum_differs_at(
      range_list(0, pieces.size),
      last,
      at => if listed.has(at) { contact_area(pieces[at].standing.block, block) } else { 0 },
      at => if rest.has(at) { contact_area(pieces[at].standing.block, block) } else { 0 },
    )
  }
}

proof fn listed_supports_are_enough(supports: [Size], standing: Standing, pieces: [Piece]) {
  require are_supports(supports, standing.block, pieces)
  require balance.stands_firm(
    standing.block,
    standing.footing,
    supports.map(at => pieces[at].standing),
  )
  claim balance.stands_firm(standing.block, standing.footing, standings(pieces))

  listed_supports_have_all_the_area(supports, standing.block, pieces)
  balance.same_supports_are_as_firm(
    standing.block,
    standing.footing,
    supports.map(at => pieces[at].standing),
    standings(pieces),
  )
}

proof fn sorting_keeps_balance(pieces: [Piece], in_turn: [Piece]) {
  require balance.all_stand_firm(standings(pieces)), is_permutation(in_turn, pieces)
  require in_turn.size <= 1 << 48
  claim balance.is_balanced(blocks_in(placements(in_turn)))

  permutation_map(in_turn, pieces, piece => piece.standing)
  balance.order_makes_no_difference(standings(pieces), standings(in_turn))
  balance.firm_blocks_are_balanced(standings(in_turn))
  prove identical(balance.blocks_of(standings(in_turn)), blocks_in(placements(in_turn)))
}
