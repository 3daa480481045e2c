// Why a stack that's built a piece at a time, in any order, passes the check of the whole load.
//
// What the stack claims of its pieces doesn't depend on their order, so it's still true once they
// have been sorted by turn. The check's own rules then follow from it.
part of stack

spec fn Piece.placement(self) -> Placement {
  Placement { item: @kind, orientation: @orientation, block: @standing.block }
}

spec fn placements(pieces: [Piece]) -> [Placement] { pieces.map(piece => piece.placement()) }

spec fn Piece.is_from(self, items: [Item]) -> Bool { @item < items.size and items[@item] == @kind }

// Whichever of the two is loaded first isn't in the other's way.
spec fn take_turns(a: Piece, b: Piece) -> Bool {
  (b.turn < a.turn or not a.standing.block.is_in_way_of(b.standing.block))
    and (a.turn < b.turn or not b.standing.block.is_in_way_of(a.standing.block))
}

spec fn can_take_turns(pieces: [Piece]) -> Bool {
  every b in 0..pieces.size {
    every a in 0..b { take_turns(pieces[a], pieces[b]) }
  }
}

proof fn sorting_by_turn_unloads_freely(pieces: [Piece], in_turn: [Piece]) {
  require can_take_turns(pieces), is_permutation(in_turn, pieces)
  require every later in 0..in_turn.size {
    every earlier in 0..later { in_turn[earlier].turn <= in_turn[later].turn }
  }

  claim unloads_freely(placements(in_turn))
  claim is_permutation(placements(in_turn), placements(pieces))

  permutation_all_pairs(in_turn, pieces, (a, b) => take_turns(a, b))
  permutation_map(in_turn, pieces, piece => piece.placement())
}

// The level lists some pieces once each, in order from the cab, and none is longer than it says.
spec fn Level.is_in_order(self, pieces: [Piece]) -> Bool {
  (every piece in @pieces {
    piece < pieces.size and pieces[piece].standing.block.x.size() <= @longest
  })
    and every later in 0..@pieces.size {
      every earlier in 0..later {
        @pieces[earlier] != @pieces[later]
          and pieces[@pieces[earlier]].standing.block.x.start
            <= pieces[@pieces[later]].standing.block.x.start
      }
    }
}

spec fn is_indexed(pieces: [Piece], by_top: Map<Int, Level>) -> Bool {
  (every _, level in by_top { level.is_in_order(pieces) }) and every at in 0..pieces.size {
    by_top.get(pieces[at].standing.block.z.end) is some(level) and level.pieces.has(at)
  }
}

// `supports` has each piece that the block rests on, once, and no others.
spec fn are_supports(supports: [Size], block: Block, pieces: [Piece]) -> Bool {
  (every support in supports {
    support < pieces.size and block.rests_on(pieces[support].standing.block)
  })
    and (every at in 0..pieces.size {
      if block.rests_on(pieces[at].standing.block) { supports.has(at) }
    })
    and every later in 0..supports.size {
      every earlier in 0..later { supports[earlier] != supports[later] }
    }
}
