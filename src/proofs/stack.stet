// Why a stack that's built a piece at a time, in any order, passes the check of the whole load.
//
// What the stack claims of its pieces doesn't depend on their order, so it's still true once they
// have been sorted by turn. The check's own rules then follow from it.
part of stack

spec fn Piece.placement(self) -> Placement {
  Placement { item: @kind, orientation: @orientation, block: @standing.block }
}

spec fn placements(pieces: [Piece]) -> [Placement] { pieces.map(piece => piece.placement()) }

spec fn Piece.is_from(self, items: [Item]) -> Bool { @item < items.size and items[@item] == @kind }

spec fn Piece.at_depth(self, depth: Int) -> Piece {
  Piece { ..self, turn: Turn { ..@turn, depth } }
}

// Whichever of the two is loaded first isn't in the other's way.
spec fn take_turns(a: Piece, b: Piece) -> Bool {
  (b.turn < a.turn or not a.standing.block.is_in_way_of(b.standing.block))
    and (a.turn < b.turn or not b.standing.block.is_in_way_of(a.standing.block))
}

spec fn can_take_turns(pieces: [Piece]) -> Bool {
  every b in 0..pieces.size {
    every a in 0..b { take_turns(pieces[a], pieces[b]) }
  }
}

proof fn sorting_by_turn_unloads_freely(pieces: [Piece], in_turn: [Piece]) {
  require can_take_turns(pieces), is_permutation(in_turn, pieces)
  require every later in 0..in_turn.size {
    every earlier in 0..later { in_turn[earlier].turn <= in_turn[later].turn }
  }

  claim unloads_freely(placements(in_turn))
  claim is_permutation(placements(in_turn), placements(pieces))

  permutation_all_pairs(in_turn, pieces, (a, b) => take_turns(a, b))
}

// The level lists some pieces once each, in order from the cab, and none is longer than it says.
spec fn Level.is_in_order(self, pieces: [Piece]) -> Bool {
  (every piece in @pieces {
    piece < pieces.size and pieces[piece].standing.block.x.size() <= @longest
  })
    and every later in 0..@pieces.size {
      every earlier in 0..later {
        @pieces[earlier] != @pieces[later]
          and pieces[@pieces[earlier]].standing.block.x.start
            <= pieces[@pieces[later]].standing.block.x.start
      }
    }
}

spec fn is_indexed(pieces: [Piece], by_top: Map<Int, Level>) -> Bool {
  (every _, level in by_top { level.is_in_order(pieces) }) and every at in 0..pieces.size {
    by_top.get(pieces[at].standing.block.z.end) is some(level) and level.pieces.has(at)
  }
}

// `supports` has each piece that the block rests on, once, and no others.
spec fn are_supports(supports: [Size], block: Block, pieces: [Piece]) -> Bool {
  (every support in supports {
    support < pieces.size and block.rests_on(pieces[support].standing.block)
  })
    and (every at in 0..pieces.size {
      if block.rests_on(pieces[at].standing.block) { supports.has(at) }
    })
    and every later in 0..supports.size {
      every earlier in 0..later { supports[earlier] != supports[later] }
    }
}

spec fn standings(pieces: [Piece]) -> [Standing] { pieces.map(piece => piece.standing) }

spec fn has_access(piece: Piece, others: [Piece]) -> Bool {
  every other in others {
    take_turns(other, piece) and not other.standing.block.rests_on(piece.standing.block)
  }
}

spec fn is_under_or_behind(block: Block, pieces: [Piece]) -> Bool {
  opaque

  any other in pieces { other.standing.block.is_in_way_of(block) }
}

proof fn listed_supports_have_all_the_area(supports: [Size], block: Block, pieces: [Piece]) {
  require are_supports(supports, block, pieces)
  claim supports.sum(support => contact_area(pieces[support].standing.block, block))
    == pieces.sum(piece => contact_area(piece.standing.block, block))

  listed_pieces_add_up(supports, block, pieces)
}

proof fn listed_pieces_add_up(listed: [Size], block: Block, pieces: [Piece]) {
  require every at in listed { at < pieces.size }
  require every later in 0..listed.size {
    every earlier in 0..later { listed[earlier] != listed[later] }
  }

  claim listed.sum(at => contact_area(pieces[at].standing.block, block))
    == range_list(0, pieces.size)
      .sum(at => if listed.has(at) { contact_area(pieces[at].standing.block, block) } else { 0 })

  if listed.last() is some(last) {
    rest = listed[..listed.size - 1]
    listed_pieces_add_up(rest, block, pieces)
    sum_differs_at(
      range_list(0, pieces.size),
      last,
      at => if listed.has(at) { contact_area(pieces[at].standing.block, block) } else { 0 },
      at => if rest.has(at) { contact_area(pieces[at].standing.block, block) } else { 0 },
    )
  }
}

proof fn listed_supports_are_enough(supports: [Size], standing: Standing, pieces: [Piece]) {
  require are_supports(supports, standing.block, pieces)
  require balance.stands_firm(
    standing.block,
    standing.footing,
    supports.map(at => pieces[at].standing),
  )
  claim balance.stands_firm(standing.block, standing.footing, standings(pieces))

  listed_supports_have_all_the_area(supports, standing.block, pieces)
  balance.same_supports_are_as_firm(
    standing.block,
    standing.footing,
    supports.map(at => pieces[at].standing),
    standings(pieces),
  )
}

proof fn sorting_keeps_balance(pieces: [Piece], in_turn: [Piece]) {
  require balance.all_stand_firm(standings(pieces)), is_permutation(in_turn, pieces)
  require in_turn.size <= 1 << 48
  claim balance.is_balanced(blocks_in(placements(in_turn)))

  balance.order_makes_no_difference(standings(pieces), standings(in_turn))
}

spec fn Piece.tally(self) -> Tally {
  Tally { piece: @placement(), area: @resting_area, weight: @pressing_weight }
}

spec fn tallies(pieces: [Piece]) -> [Tally] { pieces.map(piece => piece.tally()) }

// Each piece lists its supports, and was added after them.
spec fn supports_are_listed(pieces: [Piece]) -> Bool {
  every at in 0..pieces.size {
    are_supports(pieces[at].supports, pieces[at].standing.block, pieces)
      and every support in pieces[at].supports { support < at }
  }
}

spec fn owed(burdens: [Burden], piece: Int) -> Int {
  burdens.sum(burden => if burden.piece == piece { burden.weight } else { 0 })
}

spec fn is_burdened(burdens: [Burden], piece: Int) -> Bool {
  any burden in burdens { burden.piece == piece }
}

spec fn is_ascending(burdens: [Burden]) -> Bool {
  every later in 0..burdens.size {
    every earlier in 0..later { burdens[earlier].piece < burdens[later].piece }
  }
}

// The tallies as they'll be once the pieces have taken on these burdens.
spec fn burdened(pieces: [Piece], burdens: [Burden]) -> [Tally] {
  range_list(0, pieces.size).map(at => Tally {
    ..pieces[at].tally(),
    weight: pieces[at].pressing_weight + owed(burdens, at),
  })
}

spec fn bears(lower: Piece, upper: Piece, weight: Int) -> Bool {
  contact_area(lower.standing.block, upper.standing.block) == 0
    or weight * 10_000 <= lower.pressure_limit * upper.resting_area
}

// How much more the lower piece takes, when the upper one's pressing weight rises.
spec fn rise(lower: Piece, upper: Piece, before: Int, after: Int) -> Int {
  part = contact_area(lower.standing.block, upper.standing.block)
  pressure.exact_share(after, part, upper.resting_area)
    - pressure.exact_share(before, part, upper.resting_area)
}

// Partway down, each piece's new weight is either in `done` or still `pending`.
spec fn is_passed_on(pieces: [Piece], added: Piece, done: [Burden], pending: [Burden]) -> Bool {
  opaque

  now = burdened(pieces, done)
  (every at in 0..pieces.size {
    now[at].weight + owed(pending, at)
      == pressure.weight_from(now[at].piece, now)
        + pressure.passed_down(added.tally(), now[at].piece.block)
  })
    and (every upper in now { pressure.is_borne_by(upper, now) })
    and pressure.is_borne_by(added.tally(), now)
}

proof fn nothing_is_passed_on_yet(pieces: [Piece], added: Piece, pending: [Burden]) {
  require pressure.tallies_hold(tallies(pieces))
  require every lower in pieces { bears(lower, added, added.pressing_weight) }
  require every at in 0..pieces.size {
    owed(pending, at) == rise(pieces[at], added, 0, added.pressing_weight)
  }

  claim is_passed_on(pieces, added, [], pending)

  prove identical(burdened(pieces, []), tallies(pieces))
}

proof fn one_more_is_passed_on(
  pieces: [Piece],
  added: Piece,
  done: [Burden],
  burden: Burden,
  others: [Burden],
  pending: [Burden],
) {
  require burden.piece < pieces.size, not is_burdened(done, burden.piece)
  require is_passed_on(pieces, added, done, others + [burden])

  spec upper = pieces[burden.piece]
  spec after = upper.pressing_weight + burden.weight

  require every lower in pieces { bears(lower, upper, after) }
  require every at in 0..pieces.size {
    owed(pending, at) == owed(others, at) + rise(pieces[at], upper, upper.pressing_weight, after)
  }

  claim is_passed_on(pieces, added, done + [burden], pending)

  was = burdened(pieces, done)
  now = burdened(pieces, done + [burden])
  raised = Tally { ..upper.tally(), weight: after }
  prove owed(done, burden.piece) == 0
  prove identical(now, was.with_item_at(burden.piece, raised))
  prove every at in 0..pieces.size {
    pressure.weight_from(now[at].piece, now)
      == pressure.weight_from(was[at].piece, was)
        + rise(pieces[at], upper, upper.pressing_weight, after)
  } by {
    sum_with(was, burden.piece, raised, each => pressure.passed_down(each, was[at].piece.block))
  }

  prove every each in now { pressure.is_borne_by(each, now) }
}

proof fn burdens_change_no_area(pieces: [Piece], burdens: [Burden], block: Block) {
  claim pressure.area_below(block, burdened(pieces, burdens))
    == pressure.area_below(block, tallies(pieces))
}

proof fn all_is_passed_on(pieces: [Piece], added: Piece, done: [Burden]) {
  require pressure.tallies_hold(tallies(pieces)), is_passed_on(pieces, added, done, [])
  claim pressure.tallies_carry(burdened(pieces, done), added.tally())
}

proof fn burdened_stack_takes_the_piece(pieces: [Piece], burdens: [Burden], added: Piece) {
  require pressure.tallies_carry(burdened(pieces, burdens), added.tally()),
    has_access(added, pieces)
  require added.pressing_weight == added.kind.weight
  require added.resting_area
    == pieces.sum(piece => contact_area(piece.standing.block, added.standing.block))
  claim pressure.tallies_hold(burdened(pieces, burdens) + [added.tally()])

  burdens_change_no_area(pieces, burdens, added.standing.block)
  pressure.one_more_tally_holds(burdened(pieces, burdens), added.tally())
}

proof fn sorting_crushes_nothing(pieces: [Piece], in_turn: [Piece]) {
  require pressure.tallies_hold(tallies(pieces)), is_permutation(in_turn, pieces)
  require unloads_freely(placements(in_turn))
  claim pressure.crushes_nothing(placements(in_turn))

  pressure.tallies_hold_in_any_order(tallies(pieces), tallies(in_turn))
  prove identical(pressure.tallied(tallies(in_turn)), placements(in_turn))
  pressure.tallies_show_nothing_is_crushed(tallies(in_turn))
}
