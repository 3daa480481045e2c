// Why a stack that's built a piece at a time, in any order, passes the check of the whole load.
//
// What the stack claims of its pieces doesn't depend on their order, so it's still true once they
// have been sorted by turn. The check's own rules then follow from it.
part of stack

spec fn Piece.placement(self) -> Placement {
  Placement { item: @kind, orientation: @orientation, block: @standing.block }
}

spec fn placements(pieces: [Piece]) -> [Placement] { pieces.map(piece => piece.placement()) }

spec fn Piece.is_from(self, items: [Item]) -> Bool { @item < items.size and items[@item] == @kind }

spec fn Piece.has_place(self, place: Place, truck: Truck) -> Bool {
  place.way.start == @standing.block
    and place.way.is_in(truck)
    and has_way_out(@standing.block, truck)
    and place.turn.batch == @kind.batch()
}

spec fn are_fixtures(pieces: [Piece], fixtures: [Fixture]) -> Bool {
  pieces.size == fixtures.size
    and every at in 0..fixtures.size { pieces[at].placement() == as_piece(fixtures[at]) }
}

spec fn are_lined_up(pieces: [Piece], places: [Place], truck: Truck) -> Bool {
  pieces.size == places.size
    and every at in 0..places.size { pieces[at].has_place(places[at], truck) }
}

proof fn sorting_by_turn_unloads_freely(
  pieces: [Piece],
  line: Lineup,
  truck: Truck,
  in_turn: [Piece],
) {
  spec fixed = truck.fixtures.size

  require are_lined_up(pieces, line.places, truck), is_permutation(in_turn, pieces)
  require every at in 0..pieces.size { pieces[at].number == fixed + at }
  require every later in 0..in_turn.size {
    every earlier in 0..later {
      line.places[in_turn[earlier].number - fixed].turn
        <= line.places[in_turn[later].number - fixed].turn
    }
  }

  claim unloads_freely(placements(in_turn)) and all_get_out(placements(in_turn), truck)
  claim is_permutation(placements(in_turn), placements(pieces))

  permutation_all_pairs(
    in_turn,
    pieces,
    (a, b) => lineup.take_turns(line.places[a.number - fixed], line.places[b.number - fixed]),
  )
}

// The level lists some pieces once each, in order from the cab, and none is longer than it says.
spec fn Level.is_in_order(self, pieces: [Piece]) -> Bool {
  (every piece in @pieces {
    piece < pieces.size and pieces[piece].standing.block.x.size() <= @longest
  })
    and every later in 0..@pieces.size {
      every earlier in 0..later {
        @pieces[earlier] != @pieces[later]
          and pieces[@pieces[earlier]].standing.block.x.start
            <= pieces[@pieces[later]].standing.block.x.start
      }
    }
}

spec fn is_indexed(pieces: [Piece], by_top: Map<Int, Level>) -> Bool {
  (every _, level in by_top { level.is_in_order(pieces) }) and every at in 0..pieces.size {
    by_top.get(pieces[at].standing.block.z.end) is some(level) and level.pieces.has(at)
  }
}

// `supports` has each piece that the block rests on, once, and no others.
spec fn are_supports(supports: [Size], block: Block, pieces: [Piece]) -> Bool {
  (every support in supports {
    support < pieces.size and block.rests_on(pieces[support].standing.block)
  })
    and (every at in 0..pieces.size {
      if block.rests_on(pieces[at].standing.block) { supports.has(at) }
    })
    and every later in 0..supports.size {
      every earlier in 0..later { supports[earlier] != supports[later] }
    }
}

spec fn standings(pieces: [Piece]) -> [Standing] { pieces.map(piece => piece.standing) }

proof fn listed_supports_have_all_the_area(supports: [Size], block: Block, pieces: [Piece]) {
  require are_supports(supports, block, pieces)
  claim supports.sum(support => contact_area(pieces[support].standing.block, block))
    == pieces.sum(piece => contact_area(piece.standing.block, block))

  listed_pieces_add_up(supports, pieces, piece => contact_area(piece.standing.block, block))
}

proof fn listed_supports_leave_the_rest(
  supports: [Size],
  block: Block,
  top: Block,
  pieces: [Piece],
) {
  require are_supports(supports, block, pieces)
  claim pressure.unsupported_area(block, top, placements(pieces))
    == contact_area(block, top)
      - supports.sum(support => column_area(pieces[support].standing.block, block, top))

  listed_pieces_add_up(supports, pieces, piece => column_area(piece.standing.block, block, top))
}

proof fn listed_pieces_add_up(listed: [Size], pieces: [Piece], area: fn(Piece) -> Int) {
  require every at in listed { at < pieces.size }
  require every later in 0..listed.size {
    every earlier in 0..later { listed[earlier] != listed[later] }
  }

  claim listed.sum(at => area(pieces[at]))
    == range_list(0, pieces.size).sum(at => if listed.has(at) { area(pieces[at]) } else { 0 })

  if listed.last() is some(last) {
    rest = listed[..listed.size - 1]
    listed_pieces_add_up(rest, pieces, area)
    sum_differs_at(
      range_list(0, pieces.size),
      last,
      at => if listed.has(at) { area(pieces[at]) } else { 0 },
      at => if rest.has(at) { area(pieces[at]) } else { 0 },
    )
  }
}

proof fn listed_supports_are_enough(supports: [Size], standing: Standing, pieces: [Piece]) {
  require are_supports(supports, standing.block, pieces)
  require balance.stands_firm(
    standing.block,
    standing.footing,
    supports.map(at => pieces[at].standing),
  )
  claim balance.stands_firm(standing.block, standing.footing, standings(pieces))

  listed_supports_have_all_the_area(supports, standing.block, pieces)
  balance.same_supports_are_as_firm(
    standing.block,
    standing.footing,
    supports.map(at => pieces[at].standing),
    standings(pieces),
  )
}

proof fn sorting_keeps_balance(pieces: [Piece], in_turn: [Piece]) {
  require balance.all_stand_firm(standings(pieces)), is_permutation(in_turn, pieces)
  require in_turn.size <= 1 << 48
  claim balance.is_balanced(blocks_in(placements(in_turn)))

  balance.order_makes_no_difference(standings(pieces), standings(in_turn))
}

spec fn Piece.tally(self) -> Tally { Tally { piece: @placement(), number: @number } }

spec fn tallies(pieces: [Piece]) -> [Tally] { pieces.map(piece => piece.tally()) }

// Each piece lists its supports, and was added after them.
spec fn supports_are_listed(pieces: [Piece]) -> Bool {
  every at in 0..pieces.size {
    are_supports(pieces[at].supports, pieces[at].standing.block, pieces)
      and every support in pieces[at].supports { support < at }
  }
}

spec fn Piece.is_measured(self, number: Int, pieces: [Piece]) -> Bool {
  @number == number and @resting_area == pressure.area_below(@standing.block, placements(pieces))
}

spec fn are_measured(pieces: [Piece]) -> Bool {
  every at in 0..pieces.size { pieces[at].is_measured(at, pieces) }
}

spec fn adds_up(weights: Map<(Size, Size), Int>, burdens: [Burden]) -> Bool {
  opaque

  every upper: Size {
    every lower: Size {
      (weights.get((upper, lower)) else 0) == owed(burdens, upper, lower)
    }
  }
}

spec fn is_burdened(burdens: [Burden], other: Burden) -> Bool {
  any burden in burdens { burden.upper == other.upper and burden.lower == other.lower }
}

spec fn is_ascending(burdens: [Burden]) -> Bool {
  every later in 0..burdens.size {
    every earlier in 0..later { comes_before(burdens[earlier], burdens[later]) }
  }
}

// Each burden is from one of the first `count` pieces, on an earlier one.
spec fn are_among(burdens: [Burden], count: Int) -> Bool {
  every burden in burdens { burden.lower < burden.upper < count }
}

// Partway down, the added piece's weight on each patch is either in `done` or still `pending`.
spec fn is_passed_on(pieces: [Piece], added: Piece, done: [Burden], pending: [Burden]) -> Bool {
  pressure.tallies_carry(tallies(pieces), added.tally(), placements(pieces), done, pending)
}

spec fn are_own_shares(shares: [Burden], added: Piece, pieces: [Piece]) -> Bool {
  opaque

  every upper: Int {
    every lower: Int {
      owed(shares, upper, lower)
        == if upper == pieces.size and 0 <= lower < pieces.size {
          pressure.own_share(added.placement(), pieces[lower].standing.block, placements(pieces))
        } else {
          0
        }
    }
  }
}

// How much more `lower` takes, when the weight that `top` puts on `middle` rises.
spec fn rise(
  lower: Block,
  middle: Block,
  top: Block,
  before: Int,
  after: Int,
  pieces: [Piece],
) -> Int {
  pressure.passed_through(after, lower, middle, top, placements(pieces))
    - pressure.passed_through(before, lower, middle, top, placements(pieces))
}

// `now` has what `was` has, and that rise on each of the piece's supports.
spec fn has_risen(
  now: [Burden],
  was: [Burden],
  piece: Int,
  top: Block,
  before: Int,
  after: Int,
  pieces: [Piece],
) -> Bool {
  opaque

  require 0 <= piece < pieces.size

  every upper: Int {
    every lower: Int {
      owed(now, upper, lower)
        == owed(was, upper, lower)
          + if upper == piece and 0 <= lower < pieces.size {
            rise(
              pieces[lower].standing.block,
              pieces[piece].standing.block,
              top,
              before,
              after,
              pieces,
            )
          } else {
            0
          }
    }
  }
}

proof fn nothing_is_passed_on_yet(
  pieces: [Piece],
  added: Piece,
  done: [Burden],
  pending: [Burden],
) {
  require pressure.tallies_hold(tallies(pieces), placements(pieces), done)
  require are_measured(pieces), added.number == pieces.size
  require are_among(done, pieces.size), are_own_shares(pending, added, pieces)
  claim is_passed_on(pieces, added, done, pending)

  all = tallies(pieces) + [added.tally()]
  load = placements(pieces)
  prove every other: Int {
    owed(done, pieces.size, other) == 0 and owed(done, other, pieces.size) == 0
  }

  prove every upper in 0..all.size {
    every lower in 0..pieces.size {
      pressure.is_tallied(all[lower], all[upper], all, load, done, pending)
    }
  } by {
    block = all[lower].piece.block
    prove all[upper].number == upper and all[lower].number == lower
    if upper < pieces.size {
      prove pressure.is_tallied(
        tallies(pieces)[lower],
        tallies(pieces)[upper],
        tallies(pieces),
        load,
        done,
        [],
      )
      prove pressure.passed_on(block, all[upper], all, load, done)
        == pressure.passed_on(block, all[upper], tallies(pieces), load, done)
      prove owed(pending, upper, lower) == 0
    } else {
      prove pressure.passed_on(block, all[upper], all, load, done) == 0
      prove owed(pending, upper, lower) == pressure.own_share(added.placement(), block, load)
    }
  }
}

proof fn one_more_is_passed_on(
  pieces: [Piece],
  added: Piece,
  done: [Burden],
  burden: Burden,
  others: [Burden],
  pending: [Burden],
) {
  require burden.lower < burden.upper <= pieces.size
  require are_measured(pieces), added.number == pieces.size
  require is_passed_on(pieces, added, done, others + [burden])

  spec all = tallies(pieces) + [added.tally()]
  spec top = all[burden.upper].piece.block
  spec before = owed(done, burden.upper, burden.lower)
  spec after = before + burden.weight

  require after <= pressure.capacity(pieces[burden.lower].placement(), top)
  require has_risen(pending, others, burden.lower, top, before, after, pieces)

  claim is_passed_on(pieces, added, done + [burden], pending)

  load = placements(pieces)
  prove every at in 0..all.size { all[at].number == at }
  prove every upper in 0..all.size {
    every lower in 0..pieces.size {
      pressure.is_tallied(all[lower], all[upper], all, load, done + [burden], pending)
    }
  } by {
    block = all[lower].piece.block
    prove pressure.is_tallied(all[lower], all[upper], all, load, done, others + [burden])
    one_more_burden_is_a_rise(block, all[upper], all, pieces, done, burden)
    prove owed(pending, upper, lower)
      == owed(others, upper, lower)
        + if upper == burden.lower {
          rise(block, all[upper].piece.block, top, before, after, pieces)
        } else {
          0
        }
  }
}

proof fn one_more_burden_is_a_rise(
  lower: Block,
  upper: Tally,
  tops: [Tally],
  pieces: [Piece],
  done: [Burden],
  burden: Burden,
) {
  require burden.upper < tops.size, every at in 0..tops.size { tops[at].number == at }

  spec load = placements(pieces)
  spec before = owed(done, burden.upper, burden.lower)
  spec middle = upper.piece.block
  claim pressure.passed_on(lower, upper, tops, load, done + [burden])
    == pressure.passed_on(lower, upper, tops, load, done)
      + if upper.number == burden.lower {
        rise(lower, middle, tops[burden.upper].piece.block, before, before + burden.weight, pieces)
      } else {
        0
      }

  sum_differs_at(
    tops,
    burden.upper,
    top => pressure.passed_through(
      owed(done + [burden], top.number, upper.number),
      lower,
      middle,
      top.piece.block,
      load,
    ),
    top => pressure.passed_through(
      owed(done, top.number, upper.number),
      lower,
      middle,
      top.piece.block,
      load,
    ),
  )
}

proof fn burdened_stack_takes_the_piece(pieces: [Piece], added: Piece, burdens: [Burden]) {
  require is_passed_on(pieces, added, burdens, [])
  require every other in pieces { not other.standing.block.rests_on(added.standing.block) }
  require are_measured(pieces),
    added.is_measured(pieces.size, pieces),
    are_among(burdens, pieces.size + 1)
  claim are_measured(pieces + [added])
  claim pressure.tallies_hold(tallies(pieces + [added]), placements(pieces + [added]), burdens)

  pressure.one_more_tally_holds(tallies(pieces), added.tally(), placements(pieces), burdens)
}

proof fn sorting_crushes_nothing(pieces: [Piece], in_turn: [Piece], burdens: [Burden]) {
  require pressure.tallies_hold(tallies(pieces), placements(pieces), burdens),
    is_permutation(in_turn, pieces)
  require supports_come_first(blocks_in(placements(in_turn)))
  claim pressure.crushes_nothing(placements(in_turn))

  prove identical(pressure.tallied(tallies(in_turn)), placements(in_turn))

  pressure.tallies_hold_in_any_order(tallies(pieces), tallies(in_turn), burdens)
  pressure.tallies_show_nothing_is_crushed(tallies(in_turn), burdens)
}
