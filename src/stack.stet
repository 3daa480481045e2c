// The pieces that the search has placed so far, and whether one more could join them.
//
// Pieces needn't be added in loading order. Each gets a turn from its stop and its position, so a
// small piece can still fill a hole that's deep in the load.
part proofs/stack

import ./balance { Standing }
import ./geometry { Block, contact_area }
import ./job { Item, Orientation, Pressure }
import ./placement { Placement, blocks_in, unloads_freely }
import ./pressure { Tally }

// Why a piece can't go in an empty spot, in the order in which they're tested.
pub type Objection =
  | unsteady
  | would_crush
  | blocked  // by or for another stop's freight
  | shut_in  // by pieces whose turns or weights would have to be worked out again

// Whether the crew may have to reach over a later stop's freight to get at a piece.
pub type Access = clear_lanes | may_reach_over

// Pieces are loaded from the last stop to the first, from the cab to the door, and from the floor
// up. `depth` is the distance from the cab, unless that would get a piece blocked. No two pieces
// have the same turn, since it includes a corner.
data Turn is Ordered { stop_rank: Int, depth: Int, height: Int, along: Int, across: Int }

type Piece {
  item: Size,
  kind: ProofOnly<Item>,  // the item that `item` stood for
  orientation: Orientation,
  standing: Standing,
  turn: Turn,
  pressure_limit: Pressure,
  supports: List<Size>,
  resting_area: Int,
  pressing_weight: Int,
}
  claim @pressure_limit == @kind.pressure_limit
  claim @turn.stop_rank == -@kind.stop and @turn.height == @standing.block.z.start
  claim @turn.along == @standing.block.x.start and @turn.across == @standing.block.y.start

// Weight that's newly passed down to a piece.
data Burden { piece: Size, weight: Int }

// A piece that has passed every test, and can be added while the stack is unchanged.
pub type Fit { piece: Piece, burdens: List<Burden> }

// The pieces whose tops are at one height, in order from the cab, and the length of the longest.
type Level { pieces: List<Size> = [], longest: Int = 0 }

pub type Stack {
  pieces: List<Piece>,
  by_top: Map<Int, Level>,
  pub access: Access,

  // Whether a piece may take an early turn, to get under an overhang. That's a last resort, since
  // it spends a piece that others could have stood on.
  pub may_load_early: Bool = false,
}
  // Together these say that the pieces would pass the final check. proofs/stack.stet has the terms.
  claim can_take_turns(@pieces)
  claim is_indexed(@pieces, @by_top)
  claim balance.all_stand_firm(standings(@pieces))
  claim supports_are_listed(@pieces)
  claim pressure.tallies_hold(tallies(@pieces))

// The pieces, in the order in which they were added.
pub spec fn Stack.load(self) -> [Placement] { placements(@pieces) }

// Whether each piece was fitted as one of these items.
pub spec fn Stack.is_from(self, items: [Item]) -> Bool {
  every piece in @pieces { piece.is_from(items) }
}

pub spec fn Fit.placement(self) -> Placement { @piece.placement() }

pub spec fn Fit.is_from(self, items: [Item]) -> Bool { @piece.is_from(items) }

// Whether the fit was found on the stack as it is now.
pub spec fn Stack.accepts(self, fit: Fit) -> Bool {
  opaque

  has_access(fit.piece, @pieces)
    and are_supports(fit.piece.supports, fit.piece.standing.block, @pieces)
    and pressure.tallies_hold(burdened(@pieces, fit.burdens) + [fit.piece.tally()])
    and balance.stands_firm(
      fit.piece.standing.block,
      fit.piece.standing.footing,
      standings(@pieces),
    )
}

pub fn Stack.new(access: Access) -> Stack { Stack { pieces: [], by_top: Map(), access } }

pub fn Stack.size(self) -> Size { @pieces.size }

pub fn Stack.footing(self, piece: Size) -> balance.Rectangle { @pieces[piece].standing.footing }

// The pieces that a block would rest on.
pub fn Stack.under(self, block: Block) -> List<Size> {
  claim are_supports(result, block, @pieces)

  level = @by_top.get(block.z.start) else return []
  first =
    level.pieces.partition_point(piece => @block(piece).x.start + level.longest <= block.x.start)
  var found = List<Size>()
  for at, piece in level.pieces[first..] {
    invariant found
      == level.pieces[..first + at].filter(each => block.rests_on(@pieces[each].standing.block))

    if @block(piece).x.start >= block.x.end { break }
    if block.rests_on(@block(piece)) { found.push(piece) }
  }

  found
}

fn Stack.block(self, piece: Size) -> Block { @pieces[piece].standing.block }

pub fn Stack.area_under(self, block: Block, supports: [Size]) -> Int {
  claim if are_supports(supports, block, @pieces) {
    result == @pieces.sum(piece => contact_area(piece.standing.block, block))
  } by {
    listed_supports_have_all_the_area(supports, block, @pieces)
  }

  supports.sum(support => block.area_on(@block(support)))
}

// Tries a piece of `items[item]` in an empty block.
pub fn Stack.fit(self, items: [Item], item: Size, orientation: Orientation, block: Block) -> Fit
    fails Objection {
  claim if succeeds { @accepts(result) and result.is_from(items) }
  claim if succeeds {
    result.placement() == Placement { item: items[item], orientation, block }
  }

  // A spot is only called blocked if, at some stop, freight for a later one would be in the way.
  claim if fails Objection.blocked and @access == :may_reach_over {
    any other in @load() {
      (other.item.stop > items[item].stop and other.block.is_in_way_of(block))
        or (other.item.stop < items[item].stop and block.is_in_way_of(other.block))
    }
  }

  claim if fails Objection.shut_in { is_under_or_behind(block, @pieces) }

  supports = @under(block)
  standing = balance.stand(block, supports.map(piece => @pieces[piece].standing))
    else fail Objection.unsteady
  proof listed_supports_are_enough(supports, standing, @pieces)

  kind = items[item]
  var piece = Piece {
    item,
    kind: proof_only(kind),
    orientation,
    standing,
    turn: Turn {
      stop_rank: -kind.stop,
      depth: block.x.start,
      height: block.z.start,
      along: block.x.start,
      across: block.y.start,
    },
    pressure_limit: kind.pressure_limit,
    resting_area: @area_under(block, supports),
    supports,
    pressing_weight: kind.weight,
  }

  burdens = @burdens_from(piece)
  piece.turn.depth = @depth_with_access(piece)

  proof burdened_stack_takes_the_piece(@pieces, burdens, piece)
  Fit { piece, burdens }
}

// Follows a new piece's weight down to the floor.
fn Stack.burdens_from(self, piece: Piece) -> List<Burden> fails Objection {
  proved require are_supports(piece.supports, piece.standing.block, @pieces)
  claim if succeeds {
    pressure.tallies_carry(burdened(@pieces, result), piece.tally())
  }

  var pending = List<Burden>(), done = List<Burden>()
  @pass_down(piece, 0, piece.pressing_weight, edit pending)

  proof nothing_is_passed_on_yet(@pieces, piece, pending)

  // A piece was added after its supports, so the latest one already has all of its new weight.
  while pending.pop() is some(burden) {
    invariant is_ascending(pending) and every waiting in pending { waiting.piece < @pieces.size }
    invariant every waiting in pending {
      every finished in done { waiting.piece < finished.piece }
    }

    invariant is_passed_on(@pieces, piece, done, pending)

    spec others = pending
    lower = @pieces[burden.piece]
    @pass_down(lower, lower.pressing_weight, lower.pressing_weight + burden.weight, edit pending)
    proof one_more_is_passed_on(@pieces, piece, done, burden, others, pending)
    done.push(burden)
  }

  proof all_is_passed_on(@pieces, piece, done)
  done
}

// Shares out a rise in a piece's pressing weight. `pending` stays sorted by piece.
fn Stack.pass_down(self, upper: Piece, before: Int, after: Int, edit pending: List<Burden>) {
  proved require are_supports(upper.supports, upper.standing.block, @pieces), is_ascending(pending)
  claim is_ascending(pending)
  claim every burden in pending {
    upper.supports.has(burden.piece) or is_burdened(old pending, burden.piece)
  }

  claim if succeeds {
    (every lower in @pieces { bears(lower, upper, after) }) and every at in 0..@pieces.size {
      owed(pending, at) == owed(old pending, at) + rise(@pieces[at], upper, before, after)
    }
  }

  area = upper.resting_area
  for count, support in upper.supports {
    invariant every at in upper.supports[..count] { bears(@pieces[at], upper, after) }
    invariant every at in 0..@pieces.size {
      owed(pending, at)
        == owed(old pending, at)
          + if upper.supports[..count].has(at) {
            rise(@pieces[at], upper, before, after)
          } else {
            0
          }
    }

    lower = @pieces[support]
    if not pressure.can_bear(lower.pressure_limit, after, area) { fail Objection.would_crush }

    part = upper.standing.block.area_on(lower.standing.block)
    weight = pressure.share(after, part, area) - pressure.share(before, part, area)
    at = pending.partition_point(burden => burden.piece < support)
    if at < pending.size and pending[at].piece == support {
      pending[at].weight += weight
    } else {
      pending.insert(at, Burden { piece: support, weight })
    }
  }
}

// The depth nearest to the piece's own whose turn comes after every piece that it would block, and
// before every piece that would block it.
fn Stack.depth_with_access(self, piece: Piece) -> Int fails Objection {
  claim if succeeds { has_access(piece.at_depth(result), @pieces) }
  claim if fails Objection.shut_in { is_under_or_behind(piece.standing.block, @pieces) }

  block = piece.standing.block
  var earliest = if @may_load_early { Int.min_value() } else { piece.turn.depth }
  var latest = Int.max_value(), would_support = false
  for at, other in reverse @pieces {
    invariant every depth: Int {
      if earliest <= depth <= latest and not would_support {
        has_access(piece.at_depth(depth), @pieces[at..])
      }
    }

    invariant if would_support or latest < Int.max_value() { is_under_or_behind(block, @pieces) }

    if not block.y.overlaps(other.standing.block.y) { continue }
    if other.standing.block.rests_on(block) { would_support = true }

    if other.turn.stop_rank < piece.turn.stop_rank {
      if @blocks(other, piece) { fail Objection.blocked }
    } else if other.turn.stop_rank > piece.turn.stop_rank {
      if @blocks(piece, other) { fail Objection.blocked }
    } else {
      tied = Turn { ..piece.turn, depth: other.turn.depth }
      if @blocks(piece, other) {
        earliest = max(earliest, if other.turn < tied { tied.depth } else { tied.depth + 1 })
      }

      if @blocks(other, piece) {
        latest = min(latest, if tied < other.turn { tied.depth } else { tied.depth - 1 })
      }
    }
  }

  // Becoming a support would change how the other's weight has already been shared out.
  if would_support or earliest > latest { fail Objection.shut_in }
  piece.turn.depth.clamp(earliest, latest)
}

fn Stack.blocks(self, earlier: Piece, later: Piece) -> Bool {
  block = earlier.standing.block
  if block.is_in_way_of(later.standing.block) { return true }
  @access == :clear_lanes
    and earlier.turn.stop_rank != later.turn.stop_rank
    and block.is_in_lane_of(later.standing.block)
}

pub fn Fit.block(self) -> Block { @piece.standing.block }

pub fn Stack.add(edit self, take fit: Fit) {
  proved require @accepts(fit)
  claim @size() == old @size() + 1
  claim every items: List<Item> {
    if (old self).is_from(items) and (old fit).is_from(items) { @is_from(items) }
  }

  claim @load() == (old self).load() + [(old fit).placement()]

  proof balance.one_more_stands_firm(standings(@pieces), fit.piece.standing)
  for count, burden in fit.burdens {
    invariant @pieces.size == old @pieces.size
    invariant every at in 0..@pieces.size { @pieces[at].supports == (old @pieces)[at].supports }
    invariant identical(tallies(@pieces), burdened(old @pieces, fit.burdens[..count]))
    invariant identical(standings(@pieces), standings(old @pieces))

    @pieces[burden.piece].pressing_weight += burden.weight
  }

  block = fit.block()
  edit level = @by_top.get_or_insert(block.z.end, Level {})
  at = level.pieces.partition_point(piece => @pieces[piece].standing.block.x.start <= block.x.start)
  level.pieces.insert(at, @pieces.size)
  level.longest = max(level.longest, block.x.size())
  spec expected = tallies(@pieces) + [fit.piece.tally()]
  @pieces.push(take fit.piece)
  prove identical(tallies(@pieces), expected)
}

pub fn Stack.in_loading_order(self, items: [Item]) -> List<Placement> {
  proved require @is_from(items)
  claim is_permutation(result, @load())
  claim unloads_freely(result)
  claim balance.is_balanced(blocks_in(result))
  claim pressure.crushes_nothing(result)

  in_turn = @pieces.sorted_by(piece => piece.turn)
  proof sorting_by_turn_unloads_freely(@pieces, in_turn)
  proof sorting_keeps_balance(@pieces, in_turn)
  proof sorting_crushes_nothing(@pieces, in_turn)
  load = in_turn.map(piece => Placement {
    item: items[piece.item],
    orientation: piece.orientation,
    block: piece.standing.block,
  })

  prove identical(load[..], placements(in_turn))
  load
}
