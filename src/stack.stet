// The truck's fixtures and the pieces that the search has placed so far, and whether one more piece
// could join them.
part proofs/stack

import ./approaches { Approaches }
import ./balance { Standing }
import ./costs
import ./geometry { Block, column_area, contact_area, supports_come_first }
import ./job { Fixture, Grams, Item, Orientation, Pressure, Truck }
import ./lifts { Lifts }
import ./lineup { Lineup, Opening, Place }
import ./placement {
  Placement, all_get_out, all_in_reach, as_piece, blocks_in, comes_off_before, unloads_freely,
  with_fixtures,
}
import ./pressure { Burden, Patch, Tally, owed, specks_per_gram }
import ./reason { Objection }
import ./way_out { has_way_out, runs_into }

type Piece {
  number: Size,           // how many were added before it
  item: Size,             // not used for a fixture
  kind: ProofOnly<Item>,  // the item that `item` stood for
  orientation: Orientation,
  standing: Standing,
  pressure_limit: Pressure,
  supports: List<Size>,
  resting_area: Int,
}
  claim @pressure_limit == @kind.pressure_limit

// A piece that has passed every test, and can be added while the stack is unchanged.
pub type Fit { piece: Piece, burdens: List<Burden>, opening: Opening }

// The pieces whose tops are at one height, in order from the cab, and the length of the longest.
type Level { pieces: List<Size> = [], longest: Int = 0 }

pub type Stack {
  pub readonly truck: Truck,
  pieces: List<Piece>,  // the fixtures, and then one for each place in the lineup
  by_top: Map<Int, Level>,
  weights: Map<(Size, Size), Int>,                    // what one piece puts on another, in specks
  burdens: ProofOnly<List<Burden>> = proof_only([]),  // all that have been added to `weights`
  pub readonly lineup: Lineup,
  approaches: Approaches,
}
  // Together these say that the pieces would pass the final check. proofs/stack.stet has the terms.
  claim @pieces.size == @truck.fixtures.size + @lineup.places.size
  claim are_lined_up(@pieces[@truck.fixtures.size..], @lineup.places, @truck)
  claim @approaches.truck == @truck and @approaches.load == @load()
  claim are_fixtures(@pieces[..@truck.fixtures.size], @truck.fixtures)
  claim is_indexed(@pieces, @by_top)
  claim balance.all_stand_firm(standings(@pieces))
  claim supports_are_listed(@pieces)
  claim are_measured(@pieces)
  claim adds_up(@weights, @burdens) and are_among(@burdens, @pieces.size)
  claim pressure.tallies_hold(tallies(@pieces), placements(@pieces), @burdens)

spec fn Stack.freight(self) -> [Piece] { @pieces[@truck.fixtures.size..] }

// The freight, in the order in which it was added.
pub spec fn Stack.load(self) -> [Placement] { placements(@freight()) }

// Whether each piece was fitted as one of these items.
pub spec fn Stack.is_from(self, items: [Item]) -> Bool {
  every piece in @freight() { piece.is_from(items) }
}

pub spec fn Fit.placement(self) -> Placement { @piece.placement() }

pub spec fn Fit.is_from(self, items: [Item]) -> Bool { @piece.is_from(items) }

// Whether the fit was found on the stack as it is now.
pub spec fn Stack.accepts(self, fit: Fit) -> Bool {
  opaque

  @lineup.accepts(fit.opening)
    and all_in_reach(@load() + [fit.placement()], @truck)
    and fit.piece.has_place(fit.opening.place, @truck)
    and are_supports(fit.piece.supports, fit.piece.standing.block, @pieces)
    and fit.piece.is_measured(@pieces.size, @pieces)
    and are_among(fit.burdens, @pieces.size + 1)
    and is_passed_on(@pieces, fit.piece, @burdens + fit.burdens, [])
    and balance.stands_firm(
      fit.piece.standing.block,
      fit.piece.standing.footing,
      standings(@pieces),
    )
}

pub fn Stack.new(truck: Truck, lifts: Lifts) -> Stack {
  claim result.truck == truck and result.load().is_empty() and result.size() == 0

  var pieces = List<Piece>(), by_top = Map<Int, Level>()
  for at, fixture in truck.fixtures {
    invariant are_fixtures(pieces, truck.fixtures[..at]) and is_indexed(pieces, by_top)

    index(edit by_top, pieces, fixture.block)
    pieces.push(Piece {
      number: at,
      item: 0,
      kind: proof_only(as_piece(fixture).item),
      orientation: :upright,
      standing: balance.stand(fixture.block, []) else never,
      pressure_limit: fixture.pressure_limit,
      supports: [],
      resting_area: 0,
    })
  }

  Stack {
    truck,
    pieces,
    by_top,
    weights: Map(),
    lineup: Lineup.new(lifts),
    approaches: Approaches.new(truck),
  }
}

// Lets pieces go wherever they're safe, however awkward that is.
pub fn Stack.allow_last_resorts(edit self) {
  @lineup.lifts = :allowed
  @lineup.may_load_early = true
}

// How many pieces of freight there are.
pub fn Stack.size(self) -> Size { @lineup.places.size }

// The fixtures and the freight are numbered together from 0, each after those that it rests on.
pub fn Stack.size_with_fixtures(self) -> Size { @pieces.size }

pub fn Stack.block(self, piece: Size) -> Block { @pieces[piece].standing.block }

pub fn Stack.footing(self, piece: Size) -> balance.Rectangle { @pieces[piece].standing.footing }

pub fn Stack.pressure_limit(self, piece: Size) -> Pressure { @pieces[piece].pressure_limit }

pub fn Stack.supports(self, piece: Size) -> [Size] { @pieces[piece].supports }

// What one piece puts on another, in specks.
pub fn Stack.weight_between(self, upper: Size, lower: Size) -> Int {
  @weights.get((upper, lower)) else 0
}

// The pieces that a block would rest on.
pub fn Stack.under(self, block: Block, edit work: Int) -> List<Size> {
  claim are_supports(result, block, @pieces)

  work += costs.lookup(@by_top.size)
  level = @by_top.get(block.z.start) else return []
  first =
    level.pieces.partition_point(piece => @block(piece).x.start + level.longest <= block.x.start)
  var found = List<Size>()
  for at, piece in level.pieces[first..] {
    invariant found
      == level.pieces[..first + at].filter(each => block.rests_on(@pieces[each].standing.block))

    work += costs.glance
    if @block(piece).x.start >= block.x.end { break }
    if block.rests_on(@block(piece)) { found.push(piece) }
  }

  found
}

pub fn Stack.area_under(self, block: Block, supports: [Size]) -> Int {
  claim if are_supports(supports, block, @pieces) {
    result == pressure.area_below(block, placements(@pieces))
  } by {
    listed_supports_have_all_the_area(supports, block, @pieces)
    prove result == @pieces.sum(piece => contact_area(piece.standing.block, block))
  }

  supports.sum(support => block.area_on(@block(support)))
}

spec fn shuts_off(staying: Block, leaving: Block, truck: Truck) -> Bool {
  staying.is_in_way_of(leaving) or runs_into(leaving, staying, truck)
}

// Tries a piece of `items[item]` in an empty block.
pub fn Stack.fit(
  self,
  items: [Item],
  item: Size,
  orientation: Orientation,
  block: Block,
  edit work: Int,
) -> Fit fails Objection {
  claim if succeeds { @accepts(result) and result.is_from(items) }
  claim if succeeds {
    result.placement() == Placement { item: items[item], orientation, block }
  }

  spec is_in_reach =
    all_in_reach(@load() + [Placement { item: items[item], orientation, block }], @truck)

  // A spot is only called blocked if the truck leaves it no way out, if it or another piece would
  // be out of reach, if at some stop freight for a later one would be in the way, if a stop's
  // unmarked freight would be in the way of its marked, or if its own batch's freight is where it
  // has to leave its lane.
  claim if fails Objection.blocked and @lineup.lifts == :allowed {
    not has_way_out(block, @truck) or not is_in_reach or any other in @load() {
      is_straight_in_way = other.block.is_in_way_of(block)
      is_met = runs_into(block, other.block, @truck)
      if comes_off_before(items[item], other.item) {
        is_straight_in_way or is_met
      } else if comes_off_before(other.item, items[item]) {
        block.is_in_way_of(other.block) or runs_into(other.block, block, @truck)
      } else {
        is_met and not is_straight_in_way
      }
    }
  }

  claim if fails Objection.shut_in { lineup.is_under_or_behind(block, @lineup.places) }

  // A spot that would spoil the order of the stops or the marks, or put a piece out of reach, is
  // never said to be only shut in.
  claim if fails Objection.shut_in {
    is_in_reach and every other in @load() {
      not (comes_off_before(items[item], other.item) and shuts_off(other.block, block, @truck))
        and not (comes_off_before(other.item, items[item])
          and shuts_off(block, other.block, @truck))
    }
  }

  supports = @under(block, edit work)
  work += costs.top * supports.size
  standing = balance.stand(block, supports.map(piece => @pieces[piece].standing))
    else fail Objection.unsteady
  proof listed_supports_are_enough(supports, standing, @pieces)

  kind = items[item]
  resting_area = @area_under(block, supports)
  piece = Piece {
    number: @pieces.size,
    item,
    kind: proof_only(kind),
    orientation,
    standing,
    pressure_limit: kind.pressure_limit,
    resting_area,
    supports,
  }

  work += costs.firm_spot
  burdens = @burdens_from(piece, kind.weight, edit work)
  work += costs.fixture * @truck.fixtures.size
  way = way_out.find(block, @truck) else fail Objection.blocked
  if not @approaches.allow(block, kind.batch(), proof_only(piece.placement()), edit work) {
    fail Objection.blocked
  }

  opening = @lineup.opening_for(way, kind.batch(), edit work)

  Fit { piece, burdens, opening }
}

// Follows a new piece's weight down to the floor.
fn Stack.burdens_from(self, piece: Piece, weight: Grams, edit work: Int) -> List<Burden>
    fails Objection {
  proved require are_supports(piece.supports, piece.standing.block, @pieces)
  proved require piece.is_measured(@pieces.size, @pieces), weight == piece.kind.weight
  claim if succeeds {
    is_passed_on(@pieces, piece, @burdens + result, []) and are_among(result, @pieces.size + 1)
  }

  claim succeeds or fails Objection.would_crush

  var pending = @own_shares(piece, weight), done = List<Burden>()
  proof nothing_is_passed_on_yet(@pieces, piece, @burdens, pending)

  // A piece was added after its supports, so the latest patch already has all of its new weight.
  while pending.pop() is some(burden) {
    invariant is_ascending(pending)
    invariant are_among(pending, @pieces.size + 1) and are_among(done, @pieces.size + 1)
    invariant every waiting in pending {
      every finished in done { comes_before(waiting, finished) }
    }

    invariant is_passed_on(@pieces, piece, @burdens + done, pending)

    work += costs.patch + costs.support * @pieces[burden.lower].supports.size
    spec others = pending
    top = if burden.upper == piece.number { piece.standing.block } else { @block(burden.upper) }
    before = @weights.get((burden.upper, burden.lower)) else 0
    prove owed(done, burden.upper, burden.lower) == 0
    prove before == owed(@burdens + done, burden.upper, burden.lower)
    @pass_down(top, burden.lower, before, before + burden.weight, edit pending)
    proof one_more_is_passed_on(@pieces, piece, @burdens + done, burden, others, pending)
    done.push(burden)
  }

  done
}

// What a new piece puts on each of its supports.
fn Stack.own_shares(self, piece: Piece, weight: Grams) -> List<Burden> {
  proved require are_supports(piece.supports, piece.standing.block, @pieces)
  proved require piece.is_measured(@pieces.size, @pieces), weight == piece.kind.weight
  claim if succeeds { is_ascending(result) and are_among(result, @pieces.size + 1) }
  claim if succeeds { are_own_shares(result, piece, @pieces) }
  claim succeeds or fails Objection.would_crush

  var shares = List<Burden>()
  for count, lower in piece.supports {
    invariant every upper: Int {
      every at: Int {
        owed(shares, upper, at)
          == if upper == @pieces.size and piece.supports[..count].any(each => each == at) {
            pressure.own_share(piece.placement(), @pieces[at].standing.block, placements(@pieces))
          } else {
            0
          }
      }
    }

    area = piece.standing.block.area_on(@block(lower))
    share = pressure.share(weight * specks_per_gram, area, piece.resting_area)

    // Most spots that would crush something are ruled out here, before any list is made.
    if not pressure.can_bear(@pieces[lower].pressure_limit, share, area) {
      fail Objection.would_crush
    }

    merge(edit shares, Burden { upper: piece.number, lower, weight: share })
  }

  shares
}

// Passes on a rise in the weight that `top` puts on a piece, if the piece can bear it.
fn Stack.pass_down(
  self,
  top: Block,
  piece: Size,
  before: Int,
  after: Int,
  edit pending: List<Burden>,
) {
  proved require piece < @pieces.size, is_ascending(pending)
  claim is_ascending(pending)
  claim every burden in pending {
    burden.lower < burden.upper == piece or is_burdened(old pending, burden)
  }

  claim if succeeds {
    after <= pressure.capacity(@pieces[piece].placement(), top)
      and has_risen(pending, old pending, piece, top, before, after, @pieces)
  }

  claim succeeds or fails Objection.would_crush

  middle = @block(piece)
  area = top.area_on(middle)
  if not pressure.can_bear(@pieces[piece].pressure_limit, after, area) {
    fail Objection.would_crush
  }

  supports = @pieces[piece].supports
  unsupported_area = area - supports.sum(support => Int(top.area_over(middle, @block(support))))
  patch = Patch { top, middle, unsupported_area, resting_area: @pieces[piece].resting_area }
  prove unsupported_area == pressure.unsupported_area(middle, top, placements(@pieces)) by {
    listed_supports_leave_the_rest(supports, middle, top, @pieces)
  }

  for count, lower in supports {
    invariant every upper: Int {
      every at: Int {
        owed(pending, upper, at)
          == owed(old pending, upper, at)
            + if upper == piece and supports[..count].any(each => each == at) {
              rise(@pieces[at].standing.block, middle, top, before, after, @pieces)
            } else {
              0
            }
      }
    }

    weight = patch.passes(after, @block(lower)) - patch.passes(before, @block(lower))
    prove weight == rise(@pieces[lower].standing.block, middle, top, before, after, @pieces)
    if weight != 0 { merge(edit pending, Burden { upper: piece, lower, weight }) }
  }
}

fn comes_before(a: Burden, b: Burden) -> Bool { (a.upper, a.lower) < (b.upper, b.lower) }

// Keeps the burdens in order, with one for each patch.
fn merge(edit burdens: List<Burden>, added: Burden) {
  proved require is_ascending(burdens)
  claim is_ascending(burdens)
  claim every burden in burdens {
    (burden.upper == added.upper and burden.lower == added.lower)
      or is_burdened(old burdens, burden)
  }

  claim every upper: Int {
    every lower: Int {
      owed(burdens, upper, lower)
        == owed(old burdens, upper, lower)
          + if upper == added.upper and lower == added.lower { added.weight } else { 0 }
    }
  }

  at = burdens.partition_point(burden => comes_before(burden, added))
  if at < burdens.size and not comes_before(added, burdens[at]) {
    burdens[at].weight += added.weight
  } else {
    burdens.insert(at, added)
  }
}

pub fn Fit.block(self) -> Block { @piece.standing.block }

pub fn Stack.add(edit self, take fit: Fit) {
  proved require @accepts(fit)
  claim @size() == old @size() + 1
  claim every items: List<Item> {
    if (old self).is_from(items) and (old fit).is_from(items) { @is_from(items) }
  }

  claim @load() == (old self).load() + [(old fit).placement()]

  proof balance.one_more_stands_firm(standings(@pieces), fit.piece.standing)
  proof burdened_stack_takes_the_piece(@pieces, fit.piece, @burdens + fit.burdens)
  for count, burden in fit.burdens {
    invariant adds_up(@weights, @burdens + fit.burdens[..count])

    @weights.get_or_insert((burden.upper, burden.lower), 0) += burden.weight
  }

  @burdens = proof_only(@burdens + fit.burdens)
  index(edit @by_top, @pieces, fit.block())
  @approaches.add(fit.block(), fit.opening.place.turn.batch, proof_only(fit.placement()))
  @lineup.add(take fit.opening)
  @pieces.push(take fit.piece)
}

// Lists the block of the piece that will come after `pieces`.
fn index(edit by_top: Map<Int, Level>, pieces: [Piece], block: Block) {
  proved require is_indexed(pieces, by_top)
  claim every added: Piece {
    if added.standing.block == block { is_indexed(pieces + [added], by_top) }
  }

  edit level = by_top.get_or_insert(block.z.end, Level {})
  at = level.pieces.partition_point(piece => pieces[piece].standing.block.x.start <= block.x.start)
  level.pieces.insert(at, pieces.size)
  level.longest = max(level.longest, block.x.size())
}

pub fn Stack.in_loading_order(self, items: [Item]) -> List<Placement> {
  proved require @is_from(items)
  claim is_permutation(result, @load())
  claim unloads_freely(result) and all_get_out(result, @truck)
  claim all_in_reach(result, @truck)
  claim balance.is_balanced(blocks_in(with_fixtures(result, @truck)))
  claim pressure.crushes_nothing(with_fixtures(result, @truck))

  fixed = @truck.fixtures.size
  in_turn = @pieces[fixed..].sorted_by(piece => @lineup.places[piece.number - fixed].turn)
  proof sorting_by_turn_unloads_freely(@freight(), @lineup, @truck, in_turn)
  proof sorting_keeps_balance(@pieces, @pieces[..fixed] + in_turn)
  proof sorting_crushes_nothing(@pieces, @pieces[..fixed] + in_turn, @burdens)
  proof placement.reach_ignores_order(placements(in_turn), @load(), @truck)
  load = in_turn.map(piece => Placement {
    item: items[piece.item],
    orientation: piece.orientation,
    block: piece.standing.block,
  })

  prove identical(load[..], placements(in_turn))
  load
}
