// The order in which the pieces that the search has placed would be loaded.
//
// Pieces needn't be added in that order. Each gets a turn from its stop and its position, so a
// small piece can still fill a hole that's deep in the load.
import ./costs
import ./geometry { Block }
import ./stack { Objection }

// Whether the crew may have to reach over a later stop's freight to get at a piece.
pub type Access = clear_lanes | may_reach_over

// Pieces are loaded from the last stop to the first, from the cab to the door, and from the floor
// up. `depth` is the distance from the cab, unless that would get a piece blocked. No two pieces
// have the same turn, since it includes a corner.
pub data Turn is Ordered { stop_rank: Int, depth: Int, height: Int, along: Int, across: Int }

// A piece's place in the line.
pub data Place { block: Block, turn: Turn }

// `places` is in the order in which the pieces were added.
pub type Lineup {
  pub readonly places: List<Place> = [],
  pub access: Access,

  // Whether a piece may take an early turn, to get under an overhang. That's a last resort, since
  // it spends a piece that others could have stood on.
  pub may_load_early: Bool = false,
}
  claim can_take_turns(@places)

// Whichever of the two is loaded first isn't in the other's way.
pub spec fn take_turns(a: Place, b: Place) -> Bool {
  (b.turn < a.turn or not a.block.is_in_way_of(b.block))
    and (a.turn < b.turn or not b.block.is_in_way_of(a.block))
}

spec fn can_take_turns(places: [Place]) -> Bool {
  every b in 0..places.size {
    every a in 0..b { take_turns(places[a], places[b]) }
  }
}

pub spec fn has_access(place: Place, others: [Place]) -> Bool {
  every other in others {
    take_turns(other, place) and not other.block.rests_on(place.block)
  }
}

pub spec fn is_under_or_behind(block: Block, places: [Place]) -> Bool {
  opaque

  any other in places { other.block.is_in_way_of(block) }
}

pub fn Lineup.new(access: Access) -> Lineup { Lineup { access } }

// Gives a piece the depth nearest to its own whose turn comes after every piece that it would
// block, and before every piece that would block it.
pub fn Lineup.place_for(self, block: Block, stop: Size, edit work: Int) -> Place fails Objection {
  claim if succeeds {
    result.block == block and result.turn.stop_rank == -stop and has_access(result, @places)
  }

  claim if fails Objection.shut_in { is_under_or_behind(block, @places) }

  place = Place {
    block,
    turn: Turn {
      stop_rank: -stop,
      depth: block.x.start,
      height: block.z.start,
      along: block.x.start,
      across: block.y.start,
    },
  }

  var earliest = if @may_load_early { Int.min_value() } else { place.turn.depth }
  var latest = Int.max_value(), would_support = false
  for at, other in reverse @places {
    invariant every depth: Int {
      if earliest <= depth <= latest and not would_support {
        has_access(place.at_depth(depth), @places[at..])
      }
    }

    invariant if would_support or latest < Int.max_value() { is_under_or_behind(block, @places) }

    work += costs.glance
    if not block.y.overlaps(other.block.y) { continue }
    if other.block.rests_on(block) { would_support = true }

    if other.turn.stop_rank < place.turn.stop_rank {
      if @blocks(other, place) { fail Objection.blocked }
    } else if other.turn.stop_rank > place.turn.stop_rank {
      if @blocks(place, other) { fail Objection.blocked }
    } else {
      if @blocks(place, other) { earliest = max(earliest, place.depth_after(other)) }
      if @blocks(other, place) { latest = min(latest, place.depth_before(other)) }
    }
  }

  // Becoming a support would change how the other's weight has already been shared out.
  if would_support or earliest > latest { fail Objection.shut_in }
  place.at_depth(place.turn.depth.clamp(earliest, latest))
}

fn Lineup.blocks(self, earlier: Place, later: Place) -> Bool {
  if earlier.block.is_in_way_of(later.block) { return true }
  @access == :clear_lanes
    and earlier.turn.stop_rank != later.turn.stop_rank
    and earlier.block.is_in_lane_of(later.block)
}

pub fn Lineup.add(edit self, place: Place) {
  proved require has_access(place, @places)
  claim @places == old @places + [place]

  @places.push(place)
}

fn Place.at_depth(self, depth: Int) -> Place { Place { ..self, turn: Turn { ..@turn, depth } } }

// The least depth at which this piece would be loaded after another for the same stop.
fn Place.depth_after(self, other: Place) -> Int {
  tied = Turn { ..@turn, depth: other.turn.depth }
  if other.turn < tied { tied.depth } else { tied.depth + 1 }
}

// The greatest depth at which it would be loaded before the other.
fn Place.depth_before(self, other: Place) -> Int {
  tied = Turn { ..@turn, depth: other.turn.depth }
  if tied < other.turn { tied.depth } else { tied.depth - 1 }
}
