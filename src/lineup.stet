// The order in which the pieces that the search has placed would be loaded.
//
// Pieces needn't be added in that order. Each gets a turn from its batch and its position, so a
// small piece can still fill a hole that's deep in the load.
import ./costs
import ./geometry { Block }
import ./job { Batch }
import ./lifts { Lifts }
import ./reason { Objection }
import ./way_out { WayOut }

// Pieces are loaded batch by batch, from the cab to the door, and from the floor up. `depth` is the
// distance from the cab, unless that would get a piece blocked. No two pieces have the same turn,
// since it includes a corner.
pub data Turn is Ordered { batch: Batch, depth: Int, height: Int, along: Int, across: Int }

// A piece's place in the line.
pub data Place { way: WayOut, turn: Turn }

// A place for a new piece. If other pieces have to wait for it, `reordered` has all of their
// places.
pub data Opening { place: Place, reordered: List<Place>? = none }

// `places` is in the order in which the pieces were added.
pub type Lineup {
  pub readonly places: List<Place> = [],
  pub lifts: Lifts,

  // Whether a piece may take an early turn, to get under an overhang. That's a last resort, since
  // it spends a piece that others could have stood on.
  pub may_load_early: Bool = false,
}
  claim can_take_turns(@places)

// The piece goes in before the other, if the other is in its way.
spec fn is_in_time(piece: Place, other: Place) -> Bool {
  piece.turn < other.turn or not piece.way.is_blocked_by(other.way.start)
}

// That, or delaying the other would mend it.
spec fn could_be_in_time(piece: Place, other: Place) -> Bool {
  is_in_time(piece, other) or piece.turn.batch == other.turn.batch
}

// Whichever of the two is loaded first isn't in the other's way.
pub spec fn take_turns(a: Place, b: Place) -> Bool { is_in_time(b, a) and is_in_time(a, b) }

spec fn can_take_turns(places: [Place]) -> Bool {
  every b in 0..places.size {
    every a in 0..b { take_turns(places[a], places[b]) }
  }
}

pub spec fn has_access(place: Place, others: [Place]) -> Bool {
  every other in others {
    take_turns(other, place) and not other.way.start.rests_on(place.way.start)
  }
}

pub spec fn is_under_or_behind(block: Block, places: [Place]) -> Bool {
  opaque

  any other in places { other.way.start.is_in_way_of(block) }
}

// The one that's in an earlier batch would block the other, or they're in the same batch, and the
// new piece would meet the other off its straight path.
pub spec fn conflicts(way: WayOut, batch: Batch, other: Place) -> Bool {
  if other.turn.batch > batch { return other.way.is_blocked_by(way.start) }
  way.is_blocked_by(other.way.start)
    and (other.turn.batch < batch or not other.way.start.is_in_way_of(way.start))
}

// The same pieces, whose turns may be at other depths.
pub spec fn are_same_pieces(these: [Place], those: [Place]) -> Bool {
  these.size == those.size and every at in 0..these.size {
    these[at].way == those[at].way and these[at].turn.batch == those[at].turn.batch
  }
}

pub spec fn Lineup.accepts(self, opening: Opening) -> Bool {
  opaque

  match opening.reordered {
    none => has_access(opening.place, @places)
    some(places) => are_same_pieces(places, @places)
      and can_take_turns(places)
      and has_access(opening.place, places)
  }
}

pub fn Lineup.new(lifts: Lifts) -> Lineup { Lineup { lifts } }

// Gives a piece the depth nearest to its own whose turn comes after every piece that it would
// block, and before every piece that would block it.
pub fn Lineup.opening_for(self, way: WayOut, batch: Batch, edit work: Int) -> Opening
    fails Objection {
  claim if succeeds {
    result.place.way == way and result.place.turn.batch == batch and @accepts(result)
  }

  claim if fails Objection.shut_in { is_under_or_behind(way.start, @places) }
  claim if fails Objection.shut_in {
    every other in @places {
      other.turn.batch == batch or not conflicts(way, batch, other)
    }
  }

  claim if fails Objection.blocked and @lifts == :allowed {
    any other in @places { conflicts(way, batch, other) }
  }

  block = way.start
  place = Place {
    way,
    turn: Turn {
      batch,
      depth: block.x.start,
      height: block.z.start,
      along: block.x.start,
      across: block.y.start,
    },
  }

  // `latest_straight` only counts the pieces that it's under or behind.
  var earliest = Int.min_value(), latest = Int.max_value(), latest_straight = Int.max_value()
  var would_support = false
  for at, other in reverse @places {
    invariant every depth: Int {
      if earliest <= depth <= latest and not would_support {
        has_access(place.at_depth(depth), @places[at..])
      }
    }

    invariant every done in @places[at..] {
      is_in_time(done, place.at_depth(earliest))
        and could_be_in_time(place, done)
        and (would_support or not done.way.start.rests_on(block))
    }

    invariant latest == latest_straight or any done in @places { conflicts(way, batch, done) }
    invariant if would_support or latest_straight < Int.max_value() {
      is_under_or_behind(block, @places)
    }

    work += costs.glance
    if not way.swept.overlaps(other.way.swept) { continue }
    if not (way.is_straight and other.way.is_straight) { work += costs.detour }
    if other.way.start.rests_on(block) { would_support = true }

    if other.turn.batch < batch {
      if @blocks(other, place) { fail Objection.blocked }
    } else if other.turn.batch > batch {
      if @blocks(place, other) { fail Objection.blocked }
    } else {
      goes_after = other.way.is_blocked_by(block)
      if goes_after { earliest = max(earliest, place.depth_after(other)) }
      if not way.is_blocked_by(other.way.start) { continue }

      latest = min(latest, place.depth_before(other))
      if other.way.start.is_in_way_of(block) {
        latest_straight = min(latest_straight, place.depth_before(other))
      } else if goes_after {
        fail Objection.blocked
      }
    }
  }

  // Becoming a support would change how the other's weight has already been shared out.
  if would_support or earliest > latest_straight { fail Objection.shut_in }
  if place.turn.depth > latest_straight and not @may_load_early { fail Objection.shut_in }
  if earliest <= latest {
    return Opening { place: place.at_depth(place.turn.depth.clamp(earliest, latest)) }
  }

  // The pieces that it would meet going around a fixture or the frame may be able to wait for it.
  late = place.at_depth(earliest)
  Opening { place: late, reordered: @waiting_for(late, edit work) else fail Objection.blocked }
}

// Delays each piece that would block the new one, each that would block those, and so on. Returns
// none if that leads back to the new piece, since then no order will do.
fn Lineup.waiting_for(self, added: Place, edit work: Int) -> List<Place>? {
  proved require every other in @places {
    is_in_time(other, added) and could_be_in_time(added, other)
  }

  claim if result is some(places) {
    are_same_pieces(places, @places)
      and can_take_turns(places)
      and every other in places { take_turns(other, added) }
  }

  var places = @places + [added], delayed: List<Size> = [@places.size]
  while not delayed.is_empty() {
    invariant are_same_pieces(places, @places + [added]) and places[@places.size] == added
    invariant every a in 0..places.size {
      every b in 0..places.size {
        a == b
          or is_in_time(places[a], places[b])
          or (delayed.has(a) and could_be_in_time(places[a], places[b]))
      }
    }

    first = delayed.remove(0)
    work += (costs.glance + costs.detour) * places.size
    for at in 0..places.size {
      invariant every a in 0..places.size {
        every b in 0..places.size {
          is_unchecked = delayed.has(a) or (a == first and b >= at)
          a == b
            or is_in_time(places[a], places[b])
            or (is_unchecked and could_be_in_time(places[a], places[b]))
        }
      }

      if at == first or places[first].turn < places[at].turn { continue }
      if not places[first].way.is_blocked_by(places[at].way.start) { continue }
      if at == @places.size { return none }

      places[at].turn.depth = places[at].depth_after(places[first])
      delayed.push_unique(at)
    }
  }

  places.truncate(@places.size)
  places
}

// Whether a piece would block one from a batch that comes off sooner.
fn Lineup.blocks(self, staying: Place, leaving: Place) -> Bool {
  leaving.way.is_blocked_by(staying.way.start)
    or @lifts.forbid(leaving.way.start, leaving.turn.batch, staying.way.start, staying.turn.batch)
}

pub fn Lineup.add(edit self, take opening: Opening) {
  proved require @accepts(opening)
  claim are_same_pieces(@places, old @places + [(old opening).place])

  if take opening.reordered is some(places) { @places = places }
  @places.push(opening.place)
}

fn Place.at_depth(self, depth: Int) -> Place { Place { ..self, turn: Turn { ..@turn, depth } } }

// The least depth at which this piece would be loaded after another in the same batch.
fn Place.depth_after(self, other: Place) -> Int {
  tied = Turn { ..@turn, depth: other.turn.depth }
  if other.turn < tied { tied.depth } else { tied.depth + 1 }
}

// The greatest depth at which it would be loaded before the other.
fn Place.depth_before(self, other: Place) -> Int {
  tied = Turn { ..@turn, depth: other.turn.depth }
  if tied < other.turn { tied.depth } else { tied.depth - 1 }
}
