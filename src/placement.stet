import ./geometry { Block }
import ./job { Fixture, Item, Orientation, Truck }
import ./reach
import ./way_out { has_way_out, runs_into }

// One piece of an item, and the room that it takes in the truck.
pub data Placement { item: Item, orientation: Orientation, block: Block }

// For balance and pressure, a fixture is a weightless piece that's aboard before any other.
pub fn as_piece(fixture: Fixture) -> Placement {
  item = Item {
    name: fixture.name,
    count: 1,
    dimensions: fixture.block.extent(),
    weight: 0,
    stop: 0,
    orientations: [],
    pressure_limit: fixture.pressure_limit,
  }

  Placement { item, orientation: :upright, block: fixture.block }
}

pub spec fn with_fixtures(load: [Placement], truck: Truck) -> [Placement] {
  truck.fixtures.map(fixture => as_piece(fixture)) + load
}

pub spec fn blocks_in(load: [Placement]) -> [Block] { load.map(piece => piece.block) }

// The one is for an earlier stop, or they're for the same stop and only it is marked.
pub spec fn comes_off_before(one: Item, other: Item) -> Bool {
  one.stop < other.stop or (one.stop == other.stop and one.is_last_on and not other.is_last_on)
}

// The last stop is loaded first, a stop's marked pieces are loaded after its others, and no piece
// is in the way of one that's loaded after it.
pub spec fn unloads_freely(load: [Placement]) -> Bool {
  every later in 0..load.size {
    every earlier in 0..later {
      not comes_off_before(load[earlier].item, load[later].item)
        and not load[earlier].block.is_in_way_of(load[later].block)
    }
  }
}

// Each piece has a way out of the truck, on which it doesn't run into any that's loaded before it.
pub spec fn all_get_out(load: [Placement], truck: Truck) -> Bool {
  every later in 0..load.size {
    has_way_out(load[later].block, truck)
      and every earlier in 0..later { not runs_into(load[later].block, load[earlier].block, truck) }
  }
}

// The strip leads to the piece, and isn't barred by any freight that comes off after it.
pub spec fn is_open(left: Int, piece: Placement, load: [Placement], truck: Truck) -> Bool {
  reach.leads_to(left, piece.block, truck) and every other in load {
    not (comes_off_before(piece.item, other.item)
      and reach.bars(other.block, left, piece.block, reach.strip_width(truck)))
  }
}

pub spec fn is_in_reach(piece: Placement, load: [Placement], truck: Truck) -> Bool {
  any left: Int { is_open(left, piece, load, truck) }
}

pub spec fn all_in_reach(load: [Placement], truck: Truck) -> Bool {
  opaque

  every piece in load { is_in_reach(piece, load, truck) }
}

pub proof fn reach_ignores_order(these: [Placement], those: [Placement], truck: Truck) {
  require is_permutation(these, those), all_in_reach(those, truck)
  claim all_in_reach(these, truck)
}
