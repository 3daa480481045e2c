import ./geometry { Block }
import ./job { Item, Orientation, Truck }
import ./way_out { has_way_out, runs_into }

// One piece of an item, and the room that it takes in the truck.
pub data Placement { item: Item, orientation: Orientation, block: Block }

pub spec fn blocks_in(load: [Placement]) -> [Block] { load.map(piece => piece.block) }

// The last stop is loaded first, and no piece is in the way of one that's loaded after it.
pub spec fn unloads_freely(load: [Placement]) -> Bool {
  every later in 0..load.size {
    every earlier in 0..later {
      load[earlier].item.stop >= load[later].item.stop
        and not load[earlier].block.is_in_way_of(load[later].block)
    }
  }
}

// Each piece has a way out of the truck, on which it doesn't run into any that's loaded before it.
pub spec fn all_get_out(load: [Placement], truck: Truck) -> Bool {
  every later in 0..load.size {
    has_way_out(load[later].block, truck)
      and every earlier in 0..later { not runs_into(load[later].block, load[earlier].block, truck) }
  }
}
