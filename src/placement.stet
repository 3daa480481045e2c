import ./geometry { Block }
import ./job { Item, Orientation }

// One piece of an item, and the room that it takes in the truck.
pub data Placement { item: Item, orientation: Orientation, block: Block }

pub spec fn blocks_in(load: [Placement]) -> [Block] { load.map(piece => piece.block) }

// The last stop is loaded first, and no piece is in the way of one that's loaded after it.
pub spec fn unloads_freely(load: [Placement]) -> Bool {
  every later in 0..load.size {
    every earlier in 0..later {
      load[earlier].item.stop >= load[later].item.stop
        and not load[earlier].block.is_in_way_of(load[later].block)
    }
  }
}
