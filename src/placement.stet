import ./geometry { Block }
import ./job { Item, Orientation }

// One piece of an item, and the room that it takes in the truck.
pub data Placement { item: Item, orientation: Orientation, block: Block }

pub spec fn blocks_in(load: [Placement]) -> [Block] { load.map(piece => piece.block) }
