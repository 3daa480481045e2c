// What the crew chief asks for: a truck, its stops and the items to load.
//
// Every measure is a whole number of small units, so that the rules are exact. The ranges are far
// beyond any truck, and are what lets a weight or a pressure be multiplied by an area.
import ./geometry { Block }

pub const max_millimeters = 50_000
pub const max_grams = 1_000_000_000

pub type Millimeters = Int where 1 <= it <= max_millimeters
pub type Grams = Int where 0 <= it <= max_grams
pub type Count = Int where 1 <= it <= 10_000

// In tenths of a kilogram per square meter.
pub type Pressure = Int where 0 <= it <= 1_000_000_000

// Which of an item's measures points up. Whichever it is, the item may face either way.
pub table Orientation | label: Str {
  upright             | "upright"  // its height
  on_side             | "on side"  // its width
  on_end              | "on end"   // its length
}

// A length runs from the cab to the door, and a width runs across the truck.
pub data Dimensions { length: Millimeters, width: Millimeters, height: Millimeters }

pub fn Dimensions.volume(self) -> Int { @length * @width * @height }

// The opening in the rear face, which starts at the floor.
pub data Door { width: Millimeters, height: Millimeters }

// A box that stands on the floor and never moves, such as a wheel well.
pub data Fixture { name: Text, block: Block, pressure_limit: Pressure } where block.z.start == 0

pub data Truck { space: Dimensions, weight_limit: Grams, door: Door, fixtures: List<Fixture> = [] }
  where door.width <= space.width
    and door.height <= space.height
    and every later in 0..fixtures.size {
      Block.at(0, 0, 0, space).contains(fixtures[later].block) and every earlier in 0..later {
        not fixtures[earlier].block.overlaps(fixtures[later].block)
      }
    }

// The space that the fixtures leave.
pub fn Truck.free_volume(self) -> Int {
  @space.volume() - @fixtures.sum(fixture => fixture.block.extent().volume())
}

// One kind of thing for one stop. Each of its `count` copies is called a piece.
pub data Item {
  name: Text,
  count: Count,
  dimensions: Dimensions,
  weight: Grams,
  stop: Size,  // its place on the route, where 0 is the first delivery
  orientations: List<Orientation>,
  pressure_limit: Pressure,
  is_last_on: Bool = false,  // whether it's marked to come off before its stop's other goods
}

// Pieces are loaded a batch at a time, with the least first: from the last stop to the first, and a
// stop's unmarked pieces before its marked ones.
pub data Batch is Ordered { stop_rank: Int, is_last_on: Bool }

pub fn Item.batch(self) -> Batch { Batch { stop_rank: -@stop, is_last_on: @is_last_on } }

pub data Job { truck: Truck, stops: List<Text>, items: List<Item> }

// A plan counts an item's pieces by comparing them with it, so no two items may be alike.
pub spec fn all_differ(items: [Item]) -> Bool {
  every later in 0..items.size {
    every earlier in 0..later { items[earlier] != items[later] }
  }
}
