// Short ways to write jobs and loads in tests. Lengths are in centimeters, weights in kilograms and
// pressures in kilograms per square meter.
import ./geometry { Block }
import ./job { Dimensions, Door, Fixture, Item, Job, Orientation, Truck }
import ./placement { Placement }

pub fn centimeters(length: Int, width: Int, height: Int) -> Dimensions {
  Dimensions { length: length * 10, width: width * 10, height: height * 10 }
}

pub fn item(
  name: Str,
  size: (Int, Int, Int) = (100, 100, 100),
  weight: Int = 10,
  stop: Size = 0,
  bears: Int = 1000,
  count: Int = 1,
  orientations: [Orientation] = [:upright],
) -> Item {
  Item {
    name,
    count,
    dimensions: centimeters(size.0, size.1, size.2),
    weight: weight * 1000,
    stop,
    orientations,
    pressure_limit: bears * 10,
  }
}

pub fn marked(take cargo: Item) -> Item { Item { ..cargo, is_last_on: true } }

pub fn job_of(space: (Int, Int, Int), items: [Item], weight_limit: Int = 1000) -> Job {
  size = centimeters(space.0, space.1, space.2)
  door = Door { width: size.width, height: size.height }
  truck = Truck { space: size, weight_limit: weight_limit * 1000, door }
  Job { truck, stops: ["Ames", "Boone", "Colo"], items }
}

pub fn with_door(take job: Job, width: Int, height: Int) -> Job {
  job.truck.door = Door { width: width * 10, height: height * 10 }
  job
}

// `corner` is its distance from the cab and from the left wall.
pub fn fixture(name: Str, corner: (Int, Int), size: (Int, Int, Int), bears: Int = 1000) -> Fixture {
  block = Block.at(corner.0 * 10, corner.1 * 10, 0, centimeters(size.0, size.1, size.2))
  Fixture { name, block, pressure_limit: bears * 10 }
}

pub fn fitted_with(job: Job, fixtures: [Fixture]) -> Job {
  Job { ..copy job, truck: Truck { ..copy job.truck, fixtures } }
}

// Stands the item upright, with its length along the truck.
pub fn put(take cargo: Item, x: Int, y: Int, z: Int) -> Placement {
  block = Block.at(x * 10, y * 10, z * 10, cargo.dimensions)
  Placement { item: cargo, orientation: :upright, block }
}
