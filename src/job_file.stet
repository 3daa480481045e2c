// Reads a job from the JSON file that the crew chief writes.
import json { Json }
import unicode
import ./geometry { Block }
import ./job {
  Count, Dimensions, Door, Fixture, Grams, Item, Job, Millimeters, Orientation, Pressure, Truck,
  all_differ,
}

pub data InvalidJob { message: Text }

// The places are chosen so that each number's units are those of the job module.
type Tenths = Decimal(1)
type Thousandths = Decimal(3)
type Centimeters = Tenths where 0.1 <= it <= 5000, "must be from 0.1 to 5000"
type Position = Tenths where 0 <= it <= 5000, "must be from 0 to 5000"
type Kilograms = Thousandths where 0 <= it <= 1_000_000, "must be from 0 to 1000000"
type KilogramsPerSquareMeter = Tenths where 0 <= it <= 100_000_000, "must be from 0 to 100000000"

type Name = Text where not unicode.trim(it).is_empty(), "can't be blank"

type FixtureName = Name
  where not reads_as_floor_or_piece(it), "can't be \"floor\" or start with \"#\""

type Orientations = List<Orientation> where not it.is_empty(), "can't be empty"

data JobEntry is Json { truck: TruckEntry, stops: List<Name>, items: List<ItemEntry> }

data TruckEntry {
  length_cm: Centimeters,
  width_cm: Centimeters,
  height_cm: Centimeters,
  max_load_kg: Kilograms,
  door: DoorEntry? = none,
  fixtures: List<FixtureEntry> = [],
}

data DoorEntry { width_cm: Centimeters, height_cm: Centimeters }

data FixtureEntry {
  name: FixtureName,
  cab_cm: Position,
  left_cm: Position,
  length_cm: Centimeters,
  width_cm: Centimeters,
  height_cm: Centimeters,
  max_pressure_kg_m2: KilogramsPerSquareMeter,
}

// The pressure limit has no default, since any guess would either crush things or waste the truck.
data ItemEntry {
  name: Name,
  count: Count = 1,
  length_cm: Centimeters,
  width_cm: Centimeters,
  height_cm: Centimeters,
  weight_kg: Kilograms,
  stop: Name,
  orientations: Orientations = [:upright],
  max_pressure_kg_m2: KilogramsPerSquareMeter,
  last_on: Bool = false,
}

pub fn parse(source: [u8]) -> Job {
  claim if succeeds { all_differ(result.items) }

  entry = json.decode_strict<JobEntry>(source) catch e {
    fail InvalidJob { message: describe(e, source) }
  }

  truck = read_truck(entry.truck)
  stops = entry.stops.map(name => Text(name))
  Job { truck, items: read_items(entry.items, number_stops(stops)), stops }
}

// "Rests on" gives fixtures by name, beside these words of its own.
fn reads_as_floor_or_piece(name: Str) -> Bool {
  key = unicode.name_key(name)
  key == "floor" or key.starts_with("#")
}

fn describe(error: json.Error, source: [u8]) -> Text {
  problem = if error.path.is_empty() { "{error.reason}" } else { "{error.path}: {error.reason}" }
  offset = error.offset else return problem
  line = source.first_items(offset).count(byte => byte == '\n') + 1

  // Some of the library's reasons give the line already.
  if problem.contains("line {line}") { problem } else { "line {line}: {problem}" }
}

fn dimensions(length: Centimeters, width: Centimeters, height: Centimeters) -> Dimensions {
  Dimensions { length: length.units, width: width.units, height: height.units }
}

fn read_truck(entry: TruckEntry) -> Truck {
  door = entry.door else DoorEntry { width_cm: entry.width_cm, height_cm: entry.height_cm }
  if door.width_cm > entry.width_cm {
    fail InvalidJob { message: "truck.door.width_cm: the door is wider than the truck" }
  }

  if door.height_cm > entry.height_cm {
    fail InvalidJob { message: "truck.door.height_cm: the door is taller than the truck" }
  }

  space = dimensions(entry.length_cm, entry.width_cm, entry.height_cm)
  truck = Truck {
    space,
    weight_limit: entry.max_load_kg.units,
    door: Door { width: door.width_cm.units, height: door.height_cm.units },
    fixtures: read_fixtures(entry.fixtures, space),
  }

  if truck.free_volume() == 0 {
    fail InvalidJob { message: "truck.fixtures: they leave no space" }
  }

  truck
}

fn read_fixtures(entries: [FixtureEntry], space: Dimensions) -> List<Fixture> {
  var fixtures = List<Fixture>(), seen = Set<Text>()
  for at, entry in entries {
    field = "truck.fixtures[{at}]"
    if not seen.add(unicode.name_key(entry.name)) {
      fail InvalidJob { message: "{field}.name: \"{entry.name}\" is listed twice" }
    }

    size = dimensions(entry.length_cm, entry.width_cm, entry.height_cm)
    for (measure, end, room) in [
      ("cab_cm + length_cm", entry.cab_cm.units + size.length, space.length),
      ("left_cm + width_cm", entry.left_cm.units + size.width, space.width),
      ("height_cm", Int(size.height), space.height),
    ] {
      if end > room {
        fail InvalidJob {
          message: "{field}: \"{entry.name}\" sticks out of the truck, as its {measure} is too large",
        }
      }
    }

    block = Block.at(entry.cab_cm.units, entry.left_cm.units, 0, size)
    if fixtures.first_where(other => other.block.overlaps(block)) is some(other) {
      fail InvalidJob { message: "{field}: \"{entry.name}\" overlaps \"{other.name}\"" }
    }

    fixtures.push(Fixture {
      name: entry.name,
      block,
      pressure_limit: entry.max_pressure_kg_m2.units,
    })
  }

  fixtures
}

// Returns each stop's place on the route, by the key of its name.
fn number_stops(stops: [Text]) -> Map<Text, Size> {
  var numbers = Map<Text, Size>()
  for at, name in stops {
    key = unicode.name_key(name)
    if numbers.has(key) {
      fail InvalidJob { message: "stops[{at}]: \"{name}\" is listed twice" }
    }

    numbers[key] = at
  }

  numbers
}

fn read_items(entries: [ItemEntry], stop_numbers: Map<Text, Size>) -> List<Item> {
  claim if succeeds { all_differ(result) }

  var items = List<Item>(), seen = Set<(Text, Int)>()
  for at, entry in entries {
    invariant every item in items { seen.has((unicode.name_key(item.name), item.stop)) }

    stop = stop_numbers.get(unicode.name_key(entry.stop))
      else fail InvalidJob { message: "items[{at}].stop: \"{entry.stop}\" isn't one of the stops" }

    // The plan calls an item by its name and its stop, so those have to tell it from the others.
    if not seen.add((unicode.name_key(entry.name), stop)) {
      fail InvalidJob {
        message: "items[{at}].name: \"{entry.name}\" is listed twice for \"{entry.stop}\"",
      }
    }

    items.push(Item {
      name: entry.name,
      count: entry.count,
      dimensions: dimensions(entry.length_cm, entry.width_cm, entry.height_cm),
      weight: entry.weight_kg.units,
      stop,
      orientations: entry.orientations,
      pressure_limit: entry.max_pressure_kg_m2.units,
      is_last_on: entry.last_on,
    })
  }

  items
}
