// Writes the files that a crew chief would, for tests that run the whole program. It shares nothing
// with job_file.stet, so a test can write a job that's refused.
import json { Json }

// Any measure, in the file's own units.
pub type Number = Decimal(3)

// A length, a width and a height.
pub type Sides = (Number, Number, Number)

// A field that's none is left out of the file.
pub data Job is Json { truck: Truck, stops: List<Text>, items: List<Item> }

pub data Truck {
  length_cm: Number,
  width_cm: Number,
  height_cm: Number,
  max_load_kg: Int,
  door: Door?,
  fixtures: List<Fixture>?,
}

pub data Door { width_cm: Number, height_cm: Number }

pub data Fixture {
  name: Text,
  cab_cm: Number,
  left_cm: Number,
  length_cm: Number,
  width_cm: Number,
  height_cm: Number,
  max_pressure_kg_m2: Int,
}

pub data Item {
  name: Text,
  stop: Text,
  length_cm: Number,
  width_cm: Number,
  height_cm: Number,
  weight_kg: Number,
  max_pressure_kg_m2: Int,
  count: Int?,
  orientations: List<Text>?,
  last_on: Bool?,
}

pub fn job(take truck: Truck, items: [Item], stops: [Str] = ["Ames"]) -> Job {
  Job { truck, stops: stops.map(name => Text(name)), items }
}

pub fn Job.as_json(self) -> Text { json.encode(self) }

// `door` is the opening's width and height.
pub fn truck(
  size: Sides,
  carries: Int = 500,
  door: (Number, Number)? = none,
  fixtures: [Fixture] = [],
) -> Truck {
  Truck {
    length_cm: size.0,
    width_cm: size.1,
    height_cm: size.2,
    max_load_kg: carries,
    door: door.map(((width_cm, height_cm)) => Door { width_cm, height_cm }),
    fixtures: if fixtures.is_empty() { none } else { copy fixtures },
  }
}

pub fn fixture(name: Str, size: Sides, bears: Int, cab: Number = 0, left: Number = 0) -> Fixture {
  Fixture {
    name,
    cab_cm: cab,
    left_cm: left,
    length_cm: size.0,
    width_cm: size.1,
    height_cm: size.2,
    max_pressure_kg_m2: bears,
  }
}

pub fn item(
  name: Str,
  size: Sides,
  weight: Number,
  bears: Int,
  stop: Str = "Ames",
  count: Int? = none,
  ways_up: [Str] = [],
  last_on: Bool? = none,
) -> Item {
  Item {
    name,
    stop,
    length_cm: size.0,
    width_cm: size.1,
    height_cm: size.2,
    weight_kg: weight,
    max_pressure_kg_m2: bears,
    count,
    orientations: if ways_up.is_empty() { none } else { ways_up.map(way => Text(way)) },
    last_on,
  }
}
