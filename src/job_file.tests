const sample = """
  \{
    "truck": \{"length_cm": 400, "width_cm": 200.5, "height_cm": 210, "max_load_kg": 1500},
    "stops": ["Ames", "Boone"],
    "items": [
      \{"name": "desk", "length_cm": 120, "width_cm": 60, "height_cm": 75, "weight_kg": 30.25,
       "stop": "boone", "max_pressure_kg_m2": 150},
      \{"name": "rug", "length_cm": 180, "width_cm": 20, "height_cm": 25, "weight_kg": 9,
       "stop": "Ames", "max_pressure_kg_m2": 0.5, "count": 3, "orientations": ["on_end"]}
    ]
  }
  """

// Returns what's wrong with the sample after one change.
fn problem(original: Str, changed: Str) -> Text {
  _ = parse(sample.replace(original, changed)) catch e { return e.message }
  "nothing"
}

test "a file is read in exact units" {
  expect parse(sample) == Job {
    truck: Truck {
      space: Dimensions { length: 4000, width: 2005, height: 2100 },
      weight_limit: 1_500_000,
      door: Door { width: 2005, height: 2100 },
    },
    stops: ["Ames", "Boone"],
    items: [
      Item {
        name: "desk",
        count: 1,
        dimensions: Dimensions { length: 1200, width: 600, height: 750 },
        weight: 30_250,
        stop: 1,
        orientations: [:upright],
        pressure_limit: 1500,
      },
      Item {
        name: "rug",
        count: 3,
        dimensions: Dimensions { length: 1800, width: 200, height: 250 },
        weight: 9000,
        stop: 0,
        orientations: [:on_end],
        pressure_limit: 5,
      },
    ],
  }
}

test "a number is refused if it's out of range or would be rounded" {
  expect problem("120", "0") == "line 5: items[0].length_cm: must be from 0.1 to 5000"
  expect problem("400", "5000.1") == "line 2: truck.length_cm: must be from 0.1 to 5000"
  expect problem("30.25", "-1") == "line 5: items[0].weight_kg: must be from 0 to 1000000"
  expect problem("120", "120.25")
    == "line 5: items[0].length_cm: must have at most 1 digits after the point"
  expect problem(`"count": 3`, `"count": 0`) == "line 8: items[1].count: must be 1 to 10000"
}

test "a missing or misspelled field is refused" {
  expect problem(`, "max_pressure_kg_m2": 150`, "")
    == "line 5: items[0].max_pressure_kg_m2: is needed"
  expect problem("orientations", "orientation")
    == "items[1].orientation: line 8: orientation isn't allowed here. Did you mean orientations?"
  expect problem("on_end", "flat")
    == "line 8: items[1].orientations[0]: must be upright, on_side or on_end"
  expect problem(`["on_end"]`, "[]") == "line 8: items[1].orientations: can't be empty"
}

test "a mark is true or false, and nothing else" {
  mark = each(true, false)
  job = parse(sample.replace(`"count": 3`, "\"count\": 3, \"last_on\": {mark}"))
  expect job.items.map(item => item.is_last_on) == [false, mark]
  expect problem(`"count": 3`, `"last_on": ` + each(`"yes"`, `"true"`, "1", "0", "[]"))
    == "line 8: items[1].last_on: must be true or false"
  expect problem(`"count": 3`, `"last_on": null`) == "line 8: items[1].last_on: is null"
}

test "names have to be clear" {
  expect problem("desk", " ") == "line 5: items[0].name: can't be blank"
  expect problem("boone", "Colo") == `items[0].stop: "Colo" isn't one of the stops`
  expect problem("Boone", "AMES ") == `stops[1]: "AMES " is listed twice`
  expect problem("rug", "desk") == "nothing"
  expect parse(sample.replace("rug", "Desk").replace("boone", "Ames")) fails InvalidJob {
    message: `items[1].name: "Desk" is listed twice for "Ames"`,
  }
}

fn door_problem(door: Str) -> Text { problem("1500", "1500, \"door\": \{{door}}") }

test "a door may be as large as the rear face, but no larger" {
  expect door_problem(`"width_cm": 200.5, "height_cm": 210`) == "nothing"
  expect door_problem(`"width_cm": 200.6, "height_cm": 210`)
    == "truck.door.width_cm: the door is wider than the truck"
  expect door_problem(`"width_cm": 200.5, "height_cm": 210.1`)
    == "truck.door.height_cm: the door is taller than the truck"
  expect door_problem(`"width_cm": 0, "height_cm": 210`)
    == "line 2: truck.door.width_cm: must be from 0.1 to 5000"
  expect door_problem(`"width_cm": 200`) == "line 2: truck.door.height_cm: is needed"
}

fn fixture(name: Str, cab: Str, left: Str, size: (Str, Str, Str) = ("100", "25", "15")) -> Text {
  "\{\"name\": \"{name}\", \"cab_cm\": {cab}, \"left_cm\": {left}, \"length_cm\": {size.0}, "
    + "\"width_cm\": {size.1}, \"height_cm\": {size.2}, \"max_pressure_kg_m2\": 0.5}"
}

fn with_fixtures(fixtures: [Text]) -> Text { "1500, \"fixtures\": [{fixtures.join(",")}]" }

fn fixture_problem(fixtures: [Text]) -> Text { problem("1500", with_fixtures(fixtures)) }

test "a fixture is read in exact units" {
  block = Block.at(1, 1755, 0, Dimensions { length: 1000, width: 250, height: 150 })
  expect parse(sample.replace("1500", with_fixtures([
    fixture("well", "0.1", "175.5"),
  ]))).truck.fixtures == [Fixture { name: "well", block, pressure_limit: 5 }]
  expect fixture_problem([fixture("well", "-0.1", "0")])
    == "line 2: truck.fixtures[0].cab_cm: must be from 0 to 5000"
  expect fixture_problem([fixture(" ", "0", "0")])
    == "line 2: truck.fixtures[0].name: can't be blank"
}

test "a fixture may touch the walls and the roof, but not stick out" {
  sticks_out = `truck.fixtures[0]: "well" sticks out of the truck, as its`
  expect fixture_problem([fixture("well", "300", "175.5", ("100", "25", "210"))]) == "nothing"
  expect fixture_problem([fixture("well", each("300.1", "5000"), "0")])
    == "{sticks_out} cab_cm + length_cm is too large"
  expect fixture_problem([fixture("well", "0", "175.6")])
    == "{sticks_out} left_cm + width_cm is too large"
  expect fixture_problem([fixture("well", "0", "0", ("1", "1", "210.1"))])
    == "{sticks_out} height_cm is too large"
}

test "fixtures may touch, but not overlap, share a name or fill the truck" {
  well = fixture("well", "0", "0")
  expect fixture_problem([well, fixture("step", "100", "0")]) == "nothing"
  expect fixture_problem([well, fixture("step", "99.9", "24.9")])
    == `truck.fixtures[1]: "step" overlaps "well"`
  expect fixture_problem([well, fixture("Well ", "100", "0")])
    == `truck.fixtures[1].name: "Well " is listed twice`

  half = fixture("front", "0", "0", ("200", "200.5", "210"))
  expect fixture_problem([half, fixture("back", "200", "0", ("200", "200.5", "209.9"))])
    == "nothing"
  expect fixture_problem([half, fixture("back", "200", "0", ("200", "200.5", "210"))])
    == "truck.fixtures: they leave no space"
}

expect problem("400,", "400") == "must be JSON, but has a syntax error at line 2, column 30"

test "a damaged file is read or refused, without a panic" (position: u16, new_byte: u8?) {
  var source = copy sample.bytes
  at = Int(position) % source.size
  if new_byte is some(byte) { source[at] = byte } else { source.truncate(at) }
  _ = parse(source) catch e { expect not e.message.is_empty() }
}
