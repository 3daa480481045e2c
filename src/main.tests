// These tests run the real main on a simulated machine. job_text.tests writes their files, and
// plan_text.tests the plans that they expect.
import unicode
import server/scenarios { CommandResult, run_command, start_command }
import ./job_text { Fixture, Item, Job, Number, Sides, Truck, fixture, item, job, truck }
import ./plan_text { Expected, blocked, first_off, lift_out, too_large_for_door, would_crush }

const small_job: [u8] = embed "../examples/small.json"
const small_plan: [u8] = embed "../examples/small.txt"
const readme: [u8] = embed "../README.md"
const two_stops = ["Ames", "Boone"]

const big_cube: Sides = (100, 100, 100)
const small_cube: Sides = (50, 50, 50)

fn with_tool(scene: fn()) { scenarios.run(main, autostart: false, scene) }

fn plan_for(move: Job) -> CommandResult { run_command("-", input: move.as_json()) }

// Runs the program on a job, and compares its exit code and all that it prints.
fn expect_whole_plan(move: Job, effort: Int, expected: Expected) {
  with_tool(() => {
    expect run_command("- --effort {effort}", input: move.as_json()) == CommandResult {
      exit_code: expected.exit_code(),
      stdout: expected.printed(move.truck.max_load_kg),
    }
  })
}

// A truck that holds two big cubes, one on the other, and makes three stops.
fn shaft(items: [Item], fixtures: [Fixture] = []) -> Job {
  job(truck((100, 100, 200), carries: 100, fixtures: fixtures), items, ["Ames", "Boone", "Colo"])
}

fn box(stop: Str = "Ames") -> Item { item("box", big_cube, weight: 10, bears: 50, stop: stop) }

fn box_on_crate() -> Job {
  shaft([item("crate", big_cube, weight: 10, bears: 50, stop: "Colo"), box()])
}

// The plan as a whole.

test "a complete plan exits with 0" with scenarios {
  expected = """
    COMPLETE PLAN: 2 pieces loaded, none left out.
    The load weighs 20 kg of the 100 kg allowed, and fills 100% of the space.

    LOADING ORDER
    Cab, Left and Floor are the cm from the cab wall, the left wall (facing the cab) and the floor.
    Size is in cm as placed: along the truck x across it x high.
    #  Item   Stop  Cab  Left  Floor  Size             Way up   Rests on
    1  crate  Colo    0     0      0  100 x 100 x 100  upright  floor
    2  box    Ames    0     0    100  100 x 100 x 100  upright  #1

    UNLOADING ORDER
    1. Ames: #2
    2. Boone: nothing
    3. Colo: #1

    """
  with_tool(() => {
    expect plan_for(box_on_crate()) == CommandResult { stdout: expected }
  })
}

test "the example's plan is marked as partial, and exits with 1" with scenarios {
  with_tool(() => {
    scenarios.write_file("small.json", small_job)
    expect run_command("small.json")
      == CommandResult { exit_code: 1, stdout: small_plan.utf8_lossy() }
  })
}

test "README.md shows the example's file and its plan in full" {
  expect readme.contains(small_job) and readme.contains(small_plan)
}

test "a job with no items has a complete plan, with no orders in it" with scenarios {
  (move, effort) = each((job(truck((100, 50, 50)), []), 0), (shaft([]), 10))
  expect_whole_plan(move, effort, Expected { weight: 0, percent_full: 0 })
}

test "a plan in which nothing fits has only the reasons" with scenarios {
  move = shaft([
    item("vat", (101, 101, 101), weight: 10, bears: 50),
    item("safe", big_cube, weight: 101, bears: 50, stop: "Colo"),
  ])
  expect_whole_plan(move, effort: 10, expected: Expected {
    weight: 0,
    percent_full: 0,
    left_out: [
      "1 of 1 | vat | Ames | at 101 x 101 x 101 cm, it's too large for the truck any way up",
      "1 of 1 | safe | Colo | at 101 kg, it's over the truck's weight limit by itself",
    ],
  })
}

test "a reason speaks of the finished load" with scenarios {
  heavy = [item("a", big_cube, weight: 70, bears: 50), item("b", small_cube, weight: 60, bears: 50)]
  fragile = [item("a", big_cube, weight: 10, bears: 0), item("b", small_cube, weight: 10, bears: 0)]
  with_tool(() => {
    expect plan_for(shaft(heavy)).stdout
      .contains("1 of 1  b     Ames  it weighs 60 kg, and the truck can only take 30 kg more\n")
    expect plan_for(shaft(fragile)).stdout.contains("b     Ames  {would_crush}\n")
  })
}

test "a name can't forge a line of the plan" with scenarios {
  name = "x\nPARTIAL\u{1b}"
  var move = shaft([item(name, big_cube, weight: 10, bears: 50, stop: name)])
  move.stops[0] = name
  with_tool(() => {
    output = plan_for(move).stdout
    expect output.contains("x\u{fffd}PARTIAL\u{fffd}") and not output.contains("\nPARTIAL")
  })
}

test "a file that can't be used exits with 2, and prints no plan" with scenarios {
  with_tool(() => {
    expect run_command("x")
      == CommandResult { exit_code: 2, stderr: "loadplan: \"x\": no such file or folder\n" }
    expect plan_for(shaft([box(stop: "Perry")])) == CommandResult {
      exit_code: 2,
      stderr: "loadplan: items[0].stop: \"Perry\" isn't one of the stops\n",
    }

    expect run_command("").exit_code == 2
  })
}

test "a length with two decimal places is refused, and not rounded" with scenarios {
  move = job(truck((100, 50, 50)), [item("carton", (45.72, 45, 40), weight: 10, bears: 300)])
  with_tool(() => {
    run = plan_for(move)
    expect run.exit_code == 2 and run.stdout == "" and run.stderr.contains("items[0].length_cm")
  })
}

// Weight, ways up and support.

test "a piece may be too heavy by itself, or for the weight that's left" with scenarios {
  move = job(truck((150, 50, 50), carries: 100), [
    item("safe", small_cube, weight: 100.001, bears: 5000),
    item("book carton", small_cube, weight: 37.5, bears: 700, count: 3),
  ])
  expect_whole_plan(move, effort: 0, expected: Expected {
    weight: 75,
    percent_full: 66,
    left_out: [
      "1 of 1 | safe | Ames | at 100.001 kg, it's over the truck's weight limit by itself",
      "1 of 3 | book carton | Ames | it weighs 37.5 kg, and the truck can only take 25 kg more",
    ],
    load: [
      "book carton | Ames | 0 | 0 | 0 | 50 x 50 x 50 | upright | floor",
      "book carton | Ames | 50 | 0 | 0 | 50 x 50 x 50 | upright | floor",
    ],
    unloading: ["1. Ames: #2 down to #1"],
  })
}

test "pieces go on end or on their side to fit, but only if that's allowed" with scenarios {
  items = [
    item("bookcase", (190, 80, 30), 32, bears: 250, stop: "Boone", ways_up: ["upright", "on_end"]),
    item("table top", (100, 185, 30), weight: 20, bears: 200, ways_up: ["upright", "on_side"]),
    item("mirror", (120, 80, 5), weight: 11, bears: 0),
  ]
  expect_whole_plan(job(truck((180, 30, 190)), items, two_stops), effort: 0, expected: Expected {
    weight: 52,
    percent_full: 98,
    left_out: [
      "1 of 1 | mirror | Ames | it only fits the truck in an orientation that isn't allowed",
    ],
    load: [
      "bookcase | Boone | 0 | 0 | 0 | 80 x 30 x 190 | on end | floor",
      "table top | Ames | 80 | 0 | 0 | 100 x 30 x 185 | on side | floor",
    ],
    unloading: ["1. Ames: #2", "2. Boone: #1"],
  })
}

test "two cartons are loaded in place of a trunk of the same volume" with scenarios {
  move = job(truck((100, 50, 50)), [
    item("trunk", (100, 50, 50), weight: 40, bears: 1000),
    item("carton", small_cube, weight: 10, bears: 300, count: 2),
  ])
  expect_whole_plan(move, effort: 1, expected: Expected {
    weight: 20,
    percent_full: 100,
    left_out: ["1 of 1 | trunk | Ames | no space that's left is large enough"],
    load: [
      "carton | Ames | 0 | 0 | 0 | 50 x 50 x 50 | upright | floor",
      "carton | Ames | 50 | 0 | 0 | 50 x 50 x 50 | upright | floor",
    ],
    unloading: ["1. Ames: #2 down to #1"],
  })
}

// A board that's 100 cm long, and can only go on the crate.
fn board_on_crate(crate_length: Number) -> Job {
  crate = item("crate", (crate_length, 50, 100), weight: 40, bears: 1000, stop: "Boone")
  board = item("board", (100, 50, 10), weight: 5, bears: 100)
  job(truck((100, 50, 110)), [crate, board], two_stops)
}

test "a board is firm with three quarters of its base supported" with scenarios {
  expect_whole_plan(board_on_crate(crate_length: 75), effort: 0, expected: Expected {
    weight: 45,
    percent_full: 77,
    load: [
      "crate | Boone | 0 | 0 | 0 | 75 x 50 x 100 | upright | floor",
      "board | Ames | 0 | 0 | 100 | 100 x 50 x 10 | upright | #1",
    ],
    unloading: ["1. Ames: #2", "2. Boone: #1"],
  })
}

test "a board is left out if less than three quarters of its base would be supported"
    with scenarios {
  expect_whole_plan(board_on_crate(crate_length: 74.9), effort: 0, expected: Expected {
    weight: 40,
    percent_full: 68,
    left_out: ["1 of 1 | board | Ames | no spot was found with a firm enough base for it"],
    load: ["crate | Boone | 0 | 0 | 0 | 74.9 x 50 x 100 | upright | floor"],
    unloading: ["1. Ames: nothing", "2. Boone: #1"],
  })
}

// The door.

test "an item that won't go through the door is named" with scenarios {
  move = job(truck((100, 100, 200), carries: 1000, door: (90, 180)), [
    item("table", (90, 100, 70), weight: 30, bears: 200),
    item("sofa", (190, 80, 80), weight: 50, bears: 80, ways_up: ["upright", "on_end"]),
    item("wardrobe", (60, 60, 180.1), weight: 60, bears: 100),
    item("ladder", (250, 40, 10), weight: 9, bears: 100),
  ])
  expect_whole_plan(move, effort: 0, expected: Expected {
    weight: 30,
    percent_full: 31,
    left_out: [
      "1 of 1 | sofa | Ames | {too_large_for_door}",
      "1 of 1 | wardrobe | Ames | {too_large_for_door}",
      "1 of 1 | ladder | Ames | at 250 x 40 x 10 cm, it's too large for the truck any way up",
    ],
    load: ["table | Ames | 0 | 0 | 0 | 100 x 90 x 70 | upright | floor"],
    unloading: ["1. Ames: #1"],
  })
}

test "a carton above the door's height comes down at the rear face, but not through a fridge"
    with scenarios {
  items = [
    item("washer", (50, 50, 70), weight: 60, bears: 400, stop: "Boone"),
    item("fridge", (50, 50, 80), weight: 70, bears: 400),
    item("carton", (50, 50, 15), weight: 5, bears: 100, count: 3),
  ]
  move = job(truck((100, 50, 100), carries: 1000, door: (50, 80)), items, two_stops)
  expect_whole_plan(move, effort: 1, expected: Expected {
    weight: 140,
    percent_full: 90,
    left_out: ["1 of 3 | carton | Ames | {blocked}"],
    load: [
      "washer | Boone | 0 | 0 | 0 | 50 x 50 x 70 | upright | floor",
      "carton | Ames | 0 | 0 | 70 | 50 x 50 x 15 | upright | #1",
      "carton | Ames | 0 | 0 | 85 | 50 x 50 x 15 | upright | #2",
      "fridge | Ames | 50 | 0 | 0 | 50 x 50 x 80 | upright | floor",
    ],
    unloading: ["1. Ames: #4 down to #2", "2. Boone: #1"],
  })
}

test "a carton can't move sideways through a chest that stays aboard" with scenarios {
  chest = item("chest", small_cube, weight: 30, bears: 400, stop: "Boone")
  carton = item("carton", (50, 50, 40), weight: 10, bears: 100)
  move = job(truck((50, 100, 50), carries: 1000, door: (80, 50)), [chest, carton], two_stops)
  expect_whole_plan(move, effort: 0, expected: Expected {
    weight: 30,
    percent_full: 50,
    left_out: ["1 of 1 | carton | Ames | {blocked}"],
    load: ["chest | Boone | 0 | 0 | 0 | 50 x 50 x 50 | upright | floor"],
    unloading: ["1. Ames: nothing", "2. Boone: #1"],
  })
}

// Fixtures.

// It has 80 cm between the roof and a well that's across its middle.
fn truck_with_well(others: [Fixture] = []) -> Truck {
  well = fixture("wheel well", (50, 50, 20), bears: 0, cab: 50)
  truck((150, 50, 100), carries: 1000, fixtures: [well] + others)
}

test "a washer that just fits under the roof is raised over a wheel well" with scenarios {
  washer = item("washer", (50, 50, 80), weight: 60, bears: 0, stop: "Boone")
  fridge = item("fridge", (50, 50, 100), weight: 70, bears: 0)
  move = job(truck_with_well(), [washer, fridge], two_stops)
  expect_whole_plan(move, effort: 0, expected: Expected {
    weight: 130,
    percent_full: 64,
    load: [
      "washer | Boone | 0 | 0 | 0 | 50 x 50 x 80 | upright | floor",
      "fridge | Ames | 100 | 0 | 0 | 50 x 50 x 100 | upright | floor",
    ],
    unloading: ["1. Ames: #2", "2. Boone: #1"],
  })
}

test "a washer that's too tall to be raised over a wheel well can't go behind it" with scenarios {
  washers = item("washer", (50, 50, 80.1), weight: 60, bears: 0, count: 2)
  expect_whole_plan(job(truck_with_well(), [washers]), effort: 0, expected: Expected {
    weight: 60,
    percent_full: 28,
    left_out: ["1 of 2 | washer | Ames | {blocked}"],
    load: ["washer | Ames | 100 | 0 | 0 | 50 x 50 x 80.1 | upright | floor"],
    unloading: ["1. Ames: #1"],
  })
}

test "an attic is used, up to its limit" with scenarios {
  attic = fixture("attic", (50, 50, 60), bears: 200)
  move = job(truck((100, 50, 100), carries: 1000, fixtures: [attic]), [
    item("wardrobe", (50, 50, 100), weight: 40, bears: 1000),
    item("book carton", (50, 50, 10), weight: 25, bears: 500, count: 3),
  ])
  expect_whole_plan(move, effort: 1, expected: Expected {
    weight: 90,
    percent_full: 85,
    left_out: ["1 of 3 | book carton | Ames | {would_crush}"],
    load: [
      "book carton | Ames | 0 | 0 | 60 | 50 x 50 x 10 | upright | attic",
      "book carton | Ames | 0 | 0 | 70 | 50 x 50 x 10 | upright | #1",
      "wardrobe | Ames | 50 | 0 | 0 | 50 x 50 x 100 | upright | floor",
    ],
    unloading: ["1. Ames: #3 down to #1"],
  })
}

test "fixtures share a piece with a top of the same height, and are named first" with scenarios {
  wells = [
    fixture("right well", (50, 50, 30), bears: 80, left: 100),
    fixture("left well", (50, 50, 30), bears: 80),
  ]
  carton = item("carton", (50, 50, 30), weight: 10, bears: 80, stop: "Boone")
  mattress = item("mattress", (150, 50, 30), weight: 60, bears: 0)
  move = job(truck((50, 150, 60), carries: 1000, fixtures: wells), [carton, mattress], two_stops)
  expect_whole_plan(move, effort: 0, expected: Expected {
    weight: 70,
    percent_full: 100,
    load: [
      "carton | Boone | 0 | 50 | 0 | 50 x 50 x 30 | upright | floor",
      "mattress | Ames | 0 | 0 | 30 | 50 x 150 x 30 | upright | right well, left well, #1",
    ],
    unloading: ["1. Ames: #2", "2. Boone: #1"],
  })
}

test "fixtures that overlap are refused" with scenarios {
  locker = fixture("locker", (50.1, 30, 40), bears: 500)
  move = job(truck_with_well([locker]), [item("washer", (50, 50, 80), weight: 60, bears: 0)])
  with_tool(() => {
    expect plan_for(move) == CommandResult {
      exit_code: 2,
      stderr: "loadplan: truck.fixtures[1]: \"locker\" overlaps \"wheel well\"\n",
    }
  })
}

// A job whose one box can only go on a fixture of this name.
fn box_on_fixture(name: Str) -> Job { shaft([box()], [fixture(name, big_cube, bears: 50)]) }

test "a fixture's name can't forge a line of the plan" with scenarios {
  with_tool(() => {
    expect plan_for(box_on_fixture("x\nPARTIAL")).stdout.contains("upright  x\u{fffd}PARTIAL\n")
  })
}

test "a fixture that's named like the floor is refused" with scenarios {
  with_tool(() => {
    expect plan_for(box_on_fixture("Floor")) == CommandResult {
      exit_code: 2,
      stderr: "loadplan: line 1: truck.fixtures[0].name: can't be \"floor\" or start with \"#\"\n",
    }
  })
}

// What a reader takes the last piece of a plan to rest on, without minding case or spaces.
fn last_support(plan: Str) -> Text {
  row = plan.cut_text("\n\nUNLOADING").0.cut_last('\n').1 else panic("the plan has a load")
  unicode.name_key(row.cut_text("upright").1 else panic("the piece is upright"))
}

test "a fixture is refused just if resting on it would read as the floor or a piece"
    with scenarios {
  word = each("floor", "FLOOR", "fLoor", "#1", "#", "#well", "floor 2", "subfloor", "well #1")
  name = each("", " ", "\u{a0}") + word + each("", "  ", "\u{3000}")
  with_tool(() => {
    on_floor = last_support(plan_for(shaft([box()])).stdout)
    on_piece = last_support(plan_for(box_on_crate()).stdout)
    key = unicode.name_key(name)
    run = plan_for(box_on_fixture(name))
    if key == on_floor or key[0] == on_piece[0] {
      expect run.exit_code == 2 and run.stderr.contains("truck.fixtures[0].name")
    } else {
      expect last_support(run.stdout) == key
    }
  })
}

test "a fixture's name may have a comma, and an item's stop may differ in case and spaces"
    with scenarios {
  shelf = fixture("shelf, #1", (50, 50, 60), bears: 150)
  carton = item("carton", (50, 50, 40), weight: 10, bears: 300, stop: " AMES")
  move = job(truck((50, 50, 100), fixtures: [shelf]), [carton])
  expect_whole_plan(move, effort: 10, expected: Expected {
    weight: 10,
    percent_full: 100,
    load: ["carton | Ames | 0 | 0 | 60 | 50 x 50 x 40 | upright | shelf, #1"],
    unloading: ["1. Ames: #1"],
  })
}

// Marks.

// The sturdier chest would go in first, unless it's marked.
fn chest_and_linen(last_on: Bool) -> Job {
  job(truck((100, 50, 50)), [
    item("tool chest", small_cube, weight: 30, bears: 2000, last_on: last_on),
    item("linen carton", small_cube, weight: 8, bears: 200),
  ])
}

test "a marked chest goes by the door, though it's the sturdier" with scenarios {
  expect_whole_plan(chest_and_linen(last_on: true), effort: 1, expected: Expected {
    weight: 38,
    percent_full: 100,
    load: [
      "linen carton | Ames | 0 | 0 | 0 | 50 x 50 x 50 | upright | floor",
      "tool chest | Ames | 50 | 0 | 0 | 50 x 50 x 50 | upright | floor",
    ],
    unloading: ["1. Ames: #2 down to #1", first_off("#2")],
  })
}

test "a mark that's false changes nothing" with scenarios {
  expect_whole_plan(chest_and_linen(last_on: false), effort: 1, expected: Expected {
    weight: 38,
    percent_full: 100,
    load: [
      "tool chest | Ames | 0 | 0 | 0 | 50 x 50 x 50 | upright | floor",
      "linen carton | Ames | 50 | 0 | 0 | 50 x 50 x 50 | upright | floor",
    ],
    unloading: ["1. Ames: #2 down to #1"],
  })
}

test "a marked carton goes on top" with scenarios {
  move = job(truck((50, 50, 100)), [
    item("first-night carton", (50, 50, 40), weight: 10, bears: 900, last_on: true),
    item("nightstand", (50, 50, 60), weight: 14, bears: 300),
  ])
  expect_whole_plan(move, effort: 1, expected: Expected {
    weight: 24,
    percent_full: 100,
    load: [
      "nightstand | Ames | 0 | 0 | 0 | 50 x 50 x 60 | upright | floor",
      "first-night carton | Ames | 0 | 0 | 60 | 50 x 50 x 40 | upright | #1",
    ],
    unloading: ["1. Ames: #2 down to #1", first_off("#2")],
  })
}

test "a marked rug is loaded last, though it's nearer the cab" with scenarios {
  move = job(truck((100, 80, 50), fixtures: [fixture("locker", small_cube, bears: 0)]), [
    item("rug", (100, 30, 30), weight: 12, bears: 500, last_on: true),
    item("linen carton", small_cube, weight: 8, bears: 200),
  ])
  expect_whole_plan(move, effort: 1, expected: Expected {
    weight: 20,
    percent_full: 78,
    load: [
      "linen carton | Ames | 50 | 0 | 0 | 50 x 50 x 50 | upright | floor",
      "rug | Ames | 0 | 50 | 0 | 100 x 30 x 30 | upright | floor",
    ],
    unloading: ["1. Ames: #2 down to #1", first_off("#2")],
  })
}

test "each of a marked item's pieces is named, lowest first" with scenarios {
  items = [
    item("bed parts", small_cube, weight: 20, bears: 2000, count: 2, last_on: true),
    item("blanket chest", (70, 50, 50), weight: 25, bears: 300),
    item("trunk", (60, 50, 50), weight: 40, bears: 1000, stop: "Boone"),
  ]
  expect_whole_plan(job(truck((230, 50, 50)), items, two_stops), effort: 1, expected: Expected {
    weight: 105,
    percent_full: 100,
    load: [
      "trunk | Boone | 0 | 0 | 0 | 60 x 50 x 50 | upright | floor",
      "blanket chest | Ames | 60 | 0 | 0 | 70 x 50 x 50 | upright | floor",
      "bed parts | Ames | 130 | 0 | 0 | 50 x 50 x 50 | upright | floor",
      "bed parts | Ames | 180 | 0 | 0 | 50 x 50 x 50 | upright | floor",
    ],
    unloading: ["1. Ames: #4 down to #2", first_off("#3, #4"), "2. Boone: #1"],
  })
}

test "what's first off is named before what's lifted" with scenarios {
  attic = fixture("attic", (60, 50, 70), bears: 150)
  carton = item("first-night carton", (60, 50, 30), weight: 10, bears: 300, last_on: true)
  tv = item("tv", (40, 50, 60), weight: 15, bears: 0, stop: "Boone")
  move = job(truck((100, 50, 100), fixtures: [attic]), [carton, tv], two_stops)
  expect_whole_plan(move, effort: 1, expected: Expected {
    weight: 25,
    percent_full: 72,
    load: [
      "tv | Boone | 60 | 0 | 0 | 40 x 50 x 60 | upright | floor",
      "first-night carton | Ames | 0 | 0 | 70 | 60 x 50 x 30 | upright | attic",
    ],
    unloading: ["1. Ames: #2", first_off("#2"), lift_out("#2"), "2. Boone: #1"],
  })
}

test "a marked piece that could only go behind a larger one is left out" with scenarios {
  step = fixture("step", (10, 50, 20), bears: 0, cab: 50)
  move = job(truck((150, 50, 60), fixtures: [step]), [
    item("tool chest", (50, 50, 40), weight: 30, bears: 2000, last_on: true),
    item("dresser", (90, 50, 60), weight: 45, bears: 350),
  ])
  expect_whole_plan(move, effort: 1, expected: Expected {
    weight: 45,
    percent_full: 61,
    left_out: ["1 of 1 | tool chest | Ames | {blocked}"],
    load: ["dresser | Ames | 60 | 0 | 0 | 90 x 50 x 60 | upright | floor"],
    unloading: ["1. Ames: #1"],
  })
}

// The file is written out, since the error gives its line.
test "a mark that's text is refused" with scenarios {
  source = """
    \{"truck": \{"length_cm": 100, "width_cm": 50, "height_cm": 50, "max_load_kg": 500},
     "stops": ["Ames"],
     "items": [
      \{"name": "tool chest", "stop": "Ames", "length_cm": 50, "width_cm": 50,
       "height_cm": 50, "weight_kg": 30, "max_pressure_kg_m2": 2000, "last_on": "yes"},
      \{"name": "linen carton", "stop": "Ames", "length_cm": 50, "width_cm": 50,
       "height_cm": 50, "weight_kg": 8, "max_pressure_kg_m2": 200}]}
    """
  with_tool(() => {
    expect run_command("-", input: source) == CommandResult {
      exit_code: 2,
      stderr: "loadplan: line 5: items[0].last_on: must be true or false\n",
    }
  })
}

// Lifts and reach.

test "the plan says what has to be lifted over other freight" with scenarios {
  // The floor takes just the four crates, and they're too weak to be stacked on each other.
  crates = item("crate", small_cube, weight: 10, bears: 4, stop: "Colo", count: 4)
  bags = item("bag", small_cube, weight: 1, bears: 0, count: 4)
  with_tool(() => {
    expect plan_for(shaft([crates, bags])).stdout.contains(
      "1. Ames: #8 down to #5\n   Lift out over lower freight that stays aboard: #5, #6\n2. Boone"
    )
  })
}

// A carton that can only go on the attic, and a glass case that only fits between that and the
// door. The carton is 50 cm long, and the numbers are the other lengths.
fn carton_behind_glass(attic: Number, glass: Number, attic_bears: Int) -> Job {
  shelf = fixture("attic", (attic, 50, 60), bears: attic_bears)
  items = [
    item("glass case", (glass, 50, 50), weight: 30, bears: 0, stop: "Boone"),
    item("carton", (50, 50, 40), weight: 10, bears: 0),
  ]
  job(truck((attic + glass, 50, 100), fixtures: [shelf]), items, two_stops)
}

const carton_on_attic = "carton | Ames | 0 | 0 | 60 | 50 x 50 x 40 | upright | attic"

test "freight that's partly beneath a piece may end 50 cm nearer the door, without a lift"
    with scenarios {
  move = carton_behind_glass(attic: 40, glass: 60, attic_bears: 50)
  expect_whole_plan(move, effort: 1, expected: Expected {
    weight: 40,
    percent_full: 65,
    load: ["glass case | Boone | 40 | 0 | 0 | 60 x 50 x 50 | upright | floor", carton_on_attic],
    unloading: ["1. Ames: #2", "2. Boone: #1"],
  })
}

test "a lift is named if freight that's partly beneath a piece ends over 50 cm nearer the door"
    with scenarios {
  move = carton_behind_glass(attic: 40, glass: 60.1, attic_bears: 50)
  expect_whole_plan(move, effort: 1, expected: Expected {
    weight: 40,
    percent_full: 65,
    load: ["glass case | Boone | 40 | 0 | 0 | 60.1 x 50 x 50 | upright | floor", carton_on_attic],
    unloading: ["1. Ames: #2", lift_out("#2"), "2. Boone: #1"],
  })
}

test "a piece may be behind 100 cm of a later stop's freight" with scenarios {
  move = carton_behind_glass(attic: 50, glass: 100, attic_bears: 40)
  expect_whole_plan(move, effort: 1, expected: Expected {
    weight: 40,
    percent_full: 58,
    load: ["glass case | Boone | 50 | 0 | 0 | 100 x 50 x 50 | upright | floor", carton_on_attic],
    unloading: ["1. Ames: #2", lift_out("#2"), "2. Boone: #1"],
  })
}

test "a piece is out of reach behind over 100 cm of a later stop's freight" with scenarios {
  move = carton_behind_glass(attic: 50, glass: 100.1, attic_bears: 40)
  expect_whole_plan(move, effort: 1, expected: Expected {
    weight: 30,
    percent_full: 41,
    left_out: ["1 of 1 | carton | Ames | {blocked}"],
    load: ["glass case | Boone | 50 | 0 | 0 | 100.1 x 50 x 50 | upright | floor"],
    unloading: ["1. Ames: nothing", "2. Boone: #1"],
  })
}

test "a marked piece is out of reach behind over 100 cm of its own stop's goods" with scenarios {
  two_customers = carton_behind_glass(attic: 50, glass: 100.1, attic_bears: 40)
  [glass, carton] = two_customers.items else panic("there are two items")
  move =
    job(two_customers.truck, [Item { ..glass, stop: "Ames" }, Item { ..carton, last_on: true }])
  expect_whole_plan(move, effort: 1, expected: Expected {
    weight: 30,
    percent_full: 41,
    left_out: ["1 of 1 | carton | Ames | {blocked}"],
    load: ["glass case | Ames | 50 | 0 | 0 | 100.1 x 50 x 50 | upright | floor"],
    unloading: ["1. Ames: #1"],
  })
}

// A carton that can only go at the cab end of the aisle beside a crate. `aisle` is its width.
fn carton_down_aisle(aisle: Number) -> Job {
  crate_width = 100 - aisle
  cover = fixture("pipe cover", (150, aisle, 10), bears: 0, cab: 50, left: crate_width)
  crate = item("crate", (200, crate_width, 100), weight: 90, bears: 0, stop: "Boone")
  carton = item("carton", (50, aisle, 40), weight: 10, bears: 0)
  job(truck((200, 100, 100), fixtures: [cover]), [crate, carton], two_stops)
}

test "the crew can walk down an aisle that's 50 cm wide, even over a fixture" with scenarios {
  expect_whole_plan(carton_down_aisle(50), effort: 1, expected: Expected {
    weight: 100,
    percent_full: 57,
    load: [
      "crate | Boone | 0 | 0 | 0 | 200 x 50 x 100 | upright | floor",
      "carton | Ames | 0 | 50 | 0 | 50 x 50 x 40 | upright | floor",
    ],
    unloading: ["1. Ames: #2", "2. Boone: #1"],
  })
}

test "the crew can't walk down an aisle that's under 50 cm wide" with scenarios {
  expect_whole_plan(carton_down_aisle(49.9), effort: 1, expected: Expected {
    weight: 90,
    percent_full: 52,
    left_out: ["1 of 1 | carton | Ames | {blocked}"],
    load: ["crate | Boone | 0 | 0 | 0 | 200 x 50.1 x 100 | upright | floor"],
    unloading: ["1. Ames: nothing", "2. Boone: #1"],
  })
}
