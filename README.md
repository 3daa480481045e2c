# loadplan

loadplan plans how to load a moving truck that makes several deliveries. You give it a file that
describes the truck, the order of the stops and the goods. It prints the order in which to load them and
a position for each piece, so that every stop unloads freely through the rear door and nothing is
crushed. Anything that it can't place safely is named, with the reason.

## Planning a move

First describe the move in a file. This one is [examples/small.json](examples/small.json), in which the
truck stops at Ames and then at Boone:

```json
{
  "truck": {"length_cm": 200, "width_cm": 160, "height_cm": 170, "max_load_kg": 600},
  "stops": ["Ames", "Boone"],
  "items": [
    {"name": "washer", "stop": "Boone", "length_cm": 60, "width_cm": 60, "height_cm": 85,
     "weight_kg": 70, "max_pressure_kg_m2": 300},
    {"name": "book carton", "stop": "Boone", "count": 3, "length_cm": 45, "width_cm": 35,
     "height_cm": 35, "weight_kg": 18, "max_pressure_kg_m2": 250},
    {"name": "sofa", "stop": "Ames", "length_cm": 165, "width_cm": 90, "height_cm": 80,
     "weight_kg": 45, "max_pressure_kg_m2": 60, "orientations": ["upright", "on_end"]},
    {"name": "glassware", "stop": "Ames", "length_cm": 50, "width_cm": 40, "height_cm": 30,
     "weight_kg": 6.5, "max_pressure_kg_m2": 0},
    {"name": "wardrobe", "stop": "Ames", "length_cm": 100, "width_cm": 60, "height_cm": 195,
     "weight_kg": 60, "max_pressure_kg_m2": 100}
  ]
}
```

Then, from the top of this project, build the program and run it on the file:

    stet build
    tmp/main examples/small.json

It prints this plan:

```text
PARTIAL PLAN: 6 pieces loaded, 1 NOT LOADED.
The load weighs 175.5 kg of the 600 kg allowed, and fills 31% of the space.

NOT LOADED
Pieces  Item      Stop  Reason
1 of 1  wardrobe  Ames  it only fits the truck in an orientation that isn't allowed

LOADING ORDER
Cab, Left and Floor are the cm from the cab wall, the left wall (facing the cab) and the floor.
Size is in cm as placed: along the truck x across it x high.
#  Item         Stop   Cab  Left  Floor  Size           Way up   Rests on
1  washer       Boone    0     0      0  60 x 60 x 85   upright  floor
2  book carton  Boone    0    60      0  35 x 45 x 35   upright  floor
3  book carton  Boone    0   105      0  35 x 45 x 35   upright  floor
4  book carton  Boone    0    60     35  35 x 45 x 35   upright  #2
5  glassware    Ames     0     0     85  40 x 50 x 30   upright  #1
6  sofa         Ames    35    60      0  80 x 90 x 165  on end   floor

UNLOADING ORDER
1. Ames: #6 down to #5
2. Boone: #4 down to #1

PARTIAL PLAN: 6 pieces loaded, 1 NOT LOADED.
```

Load the pieces in the order of their numbers, and unload them in reverse. This plan is partial because
the wardrobe is taller than the truck, and the file doesn't allow it to lie down.

The program exits with 0 for a complete plan, 1 for a partial one, 2 if the file or the command line
can't be used, and 3 if the plan couldn't be written. If you give `-` as the file's name, it reads
standard input. If a plan is partial for lack of room, a longer search may load more, as with
`--effort 30`.

## The file

The file is JSON, and has these fields. Any other field is an error.

| Field | Meaning |
|-|-|
| `truck` | The cargo space's `length_cm` (cab to door), `width_cm` and `height_cm`, and `max_load_kg`. It may have a `door` and `fixtures`, as below |
| `stops` | The stops' names, with the first delivery first |
| `items` | A list of items, with the fields below |
| `name`, `stop` | What it is, and where it's going |
| `length_cm`, `width_cm`, `height_cm` | Its size when upright, from 0.1 to 5,000, to one decimal place |
| `weight_kg` | Up to 1,000,000, to three decimal places |
| `max_pressure_kg_m2` | The most that its top can bear, in kg per square meter (1 kPa is about 102). 0 keeps all weight off it. Up to 100,000,000, to one decimal place |
| `orientations` | Any of `upright` (its height is up), `on_side` (its width is up) and `on_end` (its length is up). The default is `["upright"]`. In each, it may face along the truck or across it |
| `count` | How many there are, up to 10,000. The default is 1. The plan calls each one a piece |
| `last_on` | `true` marks all of the item's pieces to come off first at their stop, as below. The default is `false` |

### Last on, first off

Give `"last_on": true` to what the crew wants before anything else at a stop, such as a rug or the
bed's bolts. Marked pieces are loaded after that stop's other pieces, and placed where none of those
blocks them. Goods for earlier stops still go on after them. The unloading order names them:

```text
1. Ames: #4 down to #2
   First off: #3, #4
2. Boone: #1
```

To mark only some of an item's pieces, list them as another item, with a name of its own.

- **A mark doesn't save a piece a place.** The most volume still wins, so a mark can get that piece or
  another left out. A spot that would spoil the order counts as one where the piece "would block
  something or be blocked", whichever of the two is left out.
- **A marked piece is in reach while its stop's other goods are aboard,** by the rule below. It may
  still lie on top of them. "Lift out over" only names it if the lower freight is for a later stop.

### Wheel wells, an attic and a door frame

This is the truck in [examples/house.json](examples/house.json), whose 86 pieces all go in:

```json
"truck": {
  "length_cm": 685, "width_cm": 234, "height_cm": 218, "max_load_kg": 2590,
  "door": {"width_cm": 221, "height_cm": 196},
  "fixtures": [
    {"name": "attic", "cab_cm": 0, "left_cm": 0,
     "length_cm": 91, "width_cm": 234, "height_cm": 139, "max_pressure_kg_m2": 150},
    {"name": "left well", "cab_cm": 459, "left_cm": 0,
     "length_cm": 100, "width_cm": 25, "height_cm": 15, "max_pressure_kg_m2": 1000},
    {"name": "right well", "cab_cm": 459, "left_cm": 209,
     "length_cm": 100, "width_cm": 25, "height_cm": 15, "max_pressure_kg_m2": 1000}
  ]
}
```

| Field | Meaning |
|-|-|
| `door` | The opening's `width_cm` and `height_cm`. It starts at the floor and is centered, with any odd millimeter of frame on the right, facing the cab. The default is the whole rear face |
| `fixtures` | Boxes that stand on the floor and never move. Each has a `name`, a size and a `max_pressure_kg_m2` as an item does, and `cab_cm` and `left_cm` as in the plan, which may be 0. An attic is the top of a fixture at the cab wall |

A file is refused if its door is larger than the rear face, or if its fixtures stick out of the truck,
overlap, share a name or leave no space. They may touch. "Rests on" gives fixtures by name, before any
numbers, so a name can't be `floor` or start with `#`, whatever its case and outer spaces. A comma
is allowed, but makes "Rests on" harder to read, since "shelf, #1" looks like two supports. Fixtures
weigh nothing, and the percentage filled is of the space that they leave.

The planner has two limits here. **A piece is never turned or tipped inside the truck,** so a sofa
can't be carried in flat and then stood on end. And **nothing can hang from the roof,** so the file can't
describe a light, a rail or the track of a roll-up door. To allow for those, lower the door or the roof.

## How a load is judged

- **Access.** A piece comes out if nothing is above it, and nothing is in its path straight to the
  door, at its own height.
- **Reach.** The crew walks in along a straight strip 50 cm wide, or as wide as the truck if that's
  less. The strip is inside the truck, and overlaps or touches the piece's lane. Every piece has a
  strip in which no freight that counts, at any height, ends more than 100 cm nearer the door than the
  piece does. Freight for later stops counts, and so does a marked piece's own stop's unmarked freight.
  A spot that would put any piece out of reach is one where it "would block something or be blocked".
- **Lifts.** "Lift out over" names each piece that has lower freight for a later stop in its lane to
  the rear face. Freight that's partly or wholly beneath the piece counts if it ends more than 50 cm
  nearer the door than the piece does. Lower freight doesn't block a piece that's in reach.
- **The way out.** A piece is raised just enough to clear any fixtures in its straight path, and has
  to fit under the roof then. It's carried back to the rear face, moved sideways and then down, each
  just enough to line up with the door, and taken through. It goes in by the reverse. Any fixture or
  freight that it would run into blocks it, even what it was resting on, but touching doesn't.
- **Pressure.** The weight that passes from one piece to another is spread evenly over the patch
  where they touch. That weight, over that area, has to be within the lower piece's limit. Weight
  that lands on a piece goes straight down through it, into whichever support is directly beneath.
  A piece's own weight is shared among its supports by area, and so is any that lands over a gap or
  an overhang.
- **Balance.** At least three quarters of a base is supported, as are the four corners of the
  rectangle around its supports. Nothing rests on a part that overhangs that rectangle.

For pressure and balance, a fixture's top is like a piece's. Weight that reaches it has reached the
floor.

Say that a 120 kg slab lies on an 8 kg plank, two thirds over a trunk and one third over a gap, and
that the trunk and a carton touch the plank over equal areas. The trunk takes 80 + 20 + 4 = 104 kg,
and the carton 24 kg.

The rule for reach has limits:

- It ignores height and weight. A heavy piece may be by the roof, or behind 100 cm of taller freight.
- Fixtures and the door frame don't count, so a strip may lead over a wheel well, or even through a
  locker that reaches the roof.
- It measures to the piece's end that's nearest the door. The rest of a long piece may be far inside.
- It's cautious about low freight that the crew could step over, and about an aisle that bends.
- The 50 cm and the 100 cm can't be changed in the file.

The file can't say how stiff a piece is, so the rule for pressure has limits:

- It ignores leverage. Weight over a gap is shared by area, even if it's much nearer one support.
- It's cautious about a stiff board across several supports, which would really spread a weight.
- It takes a board that lies on a second board to spread its load evenly, though thin ones wouldn't.

Axle loads, braking and strapping are left to the crew.

## How long it takes, and how much it loads

The planner stops as soon as everything is loaded. Otherwise it searches for about ten seconds, or for
about N seconds with `--effort N`, and prints the plan that loads the most volume. If that plan has
pieces to be lifted over other freight, it spends up to a quarter as long again on repacking without
lifts. So an overfull move usually takes 7 to 12 seconds by default, and at most about 15, which is one
and a half times the effort. It counts work and not time, so the same file and effort always give the
same plan, and a slower machine takes longer.

It doesn't try every arrangement, so a longer search may load more. Household loads usually fill 65
to 75% of the space, and some fill 80%. Wheel wells and a door frame cost about six points of that.
The most volume wins, whichever stops lose most. When space runs out, most of what's left behind is for
the first stops. When weight runs out, it's usually the goods that are heaviest for their size,
whichever stop they're for.

However low the effort, the truck is packed, each leftover item is tried so that its reason is true,
and the plan is checked. If the later stops' goods take the weight or the floor that much more could
have used, it's packed again with fewer of them. All that takes a moment for a household, but a few
seconds for 10,000 pieces, and a minute and a half for 60,000. With 10,000 leftover items that all
differ, it can take a minute.

## What's proved, and what's tested

A proof covers every file that the program accepts. A test only covers the jobs that it tries.

### Proved of every plan

These hold for the finished plan:

- Nothing for a later stop is above a piece, or level with it on its straight path to the door. The same
  goes for anything that's loaded before it. No two pieces overlap.
- A marked piece comes off before all of its stop's unmarked ones. None of those is above it, or
  blocks its way out.
- Every piece is in reach, by the rule above, while all the later stops' goods are aboard. A marked
  piece is in reach while its stop's other goods are too.
- A piece counts as a lift if it's carried back over a later stop's freight that's more than 50 cm
  beyond where it stood.
- No piece is inside a fixture. On its way out, a piece never runs into the truck, the door frame, a
  fixture or any freight that's still aboard.
- The load is within the weight limit, and each piece is inside the truck, at its own size and an
  allowed way up.
- Each piece is either loaded or listed as left out, and the plan counts as complete just when all
  are loaded.

These hold for the full truck, and after each piece is put in or taken out in the plan's order:

- Nothing floats: a piece is on the floor, or has pieces or fixtures under at least three quarters of
  its base.
- Nothing tips while the truck stands still. A piece that's off the floor is held up at the four
  corners of a rectangle. Its middle is inside that rectangle, and other pieces only press on it there.
- No piece or fixture bears more than its limit, with weight shared as above. All the weight aboard is
  passed down to the floor or a fixture.
- If a piece stands on a single board, wholly over one of the board's supports, that support can bear
  the piece's whole weight.

Every plan goes through a separate safety check before it's printed. It's also proved that **the check
never refuses the search's load**, for any file that's accepted.

### Where the proofs stop

- They start from the job as it was read, and end at the plan before it's printed.
- Reach is only proved by that rule, with the limits given above. Lifts over freight that ends within
  50 cm are only tested, and so is printing the "Lift out over" line.
- Pressure and balance are proved of pieces at rest, each taken as a box whose weight is centered.
  They don't cover driving, or sliding one piece across another. The plan may leave no room to lift a
  piece clear of a fragile top that it has to cross.
- Weight is taken to pass down by the rule above. So a heavy piece on two stacked boards, or over a
  gap, can really press harder on a support than its limit allows.
- They don't say that anything gets loaded, or that a reason for leaving a piece out is true.
- They don't say that the program finishes, or rule out every other error. A slip such as an overflow,
  or placing more pieces than an item has, is caught as it runs, and would stop it with no plan.

### Only tested

- **Reading the file, and the exit codes,** are tested with examples, damaged files and a full disk.
- **The printed plan** is audited for household moves and thousands of small, odd jobs, with and without
  fixtures, a door frame and marks. From the text alone, in exact numbers, the audit checks access, reach,
  the way out, pressure, balance, the totals and every line of the unloading order. The jobs are in
  test/moves.py, test/marks.py and test/reach.py.
- **The reasons** for leaving a piece out are checked against the finished load by the same audit, and by
  a model crew that carries out plans cell by cell. The limits of that are given below.
- **How much is loaded** is tested by test/fill.py, in a 6 m truck where weight is no object. Overfull
  moves each have to fill 70%, by default and with `--effort 1`. They have to average 65% with
  `--effort 0`, and 67% with an attic, wheel wells and a door frame. Smaller moves have to go in whole,
  and so does examples/house.json, with or without a marked rug.
- **An overweight job** has to load as much as the quickest plans do for smaller offers of the same goods,
  in test/weight.py.
- **Needless lifts** are looked for by test/lanes.py. Heavy moves in a roomy truck may have no lifts, and
  other moves may have none that the quickest plan for the same pieces avoids.
- **The time for an effort** is compared across very different jobs by test/effort.py, and none may take
  over twice as long as the median.
- **Very large jobs** of 10,000 pieces, and the largest numbers that a file may have, are planned by
  test/extremes.py. With `--effort 0`, 10,000 like cartons take about a second. test/large.py allows mixed
  cartons 12 times as long as that, and different parcels 60 times.

The search doesn't try every spot, so a reason that says "found" may have missed one. The audit only
rules out a missed spot on the floor or wholly on one top. It takes such a spot to be blocked only if:

- the truck or another stop's freight is in the way,
- a stop's unmarked freight is in the way of its marked freight,
- the piece would meet its own stop's freight off its straight path, and no order avoids that, or
- any piece would be out of reach.

Wider runs with `--effort 0` show a miss in 4 of 32,000 odd jobs, and in 10 of 400 moves with marked
bolts. In each, a piece was said to crush something, to be blocked or to be shut in at the spots that
were found, though another spot or order did better.

### Running the checks

To check it all, run `stet prove --thorough` and `stet test --thorough --scripts`.

Two more scripts go by the clock, and so depend on the machine. Run them by hand after `stet build`, with
`PROGRAM=tmp/main`. slow/seconds.py holds each job to one and a half times its effort, and
slow/parcels.py holds harder jobs of different parcels to a minute.
