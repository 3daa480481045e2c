# Reviews

## 2027-01-07, at 09944fc

Two bugs were found. No plan broke the written rules for order, marks, pressure or balance, and
nothing panicked.

What was tried:
- About 40 odd or damaged files and options: exponents, repeated fields, a BOM, UTF-16, a file cut
  short or doubled, control characters and look-alike names.
- 400 household moves with marks, a door frame and mostly wheel wells, through test/audit.py.
- 4,000 vans with one or two large pieces, against a search of the floor on a grid, where that was
  small enough. It found no load that the planner had missed.
- Small jobs at effort 0 and by default, pallets, and house.json with other items marked.
- About 110 jobs of 2,000 to 10,000 pieces, with up to 10,000 stops, for time.

### Bug 1: a piece has to pass over a later stop's freight, and the plan doesn't say so

```json
{"truck": {"length_cm": 600, "width_cm": 200, "height_cm": 220, "max_load_kg": 5000},
 "stops": ["A", "B"], "items": [
  {"name": "crate", "stop": "B", "length_cm": 400, "width_cm": 200, "height_cm": 150,
   "weight_kg": 300, "max_pressure_kg_m2": 1000},
  {"name": "carton", "stop": "A", "length_cm": 46, "width_cm": 46, "height_cm": 41,
   "weight_kg": 14, "max_pressure_kg_m2": 350}]}
```

**Right:** the carton goes where its lane is clear, as on the 2 m of empty floor by the door, or else
it's named under "Lift out over". README.md says "If it has to pass over lower freight for a later stop
on its way to the rear face, the plan says so", and NOTES.md that lanes are kept clear or the lifts
are named.

**Got:** the carton is at Cab 0, Left 0, Floor 150, and the unloading order is just `1. A: #2` and
`2. B: #1`. So the crew has to crawl 354 cm over B's crate, which is as wide as the truck, with no
warning. It's the same if the carton is marked `last_on`.

It also happens with freight that the piece doesn't rest on. Take `make_job(random.Random(11))` from
test/audit.py, with `--effort 1`. #45, books for Stop 1, passes over 207 cm of #42, a sofa for Stop 2,
but only #44 is named. Of seeds 0 to 39, 3, 11 and 33 each have a piece that passes over a meter or
more of such freight unnamed. The audit accepts this.

### Bug 2: 10,000 cartons of five kinds take two to three minutes, whatever the effort

The truck is 1600 x 250 x 270 cm and takes 24,000 kg, with no door or fixtures. The stops are A and
then B. Each of these items has a `count` of 2,000:

| Name | Stop | Length x width x height, cm | kg | Limit | Orientations |
|-|-|-|-|-|-|
| c0 | A | 31 x 10 x 15 | 1 | 600 | all three |
| c1 | A | 27 x 11 x 15 | 2 | 600 | upright |
| c2 | A | 24 x 23 x 15 | 0.5 | 200 | all three |
| c3 | B | 13 x 14 x 15 | 2 | 100 | upright |
| c4 | B | 13 x 19 x 15 | 0.5 | 200 | all three |

**Right:** a plan in seconds. README.md says that the least work takes "a few seconds for 10,000
pieces", and only allows a minute for 10,000 leftover items that all differ. Here three items have
leftovers.

**Got:** 7,123 pieces loaded, after 118 s with `--effort 0` on an idle machine. Beside other runs it
took 173 s, and 169 s by default. Of 90 random jobs of 10,000 cartons of two to five kinds, run four at
a time with `--effort 0`, 12 took over 30 s, and four over a minute. On the same machine, 10,000
cartons of one kind take 1 to 2 s.

### For the owner to decide

The written rules allow each of these, but each could hurt a user. All were seen, at the default
effort unless one is given. Sizes are in cm, and limits in kg per square meter.

1. **A second board hides a crushing weight.** In a 50 x 150 x 100 truck, three cartons (50 x 50 x 40,
   limit 250) for the last stop bear 62.5 kg each. Two 50 x 150 x 2 boards for the middle stop go across
   them, and the first stop's 120 kg safe (50 x 50 x 40) goes wholly over one carton. The plan is
   COMPLETE. With one board, that stack is refused.
2. **Leverage is ignored.** A 50 x 400 board lies on a fixture 10 wide that bears 35 kg and, past a gap
   of 100, on one 290 wide. A 120 kg safe (50 x 50) is put on the narrow end. It counts as 27 kg on
   that fixture, where a lever would put nearly 100 kg.
3. **Pressure isn't checked while a piece moves.** A 200 x 100 x 200 truck has a 100 cm cube of an attic
   (limit 150), and two cubes of that size: glass (160 kg, limit 0) for B, and a 90 kg chest for A.
   The chest goes on the attic, and is to be lifted out over the glass. But it touches the roof, so it
   can only be dragged across.
4. **Nothing limits how high a heavy piece goes, or what stands on edge.** In a nearly empty
   685 x 100 x 218 truck, a 400 kg safe for the first stop goes 150 up, on the second stop's crate. In
   a 600 x 120 x 220 one, a mirror 3 thick and 75 high stands on the top edge of a TV 10 thick.
5. **A marked piece can be far out of reach.** The house's rug is 159 up and nearly 4 m in, over its own
   stop's goods, with no warning. NOTES.md already asks about this.
6. **The search can leave a lot behind with room to spare.** A 1600 x 250 x 270 trailer takes 15,000 kg.
   A has 800 cartons (46 x 46 x 41, 5 kg, limit 350), and B has 2,000 packs of tiles (30 x 30 x 15,
   25 kg, limit 5,000). Only 36 packs go in, with 10 tonnes to spare and the last 3.5 m empty. Ask for
   440, and all go in at once.
7. **More effort can load less.** It did in 11 of the 400 moves, by up to 2.4 points of fill. One was
   COMPLETE at effort 1 and PARTIAL at 2 and 3.
