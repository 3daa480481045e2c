# Reviews

Bugs 1 to 4 and cases 5, 6 and 11 have since been fixed. The owner has left the other cases as they are.

## 2027-01-07, at 09944fc

Two bugs were found. No plan broke the written rules for order, marks, pressure or balance, and
nothing panicked.

What was tried:
- About 40 odd or damaged files and options: exponents, repeated fields, a BOM, UTF-16, a file cut
  short or doubled, control characters and look-alike names.
- 400 household moves with marks, a door frame and mostly wheel wells, through test/audit.py.
- 4,000 vans with one or two large pieces, against a search of the floor on a grid, where that was
  small enough. It found no load that the planner had missed.
- Small jobs at effort 0 and by default, pallets, and house.json with other items marked.
- About 110 jobs of 2,000 to 10,000 pieces, with up to 10,000 stops, for time.

### Bug 1: a piece has to pass over a later stop's freight, and the plan doesn't say so

```json
{"truck": {"length_cm": 600, "width_cm": 200, "height_cm": 220, "max_load_kg": 5000},
 "stops": ["A", "B"], "items": [
  {"name": "crate", "stop": "B", "length_cm": 400, "width_cm": 200, "height_cm": 150,
   "weight_kg": 300, "max_pressure_kg_m2": 1000},
  {"name": "carton", "stop": "A", "length_cm": 46, "width_cm": 46, "height_cm": 41,
   "weight_kg": 14, "max_pressure_kg_m2": 350}]}
```

**Right:** the carton goes where its lane is clear, as on the 2 m of empty floor by the door, or else
it's named under "Lift out over". README.md says "If it has to pass over lower freight for a later stop
on its way to the rear face, the plan says so", and NOTES.md that lanes are kept clear or the lifts
are named.

**Got:** the carton is at Cab 0, Left 0, Floor 150, and the unloading order is just `1. A: #2` and
`2. B: #1`. So the crew has to crawl 354 cm over B's crate, which is as wide as the truck, with no
warning. It's the same if the carton is marked `last_on`.

It also happens with freight that the piece doesn't rest on. Take `make_job(random.Random(11))` from
test/audit.py, with `--effort 1`. #45, books for Stop 1, passes over 207 cm of #42, a sofa for Stop 2,
but only #44 is named. Of seeds 0 to 39, 3, 11 and 33 each have a piece that passes over a meter or
more of such freight unnamed. The audit accepts this.

### Bug 2: 10,000 cartons of five kinds take two to three minutes, whatever the effort

The truck is 1600 x 250 x 270 cm and takes 24,000 kg, with no door or fixtures. The stops are A and
then B. Each of these items has a `count` of 2,000:

| Name | Stop | Length x width x height, cm | kg | Limit | Orientations |
|-|-|-|-|-|-|
| c0 | A | 31 x 10 x 15 | 1 | 600 | all three |
| c1 | A | 27 x 11 x 15 | 2 | 600 | upright |
| c2 | A | 24 x 23 x 15 | 0.5 | 200 | all three |
| c3 | B | 13 x 14 x 15 | 2 | 100 | upright |
| c4 | B | 13 x 19 x 15 | 0.5 | 200 | all three |

**Right:** a plan in seconds. README.md says that the least work takes "a few seconds for 10,000
pieces", and only allows a minute for 10,000 leftover items that all differ. Here three items have
leftovers.

**Got:** 7,123 pieces loaded, after 118 s with `--effort 0` on an idle machine. Beside other runs it
took 173 s, and 169 s by default. Of 90 random jobs of 10,000 cartons of two to five kinds, run four at
a time with `--effort 0`, 12 took over 30 s, and four over a minute. On the same machine, 10,000
cartons of one kind take 1 to 2 s.

### For the owner to decide

The written rules allow each of these, but each could hurt a user. All were seen, at the default
effort unless one is given. Sizes are in cm, and limits in kg per square meter.

1. **A second board hides a crushing weight.** In a 50 x 150 x 100 truck, three cartons (50 x 50 x 40,
   limit 250) for the last stop bear 62.5 kg each. Two 50 x 150 x 2 boards for the middle stop go across
   them, and the first stop's 120 kg safe (50 x 50 x 40) goes wholly over one carton. The plan is
   COMPLETE. With one board, that stack is refused.
2. **Leverage is ignored.** A 50 x 400 board lies on a fixture 10 wide that bears 35 kg and, past a gap
   of 100, on one 290 wide. A 120 kg safe (50 x 50) is put on the narrow end. It counts as 27 kg on
   that fixture, where a lever would put nearly 100 kg.
3. **Pressure isn't checked while a piece moves.** A 200 x 100 x 200 truck has a 100 cm cube of an attic
   (limit 150), and two cubes of that size: glass (160 kg, limit 0) for B, and a 90 kg chest for A.
   The chest goes on the attic, and is to be lifted out over the glass. But it touches the roof, so it
   can only be dragged across.
4. **Nothing limits how high a heavy piece goes, or what stands on edge.** In a nearly empty
   685 x 100 x 218 truck, a 400 kg safe for the first stop goes 150 up, on the second stop's crate. In
   a 600 x 120 x 220 one, a mirror 3 thick and 75 high stands on the top edge of a TV 10 thick.
5. **A marked piece can be far out of reach.** The house's rug is 159 up and nearly 4 m in, over its own
   stop's goods, with no warning. NOTES.md already asks about this.
6. **The search can leave a lot behind with room to spare.** A 1600 x 250 x 270 trailer takes 15,000 kg.
   A has 800 cartons (46 x 46 x 41, 5 kg, limit 350), and B has 2,000 packs of tiles (30 x 30 x 15,
   25 kg, limit 5,000). Only 36 packs go in, with 10 tonnes to spare and the last 3.5 m empty. Ask for
   440, and all go in at once.
7. **More effort can load less.** It did in 11 of the 400 moves, by up to 2.4 points of fill. One was
   COMPLETE at effort 1 and PARTIAL at 2 and 3.

## 2027-01-07, second review, at d19e82a

Two more bugs were found, numbered on from those above, which are still open. No plan broke the written
rules for order, marks, pressure or balance, no audited reason was false, and nothing panicked.

What was tried:
- Whether a person could get to a marked piece, in house.json and 100 household moves, with the
  ticket's bed bolts marked. The ticket's first-night carton was tried in the house too.
- 400 unmarked jobs, which got the same plans as from the program before `last_on` (708a255). Marking
  every item only added the "First off" lines.
- Jobs built from a known answer. All of 1,000 that fit in one row went in whole, with no lifts, and so
  did 159 of 160 full grids of one carton.
- 400 jobs of a few repeated sizes, with shelves, a raised deck, a narrow door, marks and up to 30
  stops, through test/audit.py.
- About 210 jobs of 300 to 10,000 parcels, many with every parcel different, for time.
- About 50 odd values and files, names that look like the plan's own words, a link, a folder, closed
  input and output, and a plan piped back in.

### Bug 3: a small piece is put down a slot that nobody can enter, so other goods have to come out first

```json
{"truck": {"length_cm": 600, "width_cm": 234, "height_cm": 218, "max_load_kg": 5000},
 "stops": ["A", "B"], "items": [
  {"name": "crate", "stop": "B", "count": 2, "length_cm": 240, "width_cm": 220, "height_cm": 210,
   "weight_kg": 300, "max_pressure_kg_m2": 0},
  {"name": "bed bolts", "stop": "A", "length_cm": 15, "width_cm": 10, "height_cm": 5,
   "weight_kg": 1, "max_pressure_kg_m2": 500}]}
```

**Right:** the bolts go where the crew can pick them up, as on the 120 cm of empty floor by the door.
SPEC.md says that a stop's items "must come out without shifting anything bound for a later one".

**Got:** a COMPLETE plan with no warning, at any effort tried. The bolts are at Cab 0, Left 220, Floor 0,
which is 465 cm down a slot 14 cm wide, between the wall and B's crates. There's 8 cm above the crates.
They're to be put there after both crates, and taken out before either.

It's the same if the crates are for A and the bolts are marked `last_on`. The plan says `First off: #3`,
but the crew has to unload that customer's crates to get at them, against the ticket's one "Must hold"
(rule 10 in NOTES.md).

This meets README.md's rule for access, which only asks for a path as large as the piece. But it goes
beyond the warning there, and case 5 above, of a piece that's high up behind *lower* freight. Here
there's nothing to climb over, and no way in.

It's common. Take `make_job(random.Random(n))` from test/audit.py for n from 0 to 99, with `fit_out`
for odd n, and give each stop those bolts, marked. By default, in 11 moves some bolts are over 2 m from
anywhere that even a 30 cm cube could get to from the door, with their stop's other goods aboard. With
n = 10, #179 is over 6 m away, and with n = 81, #172 is over 5 m.

### Bug 4: 10,000 different parcels take three and a half minutes, where README.md allows one

The truck is 1360 x 245 x 270 cm and takes 24,000 kg, with no door or fixtures. The stops are A, B and C.
For k from 0 to 9,999, there's one piece of this item:

```python
{"name": f"p{k}", "stop": "ABC"[k % 3], "weight_kg": 2,
 "length_cm": 5 + k % 23, "width_cm": 5 + k % 29, "height_cm": 5 + k % 17,
 "max_pressure_kg_m2": (0, 100, 350, 1000, 3000)[k % 5],
 "orientations": ["upright", "on_side", "on_end"]}
```

**Right:** a plan within about a minute. README.md says "With 10,000 leftover items that all differ, it
can take a minute", and here only 5,484 are left over.

**Got:** a plan after 213 s with `--effort 0` on an idle machine, where 10,000 cartons of one kind take
1.5 s. Seven variations in the truck, stops and marks, run four at a time, took 80 to 240 s. Bug 2 has
just five items, so try a fix for it on this job too.

### For the owner to decide

8. **All the weight can go at one end.** README.md leaves axle loads to the crew, but they can't move a
   piece without losing the plan's guarantees. Twenty pallets (120 x 80 x 60, 1,000 kg, limit 5,000) in a
   1360 x 245 x 270 trailer go four high, with all 20 tonnes in the first 240 cm. The other 11 m are
   empty, and there's no warning.
9. **A load can be left mostly behind in a truck that's mostly empty,** as in case 6, but with parcels.
   Bug 4's plan fills 20% of the space, uses 9 of the 24 tonnes, and leaves out over half of the pieces.
10. **Even a tiny job may not get the best plan.** Of 300 jobs of two to six items, each as wide and tall
    as the truck, two loaded less than the most volume, by up to 3%. Seven loaded the most volume in
    fewer pieces than they could have, though NOTES.md prefers more.
11. **A fixture may be named `floor` or `#1`.** "Rests on" then can't be told from the real floor, or
    from piece 1.
