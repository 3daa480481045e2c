# Notes

## Open questions
- Should a fixture's name be refused if it only contains something like the plan's own words? "Rests
  on" puts commas between supports, so "shelf, #1" reads as two. Today it's accepted, since only "floor"
  and a leading "#" were ruled out.

## Rules that must always hold
1. At every stop, that stop's items come out without shifting anything bound for a later one.
2. Nothing ever bears more pressure than its limit, with weight passed down as README.md says, at any
   point of loading or unloading. All the weight that's aboard reaches the floor.
3. The truck is never over its weight limit.
4. The plan can be carried out in the order given: each item fits where it's put, a way up that's
   allowed, and nothing already loaded is in its way.
5. Nothing floats or tips.
6. Nothing goes missing: each item is loaded, or is named with a reason, and a plan that leaves
   anything out says so.
7. A file that's accepted gets a plan, and a reason that it prints is true of the finished load.
8. Every piece goes in and comes out without running into the truck or other freight.
9. No piece is inside a fixture, and no fixture ever bears more than its limit.
10. The crew never has to unload a customer's other goods to get at that customer's marked ones.
11. The crew can reach every piece without shifting a later stop's goods, and every marked piece without
    shifting its owner's other goods, by README.md's rule for reach.
12. Every lift over a later stop's freight, as README.md defines it, is named.

## Other rules
- The same file and effort always give the same plan.
- All the searching for a job, repacking included, takes at most about one and a half times the
  effort. Rule 7 comes first, so one packing, its top-up and its check always run to their end. So
  does a packing with fewer of the heavy or sprawling goods, if that promises a quarter more volume. An
  effort of 0 still allows up to half a second for repacking.
- A full truck takes the most volume, whichever stops lose most. A mark gives a piece no better
  claim to a place, and is never dropped to get a piece aboard.
- Of two partial plans that load the same volume, the one with more pieces wins.
- A stop's unmarked pieces are loaded first, and then its marked ones. Each batch goes from the cab to
  the door and from the floor up, except that a piece waits for any that it would cover or shut in,
  and goes before any that would cover it or shut it in. It also goes before any that it would meet on
  its way out, which may have to wait for it.
- The search needn't try every spot, so long as each reason is true.
- Lower freight in a piece's lane doesn't block it, so long as the piece is in reach. Lifts are avoided
  if the search finds a way, within its effort, to load the same pieces without any. Otherwise the
  lifts are named, and needn't be the fewest possible. A piece that slides out under a later stop's
  overhang isn't named, since it needs no lifting. Being raised over a fixture isn't named, unless that
  takes it over such freight. Nor is passing over such freight while moving sideways at the door.
- The door starts at the floor and is centered, with any odd millimeter of frame on the right. It's
  the whole rear face unless the file says otherwise.
- Fixtures stand on the floor, weigh nothing and hold pieces up as other pieces do. Weight that
  reaches one has reached the floor. The percentage filled is of the space that they leave.
- A piece is never turned inside the truck. It's raised just enough to clear the fixtures in its
  straight path, carried to the rear face, and moved sideways and then down, just enough to line up
  with the door. Whatever it would run into blocks it, as does freight above it or in its straight
  path. That holds within a stop too.
- A spot that could bear a piece, but has no way out, counts as one where it would be blocked. An item
  that fits the truck but never the door has a reason of its own. One that only has room in a way
  that won't go through the door is blocked, and isn't said to have no space.
- A spot where an unmarked piece would block a marked one for the same stop counts as blocked too,
  whichever of the two is left out.
- A file is refused if its door is larger than the rear face, or if its fixtures stick out of the
  truck, overlap, share a name or leave no space.
- Axle loads, braking and strapping are left to the crew.
- A pressure limit applies to whichever face is up.
- A limit may be reached exactly. Each share of a weight is rounded up to a 630,000th of a gram.
- Pieces are set square to the walls, with no clearance added, and never at an angle.
- Two tops only share a piece if they're at exactly the same height.
- Names are compared without regard to case or outer spaces. A stop can't be listed twice, and nor can
  a fixture, or an item's name for one stop.
- A number with too many decimal places is refused, and never rounded.
- A stop may have no items, and a file with no items has a complete, empty plan.
