# Notes

## Open questions
- **Does a lower item count as "between them and the door"?** Only if the item would hit it as it
  slides straight out at its own height. The planner keeps such lanes clear too if it finds a way to
  load the same pieces like that. Otherwise the plan names the pieces that have to be lifted out over
  lower freight. It doesn't minimize those, and some may be 3 m back. A piece that slides out under a
  later stop's overhang isn't named, since it needs no lifting.
- **Is the door smaller than the cargo space?** The spec gives it no size, so it's taken to be the
  whole rear face. For a narrower or lower door, give the door's width and height as the truck's.
- **What does "safely" cover, besides crushing and the weight limit?** It's taken to cover tipping
  while the truck stands still. Axle loads, braking and strapping are left to the crew.
- **Should an off-center weight press harder on the nearer support?** The spec leaves sharing to the
  builder, and it's by area alone. So a 120 kg safe may go on one end of a plank across two cartons
  that each bear 65 kg, though the nearer would really take most of it.
- **Whose freight should stay behind when the truck is full?** Only volume is scored, but the last
  stop is packed first, so the first deliveries lose the most. One overfull move loads 2 of the first
  stop's 85 pieces, and all 63 of the last's.
- **Is it worth a slower search to try every spot for what's left?** A piece is tried in the corners
  of each top and each free stretch of floor, so a spot that bridges or overhangs tops can be missed.
  Nor is it slid under an overhang that it would touch. A few household moves in a hundred leave out
  a piece that had a safe spot.

## Rules that must always hold
1. At every stop, that stop's items come out without shifting anything bound for a later one.
2. Nothing ever bears more pressure than its limit, counting the whole stack above it.
3. The truck is never over its weight limit.
4. The plan can be carried out in the order given: each item fits where it's put, a way up that's
   allowed, and nothing already loaded is in its way.
5. Nothing floats or tips.
6. Nothing goes missing: each item is loaded, or is named with a reason, and a plan that leaves
   anything out says so.
7. A file that's accepted gets a plan, and a reason that it prints is true of the finished load.

## Other rules
- The same file and effort always give the same plan.
- Of two partial plans that load the same volume, the one with more pieces wins.
- A stop's pieces are loaded from the cab to the door and from the floor up, except that a piece
  waits for any that it would cover or shut in, and goes before any that would cover it or shut it in.
- A pressure limit applies to whichever face is up.
- A limit may be reached exactly. A support's share of a weight is rounded up to a whole gram.
- Pieces are set square to the walls, with no clearance added, and never at an angle.
- Two tops only share a piece if they're at exactly the same height.
- Names are compared without regard to case or outer spaces. A stop can't be listed twice, and nor can
  an item's name for one stop.
- A number with too many decimal places is refused, and never rounded.
- A stop may have no items, and a file with no items has a complete, empty plan.
