# Notes

## Rules that must always hold
1. The plan can be carried out in the order given. Each piece fits where it's put, a way up that's
   allowed and clear of the fixtures. It goes in and comes out without running into the truck or any
   freight that's aboard, so a stop's items come out without shifting anything bound for a later one.
2. The crew can reach every piece, by README.md's rule for reach, without shifting a later stop's goods.
   They never have to shift or unload a customer's other goods to get at that customer's marked ones.
3. No piece or fixture ever bears more pressure than its limit, with weight passed down as README.md
   says, at any point of loading or unloading. All the weight that's aboard reaches the floor.
4. Nothing floats or tips.
5. The truck is never over its weight limit.
6. A file that's accepted gets a plan, and nothing goes missing from it. Each piece is loaded, or is
   named with a reason that's true of the finished load, and a plan that leaves anything out says so.
7. Every lift over a later stop's freight, as README.md defines it, is named.

## Other rules
- Of two partial plans that load the same volume, the one with more pieces wins. A mark is never
  dropped to get a piece aboard.
- An effort of 0 still allows up to half a second for repacking. However low the effort, a packing with
  fewer of the heavy or sprawling goods is tried if it promises a quarter more volume.
- A stop's unmarked pieces, and then its marked ones, are loaded from the cab to the door and from the
  floor up. But a piece waits for any that it would cover or shut in, and goes before any that would
  cover it or shut it in. It also goes before any that it would meet on its way out, which may have to
  wait for it.
- Lifts are avoided if the search finds a way, within its effort, to load the same pieces without any.
  Otherwise they needn't be the fewest possible.
- Sliding out under a later stop's overhang isn't a lift, and nor is passing over such freight while
  moving sideways at the door. Being raised over a fixture is only a lift if it takes the piece over
  such freight.
- A spot that could bear a piece, but has no way out, counts as one where it would be blocked. An item
  that fits the truck but never the door has a reason of its own. One that only has room in a way
  that won't go through the door is blocked, and isn't said to have no space.
- A pressure limit applies to whichever face is up.
- A limit may be reached exactly. Each share of a weight is rounded up to a 630,000th of a gram.
- Pieces are set square to the walls, with no clearance added, and never at an angle.
- Two tops only share a piece if they're at exactly the same height.
- Names are compared without regard to case or outer spaces. A stop can't be listed twice, and nor can
  an item's name for one stop.
- A number with too many decimal places is refused, and never rounded.
- A stop may have no items, and a file with no items has a complete, empty plan.
