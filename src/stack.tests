import ./helpers { item, job_of, marked, put, with_door }

const roomy = job_of((400, 400, 400), []).truck

// Adds the pieces in the order given, and returns their names in loading order.
fn loading_order(pieces: [Placement], lifts: Lifts = :allowed, truck: Truck = roomy) -> List<Text> {
  items = pieces.map(piece => piece.item)
  var stack = Stack.new(truck, lifts), work = 0
  for at, piece in pieces {
    stack.add(stack.fit(items, at, :upright, piece.block, edit work))
  }

  stack.in_loading_order(items).map(piece => piece.item.name)
}

test "a piece that's added late can be loaded early" {
  expect loading_order([
    put(item("tall", (100, 100, 200)), 100, 0, 0),
    put(item("deep"), 0, 0, 0),
    put(item("on deep"), 0, 0, 100),
    put(item("last stop", stop: 1), 100, 100, 0),
  ]) == ["last stop", "deep", "on deep", "tall"]
}

test "a piece that overhangs toward the cab is loaded after its support" {
  expect loading_order([put(item("base"), 20, 0, 0), put(item("top"), 0, 0, 100)])
    == ["base", "top"]
}

test "of two pieces that wait for the same support, the deeper is loaded first" {
  expect loading_order([
    put(item("near leg", (50, 100, 100)), 0, 0, 0),
    put(item("far leg", (50, 100, 100)), 50, 0, 0),
    put(item("board"), 0, 0, 100),
    put(item("outer", (50, 100, 100)), 50, 0, 200),
    put(item("inner", (50, 100, 100)), 0, 0, 200),
  ]) == ["near leg", "far leg", "board", "inner", "outer"]
}

test "a piece that overhangs another for its own stop is loaded after it" {
  base = put(item("base"), 0, 0, 0)
  low = put(item("low", (100, 100, 50)), 100, 0, 0)
  top = put(item("top", (120, 100, 50)), 0, 0, 100)
  expect loading_order([base, low, top]) == ["base", "low", "top"]

  // It waits no longer than it has to, so it still goes in before the wall that would shut it out.
  walled = [
    put(item("base", (80, 100, 100)), 0, 0, 0),
    put(item("low", (100, 50, 50)), 90, 0, 0),
    put(item("wall", (10, 50, 200)), 100, 50, 0),
  ]
  expect loading_order(walled + [put(item("top", (100, 100, 50)), 0, 0, 100)])
    == ["base", "low", "top", "wall"]
}

test "a piece can't block an earlier stop, or be blocked by a later one" {
  first = put(item("first"), 0, 0, 0)
  last = put(item("last", stop: 1), 100, 0, 0)
  expect loading_order([first, last]) fails :blocked
  expect loading_order([last, first]) fails :blocked
  expect loading_order([first, put(last.item, 0, 0, 100)]) fails :blocked
}

test "a piece isn't slid under an overhang that it would touch" {
  overhang = [put(item("base"), 20, 0, 0), put(item("top"), 0, 0, 100)]
  expect loading_order(overhang + [put(item("level", (20, 100, 100)), 0, 0, 0)]) fails :shut_in
  expect loading_order(overhang + [put(item("low", (20, 100, 99)), 0, 0, 0)]).size == 3
}

test "a clear lane has no later stop's freight in it, however low" {
  base = put(item("base", stop: 1), 0, 0, 0)
  pieces = [base, put(item("first"), 0, 0, 100), put(base.item, 100, 0, 0)]
  expect loading_order(pieces, Lifts.allowed).size == 3
  expect loading_order(pieces, Lifts.avoided) fails :blocked
}

test "a clear lane has no later stop's freight sticking out from under a piece by over 50 cm" {
  crate = put(item("crate", (200, 100, 100), stop: 1), 0, 0, 0)
  expect loading_order([crate, put(item("first"), 50, 0, 100)], Lifts.avoided).size == 2
  expect loading_order([crate, put(item("first"), 49, 0, 100)], Lifts.avoided) fails :blocked
}

// Its door leaves 10 cm of frame on each side, and 50 cm above.
const framed = with_door(job_of((100, 300, 200), []), 280, 150).truck

test "a piece by the frame is loaded before the one that it would move sideways into" {
  expect loading_order(
    [put(item("left"), 0, 0, 0), put(item("middle"), 0, 100, 0), put(item("right"), 0, 200, 0)],
    truck: framed,
  ) == ["right", "left", "middle"]
}

// The low base slides out under the shelf, but the box on it would move sideways into that.
test "pieces wait for a new one that would meet them at the door" {
  truck = with_door(job_of((200, 300, 200), []), 280, 200).truck
  pieces = [
    put(item("pillar", (200, 90, 50)), 0, 110, 0),
    put(item("shelf", (200, 100, 50)), 0, 100, 50),
    put(item("on shelf", (50, 50, 50)), 0, 120, 100),
    put(item("base", (100, 100, 50)), 100, 0, 0),
  ]

  expect loading_order(pieces, truck: truck) == ["pillar", "shelf", "on shelf", "base"]
  expect loading_order(pieces + [put(item("box", (100, 100, 50)), 100, 0, 50)], truck: truck)
    == ["pillar", "base", "box", "shelf", "on shelf"]
}

test "two pieces for one stop can't each be in the other's way" {
  wide = item("wide", (100, 150, 100))
  expect loading_order([put(wide, 0, 0, 0), put(wide, 0, 150, 0)], truck: framed) fails :blocked
  expect loading_order([put(wide, 0, 0, 0), put(wide, 0, 0, 100)], truck: framed) fails :blocked
}

test "a stop's marked pieces are loaded after its others, from the cab to the door" {
  expect loading_order([
    put(marked(item("outer")), 100, 0, 0),
    put(item("first stop"), 0, 300, 0),
    put(marked(item("inner")), 0, 0, 0),
    put(marked(item("last stop's marked", stop: 1)), 0, 200, 0),
    put(item("last stop", stop: 1), 300, 100, 0),
  ]) == ["last stop", "last stop's marked", "first stop", "inner", "outer"]
}

test "an unmarked piece can't be in front of its stop's marked one, or above it" {
  rug = put(marked(item("rug")), 0, 0, 0)
  desk = put(item("desk"), 100, 0, 0)
  expect loading_order([rug, desk]) fails :blocked
  expect loading_order([desk, rug]) fails :blocked
  expect loading_order([rug, put(desk.item, 0, 0, 100)]) fails :blocked

  // Without the mark, this one would only be shut in.
  overhang = [put(item("base"), 20, 0, 0), put(item("top"), 0, 0, 100)]
  expect loading_order(
    overhang + [put(marked(item("level", (20, 100, 100))), 0, 0, 0)]
  ) fails :blocked
}

test "an unmarked piece can't be where its stop's marked one moves sideways at the door" {
  (left, middle) = (put(item("left"), 0, 0, 0), put(item("middle"), 0, 100, 0))
  marked_left = put(marked(left.item), 0, 0, 0)
  expect loading_order([marked_left, middle], truck: framed) fails :blocked
  expect loading_order([middle, marked_left], truck: framed) fails :blocked
  expect loading_order([put(marked(middle.item), 0, 100, 0), left], truck: framed)
    == ["left", "middle"]
}

test "a marked piece's lane is clear if it only has its own stop's lower freight in it" {
  pieces = [
    put(item("base"), 0, 0, 0),
    put(marked(item("rug")), 0, 0, 100),
    put(item("low"), 100, 0, 0),
  ]
  expect loading_order(pieces, Lifts.avoided) == ["base", "low", "rug"]
}

// A later stop's rail, which starts this far from the left wall.
fn rail(left: Int) -> Placement {
  put(item("rail at {left}", (151, 1, 1), stop: 1), 0, left, 0)
}

test "a piece needs a strip in or beside its lane, whichever is added last" {
  thin = put(item("thin", (50, 40, 50)), 0, 150, 0)
  (open, closed) = each(
    ([rail(139), rail(190)], [rail(140), rail(190)]),
    ([rail(149), rail(200)], [rail(149), rail(199)]),
  )
  at = each(0..3)
  expect loading_order(open[..at] + [thin] + open[at..]).size == 3
  expect loading_order(closed[..at] + [thin] + closed[at..]) fails :blocked
}

// The board's weight parts between two pillars, and meets again in the slab.
fn diamond(base_limit: Int) -> List<Placement> {
  [
    put(item("base", bears: base_limit), 0, 0, 0),
    put(item("slab"), 0, 0, 100),
    put(item("left", (100, 50, 100)), 0, 0, 200),
    put(item("right", (100, 50, 100)), 0, 50, 200),
    put(item("board", weight: 30), 0, 0, 300),
  ]
}

expect loading_order(diamond(60)).size == 5
expect loading_order(diamond(59)) fails :would_crush
expect loading_order([put(item("floating"), 0, 0, 1)]) fails :unsteady
