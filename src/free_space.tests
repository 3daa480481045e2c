const side = 4
const speck = Dimensions { length: 1, width: 1, height: 1 }
const cube = Dimensions { length: side, width: side, height: side }

type Cell = Int where 0 <= it < side
data Corners { x: (Cell, Cell), y: (Cell, Cell), z: (Cell, Cell) }

fn span(cells: (Cell, Cell)) -> Span {
  Span { start: min(cells.0, cells.1), end: max(cells.0, cells.1) + 1 }
}

fn Corners.block(self) -> Block { Block { x: span(@x), y: span(@y), z: span(@z) } }

test "a block is inside a gap just when it's empty" (filled: List<Corners>, probe: Corners) {
  var free = FreeSpace.new(cube, speck), work = 0
  for corners in filled { free.fill(corners.block(), edit work) }

  is_empty = not filled.any(corners => corners.block().overlaps(probe.block()))
  gaps = free.gaps.map(gap => gap.block)
  expect gaps.any(gap => gap.contains(probe.block())) == is_empty
  expect gaps.map(gap => gap.x.start).is_sorted()
  expect gaps.all(gap => gaps.count(other => other.contains(gap)) == 1)
}

test "a gap that's too small for anything is forgotten" {
  var free = FreeSpace.new(cube, Dimensions { ..speck, height: 2 }), work = 0
  free.fill(Block.at(0, 0, 0, Dimensions { ..cube, height: 3 }), edit work)
  expect free.gaps.is_empty()
}
