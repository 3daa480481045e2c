// A slow model of the spec: a crew that carries out a plan in a truck made of 10 cm cells. It
// shares no geometry with the planner.
import ./geometry { Block }
import ./plan { Plan }

pub const cell = 100

type Cell = (Int, Int, Int)

// Which piece of the load fills each cell. The fixtures are numbered after the pieces.
type Hold { plan: read Plan, cells: Map<Cell, Size> }

fn Hold.new(plan: Plan) -> Hold {
  var cells = Map<Cell, Size>()
  for at, fixture in plan.job.truck.fixtures {
    for filled in cells_in(fixture.block) { cells[filled] = plan.load.size + at }
  }

  Hold { plan, cells }
}

// Loads the truck and drives the route, and checks the spec's rules after every move.
pub fn carry_out(plan: Plan) {
  var hold = Hold.new(plan)
  for number in 0..plan.load.size {
    hold.expect_clear_path(number)
    for filled in hold.cells_of(number) { hold.cells[filled] = number }
    hold.expect_nothing_crushed()
  }

  for stop in 0..plan.job.stops.size {
    for number, piece in reverse plan.load {
      if piece.item.stop != stop { continue }

      // None of a customer's other goods come off while a marked piece of theirs is still aboard.
      expect piece.item.is_last_on
        or not plan.load[..number].any(other => other.item.stop == stop and other.item.is_last_on)
      hold.cells.retain((_, filler) => filler != number)
      hold.expect_clear_path(number)
      hold.expect_in_reach(number)
      hold.expect_nothing_crushed()
    }
  }

  expect hold.cells == Hold.new(plan).cells
}

// Whether a box of this many cells would fit anywhere in the loaded truck, even in midair.
pub fn has_room_for(plan: Plan, length: Int, width: Int, height: Int) -> Bool {
  var hold = Hold.new(plan)
  for number in 0..plan.load.size {
    for filled in hold.cells_of(number) { hold.cells[filled] = number }
  }

  space = plan.job.truck.space
  last = (space.length / cell - length, space.width / cell - width, space.height / cell - height)
  cells_between((0, 0, 0), (last.0 + 1, last.1 + 1, last.2 + 1)).any(
    ((x, y, z)) => cells_between((x, y, z), (x + length, y + width, z + height))
      .all(at => not hold.cells.has(at))
  )
}

fn cells_between(low: Cell, high: Cell) -> List<Cell> {
  var cells = List<Cell>()
  for x in low.0..high.0 {
    for y in low.1..high.1 {
      for z in low.2..high.2 { cells.push((x, y, z)) }
    }
  }

  cells
}

fn Hold.cells_of(self, number: Size) -> List<Cell> { cells_in(@plan.load[number].block) }

fn Hold.has_fixture(self, at: Cell) -> Bool {
  @cells.get(at) is some(number) and number >= @plan.load.size
}

fn cells_in(block: Block) -> List<Cell> {
  cells_between(
    (block.x.start / cell, block.y.start / cell, block.z.start / cell),
    (block.x.end / cell, block.y.end / cell, block.z.end / cell),
  )
}

// The piece itself isn't in `cells` at the time.
fn Hold.expect_clear_path(self, number: Size) {
  space = @plan.job.truck.space
  var piece = @cells_of(number)
  for (x, y, z) in piece {
    expect x * cell < space.length and y * cell < space.width and z * cell < space.height
    for doorward in x..space.length / cell {
      expect not @cells.has((doorward, y, z)) or @has_fixture((doorward, y, z))
    }

    for above in z..space.height / cell { expect not @cells.has((x, y, above)) }
  }

  while piece.any(
    ((x, y, z)) => cells_between((x, y, z), (space.length / cell, y + 1, z + 1))
      .any(at => @has_fixture(at))
  ) {
    @shift(edit piece, (0, 0, 1))
  }

  door = @plan.job.truck.door
  left = (space.width - door.width) / 2
  while piece.all(at => (at.0 + 1) * cell < space.length) { @shift(edit piece, (1, 0, 0)) }
  while piece.any(at => at.1 * cell < left) { @shift(edit piece, (0, 1, 0)) }
  while piece.any(at => at.1 * cell >= left + door.width) { @shift(edit piece, (0, -1, 0)) }
  while piece.any(at => at.2 * cell >= door.height) { @shift(edit piece, (0, 0, -1)) }
  expect piece.all(at => left <= at.1 * cell < left + door.width)
}

// Someone five cells wide walks in from the door, in or beside the piece's lane, to within ten
// cells of it. They may climb on fixtures, and shift whatever comes off along with the piece.
fn Hold.expect_in_reach(self, number: Size) {
  (piece, space) = (@plan.load[number], @plan.job.truck.space)
  shoulders = min(5, space.width / cell)
  var is_barred = List.filled(space.width / cell, false)
  for (x, y, _), filler in @cells {
    other = @plan.load.get(filler) else continue
    may_shift =
      other.item.stop == piece.item.stop and other.item.is_last_on == piece.item.is_last_on
    if not may_shift and x >= piece.block.x.end / cell + 10 { is_barred[y] = true }
  }

  lane = (piece.block.y.start / cell, piece.block.y.end / cell)
  var width = 0, widest = 0
  for y in max(lane.0 - shoulders, 0)..min(lane.1 + shoulders, is_barred.size) {
    width = if is_barred[y] { 0 } else { width + 1 }
    widest = max(widest, width)
  }

  expect widest >= shoulders
}

// Moves a piece by one cell, which mustn't take it into anything.
fn Hold.shift(self, edit piece: List<Cell>, step: Cell) {
  space = @plan.job.truck.space
  piece = piece.map(((x, y, z)) => (x + step.0, y + step.1, z + step.2))
  for (x, y, z) in piece {
    expect 0 <= y * cell < space.width
      and 0 <= z * cell < space.height
      and not @cells.has((x, y, z))
  }
}

// Works down from the roof. Weight on a cell of a piece's top goes to the support under that cell.
// If there's none, it's divided equally among the cells that the piece rests on, like its own.
fn Hold.expect_nothing_crushed(self) {
  load = @plan.load
  limits = load.map(piece => Int(piece.item.pressure_limit))
    + @plan.job.truck.fixtures.map(fixture => Int(fixture.pressure_limit))
  aboard = Set.of(@cells.values())
    .keys()
    .filter(number => number < load.size)
    .sorted_by(number => -load[number].block.z.start)
  expect aboard.sum(number => Int(load[number].item.weight)) <= @plan.job.truck.weight_limit

  var kilograms_on = Map<Cell, F64>()
  for number in aboard {
    (bottom, top) = (load[number].block.z.start / cell, load[number].block.z.end / cell - 1)
    if bottom == 0 { continue }
    under = @cells_of(number).filter(at => at.2 == bottom).map(((x, y, z)) => (x, y, z - 1))
    touched = under.filter(at => @cells.has(at))
    expect touched.size * 4 >= under.size * 3

    shared = F64(load[number].item.weight) / 1000.0
      + weight_over(under.filter(at => not @cells.has(at)), top, kilograms_on)
    for at in touched {
      lower = @cells[at]
      patch = touched.filter(other => @cells[other] == lower)
      kilograms =
        weight_over(patch, top, kilograms_on) / F64(patch.size) + shared / F64(touched.size)

      // A square meter is 100 cells. The margin is only for the floats' rounding.
      expect kilograms * 100.0 <= F64(limits[lower]) / 10.0 + 1e-6
      kilograms_on[at] = kilograms
    }
  }
}

fn weight_over(cells: [Cell], height: Int, kilograms_on: Map<Cell, F64>) -> F64 {
  cells.filter_map(((x, y, _)) => kilograms_on.get((x, y, height)).map(each => F64(each))).sum()
}
