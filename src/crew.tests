// A slow model of the spec: a crew that carries out a plan in a truck made of 10 cm cells. It
// shares no geometry with the planner.
import ./plan { Plan }

pub const cell = 100

type Cell = (Int, Int, Int)

// Which piece of the load fills each cell.
type Hold { plan: read Plan, cells: Map<Cell, Size> }

// Loads the truck and drives the route, and checks the spec's rules after every move.
pub fn carry_out(plan: Plan) {
  var hold = Hold { plan, cells: Map() }
  for number in 0..plan.load.size {
    hold.expect_clear_path(number)
    for filled in hold.cells_of(number) { hold.cells[filled] = number }
    hold.expect_nothing_crushed()
  }

  for stop in 0..plan.job.stops.size {
    for number, piece in reverse plan.load {
      if piece.item.stop != stop { continue }
      hold.cells.retain((_, filler) => filler != number)
      hold.expect_clear_path(number)
      hold.expect_nothing_crushed()
    }
  }

  expect hold.cells.is_empty()
}

// Whether a box of this many cells would fit anywhere in the loaded truck, even in midair.
pub fn has_room_for(plan: Plan, length: Int, width: Int, height: Int) -> Bool {
  var hold = Hold { plan, cells: Map() }
  for number in 0..plan.load.size {
    for filled in hold.cells_of(number) { hold.cells[filled] = number }
  }

  space = plan.job.truck.space
  last = (space.length / cell - length, space.width / cell - width, space.height / cell - height)
  cells_between((0, 0, 0), (last.0 + 1, last.1 + 1, last.2 + 1)).any(
    ((x, y, z)) => cells_between((x, y, z), (x + length, y + width, z + height))
      .all(at => not hold.cells.has(at))
  )
}

fn cells_between(low: Cell, high: Cell) -> List<Cell> {
  var cells = List<Cell>()
  for x in low.0..high.0 {
    for y in low.1..high.1 {
      for z in low.2..high.2 { cells.push((x, y, z)) }
    }
  }

  cells
}

fn Hold.cells_of(self, number: Size) -> List<Cell> {
  block = @plan.load[number].block
  cells_between(
    (block.x.start / cell, block.y.start / cell, block.z.start / cell),
    (block.x.end / cell, block.y.end / cell, block.z.end / cell),
  )
}

// The piece itself isn't in `cells` at the time.
fn Hold.expect_clear_path(self, number: Size) {
  space = @plan.job.truck.space
  for (x, y, z) in @cells_of(number) {
    expect x * cell < space.length and y * cell < space.width and z * cell < space.height
    for doorward in x..space.length / cell { expect not @cells.has((doorward, y, z)) }
    for above in z..space.height / cell { expect not @cells.has((x, y, above)) }
  }
}

// Works down from the roof, passing each piece's weight equally to the cells that it touches.
fn Hold.expect_nothing_crushed(self) {
  load = @plan.load
  aboard = Set.of(@cells.values()).keys().sorted_by(number => -load[number].block.z.start)
  expect aboard.sum(number => Int(load[number].item.weight)) <= @plan.job.truck.weight_limit

  var kilograms = load.map(piece => F64(piece.item.weight) / 1000.0)
  for number in aboard {
    bottom = load[number].block.z.start / cell
    if bottom == 0 { continue }
    base = @cells_of(number).filter(at => at.2 == bottom)
    touched = base.filter_map(((x, y, z)) => @cells.get((x, y, z - 1)).map(lower => Int(lower)))
    expect touched.size * 4 >= base.size * 3

    each_cell = kilograms[number] / F64(touched.size)
    for lower in touched {
      // A square meter is 100 cells. The margin is only for the floats' rounding.
      expect each_cell * 100.0 <= F64(load[lower].item.pressure_limit) / 10.0 + 1e-6
      kilograms[lower] += each_cell
    }
  }
}
