import ./helpers { centimeters, item, job_of, put }
import ./lifts { Lifts }
import ./placement { Placement }

const roomy = job_of((400, 400, 400), []).truck

fn empty_space() -> FreeSpace { FreeSpace.new(roomy.space, smallest: centimeters(1, 1, 1)) }

type Cell = Int where 0 <= it <= 3
data Drop { corner: (Cell, Cell), size: (Cell, Cell), weight: Cell, bears: Cell }

// Lowers a box onto the others, in a grid of 10 cm cells.
fn Drop.onto(self, others: [Placement]) -> Placement {
  size = (@size.0 * 10 + 20, @size.1 * 10 + 20, 10)
  low = put(item("box", size, @weight, bears: @bears * 30), @corner.0 * 10, @corner.1 * 10, 0)
  top = others
      .filter(other => other.block.x.overlaps(low.block.x) and other.block.y.overlaps(low.block.y))
      .map(other => other.block.z.end)
      .max()
    else 0
  put(low.item, @corner.0 * 10, @corner.1 * 10, top / 10)
}

test "a survey never rules out a spot that would do, however old it is" (
  drops: List<Drop>,
  period: Cell,
) {
  var stack = Stack.new(roomy, Lifts.allowed), free = empty_space(), survey = Survey.new()
  var placed = List<Placement>(), work = 0
  for at, drop in drops.first_items(30) {
    if at % (period + 1) == 0 { survey.renew(stack, edit free, edit work) }
    Placement { item: box, block, .. } = drop.onto(placed)
    fit = stack.fit([box], 0, :upright, block, edit work) catch _ { continue }
    expect block.z.start == 0 or box.weight <= survey.base_of(stack, block, edit work).bears
    for gap in free.gaps {
      label = gap.label else continue
      if gap.block.contains(block) and gap.block.z.start == block.z.start {
        expect not survey.rules_out_gap(label, box.dimensions, box.weight)
      }
    }

    for top in stack.under(block, edit work) {
      expect not survey.rules_out_top(stack, top, block, box.dimensions, box.weight, edit work)
    }

    stack.add(fit)
    free.fill(block, edit work)
    placed.push(Placement { item: box, orientation: :upright, block })
  }
}

test "a survey finds the weight that a pile has to spare, to the gram" {
  var stack = Stack.new(roomy, Lifts.allowed), free = empty_space(), survey = Survey.new(), work = 0
  for piece in [put(item("base", bears: 25), 0, 0, 0), put(item("slab"), 0, 0, 100)] {
    stack.add(stack.fit([piece.item], 0, :upright, piece.block, edit work))
  }

  survey.renew(stack, edit free, edit work)
  gap = put(item("gap"), 0, 0, 200).block
  expect survey.base_of(stack, gap, edit work) == Base { area: 1_000_000, bears: 15_000 }
  expect not survey.rules_out_top(stack, 1, gap, gap.extent(), 15_000, edit work)
  expect survey.rules_out_top(stack, 1, gap, gap.extent(), 15_001, edit work)
}
