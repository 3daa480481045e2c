// A shortcut for large loads, which have thousands of tops that can't take another piece. Finding
// that out for one spot means following the piece's weight all the way down to the floor.
//
// So now and then a packing takes a *survey*, which puts a limit on how much more weight each top
// could bear, and on the weight and the support that each gap could offer. Adding pieces only adds
// weight, so those limits stay true however old they are. There's none for a newer piece or gap, or
// for a gap that has had a new top put under it.
//
// What a survey rules out would have been unsteady or crushed something. A hunt that finds no spot
// has to give its reason, so it only consults the survey once it has found a firm spot. From then
// on, such spots can change neither its answer nor its reason.
import ./balance
import ./costs
import ./free_space { FreeSpace }
import ./geometry { Block }
import ./job { Dimensions, Grams, max_grams }
import ./pressure
import ./stack { Stack }

// A survey rules out less and less as pieces are added. It's repeated after this much work, and
// after ten times its own if that's more. A household is packed long before then.
const work_between_surveys = 50_000_000

// The area that's there to support a piece in a gap, and a limit on the weight that could be borne.
data Base { area: Int, bears: Grams }

pub type Survey {
  spare: List<Grams> = [],  // the most that each of the stack's pieces could still pass down
  bases: List<Base> = [],   // by the label of each gap that's off the floor
  due_at: Int = work_between_surveys,
}

// This rules nothing out, until it's renewed.
pub fn Survey.new() -> Survey { Survey {} }

// `work` is all that the packing has done, here and in `renew`.
pub fn Survey.is_due(self, work: Int) -> Bool { work >= @due_at }

pub fn Survey.renew(edit self, stack: Stack, edit free: FreeSpace, edit work: Int) {
  claim free.space == old free.space

  start = work
  @spare.clear()
  for piece in 0..stack.size_with_fixtures() {
    @spare.push(@spare_through(stack, piece, edit work))
  }

  @bases.clear()
  free.label_gaps(gap => {
    if gap.z.start == 0 { return none }
    @bases.push(@base_of(stack, gap, edit work))
    Size(@bases.size - 1)
  })

  @due_at = work + max(work_between_surveys, 10 * (work - start))
}

// Whether no piece of this weight, with a base at least this large, could stand in the gap that has
// this label.
pub fn Survey.rules_out_gap(self, label: Size, extent: Dimensions, weight: Grams) -> Bool {
  base = @bases[label]
  weight > base.bears or not balance.is_enough_support(base.area, extent)
}

// Whether a top couldn't take its share of a new piece in the gap, which covers all that it can of
// the top's footing.
pub fn Survey.rules_out_top(
  self,
  stack: Stack,
  top: Size,
  gap: Block,
  extent: Dimensions,
  weight: Grams,
  edit work: Int,
) -> Bool {
  spare = @spare.get(top) else return false
  work += costs.top
  footing = stack.footing(top)
  covered = min(footing.x.shared_size(gap.x), extent.length)
    * min(footing.y.shared_size(gap.y), extent.width)
  least_share = weight * covered / (extent.length * extent.width)
  least_share > min(spare, pressure.spare_grams(stack.pressure_limit(top), 0, covered))
}

// How much more could pass through a piece to the floor, once its supports have been surveyed. It's
// as if the weight could choose its way down, so the real limit may be lower.
fn Survey.spare_through(self, stack: Stack, piece: Size, edit work: Int) -> Grams {
  supports = stack.supports(piece)
  if supports.is_empty() { return max_grams }

  work += costs.patch * supports.size
  block = stack.block(piece)
  total = supports.sum(lower => @spare_on(stack, lower, block, stack.weight_between(piece, lower)))
  min(total, max_grams)
}

// How many more grams a block could put on a piece, where it puts these specks already.
fn Survey.spare_on(self, stack: Stack, lower: Size, block: Block, specks: Int) -> Int {
  area = block.area_on(stack.block(lower))
  min(
    pressure.spare_grams(stack.pressure_limit(lower), specks, area),
    @spare.get(lower) else max_grams,
  )
}

fn Survey.base_of(self, stack: Stack, gap: Block, edit work: Int) -> Base {
  tops = stack.under(gap, edit work)
  bears = tops.sum(top => @spare_on(stack, top, gap, 0))
  Base { area: stack.area_under(gap, tops), bears: min(bears, max_grams) }
}
