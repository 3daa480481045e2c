// Picks the pieces that should have the first claim on a truck that can't take everything.
//
// The last stop's goods are packed first, so they could otherwise use up what the other stops need.
// A shortlist has a count for each item.
import ./job { Item }
import ./packing { Cargo }
import ./poses

// The shortlists that are worth trying, since each leaves something out.
pub fn all(cargo: Cargo) -> List<List<Size>> {
  counts = by_weight(cargo)
  is_short = any at in 0..counts.size {
    counts[at] < cargo.job.items[at].count and could_go(cargo, at)
  }

  if is_short { [counts] } else { [] }
}

fn could_go(cargo: Cargo, item: Size) -> Bool {
  poses.why_never(cargo.job.items[item], cargo.job.truck) is none
}

// Spends the weight limit on the pieces that have the most volume for their weight.
fn by_weight(cargo: Cargo) -> List<Size> {
  items = cargo.job.items
  var counts = items.map(_ => Size(0)), spare: Int = cargo.job.truck.weight_limit
  for at in List.filled_by(items.size, at => at).sorted_by(at => density(items[at])) {
    if not could_go(cargo, at) { continue }
    item = items[at]
    counts[at] = if item.weight == 0 { item.count } else { min(item.count, spare / item.weight) }
    spare -= counts[at] * item.weight
  }

  counts
}

fn density(item: Item) -> F64 { F64(item.weight) / F64(item.dimensions.volume()) }
