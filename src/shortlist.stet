// Picks the pieces that should have the first claim on a truck that can't take everything.
//
// The last stop's goods are packed first. So they could use up the weight that the other stops
// need, or cover the floor, which leaves the others nowhere that's in reach.
import ./job { Item, Truck }
import ./packing { Cargo }
import ./poses { Pose }
import ./pressure

// The floor is only shared out if an item has this many pieces. With fewer, they aren't in piles of
// their own, and the search can move them one at a time.
const bulk_count = 100

// `counts` has a count for each item. `volume` is the most of that which the truck could hold.
pub data Shortlist { counts: List<Size>, volume: Int = 0 }

// Whether it might load over a quarter more than this.
pub fn Shortlist.promises_much_more_than(self, volume: Int) -> Bool { @volume * 4 > volume * 5 }

// The shortlists that are worth trying, since each leaves something out.
pub fn all(cargo: Cargo) -> List<Shortlist> {
  (items, truck) = (cargo.job.items, cargo.job.truck)
  offered =
    items.map(item => if poses.why_never(item, truck) is none { Size(item.count) } else { 0 })
  var shortlists: List<Shortlist> = [choose(items, offered, items.map(_ => 0), truck)]
  if items.any(item => item.count >= bulk_count) {
    floors = List.filled_by(items.size, at => floor_needed(items[at], cargo.poses[at], truck))
    shortlists.push_unique(choose(items, offered, floors, truck))
  }

  shortlists.filter(each => each.counts != offered)
}

// The area that each piece takes, if the item is piled as high as the roof and its strength allow.
fn floor_needed(item: Item, choices: [Pose], truck: Truck) -> Int {
  areas = choices.map(pose => {
    base = pose.extent.length * pose.extent.width
    under_roof = truck.space.height / pose.extent.height
    bears = pressure.spare_grams(item.pressure_limit, 0, base)
    base / if item.weight == 0 { under_roof } else { min(under_roof, 1 + bears / item.weight) }
  })

  areas.min() else 0
}

// The weight and the area of floor that a piece takes, or that the truck has left.
data Budget { weight: Int, floor: Int }

fn Budget.covers(self, cost: Budget) -> Bool { cost.weight <= @weight and cost.floor <= @floor }

fn Budget.share_of(self, whole: Budget) -> F64 {
  F64(@weight) / F64(whole.weight + 1) + F64(@floor) / F64(whole.floor + 1)
}

// Takes the pieces that use the least share of what's left, for their volume. They're ranked again
// whenever a fifth of the weight or the floor has gone, since that makes it dearer.
fn choose(items: [Item], offered: [Size], floors: [Int], truck: Truck) -> Shortlist {
  costs = List.filled_by(items.size, at => Budget { weight: items[at].weight, floor: floors[at] })
  var left = Budget { weight: truck.weight_limit, floor: truck.space.length * truck.space.width }
  var chosen = Shortlist { counts: offered.map(_ => Size(0)) }
  room = truck.free_volume()
  var waiting = List.filled_by(items.size, at => at)
  loop {
    waiting.retain(at => chosen.counts[at] < offered[at] and left.covers(costs[at]))
    if waiting.is_empty() { return chosen }

    waiting.sort_by(at => costs[at].share_of(left) / F64(items[at].dimensions.volume()))
    reserve = Budget { weight: left.weight * 4 / 5, floor: left.floor * 4 / 5 }
    for at in waiting {
      while chosen.counts[at] < offered[at] and left.covers(costs[at]) and left.covers(reserve) {
        chosen.counts[at] += 1
        chosen.volume = min(chosen.volume + items[at].dimensions.volume(), room)
        left.weight -= costs[at].weight
        left.floor -= costs[at].floor
      }
    }
  }
}
