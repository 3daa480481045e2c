// The ways that an item can be set down in the truck.
import ./geometry { Block, extents }
import ./job { Dimensions, Item, Orientation, Truck }
import ./reason { Reason }
import ./way_out

pub data Pose { orientation: Orientation, extent: Dimensions }

pub spec fn Pose.suits(self, box: Dimensions, orientations: [Orientation]) -> Bool {
  orientations.has(@orientation) and extents(box, @orientation).has(@extent)
}

pub spec fn all_suit(poses: [Pose], item: Item) -> Bool {
  every pose in poses { pose.suits(item.dimensions, item.orientations) }
}

// The item's poses that fit in the empty truck. Of two with the same extent, the first is kept.
pub fn allowed(item: Item, truck: Truck) -> List<Pose> {
  claim all_suit(result, item)

  fitting(item.dimensions, item.orientations, truck)
}

// Those that also go through the door.
pub fn usable(item: Item, truck: Truck) -> List<Pose> {
  claim all_suit(result, item)

  allowed(item, truck).filter(pose => way_out.fits_door(pose.extent, truck))
}

// Why the item can't go even in the empty truck, or none if it can.
pub fn why_never(item: Item, truck: Truck) -> Reason? {
  if fitting(item.dimensions, Orientation.all, truck).is_empty() { return :too_large }
  if item.weight > truck.weight_limit { return :too_heavy }
  if allowed(item, truck).is_empty() { return :too_large_unless_tipped }
  if usable(item, truck).is_empty() { return :too_large_for_door }
  none
}

fn fitting(box: Dimensions, orientations: [Orientation], truck: Truck) -> List<Pose> {
  claim every pose in result { pose.suits(box, orientations) }

  var poses = List<Pose>()
  for orientation in orientations {
    for extent in extents(box, orientation) {
      if Block.at(0, 0, 0, truck.space).can_hold(extent)
          and not poses.any(pose => pose.extent == extent) {
        poses.push(Pose { orientation, extent })
      }
    }
  }

  poses
}
