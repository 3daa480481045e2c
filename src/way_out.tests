import ./helpers { centimeters, fixture, job_of, with_door }
import ./job { Door }

// A block whose corner and size are in centimeters.
fn block(corner: (Int, Int, Int), size: (Int, Int, Int) = (50, 50, 50)) -> Block {
  Block.at(corner.0 * 10, corner.1 * 10, corner.2 * 10, centimeters(size.0, size.1, size.2))
}

// The opening is from 20 to 180 cm across, and 150 cm high.
fn framed() -> Truck { with_door(job_of((300, 200, 200), []), 160, 150).truck }

fn way_from(start: Block, truck: Truck) -> WayOut { find(start, truck) else panic("no way out") }

test "a piece may be as large as the opening, but no larger" {
  expect find(block((0, 0, 0), (300, 160, 150)), framed()) is not none
  expect find(block((0, 0, 0), each((10, 161, 10), (10, 10, 151))), framed()) is none
}

test "a piece moves sideways at the rear face, and only as far as it has to" {
  left = way_from(block((0, 0, 0)), framed())
  expect left.is_blocked_by(block((201, 69, 0)))
  expect not left.is_blocked_by(block(each((200, 69, 0), (201, 70, 0), (201, 69, 50))))

  right = way_from(block((0, 150, 0)), framed())
  expect right.is_blocked_by(block((250, 81, 0)))
  expect not right.is_blocked_by(block((250, 80, 0)))
}

test "a piece moves down after it has moved sideways" {
  way = way_from(block((0, 0, 150)), framed())
  expect way.is_blocked_by(block((250, 69, 51)))
  expect not way.is_blocked_by(block((250, 69, 50)))
  expect not way.is_blocked_by(block((250, 0, 0), (50, 20, 150)))
}

test "an odd millimeter of frame is on the right" {
  truck = Truck { ..framed(), door: Door { width: 1999, height: 2000 } }
  expect way_from(block((0, 0, 0)), truck).is_straight
  expect way_from(block((0, 150, 0)), truck).swept == Span { start: 1499, end: 2000 }
}

test "a piece is raised just over the highest fixture in its path, and has to fit under the roof" {
  truck = Truck {
    ..job_of((300, 200, 200), []).truck,
    fixtures: [
      fixture("attic", (0, 0), (50, 200, 150)),
      fixture("high", (100, 0), (20, 20, 70)),
      fixture("low", (150, 0), (20, 20, 10)),
      fixture("beside", (150, 50), (20, 20, 190)),
    ],
  }

  expect find(block((50, 0, 0), (50, 50, 130)), truck) is not none
  expect find(block((50, 0, 0), (50, 50, 131)), truck) is none

  // Its straight path still has to be clear, but the layer between that and its real one needn't.
  way = way_from(block((50, 0, 0)), truck)
  expect way.is_blocked_by(block((200, 0, each(49, 69, 119)), (2, 2, 2)))
  expect not way.is_blocked_by(block((200, 0, each(50, 68, 120)), (2, 2, 2)))
}

test "a fixture blocks a piece that's inside it, or that would move sideways or down into it" {
  truck = Truck { ..framed(), fixtures: [fixture("step", (290, 50), (10, 20, 20))] }
  expect find(block((250, 50, 10)), truck) is none
  expect find(block((0, 0, 0)), truck) is none
  expect find(block((0, 0, 20)), truck) is not none
  expect find(block((0, 50, 0), (50, 50, 130)), truck) is not none
  expect find(block((0, 50, 0), (50, 50, 131)), truck) is none
}
