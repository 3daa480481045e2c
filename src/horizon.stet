// How deep in a large load a hunt has to look. It passes over the gaps and tops that end between
// the cab and the *horizon*. Otherwise each piece would take longer to place than the one before.
//
// There are two grounds for that. Old holes have refused many pieces of all kinds, and so will
// probably refuse the next. And a piece that's like the last one would only try again the spots
// that have just refused its twin. Both are guesses, so a reason for leaving a piece out has to
// come from a hunt with a horizon of 0.

// Holes are old once this many pieces are nearer the door. A load with no more is searched in full.
pub const working_pieces = 300

// The last piece was one of this item's, and found no spot that was nearer the cab than `depth`.
data Run { item: Size, depth: Int }

pub type Horizon {
  depths: List<Int> = [],  // each piece's distance from the cab, sorted
  run: Run? = none,
}

pub fn Horizon.new() -> Horizon { Horizon {} }

// For a piece of this item, on both grounds.
pub fn Horizon.past_old_holes_and_twin(self, item: Size) -> Int {
  if not @is_large() { return 0 }
  max(@depths[@depths.size - working_pieces], @past_twin(item))
}

// The same, for a piece that should still try the old holes.
pub fn Horizon.past_twin(self, item: Size) -> Int {
  if @is_large() and @run is some(run) and run.item == item { run.depth } else { 0 }
}

// Notes a piece that went in this far from the cab. That only says anything about its twin if it
// took the deepest spot that it found in any pose.
pub fn Horizon.add(edit self, item: Size, depth: Int, took_deepest_spot: Bool) {
  @depths.insert(@depths.partition_point(other => other <= depth), depth)
  @run = if took_deepest_spot { Run { item, depth } } else { none }
}

pub fn Horizon.forget_twin(edit self) { @run = none }

fn Horizon.is_large(self) -> Bool { @depths.size > working_pieces }
