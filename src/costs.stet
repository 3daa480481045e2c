// The work that each step of the search counts for. A unit is about a nanosecond.
//
// These were fitted to the times of many kinds of job. If a step gets slower or faster, or a new
// one isn't counted, test/effort.py and slow/seconds.py show it.

// Copying and changing a step of a recipe, even one that's then skipped.
pub const step = 30

// Glancing at a piece, a gap or a pose, to see whether it matters.
pub const glance = 3

// Testing a gap against a new piece, or against another gap.
pub const gap = 5

// Looking up the tops that are under a gap or a spot, in a load with tops at this many heights.
// The processor's caches and guesses help less and less, until there are about 300.
pub fn lookup(levels: Size) -> Int { 30 + min(levels, 300) / 2 }

// Working out the corners of a top, or how a piece stands on it.
pub const top = 10

// Weighing a spot that's firm, apart from the patches below it.
pub const firm_spot = 100

// Testing the weight on a patch, and passing it on to each support.
pub const patch = 70
pub const support = 20

// Raising a piece over a fixture, and testing its way out against that.
pub const fixture = 10

// Testing two pieces against each other's ways out, if those aren't both straight.
pub const detour = 9

// Sorting a piece or a fixture among those that a lane has to pass between.
pub const lane_edge = 20

// Adding a piece to the load, and each new gap that's cut around it.
pub const piece = 800
pub const new_gap = 200

// The final check compares each piece, item and fixture with all of the others.
pub const checked_pair = 20
