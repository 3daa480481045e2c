// What the search can say against a spot, and what a plan can say of a piece that isn't loaded.

// Why a piece can't go in an empty spot, in the order in which they're tested.
pub type Objection =
  | unsteady
  | would_crush
  | blocked  // by or for another batch's freight, out of reach, or with no way out
  | shut_in  // by pieces whose turns or weights would have to be worked out again

// Why a piece is left out. The first four hold for any plan. The rest are about this plan's load:
// the last four name the test that stopped the piece at the spot where it got furthest.
pub type Reason =
  | too_large
  | too_large_unless_tipped
  | too_heavy
  | too_large_for_door
  | over_weight_limit
  | no_room
  | unsteady
  | would_crush
  | blocked
  | shut_in

// The reason to give, if this was the objection at the spot where a piece got furthest.
pub fn Objection.as_reason(self) -> Reason {
  match self {
    :unsteady => :unsteady
    :would_crush => :would_crush
    :blocked => :blocked
    :shut_in => :shut_in
  }
}
