// The parcels that are waiting for a cage.

import ./dock { MovesLeft }
import ./manual { Manual }
import ./parcel { Corrections, Destination, Parcel }

// Returns the destination for whose cage a parcel is waiting, if it is. Only a waiting parcel is
// tipped into a cage, or has a chute lent for it.
pub inline fn waiting_for(
  parcel: Parcel,
  manual: Manual,
  corrections: Corrections,
) -> Destination? {
  if parcel.tip is not none or manual.keeps_from_cages(parcel) { return none }
  parcel.destination(corrections)
}

// A place on the loop, given by how far it is before the manual chute.
pub type Distance = Int where it >= 0

// A parcel that's waiting for a cage.
pub data Rider {
  destination: Destination,

  // Where the next movement will bring it.
  ahead: Distance,

  // It can still reach a chute that's this far before the manual one, or any nearer.
  reach: Distance,
}

// The positions that are from `near` to `far` before the manual chute. There may be none.
pub data Stretch { near: Int, far: Int }

// Returns where the parcel can get to in that many movements, on this lap and on the next. They
// have to be fewer than the trays, so the second stretch is empty for a parcel on its last lap.
pub fn Rider.stretches(self, moves: MovesLeft, tray_count: Distance) -> [Stretch; 2] {
  near = @ahead - (moves - 1)
  next_lap_moves = max(-near, 0)
  [Stretch { near, far: @ahead }, Stretch { near: tray_count - next_lap_moves, far: @reach }]
}

// The total of one destination's riders, which is all that most movements need to know of them.
pub data Demand {
  count: Size,

  // The greatest of their reaches.
  reach: Int,
}

pub type Demands = Map<Destination, Demand>

pub fn Demand.add(edit self, reach: Distance) {
  @count += 1
  @reach = max(@reach, reach)
}
