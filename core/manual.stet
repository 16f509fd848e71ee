// Manual handling, which takes the parcels that the loop can't sort.

import ./parcel { Parcel }
import ./refusal { Refusal }

pub data ManualPlan {
  // A lap ends here, so it's best placed after the last chute.
  position: Int,

  // The most parcels that can wait for the staff.
  capacity: Int,

  // A parcel is tipped here when it arrives for this many times. With 1, nothing goes round again.
  max_laps: Int,

  // The same for a parcel with no known destination. It can't be more than `max_laps`.
  max_unread_laps: Int,
}

pub data Manual {
  plan: ManualPlan,

  // The parcels that have landed, and that the staff haven't cleared.
  held: Size = 0,

  // The tips toward manual handling that haven't been answered. Each holds a place.
  falling: Size = 0,
}

pub fn Manual.new(plan: ManualPlan) -> Manual fails Refusal {
  if plan.capacity < 0 { fail :bad_capacity }
  if not 1 <= plan.max_unread_laps <= plan.max_laps { fail :bad_laps }
  Manual { plan }
}

pub fn Manual.has_room(self) -> Bool { @held + @falling < @plan.capacity }

// Returns whether a parcel has had all its laps. More scans can't help a tray with two barcodes.
pub fn Manual.is_due(self, parcel: Parcel, has_destination: Bool) -> Bool {
  allowed = if has_destination { @plan.max_laps } else { @plan.max_unread_laps }
  parcel.is_disputed() or parcel.has_used_extra_lap or parcel.laps >= allowed
}

// Returns whether a parcel has to ride past its cages to come here. If it were tipped at a blocked
// chute again, it could count as falling each time that it came by, and never leave the loop.
pub fn Manual.is_expecting(self, parcel: Parcel) -> Bool {
  parcel.has_used_extra_lap or (parcel.is_out_of_tries and @has_room())
}

// Returns whether a parcel that has a destination would be tipped here when it next arrives.
pub fn Manual.will_take(self, parcel: Parcel) -> Bool {
  parcel.laps + 1 >= @plan.max_laps and @has_room()
}

pub fn Manual.clear(edit self, count: Int) fails Refusal {
  if not 0 <= count <= @held { fail :bad_count }
  @held -= count
}
