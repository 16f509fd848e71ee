// Manual handling, which takes the parcels that the loop can't sort.

import ./parcel { CageAccess, Exit, Parcel }
import ./refusal { Refusal }

pub data ManualPlan {
  // A lap ends here, so it's best placed after the last chute.
  position: Int,

  // The most parcels that can wait for the staff.
  capacity: Int,

  // A parcel is tipped here when it arrives for this many times. With 1, nothing goes round again.
  max_laps: Int,

  // The same for a parcel with no known destination. It can't be more than `max_laps`.
  max_unread_laps: Int,
}

pub data Manual {
  plan: ManualPlan,

  // The parcels that have landed, and that the staff haven't cleared.
  held: Size = 0,

  // The tips toward manual handling that haven't been answered. Each holds a place.
  falling: Size = 0,
}

pub fn Manual.new(plan: ManualPlan) -> Manual fails Refusal {
  if plan.capacity < 0 { fail :bad_capacity }
  if not 1 <= plan.max_unread_laps <= plan.max_laps { fail :bad_laps }
  Manual { plan }
}

pub fn Manual.has_room(self) -> Bool { @held + @falling < @plan.capacity }

// Returns whether a parcel that has just arrived has to be tipped here, if that can be done. It has
// to once it has had its allowed laps, or has used its extra one. A tray with two barcodes is
// allowed none, since more scans can't help it.
pub fn Manual.has_no_laps_left(self, parcel: Parcel, has_destination: Bool) -> Bool {
  allowed = if has_destination { @plan.max_laps } else { @plan.max_unread_laps }
  parcel.is_disputed() or parcel.cage_access is :barred_by_extra_lap or parcel.laps >= allowed
}

// Returns whether a parcel has to ride past its cages, to come here.
pub fn Manual.keeps_from_cages(self, parcel: Parcel) -> Bool {
  match parcel.cage_access {
    :unrestricted => false
    :only_while_manual_is_full => @has_room()
    :barred_by_extra_lap => true
  }
}

// Returns whether a waiting parcel would be tipped here when it next arrives, if nothing changed.
pub fn Manual.takes_at_next_arrival(self, parcel: Parcel) -> Bool {
  parcel.laps + 1 >= @plan.max_laps and @has_room()
}

// Returns the access to cages that a parcel has once its tip toward this exit has failed.
pub fn Manual.access_after_failure(self, parcel: Parcel, exit: Exit) -> CageAccess {
  if exit is :manual { return :unrestricted }
  if parcel.cage_access is :barred_by_extra_lap { return :barred_by_extra_lap }
  if parcel.laps >= @plan.max_laps { :only_while_manual_is_full } else { :unrestricted }
}

pub fn Manual.clear(edit self, count: Int) fails Refusal {
  if not 0 <= count <= @held { fail :bad_count }
  @held -= count
}
