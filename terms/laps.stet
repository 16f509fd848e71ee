// The terms for the promises about laps and manual handling.

part of sorter

spec fn Sorter.has_manual_room(self) -> Bool {
  @manual.held + tipping_toward(@parcels, :manual) < @manual.plan.capacity
}

// The parcel has had its allowed laps. That's sooner if its destination isn't known, and at once
// if its tray has two barcodes.
spec fn Sorter.has_had_its_laps(self, parcel: Parcel) -> Bool {
  parcel.laps >= @manual.plan.max_laps
    or (@current_destination(parcel) is none and parcel.laps >= @manual.plan.max_unread_laps)
    or parcel.second_barcode is not none
}

// The parcel is due for manual handling. Once it has used its extra lap, it stays so, even if it
// gains a destination that would allow it more.
spec fn Sorter.is_due(self, parcel: Parcel) -> Bool {
  @has_had_its_laps(parcel) or parcel.has_used_extra_lap
}

// The parcel, which has just reached the manual chute, would have been tipped there but for its
// unanswered tip into a cage.
spec fn Sorter.uses_extra_lap(self, parcel: Parcel) -> Bool {
  parcel.tip is some(:chute(_)) and @has_had_its_laps(parcel) and @has_manual_room()
}

// The parcel has used its extra lap. Or else a cage has failed to take it after its last lap, and
// manual handling has room for it.
spec fn Sorter.is_bound_for_manual(self, parcel: Parcel) -> Bool {
  parcel.has_used_extra_lap or (parcel.is_out_of_tries and @has_manual_room())
}

// Why a tray's parcel is still riding once it has passed the manual chute, if it is.
spec fn Sorter.reason_to_stay(self, tray: Int) -> Reason? {
  parcel = try @parcels.get(tray)
  if parcel.tip is not none { return none }
  if @is_due(parcel) { return :manual_full }
  if @current_destination(parcel) is none { :unread } else { :no_cage_yet }
}
