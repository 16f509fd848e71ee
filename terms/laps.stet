// The terms for the promises about laps and manual handling.

part of sorter

// A lap is counted each time that a parcel reaches the manual chute.
spec fn Sorter.has_counted_lap(self, before: Sorter) -> Bool {
  every tray, parcel in before.parcels {
    @parcels.get(tray)?.laps == parcel.laps + if tray == @tray_over(:manual) { 1 } else { 0 }
  }
}

// A parcel that ends its last lap is tipped, if manual handling has room, and none is sent there
// early. Whatever its label, a parcel starts a lap too many only if manual handling is full.
spec fn Sorter.has_kept_lap_limit(self, before: Sorter, tips: [Tip]) -> Bool {
  tray = @tray_over(:manual)
  must_leave = before.may_tip(tray, :manual) and @is_due_for_manual(@parcels[tray])
  starts_lap_too_many = @parcels.get(tray) is some(parcel)
    and parcel.tip is none
    and parcel.laps >= @manual.plan.max_laps
  (not must_leave or is_tipped(tray, tips))
    and (every tip in tips {
      tip.exit is not :manual or @is_due_for_manual(@parcels[tip.tray])
    })
    and not (starts_lap_too_many and @has_manual_room())
}

// A parcel uses its extra lap just when it misses manual handling by falling toward a cage, and a
// movement changes its access to cages in no other way. A parcel that has used it isn't tipped into
// a cage. Unless it's still falling, it doesn't pass manual handling with room again.
spec fn Sorter.has_followed_extra_lap_rule(self, before: Sorter) -> Bool {
  (every tray, parcel in @parcels {
    is_used_now = tray == @tray_over(:manual) and @uses_extra_lap(parcel)
    parcel.cage_access
      == if is_used_now { :barred_by_extra_lap } else { before.parcels[tray].cage_access }
  })
    and every tray, parcel in before.parcels {
      if has_used_extra_lap(parcel) and parcel.tip is none {
        is_taken = tray == @tray_over(:manual) and before.has_manual_room()
        @tip_of(tray) == if is_taken { some(Exit.manual) } else { none }
      }
    }
}

spec fn Sorter.has_manual_room(self) -> Bool {
  @manual.held + tipping_toward(@parcels, :manual) < @manual.plan.capacity
}

// The parcel has had its allowed laps. That's sooner if its destination isn't known, and at once
// if its tray has two barcodes.
spec fn Sorter.has_had_its_laps(self, parcel: Parcel) -> Bool {
  parcel.laps >= @manual.plan.max_laps
    or (@current_destination(parcel) is none and parcel.laps >= @manual.plan.max_unread_laps)
    or parcel.second_barcode is not none
}

// The parcel is due for manual handling. Once it has used its extra lap, it stays so, even if it
// gains a destination that would allow it more.
spec fn Sorter.is_due_for_manual(self, parcel: Parcel) -> Bool {
  @has_had_its_laps(parcel) or has_used_extra_lap(parcel)
}

// The parcel, which has just reached the manual chute, would have been tipped there but for its
// unanswered tip into a cage.
spec fn Sorter.uses_extra_lap(self, parcel: Parcel) -> Bool {
  parcel.tip is some(:chute(_)) and @has_had_its_laps(parcel) and @has_manual_room()
}

spec fn has_used_extra_lap(parcel: Parcel) -> Bool { parcel.cage_access is :barred_by_extra_lap }

// The parcel has used its extra lap. Or else a cage has failed to take it after its last lap, and
// manual handling has room for it.
spec fn Sorter.is_bound_for_manual(self, parcel: Parcel) -> Bool {
  has_used_extra_lap(parcel)
    or (parcel.cage_access is :only_while_manual_is_full and @has_manual_room())
}
