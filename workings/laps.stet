// What happens to a parcel at the manual chute, where its lap ends.

part of sorter

type LapEnd = tipped | goes_around(Reason) | nothing_to_decide

// Deals with the tray that has reached the manual chute.
fn Sorter.end_lap(edit self, tray: Int) -> LapEnd {
  claim @only_changed_tray(old self, tray)
  claim @parcels.has(tray) == (old @parcels).has(tray)
  claim if (old @parcels).get(tray) is some(was) { @parcels.get(tray)?.laps == was.laps + 1 }
  claim @tip_of(tray) == if result is :tipped { some(Exit.manual) } else { (old self).tip_of(tray) }
  claim (result is :tipped)
    == ((old self).may_tip(tray, :manual) and @is_due_for_manual(@parcels[tray]))
  claim if (old @parcels).get(tray) is some(was) {
    @parcels[tray].cage_access
      == if @uses_extra_lap(@parcels[tray]) { :barred_by_extra_lap } else { was.cage_access }
  }

  claim @reason_to_stay(tray) == if result is :goes_around(reason) { some(reason) } else { none }

  edit parcel = @parcels.get(tray) else return :nothing_to_decide

  // A falling parcel's lap counts too, since its tip may turn out to have failed.
  parcel.laps += 1
  has_destination = parcel.destination(@corrections) is not none
  is_due = @manual.has_no_laps_left(parcel, has_destination)
  if parcel.tip is some(exit) {
    if exit is :chute(_) and is_due and @manual.has_room() {
      parcel.cage_access = :barred_by_extra_lap
    }

    return :nothing_to_decide
  }

  if not is_due {
    return :goes_around(if has_destination { :no_cage_yet } else { :unread })
  }

  if not @manual.has_room() { return :goes_around(:manual_full) }
  parcel.tip = :manual
  @manual.falling += 1
  :tipped
}
