// The calls that answer a tip, and the one that makes room in manual handling.

part of sorter

// A parcel is misplaced if it has landed in a cage that isn't for its current destination, or in
// any cage while its tray had no unanswered tip, or in one that a correction named as it fell.
pub type Landing = sorted | misplaced | manual

// Reports that a tray's parcel has landed. `exit` is where the drop sensor saw it, which is
// believed even if no tip was ordered there. A drop into a cage from a tray with no unanswered tip
// is listed as misplaced. Send each answer once, since a repeat can't be told from a true report.
export fn Sorter.confirm_drop(edit self, tray: Int, exit: Exit) -> Landing fails Refusal {
  claim succeeds == (old @parcels.has(tray) and (old self).can_land_at(exit))

  // **Lists.** The parcel leaves its tray, and joins the end of that one list.
  claim if succeeds { not @parcels.has(tray) }
  claim @only_changed_tray(old self, tray)
  claim if succeeds {
    every number in 0..@chutes.size {
      if exit == :chute(number) {
        @listed(number).last() is some(entry)
          and entry.barcode == (old @parcels)[tray].barcode
          and entry.second_barcode == (old @parcels)[tray].second_barcode
          and entry.is_misplaced == (result is :misplaced)
          and @listed(number) == (old self).listed(number) + [entry]
      } else {
        @listed(number) == (old self).listed(number)
      }
    }
  }

  claim if succeeds { result == (old self).landing((old @parcels)[tray], exit) }
  claim if succeeds {
    @manual.held == old @manual.held + if exit is :manual { 1 } else { 0 }
  }

  if not @track.has(tray) { fail :no_such_tray }
  parcel = @parcels.get(tray) else fail :tray_empty
  landing: Landing = match exit {
    :chute(chute) => {
      if not 0 <= chute < @chutes.size { fail :no_such_chute }
      destination = parcel.destination(@corrections)
      is_sorted = @chutes[chute].receive(parcel, destination, parcel.is_in_doubt_at(exit))
      if is_sorted { :sorted } else { :misplaced }
    }
    :manual => {
      @manual.held += 1
      :manual
    }
  }

  @unload(tray)
  landing
}

// Reports that a tip didn't happen, and the parcel is still on its tray. If the tip was toward a
// cage and the parcel has had all its laps, no cage is tried again while manual handling has room.
// If it passed manual handling with room during that tip, on its last lap or a later one, none is
// tried even while that's full. A failed tip into manual handling gives the cages another turn.
export fn Sorter.tip_failed(edit self, tray: Int) fails Refusal {
  claim succeeds == ((old self).tip_of(tray) is not none)
  claim if succeeds { @parcels.has(tray) and @tip_of(tray) is none }

  // **Laps.** If it's the manual chute that fails, the cages get another turn. A failure at a cage
  // doesn't give back the extra lap. After `max_laps`, it leaves the parcel to try cages only while
  // manual handling is full.
  claim if succeeds {
    was = (old @parcels)[tray]
    @parcels[tray].cage_access
      == if was.tip == :manual {
        :unrestricted
      } else if has_used_extra_lap(was) {
        :barred_by_extra_lap
      } else if was.laps >= @manual.plan.max_laps {
        :only_while_manual_is_full
      } else {
        :unrestricted
      }
  }

  claim @only_changed_tray(old self, tray)

  if not @track.has(tray) { fail :no_such_tray }
  edit parcel = @parcels.get(tray) else fail :tray_empty
  exit = parcel.tip else fail :no_tip
  parcel.cage_access = @manual.access_after_failure(parcel, exit)
  @end_tip(tray)
}

// Reports that a parcel has left its tray with no confirmed drop, as when it falls off or is lifted
// off by hand. It goes on no list.
export fn Sorter.parcel_lost(edit self, tray: Int) fails Refusal {
  claim succeeds == old @parcels.has(tray)
  claim if succeeds { not @parcels.has(tray) }
  claim @only_changed_tray(old self, tray)

  if not @track.has(tray) { fail :no_such_tray }
  if not @parcels.has(tray) { fail :tray_empty }
  @unload(tray)
}

// Reports that the staff have taken some parcels out of manual handling, which makes room for more.
export fn Sorter.clear_manual(edit self, count: Int) fails Refusal {
  claim succeeds == (0 <= count <= old @manual.held)
  claim if succeeds { @manual.held == old @manual.held - count }

  @manual.clear(count)
}
