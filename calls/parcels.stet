// The calls that say what is on each tray, and where it should go.

part of sorter

// Reports that a parcel was put on a tray. It counts as unread until `read_label` is called.
export fn Sorter.load(edit self, tray: Int) fails Refusal {
  claim succeeds == (@track.has(tray) and not old @parcels.has(tray))
  claim if succeeds {
    @parcels.get(tray) == Parcel {
      barcode: none,
      label_destination: none,
      second_barcode: none,
      laps: 0,
      tip: none,
      has_late_correction: false,
      cage_access: :unrestricted,
    }
  }

  claim @only_changed_tray(old self, tray)

  if not @track.has(tray) { fail :no_such_tray }
  if @parcels.has(tray) { fail :tray_occupied }
  @parcels[tray] = Parcel {}
}

// Reports a label that was read. The destination is none if only the barcode could be made out. A
// scan that read nothing needs no report.
export fn Sorter.read_label(edit self, tray: Int, barcode: [u8], destination: Destination?)
    fails Refusal {
  claim succeeds == (old @parcels.has(tray) and barcode.size > 0)

  // **Destinations.** The first barcode is kept, with the last destination that was read with it.
  // Any other barcode disputes the tray, for good, and the first such one is kept too.
  claim if succeeds {
    (old @parcels).get(tray) is some(was)
      and if was.barcode is none or was.barcode == barcode {
        @parcels.get(tray)
          == Parcel { ..was, barcode, label_destination: destination else was.label_destination }
      } else {
        @parcels.get(tray) == Parcel { ..was, second_barcode: was.second_barcode else barcode }
      }
  }

  // A parcel is never sent on the strength of another barcode than the one that was last seen.
  claim if succeeds and @current_destination(@parcels[tray]) is not none {
    @parcels[tray].barcode == barcode
  }

  claim @only_changed_tray(old self, tray)

  if not @track.has(tray) { fail :no_such_tray }
  if barcode.is_empty() { fail :empty_barcode }
  edit parcel = @parcels.get(tray) else fail :tray_empty
  parcel.read_label(barcode, destination)
}

// Gives a barcode a destination that outranks its label, until `forget_correction`. The parcel
// needn't have been loaded yet. Returns the cages for which this comes too late: those for another
// destination that the parcel is in or falling toward. Its entries on their lists become misplaced,
// for good, and so does the one that it gets if that fall ends there. A tray with two barcodes is
// found by either. Closed cages aren't searched.
export fn Sorter.correct_address(edit self, barcode: [u8], destination: Destination) -> List<Int>
    fails Refusal {
  claim succeeds == (barcode.size > 0)
  claim if succeeds { @corrections.get(barcode) == destination }
  claim every other: Barcode {
    other == barcode or @corrections.get(other) == (old @corrections).get(other)
  }

  // Every cage for which it's too late is named, and no other.
  claim if succeeds {
    (old self).names_late_cages(result, @chutes.size, barcode, destination)
  }

  // **Lists.** The barcode's entries in those cages are marked, and no list changes otherwise.
  claim if succeeds {
    every number, chute in @chutes {
      was_corrected((old @chutes)[number], chute, barcode, destination)
    }
  }

  // **Lists.** So is each parcel with the barcode that's falling toward one of them, and no other.
  claim if succeeds {
    every tray, parcel in old @parcels {
      (old self).was_marked_if_late(parcel, @parcels.get(tray), barcode, destination)
    }
  }

  // **Lists.** No cage for another destination is left vouching for the parcel.
  claim if succeeds {
    every number, chute in @chutes {
      chute.cage?.destination == destination or not vouches_for(@listed(number), barcode)
    }
  }

  if barcode.is_empty() { fail :empty_barcode }
  @corrections[barcode] = destination
  @mark_wrong_cages(barcode, destination)
}

// Frees a correction that's no longer needed, so that the label counts again. Returns whether there
// was one.
export fn Sorter.forget_correction(edit self, barcode: [u8]) -> Bool {
  claim result == (old @corrections).has(barcode)
  claim every other: Barcode {
    @corrections.get(other) == if other == barcode { none } else { (old @corrections).get(other) }
  }

  @corrections.swap_remove(barcode) is not none
}

// Returns where the parcel on a tray should go, or none if that isn't known or there's no parcel.
export fn Sorter.destination(self, tray: Int) -> Destination? {
  claim result
    == if @parcels.get(tray) is some(parcel) { @current_destination(parcel) } else { none }

  (try @parcels.get(tray)).destination(@corrections)
}
