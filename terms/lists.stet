// The terms for the promises about the cages' lists, and what corrections do to them.

part of sorter

// The list of the cage that's under a chute. It's empty if there is none.
spec fn Sorter.listed(self, chute: Int) -> [Entry] {
  if @chutes.get(chute)?.cage is some(cage) { cage.parcels } else { [] }
}

spec fn is_entry_for(entry: Entry, barcode: [u8]) -> Bool {
  entry.barcode == barcode or entry.second_barcode == barcode
}

// The list says that a parcel with the barcode was rightly sorted.
spec fn vouches_for(list: [Entry], barcode: [u8]) -> Bool {
  any entry in list { is_entry_for(entry, barcode) and not entry.is_misplaced }
}

// The entry's parcel had a tip that was waiting for an answer, and has now left its tray.
spec fn Sorter.has_answered(self, before: Sorter, entry: Entry) -> Bool {
  any tray, parcel in before.parcels {
    parcel.barcode == entry.barcode and parcel.tip is not none and not @parcels.has(tray)
  }
}

// Each entry is still in its place, and at most has gained a mark.
spec fn keeps_entries(before: [Entry], after: [Entry]) -> Bool {
  before.size <= after.size and every at, entry in before {
    after[at] == entry or after[at] == Entry { ..entry, is_misplaced: true }
  }
}

// A parcel is sorted only if it was tipped, is known to be for the cage that it lands in, and
// didn't have that cage named as it fell toward it.
spec fn Sorter.landing(self, parcel: Parcel, exit: Exit) -> Landing {
  :chute(number) = exit else return :manual
  if parcel.tip is none or (parcel.tip == exit and parcel.has_late_correction) { return :misplaced }
  destination = @current_destination(parcel) else return :misplaced
  if @chutes.get(number)?.cage?.destination == destination { :sorted } else { :misplaced }
}

// If the chute's cage is for another destination, its entries for the barcode have been marked.
// Nothing else has changed.
spec fn was_corrected(
  before: Chute,
  after: Chute,
  barcode: [u8],
  destination: Destination,
) -> Bool {
  was = before.cage else return after == before
  cage = after.cage else return false
  after == Chute { ..before, cage: Cage { ..was, parcels: cage.parcels } }
    and cage.parcels.size == was.parcels.size
    and every at, entry in was.parcels {
      is_wrong = was.destination != destination and is_entry_for(entry, barcode)
      cage.parcels[at] == Entry { ..entry, is_misplaced: entry.is_misplaced or is_wrong }
    }
}

// If the parcel has the barcode, and is falling toward a cage for another destination, it has been
// marked. Nothing else has changed.
spec fn Sorter.was_marked_if_late(
  self,
  before: Parcel,
  after: Parcel?,
  barcode: [u8],
  destination: Destination,
) -> Bool {
  is_late = was_read_on(before, barcode)
    and before.tip is some(:chute(number))
    and @chutes.get(number)?.cage?.destination != destination
  after == Parcel { ..before, has_late_correction: before.has_late_correction or is_late }
}

// A parcel with the barcode is in the chute's cage or falling toward it, and the cage isn't for the
// destination.
spec fn Sorter.is_too_late(self, number: Int, barcode: [u8], destination: Destination) -> Bool {
  cage = @chutes.get(number)?.cage else return false
  cage.destination != destination
    and ((any entry in cage.parcels { is_entry_for(entry, barcode) }) or any _, parcel in @parcels {
      was_read_on(parcel, barcode) and parcel.tip == :chute(number)
    })
}

// These are the numbers of the cages, under the first few chutes, for which a correction is too
// late.
spec fn Sorter.names_late_cages(
  self,
  ids: [Int],
  count: Int,
  barcode: [u8],
  destination: Destination,
) -> Bool {
  every id: Int {
    ids.has(id) == any number in 0..count {
      @chutes.get(number)?.cage?.id == id and @is_too_late(number, barcode, destination)
    }
  }
}
