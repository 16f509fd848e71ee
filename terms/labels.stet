// The terms for the promises about labels and destinations.

part of sorter

// The corrected address if there is one, and otherwise the label's.
spec fn Sorter.current_destination(self, parcel: Parcel) -> Destination? {
  barcode = try parcel.barcode
  if parcel.second_barcode is not none { return none }
  if @corrections.has(barcode) { @corrections.get(barcode) } else { parcel.label_destination }
}

// The barcode is either of those that are kept for a tray.
spec fn was_read_on(parcel: Parcel, barcode: [u8]) -> Bool {
  parcel.barcode == barcode or parcel.second_barcode == barcode
}

spec fn has_same_label(before: Parcel, after: Parcel?) -> Bool {
  after is some(parcel)
    and parcel.barcode == before.barcode
    and parcel.label_destination == before.label_destination
    and parcel.second_barcode == before.second_barcode
}

spec fn Sorter.only_changed_tray(self, before: Sorter, tray: Int) -> Bool {
  every other: Int {
    other == tray or @parcels.get(other) == before.parcels.get(other)
  }
}
