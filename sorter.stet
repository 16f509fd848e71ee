// Decides where each parcel on a loop of tilting trays should drop. The control program reports
// what its sensors see, and carries out the orders that `advance` returns.

// A panic would abort the control program, so every index and sum has to be proved safe.
must only panic explicitly

import ./core/parcel { Corrections, Destination, Parcel }
import ./core/refusal { Refusal }
import ./core/track { Track }

pub data Settings {
  // This is also the number of positions around the loop.
  tray_count: Int,
}

pub type Sorter {
  track: Track,

  // The parcel on each tray that has one.
  parcels: Map<Int, Parcel> = Map(),
  corrections: Corrections = Map(),
}

// Starts with empty trays. `tray_at_origin` is the tray that's now at position 0.
export fn Sorter.new(settings: Settings, tray_at_origin: Int) -> Sorter fails Refusal {
  Sorter { track: Track(settings.tray_count, tray_at_origin) }
}

// Reports that a parcel was put on a tray. It counts as unread until `read_label` is called.
export fn Sorter.load(edit self, tray: Int) fails Refusal {
  if not @track.has(tray) { fail :no_such_tray }
  if @parcels.has(tray) { fail :tray_occupied }
  @parcels[tray] = Parcel {}
}

// Reports a label that was read. The destination is none if only the barcode could be made out. A
// scan that read nothing needs no report.
export fn Sorter.read_label(edit self, tray: Int, barcode: [u8], destination: Destination?)
    fails Refusal {
  if not @track.has(tray) { fail :no_such_tray }
  if barcode.is_empty() { fail :empty_barcode }
  edit parcel = @parcels.get(tray) else fail :tray_empty
  parcel.read_label(barcode, destination)
}

// Gives a barcode a destination that outranks its label, until `forget_correction`. The parcel
// needn't have been loaded yet.
export fn Sorter.correct_address(edit self, barcode: [u8], destination: Destination) fails Refusal {
  if barcode.is_empty() { fail :empty_barcode }
  @corrections[barcode] = destination
}

// Frees a correction that's no longer needed, so that the label counts again. Returns whether there
// was one.
export fn Sorter.forget_correction(edit self, barcode: [u8]) -> Bool {
  @corrections.swap_remove(barcode) is not none
}

// Returns where the parcel on a tray should go, or none if that isn't known or there's no parcel.
export fn Sorter.destination(self, tray: Int) -> Destination? {
  (try @parcels.get(tray)).destination(@corrections)
}
