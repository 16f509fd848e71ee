// Decides where each parcel on a loop of tilting trays should drop. The control program reports
// what its sensors see, and carries out the orders that `advance` returns.

// A panic would abort the control program, so every index and sum has to be proved safe.
must only panic explicitly

import ./core/chute { Chute, ChutePlan, Contents }
import ./core/parcel { Corrections, Destination, Parcel }
import ./core/refusal { Refusal }
import ./core/track { Track }

pub data Settings {
  // This is also the number of positions around the loop.
  tray_count: Int,

  // A chute's number is its index here.
  chutes: List<ChutePlan>,
}

pub type Sorter {
  track: Track,
  chutes: List<Chute>,

  // The parcel on each tray that has one.
  parcels: Map<Int, Parcel> = Map(),
  corrections: Corrections = Map(),
}

// Starts with empty trays and no cages. `tray_at_origin` is the tray that's now at position 0.
export fn Sorter.new(settings: Settings, tray_at_origin: Int) -> Sorter fails Refusal {
  track = Track(settings.tray_count, tray_at_origin)
  if settings.chutes.any(plan => not track.has(plan.position)) { fail :no_such_position }
  Sorter { track, chutes: settings.chutes.map(plan => Chute(plan)) }
}

// Reports that a parcel was put on a tray. It counts as unread until `read_label` is called.
export fn Sorter.load(edit self, tray: Int) fails Refusal {
  if not @track.has(tray) { fail :no_such_tray }
  if @parcels.has(tray) { fail :tray_occupied }
  @parcels[tray] = Parcel {}
}

// Reports a label that was read. The destination is none if only the barcode could be made out. A
// scan that read nothing needs no report.
export fn Sorter.read_label(edit self, tray: Int, barcode: [u8], destination: Destination?)
    fails Refusal {
  if not @track.has(tray) { fail :no_such_tray }
  if barcode.is_empty() { fail :empty_barcode }
  edit parcel = @parcels.get(tray) else fail :tray_empty
  parcel.read_label(barcode, destination)
}

// Gives a barcode a destination that outranks its label, until `forget_correction`. The parcel
// needn't have been loaded yet.
export fn Sorter.correct_address(edit self, barcode: [u8], destination: Destination) fails Refusal {
  if barcode.is_empty() { fail :empty_barcode }
  @corrections[barcode] = destination
}

// Frees a correction that's no longer needed, so that the label counts again. Returns whether there
// was one.
export fn Sorter.forget_correction(edit self, barcode: [u8]) -> Bool {
  @corrections.swap_remove(barcode) is not none
}

// Returns where the parcel on a tray should go, or none if that isn't known or there's no parcel.
export fn Sorter.destination(self, tray: Int) -> Destination? {
  (try @parcels.get(tray)).destination(@corrections)
}

// Reports that an empty cage was put under a chute. The number is the caller's own, and may be used
// again once the cage is closed.
export fn Sorter.open_cage(edit self, chute: Int, cage: Int) fails Refusal {
  if not 0 <= chute < @chutes.size { fail :no_such_chute }
  if @chutes.any(other => other.cage?.id == cage) { fail :cage_in_use }
  @chutes[chute].open_cage(cage)
}

// Stops tips into a chute's cage, because it has filled up early or someone wants to take it away.
export fn Sorter.seal_cage(edit self, chute: Int) fails Refusal {
  if not 0 <= chute < @chutes.size { fail :no_such_chute }
  @chutes[chute].seal_cage()
}

// Reports that a chute's cage is being taken away, and returns its contents list.
export fn Sorter.close_cage(edit self, chute: Int) -> Contents fails Refusal {
  if not 0 <= chute < @chutes.size { fail :no_such_chute }
  @chutes[chute].close_cage()
}
