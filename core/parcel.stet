// What is known about a parcel on a tray, and where it should go.

// The control program chooses the numbers, such as one for each depot.
pub type Destination = Int

// These are bytes and not text, since a scanner can send anything.
pub type Barcode = List<u8>

// The corrected destination of each barcode that has one.
pub type Corrections = Map<Barcode, Destination>

// A place where a parcel can leave the loop.
pub type Exit = chute(Int) | manual

// When a parcel may be tipped into a cage. A falling parcel can't be tipped into manual handling,
// so without these limits a blocked chute could keep it on the loop for ever. It only moves down
// this list, until a failed tip into manual handling makes it unrestricted again.
pub type CageAccess =
  | unrestricted

  // A tip into a cage has failed since the parcel had `max_laps`.
  | only_while_manual_is_full

  // It has used its extra lap. That is, it was due for manual handling, which had room, but passed
  // it while falling toward a cage.
  | barred_by_extra_lap

pub data Parcel {
  barcode: Barcode? = none,
  label_destination: Destination? = none,

  // The second different barcode that was read on the tray. A third isn't kept.
  second_barcode: Barcode? = none,

  // How many times it has reached the manual chute.
  laps: Size = 0,

  // The tip that was ordered and hasn't been answered. Meanwhile the parcel counts as falling.
  tip: Exit? = none,

  // Since that tip was ordered, a correction has named the cage that it's toward.
  has_late_correction: Bool = false,

  cage_access: CageAccess = :unrestricted,
}

pub fn Parcel.read_label(edit self, barcode: [u8], destination: Destination?) {
  if @barcode is some(first) and first != barcode {
    if @second_barcode is none { @second_barcode = copy barcode }
    return
  }

  @barcode = copy barcode
  if destination is not none { @label_destination = destination }
}

// Returns whether two different barcodes were read, so that the tray may hold two parcels.
pub fn Parcel.is_disputed(self) -> Bool { @second_barcode is not none }

pub fn Parcel.has_barcode(self, barcode: [u8]) -> Bool {
  @barcode == barcode or @second_barcode == barcode
}

// Returns whether it may not be in the cage at this exit, though its drop there is confirmed. With
// no tip waiting, the report may be a repeat. After a late correction, the staff may pull it out.
pub fn Parcel.is_in_doubt_at(self, exit: Exit) -> Bool {
  @tip is none or (@has_late_correction and @tip == exit)
}

// Returns where the parcel should go now, or none if that isn't known. A correction outranks the
// label, which still shows the old address each time it passes a scanner.
pub fn Parcel.destination(self, corrections: Corrections) -> Destination? {
  if @is_disputed() { return none }
  barcode = try @barcode
  corrections.get(barcode) else @label_destination
}
