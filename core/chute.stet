// A chute, and the cage that stands under it.

import ./parcel { Barcode, Destination, Parcel }
import ./refusal { Refusal }

pub data ChutePlan {
  // Two chutes may share a position, one on each side of the loop.
  position: Int,

  // A reserved chute always serves this destination. The others are lent.
  reserved_for: Destination?,

  // The most parcels that are tipped into one cage.
  cage_capacity: Int,
}

// A parcel on a cage's list.
pub data Entry {
  // This is none only for an unread parcel that fell in by accident.
  barcode: Barcode?,

  // The second different barcode that was read on its tray, which may have held two parcels.
  second_barcode: Barcode?,

  // When its drop was confirmed, the parcel wasn't known to be for this cage's destination, or had
  // no tip waiting for an answer. Or else a correction has named this cage for it, as it fell or
  // since, so it may have been pulled out.
  is_misplaced: Bool,
}

fn Entry.has_barcode(self, barcode: [u8]) -> Bool {
  @barcode == barcode or @second_barcode == barcode
}

// A cage's contents list, in the order in which the drops were confirmed.
pub data Contents {
  cage: Int,

  // This is none if the cage's chute was never given a destination.
  destination: Destination?,
  parcels: List<Entry>,

  // The truck that the cage joined as it was closed. With none, it's on no manifest, as is every
  // empty cage. Booking again hands it on to the new truck, and canceling leaves it on no manifest.
  truck: Int?,
}

pub data Cage {
  id: Int,
  destination: Destination?,
  parcels: List<Entry> = [],

  // No more tips are ordered into a sealed cage.
  is_sealed: Bool = false,

  // The truck whose cut-off took it.
  truck: Int? = none,
}

// Marks every entry for the barcode as misplaced, and returns whether there is one.
pub fn Cage.mark_misplaced(edit self, barcode: [u8]) -> Bool {
  claim result == any entry in old @parcels { entry.has_barcode(barcode) }
  claim self == Cage { ..old self, parcels: @parcels } and @parcels.size == old @parcels.size
  claim every at, entry in old @parcels {
    @parcels[at]
      == Entry { ..entry, is_misplaced: entry.is_misplaced or entry.has_barcode(barcode) }
  }

  var is_listed = false
  for edit entry in @parcels {
    if entry.has_barcode(barcode) {
      entry.is_misplaced = true
      is_listed = true
    }
  }

  is_listed
}

pub data Chute {
  plan: ChutePlan,

  // The destination that the next cage will have.
  destination: Destination?,
  cage: Cage? = none,

  // The tips toward this chute that haven't been answered. Each holds a place in the cage.
  falling: Size = 0,

  // The tips since it was last lent. This is halved once a lap, so that old tips fade.
  recent_tips: Size = 0,

  // For how many movements in a row it has had no room.
  moves_blocked: Size = 0,
}

pub fn Chute.new(plan: ChutePlan) -> Chute { Chute { plan, destination: plan.reserved_for } }

// Returns how many more tips the cage can take.
pub fn Chute.room(self) -> Int {
  cage = @cage else return 0
  taken = cage.parcels.size + @falling
  if cage.is_sealed or taken >= @plan.cage_capacity { 0 } else { @plan.cage_capacity - taken }
}

pub fn Chute.accepts(self, destination: Destination) -> Bool {
  @room() > 0 and @cage?.destination == destination
}

// Returns whether the cage takes no more parcels, and can be closed.
pub fn Chute.needs_cage_change(self) -> Bool {
  @cage is not none and @room() == 0 and @falling == 0
}

// Returns whether no parcel is in the cage or falling toward it.
pub fn Chute.is_unused(self) -> Bool { @falling == 0 and @cage?.parcels.size == 0 }

// A chute that's waiting for a cage may be out of service, so it's left until it has one.
pub fn Chute.can_be_lent(self) -> Bool { @plan.reserved_for is none and @room() > 0 }

// An unused cage changes destination with its chute. Any other is sealed, and keeps its own.
pub fn Chute.lend(edit self, destination: Destination) {
  is_unused = @is_unused()
  if edit @cage is some(cage) {
    if is_unused { cage.destination = destination } else { cage.is_sealed = true }
  }

  @destination = destination
  @recent_tips = 0
}

// Returns whether a loan has sealed the cage, so that the chute's destination is waiting for it to
// be changed.
pub fn Chute.is_sealed_by_loan(self) -> Bool {
  @cage is some(cage) and cage.destination != @destination
}

// Takes and seals the cage for its destination's truck, if that's one of these. It leaves an unused
// cage, and one that an earlier truck took. Returns the destination if it took the cage.
pub fn Chute.cut_off(edit self, trucks: Map<Destination, Int>) -> Destination? {
  if @is_unused() { return none }
  edit cage = @cage else return none
  if cage.truck is not none { return none }
  cage.truck = try trucks.get(try cage.destination)
  cage.is_sealed = true
  cage.destination
}

pub fn Chute.note_movement(edit self, is_new_lap: Bool) {
  if @room() > 0 { @moves_blocked = 0 } else { @moves_blocked += 1 }
  if is_new_lap { @recent_tips /= 2 }
}

// Lists a parcel that has landed in the cage, and returns whether the list vouches for it.
pub fn Chute.receive(
  edit self,
  parcel: Parcel,
  destination: Destination?,
  is_in_doubt: Bool,
) -> Bool fails Refusal {
  edit cage = @cage else fail :no_cage
  is_sorted = destination is not none and destination == cage.destination and not is_in_doubt
  cage.parcels.push(Entry {
    barcode: parcel.barcode,
    second_barcode: parcel.second_barcode,
    is_misplaced: not is_sorted,
  })

  is_sorted
}

pub fn Chute.open_cage(edit self, id: Int) fails Refusal {
  if @cage is not none { fail :cage_present }
  @cage = Cage { id, destination: @destination }
}

pub fn Chute.seal_cage(edit self) fails Refusal {
  edit cage = @cage else fail :no_cage
  cage.is_sealed = true
}

pub fn Chute.unseal_cage(edit self) fails Refusal {
  if @cage?.truck is not none { fail :cage_taken }

  // The cage is for the chute's old destination, which only another loan may bring back.
  if @is_sealed_by_loan() { fail :chute_lent }

  edit cage = @cage else fail :no_cage
  cage.is_sealed = false
}

pub fn Chute.close_cage(edit self) -> Cage fails Refusal {
  // A parcel that's falling may yet land in this cage, and would be missing from its list.
  if @falling > 0 { fail :still_falling }

  @cage.take() else fail :no_cage
}
