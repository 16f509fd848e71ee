// The terms that the sorter's claims use. They follow the spec's words, and call none of the code
// that makes the decisions.

part of sorter

spec fn makes_sense(settings: Settings) -> Bool {
  (every chute in settings.chutes {
    0 <= chute.position < settings.tray_count and chute.cage_capacity >= 1
  })
    and 0 <= settings.manual.position < settings.tray_count
    and settings.manual.capacity >= 0
    and 1 <= settings.manual.max_unread_laps <= settings.manual.max_laps
    and settings.lending.busy_threshold >= 1
    and settings.lending.cage_change_moves >= 1
}

spec fn tipping_toward(parcels: Map<Int, Parcel>, exit: Exit) -> Int {
  parcels.values().count(parcel => parcel.tip == exit)
}

// The tray that was at the origin as many moves ago as the exit is far from it.
spec fn Sorter.tray_over(self, exit: Exit) -> Int {
  position = match exit {
    :chute(number) => @chutes.get(number)?.plan.position else 0
    :manual => @manual.plan.position
  }

  (@track.at_origin - position).floor_mod(@track.tray_count)
}

// The corrected address if there is one, and otherwise the label's.
spec fn Sorter.current_destination(self, parcel: Parcel) -> Destination? {
  barcode = try parcel.barcode
  if parcel.second_barcode is not none { return none }
  if @corrections.has(barcode) { @corrections.get(barcode) } else { parcel.label_destination }
}

// The tray has a parcel that isn't falling yet. The exit has room for it beside those that are, and
// is either manual handling or an open cage for the parcel's current destination. It isn't a cage
// if the parcel is bound for manual handling.
spec fn Sorter.may_tip(self, tray: Int, exit: Exit) -> Bool {
  parcel = @parcels.get(tray) else return false
  if parcel.tip is not none { return false }
  falling = tipping_toward(@parcels, exit)
  :chute(number) = exit else return @has_manual_room()

  chute = @chutes.get(number) else return false
  cage = chute.cage else return false
  not cage.is_sealed
    and cage.parcels.size + falling < chute.plan.cage_capacity
    and cage.destination is not none
    and cage.destination == @current_destination(parcel)
    and not @is_bound_for_manual(parcel)
}

// The parcel has used its extra lap. Or else a cage has failed to take it after its last lap, and
// manual handling has room for it.
spec fn Sorter.is_bound_for_manual(self, parcel: Parcel) -> Bool {
  parcel.has_used_extra_lap or (parcel.is_out_of_tries and @has_manual_room())
}

spec fn Sorter.has_manual_room(self) -> Bool {
  @manual.held + tipping_toward(@parcels, :manual) < @manual.plan.capacity
}

// The parcel, which has just reached the manual chute, would have been tipped there but for its
// unanswered tip into a cage.
spec fn Sorter.uses_extra_lap(self, parcel: Parcel) -> Bool {
  parcel.tip is some(:chute(_)) and @has_had_its_laps(parcel) and @has_manual_room()
}

// The parcel has had its allowed laps. That's sooner if its destination isn't known, and at once
// if its tray has two barcodes.
spec fn Sorter.has_had_its_laps(self, parcel: Parcel) -> Bool {
  parcel.laps >= @manual.plan.max_laps
    or (@current_destination(parcel) is none and parcel.laps >= @manual.plan.max_unread_laps)
    or parcel.second_barcode is not none
}

// The parcel is due for manual handling. Once it has used its extra lap, it stays so, even if it
// gains a destination that would allow it more.
spec fn Sorter.is_due(self, parcel: Parcel) -> Bool {
  @has_had_its_laps(parcel) or parcel.has_used_extra_lap
}

// Why a tray's parcel is still riding once it has passed the manual chute, if it is.
spec fn Sorter.reason_to_stay(self, tray: Int) -> Reason? {
  parcel = try @parcels.get(tray)
  if parcel.tip is not none { return none }
  if @is_due(parcel) { return :manual_full }
  if @current_destination(parcel) is none { :unread } else { :no_cage_yet }
}

spec fn has_no_tray_twice(tips: [Tip]) -> Bool {
  every at, tip in tips {
    every earlier in 0..at { tips[earlier].tray != tip.tray }
  }
}

spec fn Sorter.can_land_at(self, exit: Exit) -> Bool {
  exit is not :chute(number) or @chutes.get(number)?.cage is not none
}

pub spec fn Sorter.has_open_cage(self, chute: Int) -> Bool {
  @chutes.get(chute)?.cage is some(cage) and not cage.is_sealed
}

// The list of the cage that's under a chute. It's empty if there is none.
spec fn Sorter.listed(self, chute: Int) -> [Entry] {
  if @chutes.get(chute)?.cage is some(cage) { cage.parcels } else { [] }
}

// The barcode is either of those that are kept for a tray.
spec fn was_read_on(parcel: Parcel, barcode: [u8]) -> Bool {
  parcel.barcode == barcode or parcel.second_barcode == barcode
}

spec fn is_entry_for(entry: Entry, barcode: [u8]) -> Bool {
  entry.barcode == barcode or entry.second_barcode == barcode
}

// The list says that a parcel with the barcode was rightly sorted.
spec fn vouches_for(list: [Entry], barcode: [u8]) -> Bool {
  any entry in list { is_entry_for(entry, barcode) and not entry.is_misplaced }
}

// The entry's parcel had a tip that was waiting for an answer, and has now left its tray.
spec fn Sorter.has_answered(self, before: Sorter, entry: Entry) -> Bool {
  any tray, parcel in before.parcels {
    parcel.barcode == entry.barcode and parcel.tip is not none and not @parcels.has(tray)
  }
}

// Each entry is still in its place, and at most has gained a mark.
spec fn keeps_entries(before: [Entry], after: [Entry]) -> Bool {
  before.size <= after.size and every at, entry in before {
    after[at] == entry or after[at] == Entry { ..entry, is_misplaced: true }
  }
}

// If the chute's cage is for another destination, its entries for the barcode have been marked.
// Nothing else has changed.
spec fn was_corrected(
  before: Chute,
  after: Chute,
  barcode: [u8],
  destination: Destination,
) -> Bool {
  was = before.cage else return after == before
  cage = after.cage else return false
  after == Chute { ..before, cage: Cage { ..was, parcels: cage.parcels } }
    and cage.parcels.size == was.parcels.size
    and every at, entry in was.parcels {
      is_wrong = was.destination != destination and is_entry_for(entry, barcode)
      cage.parcels[at] == Entry { ..entry, is_misplaced: entry.is_misplaced or is_wrong }
    }
}

// If the parcel has the barcode, and is falling toward a cage for another destination, it has been
// marked. Nothing else has changed.
spec fn Sorter.was_marked_if_late(
  self,
  before: Parcel,
  after: Parcel?,
  barcode: [u8],
  destination: Destination,
) -> Bool {
  is_late = was_read_on(before, barcode)
    and before.tip is some(:chute(number))
    and @chutes.get(number)?.cage?.destination != destination
  after == Parcel { ..before, has_late_correction: before.has_late_correction or is_late }
}

// A parcel is sorted only if it was tipped, is known to be for the cage that it lands in, and
// didn't have that cage named as it fell toward it.
spec fn Sorter.landing(self, parcel: Parcel, exit: Exit) -> Landing {
  :chute(number) = exit else return :manual
  if parcel.tip is none or (parcel.tip == exit and parcel.has_late_correction) { return :misplaced }
  destination = @current_destination(parcel) else return :misplaced
  if @chutes.get(number)?.cage?.destination == destination { :sorted } else { :misplaced }
}

// The chute's cage is full or sealed, and nothing is falling toward it.
spec fn Sorter.is_finished(self, number: Int) -> Bool {
  chute = @chutes.get(number) else return false
  cage = chute.cage else return false
  (cage.is_sealed or cage.parcels.size >= chute.plan.cage_capacity)
    and tipping_toward(@parcels, :chute(number)) == 0
}

// A parcel with the barcode is in the chute's cage or falling toward it, and the cage isn't for the
// destination.
spec fn Sorter.is_too_late(self, number: Int, barcode: [u8], destination: Destination) -> Bool {
  cage = @chutes.get(number)?.cage else return false
  cage.destination != destination
    and ((any entry in cage.parcels { is_entry_for(entry, barcode) }) or any _, parcel in @parcels {
      was_read_on(parcel, barcode) and parcel.tip == :chute(number)
    })
}

// These are the numbers of the cages, under the first few chutes, for which a correction is too
// late.
spec fn Sorter.names_late_cages(
  self,
  ids: [Int],
  count: Int,
  barcode: [u8],
  destination: Destination,
) -> Bool {
  every id: Int {
    ids.has(id) == any number in 0..count {
      @chutes.get(number)?.cage?.id == id and @is_too_late(number, barcode, destination)
    }
  }
}

spec fn has_same_label(before: Parcel, after: Parcel?) -> Bool {
  after is some(parcel)
    and parcel.barcode == before.barcode
    and parcel.label_destination == before.label_destination
    and parcel.second_barcode == before.second_barcode
}

spec fn Sorter.only_changed_tray(self, before: Sorter, tray: Int) -> Bool {
  every other: Int {
    other == tray or @parcels.get(other) == before.parcels.get(other)
  }
}

spec fn Sorter.only_changed_chute(self, before: Sorter, chute: Int) -> Bool {
  every other in 0..@chutes.size {
    other == chute or @chutes.get(other) == before.chutes.get(other)
  }
}

// The chutes and their cages are as they were, apart from the one that the loan names.
spec fn Sorter.only_lent_since(self, before: Sorter, loan: Loan?) -> Bool {
  @chutes.size == before.chutes.size
    and (loan is not some(made) or 0 <= made.chute < @chutes.size)
    and every number, chute in @chutes {
      if loan is some(made) and made.chute == number {
        was_lent(before.chutes[number], chute, made.destination)
      } else {
        chute.destination == before.chutes[number].destination
          and chute.cage == before.chutes[number].cage
      }
    }
}

// The same, except that a movement's cut-offs have taken their cages. None of those was lent.
spec fn Sorter.only_cut_off_or_lent_since(self, before: Sorter, loan: Loan?) -> Bool {
  @chutes.size == before.chutes.size
    and (loan is not some(made) or 0 <= made.chute < @chutes.size)
    and every number, chute in @chutes {
      was = before.chutes[number]
      truck = before.taker(was.cage, chute.falling)
      if loan is some(made) and made.chute == number {
        truck is none and was_lent(was, chute, made.destination)
      } else {
        chute.destination == was.destination and chute.cage == taken_by(was.cage, truck)
      }
    }
}

// The truck that takes a cage with the next movement, if that leaves so many parcels falling toward
// it.
spec fn Sorter.taker(self, cage: Cage?, falling: Int) -> Int? {
  was = try cage
  if was.truck is none and was.parcels.size + falling > 0 {
    @dock.truck_due(was.destination)
  } else {
    none
  }
}

spec fn taken_by(cage: Cage?, truck: Int?) -> Cage? {
  was = try cage
  if truck is none { was } else { Cage { ..was, truck, is_sealed: true } }
}

// The cut-off is of a truck that was due. It names the cages that the truck has just taken, and the
// destination's parcels that aren't falling.
spec fn Sorter.reports(self, before: Sorter, cut_off: CutOff) -> Bool {
  before.dock.truck_due(cut_off.destination) == cut_off.truck
    and (every chute: Int {
      cut_off.chutes.has(chute) == (@truck_at(chute) == cut_off.truck)
    })
    and every tray: Int {
      cut_off.trays.has(tray) == @is_riding_for(tray, cut_off.destination)
    }
}

// The truck that has taken the cage under a chute, if one has.
spec fn Sorter.truck_at(self, chute: Int) -> Int? { @chutes.get(chute)?.cage?.truck }

spec fn Sorter.is_riding_for(self, tray: Int, destination: Destination) -> Bool {
  parcel = @parcels.get(tray) else return false
  parcel.tip is none and @current_destination(parcel) == destination
}

// The truck is past its cut-off, its manifest is uncollected, and none of its cages is still open.
spec fn Sorter.is_ready(self, truck: Int) -> Bool {
  @dock.manifests.has(truck) and every chute in @chutes { chute.cage?.truck != truck }
}

// The cages that the destination's booking has gathered, if it has one.
spec fn Sorter.gathered(self, destination: Destination) -> [ClosedCage] {
  if @dock.bookings.get(destination) is some(booking) { booking.cages } else { [] }
}

spec fn Sorter.only_changed_booking(self, before: Sorter, destination: Destination) -> Bool {
  every other: Destination {
    other == destination or @dock.bookings.get(other) == before.dock.bookings.get(other)
  }
}

// Unless it's empty, the cage has joined the truck that took it, or else the one that's booked for
// its destination. It has joined no other, and nothing else about any truck has changed.
spec fn Sorter.has_gathered(self, before: Sorter, cage: Cage) -> Bool {
  (every truck: Int {
    match (before.dock.manifests.get(truck), @dock.manifests.get(truck)) {
      (some(was), some(manifest)) => manifest == Manifest { ..was, cages: manifest.cages }
        and has_added(was.cages, manifest.cages, cage, cage.truck == truck)
      (none, none) => true
      else => false
    }
  })
    and every destination: Destination {
      is_for_it = cage.truck is none and cage.destination == destination
      match (before.dock.bookings.get(destination), @dock.bookings.get(destination)) {
        (some(was), some(booking)) => booking == Booking { ..was, cages: booking.cages }
          and has_added(was.cages, booking.cages, cage, is_for_it)
        (none, none) => true
        else => false
      }
    }
}

spec fn has_added(before: [ClosedCage], after: [ClosedCage], cage: Cage, is_its_own: Bool) -> Bool {
  if not is_its_own or cage.parcels.size == 0 { return after == before }
  closed = after.last() else return false
  closed.cage == cage.id and closed.entries == cage.parcels.size and after == before + [closed]
}

// The truck has more cages than it had, on its manifest or in its booking.
spec fn Sorter.has_gained_cage(self, before: Sorter, truck: Int) -> Bool {
  (@dock.manifests.get(truck)?.cages.size else 0)
      > (before.dock.manifests.get(truck)?.cages.size else 0)
    or any destination, booking in @dock.bookings {
      booking.truck == truck and booking.cages.size > before.gathered(destination).size
    }
}

// The destination has a waiting parcel, and at most its rush length is left until its cut-off.
spec fn Sorter.is_rushed(self, destination: Destination?) -> Bool {
  served = destination else return false
  booking = @dock.bookings.get(served) else return false
  booking.cut_off - @dock.now <= booking.rush_length and @has_waiting(served)
}

spec fn Sorter.has_waiting(self, destination: Destination) -> Bool {
  any _, parcel in @parcels {
    parcel.tip is none
      and not @is_bound_for_manual(parcel)
      and @current_destination(parcel) == destination
  }
}

// Some parcel that isn't falling, or bound for manual handling, is for the destination, and can
// still reach the position.
spec fn Sorter.is_awaited(self, destination: Destination, position: Int) -> Bool {
  any tray, parcel in @parcels {
    parcel.tip is none
      and not @is_bound_for_manual(parcel)
      and @current_destination(parcel) == destination
      and @can_reach(tray, parcel, position)
  }
}

// The parcel will go around again, or else it gets to the position no later than to manual
// handling.
spec fn Sorter.can_reach(self, tray: Int, parcel: Parcel, position: Int) -> Bool {
  parcel.laps + 1 < @manual.plan.max_laps
    or not @has_manual_room()
    or @next_arrival(tray, position) <= @next_arrival(tray, @manual.plan.position)
}

// In how many moves the tray will be at the position. That's a whole lap if it's there now.
spec fn Sorter.next_arrival(self, tray: Int, position: Int) -> Int {
  (tray + position - @track.at_origin - 1).floor_mod(@track.tray_count) + 1
}

// The chute isn't reserved, and had an unsealed cage. That takes the new destination if no parcel
// is in it or falling toward it, and is otherwise sealed.
spec fn was_lent(before: Chute, after: Chute, destination: Destination) -> Bool {
  was = before.cage else return false
  cage = after.cage else return false
  is_unused = was.parcels.size + after.falling == 0
  before.plan.reserved_for is none
    and not was.is_sealed
    and after.destination == destination
    and cage.destination == (if is_unused { some(destination) } else { was.destination })
    and cage.is_sealed == not is_unused
    and cage.truck == was.truck
    and sealed_for(after) == (if is_unused { none } else { some(destination) })
}

// The destination whose loan sealed the chute's cage, if a loan did. Only that leaves a cage under
// a chute that has another destination.
spec fn sealed_for(chute: Chute) -> Destination? {
  cage = try chute.cage
  if cage.is_sealed and cage.destination != chute.destination { chute.destination } else { none }
}

spec fn keeps_cage(before: Chute, after: Chute) -> Bool {
  was = before.cage else return true
  cage = after.cage else return false
  cage.id == was.id
    and (cage.truck == was.truck or was.truck is none)
    and (cage.destination == was.destination
      or was.parcels.size + before.falling + after.falling == 0)
}

spec fn keeps_seal(before: Chute, after: Chute) -> Bool {
  before.cage?.is_sealed != true or after.cage?.is_sealed == true
}

// Each tray that one of the first few chutes could take has been tipped there, or at a lower one.
spec fn Sorter.has_served_chutes(self, before: Sorter, count: Int) -> Bool {
  every number in 0..count {
    if before.may_tip(@tray_over(:chute(number)), :chute(number)) {
      @tip_of(@tray_over(:chute(number))) is some(:chute(chosen)) and chosen <= number
    }
  }
}

// This is a step in the proof of `advance`. Nothing that bears on a tip has changed, except that
// these were ordered into cages, as was allowed.
spec fn Sorter.only_tipped_since(self, before: Sorter, tips: [Tip]) -> Bool {
  @track == before.track
    and @manual == before.manual
    and identical(@corrections, before.corrections)
    and identical(@dock, before.dock)
    and @chutes.size == before.chutes.size
    and (every number, chute in @chutes {
      chute.plan == before.chutes[number].plan
        and chute.destination == before.chutes[number].destination
        and chute.cage == before.chutes[number].cage
        and chute.falling >= before.chutes[number].falling
    })
    and (every tray: Int { @parcels.has(tray) == before.parcels.has(tray) })
    and (every tray, parcel in @parcels {
      identical(parcel, Parcel { ..before.parcels[tray], tip: parcel.tip })
        and (parcel.tip == before.parcels[tray].tip or any tip in tips { tip.tray == tray })
    })
    and has_no_tray_twice(tips)
    and (every tip in tips {
      tip.exit is :chute(_)
        and tip.tray == before.tray_over(tip.exit)
        and before.may_tip(tip.tray, tip.exit)
        and @tip_of(tip.tray) == tip.exit
    })
}

// These are steps in the proof of `cut_off_trucks`, which has each destination's truck in a map.
spec fn taker_among(chute: Chute, trucks: Map<Destination, Int>) -> Int? {
  cage = try chute.cage
  if cage.truck is not none or cage.parcels.size + chute.falling == 0 { return none }
  trucks.get(try cage.destination)
}

spec fn after_cut_offs(chute: Chute, trucks: Map<Destination, Int>) -> Chute {
  Chute { ..chute, cage: taken_by(chute.cage, taker_among(chute, trucks)) }
}

// Each of the first few chutes whose cage is taken is listed under the cage's destination.
spec fn names_taken(
  taken: Map<Destination, List<Int>>,
  chutes: [Chute],
  count: Int,
  trucks: Map<Destination, Int>,
) -> Bool {
  every destination: Destination {
    every number: Int {
      is_under(taken, destination, number)
        == (number < count
          and chutes.get(number) is some(chute)
          and chute.cage?.destination == destination
          and taker_among(chute, trucks) is not none)
    }
  }
}

spec fn is_under(
  groups: Map<Destination, List<Int>>,
  destination: Destination,
  number: Int,
) -> Bool {
  groups.get(destination) is some(group) and group.has(number)
}
