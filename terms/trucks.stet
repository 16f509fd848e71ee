// The terms for the promises about trucks. Those that need only the dock are in core/dock.stet.

part of sorter

// The bookings that were due have become manifests, and these are just their cut-offs.
spec fn Sorter.has_cut_off_due_trucks(self, before: Sorter, cut_offs: [CutOff]) -> Bool {
  @dock.has_moved_on_from(before.dock)
    and (every cut_off in cut_offs { @reports(before, cut_off) })
    and every destination: Destination {
      before.dock.truck_due(destination) is none
        or any cut_off in cut_offs { cut_off.destination == destination }
    }
}

// The truck that takes a cage with the next movement, if that leaves so many parcels falling toward
// it.
spec fn Sorter.taker(self, cage: Cage?, falling: Int) -> Int? {
  was = try cage
  if was.truck is none and was.parcels.size + falling > 0 {
    @dock.truck_due(was.destination)
  } else {
    none
  }
}

spec fn taken_by(cage: Cage?, truck: Int?) -> Cage? {
  was = try cage
  if truck is none { was } else { Cage { ..was, truck, is_sealed: true } }
}

// The cut-off is of a truck that was due. It names the cages that the truck has just taken, and the
// destination's parcels that aren't falling.
spec fn Sorter.reports(self, before: Sorter, cut_off: CutOff) -> Bool {
  before.dock.truck_due(cut_off.destination) == cut_off.truck
    and (every chute: Int {
      cut_off.chutes.has(chute) == (@truck_at(chute) == cut_off.truck)
    })
    and every tray: Int {
      cut_off.trays.has(tray) == @is_riding_for(tray, cut_off.destination)
    }
}

// The truck that has taken the cage under a chute, if one has.
spec fn Sorter.truck_at(self, chute: Int) -> Int? { @chutes.get(chute)?.cage?.truck }

spec fn Sorter.is_riding_for(self, tray: Int, destination: Destination) -> Bool {
  parcel = @parcels.get(tray) else return false
  parcel.tip is none and @current_destination(parcel) == destination
}

// The truck is past its cut-off, its manifest is uncollected, and none of its cages is still open.
spec fn Sorter.is_ready(self, truck: Int) -> Bool {
  @dock.manifests.has(truck) and every chute in @chutes { chute.cage?.truck != truck }
}

// The cages that the destination's booking has gathered, if it has one.
spec fn Sorter.gathered(self, destination: Destination) -> [ClosedCage] {
  if @dock.bookings.get(destination) is some(booking) { booking.cages } else { [] }
}

spec fn Sorter.only_changed_booking(self, before: Sorter, destination: Destination) -> Bool {
  every other: Destination {
    other == destination or @dock.bookings.get(other) == before.dock.bookings.get(other)
  }
}

// Unless it's empty, the cage has joined the truck that took it, or else the one that's booked for
// its destination. It has joined no other, and nothing else about any truck has changed.
spec fn Sorter.has_gathered(self, before: Sorter, cage: Cage) -> Bool {
  (every truck: Int {
    match (before.dock.manifests.get(truck), @dock.manifests.get(truck)) {
      (some(was), some(manifest)) => manifest == Manifest { ..was, cages: manifest.cages }
        and has_added(was.cages, manifest.cages, cage, cage.truck == truck)
      (none, none) => true
      else => false
    }
  })
    and every destination: Destination {
      is_for_it = cage.truck is none and cage.destination == destination
      match (before.dock.bookings.get(destination), @dock.bookings.get(destination)) {
        (some(was), some(booking)) => booking == Booking { ..was, cages: booking.cages }
          and has_added(was.cages, booking.cages, cage, is_for_it)
        (none, none) => true
        else => false
      }
    }
}

spec fn has_added(before: [ClosedCage], after: [ClosedCage], cage: Cage, is_its_own: Bool) -> Bool {
  if not is_its_own or cage.parcels.size == 0 { return after == before }
  closed = after.last() else return false
  closed.cage == cage.id and closed.entries == cage.parcels.size and after == before + [closed]
}

// The truck has more cages than it had, on its manifest or in its booking.
spec fn Sorter.has_gained_cage(self, before: Sorter, truck: Int) -> Bool {
  (@dock.manifests.get(truck)?.cages.size else 0)
      > (before.dock.manifests.get(truck)?.cages.size else 0)
    or any destination, booking in @dock.bookings {
      booking.truck == truck and booking.cages.size > before.gathered(destination).size
    }
}
