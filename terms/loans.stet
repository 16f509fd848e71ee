// The terms for the promises about loans.

part of sorter

// The loan takes its chute from no rushed destination. It gives it another one, and a parcel that's
// waiting for that can still reach the chute.
spec fn Sorter.was_loan_allowed(self, before: Sorter, loan: Loan) -> Bool {
  lender = before.chutes[loan.chute].destination
  not @is_rushed(lender)
    and lender != loan.destination
    and @is_awaited(loan.destination, @chutes[loan.chute].plan.position)
}

// The chutes and their cages are as they were, apart from the cages that the movement's cut-offs
// have taken, and the chute that the loan names. No chute is both.
spec fn Sorter.only_cut_off_or_lent_since(self, before: Sorter, loan: Loan?) -> Bool {
  @chutes.size == before.chutes.size
    and (loan is not some(made) or 0 <= made.chute < @chutes.size)
    and every number, chute in @chutes {
      was = before.chutes[number]
      truck = before.taker(was.cage, chute.falling)
      if loan is some(made) and made.chute == number {
        truck is none and was_lent(was, chute, made.destination)
      } else {
        chute.destination == was.destination and chute.cage == taken_by(was.cage, truck)
      }
    }
}

// The chute isn't reserved, and had an unsealed cage. That takes the new destination if no parcel
// is in it or falling toward it, and is otherwise sealed.
spec fn was_lent(before: Chute, after: Chute, destination: Destination) -> Bool {
  was = before.cage else return false
  cage = after.cage else return false
  is_unused = was.parcels.size + after.falling == 0
  before.plan.reserved_for is none
    and not was.is_sealed
    and after.destination == destination
    and cage.destination == (if is_unused { some(destination) } else { was.destination })
    and cage.is_sealed == not is_unused
    and cage.truck == was.truck
    and sealed_for(after) == (if is_unused { none } else { some(destination) })
}

// The destination whose loan sealed the chute's cage, if a loan did. Only that leaves a cage under
// a chute that has another destination.
spec fn sealed_for(chute: Chute) -> Destination? {
  cage = try chute.cage
  if cage.is_sealed and cage.destination != chute.destination { chute.destination } else { none }
}

// The destination has a waiting parcel, and at most its rush length is left until its cut-off.
spec fn Sorter.is_rushed(self, destination: Destination?) -> Bool {
  served = destination else return false
  booking = @dock.bookings.get(served) else return false
  booking.cut_off - @dock.now <= booking.rush_length and @has_waiting(served)
}

spec fn Sorter.has_waiting(self, destination: Destination) -> Bool {
  any _, parcel in @parcels {
    parcel.tip is none
      and not @is_bound_for_manual(parcel)
      and @current_destination(parcel) == destination
  }
}

// Some parcel that isn't falling, or bound for manual handling, is for the destination, and can
// still reach the position.
spec fn Sorter.is_awaited(self, destination: Destination, position: Int) -> Bool {
  any tray, parcel in @parcels {
    parcel.tip is none
      and not @is_bound_for_manual(parcel)
      and @current_destination(parcel) == destination
      and @can_reach(tray, parcel, position)
  }
}

// The parcel will go around again, or else it gets to the position no later than to manual
// handling.
spec fn Sorter.can_reach(self, tray: Int, parcel: Parcel, position: Int) -> Bool {
  parcel.laps + 1 < @manual.plan.max_laps
    or not @has_manual_room()
    or @next_arrival(tray, position) <= @next_arrival(tray, @manual.plan.position)
}

// In how many moves the tray will be at the position. That's a whole lap if it's there now.
spec fn Sorter.next_arrival(self, tray: Int, position: Int) -> Int {
  (tray + position - @track.at_origin - 1).floor_mod(@track.tray_count) + 1
}
