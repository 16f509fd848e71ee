// The first turns at borrowing, which go to the rushed destinations that are short of room.

part of lending

// A rushed destination's turn. The fields are compared in order, and the least turn is the first.
type Turn {
  moves_left: MovesLeft,

  // This is its shortfall, negated.
  spare_room: i128,
  destination: Destination,
  may_seal: Bool,
  reach: Int,
}

Turn is Ordered

fn Round.has_rushed_turns(self) -> Bool {
  not @dock.bookings.is_empty()
    and @shortfalls.any(
      (destination, shortfall) => shortfall > 0 and @dock.rush(destination) is not none
    )
}

// Returns the cheapest loan for the first turn on which there's a chute that may be had.
fn Round.rushed_loan(self, offers: Offers, find_riders: pure fn() -> List<Rider>) -> Loan? {
  claim if result is some(loan) { @is_on_offer(loan, offers) }

  var best: (Turn, Loan)? = none, within_a_lap = Map<Destination, Turn>()
  for destination, shortfall in @shortfalls {
    invariant if best is some((_, loan)) { @is_on_offer(loan, offers) }
    invariant every _, turn in within_a_lap { @is_rushed_turn(turn, offers) }

    if shortfall <= 0 { continue }
    moves_left = @dock.rush(destination) else continue
    if best is some((first, _)) and first.moves_left < moves_left { continue }

    may_seal = moves_left > @plan.cage_change_moves and not offers.held_back.has(destination)
    reach = @demands[destination].reach
    offer = offers.open_to(may_seal).cheapest_within(reach) else continue
    turn = Turn { moves_left, spare_room: -shortfall, destination, may_seal, reach }

    // With a lap or more left, a parcel is in time wherever it is.
    if moves_left < @track.tray_count {
      within_a_lap[destination] = turn
    } else if best is not some((first, _)) or turn < first {
      best = (turn, Loan { chute: offer.chute, destination })
    }
  }

  if not within_a_lap.is_empty() {
    loan = loan_within_a_lap(within_a_lap, offers, @track.tray_count, find_riders())
    if loan is not none { return loan }
  }

  (try best).1
}

// These turns have less than a lap left, so it matters where each parcel is. Returns the cheapest
// loan for the first of them on which a parcel can get to a chute by the cut-off.
fn loan_within_a_lap(
  turns: Map<Destination, Turn>,
  offers: Offers,
  tray_count: Distance,
  riders: [Rider],
) -> Loan? {
  claim if result is some(loan) {
    any _, turn in turns {
      turn.destination == loan.destination
        and offers.open_to(turn.may_seal).offers_chute(loan.chute, turn.reach)
    }
  }

  var first: Turn? = none
  for rider in riders {
    invariant if first is some(chosen) {
      any _, turn in turns { turn == chosen }
    }

    turn = turns.get(rider.destination) else continue
    if first is some(earlier) and earlier <= turn { continue }
    shortlist = offers.open_to(turn.may_seal)
    if rider.stretches(turn.moves_left, tray_count).any(stretch => shortlist.has_any_on(stretch)) {
      first = turn
    }
  }

  turn = try first
  var stretches = List<Stretch>()
  for rider in riders {
    if rider.destination == turn.destination {
      stretches.extend(rider.stretches(turn.moves_left, tray_count))
    }
  }

  offer = try offers.open_to(turn.may_seal).cheapest_on(stretches, turn.reach)
  Loan { chute: offer.chute, destination: turn.destination }
}

// The rest are steps in the proof of `choose`. This says that the loan is for a rushed destination,
// and is one of the offers within its reach. If the destination is held back, it's of an unused
// cage.
spec fn Round.is_on_offer(self, loan: Loan, offers: Offers) -> Bool {
  demand = @demands.get(loan.destination) else return false
  @dock.rush(loan.destination) is not none
    and (offers.unused_cage.offers_chute(loan.chute, demand.reach)
      or (offers.any_cage.offers_chute(loan.chute, demand.reach)
        and not offers.held_back.has(loan.destination)))
}

spec fn Shortlist.offers_chute(self, chute: Int, reach: Int) -> Bool {
  any offer in @nearest_first { offer.chute == chute and offer.distance <= reach }
}

spec fn Round.is_rushed_turn(self, turn: Turn, offers: Offers) -> Bool {
  @dock.rush(turn.destination) is not none
    and @demands.get(turn.destination)?.reach == turn.reach
    and not (turn.may_seal and offers.held_back.has(turn.destination))
}
