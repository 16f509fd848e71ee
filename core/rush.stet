// The first turns at borrowing, which go to the rushed destinations that are short of room.

part of lending

fn serves_rush(chute: Chute, waiting: Demands, dock: Dock) -> Bool {
  chute.destination is some(served) and dock.rush(served) is not none and waiting.has(served)
}

// A rushed destination's turn. The fields are compared in order, and the least turn is the first.
type Turn {
  moves_left: MovesLeft,

  // This is its shortfall, negated.
  spare_room: i128,
  destination: Destination,
  may_seal: Bool,
  reach: Int,
}

Turn is Ordered

// Returns the cheapest loan for the first turn on which there's a chute that may be had.
fn LendingPlan.rushed_loan(
  self,
  shortfalls: Shortfalls,
  waiting: Demands,
  dock: Dock,
  held_back: Set<Destination>,
  any_cage: Shortlist,
  unused_cage: Shortlist,
  lap: Distance,
  find_riders: pure fn() -> List<Rider>,
) -> Loan? {
  proved require every destination, shortfall in shortfalls {
    shortfall <= 0 or waiting.has(destination)
  }

  claim if result is some(loan) {
    is_on_offer(loan, waiting, dock, held_back, any_cage, unused_cage)
  }

  var best: (Turn, Loan)? = none, pressed = Map<Destination, Turn>()
  for destination, shortfall in shortfalls {
    invariant if best is some((_, loan)) {
      is_on_offer(loan, waiting, dock, held_back, any_cage, unused_cage)
    }

    invariant every _, turn in pressed { is_rushed_turn(turn, waiting, dock, held_back) }

    if shortfall <= 0 { continue }
    moves_left = dock.rush(destination) else continue
    if best is some((first, _)) and first.moves_left < moves_left { continue }

    may_seal = moves_left > @cage_change_moves and not held_back.has(destination)
    reach = waiting[destination].reach
    offer = (if may_seal { any_cage } else { unused_cage }).cheapest_within(reach) else continue
    turn = Turn { moves_left, spare_room: -shortfall, destination, may_seal, reach }

    // With a lap or more left, a parcel is in time wherever it is.
    if moves_left < lap {
      pressed[destination] = turn
    } else if best is not some((first, _)) or turn < first {
      best = (turn, Loan { chute: offer.chute, destination })
    }
  }

  if not pressed.is_empty() {
    loan = pressed_loan(pressed, any_cage, unused_cage, lap, find_riders())
    if loan is not none { return loan }
  }

  (try best).1
}

// The loan is for a rushed destination, and is one of the offers within its reach. If the
// destination is held back, it's of an unused cage.
spec fn is_on_offer(
  loan: Loan,
  waiting: Demands,
  dock: Dock,
  held_back: Set<Destination>,
  any_cage: Shortlist,
  unused_cage: Shortlist,
) -> Bool {
  demand = waiting.get(loan.destination) else return false
  dock.rush(loan.destination) is not none
    and (unused_cage.offers_chute(loan.chute, demand.reach)
      or (any_cage.offers_chute(loan.chute, demand.reach) and not held_back.has(loan.destination)))
}

spec fn Shortlist.offers_chute(self, chute: Int, reach: Int) -> Bool {
  any offer in @nearest_first { offer.chute == chute and offer.distance <= reach }
}

spec fn is_rushed_turn(
  turn: Turn,
  waiting: Demands,
  dock: Dock,
  held_back: Set<Destination>,
) -> Bool {
  dock.rush(turn.destination) is not none
    and waiting.get(turn.destination)?.reach == turn.reach
    and not (turn.may_seal and held_back.has(turn.destination))
}

// The same for turns with less than a lap left, where it matters where each parcel is.
fn pressed_loan(
  turns: Map<Destination, Turn>,
  any_cage: Shortlist,
  unused_cage: Shortlist,
  lap: Distance,
  riders: [Rider],
) -> Loan? {
  claim if result is some(loan) {
    any _, turn in turns {
      turn.destination == loan.destination
        and (if turn.may_seal { any_cage } else { unused_cage }).offers_chute(
          loan.chute, turn.reach,
        )
    }
  }

  var first: Turn? = none
  for rider in riders {
    invariant if first is some(chosen) {
      any _, turn in turns { turn == chosen }
    }

    turn = turns.get(rider.destination) else continue
    if first is some(earlier) and earlier <= turn { continue }
    shortlist = if turn.may_seal { any_cage } else { unused_cage }
    if rider.stretches(turn.moves_left, lap).any(stretch => shortlist.has_any_on(stretch)) {
      first = turn
    }
  }

  turn = try first
  var stretches = List<Stretch>()
  for rider in riders {
    if rider.destination == turn.destination {
      stretches.extend(rider.stretches(turn.moves_left, lap))
    }
  }

  shortlist = if turn.may_seal { any_cage } else { unused_cage }
  offer = try shortlist.cheapest_on(stretches, turn.reach)
  Loan { chute: offer.chute, destination: turn.destination }
}

fn Shortlist.has_any_on(self, stretch: Stretch) -> Bool {
  at = @nearest_first.partition_point(offer => offer.distance < stretch.near)
  @nearest_first.get(at) is some(offer) and offer.distance <= stretch.far
}

// Returns the cheapest offer within reach that's on any of the stretches. It looks at each offer
// once, however much they overlap.
fn Shortlist.cheapest_on(self, take stretches: List<Stretch>, reach: Int) -> Offer? {
  claim if result is some(offer) { @nearest_first.has(offer) and offer.distance <= reach }

  stretches.sort_by_int(stretch => stretch.near)
  var cheapest: Offer? = none, at = 0
  for offer in @nearest_first {
    if offer.distance > reach { break }
    while at < stretches.size and stretches[at].far < offer.distance { at += 1 }
    stretch = stretches.get(at) else break
    if stretch.near <= offer.distance and (cheapest is not some(least) or offer < least) {
      cheapest = offer
    }
  }

  cheapest
}
