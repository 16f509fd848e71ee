// Chooses when a chute should change destination. This is only policy: whatever it chooses, a
// parcel is still tipped only into a cage for its own destination.

import ./chute { Chute }
import ./parcel { Destination }
import ./refusal { Refusal }

pub data LendingPlan {
  // A part-filled cage is closed early only for a destination that needs its chute more, by at
  // least this many parcels. Raise it for fuller cages, and lower it for less manual handling.
  busy_threshold: Int,

  // How many tray movements a cage change may take. After that the chute isn't counted on, and its
  // destination can borrow another. It seals no second cage while one that it sealed is there.
  cage_change_moves: Int,
}

pub fn LendingPlan.check(self) fails Refusal {
  if @busy_threshold < 1 or @cage_change_moves < 1 { fail :bad_lending }
}

// A chute's change of destination.
pub data Loan { chute: Int, destination: Destination }

// Each destination would take the cheapest chute that it may have. Returns that loan for the
// neediest destination for which it's worth the cost.
// `waiting` has the number of parcels that are riding the loop for each destination.
pub fn LendingPlan.choose(self, chutes: [Chute], waiting: Map<Destination, Size>) -> Loan? {
  proved require @busy_threshold >= 1 and every chute in chutes { chute.plan.cage_capacity >= 1 }

  claim if result is some(loan) { is_allowed(loan, chutes, waiting) }

  shortfalls = @shortfalls(chutes, waiting)
  var cheapest: Offer? = none, cheapest_unused: Offer? = none
  for number, chute in chutes {
    invariant if cheapest is some(least) { is_sound(least, chutes, shortfalls) }
    invariant if cheapest_unused is some(least) {
      is_sound(least, chutes, shortfalls) and chutes[least.chute].is_unused()
    }

    if not chute.can_be_lent() { continue }
    offer = Offer { cost: @cost(chute, shortfalls), chute: number }
    if cheapest is not some(least) or offer < least { cheapest = offer }
    if chute.is_unused() and (cheapest_unused is not some(least) or offer < least) {
      cheapest_unused = offer
    }
  }

  lowest_cost = (try cheapest).cost.parcels
  held_back = held_back_destinations(chutes)
  var best: (i128, Loan)? = none
  for destination, shortfall in shortfalls {
    invariant if best is some((_, loan)) { is_allowed(loan, chutes, waiting) }

    if shortfall < lowest_cost { continue }

    // A tie goes to the lowest number.
    if best is some((most, loan)) and (shortfall, loan.destination) < (most, destination) {
      continue
    }

    offer = (if held_back.has(destination) { cheapest_unused } else { cheapest }) else continue
    if shortfall >= offer.cost.parcels {
      best = (shortfall, Loan { chute: offer.chute, destination })
    }
  }

  (try best).1
}

// The chute can be lent, and to a new destination that has a parcel waiting. If that seals its
// cage, no other is sealed for the destination.
spec fn is_allowed(loan: Loan, chutes: [Chute], waiting: Map<Destination, Size>) -> Bool {
  chute = chutes.get(loan.chute) else return false
  chute.can_be_lent()
    and chute.destination != loan.destination
    and waiting.has(loan.destination)
    and (chute.is_unused() or not is_held_back(loan.destination, chutes))
}

spec fn is_held_back(destination: Destination, chutes: [Chute]) -> Bool {
  any chute in chutes {
    chute.is_sealed_by_loan() and chute.destination == destination
  }
}

// Returns the destinations that may seal no cage, because one that they sealed is still there.
// Otherwise one parcel could seal every cage while the staff are away.
fn held_back_destinations(chutes: [Chute]) -> Set<Destination> {
  claim every destination: Destination {
    result.has(destination) == is_held_back(destination, chutes)
  }

  var destinations = Set<Destination>()
  for chute in chutes {
    if chute.is_sealed_by_loan() and chute.destination is some(borrower) {
      destinations.add(borrower)
    }
  }

  destinations
}

// A chute that can be lent. The fields are compared in order, and the least offer is the cheapest.
type Offer { cost: Cost, chute: Int }

Offer is Ordered

// The chute can be lent, and costs too much for its own destination, or for one that isn't short.
spec fn is_sound(offer: Offer, chutes: [Chute], shortfalls: Shortfalls) -> Bool {
  chute = chutes.get(offer.chute) else return false
  chute.can_be_lent()
    and offer.cost.parcels > 0
    and (chute.destination is not some(lender)
      or offer.cost.parcels > (shortfalls.get(lender) else 0))
}

// For each destination, the parcels that are waiting, less a cageful for each chute that it can
// count on. That's negative if it has room to spare.
type Shortfalls = Map<Destination, i128>

fn LendingPlan.shortfalls(self, chutes: [Chute], waiting: Map<Destination, Size>) -> Shortfalls {
  proved require every chute in chutes { chute.plan.cage_capacity >= 1 }

  claim every destination, shortfall in result { shortfall <= 0 or waiting.has(destination) }

  var shortfalls = Shortfalls()
  for destination, count in waiting { shortfalls[destination] = count }
  for chute in chutes {
    if chute.destination is some(destination) and chute.moves_blocked <= @cage_change_moves {
      shortfalls.get_or_insert(destination, 0) -= chute.plan.cage_capacity
    }
  }

  shortfalls
}

// What it costs to take a chute from its destination. The fields are compared in order.
type Cost {
  // The shortfall that would justify it.
  parcels: i128,

  // The places that go unused if its cage has to be closed early.
  wasted_room: Int,
}

Cost is Ordered

fn LendingPlan.cost(self, chute: Chute, shortfalls: Shortfalls) -> Cost {
  // The borrower has to be shorter than the lender would become, or the chute would be lent back.
  var stranded: i128 = 0
  if chute.destination is some(lender) and shortfalls.get(lender) is some(shortfall) {
    stranded = max(shortfall + chute.plan.cage_capacity, 0)
  }

  // A busy chute has few parcels waiting just because it keeps taking them.
  loss = stranded + chute.recent_tips
  if chute.is_unused() { return Cost { parcels: loss + 1, wasted_room: 0 } }
  Cost { parcels: loss + @busy_threshold, wasted_room: chute.room() }
}
