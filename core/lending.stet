// Chooses when a chute should change destination. This is only policy: whatever it chooses, a
// parcel is still tipped only into a cage for its own destination.

import ./chute { Chute }
import ./dock { Dock, MovesLeft }
import ./parcel { Destination }
import ./refusal { Refusal }
import ./track { Track }
import ./waiting { Demands, Distance, Rider, Stretch }

part rush

pub data LendingPlan {
  // A part-filled cage is closed early only for a destination that needs its chute more, by at
  // least this many parcels. Raise it for fuller cages, and lower it for less manual handling.
  busy_threshold: Int,

  // How many tray movements a cage change may take. After that the chute isn't counted on, and its
  // destination can borrow another. It seals no second cage while one that it sealed is there.
  cage_change_moves: Int,
}

pub fn LendingPlan.check(self) fails Refusal {
  if @busy_threshold < 1 or @cage_change_moves < 1 { fail :bad_lending }
}

// A chute's change of destination.
pub data Loan { chute: Int, destination: Destination }

// Each destination would take the cheapest chute that it may have. Returns that loan for the first
// rushed destination that's short, or else for the neediest one for which it's worth the cost.
// `lap_end` is the manual chute's position. `find_riders` lists the waiting parcels, which most
// movements can do without.
pub fn LendingPlan.choose(
  self,
  chutes: [Chute],
  waiting: Demands,
  track: Track,
  lap_end: Int,
  dock: Dock,
  find_riders: pure fn() -> List<Rider>,
) -> Loan? {
  proved require @busy_threshold >= 1 and track.has(lap_end)
  proved require every chute in chutes {
    chute.plan.cage_capacity >= 1 and track.has(chute.plan.position)
  }

  claim if result is some(loan) { is_allowed(loan, chutes, waiting, track, lap_end) }
  claim if result is some(loan) { not serves_rush(chutes[loan.chute], waiting, dock) }

  shortfalls = @shortfalls(chutes, waiting)
  var greatest: i128 = 0
  for _, shortfall in shortfalls { greatest = max(greatest, shortfall) }
  has_rushed_turns = not dock.bookings.is_empty()
    and shortfalls.any(
      (destination, shortfall) => shortfall > 0 and dock.rush(destination) is not none
    )

  // A chute that's too dear for everyone is left out, so most movements have nothing to sort.
  var offers = List<Offer>()
  for number, chute in chutes {
    invariant every offer in offers { is_sound(offer, chutes, shortfalls, track, lap_end) }
    invariant every offer in offers { not serves_rush(chutes[offer.chute], waiting, dock) }

    if not chute.can_be_lent() { continue }
    cost = @cost(chute, shortfalls)
    if cost.parcels > greatest and not has_rushed_turns { continue }
    if serves_rush(chute, waiting, dock) { continue }
    offers.push(Offer {
      cost,
      chute: number,
      distance: track.distance(chute.plan.position, lap_end),
    })
  }

  offers.sort_by_int(offer => offer.distance)
  unused_cage = Shortlist(offers.filter(offer => chutes[offer.chute].is_unused()))
  any_cage = Shortlist(offers)
  cheapest = try any_cage.cheapest_within(track.tray_count)
  held_back = held_back_destinations(chutes)
  if has_rushed_turns {
    lap = track.tray_count
    loan =
      @rushed_loan(shortfalls, waiting, dock, held_back, any_cage, unused_cage, lap, find_riders)
    if loan is not none { return loan }
  }

  var best: (i128, Loan)? = none
  for destination, shortfall in shortfalls {
    invariant if best is some((_, loan)) { is_allowed(loan, chutes, waiting, track, lap_end) }
    invariant if best is some((_, loan)) { not serves_rush(chutes[loan.chute], waiting, dock) }

    if shortfall < cheapest.cost.parcels { continue }

    // A tie goes to the lowest number.
    if best is some((most, loan)) and (shortfall, loan.destination) < (most, destination) {
      continue
    }

    shortlist = if held_back.has(destination) { unused_cage } else { any_cage }
    offer = shortlist.cheapest_within(waiting[destination].reach) else continue
    if shortfall >= offer.cost.parcels {
      best = (shortfall, Loan { chute: offer.chute, destination })
    }
  }

  (try best).1
}

// The chute can be lent, and to a new destination that has a parcel within reach of it. If that
// seals its cage, no other is sealed for the destination.
spec fn is_allowed(
  loan: Loan,
  chutes: [Chute],
  waiting: Demands,
  track: Track,
  lap_end: Int,
) -> Bool {
  chute = chutes.get(loan.chute) else return false
  demand = waiting.get(loan.destination) else return false
  chute.can_be_lent()
    and chute.destination != loan.destination
    and (lap_end - chute.plan.position).floor_mod(track.tray_count) <= demand.reach
    and (chute.is_unused() or not is_held_back(loan.destination, chutes))
}

spec fn is_held_back(destination: Destination, chutes: [Chute]) -> Bool {
  any chute in chutes {
    chute.is_sealed_by_loan() and chute.destination == destination
  }
}

// Returns the destinations that may seal no cage, because one that they sealed is still there.
// Otherwise one parcel could seal every cage while the staff are away.
fn held_back_destinations(chutes: [Chute]) -> Set<Destination> {
  claim every destination: Destination {
    result.has(destination) == is_held_back(destination, chutes)
  }

  var destinations = Set<Destination>()
  for chute in chutes {
    if chute.is_sealed_by_loan() and chute.destination is some(borrower) {
      destinations.add(borrower)
    }
  }

  destinations
}

// A chute that can be lent. The fields are compared in order, and the least offer is the cheapest.
type Offer {
  cost: Cost,
  chute: Int,

  // How far it is before the manual chute.
  distance: Int,
}

Offer is Ordered

type Shortlist {
  // All the offers, beginning with the nearest to the manual chute.
  nearest_first: List<Offer>,

  // Those that are cheaper than all that are nearer. It saves each destination from searching all
  // the chutes.
  offers: List<Offer>,
}
  claim every offer in @offers { @nearest_first.has(offer) }

fn Shortlist.new(take nearest_first: List<Offer>) -> Shortlist {
  claim result.nearest_first == old nearest_first

  var offers = List<Offer>()
  for offer in nearest_first {
    if offers.last() is not some(cheapest) or offer < cheapest { offers.push(offer) }
  }

  Shortlist { nearest_first, offers }
}

// Returns the cheapest offer that's at most this far before the manual chute, if there is one.
fn Shortlist.cheapest_within(self, reach: Int) -> Offer? {
  @offers.get(@offers.partition_point(offer => offer.distance <= reach) - 1)
}

// The chute can be lent, and costs too much for its own destination, or for one that isn't short.
spec fn is_sound(
  offer: Offer,
  chutes: [Chute],
  shortfalls: Shortfalls,
  track: Track,
  lap_end: Int,
) -> Bool {
  chute = chutes.get(offer.chute) else return false
  chute.can_be_lent()
    and offer.distance == (lap_end - chute.plan.position).floor_mod(track.tray_count)
    and offer.cost.parcels > 0
    and (chute.destination is not some(lender)
      or offer.cost.parcels > (shortfalls.get(lender) else 0))
}

// For each destination, the parcels that are waiting, less a cageful for each chute that it can
// count on. That's negative if it has room to spare.
type Shortfalls = Map<Destination, i128>

fn LendingPlan.shortfalls(self, chutes: [Chute], waiting: Demands) -> Shortfalls {
  proved require every chute in chutes { chute.plan.cage_capacity >= 1 }

  claim every destination, shortfall in result { shortfall <= 0 or waiting.has(destination) }

  var shortfalls = Shortfalls()
  for destination, demand in waiting { shortfalls[destination] = demand.count }
  for chute in chutes {
    if chute.destination is some(destination) and chute.moves_blocked <= @cage_change_moves {
      shortfalls.get_or_insert(destination, 0) -= chute.plan.cage_capacity
    }
  }

  shortfalls
}

// What it costs to take a chute from its destination. The fields are compared in order.
type Cost {
  // The shortfall that would justify it.
  parcels: i128,

  // The places that go unused if its cage has to be closed early.
  wasted_room: Int,
}

Cost is Ordered

fn LendingPlan.cost(self, chute: Chute, shortfalls: Shortfalls) -> Cost {
  // The borrower has to be shorter than the lender would become, or the chute would be lent back.
  var stranded: i128 = 0
  if chute.destination is some(lender) and shortfalls.get(lender) is some(shortfall) {
    stranded = max(shortfall + chute.plan.cage_capacity, 0)
  }

  // A busy chute has few parcels waiting just because it keeps taking them.
  loss = stranded + chute.recent_tips
  if chute.is_unused() { return Cost { parcels: loss + 1, wasted_room: 0 } }
  Cost { parcels: loss + @busy_threshold, wasted_room: chute.room() }
}
