// Chooses when a chute should change destination. This is only policy: whatever it chooses, a
// parcel is still tipped only into a cage for its own destination.

import ./chute { Chute }
import ./dock { Dock, MovesLeft }
import ./parcel { Destination }
import ./refusal { Refusal }
import ./track { Track }
import ./waiting { Demands, Distance, Rider, Stretch }

part lending/offers, lending/rushed_turns, lending/usual_turns

pub data LendingPlan {
  // A part-filled cage is closed early only for a destination that needs its chute more, by at
  // least this many parcels. Raise it for fuller cages, and lower it for less manual handling.
  busy_threshold: Int,

  // How many tray movements a cage change may take. After that the chute isn't counted on, and its
  // destination can borrow another. It seals no second cage while one that it sealed is there.
  cage_change_moves: Int,
}

pub fn LendingPlan.check(self) fails Refusal {
  if @busy_threshold < 1 or @cage_change_moves < 1 { fail :bad_lending }
}

// A chute's change of destination.
pub data Loan { chute: Int, destination: Destination }

// Each destination would take the cheapest chute that it may have. Returns that loan for the first
// rushed destination that's short, or else for the neediest one for which it's worth the cost.
// `lap_end` is the manual chute's position. `find_riders` lists the waiting parcels, which most
// movements can do without.
pub fn LendingPlan.choose(
  self,
  chutes: [Chute],
  demands: Demands,
  track: Track,
  lap_end: Int,
  dock: Dock,
  find_riders: pure fn() -> List<Rider>,
) -> Loan? {
  proved require @busy_threshold >= 1 and track.has(lap_end)
  proved require every chute in chutes {
    chute.plan.cage_capacity >= 1 and track.has(chute.plan.position)
  }

  claim if result is some(loan) { is_allowed(loan, chutes, demands, track, lap_end) }
  claim if result is some(loan) { not serves_rush(chutes[loan.chute], demands, dock) }

  shortfalls = @shortfalls(chutes, demands)
  round = Round { plan: self, chutes, demands, shortfalls, track, lap_end, dock }
  has_rushed_turns = round.has_rushed_turns()
  offers = try round.gather_offers(at_any_cost: has_rushed_turns)
  if has_rushed_turns and round.rushed_loan(offers, find_riders) is some(loan) { return loan }
  round.usual_loan(offers)
}

// The facts from which one movement's loan is chosen.
type Round {
  plan: LendingPlan,
  chutes: [Chute],
  demands: read Demands,
  shortfalls: Shortfalls,
  track: Track,
  lap_end: Int,
  dock: read Dock,
}
  claim @plan.busy_threshold >= 1 and @track.has(@lap_end)
  claim every chute in @chutes {
    chute.plan.cage_capacity >= 1 and @track.has(chute.plan.position)
  }
  claim every destination, shortfall in @shortfalls { shortfall <= 0 or @demands.has(destination) }

// For each destination, the parcels that are waiting, less a cageful for each chute that it can
// count on. That's negative if it has room to spare.
type Shortfalls = Map<Destination, i128>

fn LendingPlan.shortfalls(self, chutes: [Chute], demands: Demands) -> Shortfalls {
  proved require every chute in chutes { chute.plan.cage_capacity >= 1 }

  claim every destination, shortfall in result { shortfall <= 0 or demands.has(destination) }

  var shortfalls = Shortfalls()
  shortfalls.reserve(demands.size)
  for destination, demand in demands { shortfalls[destination] = demand.count }
  for chute in chutes {
    if chute.destination is some(destination) and chute.moves_blocked <= @cage_change_moves {
      shortfalls.get_or_insert(destination, 0) -= chute.plan.cage_capacity
    }
  }

  shortfalls
}

// Returns whether the chute's destination is rushed, so that the chute is lent to nobody.
fn serves_rush(chute: Chute, demands: Demands, dock: Dock) -> Bool {
  chute.destination is some(served) and dock.rush(served) is not none and demands.has(served)
}

// The chute can be lent, and to a new destination that has a parcel within reach of it. If that
// seals its cage, no other is sealed for the destination.
spec fn is_allowed(
  loan: Loan,
  chutes: [Chute],
  demands: Demands,
  track: Track,
  lap_end: Int,
) -> Bool {
  chute = chutes.get(loan.chute) else return false
  demand = demands.get(loan.destination) else return false
  chute.can_be_lent()
    and chute.destination != loan.destination
    and (lap_end - chute.plan.position).floor_mod(track.tray_count) <= demand.reach
    and (chute.is_unused() or not is_held_back(loan.destination, chutes))
}

spec fn is_held_back(destination: Destination, chutes: [Chute]) -> Bool {
  any chute in chutes {
    chute.is_sealed_by_loan() and chute.destination == destination
  }
}
