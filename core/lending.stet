// Chooses when a chute should change destination. This is only policy: whatever it chooses, a
// parcel is still tipped only into a cage for its own destination.

import ./chute { Chute }
import ./parcel { Destination }
import ./refusal { Refusal }

pub data LendingPlan {
  // A part-filled cage is closed early only for a destination that needs its chute more, by at
  // least this many parcels. Raise it for fuller cages, and lower it for less manual handling.
  busy_threshold: Int,

  // How many tray movements a cage change may take. After that the chute isn't counted on, and its
  // destination can borrow another.
  cage_change_moves: Int,
}

pub fn LendingPlan.check(self) fails Refusal {
  if @busy_threshold < 1 or @cage_change_moves < 1 { fail :bad_lending }
}

// A chute's change of destination.
pub data Loan { chute: Int, destination: Destination }

// Returns the loan that helps the neediest destination at the least cost, if it's worth that cost.
// `waiting` has the number of parcels that are riding the loop for each destination.
pub fn LendingPlan.choose(self, chutes: [Chute], waiting: Map<Destination, Size>) -> Loan? {
  proved require @busy_threshold >= 1 and every chute in chutes { chute.plan.cage_capacity >= 1 }

  claim if result is some(loan) {
    0 <= loan.chute < chutes.size and chutes[loan.chute].can_be_lent()
  }

  claim if result is some(loan) {
    waiting.has(loan.destination) and chutes[loan.chute].destination != loan.destination
  }

  shortfalls = @shortfalls(chutes, waiting)

  // A tie goes to the lowest number.
  neediest = try shortfalls.entry_list().max_by(entry => (entry.value, -i128(entry.key)))

  var best: (Cost, Int)? = none
  for number, chute in chutes {
    if not chute.can_be_lent() { continue }
    cost = @cost(chute, shortfalls)
    if best is not some((least, _)) or cost < least { best = (cost, number) }
  }

  (cost, chute) = try best
  if neediest.value < cost.parcels { return none }
  Loan { chute, destination: neediest.key }
}

// For each destination, the parcels that are waiting, less a cageful for each chute that it can
// count on. That's negative if it has room to spare.
type Shortfalls = Map<Destination, i128>

fn LendingPlan.shortfalls(self, chutes: [Chute], waiting: Map<Destination, Size>) -> Shortfalls {
  proved require every chute in chutes { chute.plan.cage_capacity >= 1 }

  claim every destination, shortfall in result { shortfall <= 0 or waiting.has(destination) }

  var shortfalls = Shortfalls()
  for destination, count in waiting { shortfalls[destination] = count }
  for chute in chutes {
    if chute.destination is some(destination) and chute.moves_blocked <= @cage_change_moves {
      shortfalls.get_or_insert(destination, 0) -= chute.plan.cage_capacity
    }
  }

  shortfalls
}

// What it costs to take a chute from its destination. The fields are compared in order.
type Cost {
  // The shortfall that would justify it.
  parcels: i128,

  // The places that go unused if its cage has to be closed early.
  wasted_room: Int,
}

Cost is Ordered

fn LendingPlan.cost(self, chute: Chute, shortfalls: Shortfalls) -> Cost {
  // The borrower has to be shorter than the lender would become, or the chute would be lent back.
  var stranded: i128 = 0
  if chute.destination is some(lender) and shortfalls.get(lender) is some(shortfall) {
    stranded = max(shortfall + chute.plan.cage_capacity, 0)
  }

  // A busy chute has few parcels waiting just because it keeps taking them.
  loss = stranded + chute.recent_tips
  if chute.is_unused() { return Cost { parcels: loss + 1, wasted_room: 0 } }
  Cost { parcels: loss + @busy_threshold, wasted_room: chute.room() }
}
