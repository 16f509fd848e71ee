// The first turns at borrowing, which go to the rushed destinations that are short of room.

part of lending

// Positions that a rushed destination's waiting parcel can reach, and arrives at by the cut-off.
pub data Stretch {
  destination: Destination,
  moves_left: Int,

  // How far its ends are before the manual chute. `near` is negative if there's time to spare.
  near: Int,
  far: Int,
}

// A rushed destination's place in the queue. The fields are compared in order, and the least is
// first.
type Turn { moves_left: Int, spare_room: i128, destination: Destination }

Turn is Ordered

// Returns the cheapest loan for the first destination that may have any. Both lists of offers have
// the nearest to the manual chute first.
fn LendingPlan.rushed_loan(
  self,
  stretches: [Stretch],
  shortfalls: Shortfalls,
  held_back: Set<Destination>,
  any_cage: [Offer],
  unused_cage: [Offer],
) -> Loan? {
  var first: Turn? = none
  for stretch in stretches {
    Stretch { destination, moves_left, .. } = stretch
    turn = Turn { moves_left, spare_room: -shortfalls[destination], destination }
    if turn.spare_room >= 0 or (first is some(earlier) and earlier <= turn) { continue }
    if stretch.has_any(if @may_seal(turn, held_back) { any_cage } else { unused_cage }) {
      first = turn
    }
  }

  turn = try first
  offer = try cheapest_along(
    stretches.filter(stretch => stretch.destination == turn.destination),
    if @may_seal(turn, held_back) { any_cage } else { unused_cage },
  )

  Loan { chute: offer.chute, destination: turn.destination }
}

fn LendingPlan.may_seal(self, turn: Turn, held_back: Set<Destination>) -> Bool {
  turn.moves_left > @cage_change_moves and not held_back.has(turn.destination)
}

fn Stretch.has_any(self, nearest_first: [Offer]) -> Bool {
  at = nearest_first.partition_point(offer => offer.distance < @near)
  nearest_first.get(at) is some(offer) and offer.distance <= @far
}

// Returns the cheapest offer that's on any of the stretches. It looks at each offer once, however
// much they overlap.
fn cheapest_along(stretches: [Stretch], nearest_first: [Offer]) -> Offer? {
  var cheapest: Offer? = none, at = 0
  for stretch in stretches.sorted_by(stretch => stretch.near) {
    while nearest_first.get(at) is some(offer) and offer.distance <= stretch.far {
      if offer.distance >= stretch.near and (cheapest is not some(least) or offer < least) {
        cheapest = offer
      }

      at += 1
    }
  }

  cheapest
}
