// The turns at borrowing that every destination gets, unless a rushed turn has made a loan.

part of lending

// Returns the cheapest loan for the destination with the greatest shortfall, among those for which
// that's worth its cost.
fn Round.usual_loan(self, offers: Offers) -> Loan? {
  proved require @are_sound(offers)

  claim if result is some(loan) { @allows(loan) }

  cheapest = try offers.any_cage.cheapest_within(@track.tray_count)
  var best: (i128, Loan)? = none
  for destination, shortfall in @shortfalls {
    invariant if best is some((_, loan)) { @allows(loan) }

    if shortfall < cheapest.cost.parcels { continue }

    // A tie goes to the lowest number.
    if best is some((most, loan)) and (shortfall, loan.destination) < (most, destination) {
      continue
    }

    shortlist = offers.open_to(may_seal: not offers.held_back.has(destination))
    offer = shortlist.cheapest_within(@demands[destination].reach) else continue
    if shortfall >= offer.cost.parcels {
      best = (shortfall, Loan { chute: offer.chute, destination })
    }
  }

  (try best).1
}

// This is a step in the proof of `choose`, and is what that claims.
spec fn Round.allows(self, loan: Loan) -> Bool {
  is_allowed(loan, @chutes, @demands, @track, @lap_end)
    and not serves_rush(@chutes[loan.chute], @demands, @dock)
}
