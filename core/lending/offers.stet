// The chutes that can be lent, what each costs, and which of them a destination may have.

part of lending

// A chute that can be lent. The fields are compared in order, and the least offer is the cheapest.
type Offer {
  cost: Cost,
  chute: Int,

  // How far it is before the manual chute.
  distance: Int,
}

Offer is Ordered

// What it costs to take a chute from its destination. The fields are compared in order.
type Cost {
  // The shortfall that would justify it.
  parcels: i128,

  // The places that go unused if its cage has to be closed early.
  wasted_room: Int,
}

Cost is Ordered

fn LendingPlan.cost(self, chute: Chute, shortfalls: Shortfalls) -> Cost {
  // The borrower has to be shorter than the lender would become, or the chute would be lent back.
  var stranded: i128 = 0
  if chute.destination is some(lender) and shortfalls.get(lender) is some(shortfall) {
    stranded = max(shortfall + chute.plan.cage_capacity, 0)
  }

  // A busy chute has few parcels waiting just because it keeps taking them.
  loss = stranded + chute.recent_tips
  if chute.is_unused() { return Cost { parcels: loss + 1, wasted_room: 0 } }
  Cost { parcels: loss + @busy_threshold, wasted_room: chute.room() }
}

// One round's offers. Those with unused cages are on both lists.
type Offers {
  any_cage: Shortlist,
  unused_cage: Shortlist,

  // The destinations that may seal no cage.
  held_back: Set<Destination>,
}

// Returns the offers that a borrower may choose from. Taking a cage that's in use seals it.
fn Offers.open_to(self, may_seal: Bool) -> read Shortlist {
  if may_seal { @any_cage } else { @unused_cage }
}

// Returns none if no chute is on offer. Unless they're wanted at any cost, the chutes that are too
// dear for everyone are left out, so most movements have nothing to sort.
fn Round.gather_offers(self, at_any_cost: Bool) -> Offers? {
  claim if result is some(offers) { @are_sound(offers) }

  var greatest: i128 = 0
  for _, shortfall in @shortfalls { greatest = max(greatest, shortfall) }

  var offers = List<Offer>()
  for number, chute in @chutes {
    invariant every offer in offers { @is_sound(offer) }

    if not chute.can_be_lent() { continue }
    cost = @plan.cost(chute, @shortfalls)
    if cost.parcels > greatest and not at_any_cost { continue }
    if serves_rush(chute, @demands, @dock) { continue }
    distance = @track.distance(chute.plan.position, @lap_end)
    offers.push(Offer { cost, chute: number, distance })
  }

  if offers.is_empty() { return none }
  offers.sort_by_int(offer => offer.distance)
  unused_cage = Shortlist(offers.filter(offer => @chutes[offer.chute].is_unused()))
  Offers { any_cage: Shortlist(offers), unused_cage, held_back: held_back_destinations(@chutes) }
}

// Returns the destinations that may seal no cage, because one that they sealed is still there.
// Otherwise one parcel could seal every cage while the staff are away.
fn held_back_destinations(chutes: [Chute]) -> Set<Destination> {
  claim every destination: Destination {
    result.has(destination) == is_held_back(destination, chutes)
  }

  var destinations = Set<Destination>()
  for chute in chutes {
    if chute.is_sealed_by_loan() and chute.destination is some(borrower) {
      destinations.add(borrower)
    }
  }

  destinations
}

// Offers that can be searched by their distance before the manual chute.
type Shortlist {
  // All of them, beginning with the nearest to the manual chute.
  nearest_first: List<Offer>,

  // Only those that are cheaper than all that are nearer. It saves each destination from searching
  // all the chutes.
  cheapest_so_far: List<Offer>,
}
  claim every offer in @cheapest_so_far { @nearest_first.has(offer) }

fn Shortlist.new(take nearest_first: List<Offer>) -> Shortlist {
  claim result.nearest_first == old nearest_first

  var cheapest_so_far = List<Offer>()
  for offer in nearest_first {
    if cheapest_so_far.last() is not some(cheapest) or offer < cheapest {
      cheapest_so_far.push(offer)
    }
  }

  Shortlist { nearest_first, cheapest_so_far }
}

// Returns the cheapest offer that's at most this far before the manual chute, if there is one.
fn Shortlist.cheapest_within(self, reach: Int) -> Offer? {
  @cheapest_so_far.get(@cheapest_so_far.partition_point(offer => offer.distance <= reach) - 1)
}

fn Shortlist.has_any_on(self, stretch: Stretch) -> Bool {
  at = @nearest_first.partition_point(offer => offer.distance < stretch.near)
  @nearest_first.get(at) is some(offer) and offer.distance <= stretch.far
}

// Returns the cheapest offer within reach that's on any of the stretches. It looks at each offer
// once, however much they overlap.
fn Shortlist.cheapest_on(self, take stretches: List<Stretch>, reach: Int) -> Offer? {
  claim if result is some(offer) { @nearest_first.has(offer) and offer.distance <= reach }

  stretches.sort_by_int(stretch => stretch.near)
  var cheapest: Offer? = none, at = 0
  for offer in @nearest_first {
    if offer.distance > reach { break }
    while at < stretches.size and stretches[at].far < offer.distance { at += 1 }
    stretch = stretches.get(at) else break
    if stretch.near <= offer.distance and (cheapest is not some(least) or offer < least) {
      cheapest = offer
    }
  }

  cheapest
}

// The rest are steps in the proof of `choose`. This says that each list has only sound offers of
// its own kind, and that the right destinations are held back.
spec fn Round.are_sound(self, offers: Offers) -> Bool {
  (every offer in offers.any_cage.nearest_first { @is_sound(offer) })
    and (every offer in offers.unused_cage.nearest_first {
      @is_sound(offer) and @chutes[offer.chute].is_unused()
    })
    and every destination: Destination {
      offers.held_back.has(destination) == is_held_back(destination, @chutes)
    }
}

// The chute can be lent, and serves no rush. It costs too much for its own destination, or for one
// that isn't short.
spec fn Round.is_sound(self, offer: Offer) -> Bool {
  chute = @chutes.get(offer.chute) else return false
  chute.can_be_lent()
    and not serves_rush(chute, @demands, @dock)
    and offer.distance == (@lap_end - chute.plan.position).floor_mod(@track.tray_count)
    and offer.cost.parcels > 0
    and (chute.destination is not some(lender)
      or offer.cost.parcels > (@shortfalls.get(lender) else 0))
}
