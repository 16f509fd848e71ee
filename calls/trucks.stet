// The calls that book trucks and collect their manifests.

part of sorter

// Books a truck, whose cut-off comes with the last of the next `moves` movements. Its destination
// is rushed while at most `rush_length` of those are left. This replaces any booking that the
// destination has, and keeps the cages that were gathered for it. The number is the caller's own.
export fn Sorter.book_truck(
  edit self,
  truck: Int,
  destination: Destination,
  moves: Int,
  rush_length: Int,
) fails Refusal {
  claim succeeds
    == (moves >= 1
      and rush_length >= 0
      and not old @dock.manifests.has(truck)
      and every other, booking in old @dock.bookings {
        other == destination or booking.truck != truck
      })

  claim if succeeds {
    @dock.bookings.get(destination) is some(booking)
      and booking.truck == truck
      and booking.cut_off == @dock.now + moves
      and booking.rush_length == rush_length
      and booking.cages == (old self).gathered(destination)
  }

  claim @only_changed_booking(old self, destination)

  @dock.book(truck, destination, moves, rush_length)
}

// Forgets a destination's booking, and the cages that were gathered for it. Returns whether there
// was one. A truck that's past its cut-off has none.
export fn Sorter.cancel_booking(edit self, destination: Destination) -> Bool {
  claim result == (old @dock.bookings).has(destination) and not @dock.bookings.has(destination)
  claim @only_changed_booking(old self, destination)

  @dock.end_booking(destination) is not none
}

// Returns a truck's manifest, and frees its number. It's refused until the cut-off has come and
// every cage that the truck took is closed, but then needn't wait for a movement.
export fn Sorter.collect_manifest(edit self, truck: Int) -> Manifest fails Refusal {
  // **Trucks.** A manifest is given just when its truck is ready, and is then gone.
  claim succeeds == (old self).is_ready(truck)
  claim if succeeds {
    result == (old @dock.manifests).get(truck)
      and result.truck == truck
      and not @dock.manifests.has(truck)
  }

  claim every other: Int {
    other == truck or @dock.manifests.get(other) == (old @dock.manifests).get(other)
  }

  if @chutes.any(chute => chute.cage?.truck == truck) { fail :truck_not_ready }
  @dock.collect(truck)
}
