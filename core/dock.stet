// The trucks, from their bookings until their manifests are collected.

import sorted { SortedMap }
import ./chute { Cage }
import ./parcel { Destination }
import ./refusal { Refusal }

// The end of a truck's booking.
pub data CutOff {
  truck: Int,
  destination: Destination,

  // The chutes whose cages the truck has taken, in ascending order. Those cages are now sealed.
  chutes: List<Int>,

  // The trays of the destination's parcels that aren't falling, in ascending order. They've missed
  // the truck, and are sorted as usual.
  trays: List<Int>,
}

// A cage on a manifest, with the count of the entries on its list, misplaced or not.
pub data ClosedCage { cage: Int, entries: Int }

// What a truck carries. Its cages are in the order in which they were closed, and none is empty.
pub data Manifest { truck: Int, destination: Destination, cages: List<ClosedCage> }

pub type MovesLeft = Int where it >= 1

pub data Booking {
  truck: Int,

  // The number of the cut-off's movement. It's wide enough for any count that's booked.
  cut_off: i128,
  rush_length: Int,

  // The cages that have been gathered so far.
  cages: List<ClosedCage>,
}

pub type Dock {
  // How many movements there have been.
  pub readonly now: Size = 0,
  pub readonly bookings: Map<Destination, Booking> = Map(),

  // The trucks that are past their cut-offs, by number, with the cages that are closed so far.
  pub readonly manifests: SortedMap<Int, Manifest> = SortedMap(),

  // The bookings by truck and by cut-off, so that no call has to search them all.
  booked_for: Map<Int, Destination> = Map(),
  timetable: SortedMap<(i128, Destination), ()> = SortedMap(),
}
  claim @manifests.is_valid() and @timetable.is_valid()

  // No cut-off is missed, and no two trucks have the same number.
  claim every destination, booking in @bookings {
    booking.cut_off > @now
      and @timetable.has((booking.cut_off, destination))
      and @booked_for.get(booking.truck) == destination
      and not @manifests.has(booking.truck)
  }

  claim every truck, destination in @booked_for { @bookings.get(destination)?.truck == truck }
  claim every entry in @timetable.entries() { @bookings.get(entry.key.1)?.cut_off == entry.key.0 }
  claim every entry in @manifests.entries() { entry.value.truck == entry.key }

// The truck whose cut-off comes with the next movement, if the destination has one.
pub spec fn Dock.truck_due(self, destination: Destination?) -> Int? {
  booking = try @bookings.get(try destination)
  if booking.cut_off == @now + 1 { booking.truck } else { none }
}

// A movement has been counted. Each booking that was due has become a manifest, with the cages that
// it had gathered, and nothing else has changed.
pub spec fn Dock.has_moved_on_from(self, before: Dock) -> Bool {
  @now == before.now + 1
    and (every destination: Destination {
      if before.truck_due(destination) is some(truck) {
        not @bookings.has(destination)
          and not before.manifests.has(truck)
          and @manifests.get(truck)
            == Manifest { truck, destination, cages: before.bookings[destination].cages }
      } else {
        @bookings.get(destination) == before.bookings.get(destination)
      }
    })
    and every truck: Int {
      @manifests.get(truck) == before.manifests.get(truck)
        or @manifests.get(truck) is some(manifest)
          and before.truck_due(manifest.destination) == truck
    }
}

// This is a step in the proof of `advance`. The bookings of just these destinations have ended, and
// each has become a manifest with the cages that it had gathered. The earlier manifests are as they
// were.
spec fn Dock.has_cut_off(self, before: Dock, trucks: Map<Destination, Int>) -> Bool {
  (every destination: Destination {
    @bookings.get(destination)
      == if trucks.has(destination) { none } else { before.bookings.get(destination) }
  })
    and (every destination, truck in trucks {
      before.bookings.get(destination) is some(booking)
        and before.truck_due(destination) == truck
        and @manifests.get(truck) == Manifest { truck, destination, cages: booking.cages }
    })
    and every truck: Int {
      @manifests.get(truck) == before.manifests.get(truck)
        or @manifests.get(truck) is some(manifest) and trucks.get(manifest.destination) == truck
    }
}

pub fn Dock.new() -> Dock { Dock {} }

pub fn Dock.book(edit self, truck: Int, destination: Destination, moves: Int, rush_length: Int)
    fails Refusal {
  if moves < 1 or rush_length < 0 { fail :bad_booking }
  if @booked_for.get(truck) is some(other) and other != destination { fail :truck_booked }
  if @manifests.has(truck) { fail :truck_cut_off }

  cages = @end_booking(destination)?.cages else []
  cut_off = i128(@now) + moves
  @bookings[destination] = Booking { truck, cut_off, rush_length, cages }
  @booked_for[truck] = destination
  _ = @timetable.put((cut_off, destination), ())
}

// Removes a destination's booking and returns it, if it has one.
pub fn Dock.end_booking(edit self, destination: Destination) -> Booking? {
  claim result == (old @bookings).get(destination)
  claim @now == old @now and identical(@manifests, old @manifests)
  claim every other: Destination {
    @bookings.get(other) == if other == destination { none } else { (old @bookings).get(other) }
  }

  booking = try @bookings.swap_remove(destination)
  @booked_for.swap_remove(booking.truck)
  _ = @timetable.remove((booking.cut_off, destination))
  booking
}

// Counts a movement, and ends the bookings whose cut-offs it brings. Returns their trucks.
pub fn Dock.advance(edit self) -> Map<Destination, Int> {
  claim @has_moved_on_from(old self)
  claim every destination: Destination {
    result.get(destination) == (old self).truck_due(destination)
  }

  var trucks = Map<Destination, Int>()
  while @timetable.first()?.key is some((cut_off, destination)) and cut_off == @now + 1 {
    invariant @now == old @now and @has_cut_off(old self, trucks)

    Booking { truck, cages, .. } = copy @bookings[destination]
    _ = @end_booking(destination)
    _ = @manifests.put(truck, Manifest { truck, destination, cages })
    trucks[destination] = truck
  }

  @now += 1
  trucks
}

// Returns the movements that are left until a destination's cut-off, if its rush has begun.
pub fn Dock.rush(self, destination: Destination) -> MovesLeft? {
  booking = try @bookings.get(destination)
  moves_left = booking.cut_off - @now
  if moves_left <= booking.rush_length { Int(moves_left) } else { none }
}

// Gives a closed cage to the truck that took it, or else to the one that's booked for it, if any.
// Returns that truck. An empty cage joins none.
pub fn Dock.gather(edit self, cage: Cage) -> Int? {
  // This rules out the panic below.
  proved require if cage.truck is some(truck) { @manifests.has(truck) }

  if cage.parcels.is_empty() { return none }
  closed = ClosedCage { cage: cage.id, entries: cage.parcels.size }
  if cage.truck is some(truck) {
    edit manifest = @manifests.get(truck) else panic("a truck waits for the cages that it took")
    manifest.cages.push(closed)
    return truck
  }

  edit booking = @bookings.get(try cage.destination) else return none
  booking.cages.push(closed)
  booking.truck
}

pub fn Dock.collect(edit self, truck: Int) -> Manifest fails Refusal {
  manifest = @manifests.get(truck) else fail :no_manifest
  _ = @manifests.remove(truck)
  manifest
}
