// The trucks, from their bookings until their manifests are collected.

import sorted { SortedMap }
import ./chute { Contents }
import ./parcel { Destination }
import ./refusal { Refusal }

// The end of a truck's booking.
pub data CutOff {
  truck: Int,
  destination: Destination,

  // The chutes whose cages the truck has taken, in ascending order. Those cages are now sealed.
  chutes: List<Int>,

  // The trays of the destination's parcels that aren't falling, in ascending order. They've missed
  // the truck, and are sorted as usual.
  trays: List<Int>,
}

// A cage on a manifest, with the count of the entries on its list, misplaced or not.
pub data ClosedCage { cage: Int, entries: Int }

// What a truck carries. Its cages are in the order in which they were closed, and none is empty.
pub data Manifest { truck: Int, destination: Destination, cages: List<ClosedCage> }

pub data Booking {
  truck: Int,

  // The number of the cut-off's movement. It's wide enough for any count that's booked.
  cut_off: i128,
  rush_length: Int,

  // The cages that have been gathered so far.
  cages: List<ClosedCage>,
}

pub type Dock {
  // How many movements there have been.
  pub readonly now: Size = 0,
  pub readonly bookings: Map<Destination, Booking> = Map(),

  // The trucks that are past their cut-offs, by number, with the cages that are closed so far.
  pub readonly manifests: SortedMap<Int, Manifest> = SortedMap(),

  // The bookings by truck and by cut-off, so that no call has to search them all.
  booked_for: Map<Int, Destination> = Map(),
  timetable: SortedMap<(i128, Destination), ()> = SortedMap(),
}

pub fn Dock.new() -> Dock { Dock {} }

pub fn Dock.book(edit self, truck: Int, destination: Destination, moves: Int, rush_length: Int)
    fails Refusal {
  if moves < 1 or rush_length < 0 { fail :bad_booking }
  if @booked_for.get(truck) is some(other) and other != destination { fail :truck_booked }
  if @manifests.has(truck) { fail :truck_cut_off }

  cages = @end_booking(destination)?.cages else []
  cut_off = i128(@now) + moves
  @bookings[destination] = Booking { truck, cut_off, rush_length, cages }
  @booked_for[truck] = destination
  _ = @timetable.put((cut_off, destination), ())
}

// Removes a destination's booking and returns it, if it has one.
pub fn Dock.end_booking(edit self, destination: Destination) -> Booking? {
  booking = try @bookings.swap_remove(destination)
  @booked_for.swap_remove(booking.truck)
  _ = @timetable.remove((booking.cut_off, destination))
  booking
}

// Counts a movement, and ends the bookings whose cut-offs it brings. Returns their trucks.
pub fn Dock.advance(edit self) -> Map<Destination, Int> {
  var trucks = Map<Destination, Int>()
  while @timetable.first()?.key is some((cut_off, destination)) and cut_off == @now + 1 {
    booking = @end_booking(destination) else panic("the timetable only has bookings")
    Booking { truck, cages, .. } = take booking
    _ = @manifests.put(truck, Manifest { truck, destination, cages })
    trucks[destination] = truck
  }

  @now += 1
  trucks
}

// Returns the movements that are left until a destination's cut-off, if its rush has begun.
pub fn Dock.rush(self, destination: Destination) -> Int? {
  booking = try @bookings.get(destination)
  moves_left = booking.cut_off - @now
  if moves_left <= booking.rush_length { Int(moves_left) } else { none }
}

// Gives a closed cage to the truck that took it, or else to the one that's booked for it, if any.
pub fn Dock.gather(edit self, contents: Contents, taken_by: Int?) {
  if contents.parcels.is_empty() { return }
  closed = ClosedCage { cage: contents.cage, entries: contents.parcels.size }
  if taken_by is some(truck) {
    edit manifest = @manifests.get(truck) else panic("a truck waits for the cages that it took")
    manifest.cages.push(closed)
  } else if contents.destination is some(destination) {
    if edit @bookings.get(destination) is some(booking) { booking.cages.push(closed) }
  }
}

pub fn Dock.collect(edit self, truck: Int) -> Manifest fails Refusal {
  @manifests.remove(truck) else fail :no_manifest
}
