// The trucks, from their bookings until their manifests are collected.

import sorted { SortedMap }
import ./parcel { Destination }
import ./refusal { Refusal }

// The end of a truck's booking.
pub data CutOff {
  truck: Int,
  destination: Destination,

  // The chutes whose cages the truck has taken, in ascending order. Those cages are now sealed.
  chutes: List<Int>,

  // The trays of the destination's parcels that aren't falling, in ascending order. They've missed
  // the truck, and are sorted as usual.
  trays: List<Int>,
}

pub data Manifest { truck: Int, destination: Destination }

pub data Booking {
  truck: Int,

  // The number of the cut-off's movement. It's wide enough for any count that's booked.
  cut_off: i128,
  rush_length: Int,
}

pub type Dock {
  // How many movements there have been.
  pub readonly now: Size = 0,
  pub readonly bookings: Map<Destination, Booking> = Map(),

  // The trucks that are past their cut-offs, by number.
  pub readonly manifests: SortedMap<Int, Manifest> = SortedMap(),

  // The bookings by truck and by cut-off, so that no call has to search them all.
  booked_for: Map<Int, Destination> = Map(),
  timetable: SortedMap<(i128, Destination), ()> = SortedMap(),
}

pub fn Dock.new() -> Dock { Dock {} }

pub fn Dock.book(edit self, truck: Int, destination: Destination, moves: Int, rush_length: Int)
    fails Refusal {
  if moves < 1 or rush_length < 0 { fail :bad_booking }
  if @booked_for.get(truck) is some(other) and other != destination { fail :truck_booked }
  if @manifests.has(truck) { fail :truck_cut_off }

  _ = @end_booking(destination)
  cut_off = i128(@now) + moves
  @bookings[destination] = Booking { truck, cut_off, rush_length }
  @booked_for[truck] = destination
  _ = @timetable.put((cut_off, destination), ())
}

// Removes a destination's booking and returns it, if it has one.
pub fn Dock.end_booking(edit self, destination: Destination) -> Booking? {
  booking = try @bookings.swap_remove(destination)
  @booked_for.swap_remove(booking.truck)
  _ = @timetable.remove((booking.cut_off, destination))
  booking
}

// Counts a movement, and ends the bookings whose cut-offs it brings. Returns their trucks.
pub fn Dock.advance(edit self) -> Map<Destination, Int> {
  var trucks = Map<Destination, Int>()
  while @timetable.first()?.key is some((cut_off, destination)) and cut_off == @now + 1 {
    booking = @end_booking(destination) else panic("the timetable only has bookings")
    _ = @manifests.put(booking.truck, Manifest { truck: booking.truck, destination })
    trucks[destination] = booking.truck
  }

  @now += 1
  trucks
}
