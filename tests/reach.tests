// A chute is lent only for a parcel that can still reach it.

import ./hub { Hub, ten_trays }

test "a parcel on its last lap is lent a chute that's ahead of it" {
  var hub = Hub(ten_trays([2, 6], max_laps: 1))
  expect hub.run_to(4) == []
  hub.put(0, "A", 7)
  expect hub.run_to(10) == ["5: chute 1 lent to 7", "6: tray 0 into chute 1"]
}

// Returns a hub after move 10. Its one cage has a parcel for 7, and B, for 8, is past the chute on
// its last lap.
fn with_chute_behind(manual_capacity: Int) -> Hub {
  var settings = ten_trays([2], max_laps: 1)
  settings.manual.capacity = manual_capacity
  var hub = Hub(settings)
  hub.put(0, "A", 7)
  expect hub.run_to(10) == ["1: chute 0 lent to 7", "2: tray 0 into chute 0"]
  hub.put(6, "B", 8)
  hub
}

test "no cage is sealed for a parcel that has passed it for good" {
  var hub = with_chute_behind(manual_capacity: 5)
  expect hub.run_to(15) == ["15: tray 6 into manual"] and hub.cages_to_change == []
}

test "a parcel can reach every chute while manual handling has no room" {
  var hub = with_chute_behind(manual_capacity: 0)
  expect hub.run_to(11) == ["11: chute 0 lent to 8"] and hub.cages_to_change == [0]
}
