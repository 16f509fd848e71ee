// A chute is lent only for a parcel that can still reach it.

import ./hub { Hub, ten_trays }

test "a parcel on its last lap is lent a chute that's ahead of it" {
  var hub = Hub(ten_trays([2, 6], max_laps: 1, busy_threshold: 1))
  expect hub.run_to(4) == []
  hub.put(0, "A", 7)
  expect hub.run_to(10) == ["5: chute 1 lent to 7", "6: tray 0 into chute 1"]
}

// Returns a hub after move 10. Its one cage has a parcel for 7, and B, for 8, is past the chute on
// its last lap.
fn with_chute_behind(manual_capacity: Int) -> Hub {
  var settings = ten_trays([2], max_laps: 1, busy_threshold: 1)
  settings.manual.capacity = manual_capacity
  var hub = Hub(settings)
  hub.put(0, "A", 7)
  expect hub.run_to(10) == ["1: chute 0 lent to 7", "2: tray 0 into chute 0"]
  hub.put(6, "B", 8)
  hub
}

test "no cage is sealed for a parcel that has passed it for good" {
  var hub = with_chute_behind(manual_capacity: 5)
  expect hub.run_to(15) == ["15: tray 6 into manual"] and hub.cages_to_change == []
}

test "a parcel can reach every chute while manual handling has no room" {
  var hub = with_chute_behind(manual_capacity: 0)
  expect hub.run_to(11) == ["11: chute 0 lent to 8"] and hub.cages_to_change == [0]
}

test "a parcel can reach a chute behind it only if it has another lap" {
  max_laps = each(1, 2, 3)
  laps = each(0..max_laps)
  var hub = Hub(ten_trays([2], max_laps: max_laps, busy_threshold: 1))
  _ = hub.sorter.close_cage(0)
  hub.put(0, "A", 7)
  expect hub.run_to(10 * laps + 4) == []
  hub.sorter.open_cage(0, 100)
  expect (hub.step().loan is not none) == (laps + 1 < max_laps)
}

test "a last lap reaches from the next position to the manual chute's own" {
  position = each(0..10)
  var hub = Hub(ten_trays([position], max_laps: 1, busy_threshold: 1))
  expect hub.run_to(4) == []
  hub.put(0, "A", 7)

  // This move brings the parcel to position 5.
  expect (hub.step().loan is not none) == (position > 5)
}

test "a destination that can reach no chute lets the next one borrow" {
  var hub = Hub(ten_trays([2], max_laps: 1, busy_threshold: 1))
  for tray in [5, 6] { hub.put(tray, "P{tray}", 7) }
  hub.put(0, "A", 8)
  expect hub.run_to(1) == ["1: chute 0 lent to 8"]
}

test "parcels that can't reach a chute still count toward the shortfall" {
  var hub = Hub(ten_trays([4], max_laps: 1, busy_threshold: 1))
  for tray in [0, 4] { hub.put(tray, "P{tray}", 8) }
  hub.put(1, "A", 7)
  expect hub.run_to(1) == ["1: chute 0 lent to 8"]
}

test "a chute within reach has to be worth its own cost, however cheap one behind is" {
  var hub = Hub(ten_trays([2, 6], max_laps: 1, busy_threshold: 2))
  hub.put(6, "A", 8)
  expect hub.run_to(20) == ["1: chute 1 lent to 8", "2: tray 6 into chute 1"]
  hub.put(6, "B", 7)

  // These two could afford chute 1, but are past it.
  for tray in [3, 4] { hub.put(tray, "P{tray}", 9) }
  expect hub.run_to(25)
    == ["22: tray 3 into manual", "23: tray 4 into manual", "25: tray 6 into manual"]
}
