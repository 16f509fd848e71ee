// Which chutes a destination may borrow: only those that a waiting parcel can reach, and only one
// at a time whose cage has to be sealed.

import ./hub { Hub, ten_trays }

test "a parcel on its last lap is lent a chute that's ahead of it" {
  var hub = Hub(ten_trays([2, 6], max_laps: 1, busy_threshold: 1))
  expect hub.run_to(4) == []
  hub.put(0, "A", 7)
  expect hub.run_to(10) == ["5: chute 1 lent to 7", "6: tray 0 into chute 1"]
}

// Returns a hub after move 10. Its one cage has a parcel for 7, and B, for 8, is past the chute on
// its last lap.
fn with_chute_behind(manual_capacity: Int) -> Hub {
  var settings = ten_trays([2], max_laps: 1, busy_threshold: 1)
  settings.manual.capacity = manual_capacity
  var hub = Hub(settings)
  hub.put(0, "A", 7)
  expect hub.run_to(10) == ["1: chute 0 lent to 7", "2: tray 0 into chute 0"]
  hub.put(6, "B", 8)
  hub
}

test "no cage is sealed for a parcel that has passed it for good" {
  var hub = with_chute_behind(manual_capacity: 5)
  expect hub.run_to(15) == ["15: tray 6 into manual"] and hub.cages_to_change == []
}

test "a parcel can reach every chute while manual handling has no room" {
  var hub = with_chute_behind(manual_capacity: 0)
  expect hub.run_to(11) == ["11: chute 0 lent to 8"] and hub.cages_to_change == [0]
}

test "a parcel can reach a chute behind it only if it has another lap" {
  max_laps = each(1, 2, 3)
  laps = each(0..max_laps)
  var hub = Hub(ten_trays([2], max_laps: max_laps, busy_threshold: 1))
  _ = hub.sorter.close_cage(0)
  hub.put(0, "A", 7)
  expect hub.run_to(10 * laps + 4) == []
  hub.sorter.open_cage(0, 100)
  expect (hub.step().loan is not none) == (laps + 1 < max_laps)
}

test "a last lap reaches from the next position to the manual chute's own" {
  position = each(0..10)
  var hub = Hub(ten_trays([position], max_laps: 1, busy_threshold: 1))
  expect hub.run_to(4) == []
  hub.put(0, "A", 7)

  // This move brings the parcel to position 5.
  expect (hub.step().loan is not none) == (position > 5)
}

test "a destination that can reach no chute lets the next one borrow" {
  var hub = Hub(ten_trays([2], max_laps: 1, busy_threshold: 1))
  for tray in [5, 6] { hub.put(tray, "P{tray}", 7) }
  hub.put(0, "A", 8)
  expect hub.run_to(1) == ["1: chute 0 lent to 8"]
}

test "parcels that can't reach a chute still count toward the shortfall" {
  var hub = Hub(ten_trays([4], max_laps: 1, busy_threshold: 1))
  for tray in [0, 4] { hub.put(tray, "P{tray}", 8) }
  hub.put(1, "A", 7)
  expect hub.run_to(1) == ["1: chute 0 lent to 8"]
}

test "a chute within reach has to be worth its own cost, however cheap one behind is" {
  var hub = Hub(ten_trays([2, 6], max_laps: 1, busy_threshold: 2))
  hub.put(6, "A", 8)
  expect hub.run_to(20) == ["1: chute 1 lent to 8", "2: tray 6 into chute 1"]
  hub.put(6, "B", 7)

  // These two could afford chute 1, but are past it.
  for tray in [3, 4] { hub.put(tray, "P{tray}", 9) }
  expect hub.run_to(25)
    == ["22: tray 3 into manual", "23: tray 4 into manual", "25: tray 6 into manual"]
}

// Returns a hub after move 20. Each of its three cages has one parcel, and D is waiting for 7.
fn with_three_part_filled_cages() -> Hub {
  var hub = Hub(ten_trays([2, 4, 6], busy_threshold: 1))
  for tray, barcode in ["A", "B", "C"] { hub.put(tray, barcode, tray + 1) }
  expect hub.run_to(20) == [
    "1: chute 0 lent to 1",
    "2: tray 0 into chute 0",
    "2: chute 1 lent to 2",
    "3: chute 2 lent to 3",
    "5: tray 1 into chute 1",
    "8: tray 2 into chute 2",
  ]

  hub.put(0, "D", 7)
  hub
}

// Returns that hub after move 24, when a loan to 7 has sealed cage 100.
fn with_sealed_cage() -> Hub {
  var hub = with_three_part_filled_cages()
  expect hub.run_to(21) == ["21: chute 0 lent to 7"] and hub.cages_to_change == [0]
  expect hub.run_to(24) == []
  hub
}

test "a destination's loans seal no second cage while the first is still there" {
  var hub = with_sealed_cage()
  var lines = List<Text>()
  for move in 25..=50 {
    lines += hub.run_to(move)
    expect hub.cages_to_change == [0]
  }

  expect lines == ["49: tray 0 into manual"]
}

test "a destination whose loan sealed a cage lets the next one borrow, until that's closed" {
  var hub = with_sealed_cage()
  hub.put(4, "E", 8)
  expect hub.run_to(30) == ["25: chute 1 lent to 8"]
  expect hub.sorter.close_cage(0).cage == 100
  expect hub.run_to(31) == ["31: chute 2 lent to 7"] and hub.cages_to_change == [1, 2]
}

test "a destination whose loan sealed a cage may still borrow an unused one" {
  var hub = with_sealed_cage()
  expect hub.sorter.close_cage(2).cage == 102
  hub.sorter.open_cage(2, 103)
  expect hub.run_to(26) == ["25: chute 2 lent to 7", "26: tray 0 into chute 2"]
  expect hub.cages_to_change == [0]
}

test "sealing a loan's cage again by hand doesn't free its destination" {
  var hub = with_sealed_cage()
  hub.sorter.seal_cage(0)
  expect hub.run_to(30) == []
}

test "a cage that was sealed by hand, or is full, doesn't stop a loan from sealing another" {
  var settings = ten_trays([2, 4], busy_threshold: 1)
  is_full = each(false, true)
  if is_full { settings.chutes[0].cage_capacity = 1 }
  var hub = Hub(settings)
  hub.put(0, "A", 7)
  hub.put(1, "B", 8)
  _ = hub.run_to(20)
  if not is_full { hub.sorter.seal_cage(0) }
  expect hub.run_to(30) == [] and hub.cages_to_change == [0]

  hub.put(0, "C", 7)
  expect hub.run_to(31) == ["31: chute 1 lent to 7"] and hub.cages_to_change == [0, 1]
}
