// How many cages a destination's loans may seal.

import ./hub { Hub, ten_trays }

// Returns a hub after move 20. Each of its three cages has one parcel, and D is waiting for 7.
fn with_three_part_filled_cages() -> Hub {
  var hub = Hub(ten_trays([2, 4, 6], busy_threshold: 1))
  for tray, barcode in ["A", "B", "C"] { hub.put(tray, barcode, tray + 1) }
  expect hub.run_to(20) == [
    "1: chute 0 lent to 1",
    "2: tray 0 into chute 0",
    "2: chute 1 lent to 2",
    "3: chute 2 lent to 3",
    "5: tray 1 into chute 1",
    "8: tray 2 into chute 2",
  ]

  hub.put(0, "D", 7)
  hub
}

// Returns that hub after move 24, when a loan to 7 has sealed cage 100.
fn with_sealed_cage() -> Hub {
  var hub = with_three_part_filled_cages()
  expect hub.run_to(21) == ["21: chute 0 lent to 7"] and hub.cages_to_change == [0]
  expect hub.run_to(24) == []
  hub
}

test "a destination seals no second cage while its first is still there" {
  var hub = with_sealed_cage()
  var lines = List<Text>()
  for move in 25..=50 {
    lines += hub.run_to(move)
    expect hub.cages_to_change == [0]
  }

  expect lines == ["49: tray 0 into manual"]
}

test "a destination that's held back lets the next one borrow, until its cage is closed" {
  var hub = with_sealed_cage()
  hub.put(4, "E", 8)
  expect hub.run_to(30) == ["25: chute 1 lent to 8"]
  expect hub.sorter.close_cage(0).cage == 100
  expect hub.run_to(31) == ["31: chute 2 lent to 7"] and hub.cages_to_change == [1, 2]
}

test "a destination that's held back may still borrow an unused cage" {
  var hub = with_sealed_cage()
  expect hub.sorter.close_cage(2).cage == 102
  hub.sorter.open_cage(2, 103)
  expect hub.run_to(26) == ["25: chute 2 lent to 7", "26: tray 0 into chute 2"]
  expect hub.cages_to_change == [0]
}

test "sealing a loan's cage again by hand doesn't free its destination" {
  var hub = with_sealed_cage()
  hub.sorter.seal_cage(0)
  expect hub.run_to(30) == []
}

test "a cage that was sealed by hand, or is full, holds nothing back" {
  var settings = ten_trays([2, 4], busy_threshold: 1)
  is_full = each(false, true)
  if is_full { settings.chutes[0].cage_capacity = 1 }
  var hub = Hub(settings)
  hub.put(0, "A", 7)
  hub.put(1, "B", 8)
  _ = hub.run_to(20)
  if not is_full { hub.sorter.seal_cage(0) }
  expect hub.run_to(30) == [] and hub.cages_to_change == [0]

  hub.put(0, "C", 7)
  expect hub.run_to(31) == ["31: chute 1 lent to 7"] and hub.cages_to_change == [0, 1]
}
