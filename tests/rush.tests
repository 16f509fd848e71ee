// How chutes are lent as a cut-off nears.

import ./hub { Hub, into, ten_trays }

// Returns a hub after move 10. Each of its two cages has one parcel, and D is waiting for 7.
fn with_two_part_filled_cages() -> Hub {
  var hub = Hub(ten_trays([2, 4]))
  hub.put(0, "A", 1)
  hub.put(1, "B", 2)
  expect hub.run_to(10) == [
    "1: chute 0 lent to 1",
    "2: tray 0 into chute 0",
    "2: chute 1 lent to 2",
    "5: tray 1 into chute 1",
  ]

  hub.put(2, "D", 7)
  hub
}

test "once its rush begins, one parcel gets a chute whatever that costs" {
  var hub = with_two_part_filled_cages()
  hub.book(50, 7, for_move: 30, rush_length: 18)
  expect hub.run_to(12) == ["12: chute 0 lent to 7"] and hub.cages_to_change == [0]
  hub.change_cage(0, 110)
  expect hub.run_to(30) == ["14: tray 2 into chute 0", "30: truck 50 to 7 takes [0], leaves []"]
}

test "a rushed destination seals no second cage while its first is still there" {
  var hub = with_two_part_filled_cages()
  hub.book(50, 7, for_move: 30, rush_length: 18)
  expect hub.run_to(30) == ["12: chute 0 lent to 7", "30: truck 50 to 7 takes [], leaves [2]"]
}

test "a rush length of 0 rushes nothing" {
  var hub = with_two_part_filled_cages()
  hub.book(50, 7, for_move: 30)
  expect hub.run_to(30) == ["30: truck 50 to 7 takes [], leaves [2]"]
}

test "a rush seals a cage while more moves are left than a cage change may take" {
  var hub = with_two_part_filled_cages()
  hub.book(50, 7, for_move: 14, rush_length: 18)
  expect hub.run_to(14) == ["11: chute 0 lent to 7", "14: truck 50 to 7 takes [], leaves [2]"]
  expect hub.cages_to_change == [0]
}

test "a rush seals no cage with too few moves left to change it, even for a parcel in time" {
  var hub = with_two_part_filled_cages()
  has_near_parcel = each(false, true)
  if has_near_parcel { hub.put(0, "E", 7) }
  hub.book(50, 7, for_move: 13, rush_length: 18)
  left = if has_near_parcel { "[0, 2]" } else { "[2]" }
  expect hub.run_to(13) == ["13: truck 50 to 7 takes [], leaves {left}"]
}

test "the nearest cut-off borrows first, and keeps the chute while it has a parcel waiting" {
  var hub = Hub(ten_trays([5]))
  hub.put(0, "A", 1)
  hub.put(1, "B", 1)
  hub.put(2, "C", 7)
  hub.put(3, "D", 8)
  hub.book(50, 7, for_move: 20, rush_length: 20)
  hub.book(51, 8, for_move: 10, rush_length: 20)
  expect hub.run_to(8) == ["1: chute 0 lent to 8", "8: tray 3 into chute 0", "8: chute 0 lent to 7"]
  expect hub.run_to(9) == [] and hub.cages_to_change == [0]
  expect hub.run_to(10) == ["10: truck 51 to 8 takes [0], leaves []"]
}

test "with equal cut-offs, the greatest shortfall borrows first, and then the lowest number" {
  var hub = Hub(ten_trays([7, 7, 7]))
  for tray, destination in [8, 9, 9, 7] { hub.put(tray, "P{tray}", destination) }
  for_move = each(10, 20)
  for destination in 7..=9 {
    hub.book(destination, destination, for_move, rush_length: 20)
  }

  expect hub.run_to(3) == ["1: chute 0 lent to 9", "2: chute 1 lent to 7", "3: chute 2 lent to 8"]
}

test "a rush takes a chute that its parcel arrives at by the cut-off" {
  var hub = Hub(ten_trays([8, 3]))
  hub.put(0, "A", 7)
  hub.book(50, 7, for_move: 3, rush_length: 5)
  expect hub.run_to(3)
    == ["1: chute 1 lent to 7", "3: tray 0 into chute 1", "3: truck 50 to 7 takes [1], leaves []"]
}

test "a rushed destination that can get to no chute by its cut-off has its usual turn" {
  var hub = Hub(ten_trays([8, 3]))
  hub.put(0, "A", 7)
  hub.book(50, 7, for_move: 2, rush_length: 5)
  expect hub.run_to(8)
    == ["1: chute 0 lent to 7", "2: truck 50 to 7 takes [], leaves [0]", "8: tray 0 into chute 0"]
}

test "a rush takes a chute only if one parcel can both reach it and arrive in time" {
  // After move 11, E is at 8 on its last lap, and would arrive in 4 moves. F is at 7 with a lap to
  // spare, and arrives in 5.
  var hub = Hub(ten_trays([2], max_laps: 2))
  hub.put(0, "A", 1)
  hub.put(3, "E", 7)
  _ = hub.run_to(10)
  hub.put(4, "F", 7)
  for_move = each(15, 16)
  hub.book(50, 7, for_move, rush_length: 18)
  expect hub.run_to(11) == if for_move == 15 { [] } else { ["11: chute 0 lent to 7"] }
}

test "a rushed destination's chute can be lent from the movement of its cut-off" {
  var hub = Hub(ten_trays([8]))
  hub.put(0, "A", 7)
  hub.book(50, 7, for_move: 4, rush_length: 4)
  expect hub.run_to(1) == ["1: chute 0 lent to 7"]
  for tray in 1..=4 { hub.put(tray, "P{tray}", 8) }
  expect hub.run_to(4) == ["4: truck 50 to 7 takes [], leaves [0]", "4: chute 0 lent to 8"]
}

test "the longest booking may be rushed all the way" {
  var hub = with_two_part_filled_cages()
  hub.sorter.book_truck(60, 7, Int.max_value(), Int.max_value())
  expect hub.run_to(11) == ["11: chute 0 lent to 7"]
}

test "a parcel that has to ride on to manual handling gets no chute in a rush, and is left behind" {
  var settings = ten_trays([2, 4])
  settings.chutes[0].reserved_for = 1
  var hub = Hub(settings)
  hub.put(0, "A", 1)
  expect hub.run(2) == [into(0, 0)]
  hub.put(5, "B", 2)
  expect hub.run_to(29) == ["3: chute 1 lent to 2", "9: tray 5 into chute 1"]

  // A's tip fails after its last lap. It would be at chute 1 by the cut-off, and C wouldn't.
  hub.sorter.tip_failed(0)
  _ = hub.sorter.correct_address("A", 7)
  hub.put(3, "C", 7)
  hub.book(50, 7, for_move: 34, rush_length: 5)
  expect hub.run_to(34) == ["34: truck 50 to 7 takes [], leaves [0, 3]"]
}

// Returns a hub after move 10, with a rushed truck that's cut off at move 21. The cage for 7, at 2,
// has one place left, and the chute at 6 is free. The first few trays have parcels for 7.
fn with_nearly_full_cage(waiting: Int) -> Hub {
  var settings = ten_trays([2, 6])
  settings.chutes[0].reserved_for = 7
  settings.lending.cage_change_moves = 10
  var hub = Hub(settings)
  for tray in 0..4 { hub.put(tray, "P{tray}", 7) }
  expect hub.run_to(10) == [0, 1, 2, 3].map(tray => "{tray + 2}: tray {tray} into chute 0")
  for tray in 0..waiting { hub.put(tray, "Q{tray}", 7) }
  hub.book(50, 7, for_move: 21, rush_length: 11)
  hub
}

test "a nearly full cage counts as a cageful in a rush, so parcels may pass a free chute" {
  var hub = with_nearly_full_cage(waiting: 5)
  expect hub.run_to(21)
    == ["12: tray 0 into chute 0", "21: truck 50 to 7 takes [0], leaves [1, 2, 3, 4]"]
}

test "a rush borrows a chute beside a nearly full cage once more than a cageful is waiting" {
  var hub = with_nearly_full_cage(waiting: 6)
  expect hub.run_to(16) == ["11: chute 1 lent to 7", "12: tray 0 into chute 0"]
  expect hub.run_to(20) == [1, 2, 3, 4].map(tray => "{tray + 16}: tray {tray} into chute 1")
  expect hub.run_to(21) == ["21: tray 5 into chute 1", "21: truck 50 to 7 takes [0, 1], leaves []"]
}
