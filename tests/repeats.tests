// Answers to tips that the control program sends twice.

import ./hub { entry, into, ten_trays, with_falling_parcel }

test "a repeated drop lists the tray's next parcel as misplaced" {
  var hub = with_falling_parcel(ten_trays([2], reserved_for: 7))
  expect hub.sorter.confirm_drop(0, :chute(0)) == :sorted
  hub.put(0, "B", 7)
  expect hub.sorter.confirm_drop(0, :chute(0)) == :misplaced
  expect hub.sorter.close_cage(0).parcels == [entry("A"), entry("B", is_misplaced: true)]
}

test "after a repeated failure, the next cage lists the parcel as misplaced" {
  var hub = with_falling_parcel(ten_trays([2, 3], reserved_for: 7))
  hub.sorter.tip_failed(0)
  expect hub.run(1) == [into(1, tray: 0)]
  hub.sorter.tip_failed(0)
  expect hub.sorter.close_cage(1).parcels == []
  hub.sorter.open_cage(1, 200)
  expect hub.sorter.confirm_drop(0, :chute(1)) == :misplaced
  expect hub.sorter.close_cage(1).parcels == [entry("A", is_misplaced: true)]
}

test "a parcel that's tipped toward one of its cages, and lands in another, is sorted" {
  var hub = with_falling_parcel(ten_trays([2, 3], reserved_for: 7))
  expect hub.sorter.confirm_drop(0, :chute(1)) == :sorted
  expect hub.sorter.close_cage(1).parcels == [entry("A")]
}

test "a repeated drop into manual handling is answered like any other" {
  var hub = with_falling_parcel(ten_trays([2], reserved_for: 7))
  expect hub.sorter.confirm_drop(0, :manual) == :manual
  hub.put(0, "B", 7)
  expect hub.sorter.confirm_drop(0, :manual) == :manual
}
