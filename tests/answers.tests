// The answers to a tip, including those that are repeated, senseless or never sent.

import /sorter { Tip }
import ./hub {
  Hub, entry, hull, into, into_manual, leeds, small_hub, ten_trays, with_falling_parcel,
  with_parcels_for_7, york,
}

test "a sealed cage still lists the parcel that was falling" {
  var hub = with_falling_parcel(small_hub())
  hub.sorter.seal_cage(0)
  expect hub.sorter.confirm_drop(0, :chute(0)) == :sorted
  expect hub.sorter.close_cage(0).parcels == [entry("A")]
}

test "a parcel that didn't drop, or was lost, is on no list" {
  var hub = with_falling_parcel(small_hub())
  if each(false, true) { hub.sorter.tip_failed(0) } else { hub.sorter.parcel_lost(0) }
  expect hub.sorter.close_cage(0).parcels == []
}

test "a lost parcel gives back its place in the cage, which an unanswered tip keeps" {
  var settings = ten_trays([2], reserved_for: 7)
  settings.chutes[0].cage_capacity = 1
  var hub = with_parcels_for_7(["A", "B"], settings)
  expect hub.run(2) == [into(0, tray: 0)]
  if each(false, true) {
    hub.sorter.parcel_lost(0)
    expect hub.run_to(3) == ["3: tray 1 into chute 0"]
    expect hub.sorter.close_cage(0).parcels == [entry("B")]
  } else {
    expect hub.run_to(3) == []
  }
}

test "a parcel that lands in the wrong cage is listed there, as misplaced" {
  var hub = with_falling_parcel(small_hub())
  expect hub.sorter.confirm_drop(0, :chute(1)) == :misplaced
  expect hub.sorter.close_cage(0).parcels == []
  expect hub.sorter.close_cage(1).parcels == [entry("A", is_misplaced: true)]
}

test "a parcel that's ordered into manual handling, but lands in its own cage, frees its place" {
  var settings = ten_trays([8], reserved_for: 7)
  settings.manual.capacity = 1
  settings.manual.max_laps = 1
  var hub = Hub(settings)
  expect hub.run_to(8) == []
  hub.put(0, "A", 7)
  hub.sorter.load(1)
  expect hub.run(1) == [into_manual(0)]
  expect hub.sorter.confirm_drop(0, :chute(0)) == :sorted
  expect hub.run_to(10) == ["10: tray 1 into manual"]
  expect hub.sorter.close_cage(0).parcels == [entry("A")]
}

test "a parcel that's tipped toward one of its cages, and lands in another, is sorted" {
  var hub = with_falling_parcel(ten_trays([2, 3], reserved_for: 7))
  expect hub.sorter.confirm_drop(0, :chute(1)) == :sorted
  expect hub.sorter.close_cage(1).parcels == [entry("A")]
}

test "a repeated drop lists the tray's next parcel as misplaced" {
  var hub = with_falling_parcel(ten_trays([2], reserved_for: 7))
  expect hub.sorter.confirm_drop(0, :chute(0)) == :sorted
  hub.put(0, "B", 7)
  expect hub.sorter.confirm_drop(0, :chute(0)) == :misplaced
  expect hub.sorter.close_cage(0).parcels == [entry("A"), entry("B", is_misplaced: true)]
}

test "after a repeated failure, the next cage lists the parcel as misplaced" {
  var hub = with_falling_parcel(ten_trays([2, 3], reserved_for: 7))
  hub.sorter.tip_failed(0)
  expect hub.run(1) == [into(1, tray: 0)]
  hub.sorter.tip_failed(0)
  expect hub.sorter.close_cage(1).parcels == []
  hub.sorter.open_cage(1, 200)
  expect hub.sorter.confirm_drop(0, :chute(1)) == :misplaced
  expect hub.sorter.close_cage(1).parcels == [entry("A", is_misplaced: true)]
}

test "a repeated drop into manual handling is answered like any other" {
  var hub = with_falling_parcel(ten_trays([2], reserved_for: 7))
  expect hub.sorter.confirm_drop(0, :manual) == :manual
  hub.put(0, "B", 7)
  expect hub.sorter.confirm_drop(0, :manual) == :manual
}

test "answers that make no sense are refused, and the tip still waits" {
  var hub = with_falling_parcel(small_hub())
  _ = hub.sorter.close_cage(1)
  expect hub.sorter.confirm_drop(0, :chute(1)) fails :no_cage
  expect hub.sorter.confirm_drop(0, :chute(each(-1, 2))) fails :no_such_chute
  expect hub.sorter.confirm_drop(8, :chute(0)) fails :no_such_tray
  expect hub.sorter.tip_failed(8) fails :no_such_tray
  expect hub.sorter.tip_failed(1) fails :tray_empty
  expect hub.sorter.parcel_lost(8) fails :no_such_tray
  expect hub.sorter.parcel_lost(1) fails :tray_empty
  expect hub.sorter.close_cage(0) fails :still_falling
}

test "a tip that's unanswered after a whole lap is pointed out" {
  var hub = Hub(small_hub())
  hub.put(0, "A", each(york, leeds, hull))
  while hub.step().tips.is_empty() {}
  for _ in 0..7 { expect hub.step().unanswered == [] }
  expect hub.step().unanswered == [0]
}

test "unanswered tips are named in the order of their chutes, with manual handling last" {
  var settings = ten_trays([6, 2], reserved_for: 7)
  settings.chutes[1].reserved_for = 8
  var hub = Hub(settings)
  hub.put(6, "A", 7)
  hub.put(0, "B", 8)
  hub.sorter.load(3)
  tips: List<Tip> = [into(0, tray: 6), into(1, tray: 0), into_manual(3)]
  for move in 1..=12 {
    orders = hub.step()
    expect orders.tips == if move == 2 { tips } else { [] }
    expect orders.unanswered == if move == 12 { [6, 0, 3] } else { [] }
  }
}
