// A blocked chute whose failures are reported late, beside manual handling that fills and empties.

import /core/chute { ChutePlan }
import /core/manual { ManualPlan }
import /sorter { Settings }
import ./hub { Hub, into, ten_trays, with_parcels_for_7 }

// The one chute is at 7, and reserved for 7.
fn chute_at_7(manual_capacity: Int) -> Settings {
  var settings = ten_trays([7], reserved_for: 7)
  settings.manual.capacity = manual_capacity
  settings
}

// Makes ten moves, from the origin, and returns a line for each order. A tip into the chute is
// reported as failed two moves later, and one of A into manual handling isn't answered. An unread
// parcel may drop into manual handling with the sixth move, and be cleared after the seventh.
fn lap(edit hub: Hub, has_unread: Bool = false, is_cleared: Bool = false) -> List<Text> {
  var lines = List<Text>(), is_falling = false
  for move in 1..=10 {
    orders = hub.step()
    expect orders.loan is none
    for tip in orders.tips {
      lines.push(
        "{hub.moves}: tray {tip.tray} into {if tip.exit is :manual { "manual" } else { "chute" }}"
      )
      if tip.tray == 7 { expect hub.sorter.confirm_drop(7, :manual) == :manual }
      if tip.exit is :chute(_) { is_falling = true }
    }

    if orders.another_lap is some(another) {
      lines.push("{hub.moves}: tray {another.tray} stays, {another.reason}")
    }

    if move == 3 and has_unread { hub.sorter.load(7) }
    if move == 7 and is_cleared { hub.sorter.clear_manual(1) }
    if move == 9 and is_falling { hub.sorter.tip_failed(0) }
  }

  lines
}

// Returns a hub after move 30. Manual handling was full each time that A reached the chute, and
// empty each time that A passed it.
fn after_three_laps() -> Hub {
  var hub = with_parcels_for_7(["A"], chute_at_7(manual_capacity: 1))
  for start in [0, 10, 20] {
    expect lap(edit hub, has_unread: true, is_cleared: true)
      == ["{start + 6}: tray 7 into manual", "{start + 7}: tray 0 into chute"]
  }

  hub
}

test "a parcel gets one extra lap, though manual handling is full as it reaches its cage" {
  var hub = after_three_laps()
  expect lap(edit hub, has_unread: true, is_cleared: true)
    == ["36: tray 7 into manual", "39: tray 0 into manual"]
}

test "after its extra lap, a parcel waits for manual handling until its tip there fails" {
  var hub = after_three_laps()
  expect lap(edit hub, has_unread: true)
    == ["36: tray 7 into manual", "39: tray 0 stays, manual_full"]
  expect lap(edit hub) == ["49: tray 0 stays, manual_full"]
  hub.sorter.clear_manual(1)
  expect lap(edit hub) == ["59: tray 0 into manual"]
  hub.sorter.tip_failed(0)

  // It has an extra lap again, and only one.
  expect lap(edit hub) == ["67: tray 0 into chute"]
  expect lap(edit hub, has_unread: true, is_cleared: true)
    == ["76: tray 7 into manual", "79: tray 0 into manual"]
}

test "passing manual handling that has no room doesn't use the extra lap" {
  var hub = with_parcels_for_7(["A"], chute_at_7(manual_capacity: 0))
  for start in 0..70 by 10 { expect lap(edit hub) == ["{start + 7}: tray 0 into chute"] }
}

test "a parcel that has used its extra lap borrows no chute while manual handling is full" {
  var settings = chute_at_7(manual_capacity: 1)
  settings.chutes.push(ChutePlan { position: 8, reserved_for: none, cage_capacity: 5 })
  var hub = with_parcels_for_7(["A"], settings)
  for _ in 0..3 { _ = lap(edit hub) }
  _ = hub.sorter.correct_address("A", 8)
  hub.book(50, 8, for_move: 40, rush_length: 10)
  expect lap(edit hub, has_unread: true)
    == ["36: tray 7 into manual", "39: tray 0 stays, manual_full"]
}

test "a parcel with no destination uses its extra lap sooner, and a correction doesn't restore it" {
  var hub = Hub(ten_trays([7], reserved_for: 7))
  hub.sorter.load(0)
  hub.sorter.read_label(0, "A", none)
  _ = hub.sorter.correct_address("A", 7)
  expect hub.run(7) == [into(0, tray: 0)]
  expect hub.sorter.forget_correction("A")
  expect hub.run(2) == []
  hub.sorter.tip_failed(0)
  _ = hub.sorter.correct_address("A", 7)
  expect hub.run_to(19) == ["19: tray 0 into manual"]
}

test "a tip at the manual chute's own position uses the extra lap, even if it fails at once" {
  var settings = ten_trays([9], reserved_for: 7)
  settings.manual = ManualPlan { ..settings.manual, capacity: 1, max_laps: 1 }
  var hub = with_parcels_for_7(["A"], settings)
  expect hub.run(9) == [into(0, tray: 0)]
  hub.sorter.tip_failed(0)
  hub.sorter.load(7)
  expect hub.run_to(20) == ["16: tray 7 into manual"]
}
