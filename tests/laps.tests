import /core/chute { ChutePlan }
import /core/lending { Loan }
import /sorter { AnotherLap, Settings, Sorter }
import ./hub { Hub, hull, into, into_manual, leeds, small_hub, york }

// Tray 0 reaches the manual chute after 6, 14 and 22 moves.

test "a parcel with no cage goes around until its last lap, and then to manual handling" {
  var hub = Hub(small_hub())
  hub.put(0, "A", hull)
  expect hub.run(5) == []
  expect hub.step().another_lap == AnotherLap { tray: 0, reason: :no_cage_yet }
  expect hub.run(15) == []

  last = hub.step()
  expect last.tips == [into_manual(0)] and last.another_lap is none
  expect hub.sorter.confirm_drop(0, :manual) == :manual
}

test "an unread parcel has fewer laps, even if its barcode was made out" {
  var hub = Hub(small_hub())
  hub.sorter.load(0)
  if each(false, true) { hub.sorter.read_label(0, "A", none) }
  expect hub.run(5) == []
  expect hub.step().another_lap == AnotherLap { tray: 0, reason: :unread }
  expect hub.run(7) == [] and hub.run(1) == [into_manual(0)]
}

test "a parcel that's read on its second lap is sorted" {
  var hub = Hub(small_hub())
  hub.sorter.load(0)
  expect hub.run(8) == []
  hub.sorter.read_label(0, "A", york)
  expect hub.run(8) == [into(0, tray: 0)]
}

test "a tray with two barcodes goes to manual handling on its first lap" {
  var hub = Hub(small_hub())
  hub.put(0, "A", york)
  hub.sorter.read_label(0, "B", york)
  expect hub.run(6) == [into_manual(0)]
}

test "a correction doesn't give a parcel more laps" {
  var hub = Hub(small_hub())
  hub.put(0, "A", hull)
  expect hub.run(21) == []
  _ = hub.sorter.correct_address("A", york)
  expect hub.run(1) == [into_manual(0)]
}

test "parcels go around while manual handling is full, and leave once it's cleared" {
  var hub = Hub(small_hub())
  for tray in 0..3 { hub.put(tray, "P{tray}", hull) }
  expect hub.run(23) == [into_manual(0), into_manual(1)]
  expect hub.step().another_lap == AnotherLap { tray: 2, reason: :manual_full }

  for tray in 0..2 { _ = hub.sorter.confirm_drop(tray, :manual) }
  expect hub.run(8) == []
  expect hub.sorter.clear_manual(each(-1, 3)) fails :bad_count
  hub.sorter.clear_manual(1)
  expect hub.run(8) == [into_manual(2)]
}

test "a parcel that has had its laps still takes a cage that comes first" {
  var settings = small_hub()
  settings.manual.capacity = 0
  var hub = Hub(settings)
  hub.put(0, "A", hull)
  expect hub.run(32) == []
  _ = hub.sorter.correct_address("A", leeds)
  expect hub.run(4) == [into(1, tray: 0)]
}

test "laps count while a tip is unanswered" {
  var hub = Hub(small_hub())
  hub.put(0, "A", york)
  expect hub.run(20) == [into(0, tray: 0)]
  hub.sorter.tip_failed(0)
  expect hub.run(2) == [into_manual(0)]
}

// Returns a hub whose last chute is blocked. Parcel A has been ordered into it on each of its three
// laps, and each failure was only reported once the tray had passed the manual chute.
fn with_blocked_chute(settings: Settings = small_hub()) -> Hub {
  var hub = Hub(settings)
  hub.put(0, "A", leeds)
  for _ in 0..3 {
    expect hub.run(8) == [into(1, tray: 0)]
    hub.sorter.tip_failed(0)
  }

  hub
}

test "a blocked chute doesn't keep a parcel from manual handling" {
  var hub = with_blocked_chute()
  expect hub.run(8) == [into_manual(0)]
}

test "a parcel keeps trying its cage while manual handling is full" {
  var hub = Hub(small_hub())
  hub.put(0, "A", leeds)
  for tray in 1..3 {
    hub.sorter.load(tray)
    _ = hub.sorter.confirm_drop(tray, :manual)
  }

  for _ in 0..4 {
    expect hub.run(8) == [into(1, tray: 0)]
    hub.sorter.tip_failed(0)
  }

  hub.sorter.clear_manual(1)
  expect hub.run(8) == [into_manual(0)]
}

test "if the manual chute fails too, the cage gets another turn" {
  var hub = with_blocked_chute()
  for tip in [into_manual(0), into(1, tray: 0), into_manual(0)] {
    expect hub.run(8) == [tip]
    hub.sorter.tip_failed(0)
  }
}

test "no chute is lent for a parcel that's out of tries" {
  var settings = small_hub()
  settings.chutes.push(ChutePlan { position: 5, reserved_for: none, cage_capacity: 2 })
  var hub = with_blocked_chute(settings)
  _ = hub.sorter.correct_address("A", hull)
  expect hub.step().loan is none
  hub.put(1, "B", hull)
  expect hub.step().loan == Loan { chute: 2, destination: hull }
}

test "a plan for manual handling that makes no sense is refused" {
  var settings = small_hub()
  settings.manual.max_unread_laps = each(0, 4)
  expect Sorter(settings, 0) fails :bad_laps

  settings = small_hub()
  settings.manual.capacity = -1
  expect Sorter(settings, 0) fails :bad_capacity

  settings = small_hub()
  settings.manual.position = 8
  expect Sorter(settings, 0) fails :no_such_position
}
