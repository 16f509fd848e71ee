// How many laps a parcel gets before manual handling. Tray 0 reaches the manual chute after 6, 14
// and 22 moves.

import /sorter { AnotherLap }
import ./hub { Hub, hull, into, into_manual, leeds, small_hub, york }

test "a parcel with no cage goes around until its last lap, and then to manual handling" {
  var hub = Hub(small_hub())
  hub.put(0, "A", hull)
  expect hub.run(5) == []
  expect hub.step().another_lap == AnotherLap { tray: 0, reason: :no_cage_yet }
  expect hub.run(15) == []

  last = hub.step()
  expect last.tips == [into_manual(0)] and last.another_lap is none
  expect hub.sorter.confirm_drop(0, :manual) == :manual
}

test "an unread parcel has fewer laps, even if its barcode was made out" {
  var hub = Hub(small_hub())
  hub.sorter.load(0)
  if each(false, true) { hub.sorter.read_label(0, "A", none) }
  expect hub.run(5) == []
  expect hub.step().another_lap == AnotherLap { tray: 0, reason: :unread }
  expect hub.run(7) == [] and hub.run(1) == [into_manual(0)]
}

test "a parcel that's read on its second lap is sorted" {
  var hub = Hub(small_hub())
  hub.sorter.load(0)
  expect hub.run(8) == []
  hub.sorter.read_label(0, "A", york)
  expect hub.run(8) == [into(0, tray: 0)]
}

test "a tray with two barcodes goes to manual handling on its first lap" {
  var hub = Hub(small_hub())
  hub.put(0, "A", york)
  hub.sorter.read_label(0, "B", york)
  expect hub.run(6) == [into_manual(0)]
}

test "a correction doesn't give a parcel more laps" {
  var hub = Hub(small_hub())
  hub.put(0, "A", hull)
  expect hub.run(21) == []
  _ = hub.sorter.correct_address("A", york)
  expect hub.run(1) == [into_manual(0)]
}

test "parcels go around while manual handling is full, and leave once it's cleared" {
  var hub = Hub(small_hub())
  for tray in 0..3 { hub.put(tray, "P{tray}", hull) }
  expect hub.run(23) == [into_manual(0), into_manual(1)]
  expect hub.step().another_lap == AnotherLap { tray: 2, reason: :manual_full }

  for tray in 0..2 { _ = hub.sorter.confirm_drop(tray, :manual) }
  expect hub.run(8) == []
  expect hub.sorter.clear_manual(each(-1, 3)) fails :bad_count
  hub.sorter.clear_manual(1)
  expect hub.run(8) == [into_manual(2)]
}

test "a parcel that has had its laps still takes a cage that comes first" {
  var settings = small_hub()
  settings.manual.capacity = 0
  var hub = Hub(settings)
  hub.put(0, "A", hull)
  expect hub.run(32) == []
  _ = hub.sorter.correct_address("A", leeds)
  expect hub.run(4) == [into(1, tray: 0)]
}

test "laps count while a tip is unanswered" {
  var hub = Hub(small_hub())
  hub.put(0, "A", york)
  expect hub.run(20) == [into(0, tray: 0)]
  hub.sorter.tip_failed(0)
  expect hub.run(2) == [into_manual(0)]
}
