// When a tip into a cage is ordered.

import /core/chute { Contents }
import /sorter { AnotherLap }
import ./hub { Hub, entry, into, leeds, small_hub, ten_trays, with_falling_parcel, york }

test "a parcel is tipped as it reaches its own cage, and is listed once its drop is confirmed" {
  var hub = Hub(small_hub())
  hub.put(0, "A", leeds)
  expect hub.run(3) == []
  expect hub.run(1) == [into(1, tray: 0)]
  expect hub.sorter.confirm_drop(0, :chute(1)) == :sorted
  expect hub.sorter.confirm_drop(0, :chute(1)) fails :tray_empty
  expect hub.sorter.close_cage(1)
    == Contents { cage: 101, destination: leeds, parcels: [entry("A")], truck: none }
}

test "nothing is tipped at a chute whose cage is sealed or missing" {
  var hub = Hub(small_hub())
  hub.put(0, "A", york)
  if each(false, true) { hub.sorter.seal_cage(0) } else { _ = hub.sorter.close_cage(0) }
  expect hub.run(8) == []
}

test "falling parcels fill a cage, which is due for a change once they have landed" {
  var hub = Hub(small_hub())
  for tray in 0..3 { hub.put(tray, "P{tray}", york) }
  expect hub.run(4) == [into(0, tray: 0), into(0, tray: 1)]

  _ = hub.sorter.confirm_drop(1, :chute(0))
  expect hub.step().cages_to_change == []
  expect hub.sorter.close_cage(0) fails :still_falling

  _ = hub.sorter.confirm_drop(0, :chute(0))
  expect hub.step().cages_to_change == [0] and hub.step().cages_to_change == [0]
  expect hub.sorter.close_cage(0).parcels == [entry("P1"), entry("P0")]

  hub.sorter.open_cage(0, 200)
  expect hub.run(5) == [into(0, tray: 2)]
}

test "a tip is ordered again only after it has failed" {
  var hub = with_falling_parcel(small_hub())
  expect hub.run(8) == []
  hub.sorter.tip_failed(0)
  expect hub.sorter.tip_failed(0) fails :no_tip
  expect hub.run(8) == [into(0, tray: 0)]
}

test "of two chutes that face each other, only one gets the parcel" {
  var settings = small_hub()
  settings.chutes[1] = settings.chutes[0]
  var hub = Hub(settings)
  hub.put(0, "A", york)
  expect hub.run(2) == [into(0, tray: 0)]
}

test "a loop may start at any tray, and a missed movement's tip is answered as failed" {
  var hub = Hub(ten_trays([2]), at_origin: 7)
  hub.put(7, "A", 7)
  expect hub.sorter.advance(9) fails :out_of_step
  expect hub.run_to(1) == ["1: chute 0 lent to 7"] and hub.at_origin == 8

  orders = hub.step()
  expect orders.tips == [into(0, tray: 7)] and orders.loan is none
  hub.sorter.tip_failed(7)
  expect hub.run_to(8) == []

  passing = hub.step()
  expect passing.another_lap == AnotherLap { tray: 7, reason: :no_cage_yet }
  expect passing.tips == [] and passing.loan is none
  expect hub.run_to(12) == ["12: tray 7 into chute 0"]
  expect hub.sorter.close_cage(0)
    == Contents { cage: 100, destination: 7, parcels: [entry("A")], truck: none }
}
