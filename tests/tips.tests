import /core/chute { Contents }
import /sorter { AnotherLap, Tip }
import ./hub {
  Hub, entry, hull, into, into_manual, leeds, small_hub, ten_trays, with_falling_parcel,
  with_parcels_for_7, york,
}

test "a parcel is tipped as it reaches its own cage, and is listed once its drop is confirmed" {
  var hub = Hub(small_hub())
  hub.put(0, "A", leeds)
  expect hub.run(3) == []
  expect hub.run(1) == [into(1, tray: 0)]
  expect hub.sorter.confirm_drop(0, :chute(1)) == :sorted
  expect hub.sorter.confirm_drop(0, :chute(1)) fails :tray_empty
  expect hub.sorter.close_cage(1)
    == Contents { cage: 101, destination: leeds, parcels: [entry("A")], truck: none }
}

test "a correction redirects a parcel that's already on the loop" {
  var hub = Hub(small_hub())
  hub.put(0, "A", york)
  expect hub.run(1) == []
  _ = hub.sorter.correct_address("A", leeds)
  expect hub.run(3) == [into(1, tray: 0)]
}

test "nothing is tipped at a chute whose cage is sealed or missing" {
  var hub = Hub(small_hub())
  hub.put(0, "A", york)
  if each(false, true) { hub.sorter.seal_cage(0) } else { _ = hub.sorter.close_cage(0) }
  expect hub.run(8) == []
}

test "falling parcels fill a cage, which is due for a change once they have landed" {
  var hub = Hub(small_hub())
  for tray in 0..3 { hub.put(tray, "P{tray}", york) }
  expect hub.run(4) == [into(0, tray: 0), into(0, tray: 1)]

  _ = hub.sorter.confirm_drop(1, :chute(0))
  expect hub.step().cages_to_change == []
  expect hub.sorter.close_cage(0) fails :still_falling

  _ = hub.sorter.confirm_drop(0, :chute(0))
  expect hub.step().cages_to_change == [0] and hub.step().cages_to_change == [0]
  expect hub.sorter.close_cage(0).parcels == [entry("P1"), entry("P0")]

  hub.sorter.open_cage(0, 200)
  expect hub.run(5) == [into(0, tray: 2)]
}

test "a sealed cage still lists the parcel that was falling" {
  var hub = with_falling_parcel(small_hub())
  hub.sorter.seal_cage(0)
  expect hub.sorter.confirm_drop(0, :chute(0)) == :sorted
  expect hub.sorter.close_cage(0).parcels == [entry("A")]
}

test "a tip is ordered again only after it has failed" {
  var hub = with_falling_parcel(small_hub())
  expect hub.run(8) == []
  hub.sorter.tip_failed(0)
  expect hub.sorter.tip_failed(0) fails :no_tip
  expect hub.run(8) == [into(0, tray: 0)]
}

test "a parcel that didn't drop, or was lost, is on no list" {
  var hub = with_falling_parcel(small_hub())
  if each(false, true) { hub.sorter.tip_failed(0) } else { hub.sorter.parcel_lost(0) }
  expect hub.sorter.close_cage(0).parcels == []
}

test "a parcel that lands in the wrong cage is listed there, as misplaced" {
  var hub = with_falling_parcel(small_hub())
  expect hub.sorter.confirm_drop(0, :chute(1)) == :misplaced
  expect hub.sorter.close_cage(0).parcels == []
  expect hub.sorter.close_cage(1).parcels == [entry("A", is_misplaced: true)]
}

test "a correction that's too late names the cage" {
  var hub = with_falling_parcel(small_hub())
  if each(false, true) { _ = hub.sorter.confirm_drop(0, :chute(0)) }
  expect hub.sorter.correct_address("B", leeds) == []
  expect hub.sorter.correct_address("A", york) == []
  expect hub.sorter.correct_address("A", leeds) == [100]
}

test "a late correction names every cage that has a parcel with the barcode" {
  var hub = Hub(small_hub())
  hub.put(0, "A", york)
  hub.put(7, "A", leeds)
  expect hub.run(3) == [into(0, tray: 0), into(1, tray: 7)]
  if each(false, true) { _ = hub.sorter.confirm_drop(0, :chute(0)) }
  if each(false, true) { _ = hub.sorter.confirm_drop(7, :chute(1)) }
  expect hub.sorter.correct_address("A", hull) == [100, 101]
  expect hub.sorter.correct_address("A", york) == [101]
}

test "a tray with two barcodes is known by both, if it falls into a cage" {
  var hub = with_falling_parcel(small_hub())
  hub.sorter.read_label(0, "B", york)
  expect hub.sorter.correct_address("B", leeds) == [100]
  expect hub.sorter.correct_address("A", leeds) == [100]
  expect hub.sorter.confirm_drop(0, :chute(0)) == :misplaced
  expect hub.sorter.close_cage(0).parcels == [entry("A", is_misplaced: true, second: "B")]
}

test "a parcel that's corrected as it falls is listed as misplaced" {
  var hub = with_falling_parcel(small_hub())
  _ = hub.sorter.correct_address("A", leeds)
  expect hub.sorter.confirm_drop(0, :chute(0)) == :misplaced
  expect hub.sorter.close_cage(0).parcels == [entry("A", is_misplaced: true)]
}

test "a late correction still counts if the tip fails, or the parcel is loaded again" {
  var hub = with_falling_parcel(small_hub())
  _ = hub.sorter.correct_address("A", leeds)
  if each(false, true) {
    hub.sorter.tip_failed(0)
  } else {
    _ = hub.sorter.confirm_drop(0, :chute(0))
    hub.put(0, "A", york)
  }

  expect hub.run(2) == [into(1, tray: 0)]
}

test "of two chutes that face each other, only one gets the parcel" {
  var settings = small_hub()
  settings.chutes[1] = settings.chutes[0]
  var hub = Hub(settings)
  hub.put(0, "A", york)
  expect hub.run(2) == [into(0, tray: 0)]
}

test "answers that make no sense are refused, and the tip still waits" {
  var hub = with_falling_parcel(small_hub())
  _ = hub.sorter.close_cage(1)
  expect hub.sorter.confirm_drop(0, :chute(1)) fails :no_cage
  expect hub.sorter.confirm_drop(0, :chute(each(-1, 2))) fails :no_such_chute
  expect hub.sorter.confirm_drop(8, :chute(0)) fails :no_such_tray
  expect hub.sorter.tip_failed(8) fails :no_such_tray
  expect hub.sorter.tip_failed(1) fails :tray_empty
  expect hub.sorter.parcel_lost(8) fails :no_such_tray
  expect hub.sorter.parcel_lost(1) fails :tray_empty
  expect hub.sorter.close_cage(0) fails :still_falling
}

test "a loop may start at any tray, and a missed movement's tip is answered as failed" {
  var hub = Hub(ten_trays([2]), at_origin: 7)
  hub.put(7, "A", 7)
  expect hub.sorter.advance(9) fails :out_of_step
  expect hub.run_to(1) == ["1: chute 0 lent to 7"] and hub.at_origin == 8

  orders = hub.step()
  expect orders.tips == [into(0, tray: 7)] and orders.loan is none
  hub.sorter.tip_failed(7)
  expect hub.run_to(8) == []

  passing = hub.step()
  expect passing.another_lap == AnotherLap { tray: 7, reason: :no_cage_yet }
  expect passing.tips == [] and passing.loan is none
  expect hub.run_to(12) == ["12: tray 7 into chute 0"]
  expect hub.sorter.close_cage(0)
    == Contents { cage: 100, destination: 7, parcels: [entry("A")], truck: none }
}

test "a parcel that's ordered into manual handling, but lands in its own cage, frees its place" {
  var settings = ten_trays([8], reserved_for: 7)
  settings.manual.capacity = 1
  settings.manual.max_laps = 1
  var hub = Hub(settings)
  expect hub.run_to(8) == []
  hub.put(0, "A", 7)
  hub.sorter.load(1)
  expect hub.run(1) == [into_manual(0)]
  expect hub.sorter.confirm_drop(0, :chute(0)) == :sorted
  expect hub.run_to(10) == ["10: tray 1 into manual"]
  expect hub.sorter.close_cage(0).parcels == [entry("A")]
}

test "a lost parcel gives back its place in the cage, which an unanswered tip keeps" {
  var settings = ten_trays([2], reserved_for: 7)
  settings.chutes[0].cage_capacity = 1
  var hub = with_parcels_for_7(["A", "B"], settings)
  expect hub.run(2) == [into(0, tray: 0)]
  if each(false, true) {
    hub.sorter.parcel_lost(0)
    expect hub.run_to(3) == ["3: tray 1 into chute 0"]
    expect hub.sorter.close_cage(0).parcels == [entry("B")]
  } else {
    expect hub.run_to(3) == []
  }
}

test "unanswered tips are named in the order of their chutes, with manual handling last" {
  var settings = ten_trays([6, 2], reserved_for: 7)
  settings.chutes[1].reserved_for = 8
  var hub = Hub(settings)
  hub.put(6, "A", 7)
  hub.put(0, "B", 8)
  hub.sorter.load(3)
  tips: List<Tip> = [into(0, tray: 6), into(1, tray: 0), into_manual(3)]
  for move in 1..=12 {
    orders = hub.step()
    expect orders.tips == if move == 2 { tips } else { [] }
    expect orders.unanswered == if move == 12 { [6, 0, 3] } else { [] }
  }
}
