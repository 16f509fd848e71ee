// Which cages each truck gets, and when its manifest can be collected.

import /core/chute { Contents, Entry }
import /core/dock { ClosedCage, CutOff, Manifest }
import ./hub { Hub, entry, into, ten_trays, with_parcels_for_7 }

// Each cage is given as its number and its count of entries.
fn to_7(truck: Int, cages: [(Int, Int)]) -> Manifest {
  closed = cages.map(((cage, entries)) => ClosedCage { cage, entries })
  Manifest { truck, destination: 7, cages: closed }
}

test "a manifest waits for the cages that the truck took, and is given once" {
  var hub = with_parcels_for_7(["A", "B", "C"])
  hub.book(50, 7, for_move: 3)
  expect hub.run_to(2) == ["2: tray 0 into chute 0"]
  expect hub.sorter.collect_manifest(50) fails :no_manifest

  orders = hub.step()
  expect orders.tips == [into(0, 1)] and orders.loan is none
  expect orders.cut_offs == [CutOff { truck: 50, destination: 7, chutes: [0], trays: [2] }]
  expect hub.run_to(4) == [] and hub.ready_trucks == []
  expect hub.sorter.confirm_drop(1, :chute(0)) == :sorted
  expect hub.sorter.collect_manifest(50) fails :truck_not_ready

  expect hub.sorter.close_cage(0).parcels == [entry("A"), entry("B")]
  hub.sorter.open_cage(0, 110)
  for move in 5..=6 { expect hub.run_to(move) == [] and hub.ready_trucks == [50] }
  expect hub.sorter.collect_manifest(50) == to_7(50, [(100, 2)])
  expect hub.sorter.collect_manifest(50) fails :no_manifest
  expect hub.run_to(14) == ["14: tray 2 into chute 0"] and hub.ready_trucks == []
}

test "booking again keeps the cages that were gathered, and canceling forgets them" {
  var hub = with_parcels_for_7(["A"])
  hub.book(50, 7, for_move: 20)
  expect hub.run_to(2) == ["2: tray 0 into chute 0"]
  hub.change_cage(0, 110)
  is_canceled = each(false, true)
  if is_canceled { expect hub.sorter.cancel_booking(7) }
  hub.book(51, 7, for_move: 5)

  expect hub.run_to(5) == ["5: truck 51 to 7 takes [], leaves []"]
  expect hub.ready_trucks == [51] and hub.cages_to_change == []
  expect hub.sorter.collect_manifest(51) == to_7(51, if is_canceled { [] } else { [(100, 1)] })
  expect hub.run_to(20) == []
}

test "a cage stays with the truck that took it, whichever come later" {
  var hub = with_parcels_for_7(["A"])
  hub.book(50, 7, for_move: 2)
  expect hub.run_to(2) == ["2: tray 0 into chute 0", "2: truck 50 to 7 takes [0], leaves []"]
  expect hub.book(50, 7, for_move: 4) fails :truck_cut_off
  hub.book(51, 7, for_move: 4)
  expect hub.run_to(4) == ["4: truck 51 to 7 takes [], leaves []"] and hub.ready_trucks == [51]
  expect hub.sorter.collect_manifest(51) == to_7(51, [])

  hub.book(52, 7, for_move: 6)
  expect hub.sorter.close_cage(0).cage == 100
  expect hub.sorter.collect_manifest(50) == to_7(50, [(100, 1)])
  expect hub.run_to(6) == ["6: truck 52 to 7 takes [], leaves []"]
  expect hub.sorter.collect_manifest(52) == to_7(52, [])
}

test "bad bookings change nothing, and a truck waits even for a cage that ends up empty" {
  var hub = with_parcels_for_7(["A"])
  hub.book(50, 7, for_move: 2)
  expect hub.book(50, 8, for_move: 2) fails :truck_booked
  expect hub.book(51, 7, for_move: 0) fails :bad_booking
  expect hub.book(51, 7, for_move: 2, rush_length: -1) fails :bad_booking
  expect not hub.sorter.cancel_booking(8)
  hub.book(49, 8, for_move: 2)
  hub.book(60, 9, for_move: 9223372036854775807, rush_length: 9223372036854775807)
  expect hub.run_to(1) == []

  orders = hub.step()
  expect orders.tips == [into(0, 0)] and orders.loan is none and orders.ready_trucks == [49]
  expect orders.cut_offs == [
    CutOff { truck: 50, destination: 7, chutes: [0], trays: [] },
    CutOff { truck: 49, destination: 8, chutes: [], trays: [] },
  ]

  hub.sorter.tip_failed(0)
  expect hub.sorter.collect_manifest(50) fails :truck_not_ready
  expect hub.sorter.close_cage(0)
    == Contents { cage: 100, destination: 7, parcels: [], truck: none }
  expect hub.run_to(3) == [] and hub.ready_trucks == [49, 50]
  expect hub.sorter.collect_manifest(50) == to_7(50, [])
}

test "a manifest is in order of closing, and counts late drops and marked entries" {
  var hub = with_parcels_for_7(["A"], ten_trays([2, 4], reserved_for: 7))
  hub.book(50, 7, for_move: 9)
  _ = hub.run_to(2)
  hub.change_cage(0, 110)
  hub.put(1, "B", 7)
  hub.put(9, "C", 7)
  expect hub.run_to(9).last() == "9: truck 50 to 7 takes [0, 1], leaves []"

  hub.put(5, "D", 8)
  expect hub.sorter.confirm_drop(5, :chute(1)) == :misplaced
  expect hub.sorter.correct_address("B", 8) == [110]
  expect not hub.sorter.cancel_booking(7)
  hub.change_cage(1, 111)
  expect hub.sorter.collect_manifest(50) fails :truck_not_ready
  expect hub.sorter.close_cage(0).parcels == [entry("B", is_misplaced: true)]
  expect hub.sorter.collect_manifest(50) == to_7(50, [(100, 1), (101, 2), (110, 1)])
}

test "a collected truck's number starts afresh, without a cage that was closed in between" {
  var hub = with_parcels_for_7(["A"])
  hub.book(50, 7, for_move: 1)
  _ = hub.run_to(2)
  hub.change_cage(0, 110)
  expect hub.sorter.collect_manifest(50) == to_7(50, [])
  hub.book(50, 7, for_move: 3)
  _ = hub.run_to(3)
  expect hub.sorter.collect_manifest(50) == to_7(50, [])
}

// Closes cage 100, with A in it, and then an empty one. Returns the truck that the first joined.
fn close_two_cages(edit hub: Hub) -> Int? {
  first = hub.sorter.close_cage(0)
  expect first.cage == 100 and first.parcels == [entry("A")]
  hub.sorter.open_cage(0, 110)
  expect hub.sorter.close_cage(0)
    == Contents { cage: 110, destination: 7, parcels: [], truck: none }
  first.truck
}

test "closing a cage between a cut-off and the next booking gives no truck" {
  var hub = with_parcels_for_7(["A"])
  hub.book(50, 7, for_move: 1)
  expect hub.run_to(2) == ["1: truck 50 to 7 takes [], leaves [0]", "2: tray 0 into chute 0"]
  expect close_two_cages(edit hub) is none
}

test "closing a cage gives the truck that's booked for it" {
  var hub = with_parcels_for_7(["A"])
  hub.book(50, 7, for_move: 20)
  expect hub.run_to(2) == ["2: tray 0 into chute 0"]
  expect close_two_cages(edit hub) == 50
}

test "closing a cage gives the truck that took it, and not the next one" {
  var hub = with_parcels_for_7(["A"])
  hub.book(50, 7, for_move: 2)
  expect hub.run_to(2) == ["2: tray 0 into chute 0", "2: truck 50 to 7 takes [0], leaves []"]
  hub.book(51, 7, for_move: 22)
  expect close_two_cages(edit hub) == 50
}

test "a cage with no destination joins no truck, even with an unread parcel in it" {
  var hub = Hub(ten_trays([2]))
  hub.book(50, 7, for_move: 1)
  hub.sorter.load(0)
  expect hub.sorter.confirm_drop(0, :chute(0)) == :misplaced
  expect hub.run_to(1) == ["1: truck 50 to 7 takes [], leaves []"]

  unread = Entry { barcode: none, second_barcode: none, is_misplaced: true }
  expect hub.sorter.close_cage(0)
    == Contents { cage: 100, destination: none, parcels: [unread], truck: none }
  expect hub.sorter.collect_manifest(50) == to_7(50, [])
}

test "a parcel whose tip fails at a cut-off goes on the next truck, which may get a number twice" {
  var hub = with_parcels_for_7(["A"])
  hub.book(50, 7, for_move: 2)
  expect hub.run_to(1) == []
  orders = hub.step()
  expect orders.tips == [into(0, tray: 0)]
  expect orders.cut_offs == [CutOff { truck: 50, destination: 7, chutes: [0], trays: [] }]
  hub.sorter.tip_failed(0)
  hub.book(51, 7, for_move: 22)
  expect hub.sorter.close_cage(0).parcels == []
  expect hub.sorter.collect_manifest(50) == to_7(50, [])

  hub.sorter.open_cage(0, 100)
  expect hub.run_to(12) == ["12: tray 0 into chute 0"]
  expect hub.sorter.close_cage(0).truck == 51
  hub.sorter.open_cage(0, 100)
  hub.put(2, "B", 7)
  expect hub.run_to(22) == ["14: tray 2 into chute 0", "22: truck 51 to 7 takes [0], leaves []"]
  expect hub.sorter.close_cage(0).truck == 51
  expect hub.sorter.correct_address("A", 8) == []
  expect hub.sorter.collect_manifest(51) == to_7(51, [(100, 1), (100, 1)])
}
