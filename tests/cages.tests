// Opening and closing cages, and sealing and unsealing them by hand.

import /core/chute { Contents }
import /core/dock { ClosedCage }
import /sorter { Sorter }
import ./hub { Hub, entry, into, leeds, small_hub, ten_trays, with_parcels_for_7 }

test "a cage has its chute's destination, and its list is issued once" {
  var sorter = Sorter(small_hub(), 0)
  sorter.open_cage(1, 70)
  expect sorter.close_cage(1) == Contents { cage: 70, destination: leeds, parcels: [], truck: none }
  expect sorter.close_cage(1) fails :no_cage
}

test "a cage is under one chute at a time" {
  var sorter = Sorter(small_hub(), 0)
  sorter.open_cage(0, 70)
  expect sorter.open_cage(1, 70) fails :cage_in_use
  _ = sorter.close_cage(0)
  expect sorter.open_cage(1, 70) succeeds
}

test "reports about cages that make no sense are refused" {
  var sorter = Sorter(small_hub(), 0)
  sorter.open_cage(0, 70)
  expect sorter.open_cage(0, 71) fails :cage_present
  expect sorter.seal_cage(1) fails :no_cage

  chute = each(-1, 2)
  expect sorter.open_cage(chute, 71) fails :no_such_chute
  expect sorter.seal_cage(chute) fails :no_such_chute
  expect sorter.close_cage(chute) fails :no_such_chute
}

test "an unsealed cage needs no change, and takes its parcels again" {
  var hub = with_parcels_for_7(["A", "B"])
  expect hub.run_to(2) == ["2: tray 0 into chute 0"]
  hub.sorter.seal_cage(0)
  expect hub.run_to(3) == [] and hub.cages_to_change == [0]

  hub.sorter.unseal_cage(0)
  for move in 4..=12 { expect hub.run_to(move) == [] and hub.cages_to_change == [] }
  expect hub.run_to(13) == ["13: tray 1 into chute 0"] and hub.cages_to_change == []
  expect hub.sorter.close_cage(0)
    == Contents { cage: 100, destination: 7, parcels: [entry("A"), entry("B")], truck: none }
}

test "one unsealing is enough, even with a parcel falling, and the cage can be sealed again" {
  var hub = with_parcels_for_7(["A", "B"])
  expect hub.run(2) == [into(0, 0)]
  hub.sorter.seal_cage(0)
  hub.sorter.seal_cage(0)
  hub.sorter.unseal_cage(0)
  if each(false, true) {
    hub.sorter.seal_cage(0)
    expect hub.run(1) == []
  } else {
    expect hub.run(1) == [into(0, 1)]
  }
}

test "unsealing keeps a mark that was made while the cage was sealed" {
  var hub = with_parcels_for_7(["A", "B"])
  expect hub.run_to(2) == ["2: tray 0 into chute 0"]
  hub.sorter.seal_cage(0)
  expect hub.sorter.correct_address("A", 8) == [100]
  hub.sorter.unseal_cage(0)
  expect hub.run_to(3) == ["3: tray 1 into chute 0"]
  expect hub.sorter.close_cage(0).parcels == [entry("A", is_misplaced: true), entry("B")]
}

test "unsealing gives a full cage no room, counting the parcels that are falling" {
  var hub = with_parcels_for_7(["A", "B"])
  for at, barcode in ["C", "D", "E", "F"] { hub.put(2 + at, barcode, 7) }
  expect hub.run_to(5) == [0, 1, 2, 3].map(tray => "{tray + 2}: tray {tray} into chute 0")
  expect hub.run(1) == [into(0, 4)]
  has_landed = each(true, false)
  if has_landed { expect hub.sorter.confirm_drop(4, :chute(0)) == :sorted }

  hub.sorter.seal_cage(0)
  hub.sorter.unseal_cage(0)
  expect hub.run_to(7) == [] and hub.cages_to_change == if has_landed { [0] } else { [] }
}

test "unsealing needs a chute with a cage, but no seal" {
  var hub = with_parcels_for_7(["A", "B"])
  for chute in [-1, 1] { expect hub.sorter.unseal_cage(chute) fails :no_such_chute }
  hub.sorter.unseal_cage(0)
  expect hub.run_to(3) == ["2: tray 0 into chute 0", "3: tray 1 into chute 0"]
  _ = hub.sorter.close_cage(0)
  expect hub.sorter.unseal_cage(0) fails :no_cage
}

test "a chute can be lent once its cage is unsealed" {
  var hub = Hub(ten_trays([2]))
  hub.sorter.seal_cage(0)
  hub.put(0, "A", 7)
  expect hub.run_to(3) == []
  hub.sorter.unseal_cage(0)
  expect hub.run_to(4) == ["4: chute 0 lent to 7"] and hub.cages_to_change == []
  expect hub.run_to(12) == ["12: tray 0 into chute 0"]
}

test "an unsealed cage counts as room at once, however long it was sealed" {
  var settings = ten_trays([2, 4])
  settings.chutes[0].reserved_for = 7
  var hub = Hub(settings)
  hub.sorter.seal_cage(0)
  expect hub.run_to(5) == []
  hub.put(6, "A", 7)
  if each(false, true) {
    hub.sorter.unseal_cage(0)
    expect hub.run_to(10) == ["8: tray 6 into chute 0"]
  } else {
    expect hub.run_to(10) == ["6: chute 1 lent to 7", "10: tray 6 into chute 1"]
  }
}

test "a cage that a truck took stays sealed, whether or not it was also sealed by hand" {
  var hub = with_parcels_for_7(["A"])
  hub.put(2, "B", 7)
  hub.book(50, 7, for_move: 3)
  expect hub.run_to(2) == ["2: tray 0 into chute 0"]
  if each(false, true) { hub.sorter.seal_cage(0) }
  expect hub.run_to(3) == ["3: truck 50 to 7 takes [0], leaves [2]"]

  expect hub.sorter.unseal_cage(0) fails :cage_taken
  expect hub.run_to(14) == [] and hub.cages_to_change == [0]
  _ = hub.sorter.close_cage(0)
  expect hub.sorter.collect_manifest(50).cages == [ClosedCage { cage: 100, entries: 1 }]
}

test "an unused cage that a cut-off left can be unsealed" {
  var hub = with_parcels_for_7(["A", "B"])
  hub.sorter.seal_cage(0)
  hub.book(50, 7, for_move: 1)
  expect hub.run_to(1) == ["1: truck 50 to 7 takes [], leaves [0, 1]"]
  hub.sorter.unseal_cage(0)
  expect hub.run_to(2) == ["2: tray 0 into chute 0"]
}

// Returns a hub after move 11. A is falling toward cage 100, for 7, which a loan to 8 has sealed.
fn with_lent_chute() -> Hub {
  var hub = Hub(ten_trays([2], busy_threshold: 1))
  hub.put(0, "A", 7)
  expect hub.run(10) == [into(0, 0)]
  hub.put(1, "B", 8)
  expect hub.run_to(11) == ["11: chute 0 lent to 8"]
  hub
}

test "a cage that a loan sealed stays sealed, even if it's empty or was also sealed by hand" {
  var hub = with_lent_chute()
  if each(false, true) {
    hub.sorter.tip_failed(0)
  } else {
    _ = hub.sorter.confirm_drop(0, :chute(0))
  }

  if each(false, true) { hub.sorter.seal_cage(0) }
  hub.put(2, "C", 7)
  expect hub.sorter.unseal_cage(0) fails :chute_lent
  expect hub.run_to(14) == [] and hub.cages_to_change == [0]

  // The next cage is the borrower's, and is like any other.
  hub.change_cage(0, next_cage: 101)
  hub.sorter.seal_cage(0)
  expect hub.sorter.unseal_cage(0) succeeds
}

test "a cage that a loan sealed and a truck then took is refused for the truck" {
  var hub = with_lent_chute()
  hub.book(50, 7, for_move: 12)
  expect hub.run_to(12) == ["12: truck 50 to 7 takes [0], leaves []"]
  expect hub.sorter.unseal_cage(0) fails :cage_taken
}
