// What a cage's list tells tracking, when a correction or a scan comes late.

import /sorter { Settings }
import ./hub { Hub, entry, into, ten_trays, with_falling_parcel, with_parcels_for_7 }

// Chute 0 is at 2 and reserved for 7, and chute 1 is at 4 and reserved for 8.
fn chutes_for_7_and_8() -> Settings {
  var settings = ten_trays([2, 4], reserved_for: 7)
  settings.chutes[1].reserved_for = 8
  settings
}

test "a parcel that's corrected after it lands, and sorted again, is vouched for once" {
  var hub = with_parcels_for_7(["A"], chutes_for_7_and_8())
  expect hub.run_to(2) == ["2: tray 0 into chute 0"]
  expect hub.sorter.correct_address("A", 8) == [100]
  hub.put(2, "A", 7)
  expect hub.run_to(6) == ["6: tray 2 into chute 1"]
  expect hub.sorter.forget_correction("A")
  expect hub.sorter.close_cage(0).parcels == [entry("A", is_misplaced: true)]
  expect hub.sorter.close_cage(1).parcels == [entry("A")]
}

test "only a correction that names the cage marks an entry, and the mark stays" {
  var hub = with_parcels_for_7(["A", "B"], chutes_for_7_and_8())
  expect hub.run_to(3) == ["2: tray 0 into chute 0", "3: tray 1 into chute 0"]
  expect hub.sorter.correct_address("A", 7) == []
  expect hub.sorter.correct_address("B", 8) == [100]
  expect hub.sorter.correct_address("B", 7) == []
  expect hub.sorter.close_cage(0).parcels == [entry("A"), entry("B", is_misplaced: true)]
}

test "a correction marks every entry for its barcode, in each cage that it names" {
  var hub = with_parcels_for_7(["A"], chutes_for_7_and_8())
  hub.put(1, "A", 7)
  hub.put(2, "A", 8)
  _ = hub.run_to(6)
  destination = each(8, 9)
  expect hub.sorter.correct_address("A", destination).has(101) == (destination == 9)
  expect hub.sorter.close_cage(0).parcels == List.filled(2, entry("A", is_misplaced: true))
  expect hub.sorter.close_cage(1).parcels == [entry("A", is_misplaced: destination == 9)]
}

// A is falling toward cage 100. A correction has named that, and has been replaced or forgotten.
fn with_correction_taken_back(settings: Settings) -> Hub {
  var hub = with_falling_parcel(settings)
  expect hub.sorter.correct_address("A", 8) == [100]
  if each(false, true) {
    expect hub.sorter.correct_address("A", 7) == []
  } else {
    expect hub.sorter.forget_correction("A")
  }

  hub
}

test "a correction that names a falling parcel's cage marks it, even if it's taken back" {
  var hub = with_correction_taken_back(chutes_for_7_and_8())
  expect hub.sorter.confirm_drop(0, :chute(0)) == :misplaced
  expect hub.sorter.close_cage(0).parcels == [entry("A", is_misplaced: true)]
}

test "that leaves no mark if the tip fails" {
  var hub = with_correction_taken_back(chutes_for_7_and_8())
  hub.sorter.tip_failed(0)
  expect hub.run(9) == [] and hub.run(1) == [into(0, tray: 0)]
  expect hub.sorter.confirm_drop(0, :chute(0)) == :sorted
  expect hub.sorter.close_cage(0).parcels == [entry("A")]
}

test "it leaves none if the parcel lands in another of its cages" {
  var hub = with_correction_taken_back(ten_trays([2, 4], reserved_for: 7))
  expect hub.sorter.confirm_drop(0, :chute(1)) == :sorted
  expect hub.sorter.close_cage(1).parcels == [entry("A")]
}

test "a correction that names no cage leaves a falling parcel unmarked" {
  var hub = with_falling_parcel(chutes_for_7_and_8())
  expect hub.sorter.correct_address("A", 7) == [] and hub.sorter.correct_address("B", 8) == []
  expect hub.sorter.confirm_drop(0, :chute(0)) == :sorted
}

test "a tray with two barcodes is one entry, and a correction to either names its cage" {
  var hub = with_falling_parcel(chutes_for_7_and_8())
  for barcode in ["B", "C"] { hub.sorter.read_label(0, barcode, 8) }
  expect hub.sorter.correct_address("B", 9) == [100]
  expect hub.sorter.confirm_drop(0, :chute(0)) == :misplaced
  expect hub.sorter.correct_address("B", 9) == [100]
  expect hub.sorter.correct_address("C", 9) == []
  expect hub.sorter.close_cage(0).parcels == [entry("A", is_misplaced: true, second: "B")]
}

test "reading a barcode again doesn't make it the second" {
  var hub = with_falling_parcel(chutes_for_7_and_8())
  for barcode in ["A", "B", "A", "B"] { hub.sorter.read_label(0, barcode, 7) }
  expect hub.sorter.confirm_drop(0, :chute(0)) == :misplaced
  expect hub.sorter.correct_address("B", 7) == []
  expect hub.sorter.close_cage(0).parcels == [entry("A", is_misplaced: true, second: "B")]
}

test "of two falling parcels with one barcode, each is marked only in the cage named for it" {
  var hub = with_parcels_for_7(["A"], ten_trays([2, 4], reserved_for: 7))
  hub.put(8, "A", 7)
  expect hub.run_to(1) == [] and hub.run(1) == [into(0, tray: 0), into(1, tray: 8)]
  expect hub.sorter.correct_address("A", 8) == [100, 101]
  expect hub.sorter.forget_correction("A")
  expect hub.sorter.confirm_drop(0, :chute(0)) == :misplaced
  expect hub.sorter.confirm_drop(8, :chute(0)) == :sorted
  expect hub.sorter.close_cage(0).parcels == [entry("A", is_misplaced: true), entry("A")]
}
