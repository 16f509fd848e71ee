// Loading parcels, and reading their labels.

import /sorter { Sorter }
import ./hub { leeds, small_hub, york }

fn with_unread_parcel() -> Sorter {
  var sorter = Sorter(small_hub(), 0)
  sorter.load(0)
  sorter
}

test "a parcel has no destination until a label gives one" {
  var sorter = with_unread_parcel()
  expect sorter.destination(0) is none
  sorter.read_label(0, "A", none)
  expect sorter.destination(0) is none
  sorter.read_label(0, "A", york)
  expect sorter.destination(0) == york
}

test "a later reading replaces the destination, unless it has none" {
  var sorter = with_unread_parcel()
  sorter.read_label(0, "A", york)
  sorter.read_label(0, "A", leeds)
  sorter.read_label(0, "A", none)
  expect sorter.destination(0) == leeds
}

test "a tray with two barcodes has no destination, whatever is reported later" {
  var sorter = with_unread_parcel()
  sorter.read_label(0, "A", york)
  sorter.read_label(0, "B", york)
  sorter.read_label(0, "A", york)
  _ = sorter.correct_address("A", leeds)
  expect sorter.destination(0) is none
}

test "reports about trays and labels that make no sense are refused" {
  var sorter = with_unread_parcel()
  expect sorter.load(0) fails :tray_occupied
  expect sorter.load(each(-1, 8)) fails :no_such_tray
  expect sorter.read_label(8, "A", york) fails :no_such_tray
  expect sorter.read_label(1, "A", york) fails :tray_empty
  expect sorter.read_label(0, "", york) fails :empty_barcode
  expect sorter.correct_address("", york) fails :empty_barcode
}
