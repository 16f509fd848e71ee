// Booking trucks, and what their cut-offs take.

import /core/dock { CutOff }
import ./hub { Hub, into, ten_trays, with_parcels_for_7 }

test "a cut-off comes after its movement's tips, and seals the cage against later ones" {
  var hub = with_parcels_for_7(["A", "B", "C"])
  hub.book(50, 7, for_move: 3)
  expect hub.run_to(2) == ["2: tray 0 into chute 0"]

  orders = hub.step()
  expect orders.tips == [into(0, 1)]
  expect orders.cut_offs == [CutOff { truck: 50, destination: 7, chutes: [0], trays: [2] }]
  expect hub.run_to(4) == [] and hub.cages_to_change == []
  expect hub.sorter.confirm_drop(1, :chute(0)) == :sorted
  expect hub.run_to(5) == [] and hub.cages_to_change == [0]
}

test "a cut-off leaves an unused cage open, and lists the trays in order" {
  var hub = with_parcels_for_7(["A"])
  hub.put(5, "B", 8)
  hub.put(3, "C", 7)
  _ = hub.sorter.correct_address("B", 7)
  hub.book(50, 7, for_move: 1)
  expect hub.run_to(2) == ["1: truck 50 to 7 takes [], leaves [0, 3, 5]", "2: tray 0 into chute 0"]
}

test "a cut-off's seal doesn't stop its destination from sealing a cage by a loan" {
  var hub = Hub(ten_trays([2, 4]))
  hub.put(0, "A", 7)
  hub.put(1, "B", 8)
  _ = hub.run_to(20)
  hub.book(50, 7, for_move: 21)
  expect hub.run_to(30) == ["21: truck 50 to 7 takes [0], leaves []"]

  for tray, barcode in ["C", "D", "E"] { hub.put(tray, barcode, 7) }
  expect hub.run_to(31) == ["31: chute 1 lent to 7"] and hub.cages_to_change == [0, 1]
}

test "a refused movement brings a cut-off no nearer" {
  var hub = with_parcels_for_7(["A"])
  hub.book(50, 7, for_move: 2)
  expect hub.sorter.advance(each(0, 2)) fails :out_of_step
  expect hub.run_to(2) == ["2: tray 0 into chute 0", "2: truck 50 to 7 takes [0], leaves []"]
}

test "a booking that's replaced or canceled has no cut-off, and frees its number" {
  var hub = with_parcels_for_7(["A"])
  hub.book(50, 8, for_move: 3)
  hub.book(50, 8, for_move: 4)
  hub.book(51, 8, for_move: 5)
  hub.book(50, 9, for_move: 6)
  expect hub.sorter.cancel_booking(9) and not hub.sorter.cancel_booking(9)
  hub.book(50, 10, for_move: 7)
  expect hub.run_to(9) == [
    "2: tray 0 into chute 0",
    "5: truck 51 to 8 takes [], leaves []",
    "7: truck 50 to 10 takes [], leaves []",
  ]
}

test "the longest booking can be made after the loop has moved" {
  var hub = with_parcels_for_7(["A"])
  _ = hub.run_to(5)
  hub.sorter.book_truck(60, 7, Int.max_value(), Int.max_value())
  expect hub.run_to(30) == [] and hub.sorter.cancel_booking(7)
}
