import /core/chute { Contents }
import /core/refusal { Refusal, describe }
import /sorter { Sorter }
import ./hub { leeds, small_hub }

test "a cage has its chute's destination, and its list is issued once" {
  var sorter = Sorter(small_hub(), 0)
  sorter.open_cage(1, 70)
  expect sorter.close_cage(1) == Contents { cage: 70, destination: leeds, parcels: [], truck: none }
  expect sorter.close_cage(1) fails :no_cage
}

test "a cage is under one chute at a time" {
  var sorter = Sorter(small_hub(), 0)
  sorter.open_cage(0, 70)
  expect sorter.open_cage(1, 70) fails :cage_in_use
  _ = sorter.close_cage(0)
  expect sorter.open_cage(1, 70) succeeds
}

test "reports about cages that make no sense are refused" {
  var sorter = Sorter(small_hub(), 0)
  sorter.open_cage(0, 70)
  expect sorter.open_cage(0, 71) fails :cage_present
  expect sorter.seal_cage(1) fails :no_cage

  chute = each(-1, 2)
  expect sorter.open_cage(chute, 71) fails :no_such_chute
  expect sorter.seal_cage(chute) fails :no_such_chute
  expect sorter.close_cage(chute) fails :no_such_chute
}

test "a chute has to be on the loop" {
  var settings = small_hub()
  settings.chutes[1].position = each(-1, 8)
  expect Sorter(settings, 0) fails :no_such_position
}

test "a cage has to hold something" {
  var settings = small_hub()
  settings.chutes[1].cage_capacity = 0
  expect Sorter(settings, 0) fails :bad_capacity
}

test "a refusal has a sentence for the log" {
  expect describe(:no_cage) == "the chute has no cage" and "{Refusal.no_cage}" == describe(:no_cage)
}
