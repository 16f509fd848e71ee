// Settings that make no sense.

import /sorter { Sorter }
import ./hub { small_hub }

test "a chute has to be on the loop" {
  var settings = small_hub()
  settings.chutes[1].position = each(-1, 8)
  expect Sorter(settings, 0) fails :no_such_position
}

test "a cage has to hold something" {
  var settings = small_hub()
  settings.chutes[1].cage_capacity = 0
  expect Sorter(settings, 0) fails :bad_capacity
}

test "a plan for manual handling that makes no sense is refused" {
  var settings = small_hub()
  settings.manual.max_unread_laps = each(0, 4)
  expect Sorter(settings, 0) fails :bad_laps

  settings = small_hub()
  settings.manual.capacity = -1
  expect Sorter(settings, 0) fails :bad_capacity

  settings = small_hub()
  settings.manual.position = 8
  expect Sorter(settings, 0) fails :no_such_position
}

test "a plan for lending that makes no sense is refused" {
  var settings = small_hub()
  if each(false, true) {
    settings.lending.busy_threshold = 0
  } else {
    settings.lending.cage_change_moves = 0
  }

  expect Sorter(settings, 0) fails :bad_lending
}
