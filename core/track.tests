type TrayCount = Int where 1 <= it <= 12

test "each tray moves one position downstream, and comes round again" (tray_count: TrayCount) {
  var track = Track.new(tray_count, 0)
  for moves in 0..3 * tray_count {
    expect track.tray_at(moves % tray_count) == 0
    track.advance((moves + 1) % tray_count)
  }
}

test "the trays with higher numbers follow behind" {
  track = Track.new(4, 1)
  expect [0, 1, 2, 3].map(position => track.tray_at(position)) == [1, 0, 3, 2]
}

test "a repeated or skipped tray is refused, and the loop stays where it was" {
  var track = Track.new(4, 1)
  expect track.advance(each(1, 3, 0, -1, 6)) fails :out_of_step
  expect track.at_origin == 1
}

test "a loop needs trays, and starts at one of them" {
  expect Track.new(0, 0) fails :no_trays
  expect Track.new(4, each(-1, 4)) fails :no_such_tray
}

test "a loop may be as long as a number can say" {
  last = Int.max_value() - 1
  var track = Track.new(Int.max_value(), last)
  track.advance(0)
  expect track.tray_at(1) == last and track.tray_at(last) == 1
}
