// Which chute is lent, when and to whom, with no rush.

import /core/chute { ChutePlan }
import /core/lending { Loan }
import /sorter { Settings }
import ./hub { Hub, hull, into, leeds, small_hub, ten_trays, york }

// Forty trays, and chutes from position 30 on, so that parcels can wait a while. A cage holds five.
fn with_chutes(reservations: [Int?]) -> Settings {
  var settings = Settings { ..small_hub(), tray_count: 40, chutes: [] }
  settings.manual.position = 39
  for number, reserved_for in reservations {
    settings.chutes.push(ChutePlan { position: 30 + number, reserved_for, cage_capacity: 5 })
  }

  settings
}

// Loads a parcel at the origin with each movement, and returns the loans that were made.
fn feed(edit hub: Hub, destination: Int, count: Int) -> List<Loan> {
  var loans = List<Loan>()
  for _ in 0..count {
    hub.put(hub.at_origin, "P{hub.at_origin}", destination)
    loans += wait(edit hub, 1)
  }

  loans
}

// Moves the loop, confirms every tip, and returns the loans that were made.
fn wait(edit hub: Hub, moves: Int) -> List<Loan> {
  var loans = List<Loan>()
  for _ in 0..moves {
    orders = hub.step()
    for tip in orders.tips { _ = hub.sorter.confirm_drop(tip.tray, tip.exit) }
    if orders.loan is some(loan) { loans.push(loan) }
  }

  loans
}

fn lent(chute: Int, to: Int) -> List<Loan> { [Loan { chute, destination: to }] }

test "a free chute goes to the first parcel that needs one" {
  var hub = Hub(with_chutes([york, none]))
  expect feed(edit hub, york, 1) == []
  expect feed(edit hub, hull, 1) == lent(1, to: hull)
  expect hub.run(30) == [into(0, tray: 0), into(1, tray: 1)]
}

test "a reserved chute is never lent" {
  var hub = Hub(with_chutes([york]))
  expect feed(edit hub, hull, 20) == []
}

test "a destination with more than a cageful waiting gets a second chute" {
  var hub = Hub(with_chutes([york, none]))
  expect feed(edit hub, york, 5) == []
  expect feed(edit hub, york, 1) == lent(1, to: york)
}

test "an empty cage changes destination only for more parcels than are waiting for it" {
  var hub = Hub(with_chutes([none]))
  expect feed(edit hub, york, 2) == lent(0, to: york)
  expect feed(edit hub, hull, 2) == []
  expect feed(edit hub, hull, 1) == lent(0, to: hull)
  expect wait(edit hub, 20) == []
  expect hub.sorter.close_cage(0).destination == hull
}

test "a part-filled cage is closed for a busy destination, and keeps its own" {
  var hub = Hub(with_chutes([none, none]))
  _ = feed(edit hub, york, 1) + feed(edit hub, leeds, 2) + wait(edit hub, 80)

  // Both are idle, so it's the fuller one that goes. One chute is enough.
  expect feed(edit hub, hull, 2) == []
  expect feed(edit hub, hull, 1) == lent(1, to: hull)
  expect hub.step().cages_to_change == [1]
  expect feed(edit hub, hull, 2) == []

  contents = hub.sorter.close_cage(1)
  expect contents.destination == leeds and contents.parcels.size == 2
  hub.sorter.open_cage(1, 200)
  expect wait(edit hub, 35) == []
  expect hub.sorter.close_cage(1).parcels.size == 5
}

test "an empty cage that a parcel needs is cheaper than an idle part-filled one" {
  var hub = Hub(ten_trays([2, 6]))
  hub.put(0, "A", 1)
  expect hub.run_to(20) == ["1: chute 0 lent to 1", "2: tray 0 into chute 0"]
  hub.put(0, "B", 2)
  expect hub.run_to(21) == ["21: chute 1 lent to 2"]
  for tray in 1..=3 { hub.put(tray, "P{tray}", 7) }
  expect hub.run_to(22) == ["22: chute 1 lent to 7"]
}

test "of empty cages that cost the same, the lowest chute goes first, whatever their sizes" {
  var settings = ten_trays([2, 4])
  settings.chutes[each(0, 1)].cage_capacity = 10
  var hub = Hub(settings)
  hub.put(0, "A", 7)
  expect hub.run_to(1) == ["1: chute 0 lent to 7"]
}

test "a cage keeps its destination while its first parcel is falling" {
  var hub = Hub(with_chutes([none]))
  _ = feed(edit hub, york, 1)
  expect hub.run(29) == [into(0, tray: 0)]
  expect feed(edit hub, hull, 4) == lent(0, to: hull)
  expect hub.sorter.confirm_drop(0, :chute(0)) == :sorted
  expect hub.sorter.close_cage(0).destination == york
}

test "a chute that has just been busy is harder to take" {
  var hub = Hub(with_chutes([none]))
  _ = feed(edit hub, york, 2) + wait(edit hub, 30)
  expect feed(edit hub, hull, 4) == []
  expect feed(edit hub, hull, 1) == lent(0, to: hull)
}

test "a busy chute's tips count for half as much with each lap" {
  var hub = Hub(with_chutes([none]))
  laps = each(0, 1, 2, 3)
  _ = feed(edit hub, york, 4) + wait(edit hub, 26 + 3 + 40 * laps)

  // It takes the four tips as they now count, and `busy_threshold` more.
  needed = [4, 2, 1, 0][laps] + 3
  expect feed(edit hub, hull, needed - 1) == []
  expect feed(edit hub, hull, 1) == lent(0, to: hull)
}

test "a chute's tips for its last destination don't count once it's lent" {
  var hub = Hub(with_chutes([none]))
  _ = feed(edit hub, york, 4) + wait(edit hub, 36)
  expect feed(edit hub, hull, 5) == lent(0, to: hull)
  _ = hub.sorter.close_cage(0)
  hub.sorter.open_cage(0, 200)

  // One more than Hull's five is enough.
  expect feed(edit hub, leeds, 5) == []
  expect feed(edit hub, leeds, 1) == lent(0, to: leeds)
}

test "of destinations that are equally short, the lowest number borrows first" {
  var hub = Hub(with_chutes([none, none, none]))
  low = each(Int.min_value(), york)
  order = each([low, leeds, hull], [hull, leeds, low], [leeds, low, hull])
  for tray, destination in order { hub.put(tray, "P{tray}", destination) }
  expect wait(edit hub, 3) == lent(0, to: low) + lent(1, to: leeds) + lent(2, to: hull)
}

test "the destination that's shortest of room borrows first" {
  var hub = Hub(with_chutes([none, none]))
  for tray, destination in [york, hull, hull] { hub.put(tray, "P{tray}", destination) }
  expect wait(edit hub, 2) == lent(0, to: hull) + lent(1, to: york)
}

test "a destination borrows another chute when its cage change is late" {
  var hub = Hub(with_chutes([york, none]))
  hub.sorter.seal_cage(0)
  expect feed(edit hub, york, 1) + wait(edit hub, 9) == []
  expect wait(edit hub, 1) == lent(1, to: york)
}

test "a chute with no cage isn't lent" {
  var hub = Hub(with_chutes([none]))
  _ = hub.sorter.close_cage(0)
  expect feed(edit hub, york, 10) == []
}

test "cages may be as large as a number can say" {
  var settings = with_chutes([york, york, none])
  for edit plan in settings.chutes { plan.cage_capacity = Int.max_value() }
  settings.lending.busy_threshold = Int.max_value()
  var hub = Hub(settings)
  expect feed(edit hub, york, 3) + feed(edit hub, hull, 3) == lent(2, to: hull)
  expect wait(edit hub, 40) + feed(edit hub, leeds, 20) == []
}
