// Chutes whose tips keep failing, and the extra lap that those may cost a parcel.

import random
import /core/chute { ChutePlan }
import /core/lending { Loan }
import /core/manual { ManualPlan }
import /core/parcel { Exit }
import /sorter { Settings }
import ./hub { Hub, hull, into, into_manual, leeds, small_hub, ten_trays, with_parcels_for_7 }

// Returns a hub whose last chute is blocked. Parcel A has been ordered into it on each of its three
// laps, and each failure was only reported once the tray had passed the manual chute.
fn with_blocked_chute(settings: Settings = small_hub()) -> Hub {
  var hub = Hub(settings)
  hub.put(0, "A", leeds)
  for _ in 0..3 {
    expect hub.run(8) == [into(1, tray: 0)]
    hub.sorter.tip_failed(0)
  }

  hub
}

test "a blocked chute doesn't keep a parcel from manual handling" {
  var hub = with_blocked_chute()
  expect hub.run(8) == [into_manual(0)]
}

test "a parcel keeps trying its blocked chute while manual handling is full" {
  var hub = Hub(small_hub())
  hub.put(0, "A", leeds)
  for tray in 1..3 {
    hub.sorter.load(tray)
    _ = hub.sorter.confirm_drop(tray, :manual)
  }

  for _ in 0..4 {
    expect hub.run(8) == [into(1, tray: 0)]
    hub.sorter.tip_failed(0)
  }

  hub.sorter.clear_manual(1)
  expect hub.run(8) == [into_manual(0)]
}

test "a parcel whose tip into manual handling fails tries its blocked chute again" {
  var hub = with_blocked_chute()
  for tip in [into_manual(0), into(1, tray: 0), into_manual(0)] {
    expect hub.run(8) == [tip]
    hub.sorter.tip_failed(0)
  }
}

test "no chute is lent for a parcel that a late failed tip has sent on to manual handling" {
  var settings = small_hub()
  settings.chutes.push(ChutePlan { position: 5, reserved_for: none, cage_capacity: 2 })
  var hub = with_blocked_chute(settings)
  _ = hub.sorter.correct_address("A", hull)
  expect hub.step().loan is none
  hub.put(1, "B", hull)
  expect hub.step().loan == Loan { chute: 2, destination: hull }
}

// The one chute is at 7, and reserved for 7.
fn chute_at_7(manual_capacity: Int) -> Settings {
  var settings = ten_trays([7], reserved_for: 7)
  settings.manual.capacity = manual_capacity
  settings
}

// Makes ten moves, from the origin, and returns a line for each order. A tip into the chute is
// reported as failed two moves later, and one of A into manual handling isn't answered. An unread
// parcel may drop into manual handling with the sixth move, and be cleared after the seventh.
fn lap(edit hub: Hub, has_unread: Bool = false, is_cleared: Bool = false) -> List<Text> {
  var lines = List<Text>(), is_falling = false
  for move in 1..=10 {
    orders = hub.step()
    expect orders.loan is none
    for tip in orders.tips {
      lines.push(
        "{hub.moves}: tray {tip.tray} into {if tip.exit is :manual { "manual" } else { "chute" }}"
      )
      if tip.tray == 7 { expect hub.sorter.confirm_drop(7, :manual) == :manual }
      if tip.exit is :chute(_) { is_falling = true }
    }

    if orders.another_lap is some(another) {
      lines.push("{hub.moves}: tray {another.tray} stays, {another.reason}")
    }

    if move == 3 and has_unread { hub.sorter.load(7) }
    if move == 7 and is_cleared { hub.sorter.clear_manual(1) }
    if move == 9 and is_falling { hub.sorter.tip_failed(0) }
  }

  lines
}

// Returns a hub after move 30. Manual handling was full each time that A reached the chute, and
// empty each time that A passed it.
fn after_three_laps() -> Hub {
  var hub = with_parcels_for_7(["A"], chute_at_7(manual_capacity: 1))
  for start in [0, 10, 20] {
    expect lap(edit hub, has_unread: true, is_cleared: true)
      == ["{start + 6}: tray 7 into manual", "{start + 7}: tray 0 into chute"]
  }

  hub
}

test "a parcel gets one extra lap, though manual handling is full as it reaches its cage" {
  var hub = after_three_laps()
  expect lap(edit hub, has_unread: true, is_cleared: true)
    == ["36: tray 7 into manual", "39: tray 0 into manual"]
}

test "after its extra lap, a parcel waits for manual handling until its tip there fails" {
  var hub = after_three_laps()
  expect lap(edit hub, has_unread: true)
    == ["36: tray 7 into manual", "39: tray 0 stays, manual_full"]
  expect lap(edit hub) == ["49: tray 0 stays, manual_full"]
  hub.sorter.clear_manual(1)
  expect lap(edit hub) == ["59: tray 0 into manual"]
  hub.sorter.tip_failed(0)

  // It has an extra lap again, and only one.
  expect lap(edit hub) == ["67: tray 0 into chute"]
  expect lap(edit hub, has_unread: true, is_cleared: true)
    == ["76: tray 7 into manual", "79: tray 0 into manual"]
}

test "passing manual handling that has no room doesn't use the extra lap" {
  var hub = with_parcels_for_7(["A"], chute_at_7(manual_capacity: 0))
  for start in 0..70 by 10 { expect lap(edit hub) == ["{start + 7}: tray 0 into chute"] }
}

test "a parcel that has used its extra lap borrows no chute while manual handling is full" {
  var settings = chute_at_7(manual_capacity: 1)
  settings.chutes.push(ChutePlan { position: 8, reserved_for: none, cage_capacity: 5 })
  var hub = with_parcels_for_7(["A"], settings)
  for _ in 0..3 { _ = lap(edit hub) }
  _ = hub.sorter.correct_address("A", 8)
  hub.book(50, 8, for_move: 40, rush_length: 10)
  expect lap(edit hub, has_unread: true)
    == ["36: tray 7 into manual", "39: tray 0 stays, manual_full"]
}

test "a parcel with no destination uses its extra lap sooner, and a correction doesn't restore it" {
  var hub = Hub(ten_trays([7], reserved_for: 7))
  hub.sorter.load(0)
  hub.sorter.read_label(0, "A", none)
  _ = hub.sorter.correct_address("A", 7)
  expect hub.run(7) == [into(0, tray: 0)]
  expect hub.sorter.forget_correction("A")
  expect hub.run(2) == []
  hub.sorter.tip_failed(0)
  _ = hub.sorter.correct_address("A", 7)
  expect hub.run_to(19) == ["19: tray 0 into manual"]
}

test "a tip at the manual chute's own position uses the extra lap, even if it fails at once" {
  var settings = ten_trays([9], reserved_for: 7)
  settings.manual = ManualPlan { ..settings.manual, capacity: 1, max_laps: 1 }
  var hub = with_parcels_for_7(["A"], settings)
  expect hub.run(9) == [into(0, tray: 0)]
  hub.sorter.tip_failed(0)
  hub.sorter.load(7)
  expect hub.run_to(20) == ["16: tray 7 into manual"]
}

// The rest runs random shifts on small hubs whose chutes are unreliable, and whose reports are
// slow. Unlike the model, it predicts no orders. It only watches for a parcel that stays on the
// loop too long.

const destination_count = 3

data Answer { exit: Exit, due: Int }

data Rider {
  answer: Answer? = none,
  laps: Int = 0,
  has_two_barcodes: Bool = false,

  // How often it has had its laps and passed manual handling with room, since it was last tipped
  // there.
  extra_laps: Int = 0,
}

data Shift {
  settings: Settings,
  hub: Hub,

  // How many tips in four fail at each exit.
  failures: Map<Exit, Int>,

  // The staff empty manual handling about once in this many moves.
  clearing_moves: Int,

  // By tray.
  riders: List<Rider?>,
  in_manual: Int = 0,
}

fn random_shift(edit rng: random.Rng) -> Shift {
  tray_count = 1 + rng.below(9)
  max_laps = 1 + rng.below(3)
  manual = ManualPlan {
    position: rng.below(tray_count),
    capacity: 1 + rng.below(9),
    max_laps,
    max_unread_laps: 1 + rng.below(max_laps),
  }

  var settings = Settings { ..small_hub(), tray_count, manual, chutes: [] }
  var failures = Map.of_pairs([(Exit.manual, rng.below(2))])
  for chute in 0..1 + rng.below(4) {
    failures[:chute(chute)] = rng.below(5)
    settings.chutes.push(ChutePlan {
      position: rng.below(tray_count),
      reserved_for: if rng.below(2) == 0 { rng.below(destination_count) } else { none },
      cage_capacity: 1 + rng.below(4),
    })
  }

  Shift {
    settings,
    hub: Hub(settings),
    failures,
    clearing_moves: 1 + rng.below(12),
    riders: List.filled_by(tray_count, _ => none),
  }
}

fn Shift.is_manual_full(self) -> Bool {
  @in_manual + @riders.count(rider => rider?.answer?.exit == :manual) >= @settings.manual.capacity
}

fn Shift.move(edit self, edit rng: random.Rng, now: Int) {
  is_full = @is_manual_full()
  orders = @hub.step()
  for tip in orders.tips {
    edit rider = @riders[tip.tray] else panic("an empty tray was tipped")
    rider.answer = Answer { exit: tip.exit, due: now + rng.below(@settings.tray_count) }
  }

  for chute in orders.cages_to_change {
    @hub.sorter.open_cage(chute, @hub.sorter.close_cage(chute).cage)
  }

  tray = (@hub.at_origin - @settings.manual.position).floor_mod(@settings.tray_count)
  edit rider = @riders[tray] else return
  rider.laps += 1
  plan = @settings.manual
  allowed = if @hub.sorter.destination(tray) is none { plan.max_unread_laps } else { plan.max_laps }
  if (rider.laps >= allowed or rider.has_two_barcodes) and not is_full { rider.extra_laps += 1 }
  if rider.answer?.exit == :manual { rider.extra_laps = 0 }

  // One can't be helped, since a tip that's still waiting for its answer may have worked.
  expect rider.extra_laps <= 1
}

fn Shift.answer_tips(edit self, edit rng: random.Rng, now: Int) {
  for tray in 0..@riders.size {
    answer = @riders[tray]?.answer else continue
    if answer.due > now { continue }
    if rng.below(4) < @failures[answer.exit] {
      @hub.sorter.tip_failed(tray)
      if edit @riders[tray] is some(rider) { rider.answer = none }
    } else {
      if @hub.sorter.confirm_drop(tray, answer.exit) is :manual { @in_manual += 1 }
      @riders[tray] = none
    }
  }
}

fn Shift.work(edit self, edit rng: random.Rng) {
  tray = rng.below(@riders.size)
  if @riders[tray] is none {
    label: Int? = if rng.below(4) == 0 { none } else { rng.below(destination_count) }
    @hub.sorter.load(tray)
    @hub.sorter.read_label(tray, "P{tray}", label)
    @riders[tray] = Rider {}
  } else if rng.below(10) == 0 {
    _ = @hub.sorter.correct_address("P{tray}", rng.below(destination_count))
  } else if rng.below(10) == 0 {
    _ = @hub.sorter.forget_correction("P{tray}")
  } else if rng.below(40) == 0 and edit @riders[tray] is some(rider) {
    @hub.sorter.read_label(tray, "other", none)
    rider.has_two_barcodes = true
  }

  if rng.below(@clearing_moves) == 0 {
    @hub.sorter.clear_manual(@in_manual)
    @in_manual = 0
  }
}

test "failed tips cost one extra lap at most, if each is answered within a lap" (seed: u32) {
  var rng = random.new(seed)
  for _ in 0..4 {
    var shift = random_shift(edit rng)
    for now in 0..200 {
      shift.move(edit rng, now)
      shift.answer_tips(edit rng, now)
      shift.work(edit rng)
    }
  }
}
