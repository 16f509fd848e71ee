// Runs random shifts on small hubs whose chutes are unreliable, and whose reports are slow. Unlike
// the model, this predicts no orders. It only watches for a parcel that stays on the loop too long.

import random
import /core/chute { ChutePlan }
import /core/manual { ManualPlan }
import /core/parcel { Exit }
import /sorter { Settings }
import ./hub { Hub, small_hub }

const destination_count = 3

data Answer { exit: Exit, due: Int }

data Rider {
  answer: Answer? = none,
  laps: Int = 0,
  has_two_barcodes: Bool = false,

  // How often it has had its laps and passed manual handling with room, since it was last tipped
  // there.
  extra_laps: Int = 0,
}

data Shift {
  settings: Settings,
  hub: Hub,

  // How many tips in four fail at each exit.
  failures: Map<Exit, Int>,

  // The staff empty manual handling about once in this many moves.
  clearing_moves: Int,

  // By tray.
  riders: List<Rider?>,
  in_manual: Int = 0,
}

fn random_shift(edit rng: random.Rng) -> Shift {
  tray_count = 1 + rng.below(9)
  max_laps = 1 + rng.below(3)
  manual = ManualPlan {
    position: rng.below(tray_count),
    capacity: 1 + rng.below(9),
    max_laps,
    max_unread_laps: 1 + rng.below(max_laps),
  }

  var settings = Settings { ..small_hub(), tray_count, manual, chutes: [] }
  var failures = Map.of_pairs([(Exit.manual, rng.below(2))])
  for chute in 0..1 + rng.below(4) {
    failures[:chute(chute)] = rng.below(5)
    settings.chutes.push(ChutePlan {
      position: rng.below(tray_count),
      reserved_for: if rng.below(2) == 0 { rng.below(destination_count) } else { none },
      cage_capacity: 1 + rng.below(4),
    })
  }

  Shift {
    settings,
    hub: Hub(settings),
    failures,
    clearing_moves: 1 + rng.below(12),
    riders: List.filled_by(tray_count, _ => none),
  }
}

fn Shift.is_manual_full(self) -> Bool {
  @in_manual + @riders.count(rider => rider?.answer?.exit == :manual) >= @settings.manual.capacity
}

fn Shift.move(edit self, edit rng: random.Rng, now: Int) {
  is_full = @is_manual_full()
  orders = @hub.step()
  for tip in orders.tips {
    edit rider = @riders[tip.tray] else panic("an empty tray was tipped")
    rider.answer = Answer { exit: tip.exit, due: now + rng.below(@settings.tray_count) }
  }

  for chute in orders.cages_to_change {
    @hub.sorter.open_cage(chute, @hub.sorter.close_cage(chute).cage)
  }

  tray = (@hub.at_origin - @settings.manual.position).floor_mod(@settings.tray_count)
  edit rider = @riders[tray] else return
  rider.laps += 1
  plan = @settings.manual
  allowed = if @hub.sorter.destination(tray) is none { plan.max_unread_laps } else { plan.max_laps }
  if (rider.laps >= allowed or rider.has_two_barcodes) and not is_full { rider.extra_laps += 1 }
  if rider.answer?.exit == :manual { rider.extra_laps = 0 }

  // One can't be helped, since a tip that's still waiting for its answer may have worked.
  expect rider.extra_laps <= 1
}

fn Shift.answer_tips(edit self, edit rng: random.Rng, now: Int) {
  for tray in 0..@riders.size {
    answer = @riders[tray]?.answer else continue
    if answer.due > now { continue }
    if rng.below(4) < @failures[answer.exit] {
      @hub.sorter.tip_failed(tray)
      if edit @riders[tray] is some(rider) { rider.answer = none }
    } else {
      if @hub.sorter.confirm_drop(tray, answer.exit) is :manual { @in_manual += 1 }
      @riders[tray] = none
    }
  }
}

fn Shift.work(edit self, edit rng: random.Rng) {
  tray = rng.below(@riders.size)
  if @riders[tray] is none {
    label: Int? = if rng.below(4) == 0 { none } else { rng.below(destination_count) }
    @hub.sorter.load(tray)
    @hub.sorter.read_label(tray, "P{tray}", label)
    @riders[tray] = Rider {}
  } else if rng.below(10) == 0 {
    _ = @hub.sorter.correct_address("P{tray}", rng.below(destination_count))
  } else if rng.below(10) == 0 {
    _ = @hub.sorter.forget_correction("P{tray}")
  } else if rng.below(40) == 0 and edit @riders[tray] is some(rider) {
    @hub.sorter.read_label(tray, "other", none)
    rider.has_two_barcodes = true
  }

  if rng.below(@clearing_moves) == 0 {
    @hub.sorter.clear_manual(@in_manual)
    @in_manual = 0
  }
}

test "failed tips cost one extra lap at most, if each is answered within a lap" (seed: u32) {
  var rng = random.new(seed)
  for _ in 0..4 {
    var shift = random_shift(edit rng)
    for now in 0..200 {
      shift.move(edit rng, now)
      shift.answer_tips(edit rng, now)
      shift.work(edit rng)
    }
  }
}
