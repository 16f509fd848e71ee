// Runs random shifts whose parcels fall slowly, and are corrected back and forth. Unlike the model,
// this predicts no answers. It follows what the staff were told, and compares the lists with that.

import random
import /core/parcel { Exit }
import ./hub { Hub, ten_trays }

const tray_count = 10
const chute_count = 3

// A parcel's barcode is its number, so no two share one.
data Fate {
  tip: Exit? = none,

  // The cages that corrections have named for it, since its last tip that failed.
  pulled_from: List<Int> = [],
  was_corrected: Bool = false,
}

data Shift {
  hub: Hub,

  // The parcel on each tray, and what has happened to each parcel.
  riders: List<Int?> = List.filled_by(tray_count, _ => none),
  fates: List<Fate> = [],
}

fn Shift.move(edit self) {
  orders = @hub.step()
  for tip in orders.tips {
    @fates[@riders[tip.tray] else panic("an empty tray was tipped")].tip = tip.exit
  }

  for chute in orders.cages_to_change { @change_cage(chute) }
}

fn Shift.change_cage(edit self, chute: Int) {
  contents = @hub.sorter.close_cage(chute)
  for entry in contents.parcels {
    fate = @fates[entry.barcode?.to_int() else panic("every parcel was read")]
    if fate.tip is none or fate.pulled_from.has(contents.cage) {
      expect entry.is_misplaced
    } else if fate.tip == :chute(chute) and not fate.was_corrected {
      expect not entry.is_misplaced
    }
  }

  @hub.sorter.open_cage(chute, contents.cage + chute_count)
}

fn Shift.tray_event(edit self, edit rng: random.Rng) {
  tray = rng.below(tray_count)
  parcel = @riders[tray] else {
    @hub.put(tray, "{@fates.size}", rng.below(2))
    @riders[tray] = @fates.size
    @fates.push(Fate {})
    return
  }

  luck = rng.below(20)
  exit = if luck == 0 { Exit.chute(rng.below(chute_count)) } else { @fates[parcel].tip else return }
  if luck < 15 {
    if @hub.sorter.confirm_drop(tray, exit) is :manual { @hub.sorter.clear_manual(1) }
    @riders[tray] = none
  } else {
    @hub.sorter.tip_failed(tray)
    @fates[parcel] = Fate { was_corrected: @fates[parcel].was_corrected }
  }
}

// This picks one of the latest parcels, which may be riding, falling or in a cage.
fn Shift.office_event(edit self, edit rng: random.Rng) {
  if @fates.is_empty() { return }
  parcel = @fates.size - 1 - rng.below(min(@fates.size, 15))
  if rng.below(2) == 0 {
    _ = @hub.sorter.forget_correction("{parcel}")
  } else {
    @fates[parcel].pulled_from += @hub.sorter.correct_address("{parcel}", rng.below(2))
    @fates[parcel].was_corrected = true
  }
}

test "no list vouches for a parcel that wasn't tipped, or that the staff were to pull out" (
  seed: u32,
) {
  var rng = random.new(seed), settings = ten_trays(List.filled_by(chute_count, chute => 2 * chute))
  for edit chute in settings.chutes {
    if rng.below(3) > 0 { chute.reserved_for = rng.below(2) }
  }

  var shift = Shift { hub: Hub(settings) }
  for _ in 0..1000 {
    match rng.below(3) {
      0 => shift.move()
      1 => shift.tray_event(edit rng)
      else => shift.office_event(edit rng)
    }
  }
}
