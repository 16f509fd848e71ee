// A small hub that the tests share.

import /core/chute { ChutePlan }
import /core/lending { LendingPlan }
import /core/manual { ManualPlan }
import /sorter { Orders, Settings, Sorter, Tip }

pub const york = 1
pub const leeds = 2
pub const hull = 3

// Eight trays, with a chute for York at position 2 and one for Leeds at position 4. Hull has no
// chute. Every exit holds two.
pub fn small_hub() -> Settings {
  Settings {
    tray_count: 8,
    chutes: [
      ChutePlan { position: 2, reserved_for: york, cage_capacity: 2 },
      ChutePlan { position: 4, reserved_for: leeds, cage_capacity: 2 },
    ],
    manual: ManualPlan { position: 6, capacity: 2, max_laps: 3, max_unread_laps: 2 },
    lending: LendingPlan { busy_threshold: 3, cage_change_moves: 10 },
  }
}

// Plays the part of the control program.
pub data Hub { sorter: Sorter, tray_count: Int, at_origin: Int = 0 }

// Starts with cage 100 under chute 0, cage 101 under chute 1, and so on.
pub fn Hub.new(settings: Settings) -> Hub {
  var sorter = Sorter(settings, 0)
  for chute in 0..settings.chutes.size { sorter.open_cage(chute, 100 + chute) }
  Hub { sorter, tray_count: settings.tray_count }
}

// Puts a parcel on a tray, and reads its label.
pub fn Hub.put(edit self, tray: Int, barcode: Str, destination: Int) {
  @sorter.load(tray)
  @sorter.read_label(tray, barcode, destination)
}

pub fn Hub.step(edit self) -> Orders {
  @at_origin = (@at_origin + 1) % @tray_count
  @sorter.advance(@at_origin)
}

// Moves the loop, and returns the tips that were ordered, without answering them.
pub fn Hub.run(edit self, moves: Int) -> List<Tip> {
  var tips = List<Tip>()
  for _ in 0..moves { tips += @step().tips }
  tips
}

pub fn into(chute: Int, tray: Int) -> Tip { Tip { tray, exit: :chute(chute) } }

pub fn into_manual(tray: Int) -> Tip { Tip { tray, exit: :manual } }
