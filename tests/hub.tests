// A small hub that the tests share.

import /core/chute { ChutePlan }
import /sorter { Settings }

pub const york = 1
pub const leeds = 2

// Eight trays, with a chute for York at position 2 and one for Leeds at position 4.
pub fn small_hub() -> Settings {
  Settings {
    tray_count: 8,
    chutes: [
      ChutePlan { position: 2, reserved_for: york },
      ChutePlan { position: 4, reserved_for: leeds },
    ],
  }
}
