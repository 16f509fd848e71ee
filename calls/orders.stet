// The orders that `advance` returns.

part of sorter

pub data Tip { tray: Int, exit: Exit }

// Why a parcel stays on the loop. With `manual_full`, it has had all its laps.
pub type Reason = unread | no_cage_yet | manual_full

pub data AnotherLap { tray: Int, reason: Reason }

// What to do now that the loop has moved.
pub data Orders {
  // Tip these trays now. Answer each with `confirm_drop`, `tip_failed` or `parcel_lost`.
  tips: List<Tip>,

  // The parcel that's passing the manual chute, if it goes around again.
  another_lap: AnotherLap?,

  // The trays that have gone a whole lap since their tips were ordered, and still need an answer.
  unanswered: List<Int>,

  // The chute that changes destination now. Its cage changes with it if that's unused, and is
  // otherwise sealed, so that it comes up in `cages_to_change`.
  loan: Loan?,

  // The chutes whose cages are full or sealed, with nothing falling. Each is repeated until its
  // cage is closed, or is unsealed and has room.
  cages_to_change: List<Int>,

  // The trucks whose cut-offs have come, lowest destination first. They came after this movement's
  // tips, and before its loan.
  cut_offs: List<CutOff>,

  // The trucks that are past their cut-offs, with all their cages closed, in ascending order. Each
  // is repeated until its manifest is collected.
  ready_trucks: List<Int>,
}
