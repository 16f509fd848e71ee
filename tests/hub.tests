// The hubs and helpers that the tests share.

import /core/chute { ChutePlan, Entry }
import /core/lending { LendingPlan }
import /core/manual { ManualPlan }
import /sorter { Orders, Settings, Sorter, Tip }

pub const york = 1
pub const leeds = 2
pub const hull = 3

// Eight trays, with a chute for York at position 2 and one for Leeds at position 4. Hull has no
// chute. Every exit holds two.
pub fn small_hub() -> Settings {
  Settings {
    tray_count: 8,
    chutes: [
      ChutePlan { position: 2, reserved_for: york, cage_capacity: 2 },
      ChutePlan { position: 4, reserved_for: leeds, cage_capacity: 2 },
    ],
    manual: ManualPlan { position: 6, capacity: 2, max_laps: 3, max_unread_laps: 2 },
    lending: LendingPlan { busy_threshold: 3, cage_change_moves: 10 },
  }
}

// Ten trays, with manual handling at position 9. The chutes are all lent, or all reserved for one
// destination. Every exit holds five.
pub fn ten_trays(
  chutes_at: [Int],
  reserved_for: Int? = none,
  max_laps: Int = 3,
  busy_threshold: Int = 3,
) -> Settings {
  Settings {
    tray_count: 10,
    chutes: chutes_at.map(position => ChutePlan { position, reserved_for, cage_capacity: 5 }),
    manual: ManualPlan { position: 9, capacity: 5, max_laps, max_unread_laps: 1 },
    lending: LendingPlan { busy_threshold, cage_change_moves: 2 },
  }
}

// Plays the part of the control program.
pub data Hub {
  sorter: Sorter,
  tray_count: Int,
  at_origin: Int,
  moves: Int = 0,

  // As the last orders had it.
  cages_to_change: List<Int> = [],
  ready_trucks: List<Int> = [],
}

// Starts with cage 100 under chute 0, cage 101 under chute 1, and so on.
pub fn Hub.new(settings: Settings, at_origin: Int = 0) -> Hub {
  var sorter = Sorter(settings, at_origin)
  for chute in 0..settings.chutes.size { sorter.open_cage(chute, 100 + chute) }
  Hub { sorter, tray_count: settings.tray_count, at_origin }
}

// Puts a parcel on a tray, and reads its label.
pub fn Hub.put(edit self, tray: Int, barcode: Str, destination: Int) {
  @sorter.load(tray)
  @sorter.read_label(tray, barcode, destination)
}

// Books a truck whose cut-off comes with the move of that number.
pub fn Hub.book(edit self, truck: Int, destination: Int, for_move: Int, rush_length: Int = 0) {
  @sorter.book_truck(truck, destination, for_move - @moves, rush_length)
}

// Closes a chute's cage, and opens another.
pub fn Hub.change_cage(edit self, chute: Int, next_cage: Int) {
  _ = @sorter.close_cage(chute)
  @sorter.open_cage(chute, next_cage)
}

pub fn Hub.step(edit self) -> Orders {
  @at_origin = (@at_origin + 1) % @tray_count
  @moves += 1
  orders = @sorter.advance(@at_origin)
  @cages_to_change = orders.cages_to_change
  @ready_trucks = orders.ready_trucks
  orders
}

// Moves the loop, and returns the tips that were ordered, without answering them.
pub fn Hub.run(edit self, moves: Int) -> List<Tip> {
  var tips = List<Tip>()
  for _ in 0..moves { tips += @step().tips }
  tips
}

// Moves the loop until it has made that many moves, and confirms every tip. Returns a line for each
// tip, cut-off and loan, which begins with the number of its move.
pub fn Hub.run_to(edit self, last_move: Int) -> List<Text> {
  var lines = List<Text>()
  while @moves < last_move {
    orders = @step()
    for tip in orders.tips {
      _ = @sorter.confirm_drop(tip.tray, tip.exit)
      place = if tip.exit is :chute(chute) { "chute {chute}" } else { "manual" }
      lines.push("{@moves}: tray {tip.tray} into {place}")
    }

    for cut_off in orders.cut_offs {
      lines.push(
        "{@moves}: truck {cut_off.truck} to {cut_off.destination} takes {cut_off.chutes}, leaves {cut_off.trays}"
      )
    }

    if orders.loan is some(loan) {
      lines.push("{@moves}: chute {loan.chute} lent to {loan.destination}")
    }
  }

  lines
}

// Returns a hub with these parcels on its first trays, all for 7. Unless the settings say
// otherwise, its one chute is at 2 and reserved for 7, so tray 0 is tipped at move 2, and tray 1 at
// move 3.
pub fn with_parcels_for_7(
  barcodes: [Str],
  settings: Settings = ten_trays([2], reserved_for: 7),
) -> Hub {
  var hub = Hub(settings)
  for tray, barcode in barcodes { hub.put(tray, barcode, 7) }
  hub
}

// Returns a hub that has just ordered parcel A, on tray 0, into chute 0. That has to be reserved,
// and at position 2.
pub fn with_falling_parcel(settings: Settings) -> Hub {
  var hub = Hub(settings)
  hub.put(0, "A", settings.chutes[0].reserved_for else panic("chute 0 isn't reserved"))
  expect hub.run(2) == [into(0, tray: 0)]
  hub
}

pub fn into(chute: Int, tray: Int) -> Tip { Tip { tray, exit: :chute(chute) } }

pub fn into_manual(tray: Int) -> Tip { Tip { tray, exit: :manual } }

pub fn entry(barcode: Str, is_misplaced: Bool = false, second: Str? = none) -> Entry {
  Entry {
    barcode: copy barcode.bytes,
    second_barcode: second.map(text => copy text.bytes),
    is_misplaced,
  }
}
