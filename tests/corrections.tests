// Corrections of addresses, and what a cage's list says when one comes late.

import random
import /core/parcel { Exit }
import /sorter { Settings, Sorter }
import ./hub {
  Hub, entry, hull, into, leeds, small_hub, ten_trays, with_falling_parcel, with_parcels_for_7,
  york,
}

test "a correction outranks the label, whichever comes first, until it's forgotten" {
  var sorter = Sorter(small_hub(), 0)
  sorter.load(0)
  if each(false, true) { sorter.read_label(0, "A", york) }
  _ = sorter.correct_address("A", leeds)
  sorter.read_label(0, "A", york)
  expect sorter.destination(0) == leeds

  expect sorter.forget_correction("A") and not sorter.forget_correction("A")
  expect sorter.destination(0) == york
}

test "a correction leaves other barcodes alone" {
  var sorter = Sorter(small_hub(), 0)
  sorter.load(0)
  sorter.read_label(0, "A", york)
  _ = sorter.correct_address("AB", leeds)
  expect sorter.destination(0) == york
}

test "a correction redirects a parcel that's already on the loop" {
  var hub = Hub(small_hub())
  hub.put(0, "A", york)
  expect hub.run(1) == []
  _ = hub.sorter.correct_address("A", leeds)
  expect hub.run(3) == [into(1, tray: 0)]
}

test "a correction that's too late names the cage" {
  var hub = with_falling_parcel(small_hub())
  if each(false, true) { _ = hub.sorter.confirm_drop(0, :chute(0)) }
  expect hub.sorter.correct_address("B", leeds) == []
  expect hub.sorter.correct_address("A", york) == []
  expect hub.sorter.correct_address("A", leeds) == [100]
}

test "a late correction names every cage that has a parcel with the barcode" {
  var hub = Hub(small_hub())
  hub.put(0, "A", york)
  hub.put(7, "A", leeds)
  expect hub.run(3) == [into(0, tray: 0), into(1, tray: 7)]
  if each(false, true) { _ = hub.sorter.confirm_drop(0, :chute(0)) }
  if each(false, true) { _ = hub.sorter.confirm_drop(7, :chute(1)) }
  expect hub.sorter.correct_address("A", hull) == [100, 101]
  expect hub.sorter.correct_address("A", york) == [101]
}

test "a parcel that's corrected as it falls is listed as misplaced" {
  var hub = with_falling_parcel(small_hub())
  _ = hub.sorter.correct_address("A", leeds)
  expect hub.sorter.confirm_drop(0, :chute(0)) == :misplaced
  expect hub.sorter.close_cage(0).parcels == [entry("A", is_misplaced: true)]
}

test "a late correction still counts if the tip fails, or the parcel is loaded again" {
  var hub = with_falling_parcel(small_hub())
  _ = hub.sorter.correct_address("A", leeds)
  if each(false, true) {
    hub.sorter.tip_failed(0)
  } else {
    _ = hub.sorter.confirm_drop(0, :chute(0))
    hub.put(0, "A", york)
  }

  expect hub.run(2) == [into(1, tray: 0)]
}

// Chute 0 is at 2 and reserved for 7, and chute 1 is at 4 and reserved for 8.
fn chutes_for_7_and_8() -> Settings {
  var settings = ten_trays([2, 4], reserved_for: 7)
  settings.chutes[1].reserved_for = 8
  settings
}

test "a parcel that's corrected after it lands, and sorted again, is vouched for once" {
  var hub = with_parcels_for_7(["A"], chutes_for_7_and_8())
  expect hub.run_to(2) == ["2: tray 0 into chute 0"]
  expect hub.sorter.correct_address("A", 8) == [100]
  hub.put(2, "A", 7)
  expect hub.run_to(6) == ["6: tray 2 into chute 1"]
  expect hub.sorter.forget_correction("A")
  expect hub.sorter.close_cage(0).parcels == [entry("A", is_misplaced: true)]
  expect hub.sorter.close_cage(1).parcels == [entry("A")]
}

test "only a correction that names the cage marks an entry, and the mark stays" {
  var hub = with_parcels_for_7(["A", "B"], chutes_for_7_and_8())
  expect hub.run_to(3) == ["2: tray 0 into chute 0", "3: tray 1 into chute 0"]
  expect hub.sorter.correct_address("A", 7) == []
  expect hub.sorter.correct_address("B", 8) == [100]
  expect hub.sorter.correct_address("B", 7) == []
  expect hub.sorter.close_cage(0).parcels == [entry("A"), entry("B", is_misplaced: true)]
}

test "a correction marks every entry for its barcode, in each cage that it names" {
  var hub = with_parcels_for_7(["A"], chutes_for_7_and_8())
  hub.put(1, "A", 7)
  hub.put(2, "A", 8)
  _ = hub.run_to(6)
  destination = each(8, 9)
  expect hub.sorter.correct_address("A", destination).has(101) == (destination == 9)
  expect hub.sorter.close_cage(0).parcels == List.filled(2, entry("A", is_misplaced: true))
  expect hub.sorter.close_cage(1).parcels == [entry("A", is_misplaced: destination == 9)]
}

// A is falling toward cage 100. A correction has named that, and has been replaced or forgotten.
fn with_correction_taken_back(settings: Settings) -> Hub {
  var hub = with_falling_parcel(settings)
  expect hub.sorter.correct_address("A", 8) == [100]
  if each(false, true) {
    expect hub.sorter.correct_address("A", 7) == []
  } else {
    expect hub.sorter.forget_correction("A")
  }

  hub
}

test "a correction that names a falling parcel's cage marks it, even if it's taken back" {
  var hub = with_correction_taken_back(chutes_for_7_and_8())
  expect hub.sorter.confirm_drop(0, :chute(0)) == :misplaced
  expect hub.sorter.close_cage(0).parcels == [entry("A", is_misplaced: true)]
}

test "a correction that's taken back during a fall leaves no mark if the tip fails" {
  var hub = with_correction_taken_back(chutes_for_7_and_8())
  hub.sorter.tip_failed(0)
  expect hub.run(9) == [] and hub.run(1) == [into(0, tray: 0)]
  expect hub.sorter.confirm_drop(0, :chute(0)) == :sorted
  expect hub.sorter.close_cage(0).parcels == [entry("A")]
}

test "a correction that's taken back leaves no mark in another cage than the one it named" {
  var hub = with_correction_taken_back(ten_trays([2, 4], reserved_for: 7))
  expect hub.sorter.confirm_drop(0, :chute(1)) == :sorted
  expect hub.sorter.close_cage(1).parcels == [entry("A")]
}

test "a correction that names no cage leaves a falling parcel unmarked" {
  var hub = with_falling_parcel(chutes_for_7_and_8())
  expect hub.sorter.correct_address("A", 7) == [] and hub.sorter.correct_address("B", 8) == []
  expect hub.sorter.confirm_drop(0, :chute(0)) == :sorted
}

test "of two falling parcels with one barcode, each is marked only in the cage named for it" {
  var hub = with_parcels_for_7(["A"], ten_trays([2, 4], reserved_for: 7))
  hub.put(8, "A", 7)
  expect hub.run_to(1) == [] and hub.run(1) == [into(0, tray: 0), into(1, tray: 8)]
  expect hub.sorter.correct_address("A", 8) == [100, 101]
  expect hub.sorter.forget_correction("A")
  expect hub.sorter.confirm_drop(0, :chute(0)) == :misplaced
  expect hub.sorter.confirm_drop(8, :chute(0)) == :sorted
  expect hub.sorter.close_cage(0).parcels == [entry("A", is_misplaced: true), entry("A")]
}

test "a tray with two barcodes is known by both, if it falls into a cage" {
  var hub = with_falling_parcel(small_hub())
  hub.sorter.read_label(0, "B", york)
  expect hub.sorter.correct_address("B", leeds) == [100]
  expect hub.sorter.correct_address("A", leeds) == [100]
  expect hub.sorter.confirm_drop(0, :chute(0)) == :misplaced
  expect hub.sorter.close_cage(0).parcels == [entry("A", is_misplaced: true, second: "B")]
}

test "a tray with two barcodes is one entry, and a correction to either names its cage" {
  var hub = with_falling_parcel(chutes_for_7_and_8())
  for barcode in ["B", "C"] { hub.sorter.read_label(0, barcode, 8) }
  expect hub.sorter.correct_address("B", 9) == [100]
  expect hub.sorter.confirm_drop(0, :chute(0)) == :misplaced
  expect hub.sorter.correct_address("B", 9) == [100]
  expect hub.sorter.correct_address("C", 9) == []
  expect hub.sorter.close_cage(0).parcels == [entry("A", is_misplaced: true, second: "B")]
}

test "a barcode that's read twice isn't listed as the tray's second" {
  var hub = with_falling_parcel(chutes_for_7_and_8())
  for barcode in ["A", "B", "A", "B"] { hub.sorter.read_label(0, barcode, 7) }
  expect hub.sorter.confirm_drop(0, :chute(0)) == :misplaced
  expect hub.sorter.correct_address("B", 7) == []
  expect hub.sorter.close_cage(0).parcels == [entry("A", is_misplaced: true, second: "B")]
}

// The rest runs random shifts whose parcels fall slowly, and are corrected back and forth. Unlike
// the model, it predicts no answers. It follows what the staff were told, and compares the lists
// with that.

const tray_count = 10
const chute_count = 3

// A parcel's barcode is its number, so no two share one.
data Fate {
  tip: Exit? = none,

  // The cages that corrections have named for it, since its last tip that failed.
  pulled_from: List<Int> = [],
  was_corrected: Bool = false,
}

data Shift {
  hub: Hub,

  // The parcel on each tray, and what has happened to each parcel.
  riders: List<Int?> = List.filled_by(tray_count, _ => none),
  fates: List<Fate> = [],
}

fn Shift.move(edit self) {
  orders = @hub.step()
  for tip in orders.tips {
    @fates[@riders[tip.tray] else panic("an empty tray was tipped")].tip = tip.exit
  }

  for chute in orders.cages_to_change { @change_cage(chute) }
}

fn Shift.change_cage(edit self, chute: Int) {
  contents = @hub.sorter.close_cage(chute)
  for entry in contents.parcels {
    fate = @fates[entry.barcode?.to_int() else panic("every parcel was read")]
    if fate.tip is none or fate.pulled_from.has(contents.cage) {
      expect entry.is_misplaced
    } else if fate.tip == :chute(chute) and not fate.was_corrected {
      expect not entry.is_misplaced
    }
  }

  @hub.sorter.open_cage(chute, contents.cage + chute_count)
}

fn Shift.tray_event(edit self, edit rng: random.Rng) {
  tray = rng.below(tray_count)
  parcel = @riders[tray] else {
    @hub.put(tray, "{@fates.size}", rng.below(2))
    @riders[tray] = @fates.size
    @fates.push(Fate {})
    return
  }

  luck = rng.below(20)
  exit = if luck == 0 { Exit.chute(rng.below(chute_count)) } else { @fates[parcel].tip else return }
  if luck < 15 {
    if @hub.sorter.confirm_drop(tray, exit) is :manual { @hub.sorter.clear_manual(1) }
    @riders[tray] = none
  } else {
    @hub.sorter.tip_failed(tray)
    @fates[parcel] = Fate { was_corrected: @fates[parcel].was_corrected }
  }
}

// This picks one of the latest parcels, which may be riding, falling or in a cage.
fn Shift.office_event(edit self, edit rng: random.Rng) {
  if @fates.is_empty() { return }
  parcel = @fates.size - 1 - rng.below(min(@fates.size, 15))
  if rng.below(2) == 0 {
    _ = @hub.sorter.forget_correction("{parcel}")
  } else {
    @fates[parcel].pulled_from += @hub.sorter.correct_address("{parcel}", rng.below(2))
    @fates[parcel].was_corrected = true
  }
}

test "no list vouches for a parcel that wasn't tipped, or that the staff were to pull out" (
  seed: u32,
) {
  var rng = random.new(seed), settings = ten_trays(List.filled_by(chute_count, chute => 2 * chute))
  for edit chute in settings.chutes {
    if rng.below(3) > 0 { chute.reserved_for = rng.below(2) }
  }

  var shift = Shift { hub: Hub(settings) }
  for _ in 0..1000 {
    match rng.below(3) {
      0 => shift.move()
      1 => shift.tray_event(edit rng)
      else => shift.office_event(edit rng)
    }
  }
}
