// Decides where each parcel on a loop of tilting trays should drop. The control program reports
// what its sensors see, and carries out the orders that `advance` returns.

// A panic would abort the control program, so every index and sum has to be proved safe.
must only panic explicitly

// No claim may be left to tests, so a release has proved them all.
must be proved

import ./core/chute { Cage, Chute, ChutePlan, Contents, Entry }
import ./core/dock { Booking, ClosedCage, CutOff, Dock, Manifest }
import ./core/lending { Demand, Demands, LendingPlan, Loan, Rider }
import ./core/manual { Manual, ManualPlan }
import ./core/parcel { Barcode, Corrections, Destination, Exit, Parcel }
import ./core/refusal { Refusal }
import ./core/track { Track }

part rules
part workings/corrections, workings/departures, workings/laps, workings/loans, workings/tips

pub data Settings {
  // This is also the number of positions around the loop.
  tray_count: Int,

  // A chute's number is its index here.
  chutes: List<ChutePlan>,
  manual: ManualPlan,
  lending: LendingPlan,
}

pub data Tip { tray: Int, exit: Exit }

// Why a parcel stays on the loop. With `manual_full`, it has had all its laps.
pub type Reason = unread | no_cage_yet | manual_full

pub data AnotherLap { tray: Int, reason: Reason }

// What to do now that the loop has moved.
pub data Orders {
  // Tip these trays now. Answer each with `confirm_drop`, `tip_failed` or `parcel_lost`.
  tips: List<Tip>,

  // The parcel that's passing the manual chute, if it goes around again.
  another_lap: AnotherLap?,

  // The trays that have gone a whole lap since their tips were ordered, and still need an answer.
  unanswered: List<Int>,

  // The chute that changes destination now. Its cage changes with it if that's unused, and is
  // otherwise sealed, so that it comes up in `cages_to_change`.
  loan: Loan?,

  // The chutes whose cages are full or sealed, with nothing falling. Each is repeated until its
  // cage is closed, or is unsealed and has room.
  cages_to_change: List<Int>,

  // The trucks whose cut-offs have come, lowest destination first. They came after this movement's
  // tips, and before its loan.
  cut_offs: List<CutOff>,

  // The trucks that are past their cut-offs, with all their cages closed, in ascending order. Each
  // is repeated until its manifest is collected.
  ready_trucks: List<Int>,
}

// A parcel is misplaced if it has landed in a cage that isn't for its current destination, or in
// any cage while its tray had no unanswered tip, or in one that a correction named as it fell.
pub type Landing = sorted | misplaced | manual

// The state of one loop.
//
// EVERY CLAIM ON THIS TYPE IS PROVED in a release, which isn't built otherwise. That includes those
// that begin with `every pub method`, although sorter.h lists them as "not proved". That heading is
// a fault in how Stet writes the header, which puts any claim of this form under it. Each holds for
// every call that changes a sorter, apart from those that it names after `except`.
// `stet prove --list-claims` prints the verdict for each call.
pub type Sorter {
  track: Track,
  chutes: List<Chute>,
  manual: Manual,
  lending: LendingPlan,

  // The parcel on each tray that has one.
  parcels: Map<Int, Parcel> = Map(),
  corrections: Corrections = Map(),
  dock: Dock = Dock(),
}
  claim 1 <= @manual.plan.max_unread_laps <= @manual.plan.max_laps
  claim @lending.busy_threshold >= 1 and every chute in @chutes { chute.plan.cage_capacity >= 1 }
  claim @track.has(@manual.plan.position)
  claim every chute in @chutes { @track.has(chute.plan.position) }
  claim every tray, _ in @parcels { @track.has(tray) }

  // Each exit's count of falling parcels is the number of trays that are tipping toward it.
  claim @manual.falling == tipping_toward(@parcels, :manual)
  claim every number, chute in @chutes { chute.falling == tipping_toward(@parcels, :chute(number)) }
  claim every _, parcel in @parcels {
    if parcel.tip is some(:chute(number)) { 0 <= number < @chutes.size }
  }

  // **Laps.** No parcel is out of tries until it has had all its laps.
  claim every _, parcel in @parcels {
    if parcel.is_out_of_tries { parcel.laps >= @manual.plan.max_laps }
  }

  // **Lists.** A late correction's mark doesn't outlast its fall.
  claim every _, parcel in @parcels {
    if parcel.has_late_correction { parcel.tip is some(:chute(_)) }
  }

  // A falling parcel has a cage to land in.
  claim every chute in @chutes { chute.falling == 0 or chute.cage is not none }

  // **Signs.** A reserved chute keeps its destination, and so does every cage that's put under it.
  claim every chute in @chutes {
    if chute.plan.reserved_for is some(reserved) {
      chute.destination == reserved
        and (chute.cage is not some(cage) or cage.destination == reserved)
    }
  }

  // **Signs.** A cage that takes tips is for its chute's destination.
  claim every chute in @chutes {
    chute.cage is not some(cage) or cage.is_sealed or cage.destination == chute.destination
  }

  // **Loans.** At most one cage under the chutes was sealed for any one destination.
  claim every number, chute in @chutes {
    every earlier in 0..number {
      sealed_for(chute) is none or sealed_for(@chutes[earlier]) != sealed_for(chute)
    }
  }

  // **Trucks.** A cage that a truck took is sealed, and that truck's manifest is still open for it.
  claim every chute in @chutes {
    if chute.cage is some(cage) and cage.truck is some(truck) {
      cage.is_sealed
        and @dock.manifests.get(truck) is some(manifest)
        and cage.destination == manifest.destination
    }
  }

  // No two cages have the same number.
  claim every number, chute in @chutes {
    every earlier in 0..number {
      chute.cage is not some(cage) or @chutes[earlier].cage?.id != cage.id
    }
  }

  // The settings never change.
  claim every pub method {
    @track.tray_count == old @track.tray_count
      and @manual.plan == old @manual.plan
      and @lending == old @lending
      and @chutes.size == old @chutes.size
      and every number, chute in @chutes { chute.plan == (old @chutes)[number].plan }
  }

  // **Laps.** Only a movement changes where a parcel is or how many laps it has had.
  claim every pub method except [advance] {
    @track == old @track
      and every tray, parcel in @parcels { parcel.laps == ((old @parcels).get(tray)?.laps else 0) }
  }

  // **Laps.** Only a failed tip changes whether a parcel is out of tries.
  claim every pub method except [tip_failed] {
    every tray, parcel in @parcels {
      parcel.is_out_of_tries == ((old @parcels).get(tray)?.is_out_of_tries else false)
    }
  }

  // **Laps.** Only a movement uses a parcel's extra lap, and only a failed tip gives it another.
  claim every pub method except [advance, tip_failed] {
    every tray, parcel in @parcels {
      parcel.has_used_extra_lap == ((old @parcels).get(tray)?.has_used_extra_lap else false)
    }
  }

  // A parcel stays on its tray until it's reported gone, and only a scan changes its label.
  claim every pub method except [confirm_drop, parcel_lost, read_label] {
    every tray, parcel in old @parcels { has_same_label(parcel, @parcels.get(tray)) }
  }

  // No parcel appears on a tray unless it was loaded.
  claim every pub method except [load] {
    every tray, _ in @parcels { (old @parcels).has(tray) }
  }

  // Only a movement orders a tip, and only an answer ends one.
  claim every pub method except [advance, confirm_drop, tip_failed, parcel_lost] {
    every tray: Int { @tip_of(tray) == (old self).tip_of(tray) }
  }

  // **Right cage.** A correction lasts until it's replaced or forgotten.
  claim every pub method except [correct_address, forget_correction] {
    identical(@corrections, old @corrections)
  }

  // **Right cage.** Until it's closed, a cage stays the same cage. It keeps its destination while a
  // parcel is in it or falling toward it, and keeps any truck that took it.
  claim every pub method except [close_cage] {
    every number, chute in @chutes { keeps_cage((old @chutes)[number], chute) }
  }

  // **Seals.** A cage stays sealed until it's closed or unsealed.
  claim every pub method except [close_cage, unseal_cage] {
    every number, chute in @chutes { keeps_seal((old @chutes)[number], chute) }
  }

  // **Signs.** Only a movement, whose orders say so, changes a chute's destination.
  claim every pub method except [advance] {
    every number, chute in @chutes { chute.destination == (old @chutes)[number].destination }
  }

  // **Signs.** No other call puts a cage under a chute, or changes one's seal or destination.
  claim every pub method except [advance, open_cage, seal_cage, unseal_cage, close_cage] {
    every number, chute in @chutes {
      chute.cage?.destination == (old @chutes)[number].cage?.destination
        and chute.cage?.is_sealed == (old @chutes)[number].cage?.is_sealed
    }
  }

  // **Trucks.** Only a movement brings a cut-off nearer, or gives a cage to a truck.
  claim every pub method except [advance] {
    @dock.now == old @dock.now and every number, chute in @chutes {
      chute.cage is none or chute.cage?.truck == (old @chutes)[number].cage?.truck
    }
  }

  // **Trucks.** No other call changes a booking or a manifest.
  claim every pub method except [advance, close_cage, book_truck, cancel_booking] {
    identical(@dock.bookings, old @dock.bookings)
  }

  claim every pub method except [advance, close_cage, collect_manifest] {
    identical(@dock.manifests, old @dock.manifests)
  }

  // **Lists.** Only a confirmed drop or a correction changes a list before its cage is closed.
  claim every pub method except [confirm_drop, correct_address, close_cage] {
    every number in 0..@chutes.size { @listed(number) == (old self).listed(number) }
  }

  // **Lists.** Only a correction marks a falling parcel, and only a failed tip takes the mark off.
  claim every pub method except [correct_address, tip_failed] {
    every tray, parcel in @parcels {
      parcel.has_late_correction == ((old @parcels).get(tray)?.has_late_correction else false)
    }
  }

  // **Lists.** An entry stays in its place, and no misplaced mark is ever taken off.
  claim every pub method except [close_cage] {
    every number in 0..@chutes.size { keeps_entries((old self).listed(number), @listed(number)) }
  }

  // **Lists.** A list vouches for a new entry only if the call answered a tip of that parcel.
  claim every pub method {
    every number in 0..@chutes.size {
      every at, entry in @listed(number) {
        at < (old self).listed(number).size or entry.is_misplaced or @has_answered(old self, entry)
      }
    }
  }

  claim every pub method except [confirm_drop, clear_manual] { @manual.held == old @manual.held }

  // **Refusals.** A refused call changes nothing.
  claim every pub method {
    if fails { identical(self, old self) }
  }

// Starts with empty trays and no cages. `tray_at_origin` is the tray that's now at position 0.
export fn Sorter.new(settings: Settings, tray_at_origin: Int) -> Sorter fails Refusal {
  claim succeeds == (makes_sense(settings) and 0 <= tray_at_origin < settings.tray_count)
  claim if succeeds {
    result.track.tray_count == settings.tray_count
      and result.track.at_origin == tray_at_origin
      and result.manual.plan == settings.manual
      and result.lending == settings.lending
      and result.chutes.map(chute => chute.plan) == settings.chutes
  }

  claim if succeeds {
    result.parcels.is_empty()
      and result.corrections.is_empty()
      and result.dock.bookings.is_empty()
      and result.dock.manifests.is_empty()
      and result.manual.held == 0
      and every chute in result.chutes {
        chute.cage is none and chute.destination == chute.plan.reserved_for
      }
  }

  track = Track(settings.tray_count, tray_at_origin)
  if not track.has(settings.manual.position) { fail :no_such_position }
  if settings.chutes.any(plan => not track.has(plan.position)) { fail :no_such_position }
  if settings.chutes.any(plan => plan.cage_capacity < 1) { fail :bad_capacity }
  settings.lending.check()
  Sorter {
    track,
    chutes: settings.chutes.map(plan => Chute(plan)),
    manual: Manual(settings.manual),
    lending: settings.lending,
  }
}

// Reports that a parcel was put on a tray. It counts as unread until `read_label` is called.
export fn Sorter.load(edit self, tray: Int) fails Refusal {
  claim succeeds == (@track.has(tray) and not old @parcels.has(tray))
  claim if succeeds {
    @parcels.get(tray) == Parcel {
      barcode: none,
      label_destination: none,
      second_barcode: none,
      laps: 0,
      tip: none,
      has_late_correction: false,
      is_out_of_tries: false,
      has_used_extra_lap: false,
    }
  }

  claim @only_changed_tray(old self, tray)

  if not @track.has(tray) { fail :no_such_tray }
  if @parcels.has(tray) { fail :tray_occupied }
  @parcels[tray] = Parcel {}
}

// Reports a label that was read. The destination is none if only the barcode could be made out. A
// scan that read nothing needs no report.
export fn Sorter.read_label(edit self, tray: Int, barcode: [u8], destination: Destination?)
    fails Refusal {
  claim succeeds == (old @parcels.has(tray) and barcode.size > 0)

  // **Right cage.** The first barcode is kept, with the last destination that was read with it. Any
  // other barcode disputes the tray, for good, and the first such one is kept too.
  claim if succeeds {
    (old @parcels).get(tray) is some(was)
      and if was.barcode is none or was.barcode == barcode {
        @parcels.get(tray)
          == Parcel { ..was, barcode, label_destination: destination else was.label_destination }
      } else {
        @parcels.get(tray) == Parcel { ..was, second_barcode: was.second_barcode else barcode }
      }
  }

  // A parcel is never sent on the strength of another barcode than the one that was last seen.
  claim if succeeds and @current_destination(@parcels[tray]) is not none {
    @parcels[tray].barcode == barcode
  }

  claim @only_changed_tray(old self, tray)

  if not @track.has(tray) { fail :no_such_tray }
  if barcode.is_empty() { fail :empty_barcode }
  edit parcel = @parcels.get(tray) else fail :tray_empty
  parcel.read_label(barcode, destination)
}

// Gives a barcode a destination that outranks its label, until `forget_correction`. The parcel
// needn't have been loaded yet. Returns the cages for which this comes too late: those for another
// destination that the parcel is in or falling toward. Its entries on their lists become misplaced,
// for good, and so does the one that it gets if that fall ends there. A tray with two barcodes is
// found by either. Closed cages aren't searched.
export fn Sorter.correct_address(edit self, barcode: [u8], destination: Destination) -> List<Int>
    fails Refusal {
  claim succeeds == (barcode.size > 0)
  claim if succeeds { @corrections.get(barcode) == destination }
  claim every other: Barcode {
    other == barcode or @corrections.get(other) == (old @corrections).get(other)
  }

  // Every cage for which it's too late is named, and no other.
  claim if succeeds {
    (old self).names_late_cages(result, @chutes.size, barcode, destination)
  }

  // **Lists.** The barcode's entries in those cages are marked, and no list changes otherwise.
  claim if succeeds {
    every number, chute in @chutes {
      was_corrected((old @chutes)[number], chute, barcode, destination)
    }
  }

  // **Lists.** So is each parcel with the barcode that's falling toward one of them, and no other.
  claim if succeeds {
    every tray, parcel in old @parcels {
      (old self).was_marked_if_late(parcel, @parcels.get(tray), barcode, destination)
    }
  }

  // **Lists.** No cage for another destination is left vouching for the parcel.
  claim if succeeds {
    every number, chute in @chutes {
      chute.cage?.destination == destination or not vouches_for(@listed(number), barcode)
    }
  }

  if barcode.is_empty() { fail :empty_barcode }
  @corrections[barcode] = destination
  @mark_wrong_cages(barcode, destination)
}

// Frees a correction that's no longer needed, so that the label counts again. Returns whether there
// was one.
export fn Sorter.forget_correction(edit self, barcode: [u8]) -> Bool {
  claim result == (old @corrections).has(barcode)
  claim every other: Barcode {
    @corrections.get(other) == if other == barcode { none } else { (old @corrections).get(other) }
  }

  @corrections.swap_remove(barcode) is not none
}

// Returns where the parcel on a tray should go, or none if that isn't known or there's no parcel.
export fn Sorter.destination(self, tray: Int) -> Destination? {
  claim result
    == if @parcels.get(tray) is some(parcel) { @current_destination(parcel) } else { none }

  (try @parcels.get(tray)).destination(@corrections)
}

// Reports that the loop has moved on by one tray, which has brought `tray_at_origin` to position 0.
export fn Sorter.advance(edit self, tray_at_origin: Int) -> Orders fails Refusal {
  claim succeeds == (tray_at_origin == (old @track.at_origin + 1) % @track.tray_count)
  claim if succeeds { @track.at_origin == tray_at_origin }

  // **Right cage.** Each tip is for a tray that has just reached an exit that may take its parcel.
  claim if succeeds {
    every tip in result.tips {
      tip.tray == @tray_over(tip.exit) and (old self).may_tip(tip.tray, tip.exit)
    }
  }

  // No tray is tipped twice or two ways, and every tip waits for an answer.
  claim if succeeds { has_no_tray_twice(result.tips) }
  claim if succeeds {
    every tip in result.tips { @tip_of(tip.tray) == tip.exit }
  }

  // No parcel counts as falling unless its tip was ordered.
  claim if succeeds {
    every tray, parcel in old @parcels {
      @tip_of(tray) == parcel.tip or any tip in result.tips { tip.tray == tray }
    }
  }

  // No parcel rides past a cage that may take it. If several may, it gets the lowest chute, and it
  // doesn't go to manual handling.
  claim if succeeds {
    every chute in 0..@chutes.size {
      if (old self).may_tip(@tray_over(:chute(chute)), :chute(chute)) {
        any tip in result.tips { tip.tray == @tray_over(:chute(chute)) }
      }
    }
  }

  claim if succeeds { @has_served_chutes(old self, @chutes.size) }

  // **Laps.** A parcel that ends its last lap is tipped, if manual handling has room.
  claim if succeeds and (old self).may_tip(@tray_over(:manual), :manual) {
    if @is_due(@parcels[@tray_over(:manual)]) {
      any tip in result.tips { tip.tray == @tray_over(:manual) }
    }
  }

  // No parcel is sent to manual handling early.
  claim if succeeds {
    every tip in result.tips { tip.exit is not :manual or @is_due(@parcels[tip.tray]) }
  }

  // A parcel that goes around again is named, with the reason.
  claim if succeeds {
    result.another_lap == @reason_to_stay(@tray_over(:manual))
      .map(reason => AnotherLap { tray: @tray_over(:manual), reason })
  }

  // **Laps.** Whatever its label, a parcel starts a lap too many only if manual handling is full.
  claim if succeeds and @parcels.get(@tray_over(:manual)) is some(parcel) {
    if parcel.tip is none and parcel.laps >= @manual.plan.max_laps {
      @manual.held + tipping_toward(@parcels, :manual) >= @manual.plan.capacity
    }
  }

  // **Laps.** A parcel uses its extra lap just when it misses manual handling by falling toward a
  // cage. No movement gives one back.
  claim if succeeds {
    every tray, parcel in @parcels {
      parcel.has_used_extra_lap
        == ((old @parcels)[tray].has_used_extra_lap
          or tray == @tray_over(:manual) and @uses_extra_lap(parcel))
    }
  }

  // **Laps.** A parcel that has used it isn't tipped into a cage. Unless it's still falling, it
  // doesn't pass manual handling with room again.
  claim if succeeds {
    every tray, parcel in old @parcels {
      if parcel.has_used_extra_lap and parcel.tip is none {
        is_taken = tray == @tray_over(:manual) and (old self).has_manual_room()
        @tip_of(tray) == if is_taken { some(Exit.manual) } else { none }
      }
    }
  }

  // A lap is counted each time that a parcel reaches the manual chute.
  claim if succeeds {
    every tray, parcel in old @parcels {
      @parcels.get(tray)?.laps == parcel.laps + if tray == @tray_over(:manual) { 1 } else { 0 }
    }
  }

  // **Signs.** The loan in the orders is the change that was made. The only other is that each
  // truck that was due has taken and sealed its cages.
  claim if succeeds { @only_cut_off_or_lent_since(old self, result.loan) }

  // **Trucks.** The bookings that were due have become manifests, and the orders give just those.
  claim if succeeds { @dock.has_moved_on_from(old @dock) }
  claim if succeeds {
    every cut_off in result.cut_offs { @reports(old self, cut_off) }
  }

  claim if succeeds {
    every destination: Destination {
      (old @dock).truck_due(destination) is none
        or any cut_off in result.cut_offs { cut_off.destination == destination }
    }
  }

  claim if succeeds {
    every truck: Int { result.ready_trucks.has(truck) == @is_ready(truck) }
  }

  // **Trucks.** No tip is ordered into a cage that a truck had taken.
  claim if succeeds {
    every tip in result.tips {
      tip.exit is not :chute(chute) or (old self).truck_at(chute) is none
    }
  }

  // **Loans.** A chute is never lent away from a rushed destination.
  claim if succeeds and result.loan is some(loan) {
    not @is_rushed((old @chutes)[loan.chute].destination)
  }

  // **Loans.** A loan gives its chute another destination, and a parcel that's waiting for that one
  // can still reach the chute.
  claim if succeeds and result.loan is some(loan) {
    (old @chutes)[loan.chute].destination != loan.destination
      and @is_awaited(loan.destination, @chutes[loan.chute].plan.position)
  }

  // A tip that's still unanswered is pointed out each time that its tray is back at that exit.
  claim if succeeds {
    every tray: Int {
      result.unanswered.has(tray)
        == ((old self).tip_of(tray) is some(exit) and tray == @tray_over(exit))
    }
  }

  // The cages that can be closed and take no more tips are named, and no others.
  claim if succeeds {
    every chute: Int { result.cages_to_change.has(chute) == @is_finished(chute) }
  }

  @track.advance(tray_at_origin)
  for edit chute in @chutes { chute.note_movement(is_new_lap: tray_at_origin == 0) }
  unanswered = @unanswered_tips()

  var tips = @tip_into_cages(), another_lap: AnotherLap? = none

  // The proof goes in two stages: what holds after the tips into cages, and that `end_lap` keeps
  // it.
  spec cage_tips = tips
  prove every other, parcel in old @parcels {
    @parcels.get(other)?.laps == parcel.laps
      and (@tip_of(other) == parcel.tip or any tip in cage_tips { tip.tray == other })
  }

  tray = @track.tray_at(@manual.plan.position)
  match @end_lap(tray) {
    :tipped => tips.push(Tip { tray, exit: :manual })
    :goes_around(reason) => another_lap = AnotherLap { tray, reason }
    :nothing_to_decide => {}
  }

  // This is the second stage.
  prove every at, tip in cage_tips { tips[at] == tip }

  // So every parcel that has started to fall is still in the orders.
  prove every other, parcel in old @parcels {
    @tip_of(other) == parcel.tip or any tip in tips { tip.tray == other }
  }

  cut_offs = @cut_off_trucks()
  loan = @lend_chute()
  Orders {
    tips,
    another_lap,
    unanswered,
    loan,
    cages_to_change: @cages_to_change(),
    cut_offs,
    ready_trucks: @ready_trucks(),
  }
}

// Reports that a tray's parcel has landed. `exit` is where the drop sensor saw it, which is
// believed even if no tip was ordered there. A drop into a cage from a tray with no unanswered tip
// is listed as misplaced. Send each answer once, since a repeat can't be told from a true report.
export fn Sorter.confirm_drop(edit self, tray: Int, exit: Exit) -> Landing fails Refusal {
  claim succeeds == (old @parcels.has(tray) and (old self).can_land_at(exit))

  // **Lists.** The parcel leaves its tray, and joins the end of that one list.
  claim if succeeds { not @parcels.has(tray) }
  claim @only_changed_tray(old self, tray)
  claim if succeeds {
    every number in 0..@chutes.size {
      if exit == :chute(number) {
        @listed(number).last() is some(entry)
          and entry.barcode == (old @parcels)[tray].barcode
          and entry.second_barcode == (old @parcels)[tray].second_barcode
          and entry.is_misplaced == (result is :misplaced)
          and @listed(number) == (old self).listed(number) + [entry]
      } else {
        @listed(number) == (old self).listed(number)
      }
    }
  }

  claim if succeeds { result == (old self).landing((old @parcels)[tray], exit) }
  claim if succeeds {
    @manual.held == old @manual.held + if exit is :manual { 1 } else { 0 }
  }

  if not @track.has(tray) { fail :no_such_tray }
  parcel = @parcels.get(tray) else fail :tray_empty
  landing: Landing = match exit {
    :chute(chute) => {
      if not 0 <= chute < @chutes.size { fail :no_such_chute }
      destination = parcel.destination(@corrections)
      is_sorted = @chutes[chute].receive(parcel, destination, parcel.is_in_doubt_at(exit))
      if is_sorted { :sorted } else { :misplaced }
    }
    :manual => {
      @manual.held += 1
      :manual
    }
  }

  @unload(tray)
  landing
}

// Reports that a tip didn't happen, and the parcel is still on its tray. If the tip was toward a
// cage and the parcel has had all its laps, no cage is tried again while manual handling has room.
// If it passed manual handling with room during that tip, on its last lap or a later one, none is
// tried even while that's full. A failed tip into manual handling gives the cages another turn.
export fn Sorter.tip_failed(edit self, tray: Int) fails Refusal {
  claim succeeds == ((old self).tip_of(tray) is not none)
  claim if succeeds { @parcels.has(tray) and @tip_of(tray) is none }

  // **Laps.** A parcel that has had its laps gets one failure at a cage. If it's the manual chute
  // that fails, the cages get another turn.
  claim if succeeds {
    @parcels[tray].is_out_of_tries
      == ((old self).tip_of(tray) is some(:chute(_))
        and @parcels[tray].laps >= @manual.plan.max_laps)
  }

  claim if succeeds {
    @parcels[tray].has_used_extra_lap
      == ((old @parcels)[tray].has_used_extra_lap and (old self).tip_of(tray) != :manual)
  }

  claim @only_changed_tray(old self, tray)

  if not @track.has(tray) { fail :no_such_tray }
  edit parcel = @parcels.get(tray) else fail :tray_empty
  exit = parcel.tip else fail :no_tip
  parcel.is_out_of_tries = exit is :chute(_) and parcel.laps >= @manual.plan.max_laps
  if exit is :manual { parcel.has_used_extra_lap = false }
  @end_tip(tray)
}

// Reports that a parcel has left its tray with no confirmed drop, as when it falls off or is lifted
// off by hand. It goes on no list.
export fn Sorter.parcel_lost(edit self, tray: Int) fails Refusal {
  claim succeeds == old @parcels.has(tray)
  claim if succeeds { not @parcels.has(tray) }
  claim @only_changed_tray(old self, tray)

  if not @track.has(tray) { fail :no_such_tray }
  if not @parcels.has(tray) { fail :tray_empty }
  @unload(tray)
}

// Reports that an empty cage was put under a chute. The number is the caller's own, and may be used
// again once the cage is closed.
export fn Sorter.open_cage(edit self, chute: Int, cage: Int) fails Refusal {
  claim succeeds
    == ((old @chutes).get(chute) is some(was)
      and was.cage is none
      and every other in old @chutes { other.cage?.id != cage })

  // **Signs.** The cage is for the chute's reserved destination, or else for that of its last loan.
  claim if succeeds {
    @chutes[chute].cage
      == Cage { id: cage, destination: @chutes[chute].destination, parcels: [], is_sealed: false }
  }

  claim @only_changed_chute(old self, chute)

  if not 0 <= chute < @chutes.size { fail :no_such_chute }
  if @chutes.any(other => other.cage?.id == cage) { fail :cage_in_use }
  @chutes[chute].open_cage(cage)
}

// Stops tips into a chute's cage, because it has filled up early or someone wants to take it away.
export fn Sorter.seal_cage(edit self, chute: Int) fails Refusal {
  claim succeeds == (old self).can_land_at(:chute(chute))
  claim if succeeds {
    (old @chutes)[chute].cage is some(was)
      and @chutes[chute].cage == Cage { ..was, is_sealed: true }
  }

  claim @only_changed_chute(old self, chute)

  if not 0 <= chute < @chutes.size { fail :no_such_chute }
  @chutes[chute].seal_cage()
}

// Takes back `seal_cage`, however often that was called, so that the cage gets tips again while it
// has room. It does nothing to a cage that isn't sealed. It's refused for one that a truck has
// taken or a loan has sealed, which has to be closed.
export fn Sorter.unseal_cage(edit self, chute: Int) fails Refusal {
  // Only a loan's seal leaves a cage under a chute that has another destination.
  claim succeeds
    == ((old @chutes).get(chute) is some(was)
      and was.cage is some(cage)
      and cage.truck is none
      and cage.destination == was.destination)

  // **Seals.** The seal is gone, and nothing else has changed, at this chute or anywhere.
  claim if succeeds {
    (old @chutes)[chute].cage is some(was)
      and @chutes[chute] == Chute { ..(old @chutes)[chute], cage: Cage { ..was, is_sealed: false } }
  }

  claim @only_changed_chute(old self, chute)
  claim identical(self, Sorter { ..old self, chutes: @chutes })
  claim if (old self).has_open_cage(chute) { succeeds and identical(self, old self) }

  if not 0 <= chute < @chutes.size { fail :no_such_chute }
  @chutes[chute].unseal_cage()
}

// Reports that a chute's cage is being taken away, and returns its contents list. It's refused
// while a parcel is falling toward the cage, so seal the cage first, and wait for
// `cages_to_change`. Unless it's empty, the cage joins the truck that took it, or else the one
// that's booked for its destination. The result names the truck that it joined, if any.
export fn Sorter.close_cage(edit self, chute: Int) -> Contents fails Refusal {
  // **Lists.** A cage can be closed just when nothing is falling toward it, and gives up its list.
  claim succeeds
    == ((old self).can_land_at(:chute(chute)) and tipping_toward(@parcels, :chute(chute)) == 0)
  claim if succeeds {
    (old @chutes)[chute].cage is some(cage)
      and result.cage == cage.id
      and result.destination == cage.destination
      and result.parcels == cage.parcels
      and @chutes[chute].cage is none
  }

  // **Trucks.** The list is counted for one truck at most.
  claim if succeeds {
    (old @chutes)[chute].cage is some(cage) and @has_gathered(old self, cage)
  }

  // **Trucks.** The result names a truck just when that one has gained a cage.
  claim if succeeds {
    every truck: Int { (result.truck == truck) == @has_gained_cage(old self, truck) }
  }

  claim @only_changed_chute(old self, chute)

  if not 0 <= chute < @chutes.size { fail :no_such_chute }
  cage = @chutes[chute].close_cage()
  truck = @dock.gather(cage)
  Contents { cage: cage.id, destination: cage.destination, parcels: cage.parcels, truck }
}

// Reports that the staff have taken some parcels out of manual handling, which makes room for more.
export fn Sorter.clear_manual(edit self, count: Int) fails Refusal {
  claim succeeds == (0 <= count <= old @manual.held)
  claim if succeeds { @manual.held == old @manual.held - count }

  @manual.clear(count)
}

// Books a truck, whose cut-off comes with the last of the next `moves` movements. Its destination
// is rushed while at most `rush_length` of those are left. This replaces any booking that the
// destination has, and keeps the cages that were gathered for it. The number is the caller's own.
export fn Sorter.book_truck(
  edit self,
  truck: Int,
  destination: Destination,
  moves: Int,
  rush_length: Int,
) fails Refusal {
  claim succeeds
    == (moves >= 1
      and rush_length >= 0
      and not old @dock.manifests.has(truck)
      and every other, booking in old @dock.bookings {
        other == destination or booking.truck != truck
      })

  claim if succeeds {
    @dock.bookings.get(destination) is some(booking)
      and booking.truck == truck
      and booking.cut_off == @dock.now + moves
      and booking.rush_length == rush_length
      and booking.cages == (old self).gathered(destination)
  }

  claim @only_changed_booking(old self, destination)

  @dock.book(truck, destination, moves, rush_length)
}

// Forgets a destination's booking, and the cages that were gathered for it. Returns whether there
// was one. A truck that's past its cut-off has none.
export fn Sorter.cancel_booking(edit self, destination: Destination) -> Bool {
  claim result == (old @dock.bookings).has(destination) and not @dock.bookings.has(destination)
  claim @only_changed_booking(old self, destination)

  @dock.end_booking(destination) is not none
}

// Returns a truck's manifest, and frees its number. It's refused until the cut-off has come and
// every cage that the truck took is closed, but then needn't wait for a movement.
export fn Sorter.collect_manifest(edit self, truck: Int) -> Manifest fails Refusal {
  // **Trucks.** A manifest is given just when its truck is ready, and is then gone.
  claim succeeds == (old self).is_ready(truck)
  claim if succeeds {
    result == (old @dock.manifests).get(truck)
      and result.truck == truck
      and not @dock.manifests.has(truck)
  }

  claim every other: Int {
    other == truck or @dock.manifests.get(other) == (old @dock.manifests).get(other)
  }

  if @chutes.any(chute => chute.cage?.truck == truck) { fail :truck_not_ready }
  @dock.collect(truck)
}
