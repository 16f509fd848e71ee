// Decides where each parcel on a loop of tilting trays should drop. The control program reports
// what its sensors see, and carries out the orders that `advance` returns.

// A panic would abort the control program, so every index and sum has to be proved safe.
must only panic explicitly

// No claim may be left to tests, so a release has proved them all.
must be proved

import ./core/chute { Cage, Chute, ChutePlan, Contents, Entry }
import ./core/dock { Booking, ClosedCage, CutOff, Dock, Manifest }
import ./core/lending { LendingPlan, Loan }
import ./core/manual { Manual, ManualPlan }
import ./core/parcel { Barcode, Corrections, Destination, Exit, Parcel }
import ./core/refusal { Refusal }
import ./core/track { Track }
import ./core/waiting { Demand, Demands, Distance, Rider, waiting_for }

// The other calls that C can make, beside `new` and `advance`, each with its claims.
part calls/answers, calls/cages, calls/orders, calls/parcels, calls/trucks

// The private functions that do the calls' work.
part workings/corrections, workings/departures, workings/laps, workings/loans, workings/tips

// The terms in which the claims state their promises. They follow the spec's words, and call none
// of the code that makes the decisions.
part terms/advice, terms/cages, terms/labels, terms/laps, terms/lists, terms/loans, terms/settings
part terms/tips, terms/trucks

part proofs/steps, proofs/unsealing

pub data Settings {
  // This is also the number of positions around the loop.
  tray_count: Int,

  // A chute's number is its index here.
  chutes: List<ChutePlan>,
  manual: ManualPlan,
  lending: LendingPlan,
}

// The state of one loop.
//
// EVERY CLAIM ON THIS TYPE IS PROVED in a release, which isn't built otherwise. That includes those
// that begin with `every pub method`, although sorter.h lists them as "not proved". That heading is
// a fault in how Stet writes the header, which puts any claim of this form under it. Each holds for
// every call that changes a sorter, apart from those that it names after `except`.
// `stet prove --list-claims` prints the verdict for each call.
pub type Sorter {
  track: Track,
  chutes: List<Chute>,
  manual: Manual,
  lending: LendingPlan,

  // The parcel on each tray that has one.
  parcels: Map<Int, Parcel> = Map(),
  corrections: Corrections = Map(),
  dock: Dock = Dock(),
}
  // **Settings.** They make sense, and never change.
  claim 1 <= @manual.plan.max_unread_laps <= @manual.plan.max_laps
  claim @lending.busy_threshold >= 1 and every chute in @chutes { chute.plan.cage_capacity >= 1 }
  claim @track.has(@manual.plan.position)
  claim every chute in @chutes { @track.has(chute.plan.position) }
  claim every pub method {
    @track.tray_count == old @track.tray_count
      and @manual.plan == old @manual.plan
      and @lending == old @lending
      and @chutes.size == old @chutes.size
      and every number, chute in @chutes { chute.plan == (old @chutes)[number].plan }
  }

  // **Destinations.** A parcel is on a tray of the loop, and appears there only if it was loaded.
  claim every tray, _ in @parcels { @track.has(tray) }
  claim every pub method except [load] {
    every tray, _ in @parcels { (old @parcels).has(tray) }
  }

  // It stays on its tray until it's reported gone, and only a scan changes its label.
  claim every pub method except [confirm_drop, parcel_lost, read_label] {
    every tray, parcel in old @parcels { has_same_label(parcel, @parcels.get(tray)) }
  }

  // A correction lasts until it's replaced or forgotten.
  claim every pub method except [correct_address, forget_correction] {
    identical(@corrections, old @corrections)
  }

  // **Tips.** Each exit's count of falling parcels is the number of trays that are tipping toward
  // it.
  claim @manual.falling == tipping_toward(@parcels, :manual)
  claim every number, chute in @chutes { chute.falling == tipping_toward(@parcels, :chute(number)) }

  // A falling parcel has a chute, with a cage to land in.
  claim every _, parcel in @parcels {
    if parcel.tip is some(:chute(number)) { 0 <= number < @chutes.size }
  }
  claim every chute in @chutes { chute.falling == 0 or chute.cage is not none }

  // Only a movement orders a tip, and only an answer ends one.
  claim every pub method except [advance, confirm_drop, tip_failed, parcel_lost] {
    every tray: Int { @tip_of(tray) == (old self).tip_of(tray) }
  }

  // **Laps.** Only a movement changes where a parcel is or how many laps it has had.
  claim every pub method except [advance] {
    @track == old @track
      and every tray, parcel in @parcels { parcel.laps == ((old @parcels).get(tray)?.laps else 0) }
  }

  // A failed tip doesn't keep a parcel from its cages until it has had all its laps.
  claim every _, parcel in @parcels {
    if parcel.cage_access is :only_while_manual_is_full { parcel.laps >= @manual.plan.max_laps }
  }

  // Only a movement or a failed tip changes a parcel's access to cages.
  claim every pub method except [advance, tip_failed] {
    every tray, parcel in @parcels {
      parcel.cage_access == ((old @parcels).get(tray)?.cage_access else :unrestricted)
    }
  }

  // Only a drop or the staff change how many parcels manual handling holds.
  claim every pub method except [confirm_drop, clear_manual] { @manual.held == old @manual.held }

  // **Lists.** Only a confirmed drop or a correction changes a list before its cage is closed.
  claim every pub method except [confirm_drop, correct_address, close_cage] {
    every number in 0..@chutes.size { @listed(number) == (old self).listed(number) }
  }

  // An entry stays in its place, and no misplaced mark is ever taken off.
  claim every pub method except [close_cage] {
    every number in 0..@chutes.size { keeps_entries((old self).listed(number), @listed(number)) }
  }

  // A list vouches for a new entry only if the call answered a tip of that parcel.
  claim every pub method {
    every number in 0..@chutes.size {
      every at, entry in @listed(number) {
        at < (old self).listed(number).size or entry.is_misplaced or @has_answered(old self, entry)
      }
    }
  }

  // Only a correction marks a falling parcel, and only a failed tip takes the mark off.
  claim every pub method except [correct_address, tip_failed] {
    every tray, parcel in @parcels {
      parcel.has_late_correction == ((old @parcels).get(tray)?.has_late_correction else false)
    }
  }

  // That mark doesn't outlast the fall.
  claim every _, parcel in @parcels {
    if parcel.has_late_correction { parcel.tip is some(:chute(_)) }
  }

  // **Cages.** No two cages have the same number.
  claim every number, chute in @chutes {
    every earlier in 0..number {
      chute.cage is not some(cage) or @chutes[earlier].cage?.id != cage.id
    }
  }

  // A cage that takes tips is for its chute's destination.
  claim every chute in @chutes {
    chute.cage is not some(cage) or cage.is_sealed or cage.destination == chute.destination
  }

  // Until it's closed, a cage stays the same cage. It keeps its destination while a parcel is in it
  // or falling toward it, and keeps any truck that took it.
  claim every pub method except [close_cage] {
    every number, chute in @chutes { keeps_cage((old @chutes)[number], chute) }
  }

  // A cage stays sealed until it's closed or unsealed.
  claim every pub method except [close_cage, unseal_cage] {
    every number, chute in @chutes { keeps_seal((old @chutes)[number], chute) }
  }

  // No other call puts a cage under a chute, or changes one's seal or destination.
  claim every pub method except [advance, open_cage, seal_cage, unseal_cage, close_cage] {
    every number, chute in @chutes {
      chute.cage?.destination == (old @chutes)[number].cage?.destination
        and chute.cage?.is_sealed == (old @chutes)[number].cage?.is_sealed
    }
  }

  // **Loans.** Only a movement, whose orders say so, changes a chute's destination.
  claim every pub method except [advance] {
    every number, chute in @chutes { chute.destination == (old @chutes)[number].destination }
  }

  // A reserved chute keeps its destination, and so does every cage that's put under it.
  claim every chute in @chutes {
    if chute.plan.reserved_for is some(reserved) {
      chute.destination == reserved
        and (chute.cage is not some(cage) or cage.destination == reserved)
    }
  }

  // At most one cage under the chutes was sealed for any one destination.
  claim every number, chute in @chutes {
    every earlier in 0..number {
      sealed_for(chute) is none or sealed_for(@chutes[earlier]) != sealed_for(chute)
    }
  }

  // **Trucks.** A cage that a truck took is sealed, and that truck's manifest is still open for it.
  claim every chute in @chutes {
    if chute.cage is some(cage) and cage.truck is some(truck) {
      cage.is_sealed
        and @dock.manifests.get(truck) is some(manifest)
        and cage.destination == manifest.destination
    }
  }

  // Only a movement brings a cut-off nearer, or gives a cage to a truck.
  claim every pub method except [advance] {
    @dock.now == old @dock.now and every number, chute in @chutes {
      chute.cage is none or chute.cage?.truck == (old @chutes)[number].cage?.truck
    }
  }

  // No other call changes a booking or a manifest.
  claim every pub method except [advance, close_cage, book_truck, cancel_booking] {
    identical(@dock.bookings, old @dock.bookings)
  }
  claim every pub method except [advance, close_cage, collect_manifest] {
    identical(@dock.manifests, old @dock.manifests)
  }

  // **Refusals.** A refused call changes nothing.
  claim every pub method {
    if fails { identical(self, old self) }
  }

// Starts with empty trays and no cages. `tray_at_origin` is the tray that's now at position 0.
export fn Sorter.new(settings: Settings, tray_at_origin: Int) -> Sorter fails Refusal {
  claim succeeds == (makes_sense(settings) and 0 <= tray_at_origin < settings.tray_count)
  claim if succeeds {
    result.track.tray_count == settings.tray_count
      and result.track.at_origin == tray_at_origin
      and result.manual.plan == settings.manual
      and result.lending == settings.lending
      and result.chutes.map(chute => chute.plan) == settings.chutes
  }

  claim if succeeds {
    result.parcels.is_empty()
      and result.corrections.is_empty()
      and result.dock.bookings.is_empty()
      and result.dock.manifests.is_empty()
      and result.manual.held == 0
      and every chute in result.chutes {
        chute.cage is none and chute.destination == chute.plan.reserved_for
      }
  }

  track = Track(settings.tray_count, tray_at_origin)
  if not track.has(settings.manual.position) { fail :no_such_position }
  if settings.chutes.any(plan => not track.has(plan.position)) { fail :no_such_position }
  if settings.chutes.any(plan => plan.cage_capacity < 1) { fail :bad_capacity }
  settings.lending.check()
  Sorter {
    track,
    chutes: settings.chutes.map(plan => Chute(plan)),
    manual: Manual(settings.manual),
    lending: settings.lending,
  }
}

// Reports that the loop has moved on by one tray, which has brought `tray_at_origin` to position 0.
export fn Sorter.advance(edit self, tray_at_origin: Int) -> Orders fails Refusal {
  claim succeeds == (tray_at_origin == (old @track.at_origin + 1) % @track.tray_count)
  claim if succeeds { @track.at_origin == tray_at_origin }

  // **Tips.** Each tip is for a tray that has just reached an exit that may take its parcel, and
  // waits for an answer. No parcel rides past a cage that may take it.
  claim if succeeds { @has_only_allowed_tips(old self, result.tips) }
  claim if succeeds { @has_recorded_tips(old self, result.tips) }
  claim if succeeds { @has_missed_no_cage(old self, result.tips) }

  // **Laps.** The parcel at the manual chute ends a lap, and is tipped there just when it's due and
  // there's room. If it's falling toward a cage instead, it uses its extra lap.
  claim if succeeds { @has_counted_lap(old self) }
  claim if succeeds { @has_kept_lap_limit(old self, result.tips) }
  claim if succeeds { @has_followed_extra_lap_rule(old self) }

  // **Trucks.** The bookings that were due have become manifests, and the orders give just those.
  claim if succeeds { @has_cut_off_due_trucks(old self, result.cut_offs) }

  // **Loans.** The loan in the orders is the change that was made, and was allowed. The only other
  // is that each truck that was due has taken and sealed its cages.
  claim if succeeds { @only_cut_off_or_lent_since(old self, result.loan) }
  claim if succeeds and result.loan is some(loan) { @was_loan_allowed(old self, loan) }

  // **Advice.** The rest of the orders name all that they should, and nothing else.
  claim if succeeds { @has_given_right_advice(old self, result) }

  @track.advance(tray_at_origin)
  for edit chute in @chutes { chute.note_movement(is_new_lap: tray_at_origin == 0) }
  unanswered = @unanswered_tips()

  var tips = @tip_into_cages(), another_lap: AnotherLap? = none

  // The proof goes in two stages: what holds after the tips into cages, and that `end_lap` keeps
  // it.
  spec cage_tips = tips
  prove every other, parcel in old @parcels {
    @parcels.get(other)?.laps == parcel.laps
      and (@tip_of(other) == parcel.tip or any tip in cage_tips { tip.tray == other })
  }

  tray = @track.tray_at(@manual.plan.position)
  match @end_lap(tray) {
    :tipped => tips.push(Tip { tray, exit: :manual })
    :goes_around(reason) => another_lap = AnotherLap { tray, reason }
    :nothing_to_decide => {}
  }

  // This is the second stage.
  prove every at, tip in cage_tips { tips[at] == tip }

  // So every parcel that has started to fall is still in the orders.
  prove every other, parcel in old @parcels {
    @tip_of(other) == parcel.tip or any tip in tips { tip.tray == other }
  }

  // The search for this is slow once the cut-offs and the loan have changed the chutes.
  prove @has_missed_no_cage(old self, tips)

  cut_offs = @cut_off_trucks()
  loan = @lend_chute()
  Orders {
    tips,
    another_lap,
    unanswered,
    loan,
    cages_to_change: @cages_to_change(),
    cut_offs,
    ready_trucks: @ready_trucks(),
  }
}
