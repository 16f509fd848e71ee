// Runs random shifts on small hubs, beside a model of the physical hub that's written from the
// spec. The model learns the sorter's decisions only from its orders, and checks each one.

import random
import /core/chute { ChutePlan, Entry }
import /core/dock { ClosedCage, CutOff, Manifest }
import /core/lending { LendingPlan, Loan }
import /core/manual { ManualPlan }
import /core/parcel { Exit }
import /sorter { AnotherLap, Reason, Settings, Sorter, Tip }

const destination_count = 4

data Item {
  barcodes: List<Text> = [],
  label: Int? = none,
  ordered_to: Exit? = none,

  // The cage that a correction has named for it during this fall.
  named_cage: Int? = none,
  distance: Int = 0,
  manual_passes: Int = 0,

  // It has met a full manual chute, or has had a tip that wasn't answered in time or failed.
  was_held_up: Bool = false,

  // Where its last tip failed, if it had had its laps by then.
  failed_late_at: Exit? = none,

  // The tip that's unanswered has used its extra lap.
  is_last_try: Bool = false,

  // That tip failed, and none into manual handling has failed since.
  is_barred_from_cages: Bool = false,
}

data Tray { number: Int, item: Item? = none }

// What fell into a cage from one tray.
data Drop { barcodes: List<Text>, is_misplaced: Bool }

data Bin {
  id: Int,
  destination: Int?,
  drops: List<Drop> = [],
  is_open: Bool = true,

  // The destination whose loan sealed it.
  sealed_for: Int? = none,

  // The number of the truck that took it, or that it has joined since it was closed.
  truck: Int? = none,
}

// Its cut-off has come once it has no moves left.
data Truck { number: Int, destination: Int, moves_left: Int, rush_length: Int }

// What lending remembers about a chute.
data History { fading_tips: Int = 0, moves_without_room: Int = 0 }

data World {
  settings: Settings,
  sorter: Sorter,

  // The trays by position, and the cages, signs and histories by chute.
  belt: List<Tray>,
  bins: List<Bin?>,
  signs: List<Int?>,
  histories: List<History>,
  corrections: Map<Text, Int> = Map(),
  in_manual: Int = 0,
  trucks: List<Truck> = [],

  // Each cage that was closed with something in it, until it leaves with a manifest.
  closed: List<Bin> = [],
}

fn random_world(edit rng: random.Rng, most_trays: Int = 9) -> World {
  tray_count = 1 + rng.below(most_trays)
  max_laps = 1 + rng.below(3)
  var chutes = List<ChutePlan>()
  for _ in 0..rng.below(6) {
    chutes.push(ChutePlan {
      position: rng.below(tray_count),
      reserved_for: if rng.below(4) == 0 { rng.below(destination_count) } else { none },
      cage_capacity: 1 + rng.below(4),
    })
  }

  manual = ManualPlan {
    position: rng.below(tray_count),
    capacity: rng.below(4),
    max_laps,
    max_unread_laps: 1 + rng.below(max_laps),
  }

  lending = LendingPlan { busy_threshold: 1 + rng.below(2), cage_change_moves: 1 + rng.below(9) }
  settings = Settings { tray_count, chutes, manual, lending }
  first = rng.below(tray_count)
  World {
    settings,
    sorter: Sorter(settings, first),
    belt: List.filled_by(tray_count, at => Tray { number: (first - at).floor_mod(tray_count) }),
    bins: chutes.map(_ => none),
    signs: chutes.map(plan => plan.reserved_for),
    histories: chutes.map(_ => History {}),
  }
}

fn World.address(self, item: Item) -> Int? {
  [barcode] = item.barcodes else return none
  @corrections.get(barcode) else item.label
}

fn World.falling(self, exit: Exit) -> Int { @belt.count(tray => tray.item?.ordered_to == exit) }

fn World.has_room(self, exit: Exit) -> Bool {
  :chute(chute) = exit else return @in_manual + @falling(exit) < @settings.manual.capacity
  bin = @bins[chute] else return false
  bin.is_open and bin.drops.size + @falling(exit) < @settings.chutes[chute].cage_capacity
}

fn World.wants_cage(self, item: Item) -> Bool {
  item.ordered_to is none
    and not item.is_barred_from_cages
    and not (item.failed_late_at is some(:chute(_)) and @has_room(:manual))
}

// Orders the tips that the spec calls for at the chutes.
fn World.tip_at_chutes(edit self) -> List<Tip> {
  var tips = List<Tip>()
  for chute, plan in @settings.chutes {
    item = @belt[plan.position].item else continue
    address = @address(item) else continue
    if @wants_cage(item) and @bins[chute]?.destination == address and @has_room(:chute(chute)) {
      @belt[plan.position].item = Item { ..item, ordered_to: :chute(chute) }
      tips.push(Tip { tray: @belt[plan.position].number, exit: :chute(chute) })
      @histories[chute].fading_tips += 1
    }
  }

  tips
}

fn World.is_due(self, item: Item) -> Bool {
  item.barcodes.size > 1
    or item.is_barred_from_cages
    or item.manual_passes >= @settings.manual.max_laps
    or (@address(item) is none and item.manual_passes >= @settings.manual.max_unread_laps)
}

fn World.tip_at_manual(edit self) -> List<Tip> {
  plan = @settings.manual
  var item = copy (@belt[plan.position].item else return [])
  item.manual_passes += 1
  is_due = @is_due(item)
  if is_due and @has_room(:manual) and item.ordered_to is some(:chute(_)) {
    item.is_last_try = true
  }

  is_tipped = is_due and item.ordered_to is none and @has_room(:manual)
  if is_tipped { item.ordered_to = :manual } else if is_due { item.was_held_up = true }
  @belt[plan.position].item = item
  if is_tipped { [Tip { tray: @belt[plan.position].number, exit: :manual }] } else { [] }
}

fn World.another_lap(self) -> AnotherLap? {
  tray = @belt[@settings.manual.position]
  item = try tray.item
  if item.ordered_to is not none { return none }
  reason: Reason = if @is_due(item) {
    :manual_full
  } else if @address(item) is none {
    :unread
  } else {
    :no_cage_yet
  }

  AnotherLap { tray: tray.number, reason }
}

// Returns the trays that are over the exit toward which they were ordered, by chute and with manual
// handling last.
fn World.overdue(self) -> List<Int> {
  var found = List<(Int, Int)>()
  for position, tray in @belt {
    (rank, ordered_at) = match tray.item?.ordered_to else continue {
      :chute(chute) => (chute, @settings.chutes[chute].position)
      :manual => (@settings.chutes.size, @settings.manual.position)
    }

    if position == ordered_at { found.push((rank, tray.number)) }
  }

  found.sorted().map(((_, tray)) => tray)
}

// Returns where the truck that's booked for a destination is among the trucks.
fn World.booked(self, destination: Int?) -> Int? {
  @trucks.find_where(truck => truck.destination == destination and truck.moves_left > 0)
}

fn World.cut_off_trucks(edit self) -> List<CutOff> {
  var cut_offs = List<CutOff>()
  for destination in 0..destination_count {
    at = @booked(destination) else continue
    @trucks[at].moves_left -= 1
    if @trucks[at].moves_left > 0 { continue }

    var chutes = List<Int>()
    for chute in 0..@bins.size {
      is_falling = @falling(:chute(chute)) > 0
      edit bin = @bins[chute] else continue
      if bin.destination == destination
          and (is_falling or bin.drops.size > 0)
          and bin.truck is none {
        bin.is_open = false
        bin.truck = @trucks[at].number
        chutes.push(chute)
      }
    }

    left = @belt.filter(
      tray => tray.item is some(item) and item.ordered_to is none and @address(item) == destination
    )

    trays = left.map(tray => tray.number).sorted()
    cut_offs.push(CutOff { truck: @trucks[at].number, destination, chutes, trays })
  }

  cut_offs
}

fn World.is_ready(self, truck: Truck) -> Bool {
  truck.moves_left == 0 and not @bins.any(bin => bin?.truck == truck.number)
}

// How many of a destination's riding parcels are beyond the cagefuls that it can count on, if it
// had to do without one chute.
fn World.shortfall(self, destination: Int, without: Int? = none) -> Int {
  var short = @belt.count(
    tray => tray.item is some(item) and @wants_cage(item) and @address(item) == destination
  )
  for chute, plan in @settings.chutes {
    is_late = @histories[chute].moves_without_room > @settings.lending.cage_change_moves
    if @signs[chute] == destination and without != chute and not is_late {
      short -= plan.cage_capacity
    }
  }

  short
}

// Follows each of a destination's riding parcels for that many moves, or until manual handling
// would take it.
fn World.comes_to(self, destination: Int, position: Int, most_moves: Int) -> Bool {
  for start, tray in @belt {
    item = tray.item else continue
    if not @wants_cage(item) or @address(item) != destination { continue }
    is_last_lap = item.manual_passes + 1 >= @settings.manual.max_laps
    for moves in 1..=most_moves {
      at = (start + moves) % @belt.size
      if at == position { return true }
      if at == @settings.manual.position and is_last_lap and @has_room(:manual) { break }
    }
  }

  false
}

// Returns the moves that are left until a destination's cut-off, if it's rushed.
fn World.rush(self, destination: Int?) -> Int? {
  truck = @trucks[try @booked(destination)]
  is_waiting = @belt.any(
    tray => tray.item is some(item) and @wants_cage(item) and @address(item) == destination
  )

  if is_waiting and truck.moves_left <= truck.rush_length { truck.moves_left } else { none }
}

// Tries every destination at every chute. Returns the best of the loans for a rush, or else of
// those that are worth making.
fn World.best_loan(self) -> Loan? {
  var offers = List<((Int, Int, Int, Int, Int), Loan)>()
  var rushed_offers = List<((Int, (Int, Int, Int, Int, Int)), Loan)>()
  for chute, plan in @settings.chutes {
    if plan.reserved_for is not none or not @has_room(:chute(chute)) { continue }
    if @rush(@signs[chute]) is not none { continue }
    taken = (@bins[chute]?.drops.size else 0) + @falling(:chute(chute))
    stranded = @signs[chute].map(lender => max(@shortfall(lender, without: chute), 0)) else 0
    margin = if taken == 0 { 1 } else { @settings.lending.busy_threshold }
    price = stranded + @histories[chute].fading_tips + margin
    wasted = if taken == 0 { 0 } else { plan.cage_capacity - taken }
    for destination in 0..destination_count {
      if taken > 0 and @bins.any(bin => bin?.sealed_for == destination) { continue }
      if not @comes_to(destination, plan.position, @belt.size) { continue }
      need = @shortfall(destination)
      rank = (-need, destination, price, wasted, chute)
      if need >= price { offers.push((rank, Loan { chute, destination })) }

      moves_left = @rush(destination) else continue
      if taken > 0 and moves_left <= @settings.lending.cage_change_moves { continue }
      if need > 0 and @comes_to(destination, plan.position, moves_left) {
        rushed_offers.push(((moves_left, rank), Loan { chute, destination }))
      }
    }
  }

  if rushed_offers.min_by(offer => offer.0) is some((_, loan)) { return loan }
  (try offers.min_by(offer => offer.0)).1
}

fn World.move(edit self) {
  @belt.insert(0, @belt.pop() else panic("the loop has trays"))
  for edit tray in @belt {
    if edit tray.item is some(item) { item.distance += 1 }
  }

  for chute in 0..@histories.size {
    has_room = @has_room(:chute(chute))
    edit history = @histories[chute]
    history.moves_without_room = if has_room { 0 } else { history.moves_without_room + 1 }
    if @belt[0].number == 0 { history.fading_tips /= 2 }
  }

  orders = @sorter.advance(@belt[0].number)
  expect orders.unanswered == @overdue()
  expect orders.tips == @tip_at_chutes() + @tip_at_manual()
  expect orders.another_lap == @another_lap()
  expect orders.cut_offs == @cut_off_trucks()
  expect orders.loan == @best_loan()

  if orders.loan is some(loan) {
    expect @settings.chutes[loan.chute].reserved_for is none
    expect @signs[loan.chute] != loan.destination
    expect @belt.any(tray => tray.item is some(item) and @address(item) == loan.destination)
    @signs[loan.chute] = loan.destination
    @histories[loan.chute].fading_tips = 0
    is_falling = @falling(:chute(loan.chute)) > 0
    edit bin = @bins[loan.chute] else panic("a chute with no cage was lent")
    if is_falling or bin.drops.size > 0 {
      bin.is_open = false
      bin.sealed_for = loan.destination
    } else {
      bin.destination = loan.destination
    }
  }

  var done = List<Int>()
  for chute, bin in @bins {
    is_done = bin is not none and not @has_room(:chute(chute)) and @falling(:chute(chute)) == 0
    if is_done { done.push(chute) }
  }

  expect orders.cages_to_change == done
  expect orders.ready_trucks
    == @trucks.filter(truck => @is_ready(truck)).map(truck => truck.number).sorted()

  // This measures laps by distance, and not as the sorter counts them.
  for tray in @belt {
    if tray.item is some(item) and item.ordered_to is none and not item.was_held_up {
      expect item.distance < @settings.manual.max_laps * @settings.tray_count
    }
  }
}

fn World.land(edit self, position: Int, exit: Exit) {
  tray = @belt[position].number
  item = @belt[position].item else {
    expect @sorter.confirm_drop(tray, exit) fails :tray_empty
    return
  }

  address = @address(item)
  if exit is :chute(chute) {
    edit bin = @bins[chute] else {
      expect @sorter.confirm_drop(tray, exit) fails :no_cage
      return
    }

    is_misplaced = address is none
      or address != bin.destination
      or item.ordered_to is none
      or item.named_cage == bin.id
    bin.drops.push(Drop { barcodes: item.barcodes, is_misplaced })
    expect @sorter.confirm_drop(tray, exit) == if is_misplaced { :misplaced } else { :sorted }
  } else {
    @in_manual += 1
    expect @sorter.confirm_drop(tray, exit) == :manual
  }

  @belt[position].item = none
}

fn Drop.entry(self) -> Entry {
  barcodes = @barcodes.map(barcode => copy barcode.bytes)
  Entry { barcode: barcodes.get(0), second_barcode: barcodes.get(1), is_misplaced: @is_misplaced }
}

fn World.change_cage(edit self, chute: Int, new_id: Int) {
  bin = @bins[chute] else {
    @sorter.open_cage(chute, new_id)
    @bins[chute] = Bin { id: new_id, destination: @signs[chute] }
    return
  }

  if @falling(:chute(chute)) > 0 {
    expect @sorter.close_cage(chute) fails :still_falling
    return
  }

  contents = @sorter.close_cage(chute)
  expect contents.cage == bin.id and contents.destination == bin.destination
  expect contents.parcels == bin.drops.map(drop => drop.entry())
  truck = bin.truck else @booked(bin.destination).map(at => @trucks[at].number)
  expect contents.truck == if bin.drops.size > 0 { truck } else { none }
  if bin.drops.size > 0 { @closed.push(Bin { ..bin, truck }) }
  @bins[chute] = none
}

// Something happens to one tray. Few barcodes and destinations are used, so that they often meet.
fn World.tray_event(edit self, edit rng: random.Rng) {
  position = rng.below(@belt.size)
  tray = @belt[position].number
  edit item = @belt[position].item else {
    @sorter.load(tray)
    @belt[position].item = Item {}
    return
  }

  luck = rng.below(30)
  if luck == 0 {
    @sorter.parcel_lost(tray)
    @belt[position].item = none
  } else if luck < 6 and item.ordered_to is not none {
    @sorter.tip_failed(tray)
    item.was_held_up = item.was_held_up or item.ordered_to == :manual
    if item.manual_passes >= @settings.manual.max_laps { item.failed_late_at = item.ordered_to }
    item.is_barred_from_cages = item.is_last_try
    item.is_last_try = false
    item.named_cage = none
    item.ordered_to = none
  } else if luck < 24 and item.ordered_to is some(exit) {
    @land(position, exit)
  } else if item.barcodes.is_empty() or luck > 26 {
    barcode = "B{rng.below(8)}"
    label: Int? = if rng.below(6) == 0 { none } else { rng.below(destination_count) }
    @sorter.read_label(tray, barcode, label)
    item.barcodes.push_unique(barcode)
    item.label = label else item.label
  }
}

fn World.unseal(edit self, chute: Int) {
  edit bin = @bins[chute] else {
    expect @sorter.unseal_cage(chute) fails :no_cage
    return
  }

  if bin.truck is not none {
    expect @sorter.unseal_cage(chute) fails :cage_taken
  } else if bin.sealed_for is not none {
    expect @sorter.unseal_cage(chute) fails :chute_lent
  } else {
    @sorter.unseal_cage(chute)
    bin.is_open = true
  }
}

fn World.cage_event(edit self, edit rng: random.Rng, time: Int) {
  if @bins.is_empty() { return }
  chute = rng.below(@bins.size)
  luck = rng.below(20)
  if luck == 0 {
    @land(rng.below(@belt.size), :chute(chute))
  } else if luck == 1 and edit @bins[chute] is some(bin) {
    @sorter.seal_cage(chute)
    bin.is_open = false
  } else if luck == 2 or not @has_room(:chute(chute)) {
    @change_cage(chute, time)
  }
}

fn World.seal_event(edit self, edit rng: random.Rng) {
  if @bins.is_empty() { return }
  chute = rng.below(@bins.size)
  if rng.below(3) == 0 and edit @bins[chute] is some(bin) {
    @sorter.seal_cage(chute)
    bin.is_open = false
  } else {
    @unseal(chute)
  }
}

// A tray is known by the first two barcodes that were read on it.
fn is_known_by(barcodes: [Text], barcode: Str) -> Bool {
  barcodes.first_items(2).any(known => known == barcode)
}

fn World.correct(edit self, barcode: Str, destination: Int) {
  @corrections[barcode] = destination
  var too_late = List<Int>()
  for chute in 0..@bins.size {
    is_falling = @belt.any(
      tray => tray.item is some(item)
        and item.ordered_to == :chute(chute)
        and is_known_by(item.barcodes, barcode)
    )

    edit bin = @bins[chute] else continue
    has_landed = bin.drops.any(drop => is_known_by(drop.barcodes, barcode))
    if bin.destination == destination or not (is_falling or has_landed) { continue }
    too_late.push(bin.id)
    for edit tray in @belt {
      edit item = tray.item else continue
      if item.ordered_to == :chute(chute) and is_known_by(item.barcodes, barcode) {
        item.named_cage = bin.id
      }
    }

    for edit drop in bin.drops {
      if is_known_by(drop.barcodes, barcode) { drop.is_misplaced = true }
    }
  }

  expect @sorter.correct_address(barcode, destination) == too_late
}

fn World.office_event(edit self, edit rng: random.Rng) {
  barcode = "B{rng.below(8)}"
  match rng.below(4) {
    0 => @correct(barcode, rng.below(destination_count))
    1 => expect @sorter.forget_correction(barcode)
      == (@corrections.swap_remove(barcode) is not none)
    else => {
      count = rng.below(@in_manual + 1)
      @sorter.clear_manual(count)
      @in_manual -= count
    }
  }
}

fn World.book(edit self, truck: Truck) {
  Truck { number, destination, moves_left: moves, rush_length } = truck
  namesake = @trucks.first_where(other => other.number == number)
  if moves < 1 or rush_length < 0 {
    expect @sorter.book_truck(number, destination, moves, rush_length) fails :bad_booking
  } else if namesake?.moves_left == 0 {
    expect @sorter.book_truck(number, destination, moves, rush_length) fails :truck_cut_off
  } else if namesake is some(other) and other.destination != destination {
    expect @sorter.book_truck(number, destination, moves, rush_length) fails :truck_booked
  } else {
    @sorter.book_truck(number, destination, moves, rush_length)
    @unbook(destination, heir: number)
    @trucks.push(truck)
  }
}

// Ends a destination's booking, if it has one, and leaves its cages to another truck or to none.
fn World.unbook(edit self, destination: Int, heir: Int?) {
  truck = @trucks.remove(@booked(destination) else return)
  for edit bin in @closed {
    if bin.truck == truck.number { bin.truck = heir }
  }
}

fn World.collect(edit self, number: Int) {
  at = @trucks.find_where(truck => truck.number == number and truck.moves_left == 0) else {
    expect @sorter.collect_manifest(number) fails :no_manifest
    return
  }

  if not @is_ready(@trucks[at]) {
    expect @sorter.collect_manifest(number) fails :truck_not_ready
    return
  }

  destination = @trucks.remove(at).destination
  bins = @closed.filter(bin => bin.truck == number)
  expect bins.all(bin => bin.destination == destination)
  cages = bins.map(bin => ClosedCage { cage: bin.id, entries: bin.drops.size })
  expect @sorter.collect_manifest(number) == Manifest { truck: number, destination, cages }
  @closed.retain(bin => bin.truck != number)
}

fn World.dock_event(edit self, edit rng: random.Rng) {
  number = rng.below(8)
  destination = rng.below(destination_count)
  luck = rng.below(24)
  if luck == 0 {
    expect @sorter.cancel_booking(destination) == (@booked(destination) is not none)
    @unbook(destination, heir: none)
  } else if luck < 14 {
    @collect(number)
  } else {
    @book(Truck { number, destination, moves_left: rng.below(14), rush_length: rng.below(16) - 1 })
  }
}

fn run_shifts(seed: u32, has_trucks: Bool, has_unsealing: Bool = false) {
  var rng = random.new(seed)
  for _ in 0..4 {
    var world = random_world(edit rng)
    for time in 0..600 {
      if has_trucks and rng.below(5) == 0 { world.dock_event(edit rng) }
      if has_unsealing and rng.below(5) == 0 { world.seal_event(edit rng) }
      match rng.below(16) {
        0..=3 => world.move()
        4..=5 => world.cage_event(edit rng, time)
        6 => world.office_event(edit rng)
        else => world.tray_event(edit rng)
      }
    }
  }
}

test "the sorter agrees with a model of the hub" (seed: u32) { run_shifts(seed, has_trucks: false) }

test "the sorter agrees with the model when trucks come and go" (seed: u32) {
  run_shifts(seed, has_trucks: true)
}

test "the sorter agrees with the model when cages are sealed and unsealed" (seed: u32) {
  run_shifts(seed, has_trucks: true, has_unsealing: true)
}

// Rushed destinations seldom compete on those shifts, so these start with a crowd of them.
test "the sorter agrees with the model when every destination is rushed at once" (seed: u32) {
  var rng = random.new(seed)
  for _ in 0..12 {
    var world = random_world(edit rng, most_trays: 20)
    for chute in 0..world.bins.size { world.change_cage(chute, new_id: chute) }
    for round in 0..4 {
      for _ in 0..3 * world.belt.size { world.tray_event(edit rng) }
      soonest = 1 + rng.below(world.belt.size + 3)
      for destination in 0..destination_count {
        number = round * destination_count + destination
        moves_left = soonest + rng.below(3)
        world.book(Truck { number, destination, moves_left, rush_length: moves_left })
      }

      for _ in 0..5 { world.move() }
    }
  }
}
