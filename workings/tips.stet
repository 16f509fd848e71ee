// Ordering tips into cages, and following each tip until it's answered.

part of sorter

fn Sorter.tip_of(self, tray: Int) -> Exit? {
  // Other claims call this, so it has one of its own.
  claim result == if @parcels.has(tray) { @parcels[tray].tip } else { none }

  (try @parcels.get(tray)).tip
}

fn Sorter.tip_into_cages(edit self) -> List<Tip> {
  claim @only_tipped_since(old self, result)
  claim @has_served_chutes(old self, @chutes.size)

  var tips = List<Tip>()
  for number in 0..@chutes.size {
    invariant @only_tipped_since(old self, tips)
    invariant every tip in tips { tip.exit is :chute(earlier) and earlier < number }
    invariant @has_served_chutes(old self, number)
    invariant every later in number..@chutes.size {
      @chutes[later].falling == (old @chutes)[later].falling
    }

    if @tip_into_cage(number) is some(tip) { tips.push(tip) }
  }

  tips
}

fn Sorter.tip_into_cage(edit self, number: Int) -> Tip? {
  proved require 0 <= number < @chutes.size

  edit chute = @chutes[number]
  tray = @track.tray_at(chute.plan.position)
  edit parcel = @parcels.get(tray) else return none
  if not chute.accepts(try waiting_for(parcel, @manual, @corrections)) { return none }

  parcel.tip = :chute(number)
  chute.falling += 1
  chute.recent_tips += 1
  Tip { tray, exit: :chute(number) }
}

// Returns the trays that are back at the exit where their tips were ordered.
fn Sorter.unanswered_tips(self) -> List<Int> {
  claim every tray: Int {
    result.has(tray) == (@tip_of(tray) is some(exit) and tray == @tray_over(exit))
  }

  var trays = List<Int>()
  for number, chute in @chutes {
    invariant every seen: Int {
      trays.has(seen)
        == (@tip_of(seen) is some(:chute(earlier))
          and earlier < number
          and seen == @tray_over(:chute(earlier)))
    }

    tray = @track.tray_at(chute.plan.position)
    if @tip_of(tray) == :chute(number) { trays.push(tray) }
  }

  tray = @track.tray_at(@manual.plan.position)
  if @tip_of(tray) == :manual { trays.push(tray) }
  trays
}

fn Sorter.unload(edit self, tray: Int) {
  proved require @parcels.has(tray)

  @end_tip(tray)
  _ = @parcels.swap_remove(tray)
}

// Forgets a tray's tip, if it has one, and gives back the place that it was holding.
fn Sorter.end_tip(edit self, tray: Int) {
  proved require @parcels.has(tray)

  @parcels[tray].has_late_correction = false
  match @parcels[tray].tip.take() {
    some(:chute(chute)) => @chutes[chute].falling -= 1
    some(:manual) => @manual.falling -= 1
    none => {}
  }
}
