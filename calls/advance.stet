// The call that reports a movement, and the orders that it returns.

part of sorter

pub data Tip { tray: Int, exit: Exit }

// Why a parcel stays on the loop. With `manual_full`, it has had all its laps.
pub type Reason = unread | no_cage_yet | manual_full

pub data AnotherLap { tray: Int, reason: Reason }

// What to do now that the loop has moved.
pub data Orders {
  // Tip these trays now. Answer each with `confirm_drop`, `tip_failed` or `parcel_lost`.
  tips: List<Tip>,

  // The parcel that's passing the manual chute, if it goes around again.
  another_lap: AnotherLap?,

  // The trays that have gone a whole lap since their tips were ordered, and still need an answer.
  unanswered: List<Int>,

  // The chute that changes destination now. Its cage changes with it if that's unused, and is
  // otherwise sealed, so that it comes up in `cages_to_change`.
  loan: Loan?,

  // The chutes whose cages are full or sealed, with nothing falling. Each is repeated until its
  // cage is closed, or is unsealed and has room.
  cages_to_change: List<Int>,

  // The trucks whose cut-offs have come, lowest destination first. They came after this movement's
  // tips, and before its loan.
  cut_offs: List<CutOff>,

  // The trucks that are past their cut-offs, with all their cages closed, in ascending order. Each
  // is repeated until its manifest is collected.
  ready_trucks: List<Int>,
}

// Reports that the loop has moved on by one tray, which has brought `tray_at_origin` to position 0.
export fn Sorter.advance(edit self, tray_at_origin: Int) -> Orders fails Refusal {
  claim succeeds == (tray_at_origin == (old @track.at_origin + 1) % @track.tray_count)
  claim if succeeds { @track.at_origin == tray_at_origin }

  // **Right cage.** Each tip is for a tray that has just reached an exit that may take its parcel.
  claim if succeeds {
    every tip in result.tips {
      tip.tray == @tray_over(tip.exit) and (old self).may_tip(tip.tray, tip.exit)
    }
  }

  // No tray is tipped twice or two ways, and every tip waits for an answer.
  claim if succeeds { has_no_tray_twice(result.tips) }
  claim if succeeds {
    every tip in result.tips { @tip_of(tip.tray) == tip.exit }
  }

  // No parcel counts as falling unless its tip was ordered.
  claim if succeeds {
    every tray, parcel in old @parcels {
      @tip_of(tray) == parcel.tip or any tip in result.tips { tip.tray == tray }
    }
  }

  // No parcel rides past a cage that may take it. If several may, it gets the lowest chute, and it
  // doesn't go to manual handling.
  claim if succeeds {
    every chute in 0..@chutes.size {
      if (old self).may_tip(@tray_over(:chute(chute)), :chute(chute)) {
        any tip in result.tips { tip.tray == @tray_over(:chute(chute)) }
      }
    }
  }

  claim if succeeds { @has_served_chutes(old self, @chutes.size) }

  // **Laps.** A parcel that ends its last lap is tipped, if manual handling has room.
  claim if succeeds and (old self).may_tip(@tray_over(:manual), :manual) {
    if @is_due(@parcels[@tray_over(:manual)]) {
      any tip in result.tips { tip.tray == @tray_over(:manual) }
    }
  }

  // No parcel is sent to manual handling early.
  claim if succeeds {
    every tip in result.tips { tip.exit is not :manual or @is_due(@parcels[tip.tray]) }
  }

  // A parcel that goes around again is named, with the reason.
  claim if succeeds {
    result.another_lap == @reason_to_stay(@tray_over(:manual))
      .map(reason => AnotherLap { tray: @tray_over(:manual), reason })
  }

  // **Laps.** Whatever its label, a parcel starts a lap too many only if manual handling is full.
  claim if succeeds and @parcels.get(@tray_over(:manual)) is some(parcel) {
    if parcel.tip is none and parcel.laps >= @manual.plan.max_laps {
      @manual.held + tipping_toward(@parcels, :manual) >= @manual.plan.capacity
    }
  }

  // **Laps.** A parcel uses its extra lap just when it misses manual handling by falling toward a
  // cage. No movement gives one back.
  claim if succeeds {
    every tray, parcel in @parcels {
      parcel.has_used_extra_lap
        == ((old @parcels)[tray].has_used_extra_lap
          or tray == @tray_over(:manual) and @uses_extra_lap(parcel))
    }
  }

  // **Laps.** A parcel that has used it isn't tipped into a cage. Unless it's still falling, it
  // doesn't pass manual handling with room again.
  claim if succeeds {
    every tray, parcel in old @parcels {
      if parcel.has_used_extra_lap and parcel.tip is none {
        is_taken = tray == @tray_over(:manual) and (old self).has_manual_room()
        @tip_of(tray) == if is_taken { some(Exit.manual) } else { none }
      }
    }
  }

  // A lap is counted each time that a parcel reaches the manual chute.
  claim if succeeds {
    every tray, parcel in old @parcels {
      @parcels.get(tray)?.laps == parcel.laps + if tray == @tray_over(:manual) { 1 } else { 0 }
    }
  }

  // **Signs.** The loan in the orders is the change that was made. The only other is that each
  // truck that was due has taken and sealed its cages.
  claim if succeeds { @only_cut_off_or_lent_since(old self, result.loan) }

  // **Trucks.** The bookings that were due have become manifests, and the orders give just those.
  claim if succeeds { @dock.has_moved_on_from(old @dock) }
  claim if succeeds {
    every cut_off in result.cut_offs { @reports(old self, cut_off) }
  }

  claim if succeeds {
    every destination: Destination {
      (old @dock).truck_due(destination) is none
        or any cut_off in result.cut_offs { cut_off.destination == destination }
    }
  }

  claim if succeeds {
    every truck: Int { result.ready_trucks.has(truck) == @is_ready(truck) }
  }

  // **Trucks.** No tip is ordered into a cage that a truck had taken.
  claim if succeeds {
    every tip in result.tips {
      tip.exit is not :chute(chute) or (old self).truck_at(chute) is none
    }
  }

  // **Loans.** A chute is never lent away from a rushed destination.
  claim if succeeds and result.loan is some(loan) {
    not @is_rushed((old @chutes)[loan.chute].destination)
  }

  // **Loans.** A loan gives its chute another destination, and a parcel that's waiting for that one
  // can still reach the chute.
  claim if succeeds and result.loan is some(loan) {
    (old @chutes)[loan.chute].destination != loan.destination
      and @is_awaited(loan.destination, @chutes[loan.chute].plan.position)
  }

  // A tip that's still unanswered is pointed out each time that its tray is back at that exit.
  claim if succeeds {
    every tray: Int {
      result.unanswered.has(tray)
        == ((old self).tip_of(tray) is some(exit) and tray == @tray_over(exit))
    }
  }

  // The cages that can be closed and take no more tips are named, and no others.
  claim if succeeds {
    every chute: Int { result.cages_to_change.has(chute) == @is_finished(chute) }
  }

  @track.advance(tray_at_origin)
  for edit chute in @chutes { chute.note_movement(is_new_lap: tray_at_origin == 0) }
  unanswered = @unanswered_tips()

  var tips = @tip_into_cages(), another_lap: AnotherLap? = none

  // The proof goes in two stages: what holds after the tips into cages, and that `end_lap` keeps
  // it.
  spec cage_tips = tips
  prove every other, parcel in old @parcels {
    @parcels.get(other)?.laps == parcel.laps
      and (@tip_of(other) == parcel.tip or any tip in cage_tips { tip.tray == other })
  }

  tray = @track.tray_at(@manual.plan.position)
  match @end_lap(tray) {
    :tipped => tips.push(Tip { tray, exit: :manual })
    :goes_around(reason) => another_lap = AnotherLap { tray, reason }
    :nothing_to_decide => {}
  }

  // This is the second stage.
  prove every at, tip in cage_tips { tips[at] == tip }

  // So every parcel that has started to fall is still in the orders.
  prove every other, parcel in old @parcels {
    @tip_of(other) == parcel.tip or any tip in tips { tip.tray == other }
  }

  cut_offs = @cut_off_trucks()
  loan = @lend_chute()
  Orders {
    tips,
    another_lap,
    unanswered,
    loan,
    cages_to_change: @cages_to_change(),
    cut_offs,
    ready_trucks: @ready_trucks(),
  }
}
