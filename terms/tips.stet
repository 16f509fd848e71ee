// The terms for the promises about tips.

part of sorter

// Each tip is for a tray that has just reached an exit that may take its parcel. None is into a
// cage that a truck had taken.
spec fn Sorter.has_only_allowed_tips(self, before: Sorter, tips: [Tip]) -> Bool {
  every tip in tips {
    tip.tray == @tray_over(tip.exit)
      and before.may_tip(tip.tray, tip.exit)
      and (tip.exit is not :chute(chute) or before.truck_at(chute) is none)
  }
}

// No tray is tipped twice or two ways, and every tip waits for an answer. No parcel counts as
// falling unless its tip was ordered.
spec fn Sorter.has_recorded_tips(self, before: Sorter, tips: [Tip]) -> Bool {
  has_no_tray_twice(tips)
    and (every tip in tips { @tip_of(tip.tray) == tip.exit })
    and every tray, parcel in before.parcels {
      @tip_of(tray) == parcel.tip or is_tipped(tray, tips)
    }
}

// No parcel rides past a cage that may take it. If several may, it gets the lowest chute, and it
// doesn't go to manual handling.
spec fn Sorter.has_missed_no_cage(self, before: Sorter, tips: [Tip]) -> Bool {
  @has_served_chutes(before, @chutes.size) and every chute in 0..@chutes.size {
    tray = @tray_over(:chute(chute))
    if before.may_tip(tray, :chute(chute)) { is_tipped(tray, tips) }
  }
}

spec fn is_tipped(tray: Int, tips: [Tip]) -> Bool {
  any tip in tips { tip.tray == tray }
}

spec fn tipping_toward(parcels: Map<Int, Parcel>, exit: Exit) -> Int {
  parcels.values().count(parcel => parcel.tip == exit)
}

// The tray that was at the origin as many moves ago as the exit is far from it.
spec fn Sorter.tray_over(self, exit: Exit) -> Int {
  position = match exit {
    :chute(number) => @chutes.get(number)?.plan.position else 0
    :manual => @manual.plan.position
  }

  (@track.at_origin - position).floor_mod(@track.tray_count)
}

// The tray has a parcel that isn't falling yet. The exit has room for it beside those that are, and
// is either manual handling or an open cage for the parcel's current destination. It isn't a cage
// if the parcel is bound for manual handling.
spec fn Sorter.may_tip(self, tray: Int, exit: Exit) -> Bool {
  parcel = @parcels.get(tray) else return false
  if parcel.tip is not none { return false }
  falling = tipping_toward(@parcels, exit)
  :chute(number) = exit else return @has_manual_room()

  chute = @chutes.get(number) else return false
  cage = chute.cage else return false
  not cage.is_sealed
    and cage.parcels.size + falling < chute.plan.cage_capacity
    and cage.destination is not none
    and cage.destination == @current_destination(parcel)
    and not @is_bound_for_manual(parcel)
}

spec fn has_no_tray_twice(tips: [Tip]) -> Bool {
  every at, tip in tips {
    every earlier in 0..at { tips[earlier].tray != tip.tray }
  }
}

// Each tray that one of the first few chutes could take has been tipped there, or at a lower one.
spec fn Sorter.has_served_chutes(self, before: Sorter, count: Int) -> Bool {
  every number in 0..count {
    if before.may_tip(@tray_over(:chute(number)), :chute(number)) {
      @tip_of(@tray_over(:chute(number))) is some(:chute(chosen)) and chosen <= number
    }
  }
}

spec fn Sorter.can_land_at(self, exit: Exit) -> Bool {
  exit is not :chute(number) or @chutes.get(number)?.cage is not none
}
