// The terms for the promises about the advice in a movement's orders.

part of sorter

spec fn Sorter.has_given_right_advice(self, before: Sorter, orders: Orders) -> Bool {
  passing = @tray_over(:manual)
  orders.another_lap == @reason_to_stay(passing).map(reason => AnotherLap { tray: passing, reason })
    and (every tray: Int {
      orders.unanswered.has(tray)
        == (before.tip_of(tray) is some(exit) and tray == @tray_over(exit))
    })
    and (every chute: Int { orders.cages_to_change.has(chute) == @is_finished(chute) })
    and every truck: Int { orders.ready_trucks.has(truck) == @is_ready(truck) }
}

// Why a tray's parcel is still riding once it has passed the manual chute, if it is.
spec fn Sorter.reason_to_stay(self, tray: Int) -> Reason? {
  parcel = try @parcels.get(tray)
  if parcel.tip is not none { return none }
  if @is_due_for_manual(parcel) { return :manual_full }
  if @current_destination(parcel) is none { :unread } else { :no_cage_yet }
}

// The chute's cage is full or sealed, and nothing is falling toward it.
spec fn Sorter.is_finished(self, number: Int) -> Bool {
  chute = @chutes.get(number) else return false
  cage = chute.cage else return false
  (cage.is_sealed or cage.parcels.size >= chute.plan.cage_capacity)
    and tipping_toward(@parcels, :chute(number)) == 0
}
