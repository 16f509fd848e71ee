// Finding the waiting parcels, and making the loan that core/lending.stet chooses for them.

part of sorter

fn Sorter.lend_chute(edit self) -> Loan? {
  claim identical(self, Sorter { ..old self, chutes: @chutes }) and @chutes.size == old @chutes.size
  claim every number, chute in @chutes {
    keeps_cage((old @chutes)[number], chute)
      and keeps_seal((old @chutes)[number], chute)
      and chute.plan == (old @chutes)[number].plan
      and chute.falling == (old @chutes)[number].falling
      and @listed(number) == (old self).listed(number)
  }

  claim @only_lent_since(old self, result)
  claim if result is some(loan) { not @is_rushed((old @chutes)[loan.chute].destination) }
  claim if result is some(loan) {
    (old @chutes)[loan.chute].destination != loan.destination
      and @is_awaited(loan.destination, @chutes[loan.chute].plan.position)
  }

  loan =
    try @lending.choose(@chutes, @demands(), @track, @manual.plan.position, @dock, () => @riders())
  @chutes[loan.chute].lend(loan.destination)
  loan
}

// Adds up each destination's riders. It runs with every movement, so it doesn't list them, or work
// out where each one is. A movement is about 4% slower without `inline`.
inline fn Sorter.demands(self) -> Demands {
  claim every destination: Destination { result.has(destination) or not @has_waiting(destination) }
  claim every destination, demand in result {
    every position in 0..@track.tray_count {
      if (@manual.plan.position - position).floor_mod(@track.tray_count) <= demand.reach {
        @is_awaited(destination, position)
      }
    }
  }

  at_manual = @track.tray_at(@manual.plan.position)
  var demands = Demands()
  for tray, parcel in @parcels {
    destination = waiting_for(parcel, @manual, @corrections) else continue
    reach = @reach(tray, parcel, at_manual)
    demands.get_or_insert(destination, Demand { count: 0, reach }).add(reach)
  }

  demands
}

fn Sorter.riders(self) -> List<Rider> {
  at_manual = @track.tray_at(@manual.plan.position)
  @parcels.filter_map((tray, parcel) => Rider {
    destination: try waiting_for(parcel, @manual, @corrections),
    ahead: @ahead(tray, at_manual),
    reach: @reach(tray, parcel, at_manual),
  })
}

// Returns how far before the manual chute a waiting parcel can still be tipped. On its last lap, it
// can only reach what's ahead of it.
inline fn Sorter.reach(self, tray: Int, parcel: Parcel, at_manual: Int) -> Distance {
  proved require @track.has(tray) and @track.has(at_manual)

  if @manual.takes_at_next_arrival(parcel) {
    @ahead(tray, at_manual)
  } else {
    @track.tray_count - 1
  }
}

// Returns how far before the manual chute the next movement will bring a tray.
inline fn Sorter.ahead(self, tray: Int, at_manual: Int) -> Distance {
  proved require @track.has(tray) and @track.has(at_manual)

  @track.tray_count - 1 - @track.distance(tray, at_manual)
}
