// Finding the waiting parcels, and making the loan that core/lending.stet chooses for them.

part of sorter

fn Sorter.lend_chute(edit self) -> Loan? {
  claim identical(self, Sorter { ..old self, chutes: @chutes }) and @chutes.size == old @chutes.size
  claim every number, chute in @chutes {
    keeps_cage((old @chutes)[number], chute)
      and keeps_seal((old @chutes)[number], chute)
      and chute.plan == (old @chutes)[number].plan
      and chute.falling == (old @chutes)[number].falling
      and @listed(number) == (old self).listed(number)
  }

  claim @only_lent_since(old self, result)
  claim if result is some(loan) { not @is_rushed((old @chutes)[loan.chute].destination) }
  claim if result is some(loan) {
    (old @chutes)[loan.chute].destination != loan.destination
      and @is_awaited(loan.destination, @chutes[loan.chute].plan.position)
  }

  loan =
    try @lending.choose(@chutes, @waiting(), @track, @manual.plan.position, @dock, () => @riders())
  @chutes[loan.chute].lend(loan.destination)
  loan
}

// Finds the parcels that are waiting for a cage, for each destination.
fn Sorter.waiting(self) -> Demands {
  claim every destination: Destination { result.has(destination) or not @has_waiting(destination) }
  claim every destination, demand in result {
    every position in 0..@track.tray_count {
      if (@manual.plan.position - position).floor_mod(@track.tray_count) <= demand.reach {
        @is_awaited(destination, position)
      }
    }
  }

  at_manual = @track.tray_at(@manual.plan.position)
  var demands = Demands()
  for tray, parcel in @parcels {
    if parcel.tip is not none or @manual.is_expecting(parcel) { continue }
    destination = parcel.destination(@corrections) else continue

    // On its last lap, a parcel has lost the positions that it has been at since the manual chute.
    lost = if @manual.will_take(parcel) { @track.distance(tray, at_manual) } else { 0 }
    reach = @track.tray_count - 1 - lost
    edit demand = demands.get_or_insert(destination, Demand { count: 0, reach })
    demand.count += 1
    demand.reach = max(demand.reach, reach)
  }

  demands
}

// Lists the parcels that `waiting` counts.
fn Sorter.riders(self) -> List<Rider> {
  at_manual = @track.tray_at(@manual.plan.position)
  var riders = List<Rider>()
  for tray, parcel in @parcels {
    if parcel.tip is not none or @manual.is_expecting(parcel) { continue }
    riders.push(Rider {
      destination: parcel.destination(@corrections) else continue,
      ahead: @track.tray_count - 1 - @track.distance(tray, at_manual),
      is_last_lap: @manual.will_take(parcel),
    })
  }

  riders
}
