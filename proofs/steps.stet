// Terms that are only steps in the proofs of the workings. No promise is stated in them, so they
// can change with the code.

part of sorter

// This is for `tip_into_cages`. Nothing that bears on a tip has changed, except that these were
// ordered into cages, as was allowed.
spec fn Sorter.only_tipped_since(self, before: Sorter, tips: [Tip]) -> Bool {
  @track == before.track
    and @manual == before.manual
    and identical(@corrections, before.corrections)
    and identical(@dock, before.dock)
    and @chutes.size == before.chutes.size
    and (every number, chute in @chutes {
      chute.plan == before.chutes[number].plan
        and chute.destination == before.chutes[number].destination
        and chute.cage == before.chutes[number].cage
        and chute.falling >= before.chutes[number].falling
    })
    and (every tray: Int { @parcels.has(tray) == before.parcels.has(tray) })
    and (every tray, parcel in @parcels {
      identical(parcel, Parcel { ..before.parcels[tray], tip: parcel.tip })
        and (parcel.tip == before.parcels[tray].tip or any tip in tips { tip.tray == tray })
    })
    and has_no_tray_twice(tips)
    and (every tip in tips {
      tip.exit is :chute(_)
        and tip.tray == before.tray_over(tip.exit)
        and before.may_tip(tip.tray, tip.exit)
        and @tip_of(tip.tray) == tip.exit
    })
}

// This is for `lend_chute`. The chutes and their cages are as they were, apart from the one that
// the loan names.
spec fn Sorter.only_lent_since(self, before: Sorter, loan: Loan?) -> Bool {
  @chutes.size == before.chutes.size
    and (loan is not some(made) or 0 <= made.chute < @chutes.size)
    and every number, chute in @chutes {
      if loan is some(made) and made.chute == number {
        was_lent(before.chutes[number], chute, made.destination)
      } else {
        chute.destination == before.chutes[number].destination
          and chute.cage == before.chutes[number].cage
      }
    }
}

// The rest are for `cut_off_trucks`, which has each destination's truck in a map.
spec fn taker_among(chute: Chute, trucks: Map<Destination, Int>) -> Int? {
  cage = try chute.cage
  if cage.truck is not none or cage.parcels.size + chute.falling == 0 { return none }
  trucks.get(try cage.destination)
}

spec fn after_cut_offs(chute: Chute, trucks: Map<Destination, Int>) -> Chute {
  Chute { ..chute, cage: taken_by(chute.cage, taker_among(chute, trucks)) }
}

// Each of the first few chutes whose cage is taken is listed under the cage's destination.
spec fn names_taken(
  taken: Map<Destination, List<Int>>,
  chutes: [Chute],
  count: Int,
  trucks: Map<Destination, Int>,
) -> Bool {
  every destination: Destination {
    every number: Int {
      is_under(taken, destination, number)
        == (number < count
          and chutes.get(number) is some(chute)
          and chute.cage?.destination == destination
          and taker_among(chute, trucks) is not none)
    }
  }
}

spec fn is_under(
  groups: Map<Destination, List<Int>>,
  destination: Destination,
  number: Int,
) -> Bool {
  groups.get(destination) is some(group) and group.has(number)
}
