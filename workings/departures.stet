// Carrying out the cut-offs, and finding the cages and trucks that are ready to leave.

part of sorter

fn Sorter.cut_off_trucks(edit self) -> List<CutOff> {
  claim identical(self, Sorter { ..old self, chutes: @chutes, dock: @dock })
  claim @chutes.size == old @chutes.size and every number, was in old @chutes {
    @chutes[number]
      == Chute { ..was, cage: taken_by(was.cage, (old self).taker(was.cage, was.falling)) }
  }

  claim @dock.has_moved_on_from(old @dock)
  claim every cut_off in result { @reports(old self, cut_off) }
  claim every destination: Destination {
    (old @dock).truck_due(destination) is none
      or any cut_off in result { cut_off.destination == destination }
  }

  trucks = @dock.advance()
  if trucks.is_empty() { return [] }

  taken = take_cages(edit @chutes, trucks)
  left = @left_behind(trucks)
  trucks.keys().sorted().map(destination => CutOff {
    truck: trucks[destination],
    destination,
    chutes: taken.get(destination) else [],
    trays: (left.get(destination) else []).sorted(),
  })
}

// Gives each destination's truck its cages, and returns their chutes.
fn take_cages(edit chutes: [Chute], trucks: Map<Destination, Int>) -> Map<Destination, List<Int>> {
  claim every number, was in old chutes { chutes[number] == after_cut_offs(was, trucks) }
  claim names_taken(result, old chutes, chutes.size, trucks)

  var taken = Map<Destination, List<Int>>()
  for number, edit chute in chutes {
    invariant every at, was in old chutes {
      chutes[at] == if at < number { after_cut_offs(was, trucks) } else { was }
    }

    invariant names_taken(taken, old chutes, number, trucks)

    if chute.cut_off(trucks) is some(destination) {
      taken.get_or_insert(destination, []).push(number)
    }
  }

  taken
}

// Returns the trays that are still riding for each of the trucks' destinations.
fn Sorter.left_behind(self, trucks: Map<Destination, Int>) -> Map<Destination, List<Int>> {
  claim every destination: Destination {
    every tray: Int {
      is_under(result, destination, tray)
        == (trucks.has(destination) and @is_riding_for(tray, destination))
    }
  }

  var left = Map<Destination, List<Int>>()
  for tray, parcel in @parcels {
    invariant every wanted: Destination {
      every seen: Int {
        is_under(left, wanted, seen)
          == (trucks.has(wanted) and @is_riding_for(seen, wanted) and not _rest.has(seen))
      }
    }

    if parcel.tip is not none { continue }
    destination = parcel.destination(@corrections) else continue
    if trucks.has(destination) { left.get_or_insert(destination, []).push(tray) }
  }

  left
}

fn Sorter.cages_to_change(self) -> List<Int> {
  claim every chute: Int { result.has(chute) == @is_finished(chute) }

  var numbers = List<Int>()
  for number, chute in @chutes {
    if chute.needs_cage_change() { numbers.push(number) }
  }

  numbers
}

fn Sorter.ready_trucks(self) -> List<Int> {
  claim every truck: Int { result.has(truck) == @is_ready(truck) }

  if @dock.manifests.is_empty() { return [] }
  loading = Set.of(@chutes.filter_map(chute => chute.cage?.truck))
  @dock.manifests.keys().filter(truck => not loading.has(truck))
}
