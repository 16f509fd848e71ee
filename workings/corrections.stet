// What a correction does to the parcels that have already been tipped.

part of sorter

// Marks the barcode's entries in the cages for other destinations, and its parcels that are falling
// toward those. Returns the cages.
fn Sorter.mark_wrong_cages(edit self, barcode: [u8], destination: Destination) -> List<Int> {
  claim (old self).names_late_cages(result, @chutes.size, barcode, destination)
  claim identical(self, Sorter { ..old self, chutes: @chutes, parcels: @parcels })
  claim @chutes.size == old @chutes.size and every number, chute in @chutes {
    was_corrected((old @chutes)[number], chute, barcode, destination)
  }

  claim every tray: Int { @parcels.has(tray) == (old @parcels).has(tray) }
  claim every tray, parcel in old @parcels {
    (old self).was_marked_if_late(parcel, @parcels.get(tray), barcode, destination)
  }

  var falling_toward = List<Exit>()
  for _, edit parcel in @parcels {
    if parcel.tip is some(:chute(number)) and parcel.has_barcode(barcode) {
      falling_toward.push(:chute(number))
      if @chutes[number].cage?.destination != destination { parcel.has_late_correction = true }
    }
  }

  prove every number: Int {
    falling_toward.has(:chute(number)) == any _, parcel in old @parcels {
      was_read_on(parcel, barcode) and parcel.tip == :chute(number)
    }
  }

  var cages = List<Int>()
  for number, edit chute in @chutes {
    // The list is right for the chutes that have been searched.
    invariant (old self).names_late_cages(cages, number, barcode, destination)
    invariant every at, was in old @chutes {
      if at < number {
        was_corrected(was, @chutes[at], barcode, destination)
      } else {
        @chutes[at] == was
      }
    }

    edit cage = chute.cage else continue
    if cage.destination == destination { continue }
    has_landed = cage.mark_misplaced(barcode)
    if has_landed or falling_toward.has(:chute(number)) { cages.push(cage.id) }
  }

  cages
}
