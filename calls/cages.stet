// The calls that open, seal and close cages.

part of sorter

// Reports that an empty cage was put under a chute. The number is the caller's own, and may be used
// again once the cage is closed.
export fn Sorter.open_cage(edit self, chute: Int, cage: Int) fails Refusal {
  claim succeeds
    == ((old @chutes).get(chute) is some(was)
      and was.cage is none
      and every other in old @chutes { other.cage?.id != cage })

  // **Cages.** The cage is for the chute's reserved destination, or else for that of its last loan.
  claim if succeeds {
    @chutes[chute].cage
      == Cage { id: cage, destination: @chutes[chute].destination, parcels: [], is_sealed: false }
  }

  claim @only_changed_chute(old self, chute)

  if not 0 <= chute < @chutes.size { fail :no_such_chute }
  if @chutes.any(other => other.cage?.id == cage) { fail :cage_in_use }
  @chutes[chute].open_cage(cage)
}

// Stops tips into a chute's cage, because it has filled up early or someone wants to take it away.
export fn Sorter.seal_cage(edit self, chute: Int) fails Refusal {
  claim succeeds == (old self).can_land_at(:chute(chute))
  claim if succeeds {
    (old @chutes)[chute].cage is some(was)
      and @chutes[chute].cage == Cage { ..was, is_sealed: true }
  }

  claim @only_changed_chute(old self, chute)

  if not 0 <= chute < @chutes.size { fail :no_such_chute }
  @chutes[chute].seal_cage()
}

// Takes back `seal_cage`, however often that was called, so that the cage gets tips again while it
// has room. It does nothing to a cage that isn't sealed. It's refused for one that a truck has
// taken or a loan has sealed, which has to be closed.
export fn Sorter.unseal_cage(edit self, chute: Int) fails Refusal {
  // Only a loan's seal leaves a cage under a chute that has another destination.
  claim succeeds
    == ((old @chutes).get(chute) is some(was)
      and was.cage is some(cage)
      and cage.truck is none
      and cage.destination == was.destination)

  // **Cages.** The seal is gone, and nothing else has changed, at this chute or anywhere.
  claim if succeeds {
    (old @chutes)[chute].cage is some(was)
      and @chutes[chute] == Chute { ..(old @chutes)[chute], cage: Cage { ..was, is_sealed: false } }
  }

  claim @only_changed_chute(old self, chute)
  claim identical(self, Sorter { ..old self, chutes: @chutes })
  claim if (old self).has_open_cage(chute) { succeeds and identical(self, old self) }

  if not 0 <= chute < @chutes.size { fail :no_such_chute }
  @chutes[chute].unseal_cage()
}

// Reports that a chute's cage is being taken away, and returns its contents list. It's refused
// while a parcel is falling toward the cage, so seal the cage first, and wait for
// `cages_to_change`. Unless it's empty, the cage joins the truck that took it, or else the one
// that's booked for its destination. The result names the truck that it joined, if any.
export fn Sorter.close_cage(edit self, chute: Int) -> Contents fails Refusal {
  // **Lists.** A cage can be closed just when nothing is falling toward it, and gives up its list.
  claim succeeds
    == ((old self).can_land_at(:chute(chute)) and tipping_toward(@parcels, :chute(chute)) == 0)
  claim if succeeds {
    (old @chutes)[chute].cage is some(cage)
      and result.cage == cage.id
      and result.destination == cage.destination
      and result.parcels == cage.parcels
      and @chutes[chute].cage is none
  }

  // **Trucks.** The list is counted for one truck at most.
  claim if succeeds {
    (old @chutes)[chute].cage is some(cage) and @has_gathered(old self, cage)
  }

  // **Trucks.** The result names a truck just when that one has gained a cage.
  claim if succeeds {
    every truck: Int { (result.truck == truck) == @has_gained_cage(old self, truck) }
  }

  claim @only_changed_chute(old self, chute)

  if not 0 <= chute < @chutes.size { fail :no_such_chute }
  cage = @chutes[chute].close_cage()
  truck = @dock.gather(cage)
  Contents { cage: cage.id, destination: cage.destination, parcels: cage.parcels, truck }
}
