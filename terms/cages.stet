// The terms for the promises about cages and their seals.

part of sorter

spec fn Sorter.has_open_cage(self, chute: Int) -> Bool {
  @chutes.get(chute)?.cage is some(cage) and not cage.is_sealed
}

spec fn keeps_cage(before: Chute, after: Chute) -> Bool {
  was = before.cage else return true
  cage = after.cage else return false
  cage.id == was.id
    and (cage.truck == was.truck or was.truck is none)
    and (cage.destination == was.destination
      or was.parcels.size + before.falling + after.falling == 0)
}

spec fn keeps_seal(before: Chute, after: Chute) -> Bool {
  before.cage?.is_sealed != true or after.cage?.is_sealed == true
}

spec fn Sorter.only_changed_chute(self, before: Sorter, chute: Int) -> Bool {
  every other in 0..@chutes.size {
    other == chute or @chutes.get(other) == before.chutes.get(other)
  }
}
