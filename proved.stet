// Rules about several calls of the sorter. Nothing calls these functions, which are only proved.

must be proved

import ./sorter { Sorter }

// **Seals.** Sealing a cage that wasn't sealed, and unsealing it straight away, is accepted and
// leaves everything as it was.
pub fn unsealing_undoes_sealing(edit sorter: Sorter, chute: Int) {
  claim if (old sorter).has_open_cage(chute) { succeeds and identical(sorter, old sorter) }

  sorter.seal_cage(chute)
  sorter.unseal_cage(chute)
}
