// The one promise that's about two calls in a row. Nothing calls this function, which is only
// proved.

part of sorter

// **Cages.** Sealing a cage that wasn't sealed, and unsealing it straight away, is accepted and
// leaves everything as it was.
pub fn unsealing_undoes_sealing(edit sorter: Sorter, chute: Int) {
  claim if (old sorter).has_open_cage(chute) { succeeds and identical(sorter, old sorter) }

  sorter.seal_cage(chute)
  sorter.unseal_cage(chute)
}
