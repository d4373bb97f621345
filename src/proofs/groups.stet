// Why only one direction has to be tried for a neighbor that isn't wished for.
part of groups

proof fn held_regions_force_each_other(update: Update, a: Region, b: Region) {
  require update.is_well_formed() and not update.wished.has(a)
  claim if update.forces(a, b) { update.forces(b, a) }

  if update.forces(a, b) {
    prove update.held[a].border(b) == update.held[b].border(a)
    prove update.target[a].border(b) == update.target[b].border(a)
  }
}
