// Why publishing keeps the atlas valid.
part of atlas

proof fn stays_valid(before: Atlas, after: Atlas, revised: Map<Region, Frozen<Borders>>) {
  require after.adds_to(before, revised) and before.is_valid() and before.would_join(revised)
  claim after.is_valid()

  prove after.knows_newest()
  prove every edition: Edition {
    if edition <= after.edition { after.is_joined_as_of(edition) }
  } by {
    if edition == after.edition {
      newest_edition_joins(before, after, revised)
    } else {
      older_edition_still_joins(before, after, revised, edition)
    }
  }
}

proof fn older_edition_still_joins(
  before: Atlas,
  after: Atlas,
  revised: Map<Region, Frozen<Borders>>,
  edition: Edition,
) {
  require after.adds_to(before, revised)
    and edition <= before.edition
    and before.is_joined_as_of(edition)
  claim after.is_joined_as_of(edition)

  prove every region: Region {
    every current: Edition {
      if after.is_current(region, current, edition) { before.is_current(region, current, edition) }
    }
  }
}

proof fn newest_edition_joins(before: Atlas, after: Atlas, revised: Map<Region, Frozen<Borders>>) {
  require after.adds_to(before, revised) and after.knows_newest() and before.would_join(revised)
  require after.edition >= 1
  claim after.is_joined_as_of(after.edition)

  prove every region: Region {
    every current: Edition {
      if after.is_current(region, current, after.edition) {
        identical(after.borders.row((region, current)), before.next_borders(revised, region))
      }
    }
  }
}
