// Why publishing keeps the atlas valid, and what planning gets from that.
part of atlas

proof fn stays_valid(before: Atlas, after: Atlas, revised: Map<Region, Frozen<Borders>>) {
  require after.is_result_of_publishing(before, revised)
    and before.is_valid()
    and before.would_join(revised)
  claim after.is_valid()

  prove after.knows_newest()
  prove every edition: Edition {
    if edition <= after.edition { after.is_joined_as_of(edition) }
  } by {
    if edition < after.edition { older_edition_still_joins(before, after, revised, edition) }
  }
}

proof fn older_edition_still_joins(
  before: Atlas,
  after: Atlas,
  revised: Map<Region, Frozen<Borders>>,
  edition: Edition,
) {
  require after.is_result_of_publishing(before, revised)
    and edition <= before.edition
    and before.is_joined_as_of(edition)
  claim after.is_joined_as_of(edition)
}

// The region's newest edition as of `edition`, given one that it had by then.
spec fn Atlas.current_edition(self, region: Region, since: Edition, edition: Edition) -> Edition {
  require @has(region, since) and since <= edition
  claim since <= result and @is_current(region, result, edition)
  decreases edition

  if @has(region, edition) { edition } else { @current_edition(region, since, edition - 1) }
}

// A region can always catch up with a neighbor that's at least as new.
pub proof fn can_catch_up(
  atlas: Atlas,
  lagging: Region,
  from: Edition,
  leading: Region,
  to: Edition,
) {
  require atlas.is_valid() and atlas.has(lagging, from) and atlas.has(leading, to) and from <= to
  claim any later: Edition { from <= later and atlas.agree(lagging, later, leading, to) }

  spec current = atlas.current_edition(lagging, from, to)
  prove atlas.is_joined_as_of(to) and atlas.is_current(leading, to, to)
  prove atlas.agree(lagging, current, leading, to)
}
