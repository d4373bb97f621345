// The terms that the claims about the atlas use.
part of atlas

// That very edition revised the region.
pub spec fn Atlas.has(self, region: Region, edition: Edition) -> Bool {
  @borders.row((region, edition)) is not none
}

// The revision has just the borders that were published for the region in its edition.
pub spec fn Atlas.has_revision(self, region: Region, revision: Revision) -> Bool {
  @borders.row((region, revision.edition)) is some(borders) and identical(borders, revision.borders)
}

pub spec fn Atlas.has_all(self, map: TrailMap) -> Bool {
  every region, revision in map { @has_revision(region, revision) }
}

// Both revisions were published, and list the same crossings between their regions.
pub spec fn Atlas.agree(self, a: Region, of_a: Edition, b: Region, of_b: Edition) -> Bool {
  @borders.row((a, of_a)) is some(first)
    and @borders.row((b, of_b)) is some(second)
    and maps.border_in(first, b) == maps.border_in(second, a)
}

pub spec fn Atlas.joins(self, editions: Editions) -> Bool {
  every a, of_a in editions {
    every b, of_b in editions { @agree(a, of_a, b, of_b) }
  }
}

// That edition of the region has this crossing into `neighbor`.
pub spec fn Atlas.lists(
  self,
  region: Region,
  edition: Edition,
  neighbor: Region,
  crossing: Crossing,
) -> Bool {
  @borders.row((region, edition)) is some(borders)
    and maps.border_in(borders, neighbor).has(crossing)
}

// The region's revision from the edition `revised` was its newest as of `edition`.
spec fn Atlas.is_current(self, region: Region, revised: Edition, edition: Edition) -> Bool {
  @has(region, revised) and revised <= edition and every later: Edition {
    if revised < later <= edition { not @has(region, later) }
  }
}

spec fn Atlas.is_joined_as_of(self, edition: Edition) -> Bool {
  every a: Region {
    every of_a: Edition {
      every b: Region {
        every of_b: Edition {
          if @is_current(a, of_a, edition) and @is_current(b, of_b, edition) {
            @agree(a, of_a, b, of_b)
          }
        }
      }
    }
  }
}

// `newest_editions` has each region's newest revision, and none is newer than the atlas.
pub spec fn Atlas.knows_newest(self) -> Bool {
  (every region: Region {
    if @newest_editions.row(region) is some(newest) { @has(region, newest) and newest <= @edition }
  })
    and (every region: Region {
      every edition: Edition {
        if @has(region, edition) {
          @newest_editions.row(region) is some(newest) and edition <= newest
        }
      }
    })
}

// What planning relies on. `State.rules` proves that every change keeps it true.
pub spec fn Atlas.is_valid(self) -> Bool {
  @knows_newest() and every edition: Edition {
    if edition <= @edition { @is_joined_as_of(edition) }
  }
}

// Each revision that's new since `before` has its borders in the one order that depends only on
// what they are. Those that an earlier build stored may not.
pub spec fn Atlas.has_sorted_borders_since(self, before: Atlas) -> Bool {
  every key: (Region, Edition) {
    if before.borders.row(key) is none and @borders.row(key) is some(borders) {
      maps.is_in_order(borders.value)
    }
  }
}

// The atlas is `before` with one more edition, which revises just these regions.
pub spec fn Atlas.is_result_of_publishing(
  self,
  before: Atlas,
  revised: Map<Region, Frozen<Borders>>,
) -> Bool {
  @edition == before.edition + 1 and every region: Region {
    if revised.get(region) is some(borders) {
      @revises(before, region, borders)
    } else {
      @keeps(before, region)
    }
  }
}

// The atlas has the next edition after those of `before`, and is otherwise the same.
pub spec fn Atlas.is_one_edition_after(self, before: Atlas) -> Bool {
  @edition == before.edition + 1 and every key: (Region, Edition) {
    identical(@borders.row(key), before.borders.row(key))
      or (key.1 == @edition and before.borders.row(key) is none)
  }
}

spec fn Atlas.revises(self, before: Atlas, region: Region, borders: Frozen<Borders>) -> Bool {
  @newest_editions.row(region) is some(newest) and newest == @edition and every edition: Edition {
    if edition == newest {
      not before.has(region, edition)
        and @borders.row((region, edition)) is some(row)
        and identical(row, borders)
    } else {
      identical(@borders.row((region, edition)), before.borders.row((region, edition)))
    }
  }
}

spec fn Atlas.keeps(self, before: Atlas, region: Region) -> Bool {
  @newest_editions.row(region) == before.newest_editions.row(region) and every edition: Edition {
    identical(@borders.row((region, edition)), before.borders.row((region, edition)))
  }
}

// The region's borders once `revised` is published, if it has been published by then.
spec fn Atlas.next_borders(
  self,
  revised: Map<Region, Frozen<Borders>>,
  region: Region,
) -> Frozen<Borders>? {
  if revised.get(region) is some(borders) { return borders }
  @borders.row((region, try @newest_editions.row(region)))
}

spec fn Atlas.would_join(self, revised: Map<Region, Frozen<Borders>>) -> Bool {
  every a: Region {
    every b: Region {
      if @next_borders(revised, a) is some(first) and @next_borders(revised, b) is some(second) {
        maps.border_in(first, b) == maps.border_in(second, a)
      }
    }
  }
}
