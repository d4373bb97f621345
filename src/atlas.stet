// The borders of every revision that has been published. The atlas is joined as of each edition, so
// a region that lags behind its neighbor always has a later revision that fits.
import server/store
import ./maps { Borders, Crossing, Edition, Editions, Region, Revision, TrailMap }
import ./refusal { Refusal }

part proofs/atlas

pub const max_regions = 10_000

pub type Atlas {
  pub readonly edition: Size = 0,  // The newest edition, or 0 before the first.
  pub readonly newest_editions: store.Table<Region, Edition> = store.Table(),
  pub readonly borders: store.Table<(Region, Edition), Frozen<Borders>> = store.Table(),
}

pub Atlas is store.Tables

pub fn Atlas.new() -> Atlas { Atlas {} }

// That very edition revised the region.
pub spec fn Atlas.has(self, region: Region, edition: Edition) -> Bool {
  @borders.row((region, edition)) is not none
}

// The revision has just the borders that were published for the region in its edition.
pub spec fn Atlas.has_revision(self, region: Region, revision: Revision) -> Bool {
  @borders.row((region, revision.edition)) is some(borders) and identical(borders, revision.borders)
}

pub spec fn Atlas.has_all(self, map: TrailMap) -> Bool {
  every region, revision in map { @has_revision(region, revision) }
}

// Both revisions were published, and list the same crossings between their regions.
pub spec fn Atlas.agree(self, a: Region, of_a: Edition, b: Region, of_b: Edition) -> Bool {
  @borders.row((a, of_a)) is some(first)
    and @borders.row((b, of_b)) is some(second)
    and maps.border_in(first, b) == maps.border_in(second, a)
}

pub spec fn Atlas.joins(self, editions: Editions) -> Bool {
  every a, of_a in editions {
    every b, of_b in editions { @agree(a, of_a, b, of_b) }
  }
}

// That edition of the region has this crossing into `neighbor`.
pub spec fn Atlas.lists(
  self,
  region: Region,
  edition: Edition,
  neighbor: Region,
  crossing: Crossing,
) -> Bool {
  @borders.row((region, edition)) is some(borders)
    and maps.border_in(borders, neighbor).has(crossing)
}

// The region's revision from the edition `revised` was its newest as of `edition`.
spec fn Atlas.is_current(self, region: Region, revised: Edition, edition: Edition) -> Bool {
  @has(region, revised) and revised <= edition and every later: Edition {
    if revised < later <= edition { not @has(region, later) }
  }
}

spec fn Atlas.is_joined_as_of(self, edition: Edition) -> Bool {
  every a: Region {
    every of_a: Edition {
      every b: Region {
        every of_b: Edition {
          if @is_current(a, of_a, edition) and @is_current(b, of_b, edition) {
            @agree(a, of_a, b, of_b)
          }
        }
      }
    }
  }
}

// `newest_editions` has each region's newest revision, and none is newer than the atlas.
pub spec fn Atlas.knows_newest(self) -> Bool {
  (every region: Region {
    if @newest_editions.row(region) is some(newest) { @has(region, newest) and newest <= @edition }
  })
    and (every region: Region {
      every edition: Edition {
        if @has(region, edition) {
          @newest_editions.row(region) is some(newest) and edition <= newest
        }
      }
    })
}

// What planning relies on. `State.rules` proves that every change keeps it true.
pub spec fn Atlas.is_valid(self) -> Bool {
  @knows_newest() and every edition: Edition {
    if edition <= @edition { @is_joined_as_of(edition) }
  }
}

// Every caller has to prove that it gets here only if the atlas isn't valid.
pub fn Atlas.report_invalid(self) -> never {
  proved require not @is_valid()

  panic("the atlas is valid after every change")
}

pub fn Atlas.revision(self, region: Region, edition: Edition) -> Revision? {
  claim (result is not none) == @has(region, edition)
  claim if result is some(found) { found.edition == edition and @has_revision(region, found) }

  Revision { edition, borders: try @borders.get((region, edition)) }
}

// Oldest first.
pub fn Atlas.revisions_after(self, region: Region, edition: Edition) -> List<Revision> {
  claim every later in result { later.edition > edition and @has_revision(region, later) }

  @borders.all()
    .under(region)
    .after((region, edition))
    .map(row => { Revision { edition: row.key().1, borders: row.value() } })
}

// The oldest revision after `edition` that has just these crossings to `neighbor`. It reads none
// beyond that one.
pub fn Atlas.next_fitting(
  self,
  region: Region,
  edition: Edition,
  neighbor: Region,
  crossings: Set<Crossing>,
) -> Revision? {
  claim if result is some(later) {
    later.edition > edition and @has_revision(region, later) and later.border(neighbor) == crossings
  }

  claim if result is none {
    every later: Edition {
      if later > edition and @borders.row((region, later)) is some(borders) {
        maps.border_in(borders, neighbor) != crossings
      }
    }
  }

  for row in @borders.all().under(region).after((region, edition)) {
    invariant every later: Edition {
      if later > edition and @borders.row((region, later)) is some(borders) {
        maps.border_in(borders, neighbor) != crossings or _rest.rows_left().has((region, later))
      }
    }

    later = Revision { edition: row.key().1, borders: row.value() }
    if later.border(neighbor) == crossings { return later }
  }

  none
}

// Adds the next edition, which revises these regions and leaves the others as they are.
pub fn Atlas.publish(edit self, edition: Edition, revised: Map<Region, Frozen<Borders>>) {
  claim if (old self).is_valid() { @is_valid() }
  claim if succeeds {
    edition == @edition and @is_result_of_publishing(old self, revised)
  } else {
    identical(self, old self)
  }

  claim if fails :edition(_) { edition != @edition + 1 }
  claim if fails :torn(_) { not @would_join(revised) }

  if edition != @edition + 1 { fail Refusal.edition(@edition + 1) }

  next = @next_map(edition, revised)
  if next.size > max_regions { fail Refusal.full }
  if maps.find_tear(next) is some(tear) { fail Refusal.torn(tear) }

  prove @would_join(revised)
  spec before = self
  @edition = edition
  for region, borders in revised {
    invariant every other: Region {
      if revised.has(other) and not _rest.has(other) {
        @revises(before, other, revised[other])
      } else {
        @keeps(before, other)
      }
    }

    @newest_editions.put(region, edition)
    @borders.insert((region, edition), borders)
  }

  prove if before.is_valid() { @is_valid() } by { stays_valid(before, self, revised) }
}

// Whether every revision that was touched since `before` is of an edition that's new since then.
pub fn Atlas.keeps_editions_of(self, before: Atlas) -> Bool {
  @edition >= before.edition
    and @borders.all_changes(before.borders, ((_, edition), _, _) => edition > before.edition)
}

// Each revision that's new since `before` has its borders in the one order that depends only on
// what they are. Those that an earlier build stored may not.
pub spec fn Atlas.has_sorted_borders_since(self, before: Atlas) -> Bool {
  every key: (Region, Edition) {
    if before.borders.row(key) is none and @borders.row(key) is some(borders) {
      maps.is_in_order(borders.value)
    }
  }
}

// The atlas is `before` with one more edition, which revises just these regions.
pub spec fn Atlas.is_result_of_publishing(
  self,
  before: Atlas,
  revised: Map<Region, Frozen<Borders>>,
) -> Bool {
  @edition == before.edition + 1 and every region: Region {
    if revised.get(region) is some(borders) {
      @revises(before, region, borders)
    } else {
      @keeps(before, region)
    }
  }
}

// The atlas has the next edition after those of `before`, and is otherwise the same.
pub spec fn Atlas.is_one_edition_after(self, before: Atlas) -> Bool {
  @edition == before.edition + 1 and every key: (Region, Edition) {
    identical(@borders.row(key), before.borders.row(key))
      or (key.1 == @edition and before.borders.row(key) is none)
  }
}

spec fn Atlas.revises(self, before: Atlas, region: Region, borders: Frozen<Borders>) -> Bool {
  @newest_editions.row(region) is some(newest) and newest == @edition and every edition: Edition {
    if edition == newest {
      not before.has(region, edition)
        and @borders.row((region, edition)) is some(row)
        and identical(row, borders)
    } else {
      identical(@borders.row((region, edition)), before.borders.row((region, edition)))
    }
  }
}

spec fn Atlas.keeps(self, before: Atlas, region: Region) -> Bool {
  @newest_editions.row(region) == before.newest_editions.row(region) and every edition: Edition {
    identical(@borders.row((region, edition)), before.borders.row((region, edition)))
  }
}

// The region's borders once `revised` is published, if it has been published by then.
spec fn Atlas.next_borders(
  self,
  revised: Map<Region, Frozen<Borders>>,
  region: Region,
) -> Frozen<Borders>? {
  if revised.get(region) is some(borders) { return borders }
  @borders.row((region, try @newest_editions.row(region)))
}

spec fn Atlas.would_join(self, revised: Map<Region, Frozen<Borders>>) -> Bool {
  every a: Region {
    every b: Region {
      if @next_borders(revised, a) is some(first) and @next_borders(revised, b) is some(second) {
        maps.border_in(first, b) == maps.border_in(second, a)
      }
    }
  }
}

fn Atlas.next_map(self, edition: Edition, revised: Map<Region, Frozen<Borders>>) -> TrailMap {
  claim every region: Region {
    identical(result.get(region)?.borders, @next_borders(revised, region))
  }

  var next = @newest_map()
  for region, borders in revised { next[region] = Revision { edition, borders } }
  next
}

fn Atlas.newest_map(self) -> TrailMap {
  claim @has_all(result)
  claim every region: Region { result.get(region)?.edition == @newest_editions.row(region) }

  Map.of(@newest_editions.all().to_list(), ((region, edition)) => {
    (region, @revision(region, edition) else @report_invalid())
  })
}
