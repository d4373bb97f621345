// The borders of every revision that has been published. The atlas is joined as of each edition, so
// a region that lags behind its neighbor always has a later revision that fits.
import server/store
import ./maps { Borders, Crossing, Edition, Editions, Region, Revision, TrailMap }
import ./refusal { Refusal }

part specs/atlas, proofs/atlas

pub const max_regions = 10_000

pub type Atlas {
  pub readonly edition: Size = 0,  // The newest edition, or 0 before the first.
  pub readonly newest_editions: store.Table<Region, Edition> = store.Table(),
  pub readonly borders: store.Table<(Region, Edition), Frozen<Borders>> = store.Table(),
}

pub Atlas is store.Tables

pub fn Atlas.new() -> Atlas { Atlas {} }

// Every caller has to prove that it gets here only if the atlas isn't valid.
pub fn Atlas.report_invalid(self) -> never {
  proved require not @is_valid()

  panic("the atlas is valid after every change")
}

pub fn Atlas.revision(self, region: Region, edition: Edition) -> Revision? {
  claim (result is not none) == @has(region, edition)
  claim if result is some(found) { found.edition == edition and @has_revision(region, found) }

  Revision { edition, borders: try @borders.get((region, edition)) }
}

// Oldest first.
pub fn Atlas.revisions_after(self, region: Region, edition: Edition) -> List<Revision> {
  claim every later in result { later.edition > edition and @has_revision(region, later) }

  @borders.all()
    .under(region)
    .after((region, edition))
    .map(row => { Revision { edition: row.key().1, borders: row.value() } })
}

// The oldest revision after `edition` that has just these crossings to `neighbor`. It reads none
// beyond that one.
pub fn Atlas.next_fitting(
  self,
  region: Region,
  edition: Edition,
  neighbor: Region,
  crossings: Set<Crossing>,
) -> Revision? {
  claim if result is some(later) {
    later.edition > edition and @has_revision(region, later) and later.border(neighbor) == crossings
  }

  claim if result is none {
    every later: Edition {
      if later > edition and @borders.row((region, later)) is some(borders) {
        maps.border_in(borders, neighbor) != crossings
      }
    }
  }

  for row in @borders.all().under(region).after((region, edition)) {
    invariant every later: Edition {
      if later > edition and @borders.row((region, later)) is some(borders) {
        maps.border_in(borders, neighbor) != crossings or _rest.rows_left().has((region, later))
      }
    }

    later = Revision { edition: row.key().1, borders: row.value() }
    if later.border(neighbor) == crossings { return later }
  }

  none
}

// Adds the next edition, which revises these regions and leaves the others as they are.
pub fn Atlas.publish(edit self, edition: Edition, revised: Map<Region, Frozen<Borders>>) {
  claim if (old self).is_valid() { @is_valid() }
  claim if succeeds {
    edition == @edition and @is_result_of_publishing(old self, revised)
  } else {
    identical(self, old self)
  }

  claim if fails :edition(_) { edition != @edition + 1 }
  claim if fails :torn(_) { not @would_join(revised) }

  if edition != @edition + 1 { fail Refusal.edition(@edition + 1) }

  next = @next_map(edition, revised)
  if next.size > max_regions { fail Refusal.full }
  if maps.find_tear(next) is some(tear) { fail Refusal.torn(tear) }

  prove @would_join(revised)
  spec before = self
  @edition = edition
  for region, borders in revised {
    invariant every other: Region {
      if revised.has(other) and not _rest.has(other) {
        @revises(before, other, revised[other])
      } else {
        @keeps(before, other)
      }
    }

    @newest_editions.put(region, edition)
    @borders.insert((region, edition), borders)
  }

  prove if before.is_valid() { @is_valid() } by { stays_valid(before, self, revised) }
}

// Whether every revision that was touched since `before` is of an edition that's new since then.
pub fn Atlas.keeps_editions_of(self, before: Atlas) -> Bool {
  @edition >= before.edition
    and @borders.all_changes(before.borders, ((_, edition), _, _) => edition > before.edition)
}

fn Atlas.next_map(self, edition: Edition, revised: Map<Region, Frozen<Borders>>) -> TrailMap {
  claim every region: Region {
    identical(result.get(region)?.borders, @next_borders(revised, region))
  }

  var next = @newest_map()
  for region, borders in revised { next[region] = Revision { edition, borders } }
  next
}

fn Atlas.newest_map(self) -> TrailMap {
  claim @has_all(result)
  claim every region: Region { result.get(region)?.edition == @newest_editions.row(region) }

  Map.of(@newest_editions.all().to_list(), ((region, edition)) => {
    (region, @revision(region, edition) else @report_invalid())
  })
}
