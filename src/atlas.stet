// The borders of every revision that has been published. The atlas is joined as of each edition, so
// a region that lags behind its neighbor always has a later revision that fits.
import server/store
import ./maps { Borders, Crossing, Edition, Region, Revision, TrailMap }
import ./refusal { Refusal }

pub const max_regions = 10_000

pub type Atlas {
  pub readonly edition: Size = 0,  // The newest edition, or 0 before the first.
  pub readonly newest_editions: store.Table<Region, Edition> = store.Table(),
  pub readonly borders: store.Table<(Region, Edition), Frozen<Borders>> = store.Table(),
}

pub Atlas is store.Tables

pub fn Atlas.new() -> Atlas { Atlas {} }

// That very edition revised the region.
pub spec fn Atlas.has(self, region: Region, edition: Edition) -> Bool {
  @borders.row((region, edition)) is not none
}

// The revision has just the borders that were published for the region in its edition.
pub spec fn Atlas.has_revision(self, region: Region, revision: Revision) -> Bool {
  @borders.row((region, revision.edition)) is some(borders) and identical(borders, revision.borders)
}

pub spec fn Atlas.has_all(self, map: TrailMap) -> Bool {
  every region, revision in map { @has_revision(region, revision) }
}

pub fn Atlas.revision(self, region: Region, edition: Edition) -> Revision? {
  claim (result is not none) == @has(region, edition)
  claim if result is some(found) { found.edition == edition and @has_revision(region, found) }

  Revision { edition, borders: try @borders.get((region, edition)) }
}

// Oldest first.
pub fn Atlas.revisions_after(self, region: Region, edition: Edition) -> List<Revision> {
  claim every later in result { later.edition > edition and @has_revision(region, later) }

  @borders.all()
    .under(region)
    .after((region, edition))
    .map(row => { Revision { edition: row.key().1, borders: row.value() } })
}

// The oldest revision after `edition` that has just these crossings to `neighbor`. It reads none
// beyond that one.
pub fn Atlas.next_fitting(
  self,
  region: Region,
  edition: Edition,
  neighbor: Region,
  crossings: Set<Crossing>,
) -> Revision? {
  claim if result is some(later) {
    later.edition > edition and @has_revision(region, later) and later.border(neighbor) == crossings
  }

  for row in @borders.all().under(region).after((region, edition)) {
    later = Revision { edition: row.key().1, borders: row.value() }
    if later.border(neighbor) == crossings { return later }
  }

  none
}

// Adds the next edition, which revises these regions and leaves the others as they are.
pub fn Atlas.publish(edit self, edition: Edition, revised: Map<Region, Frozen<Borders>>) {
  if edition != @edition + 1 { fail Refusal.edition(@edition + 1) }

  var next = @newest_map()
  for region, borders in revised { next[region] = Revision { edition, borders } }
  if next.size > max_regions { fail Refusal.full }
  if maps.find_tear(next) is some(tear) { fail Refusal.torn(tear) }

  @edition = edition
  for region, borders in revised {
    @newest_editions.put(region, edition)
    @borders.insert((region, edition), borders)
  }
}

fn Atlas.newest_map(self) -> TrailMap {
  Map.of(@newest_editions.all().to_list(), ((region, edition)) => {
    (region, @revision(region, edition) else panic("a region's newest revision is stored"))
  })
}
