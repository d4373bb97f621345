// The borders of every revision that has been published. The atlas is joined as of each edition, so
// a region that lags behind its neighbor always has a later revision that fits.
import server/store
import ./maps { Borders, Crossing, Edition, Region, Revision, TrailMap }
import ./refusal { Refusal }

pub const max_regions = 10_000

pub type Atlas {
  pub readonly edition: Size = 0,  // The newest edition, or 0 before the first.
  pub readonly newest_editions: store.Table<Region, Edition> = store.Table(),
  pub readonly borders: store.Table<(Region, Edition), Frozen<Borders>> = store.Table(),
}

pub Atlas is store.Tables

pub fn Atlas.new() -> Atlas { Atlas {} }

// Returns none unless that very edition revised the region.
pub fn Atlas.revision(self, region: Region, edition: Edition) -> Revision? {
  Revision { edition, borders: try @borders.get((region, edition)) }
}

// Oldest first.
pub fn Atlas.revisions_after(self, region: Region, edition: Edition) -> List<Revision> {
  claim every later in result { later.edition > edition }

  @borders.all()
    .under(region)
    .after((region, edition))
    .map(row => { Revision { edition: row.key().1, borders: row.value() } })
}

// The oldest revision after `edition` that has just these crossings to `neighbor`. It reads none
// beyond that one.
pub fn Atlas.next_fitting(
  self,
  region: Region,
  edition: Edition,
  neighbor: Region,
  crossings: Set<Crossing>,
) -> Revision? {
  claim if result is some(later) {
    later.edition > edition and later.border(neighbor) == crossings
  }

  for row in @borders.all().under(region).after((region, edition)) {
    later = Revision { edition: row.key().1, borders: row.value() }
    if later.border(neighbor) == crossings { return later }
  }

  none
}

// Adds the next edition, which revises these regions and leaves the others as they are.
pub fn Atlas.publish(edit self, edition: Edition, revised: Map<Region, Frozen<Borders>>) {
  if edition != @edition + 1 { fail Refusal.edition(@edition + 1) }

  var next = @newest_map()
  for region, borders in revised { next[region] = Revision { edition, borders } }
  if next.size > max_regions { fail Refusal.full }
  if maps.find_tear(next) is some(tear) { fail Refusal.torn(tear) }

  @edition = edition
  for region, borders in revised {
    @newest_editions.put(region, edition)
    @borders.insert((region, edition), borders)
  }
}

fn Atlas.newest_map(self) -> TrailMap {
  Map.of(@newest_editions.all().to_list(), ((region, edition)) => {
    (region, @revision(region, edition) else panic("a region's newest revision is stored"))
  })
}
