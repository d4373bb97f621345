// Short ways to write maps in tests.
import ./atlas { Atlas }
import ./maps { Borders, Crossing, Edition, Latitude, Region, Revision, TrailMap }

// Tests mostly use one trail, and tell its crossings apart by their latitudes.
pub fn crossing_at(latitude: Latitude) -> Crossing {
  Crossing { trail: "path", latitude, longitude: 0 }
}

// Each crossing is the neighbor that it leads to, and its latitude.
pub fn borders_of(crossings: [(Region, Latitude)]) -> Borders {
  var borders: Borders = Map()
  for (neighbor, latitude) in crossings {
    borders.get_or_insert(neighbor, Set()).add(crossing_at(latitude))
  }

  borders
}

pub fn revision_of(edition: Edition, crossings: [(Region, Latitude)]) -> Revision {
  Revision { edition, borders: Frozen.of(borders_of(crossings)) }
}

// Publishes the next edition, which revises these regions.
pub fn publish(edit atlas: Atlas, revised: [(Region, List<(Region, Latitude)>)]) {
  atlas.publish(
    atlas.edition + 1,
    Map.of(revised, ((region, crossings)) => (region, Frozen.of(borders_of(crossings)))),
  )
}

// Edition 1 has the regions a, b and c in a row, and each border has a crossing at latitude 1.
pub fn row_of_three() -> Atlas {
  var atlas = Atlas()
  publish(edit atlas, [("a", [("b", 1)]), ("b", [("a", 1), ("c", 1)]), ("c", [("b", 1)])])
  atlas
}

pub fn map_of(atlas: Atlas, editions: [(Region, Edition)]) -> TrailMap {
  Map.of(editions, ((region, edition)) => {
    (region, atlas.revision(region, edition) else panic("the test published it"))
  })
}
