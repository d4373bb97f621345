// Short ways to write maps in tests.
import ./atlas { Atlas }
import ./maps { Borders, Crossing, Edition, Latitude, Region, Revision }

// Tests mostly use one trail, and tell its crossings apart by their latitudes.
pub fn crossing_at(latitude: Latitude) -> Crossing {
  Crossing { trail: "path", latitude, longitude: 0 }
}

// Each crossing is the neighbor that it leads to, and its latitude.
pub fn borders_of(crossings: [(Region, Latitude)]) -> Borders {
  var borders: Borders = Map()
  for (neighbor, latitude) in crossings {
    borders.get_or_insert(neighbor, Set()).add(crossing_at(latitude))
  }

  borders
}

pub fn revision_of(edition: Edition, crossings: [(Region, Latitude)]) -> Revision {
  Revision { edition, borders: Frozen.of(borders_of(crossings)) }
}

// Publishes the next edition, which revises these regions.
pub fn publish(edit atlas: Atlas, revised: [(Region, List<(Region, Latitude)>)]) {
  atlas.publish(
    atlas.edition + 1,
    Map.of(revised, ((region, crossings)) => (region, Frozen.of(borders_of(crossings)))),
  )
}
