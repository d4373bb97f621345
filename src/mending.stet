// Chooses editions that join. Wherever two neighbors disagree, the older one moves forward, which
// may upset its other borders in turn.
import ./atlas { Atlas }
import ./maps { Region, Revision, TrailMap }

// A region and one of its neighbors.
type Border = (Region, Region)

// The map's revisions have to come from the atlas. This ends because regions only move forward.
pub fn mend(atlas: Atlas, edit map: TrailMap) {
  var unchecked = Set<Border>()
  for region, revision in map { add_borders(edit unchecked, region, revision) }

  while not unchecked.is_empty() {
    var disturbed = Set<Border>()
    for (a, b) in unchecked {
      (lagging, leading) = order_if_torn(map, a, b) else continue
      next = choose_revision(atlas, map, lagging, leading)
      add_borders(edit disturbed, lagging, map[lagging])
      add_borders(edit disturbed, lagging, next)
      map[lagging] = next
    }

    unchecked = disturbed
  }
}

fn add_borders(edit borders: Set<Border>, region: Region, revision: Revision) {
  for neighbor, _ in revision.borders.value { borders.add((region, neighbor)) }
}

// If the map has both regions and they disagree, returns them with the older one first.
fn order_if_torn(map: TrailMap, a: Region, b: Region) -> Border? {
  first = try map.get(a)
  second = try map.get(b)
  if first.border(b) == second.border(a) { return none }
  if first.edition < second.edition { (a, b) } else { (b, a) }
}

// Returns the oldest of the later revisions that fit `leading` and leave the fewest borders torn.
// The first that fits could have a detour that was undone since, and would drag in its far side.
fn choose_revision(atlas: Atlas, map: TrailMap, lagging: Region, leading: Region) -> Revision {
  fitting = atlas.revisions_after(lagging, map[lagging].edition)
    .filter(later => later.border(leading) == map[leading].border(lagging))

  fitting.min_by(later => count_torn_borders(map, lagging, later))
    else panic("the atlas was joined as of the leading region's edition")
}

// Of the borders that the region has now or would have at `later`.
fn count_torn_borders(map: TrailMap, region: Region, later: Revision) -> Size {
  var borders = Set<Border>()
  add_borders(edit borders, region, map[region])
  add_borders(edit borders, region, later)
  borders.count(((_, neighbor)) => {
    map.get(neighbor) is some(other) and later.border(neighbor) != other.border(region)
  })
}
