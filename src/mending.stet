// Chooses editions that join. Wherever two neighbors disagree, the older one moves forward, which
// may upset its other borders in turn.
import ./atlas { Atlas, can_catch_up }
import ./maps { Region, Revision, TrailMap }

part specs/mending

// A region and one of its neighbors, which name the border between them.
type RegionPair = (Region, Region)

// A look ahead reads all of a region's later revisions, and a request can make a region move once
// for each of them. So only its first few moves look ahead. The others read just the revisions that
// they pass, and mending reads none more than `limit + 1` times.
type LookAheads { limit: Size, counts: Map<Region, Int> = Map() }

const max_look_aheads = 8

// The map's revisions have to come from the atlas. This ends because regions only move forward.
pub fn mend(atlas: Atlas, edit map: TrailMap, look_ahead_limit: Size = max_look_aheads) {
  proved require atlas.has_all(map)
  claim maps.is_joined(map) and atlas.has_all(map)
  claim has_only_advanced(old map, map)

  var unchecked = all_pairs(map), look_aheads = LookAheads { limit: look_ahead_limit }
  while not unchecked.is_empty() {
    decreases (room_to_advance(map), unchecked.size)
    invariant has_only_advanced(old map, map) and atlas.has_all(map)
    invariant every a, first in map {
      every b, second in map {
        first.border(b) == second.border(a) or has_either(unchecked, a, b)
      }
    }

    var disturbed = Set<RegionPair>()
    spec room = room_to_advance(map)
    for pair in unchecked {
      invariant room_to_advance(map) < room
        or (room_to_advance(map) == room and disturbed.is_empty())
      invariant has_only_advanced(old map, map) and atlas.has_all(map)
      invariant every a, first in map {
        every b, second in map {
          first.border(b) == second.border(a)
            or has_either(disturbed, a, b)
            or _rest.has((a, b))
            or _rest.has((b, a))
        }
      }

      mend_border(atlas, edit map, pair, edit disturbed, edit look_aheads)
    }

    unchecked = disturbed
  }
}

// Moves the older side of a torn border forward, and adds the borders that this may have torn.
fn mend_border(
  atlas: Atlas,
  edit map: TrailMap,
  pair: RegionPair,
  edit disturbed: Set<RegionPair>,
  edit look_aheads: LookAheads,
) {
  proved require atlas.has_all(map)
  claim has_only_advanced(old map, map) and atlas.has_all(map)
  claim room_to_advance(map) < room_to_advance(old map)
    or (identical(map, old map) and identical(disturbed, old disturbed))
  claim every other in old disturbed { disturbed.has(other) }
  claim every a, first in map {
    every b, second in map {
      spec was_torn = (old map)[a].border(b) != (old map)[b].border(a)
      first.border(b) == second.border(a)
        or has_either(disturbed, a, b)
        or (was_torn and pair != (a, b) and pair != (b, a))
    }
  }

  (lagging, leading) = order_if_torn(map, pair.0, pair.1) else return
  next = choose_revision(atlas, map, lagging, leading, look_aheads.take_one(lagging))
  add_pairs(edit disturbed, lagging, map[lagging])
  add_pairs(edit disturbed, lagging, next)
  map[lagging] = next
}

// Where a border was changed back, the order of mending decides which editions are chosen. So these
// go by name, and a device that resumes needn't list its regions as it did before.
fn all_pairs(map: TrailMap) -> Set<RegionPair> {
  claim every region, revision in map {
    every neighbor, _ in revision.borders.value { result.has((region, neighbor)) }
  }

  var pairs = Set<RegionPair>()
  for region in map.keys().sorted() { add_pairs(edit pairs, region, map[region]) }
  pairs
}

fn add_pairs(edit pairs: Set<RegionPair>, region: Region, revision: Revision) {
  claim every pair in old pairs { pairs.has(pair) }
  claim every neighbor, _ in revision.borders.value { pairs.has((region, neighbor)) }

  for neighbor, _ in revision.borders.value { pairs.add((region, neighbor)) }
}

// If the map has both regions and they disagree, returns them with the older one first.
fn order_if_torn(map: TrailMap, a: Region, b: Region) -> RegionPair? {
  first = try map.get(a)
  second = try map.get(b)
  if first.border(b) == second.border(a) { return none }
  if first.edition < second.edition { (a, b) } else { (b, a) }
}

// Returns false if the region has none left.
fn LookAheads.take_one(edit self, region: Region) -> Bool {
  edit count = @counts.get_or_insert(region, 0)
  if count >= @limit { return false }
  count += 1
  true
}

// Returns the oldest of the later revisions that fit `leading`. That one could have a detour that
// was undone since, and drag in its far side. So a look ahead takes the oldest of those that leave
// the fewest borders torn.
fn choose_revision(
  atlas: Atlas,
  map: TrailMap,
  lagging: Region,
  leading: Region,
  looks_ahead: Bool,
) -> Revision {
  require map.has(lagging) and map.has(leading)
  proved require atlas.has_all(map) and map[lagging].edition <= map[leading].edition
  proved require map[lagging].border(leading) != map[leading].border(lagging)
  claim result.edition > map[lagging].edition and atlas.has_revision(lagging, result)
  claim result.border(leading) == map[leading].border(lagging)

  crossings = map[leading].border(lagging)
  oldest = atlas.next_fitting(lagging, map[lagging].edition, leading, crossings) else {
    prove not atlas.is_valid() by {
      if atlas.is_valid() {
        can_catch_up(atlas, lagging, map[lagging].edition, leading, map[leading].edition)
      }
    }

    atlas.report_invalid()
  }

  if not looks_ahead { return oldest }

  var best = oldest, fewest = count_torn_borders(map, lagging, oldest)
  for later in atlas.revisions_after(lagging, oldest.edition) {
    if later.border(leading) != crossings { continue }
    count = count_torn_borders(map, lagging, later)
    if count < fewest { (best, fewest) = (later, count) }
  }

  best
}

// Of the borders that the region has now or would have at `later`.
fn count_torn_borders(map: TrailMap, region: Region, later: Revision) -> Size {
  require map.has(region)

  var pairs = Set<RegionPair>()
  add_pairs(edit pairs, region, map[region])
  add_pairs(edit pairs, region, later)
  pairs.count(((_, neighbor)) => {
    map.get(neighbor) is some(other) and later.border(neighbor) != other.border(region)
  })
}
