// Divides an update into groups that can be switched on separately, and finds why each region is in
// it. Two regions share a group if either one's new revision disagrees with the other's old one.
import ./maps { Crossing, Region, Revision, TrailMap }

// Only one side has a forcing crossing: either the new revision of `by`, or this region's old one.
pub type Reason = wished | forced(by: Region, crossing: Crossing)

pub data Move { to: Revision, reason: Reason }

// Regions that have to be switched on together. Each comes after the region that forced it.
pub type Group = Map<Region, Move>

// The two ends of an update. `target` has every region that's held or wished for.
pub data Update { held: TrailMap, target: TrailMap, wished: Set<Region> }

// For each region, those that it shares a crossing with, even if only they list it.
type Neighbors = Map<Region, Set<Region>>

// A region that no wish forces stays as it's held, even if the target has a later revision of it.
pub fn Update.split(self) -> List<Group> {
  var neighbors: Neighbors = Map()
  add_neighbors(edit neighbors, @held)
  add_neighbors(edit neighbors, @target)

  var groups = List<Group>(), grouped = Set<Region>()
  for wish in @wished {
    if grouped.has(wish) { continue }
    group = @gather(neighbors, wish)
    for region, _ in group { grouped.add(region) }
    groups.push(group)
  }

  groups
}

fn add_neighbors(edit neighbors: Neighbors, map: TrailMap) {
  for region, revision in map {
    for neighbor, _ in revision.borders.value {
      neighbors.get_or_insert(region, Set()).add(neighbor)
      neighbors.get_or_insert(neighbor, Set()).add(region)
    }
  }
}

// Searches breadth first, so each region is explained by its shortest chain from the wish.
fn Update.gather(self, neighbors: Neighbors, wish: Region) -> Group {
  var group: Group = Map(), visited: Size = 0
  group[wish] = Move { to: @target[wish], reason: :wished }
  while visited < group.size {
    region = copy group.key_at(visited)
    visited += 1
    for neighbor in neighbors.get(region) else continue {
      if group.has(neighbor) { continue }
      reason = @reason_to_join(region, neighbor) else continue
      group[neighbor] = Move { to: @target[neighbor], reason }
    }
  }

  group
}

// Says why `neighbor` has to be switched on together with `region`, if it does.
fn Update.reason_to_join(self, region: Region, neighbor: Region) -> Reason? {
  if not @wished.has(neighbor) {
    return :forced(region, try @forcing_crossing(region, neighbor))
  }

  // A wish that isn't held yet can't be forced, but it may force this region.
  is_tied = @forcing_crossing(region, neighbor) is not none
    or @forcing_crossing(neighbor, region) is not none
  if is_tied { :wished } else { none }
}

// Returns a crossing that would be mismatched if `region` moved and `neighbor` stayed as it's held.
fn Update.forcing_crossing(self, region: Region, neighbor: Region) -> Crossing? {
  moved = try @target.get(region)
  stayed = try @held.get(neighbor)
  maps.find_mismatch(moved.border(neighbor), stayed.border(region))
}
