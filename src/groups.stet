// Divides an update into groups that can be switched on separately, and finds why each region is in
// it. Two regions share a group if either one's new revision disagrees with the other's old one.
import ./maps { Crossing, Region, Revision, TrailMap }

// Only one side has a forcing crossing: either the new revision of `by`, or this region's old one.
pub type Reason = wished | forced(by: Region, crossing: Crossing)

pub data Move { to: Revision, reason: Reason }

// Regions that have to be switched on together. Each comes after the region that forced it.
pub type Group = Map<Region, Move>

// The two ends of an update. `target` has every region that's held or wished for.
pub data Update { held: TrailMap, target: TrailMap, wished: Set<Region> }

// For each region, those that it shares a crossing with, even if only they list it.
type Neighbors = Map<Region, Set<Region>>

spec fn Update.has_targets(self) -> Bool {
  (every region, _ in @held { @target.has(region) })
    and (every wish in @wished { @target.has(wish) })
}

// The group's regions move to the target, and disagree with no held region outside the group.
pub spec fn Update.is_closed(self, group: Group) -> Bool {
  every region, move in group {
    @goes_to_target(region, move) and @fits_outside(group, region)
  }
}

spec fn Update.goes_to_target(self, region: Region, move: Move) -> Bool {
  @target.get(region) is some(revision) and identical(move.to, revision)
}

spec fn Update.fits_outside(self, group: Group, region: Region) -> Bool {
  every neighbor, _ in @held { group.has(neighbor) or not @forces(region, neighbor) }
}

spec fn Update.forces(self, region: Region, neighbor: Region) -> Bool {
  @target.get(region) is some(moved)
    and @held.get(neighbor) is some(stayed)
    and moved.border(neighbor) != stayed.border(region)
}

// Each region was wished for, or names a crossing on which the revision that's held of it disagrees
// with the new revision of an earlier region in the group. So every chain begins at a wish.
pub spec fn is_explained(held: TrailMap, wished: Set<Region>, group: Group) -> Bool {
  every at in 0..group.size {
    region = group.key_at(at)
    match group.value_at(at).reason {
      :wished => wished.has(region)
      :forced(by, crossing) => held.get(region) is some(stayed) and any earlier in 0..at {
        group.key_at(earlier) == by
          and group.value_at(earlier).to.border(region).has(crossing)
            != stayed.border(by).has(crossing)
      }
    }
  }
}

spec fn has_borders_of(neighbors: Neighbors, map: TrailMap) -> Bool {
  every region, revision in map {
    every neighbor, _ in revision.borders.value {
      is_listed(neighbors, region, neighbor) and is_listed(neighbors, neighbor, region)
    }
  }
}

spec fn is_listed(neighbors: Neighbors, region: Region, neighbor: Region) -> Bool {
  neighbors.get(region) is some(others) and others.has(neighbor)
}

// A region that no wish forces stays as it's held, even if the target has a later revision of it.
pub fn Update.split(self) -> List<Group> {
  proved require @has_targets()
  claim every group in result { @is_closed(group) and is_explained(@held, @wished, group) }
  claim every wish in @wished {
    any group in result { group.has(wish) }
  }

  var neighbors: Neighbors = Map()
  add_neighbors(edit neighbors, @held)
  add_neighbors(edit neighbors, @target)

  var groups = List<Group>(), grouped = Set<Region>()
  for wish in @wished {
    invariant every region in grouped {
      any group in groups { group.has(region) }
    }

    invariant every region in @wished { _rest.has(region) or grouped.has(region) }

    if grouped.has(wish) { continue }
    group = @gather(neighbors, wish)
    grouped.extend(group.keys())
    groups.push(group)
  }

  groups
}

fn add_neighbors(edit neighbors: Neighbors, map: TrailMap) {
  claim has_borders_of(neighbors, map) and keeps_all(old neighbors, neighbors)

  for region, revision in map { add_neighbors_of(edit neighbors, region, revision) }
}

fn add_neighbors_of(edit neighbors: Neighbors, region: Region, revision: Revision) {
  claim keeps_all(old neighbors, neighbors)
  claim every neighbor, _ in revision.borders.value {
    is_listed(neighbors, region, neighbor) and is_listed(neighbors, neighbor, region)
  }

  for neighbor, _ in revision.borders.value {
    neighbors.get_or_insert(region, Set()).add(neighbor)
    neighbors.get_or_insert(neighbor, Set()).add(region)
  }
}

spec fn keeps_all(before: Neighbors, after: Neighbors) -> Bool {
  every a: Region {
    every b: Region {
      if is_listed(before, a, b) { is_listed(after, a, b) }
    }
  }
}

// Searches breadth first, so each region is explained by its shortest chain from the wish.
fn Update.gather(self, neighbors: Neighbors, wish: Region) -> Group {
  proved require has_borders_of(neighbors, @held) and has_borders_of(neighbors, @target)
  proved require @has_targets() and @wished.has(wish)
  claim result.has(wish) and @is_closed(result) and is_explained(@held, @wished, result)

  var group: Group = Map(), visited: Size = 0
  group[wish] = Move { to: @target[wish], reason: :wished }
  while visited < group.size {
    decreases Size.max_items() - visited
    invariant every at in 0..visited { @fits_outside(group, group.key_at(at)) }

    @visit(neighbors, edit group, visited)
    visited += 1
  }

  group
}

// Adds the neighbors that have to be switched on together with the group's region at `at`.
fn Update.visit(self, neighbors: Neighbors, edit group: Group, at: Size) {
  require at < group.size
  proved require @has_targets()
  proved require has_borders_of(neighbors, @held) and has_borders_of(neighbors, @target)
  proved require is_explained(@held, @wished, group)
  proved require every region, move in group { @goes_to_target(region, move) }
  claim has_grown(old group, group) and @fits_outside(group, group.key_at(at))
  claim is_explained(@held, @wished, group)
  claim every region, move in group { @goes_to_target(region, move) }

  region = copy group.key_at(at)
  nearby = neighbors.get(region) else return
  for neighbor in nearby {
    invariant has_grown(old group, group) and is_explained(@held, @wished, group)
    invariant every member, move in group { @goes_to_target(member, move) }
    invariant every other, _ in @held {
      _rest.has(other) or group.has(other) or not @forces(region, other)
    }

    if group.has(neighbor) { continue }
    reason = @reason_to_join(region, neighbor) else continue
    group[neighbor] = Move { to: @target[neighbor], reason }
  }
}

spec fn has_grown(before: Group, after: Group) -> Bool {
  before.size <= after.size
    and (every at in 0..before.size { after.key_at(at) == before.key_at(at) })
    and (every region, _ in before { after.has(region) })
}

// Says why `neighbor` has to be switched on together with `region`, if it does.
fn Update.reason_to_join(self, region: Region, neighbor: Region) -> Reason? {
  if not @wished.has(neighbor) {
    return :forced(region, try @forcing_crossing(region, neighbor))
  }

  // A wish that isn't held yet can't be forced, but it may force this region.
  is_tied = @forcing_crossing(region, neighbor) is not none
    or @forcing_crossing(neighbor, region) is not none
  if is_tied { :wished } else { none }
}

// Returns a crossing that would be mismatched if `region` moved and `neighbor` stayed as it's held.
fn Update.forcing_crossing(self, region: Region, neighbor: Region) -> Crossing? {
  moved = try @target.get(region)
  stayed = try @held.get(neighbor)
  maps.find_mismatch(moved.border(neighbor), stayed.border(region))
}
