// Divides an update into groups that can be switched on separately, and finds why each region is in
// it. Two regions share a group if either one's new revision disagrees with the other's old one.
import ./maps { Crossing, Region, Revision, TrailMap }

part specs/groups, proofs/groups

// Only one side has a forcing crossing: either the new revision of `by`, or this region's old one.
pub type Reason = wished | forced(by: Region, crossing: Crossing)

pub data Move { to: Revision, reason: Reason }

// Regions that have to be switched on together. Each comes after the region that forced it.
pub type Group = Map<Region, Move>

// The two ends of an update. `target` has every region that's held or wished for.
pub data Update { held: TrailMap, target: TrailMap, wished: Set<Region> }

// For each region, those that it shares a crossing with, even if only they list it.
type Neighbors = Map<Region, Set<Region>>

// A region that no wish forces stays as it's held, even if the target has a later revision of it.
pub fn Update.split(self) -> List<Group> {
  proved require @is_well_formed()
  claim every group in result {
    @is_closed(group) and is_chained_to_wishes(@held, @wished, group)
  }

  claim are_disjoint(result)
  claim every wish in @wished {
    any group in result { group.has(wish) }
  }

  var neighbors: Neighbors = Map()
  add_neighbors(edit neighbors, @held)
  add_neighbors(edit neighbors, @target)

  var groups = List<Group>(), grouped = Set<Region>()
  for wish in @wished {
    invariant every region in grouped {
      any group in groups { group.has(region) }
    }

    invariant every group in groups {
      every region, _ in group { grouped.has(region) }
    }

    invariant are_disjoint(groups) and every group in groups { @is_closed(group) }
    invariant every region in @wished { _rest.has(region) or grouped.has(region) }

    if grouped.has(wish) { continue }
    group = @gather(neighbors, wish)
    prove every other in groups {
      every region, _ in group { not other.has(region) }
    } by {
      prove @is_closed(other) and not other.has(wish)
    }

    grouped.extend(group.keys())
    groups.push(group)
  }

  groups
}

// This goes by name, so that a group's order and reasons don't depend on the order of the holdings.
fn add_neighbors(edit neighbors: Neighbors, map: TrailMap) {
  claim has_borders_of(neighbors, map) and keeps_all(old neighbors, neighbors)

  for region in map.keys().sorted() { add_neighbors_of(edit neighbors, region, map[region]) }
}

fn add_neighbors_of(edit neighbors: Neighbors, region: Region, revision: Revision) {
  claim keeps_all(old neighbors, neighbors)
  claim every neighbor, _ in revision.borders.value {
    is_listed(neighbors, region, neighbor) and is_listed(neighbors, neighbor, region)
  }

  for neighbor, _ in revision.borders.value {
    neighbors.get_or_insert(region, Set()).add(neighbor)
    neighbors.get_or_insert(neighbor, Set()).add(region)
  }
}

// Searches breadth first, so each region is explained by its shortest chain from the wish.
fn Update.gather(self, neighbors: Neighbors, wish: Region) -> Group {
  proved require has_borders_of(neighbors, @held) and has_borders_of(neighbors, @target)
  proved require @is_well_formed() and @wished.has(wish)
  claim result.has(wish) and @is_closed(result) and is_chained_to_wishes(@held, @wished, result)
  claim @keeps_apart(result, wish)

  var group: Group = Map(), visited: Size = 0
  group[wish] = Move { to: @target[wish], reason: :wished }
  while visited < group.size {
    decreases Size.max_items() - visited
    invariant every at in 0..visited { @fits_outside(group, group.key_at(at)) }
    invariant @keeps_apart(group, wish)

    @visit(neighbors, edit group, visited)
    visited += 1
  }

  group
}

// Adds the neighbors that have to be switched on together with the group's region at `at`.
fn Update.visit(self, neighbors: Neighbors, edit group: Group, at: Size) {
  require at < group.size
  proved require @is_well_formed()
  proved require has_borders_of(neighbors, @held) and has_borders_of(neighbors, @target)
  proved require is_chained_to_wishes(@held, @wished, group)
  proved require every region, move in group { @goes_to_target(region, move) }
  claim has_grown(old group, group) and @fits_outside(group, group.key_at(at))
  claim is_chained_to_wishes(@held, @wished, group)
  claim every member, _ in group {
    (old group).has(member) or @are_tied(group.key_at(at), member)
  }

  claim every region, move in group { @goes_to_target(region, move) }

  region = copy group.key_at(at)
  nearby = neighbors.get(region) else return
  for neighbor in nearby {
    invariant has_grown(old group, group) and is_chained_to_wishes(@held, @wished, group)
    invariant every member, move in group { @goes_to_target(member, move) }
    invariant every member, _ in group { (old group).has(member) or @are_tied(region, member) }
    invariant every other, _ in @target {
      _rest.has(other) or group.has(other) or not @are_tied(region, other)
    }

    if group.has(neighbor) { continue }
    reason = @reason_to_join(region, neighbor) else continue
    group[neighbor] = Move { to: @target[neighbor], reason }
  }
}

// Says why `neighbor` has to be switched on together with `region`, if it does.
fn Update.reason_to_join(self, region: Region, neighbor: Region) -> Reason? {
  proved require @is_well_formed()
  claim (result is not none) == @are_tied(region, neighbor)

  if not @wished.has(neighbor) {
    proof held_regions_force_each_other(self, neighbor, region)
    return :forced(region, try @forcing_crossing(region, neighbor))
  }

  // A wish that isn't held yet can't be forced, but it may force this region.
  is_tied = @forcing_crossing(region, neighbor) is not none
    or @forcing_crossing(neighbor, region) is not none
  if is_tied { :wished } else { none }
}

// Returns a crossing that would be mismatched if `region` moved and `neighbor` stayed as it's held.
fn Update.forcing_crossing(self, region: Region, neighbor: Region) -> Crossing? {
  moved = try @target.get(region)
  stayed = try @held.get(neighbor)
  maps.find_mismatch(moved.border(neighbor), stayed.border(region))
}
