// The terms that the claims about an update's groups use.
part of groups

// Both ends are joined, and the target has just the regions that are held or wished for.
pub spec fn Update.is_well_formed(self) -> Bool {
  maps.is_joined(@held) and maps.is_joined(@target) and every region: Region {
    @target.has(region) == (@held.has(region) or @wished.has(region))
  }
}

// The group's regions move to the target, and are tied to no region outside the group.
pub spec fn Update.is_closed(self, group: Group) -> Bool {
  every region, move in group {
    @goes_to_target(region, move) and @fits_outside(group, region)
  }
}

pub spec fn are_disjoint(groups: [Group]) -> Bool {
  every at in 0..groups.size {
    every earlier in 0..at {
      every region, _ in groups[at] { not groups[earlier].has(region) }
    }
  }
}

// The group has no region in common with any closed group that lacks its wish.
spec fn Update.keeps_apart(self, group: Group, wish: Region) -> Bool {
  every other: Group {
    if @is_closed(other) and not other.has(wish) {
      every region, _ in group { not other.has(region) }
    }
  }
}

spec fn Update.goes_to_target(self, region: Region, move: Move) -> Bool {
  @target.get(region) is some(revision) and identical(move.to, revision)
}

spec fn Update.fits_outside(self, group: Group, region: Region) -> Bool {
  every neighbor, _ in @target { group.has(neighbor) or not @are_tied(region, neighbor) }
}

spec fn Update.are_tied(self, a: Region, b: Region) -> Bool { @forces(a, b) or @forces(b, a) }

spec fn Update.forces(self, region: Region, neighbor: Region) -> Bool {
  @target.get(region) is some(moved)
    and @held.get(neighbor) is some(stayed)
    and moved.border(neighbor) != stayed.border(region)
}

// Each region was wished for, or names a crossing on which the revision that's held of it disagrees
// with the new revision of an earlier region in the group. So every chain begins at a wish.
pub spec fn is_chained_to_wishes(held: TrailMap, wished: Set<Region>, group: Group) -> Bool {
  every at in 0..group.size {
    region = group.key_at(at)
    match group.value_at(at).reason {
      :wished => wished.has(region)
      :forced(by, crossing) => held.get(region) is some(stayed) and any earlier in 0..at {
        group.key_at(earlier) == by
          and group.value_at(earlier).to.border(region).has(crossing)
            != stayed.border(by).has(crossing)
      }
    }
  }
}

spec fn has_borders_of(neighbors: Neighbors, map: TrailMap) -> Bool {
  every region, revision in map {
    every neighbor, _ in revision.borders.value {
      is_listed(neighbors, region, neighbor) and is_listed(neighbors, neighbor, region)
    }
  }
}

spec fn is_listed(neighbors: Neighbors, region: Region, neighbor: Region) -> Bool {
  neighbors.get(region) is some(others) and others.has(neighbor)
}

spec fn keeps_all(before: Neighbors, after: Neighbors) -> Bool {
  every a: Region {
    every b: Region {
      if is_listed(before, a, b) { is_listed(after, a, b) }
    }
  }
}

spec fn has_grown(before: Group, after: Group) -> Bool {
  before.size <= after.size
    and (every at in 0..before.size { after.key_at(at) == before.key_at(at) })
    and (every region, _ in before { after.has(region) })
}
