// The terms that the claims about a plan use.
part of planning

// 0 if the region isn't held.
spec fn Request.held_edition(self, region: Region) -> Int { @holdings.get(region) else 0 }

// Each of the device's regions is as a group that's `on` has it, or as it was held if none has it.
spec fn is_switched(holdings: Editions, plan: [Group], on: Set<Int>, device: Editions) -> Bool {
  every region, edition in device {
    is_moved = any at in 0..plan.size {
      on.has(at) and plan[at].get(region) is some(move) and move.to.edition == edition
    }

    is_left = every at in 0..plan.size { not (on.has(at) and plan[at].has(region)) }
    is_moved or (is_left and holdings.get(region) == some(edition))
  }
}

// The group's region at `at` has a wish that wasn't met yet, or names a crossing on which its held
// edition disagrees with the new edition of an earlier region in the group.
spec fn has_true_reason(atlas: Atlas, request: Request, group: Group, at: Int) -> Bool {
  require 0 <= at < group.size

  region = group.key_at(at)
  match group.value_at(at).reason {
    :wished => request.wishes.get(region) is some(wish)
      and not meets(atlas, region, request.held_edition(region), wish)
    :forced(by, crossing) => request.holdings.get(region) is some(held) and any earlier in 0..at {
      group.key_at(earlier) == by
        and atlas.lists(by, group.value_at(earlier).to.edition, region, crossing)
          != atlas.lists(region, held, by, crossing)
    }
  }
}

spec fn is_published(atlas: Atlas, region: Region, wish: Wish) -> Bool {
  match wish {
    :newest => any edition: Edition { atlas.has(region, edition) }
    :at_least(edition) => atlas.has(region, edition)
  }
}

spec fn meets(atlas: Atlas, region: Region, edition: Int, wish: Wish) -> Bool {
  match wish {
    :newest => every other: Edition {
      if atlas.has(region, other) { other <= edition }
    }
    :at_least(least) => least <= edition
  }
}

spec fn wished_edition(atlas: Atlas, region: Region, wish: Wish) -> Edition? {
  match wish {
    :newest => atlas.newest_editions.row(region)
    :at_least(edition) => some(edition)
  }
}

// The map has just these regions, each as the atlas has it at that edition.
spec fn is_look_up(atlas: Atlas, editions: Editions, map: TrailMap) -> Bool {
  atlas.has_all(map) and every region: Region { map.get(region)?.edition == editions.get(region) }
}
