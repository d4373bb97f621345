// Why the groups of a mended update obey the hiker's rules.
part of planning

// The update begins at the request's holdings, and ends at published revisions that meet its
// wishes.
spec fn is_update_for(atlas: Atlas, request: Request, update: Update) -> Bool {
  update.is_well_formed()
    and is_look_up(atlas, request.holdings, update.held)
    and atlas.has_all(update.target)
    and (every region, revision in update.target {
      revision.edition >= request.held_edition(region)
    })
    and (every region in update.wished { request.wishes.has(region) })
    and (every region, wish in request.wishes {
      wished_edition(atlas, region, wish) is some(least)
        and update.wished.has(region) == (request.held_edition(region) < least)
        and update.target.get(region) is some(revision)
        and least <= revision.edition
    })
}

spec fn is_group_of(update: Update, group: Group) -> Bool {
  update.is_closed(group) and groups.is_chained_to_wishes(update.held, update.wished, group)
}

proof fn moves_forward(atlas: Atlas, request: Request, update: Update, group: Group) {
  require is_update_for(atlas, request, update) and is_group_of(update, group)
  claim every region, move in group {
    move.to.edition > request.held_edition(region) and atlas.has_revision(region, move.to)
  }

  // A forced region has another border at the end, so it can't be at the same edition.
  prove every at in 0..group.size {
    group.value_at(at).to.edition > request.held_edition(group.key_at(at))
  } by {
    spec region = group.key_at(at)
    if group.value_at(at).reason is :forced(by, _) {
      prove update.target[by].border(region) != update.held[region].border(by)
      prove update.target[region].border(by) != update.held[region].border(by)
    }
  }
}

proof fn gives_reasons(atlas: Atlas, request: Request, update: Update, group: Group, at: Int) {
  require is_update_for(atlas, request, update) and is_group_of(update, group)
  require atlas.knows_newest() and 0 <= at < group.size
  claim has_true_reason(atlas, request, group, at)

  spec region = group.key_at(at)
  if group.value_at(at).reason is :forced(by, crossing) {
    prove request.holdings.get(region) is some(held)
      and atlas.lists(region, held, by, crossing) == update.held[region].border(by).has(crossing)
    prove every earlier in 0..at {
      spec to = group.value_at(earlier).to
      atlas.lists(group.key_at(earlier), to.edition, region, crossing)
        == to.border(region).has(crossing)
    }
  }
}

proof fn meets_wishes(atlas: Atlas, request: Request, update: Update, plan: [Group]) {
  require is_update_for(atlas, request, update) and atlas.knows_newest()
  require every group in plan { update.is_closed(group) }
  require every wish in update.wished {
    any group in plan { group.has(wish) }
  }

  claim every region, wish in request.wishes {
    meets(atlas, region, request.held_edition(region), wish) or any group in plan {
      group.get(region) is some(move) and meets(atlas, region, move.to.edition, wish)
    }
  }
}

// The revision that a region has once the groups that are `on` have been switched on.
spec fn switched(update: Update, plan: [Group], on: Set<Int>, region: Region) -> Revision? {
  is_moved = any at in 0..plan.size { on.has(at) and plan[at].has(region) }
  if is_moved { update.target.get(region) } else { update.held.get(region) }
}

proof fn switched_regions_agree(update: Update, plan: [Group], on: Set<Int>, a: Region, b: Region) {
  require update.is_well_formed() and every group in plan { update.is_closed(group) }
  claim if switched(update, plan, on, a) is some(first)
      and switched(update, plan, on, b) is some(second) {
    first.border(b) == second.border(a)
  }
}

proof fn device_joins(
  atlas: Atlas,
  request: Request,
  update: Update,
  plan: [Group],
  on: Set<Int>,
  device: Editions,
) {
  require is_update_for(atlas, request, update) and every group in plan { update.is_closed(group) }
  require is_switched(request.holdings, plan, on, device)
  claim atlas.joins(device)

  prove every region, edition in device {
    switched(update, plan, on, region) is some(revision)
      and revision.edition == edition
      and atlas.has_revision(region, revision)
  }

  prove every a, of_a in device {
    every b, of_b in device { atlas.agree(a, of_a, b, of_b) }
  } by {
    switched_regions_agree(update, plan, on, a, b)
  }
}
