// Plans an update from a device's holdings and wishes.
import server/store
import ./atlas { Atlas }
import ./groups { Group, Update }
import ./maps { Edition, Editions, Region, Revision, TrailMap }
import ./mending
import ./refusal { Refusal }

part proofs/planning

// A wish is for a region's newest edition, or for the given edition or a later one.
pub type Wish = newest | at_least(Edition)

// An interrupted update left the device with the first `piece_count` pieces of a revision.
pub data Progress { edition: Edition, piece_count: Size }

pub data Request {
  holdings: Editions = Map(),
  wishes: Map<Region, Wish> = Map(),
  progress: Map<Region, Progress> = Map(),
  can_reuse: Bool = false,  // The device will copy the pieces that it has, if it's told to.
}

// How many of a revision's `total_pieces` the device has received. A GOT for another edition of the
// region doesn't count toward this one. A device that claims more pieces than there are is
// confused, and mustn't be told that it's ready, or to copy them. So its request is refused.
//
// A request's GOTs are checked just by being read here, before any of its reply is sent:
// - With REUSE, `reuse.sources_of` reads those for every published edition of a moving region.
// - Without it, an UPDATE reads those for the planned editions, and a PLAN reads none.
pub fn Request.pieces_received(self, region: Region, edition: Edition, total_pieces: Size) -> Size {
  got = @progress.get(region) else return 0
  if got.edition != edition { return 0 }
  if got.piece_count > total_pieces { fail Refusal.bad }
  got.piece_count
}

// The claims speak of the editions that the request and the reply name, and take every border from
// the atlas.
pub fn plan(atlas: Atlas, request: Request) -> List<Group> {
  claim never panics except [
    Atlas.report_invalid,
    store.panic_too_many_rows,
    store.panic_key_has_wrong_type,
    store.panic_missing_row,
  ]
  claim terminates

  // **My trails join,** whichever groups are switched on.
  claim if succeeds {
    every on: Set<Int> {
      every device: Editions {
        if is_switched(request.holdings, result, on, device) { atlas.joins(device) }
      }
    }
  }

  // **I'm told why.**
  claim if succeeds and atlas.is_valid() {
    every group in result {
      every at in 0..group.size { has_true_reason(atlas, request, group, at) }
    }
  }

  // **I never go back.** Nor am I sent an edition that I have, or the same region twice.
  claim if succeeds { groups.are_disjoint(result) }
  claim if succeeds {
    every group in result {
      every region, move in group {
        move.to.edition > request.held_edition(region) and atlas.has_revision(region, move.to)
      }
    }
  }

  // **I get what I asked for,** unless I have it already.
  claim if atlas.is_valid() {
    succeeds
      == (atlas.joins(request.holdings)
        and every region, wish in request.wishes { is_published(atlas, region, wish) })
  }

  claim if succeeds and atlas.is_valid() {
    every region, wish in request.wishes {
      meets(atlas, region, request.held_edition(region), wish) or any group in result {
        group.get(region) is some(move) and meets(atlas, region, move.to.edition, wish)
      }
    }
  }

  // I'm only told that my map is torn if it is.
  claim if fails :torn(_) { not atlas.joins(request.holdings) }

  held = look_up(atlas, request.holdings)
  wanted = look_up(atlas, wished_editions(atlas, request.wishes))
  prove maps.is_joined(held) == atlas.joins(request.holdings)
  if maps.find_tear(held) is some(tear) { fail Refusal.torn(tear) }

  var update = with_wishes(held, wanted)
  mending.mend(atlas, edit update.target)
  prove is_update_for(atlas, request, update)

  planned = update.split()
  prove every group in planned {
    every region, move in group {
      move.to.edition > request.held_edition(region) and atlas.has_revision(region, move.to)
    }
  } by {
    moves_forward(atlas, request, update, group)
  }

  prove every on: Set<Int> {
    every device: Editions {
      if is_switched(request.holdings, planned, on, device) { atlas.joins(device) }
    }
  } by {
    device_joins(atlas, request, update, planned, on, device)
  }

  proof if atlas.is_valid() {
    meets_wishes(atlas, request, update, planned)
    prove every group in planned {
      every at in 0..group.size { has_true_reason(atlas, request, group, at) }
    } by {
      gives_reasons(atlas, request, update, group, at)
    }
  }

  planned
}

// 0 if the region isn't held.
spec fn Request.held_edition(self, region: Region) -> Int { @holdings.get(region) else 0 }

// Each of the device's regions is as a group that's `on` has it, or as it was held if none has it.
spec fn is_switched(holdings: Editions, plan: [Group], on: Set<Int>, device: Editions) -> Bool {
  every region, edition in device {
    is_moved = any at in 0..plan.size {
      on.has(at) and plan[at].get(region) is some(move) and move.to.edition == edition
    }

    is_left = every at in 0..plan.size { not (on.has(at) and plan[at].has(region)) }
    is_moved or (is_left and holdings.get(region) == some(edition))
  }
}

// The group's region at `at` has a wish that wasn't met yet, or names a crossing on which its held
// edition disagrees with the new edition of an earlier region in the group.
spec fn has_true_reason(atlas: Atlas, request: Request, group: Group, at: Int) -> Bool {
  require 0 <= at < group.size

  region = group.key_at(at)
  match group.value_at(at).reason {
    :wished => request.wishes.get(region) is some(wish)
      and not meets(atlas, region, request.held_edition(region), wish)
    :forced(by, crossing) => request.holdings.get(region) is some(held) and any earlier in 0..at {
      group.key_at(earlier) == by
        and atlas.lists(by, group.value_at(earlier).to.edition, region, crossing)
          != atlas.lists(region, held, by, crossing)
    }
  }
}

spec fn is_published(atlas: Atlas, region: Region, wish: Wish) -> Bool {
  match wish {
    :newest => any edition: Edition { atlas.has(region, edition) }
    :at_least(edition) => atlas.has(region, edition)
  }
}

spec fn meets(atlas: Atlas, region: Region, edition: Int, wish: Wish) -> Bool {
  match wish {
    :newest => every other: Edition {
      if atlas.has(region, other) { other <= edition }
    }
    :at_least(least) => least <= edition
  }
}

spec fn wished_edition(atlas: Atlas, region: Region, wish: Wish) -> Edition? {
  match wish {
    :newest => atlas.newest_editions.row(region)
    :at_least(edition) => some(edition)
  }
}

fn wished_editions(atlas: Atlas, wishes: Map<Region, Wish>) -> Editions {
  claim succeeds == every region, wish in wishes { wished_edition(atlas, region, wish) is not none }
  claim if succeeds {
    (every region, wish in wishes { result.get(region) == wished_edition(atlas, region, wish) })
      and (every region, _ in result { wishes.has(region) })
  }

  claim never fails :torn(_)

  var editions: Editions = Map()
  for region, wish in wishes {
    editions[region] = match wish {
      :newest => atlas.newest_editions.get(region) else fail Refusal.unknown(region, none)
      :at_least(edition) => edition
    }
  }

  editions
}

fn look_up(atlas: Atlas, editions: Editions) -> TrailMap {
  claim succeeds == every region, edition in editions { atlas.has(region, edition) }
  claim if succeeds { is_look_up(atlas, editions, result) }
  claim never fails :torn(_)

  var map: TrailMap = Map()
  for region, edition in editions {
    map[region] = atlas.revision(region, edition) else fail Refusal.unknown(region, edition)
  }

  map
}

// The map has just these regions, each as the atlas has it at that edition.
spec fn is_look_up(atlas: Atlas, editions: Editions, map: TrailMap) -> Bool {
  atlas.has_all(map) and every region: Region { map.get(region)?.edition == editions.get(region) }
}

// Returns an update whose target is what's held, with the wishes that aren't met yet laid over it.
fn with_wishes(held: TrailMap, wanted: TrailMap) -> Update {
  claim identical(result.held, held)
  claim every region in result.wished {
    wanted.get(region) is some(wish) and wish.edition > (held.get(region)?.edition else 0)
  }

  claim every region, next in result.target {
    (if result.wished.has(region) { wanted.get(region) } else { held.get(region) }) is some(source)
      and identical(next, source)
  }

  claim every region, revision in held {
    result.target.get(region) is some(next) and next.edition >= revision.edition
  }

  claim every region, revision in wanted {
    (held.get(region)?.edition else 0) >= revision.edition
      or (result.wished.has(region)
        and result.target.get(region) is some(next)
        and next.edition == revision.edition)
  }

  var target = copy held, wished = Set<Region>()
  for region, revision in wanted {
    if held.get(region) is some(current) and current.edition >= revision.edition { continue }
    target[region] = revision
    wished.add(region)
  }

  Update { held, target, wished }
}
