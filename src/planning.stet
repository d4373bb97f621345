// Plans an update from a device's holdings and wishes.
import server/store
import ./atlas { Atlas }
import ./groups { Group, Update }
import ./maps { Edition, Region, TrailMap }
import ./mending
import ./refusal { Refusal }

// A wish is for a region's newest edition, or for the given edition or a later one.
pub type Wish = newest | at_least(Edition)

// An interrupted update left the device with the first `piece_count` pieces of a revision.
pub data Progress { edition: Edition, piece_count: Size }

pub data Request {
  holdings: Map<Region, Edition> = Map(),
  wishes: Map<Region, Wish> = Map(),
  progress: Map<Region, Progress> = Map(),
}

// Progress with any other edition of the region doesn't count, since its pieces are different ones.
pub fn Request.pieces_received(self, region: Region, edition: Edition) -> Size {
  if @progress.get(region) is some(got) and got.edition == edition { got.piece_count } else { 0 }
}

pub fn plan(atlas: Atlas, request: Request) -> List<Group> {
  claim never panics except [
    Atlas.report_invalid,
    store.panic_too_many_rows,
    store.panic_key_has_wrong_type,
    store.panic_missing_row,
  ]
  claim terminates

  // **I never go back,** from the editions that the device itself named. Nor am I sent one that I
  // have, or the same region twice.
  claim if succeeds { groups.are_disjoint(result) }
  claim if succeeds {
    every group in result {
      every region, move in group { move.to.edition > (request.holdings.get(region) else 0) }
    }
  }

  // **I get the publisher's borders,** and not just some that join.
  claim if succeeds {
    every group in result {
      every region, move in group { atlas.has_revision(region, move.to) }
    }
  }

  held = look_up(atlas, request.holdings)
  plan_between(atlas, held, look_up(atlas, wished_editions(atlas, request.wishes)))
}

fn wished_editions(atlas: Atlas, wishes: Map<Region, Wish>) -> Map<Region, Edition> {
  var editions = Map<Region, Edition>()
  for region, wish in wishes {
    editions[region] = match wish {
      :newest => atlas.newest_editions.get(region) else fail Refusal.unknown(region, none)
      :at_least(edition) => edition
    }
  }

  editions
}

fn look_up(atlas: Atlas, editions: Map<Region, Edition>) -> TrailMap {
  claim if succeeds { atlas.has_all(result) }
  claim if succeeds {
    every region, edition in editions {
      result.get(region) is some(found) and found.edition == edition
    }
  }

  var map: TrailMap = Map()
  for region, edition in editions {
    map[region] = atlas.revision(region, edition) else fail Refusal.unknown(region, edition)
  }

  map
}

fn plan_between(atlas: Atlas, held: TrailMap, wanted: TrailMap) -> List<Group> {
  proved require atlas.has_all(held) and atlas.has_all(wanted)
  claim succeeds == maps.is_joined(held)
  claim if succeeds {
    every group in result {
      every region, move in group { atlas.has_revision(region, move.to) }
    }
  }

  // **My trails join,** whichever groups are switched on.
  claim if succeeds {
    every on: Set<Int> {
      every device: TrailMap {
        if is_switched(held, result, on, device) { maps.is_joined(device) }
      }
    }
  }

  // **I'm told why.**
  claim if succeeds {
    every group in result { groups.is_explained(held, Set.of(wanted.keys()), group) }
  }

  // **I never go back.**
  claim if succeeds { groups.are_disjoint(result) }
  claim if succeeds {
    every group in result {
      every region, move in group { move.to.edition > (held.get(region)?.edition else 0) }
    }
  }

  // **I get what I asked for,** unless I have it already.
  claim if succeeds {
    every region, revision in wanted {
      (held.get(region)?.edition else 0) >= revision.edition or any group in result {
        group.get(region) is some(move) and move.to.edition >= revision.edition
      }
    }
  }

  if maps.find_tear(held) is some(tear) { fail Refusal.torn(tear) }

  var update = with_wishes(held, wanted)
  mending.mend(atlas, edit update.target)
  update.split()
}

// Returns an update whose target is what's held, with the wishes that aren't met yet laid over it.
fn with_wishes(held: TrailMap, wanted: TrailMap) -> Update {
  claim identical(result.held, held)
  claim every region in result.wished {
    wanted.get(region) is some(wish) and wish.edition > (held.get(region)?.edition else 0)
  }

  claim every region, next in result.target {
    (if result.wished.has(region) { wanted.get(region) } else { held.get(region) }) is some(source)
      and identical(next, source)
  }

  claim every region, revision in held {
    result.target.get(region) is some(next) and next.edition >= revision.edition
  }

  claim every region, revision in wanted {
    (held.get(region)?.edition else 0) >= revision.edition
      or (result.wished.has(region)
        and result.target.get(region) is some(next)
        and next.edition == revision.edition)
  }

  var target = copy held, wished = Set<Region>()
  for region, revision in wanted {
    if held.get(region) is some(current) and current.edition >= revision.edition { continue }
    target[region] = revision
    wished.add(region)
  }

  Update { held, target, wished }
}

// Each of the device's regions is as a group that's `on` has it, or as it was held if none has it.
spec fn is_switched(held: TrailMap, plan: [Group], on: Set<Int>, device: TrailMap) -> Bool {
  every region, revision in device {
    is_moved = any at in 0..plan.size {
      on.has(at) and plan[at].get(region) is some(move) and identical(revision, move.to)
    }

    is_left = every at in 0..plan.size { not (on.has(at) and plan[at].has(region)) }
    is_moved or (is_left and held.get(region) is some(kept) and identical(revision, kept))
  }
}
