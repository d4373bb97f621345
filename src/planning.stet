// Plans an update from a device's holdings and wishes.
import server/store
import ./atlas { Atlas }
import ./groups { Group, Update }
import ./maps { Edition, Editions, Region, Revision, TrailMap }
import ./mending
import ./refusal { Refusal }

part specs/planning, proofs/planning

// A wish is for a region's newest edition, or for the given edition or a later one.
pub type Wish = newest | at_least(Edition)

// An interrupted update left the device with the first `piece_count` pieces of a revision.
pub data Progress { edition: Edition, piece_count: Size }

pub data Request {
  holdings: Editions = Map(),
  wishes: Map<Region, Wish> = Map(),
  progress: Map<Region, Progress> = Map(),
  can_reuse: Bool = false,  // The device will copy the pieces that it has, if it's told to.
}

// How many of a revision's `total_pieces` the device has received. A GOT for another edition of the
// region doesn't count toward this one. A device that claims more pieces than there are is
// confused, and mustn't be told that it's ready, or to copy them. So its request is refused.
//
// A request's GOTs are checked just by being read here, before any of its reply is sent:
// - With REUSE, `reuse.sources_of` reads those for every published edition of a moving region.
// - Without it, an UPDATE reads those for the planned editions, and a PLAN reads none.
pub fn Request.pieces_received(self, region: Region, edition: Edition, total_pieces: Size) -> Size {
  got = @progress.get(region) else return 0
  if got.edition != edition { return 0 }
  if got.piece_count > total_pieces { fail Refusal.bad }
  got.piece_count
}

// The claims speak of the editions that the request and the reply name, and take every border from
// the atlas.
pub fn plan(atlas: Atlas, request: Request) -> List<Group> {
  claim never panics except [
    Atlas.report_invalid,
    store.panic_too_many_rows,
    store.panic_key_has_wrong_type,
    store.panic_missing_row,
  ]
  claim terminates

  // **My trails join,** whichever groups are switched on.
  claim if succeeds {
    every on: Set<Int> {
      every device: Editions {
        if is_switched(request.holdings, result, on, device) { atlas.joins(device) }
      }
    }
  }

  // **I'm told why.**
  claim if succeeds and atlas.is_valid() {
    every group in result {
      every at in 0..group.size { has_true_reason(atlas, request, group, at) }
    }
  }

  // **I never go back.** Nor am I sent an edition that I have, or the same region twice.
  claim if succeeds { groups.are_disjoint(result) }
  claim if succeeds {
    every group in result {
      every region, move in group {
        move.to.edition > request.held_edition(region) and atlas.has_revision(region, move.to)
      }
    }
  }

  // **I get what I asked for,** unless I have it already.
  claim if atlas.is_valid() {
    succeeds
      == (atlas.joins(request.holdings)
        and every region, wish in request.wishes { is_published(atlas, region, wish) })
  }

  claim if succeeds and atlas.is_valid() {
    every region, wish in request.wishes {
      meets(atlas, region, request.held_edition(region), wish) or any group in result {
        group.get(region) is some(move) and meets(atlas, region, move.to.edition, wish)
      }
    }
  }

  // I'm only told that my map is torn if it is.
  claim if fails :torn(_) { not atlas.joins(request.holdings) }

  held = look_up(atlas, request.holdings)
  wanted = look_up(atlas, wished_editions(atlas, request.wishes))
  prove maps.is_joined(held) == atlas.joins(request.holdings)
  if maps.find_tear(held) is some(tear) { fail Refusal.torn(tear) }

  var update = with_wishes(held, wanted)
  mending.mend(atlas, edit update.target)
  prove is_update_for(atlas, request, update)

  planned = update.split()
  prove every group in planned {
    every region, move in group {
      move.to.edition > request.held_edition(region) and atlas.has_revision(region, move.to)
    }
  } by {
    moves_forward(atlas, request, update, group)
  }

  prove every on: Set<Int> {
    every device: Editions {
      if is_switched(request.holdings, planned, on, device) { atlas.joins(device) }
    }
  } by {
    device_joins(atlas, request, update, planned, on, device)
  }

  proof if atlas.is_valid() {
    meets_wishes(atlas, request, update, planned)
    prove every group in planned {
      every at in 0..group.size { has_true_reason(atlas, request, group, at) }
    } by {
      gives_reasons(atlas, request, update, group, at)
    }
  }

  planned
}

fn wished_editions(atlas: Atlas, wishes: Map<Region, Wish>) -> Editions {
  claim succeeds == every region, wish in wishes { wished_edition(atlas, region, wish) is not none }
  claim if succeeds {
    (every region, wish in wishes { result.get(region) == wished_edition(atlas, region, wish) })
      and (every region, _ in result { wishes.has(region) })
  }

  claim never fails :torn(_)

  var editions: Editions = Map()
  for region, wish in wishes {
    editions[region] = match wish {
      :newest => atlas.newest_editions.get(region) else fail Refusal.unknown(region, none)
      :at_least(edition) => edition
    }
  }

  editions
}

fn look_up(atlas: Atlas, editions: Editions) -> TrailMap {
  claim succeeds == every region, edition in editions { atlas.has(region, edition) }
  claim if succeeds { is_look_up(atlas, editions, result) }
  claim never fails :torn(_)

  var map: TrailMap = Map()
  for region, edition in editions {
    map[region] = atlas.revision(region, edition) else fail Refusal.unknown(region, edition)
  }

  map
}

// Returns an update whose target is what's held, with the wishes that aren't met yet laid over it.
fn with_wishes(held: TrailMap, wanted: TrailMap) -> Update {
  claim identical(result.held, held)
  claim every region in result.wished {
    wanted.get(region) is some(wish) and wish.edition > (held.get(region)?.edition else 0)
  }

  claim every region, next in result.target {
    (if result.wished.has(region) { wanted.get(region) } else { held.get(region) }) is some(source)
      and identical(next, source)
  }

  claim every region, revision in held {
    result.target.get(region) is some(next) and next.edition >= revision.edition
  }

  claim every region, revision in wanted {
    (held.get(region)?.edition else 0) >= revision.edition
      or (result.wished.has(region)
        and result.target.get(region) is some(next)
        and next.edition == revision.edition)
  }

  var target = copy held, wished = Set<Region>()
  for region, revision in wanted {
    if held.get(region) is some(current) and current.edition >= revision.edition { continue }
    target[region] = revision
    wished.add(region)
  }

  Update { held, target, wished }
}
