// Plans an update from a device's holdings and wishes.
import ./atlas { Atlas }
import ./groups { Group, Update }
import ./maps { Edition, Region, TrailMap }
import ./mending
import ./refusal { Refusal }

// A wish is for a region's newest edition, or for the given edition or a later one.
pub type Wish = newest | at_least(Edition)

// An interrupted update left the device with the first `piece_count` pieces of a revision.
pub data Progress { edition: Edition, piece_count: Size }

pub data Request {
  holdings: Map<Region, Edition> = Map(),
  wishes: Map<Region, Wish> = Map(),
  progress: Map<Region, Progress> = Map(),
}

// Progress with any other edition of the region doesn't count, since its pieces are different ones.
pub fn Request.pieces_received(self, region: Region, edition: Edition) -> Size {
  if @progress.get(region) is some(got) and got.edition == edition { got.piece_count } else { 0 }
}

pub fn plan(atlas: Atlas, request: Request) -> List<Group> {
  var held: TrailMap = Map(), wanted: TrailMap = Map()
  for region, edition in request.holdings { held[region] = look_up(atlas, region, edition) }
  for region, wish in request.wishes {
    edition = match wish {
      :newest => atlas.newest_editions.get(region) else fail Refusal.unknown(region, none)
      :at_least(edition) => edition
    }

    wanted[region] = look_up(atlas, region, edition)
  }

  plan_between(atlas, held, wanted)
}

fn look_up(atlas: Atlas, region: Region, edition: Edition) -> maps.Revision {
  atlas.revision(region, edition) else fail Refusal.unknown(region, edition)
}

fn plan_between(atlas: Atlas, held: TrailMap, wanted: TrailMap) -> List<Group> {
  if maps.find_tear(held) is some(tear) { fail Refusal.torn(tear) }

  var target = copy held, wished = Set<Region>()
  for region, revision in wanted {
    if held.get(region) is some(current) and current.edition >= revision.edition { continue }
    target[region] = revision
    wished.add(region)
  }

  mending.mend(atlas, edit target)
  Update { held, target, wished }.split()
}
