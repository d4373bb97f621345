// The terms that the claims about a group's sources and steps use.
part of reuse

spec fn is_on_device(state: State, request: Request, group: Group, source: Source) -> Bool {
  group.get(source.region) is some(move)
    and (source.role is :kept or source.edition == move.to.edition)
    and state.piece_count(source.region, source.edition) == some(source.total_pieces)
    and source.pieces_on_device <= source.total_pieces
    and (source.pieces_on_device == 0
      or request.holdings.get(source.region) == some(source.edition)
      or (request.progress.get(source.region) is some(got)
        and got.edition == source.edition
        and got.piece_count == source.pieces_on_device))
}

spec fn has_held(state: State, request: Request, sources: [Source], region: Region) -> Bool {
  if request.holdings.get(region) is some(held) {
    any source in sources {
      source.region == region
        and source.edition == held
        and state.piece_count(region, held) == some(source.pieces_on_device)
    }
  }
}

spec fn has_planned_and_got(
  state: State,
  request: Request,
  sources: [Source],
  region: Region,
  planned: Edition,
) -> Bool {
  (any source in sources {
    source.region == region and source.edition == planned and source.role is :planned(_)
  })
    and if request.progress.get(region) is some(got)
        and got.piece_count > 0
        and state.atlas.has(region, got.edition) {
          any source in sources {
            source.region == region
              and source.edition == got.edition
              and source.pieces_on_device == got.piece_count
          }
        }
}

// One of the group's planned revisions has a border with the region.
spec fn leads_to(group: Group, region: Region) -> Bool {
  any _, move in group { move.to.borders.value.has(region) }
}

spec fn counts_too_many(state: State, request: Request, region: Region) -> Bool {
  request.progress.get(region) is some(got)
    and state.piece_count(region, got.edition) is some(piece_count)
    and got.piece_count > piece_count
}

// How many of that source's pieces the device has once it has followed these steps.
spec fn count_after(sources: [Source], steps: [Step], at: Int) -> Int {
  (sources.get(at)?.pieces_on_device else 0)
    + steps.sum(step => if step.to.source == at { step.count } else { 0 })
}

spec fn counts_after(sources: [Source], steps: [Step]) -> [Int] {
  range_list(0, sources.size).map(at => count_after(sources, steps, at))
}

spec fn can_follow_all(sources: [Source], lists: [List<Checksum>], steps: [Step]) -> Bool {
  every at in 0..steps.size {
    can_follow(lists, counts_after(sources, steps[..at]), steps[at])
  }
}

// The device has the first `counts` pieces of each list, and the step gives it the next ones of a
// list. A COPY takes those very pieces from what it has, and a PIECE is one that it has nowhere.
spec fn can_follow(lists: [List<Checksum>], counts: [Int], step: Step) -> Bool {
  counts.get(step.to.source) == some(step.to.index) and step.count >= 1 and match step.from {
    some(from) => every offset in 0..step.count {
      piece_at(lists, step.to.source, step.to.index + offset) is some(needed)
        and has_piece_at(lists, counts, from.source, from.index + offset, needed)
    }
    none => step.count == 1
      and piece_at(lists, step.to.source, step.to.index) == some(step.checksum)
      and every source in 0..counts.size {
        every index in 0..counts[source] { piece_at(lists, source, index) != some(step.checksum) }
      }
  }
}

spec fn piece_at(lists: [List<Checksum>], source: Int, index: Int) -> Checksum? {
  (try lists.get(source)).get(index)
}

spec fn has_piece_at(
  lists: [List<Checksum>],
  counts: [Int],
  source: Int,
  index: Int,
  piece: Checksum,
) -> Bool {
  counts.get(source) is some(count)
    and index < count
    and piece_at(lists, source, index) == some(piece)
}

// `first_places` has a place for each piece that's counted, and for no other.
spec fn Stock.is_index_of(self, lists: [List<Checksum>]) -> Bool {
  @counts.size == lists.size
    and (every source in 0..lists.size { 0 <= @counts[source] <= lists[source].size })
    and (every source in 0..lists.size {
      every index in 0..@counts[source] { @first_places.has(lists[source][index]) }
    })
    and every piece, place in @first_places {
      has_piece_at(lists, @counts, place.source, place.index, piece)
    }
}

spec fn Stock.is_after(self, sources: [Source], lists: [List<Checksum>], steps: [Step]) -> Bool {
  @is_index_of(lists)
    and @counts.size == sources.size
    and every at in 0..sources.size { @counts[at] == count_after(sources, steps, at) }
}

spec fn Stock.has_finished(self, sources: [Source], lists: [List<Checksum>], end: Int) -> Bool {
  end <= min(sources.size, min(lists.size, @counts.size)) and every at in 0..end {
    @counts[at]
      == if sources[at].role is :planned(_) { lists[at].size } else { sources[at].pieces_on_device }
  }
}
