// Works out which of a group's pieces a device can copy from those that it has, and which have to
// be sent. Each group is worked out alone, since the device may switch on or throw away any other.
import ./groups { Group }
import ./maps { Edition, Editions, Region, Revision }
import ./pieces { Checksum }
import ./planning { Request }
import ./state { State }

part specs/reuse

// The update completes a planned revision, and only copies from the others. `held` is the position
// of the same region's held revision among the group's sources.
pub type Role = kept | planned(held: Size?)

// A revision of one of the group's regions, or of a neighbor. When it asks, the device has the
// first `pieces_on_device` of its `total_pieces`.
pub data Source {
  region: Region,
  edition: Edition,
  pieces_on_device: Size,
  total_pieces: Size,
  role: Role,
}

pub fn Source.pieces_needed(self) -> Int {
  if @role is :planned(_) { @total_pieces - @pieces_on_device } else { 0 }
}

// A piece, by its revision's position among the group's sources and its index in that revision.
pub data Place { source: Size, index: Size }

// One line of an update, which gives the device `count` pieces from `to` onward. It's a COPY if it
// has a `from`, and otherwise a PIECE.
pub data Step { to: Place, count: Size, from: Place?, checksum: Checksum }

// The total size and the number of a group's PIECEs.
pub data Cost { size: Size, piece_count: Size }

// Lists the group's own sources: the held revisions and then the others, each in the order of the
// group's moves. That's the order in which they're searched for a piece.
pub fn sources_of(state: State, request: Request, group: Group) -> List<Source> {
  // Each source is of one of this group's regions, and counts only pieces that the device has.
  claim if succeeds {
    every source in result { is_on_device(state, request, group, source) }
  }

  // None is left out.
  claim if succeeds {
    every region, move in group {
      has_held(state, request, result, region)
        and has_planned_and_got(state, request, result, region, move.to.edition)
    }
  }

  // A request is only refused for a GOT that counts too many pieces.
  claim if fails {
    any region, _ in group { counts_too_many(state, request, region) }
  }

  var sources = List<Source>(), held = Map<Region, Size>()
  for region, _ in group {
    invariant every other, _ in group {
      _rest.has(other) or has_held(state, request, sources, other)
    }

    edition = request.holdings.get(region) else continue
    held[region] = sources.size
    sources.push(as_held(state, region, edition))
  }

  for region, move in group {
    invariant every other, _ in group { has_held(state, request, sources, other) }

    sources.push(as_received(state, request, region, move.to.edition, :planned(held.get(region))))

    got = request.progress.get(region) else continue
    if got.edition == move.to.edition or got.piece_count == 0 { continue }
    if state.atlas.revision(region, got.edition) is none { continue }
    sources.push(as_received(state, request, region, got.edition, :kept))
  }

  sources
}

// Returns the holdings that no group moves. Only these can be another group's sources, since a held
// edition is gone once its own group is switched on.
pub fn staying_editions(holdings: Editions, groups: [Group]) -> Editions {
  // **I can make every COPY:** I still hold each of these, whichever groups I switch on.
  claim every region, edition in result {
    holdings.get(region) == some(edition) and every group in groups { not group.has(region) }
  }

  // None is left out.
  claim every region, _ in holdings {
    result.has(region) or any group in groups { group.has(region) }
  }

  var staying = copy holdings
  for group in groups {
    for region, _ in group { staying.swap_remove(region) }
  }

  staying
}

// Lists, by name, the staying regions that the group's planned revisions have crossings to. They're
// searched after the group's own sources.
pub fn neighbors_of(state: State, staying: Editions, group: Group) -> List<Source> {
  // Each is the whole of a staying neighbor's held revision, and is only copied from.
  claim every source in result {
    staying.get(source.region) == some(source.edition)
      and leads_to(group, source.region)
      and source.role is :kept
      and source.pieces_on_device == source.total_pieces
      and state.piece_count(source.region, source.edition) == some(source.pieces_on_device)
  }

  // None is left out.
  claim every region, _ in staying {
    if leads_to(group, region) {
      any source in result { source.region == region }
    }
  }

  claim every at in 1..result.size { result[at - 1].region <= result[at].region }

  var neighbors = Set<Region>()
  for _, move in group {
    invariant every region in neighbors { staying.has(region) and leads_to(group, region) }
    invariant every member, done in group {
      _rest.has(member) or every region, _ in done.to.borders.value {
        if staying.has(region) { neighbors.has(region) }
      }
    }

    add_staying(edit neighbors, staying, move.to)
  }

  neighbors.keys().sorted().map(neighbor => as_held(state, neighbor, staying[neighbor]))
}

fn add_staying(edit neighbors: Set<Region>, staying: Editions, planned: Revision) {
  claim every region: Region {
    neighbors.has(region)
      == ((old neighbors).has(region)
        or (staying.has(region) and planned.borders.value.has(region)))
  }

  for neighbor, _ in planned.borders.value {
    if staying.has(neighbor) { neighbors.add(neighbor) }
  }
}

fn as_held(state: State, region: Region, edition: Edition) -> Source {
  total_pieces = state.contents_of(region, edition).piece_count
  Source { region, edition, pieces_on_device: total_pieces, total_pieces, role: :kept }
}

fn as_received(
  state: State,
  request: Request,
  region: Region,
  edition: Edition,
  role: Role,
) -> Source {
  total_pieces = state.contents_of(region, edition).piece_count
  pieces_on_device = request.pieces_received(region, edition, total_pieces)
  Source { region, edition, pieces_on_device, total_pieces, role }
}

// Returns the steps that complete the planned revisions. `lists` has each source's pieces.
pub fn steps_for(sources: [Source], lists: [List<Checksum>]) -> List<Step> {
  require lists.size == sources.size
  require every at in 0..sources.size { sources[at].pieces_on_device <= lists[at].size }

  // **I can make every COPY,** and **I pay only for what I lack.**
  claim can_follow_all(sources, lists, result)

  // I end up with every piece of each planned revision, and the others are left alone.
  claim every at in 0..sources.size {
    count_after(sources, result, at)
      == if sources[at].role is :planned(_) { lists[at].size } else { sources[at].pieces_on_device }
  }

  var stock = Stock { counts: List.filled(sources.size, 0) }
  for at, source in sources {
    invariant every other in 0..sources.size {
      stock.counts[other] == if other < at { sources[other].pieces_on_device } else { 0 }
    }

    stock.add(lists, at, source.pieces_on_device)
  }

  var steps = List<Step>()
  for at, source in sources {
    invariant stock.is_after(sources, lists, steps) and can_follow_all(sources, lists, steps)
    invariant stock.has_finished(sources, lists, at)
    invariant every later in at..sources.size {
      stock.counts[later] == sources[later].pieces_on_device
    }

    :planned(held) = source.role else continue
    while stock.counts[at] < lists[at].size {
      step = stock.next_step(lists, at, held)
      prove can_follow(lists, counts_after(sources, steps), step)
      stock.add(lists, at, step.count)
      steps.push(step)
    }
  }

  steps
}

pub fn cost_of(state: State, steps: [Step]) -> Cost {
  claim result.piece_count == steps.count(step => step.from is none)
  claim result.size
    == steps.sum(step => if step.from is none { state.stored_size(step.checksum) } else { 0 })

  var cost = Cost { size: 0, piece_count: 0 }
  for step in steps {
    if step.from is none {
      cost.size += state.size_of(step.checksum)
      cost.piece_count += 1
    }
  }

  cost
}

// What the device has partway through an update: how many pieces of each source, and the first
// place at which it had each piece.
type Stock { counts: List<Int>, first_places: Map<Checksum, Place> = Map() }

// The device gains the next `count` pieces of that source.
fn Stock.add(edit self, lists: [List<Checksum>], source: Size, count: Size) {
  proved require @is_index_of(lists) and source < lists.size
  proved require @counts[source] + count <= lists[source].size
  claim @is_index_of(lists)
  claim every at in 0..lists.size {
    @counts[at] == (old @counts)[at] + if at == source { count } else { 0 }
  }

  for _ in 0..count {
    index = @counts[source]
    _ = @first_places.get_or_insert(lists[source][index], Place { source, index })
    @counts[source] += 1
  }
}

fn Stock.next_step(self, lists: [List<Checksum>], planned: Size, held: Size?) -> Step {
  proved require @is_index_of(lists)
    and planned < lists.size
    and @counts[planned] < lists[planned].size
  claim result.to.source == planned and can_follow(lists, @counts, result)
  claim result.to.index + result.count <= lists[planned].size

  to = Place { source: planned, index: @counts[planned] }
  needed = lists[planned][to.index..]
  from = if held is some(source)
      and lists[source][..@counts[source]].get(to.index) == some(needed[0]) {
    Place { source, index: to.index }
  } else {
    @first_places.get(needed[0]) else return Step { to, count: 1, from: none, checksum: needed[0] }
  }

  count = shared_length(needed, lists[from.source][from.index..@counts[from.source]])
  Step { to, count, from, checksum: pieces.checksum_of_list(needed[..count]) }
}

// How many pieces the two lists begin with in common.
fn shared_length(first: [Checksum], second: [Checksum]) -> Size {
  claim result <= first.size and result <= second.size
  claim every at in 0..result { first[at] == second[at] }
  claim result == first.size or result == second.size or first[result] != second[result]

  var count: Size = 0
  while count < first.size and count < second.size and first[count] == second[count] { count += 1 }
  count
}
