// Tries groups with random pieces against a slow model, which calls none of this module's code.
import random
import sha256
import ./groups { Move }
import ./pieces { Piece }
import ./planning { Progress }
import ./samples
import ./state { Draft }

const regions: List<Region> = ["a", "b", "c", "d"]

// Trails cross these borders in edition 3, and the earlier editions have only the first few.
const trails: List<(Region, Region)> = [("b", "d"), ("b", "c"), ("a", "b"), ("a", "d")]

// Each region's pieces in each of its editions. A letter stands for a piece.
type Lists = Map<(Region, Edition), List<u8>>

data Spot { region: Region, edition: Edition, index: Size }
data Line { to: Spot, count: Size, from: Spot?, checksum: Checksum }

// Editions 1 to 3 have few letters, so that runs repeat and many pieces have several sources.
fn random_lists(edit rng: random.Rng) -> Lists {
  var lists: Lists = Map()
  letter_count = 1 + rng.below(8)
  for edition in 1..=3 {
    for region in regions {
      lists[(region, edition)] = List.filled_by(rng.below(9), _ => u8(rng.below(letter_count)))
    }
  }

  lists
}

fn bordering(region: Region, edition: Edition) -> List<Region> {
  trails[..1 + edition].filter_map(((a, b)) => {
    if a == region { some(b) } else if b == region { some(a) } else { none }
  })
}

fn published(lists: Lists) -> State {
  var state = State()
  for letter in lists.values().join([]) {
    piece = Piece.checked(sha256.sha256([letter]), [letter]) else panic("that's its checksum")
    _ = state.add_piece(piece)
  }

  for edition in 1..=3 {
    state.publish(edition, Map.of(regions, region => {
      borders = samples.borders_of(bordering(region, edition).map(neighbor => (neighbor, 1)))
      pieces = lists[(region, edition)].map(letter => sha256.sha256([letter]))
      (region, Draft { borders, pieces })
    }))
  }

  state
}

// The device may hold regions that aren't in the group, and its GOTs may be for any edition.
fn random_update(edit rng: random.Rng, state: State, lists: Lists) -> (Request, Group) {
  var request = Request {}, group: Group = Map(), order = copy regions
  for region in regions {
    if rng.below(3) > 0 { request.holdings[region] = 1 + rng.below(2) }
    if rng.below(2) > 0 {
      edition: Edition = 1 + rng.below(4)
      piece_count = rng.below(1 + (lists.get((region, edition))?.size else 20))
      request.progress[region] = Progress { edition, piece_count }
    }
  }

  rng.shuffle(edit order)
  for region in order[..1 + rng.below(order.size)] {
    held: Int = request.holdings.get(region) else 0
    to = state.atlas.revision(region, held + 1 + rng.below(3 - held)) else panic("it's published")
    group[region] = Move { to, reason: :wished }
  }

  (request, group)
}

// The rest of the plan moves some of the regions that are outside the group, each by itself.
fn random_plan(edit rng: random.Rng, state: State, group: Group) -> List<Group> {
  var plan: List<Group> = [group]
  for region in regions {
    if group.has(region) or rng.below(3) > 0 { continue }
    to = state.atlas.revision(region, 3) else panic("it's published")
    plan.push(Map.of_pairs([(region, Move { to, reason: :wished })]))
  }

  rng.shuffle(edit plan)
  plan
}

fn spots(region: Region, edition: Edition, count: Size) -> List<Spot> {
  List.filled_by(count, index => Spot { region, edition, index })
}

fn letter_at(lists: Lists, spot: Spot) -> u8? { lists[(spot.region, spot.edition)].get(spot.index) }

fn Spot.after(self, count: Size) -> Spot { Spot { ..self, index: @index + count } }

fn modeled_lines(lists: Lists, request: Request, plan: [Group], group: Group) -> List<Line> {
  var sources = List<Spot>(), lines = List<Line>()
  for region, _ in group {
    if request.holdings.get(region) is some(held) {
      sources.append(spots(region, held, lists[(region, held)].size))
    }
  }

  for region, _ in group {
    if request.progress.get(region) is some(got) and lists.has((region, got.edition)) {
      sources.append(spots(region, got.edition, got.piece_count))
    }
  }

  for neighbor in regions {
    if request.holdings.get(neighbor) is some(held)
        and group.any((region, move) => bordering(region, move.to.edition).has(neighbor))
        and not plan.any(other => other.has(neighbor)) {
      sources.append(spots(neighbor, held, lists[(neighbor, held)].size))
    }
  }

  for region, move in group {
    letters = lists[(region, move.to.edition)]
    for to in spots(region, move.to.edition, letters.size) {
      if sources.has(to) { continue }
      line = modeled_line(lists, sources, request.holdings.get(region), to)
      sources.append(List.filled_by(line.count, offset => to.after(offset)))
      lines.push(line)
    }
  }

  lines
}

fn modeled_line(lists: Lists, sources: [Spot], held: Edition?, to: Spot) -> Line {
  letters = lists[(to.region, to.edition)][to.index..]
  matches = sources.filter(spot => letter_at(lists, spot) == letters[0])
  if matches.is_empty() {
    return Line { to, count: 1, from: none, checksum: sha256.sha256(letters[..1]) }
  }

  in_place = if held is some(edition) { Spot { ..to, edition } } else { matches[0] }
  from = if matches.has(in_place) { in_place } else { matches[0] }
  var count: Size = 0, checksums = List<u8>()
  for letter in letters {
    if not sources.has(from.after(count)) or letter_at(lists, from.after(count)) != letter { break }
    checksums.extend(sha256.sha256([letter]))
    count += 1
  }

  Line { to, count, from, checksum: sha256.sha256(checksums) }
}

fn spot_of(sources: [Source], place: Place) -> Spot {
  source = sources[place.source]
  Spot { region: source.region, edition: source.edition, index: place.index }
}

fn steps_from(state: State, sources: [Source]) -> List<Step> {
  steps_for(sources, sources.map(it => state.pieces_of(it.region, it.edition)))
}

test "a group's steps are the model's" (seed: u64) {
  var rng = random.new(seed)
  lists = random_lists(edit rng)
  state = published(lists)
  for _ in 0..20 {
    (request, group) = random_update(edit rng, state, lists)
    plan = random_plan(edit rng, state, group)
    staying = staying_editions(request.holdings, plan)
    sources = sources_of(state, request, group) + neighbors_of(state, staying, group)
    lines = steps_from(state, sources).map(step => Line {
      to: spot_of(sources, step.to),
      count: step.count,
      from: step.from.map(from => spot_of(sources, from)),
      checksum: step.checksum,
    })

    expect lines == modeled_lines(lists, request, plan, group)
  }
}

test "neighbors only ever take PIECEs away" (seed: u64) {
  var rng = random.new(seed)
  lists = random_lists(edit rng)
  state = published(lists)
  for _ in 0..20 {
    (request, group) = random_update(edit rng, state, lists)
    own = sources_of(state, request, group)
    neighbors = neighbors_of(state, staying_editions(request.holdings, [group]), group)
    alone = steps_from(state, own)
    for step in steps_from(state, own + neighbors) {
      expect step.from is not none or alone.has(step)
    }
  }
}

test "a GOT for one piece too many is refused if its region moves and its revision is published" (
  seed: u64,
) {
  var rng = random.new(seed)
  lists = random_lists(edit rng)
  state = published(lists)
  (request, group) = random_update(edit rng, state, lists)
  for region in regions {
    for edition in 1..=4 {
      piece_count = 1 + (lists.get((region, edition))?.size else 0)
      progress = Map.of_pairs([(region, Progress { edition, piece_count })])
      confused = Request { ..request, progress }
      if group.has(region) and edition < 4 {
        expect sources_of(state, confused, group) fails :bad
      } else {
        expect sources_of(state, confused, group)
          == sources_of(state, Request { ..request, progress: Map() }, group)
      }
    }
  }
}
