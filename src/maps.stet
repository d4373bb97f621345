// Regions, their border crossings, and finding where a map isn't joined.

part specs/maps

pub type Name = Text where is_name(it)
pub type Region = Name

// Editions are numbered across the whole atlas. Each one revises some of its regions.
pub type Edition = Int where it >= 1

// In millionths of a degree, so that both sides of a border can name exactly the same point.
pub type Latitude = Int where -90_000_000 <= it <= 90_000_000
pub type Longitude = Int where -180_000_000 <= it <= 180_000_000

// A point where a trail passes from one region into another.
pub data Crossing { trail: Name, latitude: Latitude, longitude: Longitude }

// A region's borders. Each is the crossings that lead to one neighbor.
pub type Borders = Map<Region, Set<Crossing>>

// A region as one edition drew it.
pub data Revision { edition: Edition, borders: Frozen<Borders> }

// Some regions, with one revision of each, as a device holds them.
pub type TrailMap = Map<Region, Revision>

// The same, as a request names them.
pub type Editions = Map<Region, Edition>

// A trail that leaves `region` at `crossing`, and doesn't go on in `neighbor`.
pub data Tear { region: Region, neighbor: Region, crossing: Crossing }

const no_crossings: Set<Crossing> = Set()

fn is_name(text: Str) -> Bool {
  1 <= text.size <= 64 and text.bytes.all(c => c is 'a'..='z' | '0'..='9' | '-')
}

pub fn Revision.border(self, neighbor: Region) -> read Set<Crossing> {
  claim identical(result, border_in(@borders, neighbor))

  @borders.get(neighbor) else no_crossings
}

pub fn sorted_borders(borders: Borders) -> Borders {
  claim result == borders and is_in_order(result)

  neighbors = borders.keys().sorted()
  var sorted: Borders = Map()
  for done, neighbor in neighbors {
    invariant sorted.size == done and every at in 0..done { sorted.key_at(at) == neighbors[at] }
    invariant every region, crossings in sorted {
      borders.get(region) == some(crossings) and is_sorted(crossings)
    }

    sorted[neighbor] = sorted_crossings(borders[neighbor])
  }

  sorted
}

fn sorted_crossings(crossings: Set<Crossing>) -> Set<Crossing> {
  claim result == crossings and is_sorted(result)

  Set.of(crossings.keys().sorted_by(it => (it.trail[..], it.latitude, it.longitude)))
}

pub fn find_tear(map: TrailMap) -> Tear? {
  claim (result is none) == is_joined(map)

  for region, revision in map {
    if find_loose_end(map, region, revision) is some(tear) { return tear }
  }

  none
}

fn find_loose_end(map: TrailMap, region: Region, revision: Revision) -> Tear? {
  claim if result is some(tear) {
    map.get(tear.neighbor) is some(other) and revision.border(tear.neighbor) != other.border(region)
  }

  claim if result is none {
    every neighbor, other in map { is_within(revision.border(neighbor), other.border(region)) }
  }

  for neighbor, crossings in revision.borders.value {
    other = map.get(neighbor) else continue
    if find_missing(crossings, other.border(region)) is some(crossing) {
      return Tear { region, neighbor, crossing }
    }
  }

  none
}

// Returns a crossing that only one side of a border has, from `near` if there is one there.
pub fn find_mismatch(near: Set<Crossing>, far: Set<Crossing>) -> Crossing? {
  claim (result is none) == (near == far)
  claim if result is some(crossing) { near.has(crossing) != far.has(crossing) }

  find_missing(near, far) else find_missing(far, near)
}

// Returns one of `crossings` that `others` lacks.
fn find_missing(crossings: Set<Crossing>, others: Set<Crossing>) -> Crossing? {
  claim if result is some(crossing) { crossings.has(crossing) and not others.has(crossing) }
  claim if result is none { is_within(crossings, others) }

  for crossing in crossings {
    if not others.has(crossing) { return crossing }
  }

  none
}
