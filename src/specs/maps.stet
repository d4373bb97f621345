// The terms that the claims about maps use, such as what it means for one to be joined.
part of maps

pub spec fn border_in(borders: Frozen<Borders>, neighbor: Region) -> Set<Crossing> {
  borders.get(neighbor) else no_crossings
}

// Neighbors go by name, and each one's crossings by trail, latitude and longitude. Planning visits
// them as they're stored, so their order can decide a plan, and which crossing a reply names.
pub spec fn is_in_order(borders: Borders) -> Bool {
  (every at in 1..borders.size { borders.key_at(at - 1) <= borders.key_at(at) })
    and every _, crossings in borders { is_sorted(crossings) }
}

spec fn is_sorted(crossings: Set<Crossing>) -> Bool {
  every at in 1..crossings.size { comes_first(crossings.key_at(at - 1), crossings.key_at(at)) }
}

spec fn comes_first(a: Crossing, b: Crossing) -> Bool {
  (a.trail, a.latitude, a.longitude) <= (b.trail, b.latitude, b.longitude)
}

// Any two of the map's regions list the same crossings between them. A trail may end at the border
// of a region that the map doesn't have.
pub spec fn is_joined(map: TrailMap) -> Bool {
  every a, first in map {
    every b, second in map { first.border(b) == second.border(a) }
  }
}

spec fn is_within(crossings: Set<Crossing>, others: Set<Crossing>) -> Bool {
  every crossing in crossings { others.has(crossing) }
}
