// The terms that the claims about mending use.
part of mending

// Both maps have the same regions, and none is older in `after`.
pub spec fn has_only_advanced(before: TrailMap, after: TrailMap) -> Bool {
  (every region, revision in before {
    after.get(region) is some(now) and now.edition >= revision.edition
  }) and (every region, _ in after { before.has(region) })
}

spec fn room_to_advance(map: TrailMap) -> Int {
  claim result >= 0

  map.entry_list().sum(entry => Int.max_value() - entry.value.edition)
}

spec fn has_either(pairs: Set<RegionPair>, a: Region, b: Region) -> Bool {
  pairs.has((a, b)) or pairs.has((b, a))
}
