import ./maps { Edition }
import ./samples { map_of, publish, row_of_three }

// Returns the regions' editions after mending.
fn mended(
  atlas: Atlas,
  editions: [(Region, Edition)],
  look_ahead_limit: Size = max_look_aheads,
) -> List<Edition> {
  var map = map_of(atlas, editions)
  mend(atlas, edit map, look_ahead_limit)
  map.map((_, revision) => revision.edition)
}

test "a joined map is left alone, however old it is" {
  var atlas = row_of_three()
  publish(edit atlas, [("a", [("b", 2)]), ("b", [("a", 2), ("c", 1)])])
  expect mended(atlas, [("a", 1), ("b", 1), ("c", 1)]) == [1, 1, 1]
}

test "a neighbor moves only as far as it has to" {
  var atlas = row_of_three()
  publish(edit atlas, [("a", [("b", 2)]), ("b", [("a", 2), ("c", 1)])])
  publish(edit atlas, [("b", [("a", 2), ("c", 3)]), ("c", [("b", 3)])])
  expect mended(atlas, [("a", 2), ("b", 1), ("c", 1)]) == [2, 2, 1]
}

test "mismatches are followed outward, but not through a region that isn't held" {
  var atlas = row_of_three()
  publish(edit atlas, [("b", [("a", 1), ("c", 2)]), ("c", [("b", 2)])])
  publish(edit atlas, [("a", [("b", 3)]), ("b", [("a", 3), ("c", 2)])])
  expect mended(atlas, [("a", 3), ("b", 1), ("c", 1)]) == [3, 3, 2]
  expect mended(atlas, [("a", 3), ("c", 1)]) == [3, 1]
}

test "a trail that was closed moves the neighbor that still has it" {
  var atlas = row_of_three()
  publish(edit atlas, [("b", [("a", 1)]), ("c", [])])
  publish(edit atlas, [("a", []), ("b", [])])
  expect mended(atlas, [("a", 3), ("b", 1), ("c", 1)]) == [3, 3, 2]
}

test "a detour that was undone is skipped, unless the region has no look aheads left" {
  var atlas = row_of_three()
  publish(edit atlas, [("b", [("a", 1), ("c", 2)]), ("c", [("b", 2)])])
  publish(edit atlas, [("a", [("b", 3)]), ("b", [("a", 3), ("c", 2)])])
  publish(edit atlas, [("b", [("a", 3), ("c", 1)]), ("c", [("b", 1)])])
  expect mended(atlas, [("a", 3), ("b", 1), ("c", 1)]) == [3, 4, 1]
  expect mended(atlas, [("a", 3), ("b", 1), ("c", 1)], look_ahead_limit: 1) == [3, 4, 1]
  expect mended(atlas, [("a", 3), ("b", 1), ("c", 1)], look_ahead_limit: 0) == [3, 3, 2]
}

test "each region has look aheads of its own" {
  var look_aheads = LookAheads { limit: 2 }
  for region in [Region("a"), "b"] {
    for count in 1..=4 { expect look_aheads.take_one(region) == (count <= 2) }
  }
}
