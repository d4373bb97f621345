import ./samples { crossing_at, revision_of }

fn tear_between(west: Revision, east: Revision) -> Tear? {
  var map: TrailMap = Map()
  map["west"] = west
  map["east"] = east
  find_tear(map)
}

test "neighbors join if they list the same crossings, in any order and of any edition" {
  west = revision_of(1, [("east", 1), ("east", 2)])
  expect tear_between(west, revision_of(7, [("west", 2), ("west", 1)])) is none
}

test "a trail may lead off the map" {
  expect tear_between(revision_of(1, [("north", 1)]), revision_of(1, [("north", 2)])) is none
}

test "a crossing that only one side has is a tear, whichever side that is" {
  expect tear_between(revision_of(1, [("east", 1)]), revision_of(1, []))
    == Tear { region: "west", neighbor: "east", crossing: crossing_at(1) }
  expect tear_between(revision_of(1, [("east", 1)]), revision_of(1, [("west", 1), ("west", 2)]))
    == Tear { region: "east", neighbor: "west", crossing: crossing_at(2) }
}

test "a crossing matches only if its trail and both of its coordinates do" {
  here = crossing_at(1)
  other = each(
    Crossing { ..here, trail: "track" },
    Crossing { ..here, latitude: 2 },
    Crossing { ..here, longitude: 1 },
  )

  var borders: Borders = Map()
  borders["west"] = Set.of([other])
  east = Revision { edition: 1, borders: Frozen.of(borders) }
  expect tear_between(revision_of(1, [("east", 1)]), east) is not none
}
