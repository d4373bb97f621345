import ./samples { publish, row_of_three }

// Plans for the newest editions of `wishes`, and returns a line for each group.
fn planned(atlas: Atlas, holdings: [(Region, Edition)], wishes: [Region]) -> List<Text> {
  request = Request {
    holdings: Map.of(holdings, holding => holding),
    wishes: Map.of(wishes, region => (region, Wish.newest)),
  }

  plan(atlas, request).map(describe)
}

fn describe(group: Group) -> Text {
  moves = group.map((region, move) => match move.reason {
    :wished => "{region}{move.to.edition}"
    :forced(by, crossing) => "{region}{move.to.edition} by {by} at {crossing.latitude}"
  })

  moves.join(", ")
}

// Edition 2 reroutes both of b's borders.
fn rerouted() -> Atlas {
  var atlas = row_of_three()
  publish(edit atlas, [("a", [("b", 2)]), ("b", [("a", 2), ("c", 3)]), ("c", [("b", 3)])])
  atlas
}

const first_editions: List<(Region, Edition)> = [("a", 1), ("b", 1), ("c", 1)]

test "each extra region comes with the crossing that forced it" {
  expect planned(rerouted(), first_editions, ["a"]) == ["a2, b2 by a at 2, c2 by b at 3"]
}

test "a crossing that was removed is a reason too" {
  var atlas = row_of_three()
  publish(edit atlas, [("a", []), ("b", [("c", 1)])])
  expect planned(atlas, first_editions, ["a"]) == ["a2, b2 by a at 1"]
}

test "neighbors whose border is unchanged are in separate groups" {
  var atlas = row_of_three()
  publish(edit atlas, [("a", [("b", 1)]), ("b", [("a", 1), ("c", 2)]), ("c", [("b", 2)])])
  expect planned(atlas, first_editions, ["a", "b"]) == ["a2", "b2, c2 by b at 2"]
}

test "new regions share a group if they force the same neighbor, and not otherwise" {
  expect planned(rerouted(), [("b", 1)], ["a", "c"]) == ["a2, b2 by a at 2, c2"]
  expect planned(rerouted(), [], ["a", "b", "c"]) == ["a2", "b2", "c2"]
}

test "a wish that's already met moves nothing, even if it names an older edition" {
  expect planned(rerouted(), [("a", 2), ("b", 2)], ["a"]) == []

  var request = Request {}
  request.holdings["a"] = 2
  request.wishes["a"] = :at_least(1)
  expect plan(rerouted(), request).is_empty()
}

test "a wish for an old edition gets a later one if a held neighbor needs that" {
  var request = Request {}
  request.holdings["b"] = 2
  request.wishes["a"] = :at_least(1)
  expect plan(rerouted(), request).map(describe) == ["a2"]
}

test "a region that's published late forces a neighbor that's older than the trail to it" {
  var atlas = row_of_three()
  publish(edit atlas, [("c", [("b", 1), ("d", 2)])])
  expect planned(atlas, first_editions, ["c"]) == ["c2"]
  expect planned(atlas, first_editions, ["d"]) fails :unknown("d", none)

  publish(edit atlas, [("d", [("c", 2)])])
  expect planned(atlas, first_editions, ["c"]) == ["c2"]
  expect planned(atlas, first_editions, ["d"]) == ["d3, c2 by d at 2"]
}

test "a device gets the same plan whichever region it lists first, so it can resume" {
  // The trail from a to d has a detour in editions 2 and 3.
  var atlas = Atlas()
  publish(edit atlas, [
    ("a", [("b", 1), ("c", 1), ("d", 1)]),
    ("b", [("a", 1)]),
    ("c", [("a", 1), ("d", 1)]),
    ("d", [("a", 1), ("c", 1)]),
  ])
  publish(edit atlas, [
    ("a", [("b", 1), ("c", 1), ("d", 2)]),
    ("c", [("a", 1), ("d", 2)]),
    ("d", [("a", 2), ("c", 2)]),
  ])
  publish(edit atlas, [("a", [("b", 1), ("c", 3), ("d", 2)]), ("c", [("a", 3), ("d", 2)])])
  publish(edit atlas, [
    ("a", [("b", 4), ("c", 3), ("d", 1)]),
    ("b", [("a", 4)]),
    ("d", [("a", 1), ("c", 2)]),
  ])

  holdings = first_editions + [(Region("d"), Edition(1))]
  expect planned(atlas, holdings, ["c"]) == ["c3, a3 by c at 3, d2 by c at 2"]
  expect planned(atlas, holdings.reversed(), ["c"]) == ["c3, a3 by c at 3, d2 by c at 2"]
}

test "an unknown region or edition is refused, and so is a torn map" {
  expect planned(rerouted(), [], ["z"]) fails :unknown("z", none)
  expect planned(rerouted(), [("a", 3)], ["a"]) fails :unknown("a", some(3))
  expect planned(rerouted(), [("a", 2), ("b", 1)], ["b"]) fails :torn(_)
}
