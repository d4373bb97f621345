import ./maps { Tear }
import ./samples { borders_of, crossing_at, publish, revision_of }

fn two_neighbors() -> Atlas {
  var atlas = Atlas()
  publish(edit atlas, [("west", [("east", 1)]), ("east", [("west", 1)])])
  atlas
}

test "a rerouted trail has to be published on both sides at once" {
  var atlas = two_neighbors()
  expect publish(edit atlas, [("west", [("east", 2)])]) fails :torn(_)
  expect publish(edit atlas, [("west", [])]) fails :torn(tear)
    and tear == Tear { region: "east", neighbor: "west", crossing: crossing_at(1) }
  expect atlas.edition == 1 and atlas.revision("west", 2) is none

  publish(edit atlas, [("west", [("east", 2)]), ("east", [("west", 2)])])
  expect atlas.revision("west", 1) == revision_of(1, [("east", 1)])
  expect atlas.revision("west", 2) == revision_of(2, [("east", 2)])
}

test "a region can be revised alone if its borders stay as they are" {
  var atlas = two_neighbors()
  publish(edit atlas, [("west", [("east", 1)])])
  expect atlas.newest_editions.all().to_list() == [("east", 1), ("west", 2)]
  expect atlas.revision("east", 2) is none
}

test "a new region has to meet the trails that already lead to it" {
  var atlas = Atlas()
  publish(edit atlas, [("west", [("east", 1)])])
  expect publish(edit atlas, [("east", [])]) fails :torn(_)
  publish(edit atlas, [("east", [("west", 1)])])
}

test "editions are published in order, without gaps" {
  var atlas = two_neighbors()
  expect atlas.publish(each(1, 3), Map()) fails :edition(2)
}

test "the atlas has room for 10,000 regions, which can still be revised" {
  var atlas = Atlas()
  publish(
    edit atlas,
    List.filled_by(10_000, i => (Region("r{i}"), List<(Region, maps.Latitude)>())),
  )
  expect publish(edit atlas, [("another", [])]) fails :full
  publish(edit atlas, [("r7", [])])
}

fn keeps_editions(make_edit: fn(edit Atlas) fails Refusal) -> Bool {
  before = two_neighbors()
  var after = copy before
  make_edit(edit after)
  after.keeps_editions_of(before)
}

test "an edition can be added, but an earlier one can't be changed, extended or taken back" {
  no_borders = Frozen.of(borders_of([]))
  expect keeps_editions(atlas => publish(edit atlas, [("north", [])]))
  expect not keeps_editions(atlas => atlas.borders.put(("west", 1), no_borders))
  expect not keeps_editions(atlas => atlas.borders.put(("north", 1), no_borders))
  expect not keeps_editions(atlas => atlas.borders.remove(("west", 1)))
  expect not keeps_editions(atlas => { atlas.edition = 0 })
}
