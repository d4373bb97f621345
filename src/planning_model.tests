// Tries plans on random histories, against a model that searches every choice of editions. The
// model numbers its regions, and calls none of the planner's code.
import random
import ./atlas { Atlas }
import ./groups { Group }
import ./maps { Edition, Latitude, Region }
import ./mending
import ./planning { Request, Wish }
import ./samples { crossing_at, map_of, publish }

const names: List<Region> = ["a", "b", "c", "d", "e"]
const edition_count = 8

// One edition of the whole atlas. `crossings[a][b]` has the latitudes on that border, in order.
data Survey { is_revised: List<Bool>, crossings: List<List<List<Latitude>>> }

// The edition of each region, or 0 for one that isn't held.
type Device = List<Int>

// `surveys[0]` is the empty world before the first edition.
data History { surveys: List<Survey> }

// With `has_undoing`, a border may go back to crossings that it had before. With `has_latecomers`,
// a region may be published late or never, while its neighbors' trails already lead to it.
fn random_history(edit rng: random.Rng, has_undoing: Bool, has_latecomers: Bool) -> History {
  first_editions = List.filled_by(names.size, _ => {
    if has_latecomers and rng.below(2) == 0 { 2 + rng.below(edition_count) } else { 1 }
  })

  var crossings = List.filled(names.size, List.filled(names.size, List<Latitude>()))
  var surveys: List<Survey> = [Survey { is_revised: List.filled(names.size, false), crossings }]
  for edition in 1..=edition_count {
    var is_revised = first_editions.map(first => edition == first or rng.below(8) == 0)
    for _ in 0..1 + rng.below(2) {
      a = rng.below(names.size)
      b = (a + 1 + rng.below(names.size - 1)) % names.size
      choices: List<List<Latitude>> = if has_undoing {
        [[], [1], [2], [1, 2]]
      } else {
        [[edition], [0, edition]]
      }

      crossings[a][b] = choices[rng.below(choices.size)]
      crossings[b][a] = crossings[a][b]
      is_revised[a] = true
      is_revised[b] = true
    }

    for region, first in first_editions {
      if edition < first { is_revised[region] = false }
    }

    surveys.push(Survey { is_revised, crossings })
  }

  History { surveys }
}

fn History.published(self) -> Atlas {
  var atlas = Atlas()
  for survey in @surveys[1..] {
    var revised = List<(Region, List<(Region, Latitude)>)>()
    for a, name in names {
      if not survey.is_revised[a] { continue }
      var crossings = List<(Region, Latitude)>()
      for b, neighbor in names {
        for latitude in survey.crossings[a][b] { crossings.push((neighbor, latitude)) }
      }

      revised.push((name, crossings))
    }

    publish(edit atlas, revised)
  }

  atlas
}

fn History.editions_of(self, region: Int) -> List<Int> {
  List
    .filled_by(@surveys.size, edition => Int(edition))
    .filter(edition => @surveys[edition].is_revised[region])
}

fn History.border(self, device: Device, a: Int, b: Int) -> List<Latitude> {
  @surveys[device[a]].crossings[a][b]
}

fn History.is_joined(self, device: Device) -> Bool {
  for a in 0..names.size {
    for b in 0..a {
      if device[a] > 0 and device[b] > 0 and @border(device, a, b) != @border(device, b, a) {
        return false
      }
    }
  }

  true
}

// Every joined device that has the same regions as `least`, at those editions or later.
fn History.joined_from(self, least: Device) -> List<Device> {
  var devices: List<Device> = [[]]
  for region, lowest in least {
    editions: List<Int> = if lowest == 0 {
      [0]
    } else {
      @editions_of(region).filter(edition => edition >= lowest)
    }

    devices = devices.flat_map(device => editions.map(edition => device + [edition]))
  }

  devices.filter(device => @is_joined(device))
}

fn number_of(region: Region) -> Int { names.find(region) else panic("no such region") }

// `chosen` has a bit for each group that's switched on.
fn switched_on(held: Device, groups: [Group], chosen: Int) -> Device {
  var device = copy held
  for at, group in groups {
    if (chosen >> at) % 2 == 0 { continue }
    for region, move in group { device[number_of(region)] = move.to.edition }
  }

  device
}

// `least` has the lowest edition of each region that would satisfy the hiker.
fn check_plan(history: History, held: Device, least: Device, groups: [Group]) -> Device {
  for chosen in 0..1 << groups.size { expect history.is_joined(switched_on(held, groups, chosen)) }

  after = switched_on(held, groups, (1 << groups.size) - 1)
  expect history.joined_from(least).has(after)

  for region, name in names {
    expect groups.count(group => group.has(name))
      == if after[region] > held[region] { 1 } else { 0 }
  }

  for group in groups {
    check_reasons(history, held, least, group)

    // No part of a group could have been a group by itself.
    singles = group.map((region, move) => Map.of_pairs([(region, move)]))
    everything = (1 << singles.size) - 1
    for part in 1..everything {
      expect not (history.is_joined(switched_on(held, singles, part))
        and history.is_joined(switched_on(held, singles, everything - part)))
    }
  }

  after
}

fn check_reasons(history: History, held: Device, least: Device, group: Group) {
  after = switched_on(held, [group], 1)
  var earlier = Set<Region>()
  for name, move in group {
    region = number_of(name)
    expect (move.reason is :wished) == (least[region] > held[region])
    if move.reason is :forced(by, crossing) {
      expect earlier.has(by) and crossing == crossing_at(crossing.latitude)
      expect history.border(after, number_of(by), region).has(crossing.latitude)
        != history.border(held, region, number_of(by)).has(crossing.latitude)
    }

    earlier.add(name)
  }
}

fn check_smallest(history: History, least: Device, after: Device) {
  for other in history.joined_from(least) {
    for region in 0..names.size { expect after[region] <= other[region] }
  }
}

// After `done` groups, wishing for the remaining moves' editions gives just the remaining groups.
fn check_resuming(atlas: Atlas, first: Request, groups: [Group], done: Size) {
  var request = Request { holdings: first.holdings }
  for at, group in groups {
    for region, move in group {
      if at < done {
        request.holdings[region] = move.to.edition
      } else {
        request.wishes[region] = :at_least(move.to.edition)
      }
    }
  }

  expect planning.plan(atlas, request).map(revisions_in) == groups[done..].map(revisions_in)
}

fn revisions_in(group: Group) -> List<(Region, Int)> {
  group.map((region, move) => (region, Int(move.to.edition))).sorted()
}

test "plans obey the rules, and are the smallest if no border was ever changed back" (
  seed: u64,
  has_undoing: Bool,
  has_latecomers: Bool,
) {
  var rng = random.new(seed)
  history = random_history(edit rng, has_undoing, has_latecomers)
  atlas = history.published()
  for _ in 0..10 {
    var request = Request {}
    var held: Device = List.filled(names.size, 0), least: Device = List.filled(names.size, 0)
    for region, name in names {
      editions = history.editions_of(region)
      if editions.is_empty() { continue }
      if rng.below(5) > 0 {
        // Early editions leave the most to do, and join more often.
        held[region] = editions[min(rng.below(editions.size), rng.below(editions.size))]
        request.holdings[name] = held[region]
      }

      least[region] = held[region]
      if rng.below(3) == 0 {
        is_newest = rng.below(2) == 0
        edition = editions[if is_newest { editions.size - 1 } else { rng.below(editions.size) }]
        request.wishes[name] = if is_newest { :newest } else { :at_least(edition) }
        least[region] = max(held[region], edition)
      }
    }

    if not history.is_joined(held) {
      expect planning.plan(atlas, request) fails :torn(_)
      continue
    }

    groups = planning.plan(atlas, request)
    after = check_plan(history, held, least, groups)
    check_resuming(atlas, request, groups, rng.below(groups.size + 1))
    if not has_undoing { check_smallest(history, least, after) }
  }
}

fn shuffled<T: Copy + Owned>(edit rng: random.Rng, by_region: Map<Region, T>) -> Map<Region, T> {
  var regions = by_region.keys()
  rng.shuffle(edit regions)
  Map.of(regions, region => (region, by_region[region]))
}

test "a request's lines can come in any order, and give the same groups" (
  seed: u64,
  has_latecomers: Bool,
) {
  var rng = random.new(seed)
  for _ in 0..10 {
    history = random_history(edit rng, has_undoing: true, has_latecomers)
    atlas = history.published()
    for _ in 0..10 {
      // The device was last updated in full as of one edition, so it's joined.
      var request = Request {}
      updated = 1 + rng.below(3)
      for region, name in names {
        editions = history.editions_of(region)
        if editions.last_where(edition => edition <= updated) is some(held) {
          request.holdings[name] = held
        }

        if rng.below(3) == 0 {
          request.wishes[name] = :at_least(rng.choice(editions) else continue)
        }
      }

      reordered = Request {
        holdings: shuffled(edit rng, request.holdings),
        wishes: shuffled(edit rng, request.wishes),
      }

      expect planning.plan(atlas, reordered).map(revisions_in).sorted()
        == planning.plan(atlas, request).map(revisions_in).sorted()
    }
  }
}

// These histories are too short to use up a real plan's look aheads.
test "with few look aheads or none, mending still joins, and is the smallest without undoing" (
  seed: u64,
  has_undoing: Bool,
  has_latecomers: Bool,
) {
  var rng = random.new(seed)
  history = random_history(edit rng, has_undoing, has_latecomers)
  atlas = history.published()
  for look_ahead_limit in 0..3 {
    least: Device =
      List.filled_by(names.size, region => rng.choice(history.editions_of(region)) else 0)
    editions = names.filter_map(name => (name, try Edition.of(least[number_of(name)])))
    var map = map_of(atlas, editions)
    mending.mend(atlas, edit map, look_ahead_limit)

    after: Device = names.map(name => Int(map.get(name)?.edition else 0))
    expect history.joined_from(least).has(after)
    if not has_undoing { check_smallest(history, least, after) }
  }
}

test "a region can be held or wished for at just the editions that revised it" (seed: u64) {
  var rng = random.new(seed)
  history = random_history(edit rng, has_undoing: true, has_latecomers: true)
  atlas = history.published()
  for region, name in names {
    editions = history.editions_of(region)
    newest = Request { wishes: Map.of_pairs([(name, Wish.newest)]) }
    if editions.last() is some(last) {
      expect planning.plan(atlas, newest).map(revisions_in) == [[(name, last)]]
    } else {
      expect planning.plan(atlas, newest) fails :unknown(unknown, none) and unknown == name
    }

    for edition in 1..=edition_count + 1 {
      holding = Request { holdings: Map.of_pairs([(name, Edition(edition))]) }
      wishing = Request { wishes: Map.of_pairs([(name, Wish.at_least(edition))]) }
      if editions.has(edition) {
        expect planning.plan(atlas, holding).is_empty()
        expect planning.plan(atlas, wishing).map(revisions_in) == [[(name, edition)]]
      } else {
        for request in [holding, wishing] {
          expect planning.plan(atlas, request) fails :unknown(unknown, some(at))
            and (unknown, at) == (name, edition)
        }
      }
    }
  }
}

test "the random histories have trails to regions that come late, and that never come" {
  var rng = random.new(1), late_count = 0, never_count = 0
  for _ in 0..100 {
    history = random_history(edit rng, has_undoing: false, has_latecomers: true)
    for region in 0..names.size {
      first = history.editions_of(region).first()
      is_led_to = history.surveys[..first else history.surveys.size].any(survey => {
        any other, is_revised in survey.is_revised {
          is_revised and not survey.crossings[other][region].is_empty()
        }
      })

      if is_led_to and first is none { never_count += 1 } else if is_led_to { late_count += 1 }
    }
  }

  expect late_count >= 50 and never_count >= 10
}
