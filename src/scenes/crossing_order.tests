// The order of a region's CROSS lines changes no reply.
import server/scenarios
import ./protocol { moved }
import ./running { send, sign_in, with_server }

with scenarios

fn forward_or_reversed(lines: [Text], is_reversed: Bool) -> Text {
  if is_reversed { lines.reversed().join("") } else { lines.join("") }
}

test "after a border is changed back, the plan is the same in any order of the CROSS lines" {
  reversed = each(0..8)  // It has a bit for each region.
  with_server(() => {
    sign_in("publisher")
    for edition, (ab, to_c) in [(1, 1), (2, 2), (2, 1)] {
      a = forward_or_reversed(["CROSS b t {ab} 0\n", "CROSS c t {to_c} 0\n"], (reversed & 1) != 0)
      b = forward_or_reversed(["CROSS a t {ab} 0\n", "CROSS c t {to_c} 0\n"], (reversed & 2) != 0)
      c = forward_or_reversed(["CROSS a t {to_c} 0\n", "CROSS b t {to_c} 0\n"], (reversed & 4) != 0)
      request = "PUBLISH {edition + 1}\nREGION a\n{a}REGION b\n{b}REGION c\n{c}END\n"
      expect send("publisher", request) == "OK\n"
    }

    expect send("hiker", "PLAN\nHAVE a 1\nHAVE b 1\nHAVE c 1\nWANT a 2\nEND\n")
      == "OK 1\nGROUP 1\n{moved("a 1 3", "")}{moved("b 1 3", "", "forced a t 2 0")}END\n"
  })
}

fn two_trails(edition: Int, trails: [Str]) -> Text {
  "PUBLISH {edition}\n"
    + "REGION a\n{trails.map(trail => "CROSS b {trail} {edition} 0\n").join("")}"
    + "REGION b\n{trails.map(trail => "CROSS a {trail} {edition} 0\n").join("")}"
    + "END\n"
}

test "a reply names the first trail by name, and an edition can be sent again in another order" {
  with_server(() => {
    sign_in("publisher")
    for trails in [["west"[..], "east"], ["east", "west"]] {
      for edition in 1..=2 {
        expect send("publisher", two_trails(edition, trails)) == "OK\n"
      }

      expect send("hiker", "PLAN\nHAVE a 1\nHAVE b 1\nWANT a\nEND\n")
        == "OK 1\nGROUP 1\n{moved("a 1 2", "")}{moved("b 1 2", "", "forced a east 2 0")}END\n"
      expect send("hiker", "PLAN\nHAVE a 1\nHAVE b 2\nEND\n") == "ERR torn a b east 1 0\n"
    }
  })
}

test "neighbors and trails go in ASCII order, and then latitudes and longitudes as numbers" {
  (first, second) = each(
    ("n-1 t 0 0", "n0 a 0 0"),
    ("n10 t 0 0", "n9 t 0 0"),
    ("n9 t-z 5 5", "n9 t0 0 0"),
    ("n9 t 9 5", "n9 t 10 0"),
    ("n9 t -2 0", "n9 t -1 0"),
    ("n9 t 0 9", "n9 t 0 10"),
  )

  crossings = forward_or_reversed(["CROSS {first}\n", "CROSS {second}\n"], each(false, true))
  neighbors = ["n-1", "n0", "n10", "n9"]
  with_server(() => {
    sign_in("publisher")
    regions = neighbors.map(name => "REGION {name}\n").join("")
    expect send("publisher", "PUBLISH 1\nREGION a\n{crossings}END\n") == "OK\n"
    expect send("publisher", "PUBLISH 2\nREGION a\n{regions}END\n") == "OK\n"

    holdings = neighbors.map(name => "HAVE {name} 2\n").join("")
    expect send("hiker", "PLAN\nHAVE a 1\n{holdings}END\n") == "ERR torn a {first}\n"
  })
}

test "a torn edition is told its first crossing in stored order, and the connection carries on" {
  with_server(() => {
    sign_in("publisher")
    expect send("publisher", "PUBLISH 1\nREGION a\nREGION b\nEND\n") == "OK\n"
    crossings = "CROSS b west 1 0\nCROSS b east 10 0\nCROSS b east 9 0\n"
    expect send("publisher", "PUBLISH 2\nREGION a\n{crossings}END\n") == "ERR torn a b east 9 0\n"
    expect send("publisher", "LIST\n") == "OK 1\nREGION a 1\nREGION b 1\nEND\n"
  })
}
