// With REUSE, a group also copies from its neighbors.
import server/scenarios
import ./protocol { copied, listed, moved, supplied }
import ./running {
  expect_one_group, expect_reuse, is_closed_after, put_pieces, send, sign_in, with_server,
}

with scenarios

// A trail runs from ridge through valley to col, and none leads to lake.
fn with_neighbors(scenario: fn()) {
  with_server(() => {
    sign_in("publisher")
    put_pieces("A B C D E F G H")
    for at, edition in [
      "REGION ridge\nCROSS valley path 1 0\n{listed("A B C D")}"
        + "REGION valley\nCROSS ridge path 1 0\nCROSS col path 2 0\n{listed("C D E F")}"
        + "REGION col\nCROSS valley path 2 0\n{listed("F C G")}"
        + "REGION lake\n{listed("E H")}",
      "REGION valley\nCROSS ridge path 1 0\nCROSS col path 2 0\n{listed("D B E G G")}",
      "REGION ridge\nCROSS valley path 3 0\n{listed("A B F H")}"
        + "REGION valley\nCROSS ridge path 3 0\nCROSS col path 2 0\n{listed("D B E G G")}",
    ] {
      expect send("publisher", "PUBLISH {at + 1}\n{edition}END\n") == "OK\n"
    }

    scenario()
  })
}

test "a new region copies the pieces that it shares with a held neighbor, but only with REUSE" {
  with_neighbors(() => {
    lines = "HAVE ridge 1\nWANT valley 1\n"
    move = moved("valley - 1", "C D E F")
    steps = copied("valley 0 2 ridge 1 2", "C D") + supplied("valley", 2, "E F")
    expect_one_group(lines, move, "2000 2", steps)
    expect send("hiker", "UPDATE\n{lines}END\n")
      == "OK 1\nGROUP 1\n{move}{supplied("valley", 0, "C D E F")}READY 1\nEND\n"
  })
}

test "neighbors go by name, in whatever order they're listed, and lake isn't one" {
  with_neighbors(() => {
    for order in [
      "ridge col lake",
      "ridge lake col",
      "col ridge lake",
      "col lake ridge",
      "lake ridge col",
      "lake col ridge",
    ] {
      expect_one_group(
        order.words().map(region => "HAVE {region} 1\n").join("") + "WANT valley 1\n",
        moved("valley - 1", "C D E F"),
        "1000 1",
        copied("valley 0 1 col 1 1", "C")
          + copied("valley 1 1 ridge 1 3", "D")
          + supplied("valley", 2, "E")
          + copied("valley 3 1 col 1 0", "F"),
      )
    }
  })
}

test "neighbors come after the held edition, and before what the reply has copied" {
  with_neighbors(() => {
    expect_one_group(
      "HAVE ridge 1\nHAVE valley 1\nHAVE col 1\nWANT valley 2\n",
      moved("valley 1 2", "D B E G G"),
      "0 0",
      copied("valley 0 1 valley 1 1", "D")
        + copied("valley 1 1 ridge 1 1", "B")
        + copied("valley 2 1 valley 1 2", "E")
        + copied("valley 3 1 col 1 2", "G")
        + copied("valley 4 1 col 1 2", "G"),
    )
  })
}

test "neighbors come after what a GOT counts, and a GOT for a neighbor is ignored" {
  with_neighbors(() => {
    lines = "HAVE ridge 1\nWANT valley 2\nGOT valley 1 2\n"
    for ignored in ["", "GOT ridge 3 9\n", "GOT ridge 1 1\n"] {
      expect_one_group(
        lines + ignored,
        moved("valley - 2", "D B E G G"),
        "2000 2",
        copied("valley 0 1 valley 1 1", "D")
          + copied("valley 1 1 ridge 1 1", "B")
          + supplied("valley", 2, "E G")
          + copied("valley 4 1 valley 2 3", "G"),
      )
    }

    expect is_closed_after("UPDATE\nREUSE\n{lines}GOT valley 2 1\nEND\n", "ERR bad\n")
  })
}

test "any of a group's regions copies from any of its neighbors" {
  with_neighbors(() => {
    expect_one_group(
      "HAVE valley 2\nHAVE ridge 1\nHAVE col 1\nHAVE lake 1\nWANT ridge\n",
      moved("ridge 1 3", "A B F H") + moved("valley 2 3", "D B E G G", "forced ridge path 3 0"),
      "1000 1",
      copied("ridge 0 2 ridge 1 0", "A B")
        + copied("ridge 2 1 col 1 0", "F")
        + supplied("ridge", 3, "H")
        + copied("valley 0 5 valley 2 0", "D B E G G"),
    )
  })
}

test "a region is no source unless it's held, and a crossing leads to it" {
  with_neighbors(() => {
    for (lines, region, letters) in [
      ("HAVE col 1\nWANT ridge 1\n", "ridge", "A B C D"),
      ("WANT valley 1\n", "valley", "C D E F"),
    ] {
      move = moved("{region} - 1", letters)
      expect_one_group(lines, move, "4000 4", supplied(region, 0, letters))
    }
  })
}

test "a neighbor that another group moves is no source, until that group has been switched on" {
  with_neighbors(() => {
    col = moved("col - 1", "F C G")
    valley = moved("valley 1 2", "D B E G G")
    for_col = supplied("col", 0, "F C G")
    for_valley = copied("valley 0 1 valley 1 1", "D")
      + supplied("valley", 1, "B")
      + copied("valley 2 1 valley 1 2", "E")
      + supplied("valley", 3, "G")
      + copied("valley 4 1 valley 2 3", "G")
    expect_reuse(
      "HAVE valley 1\nWANT valley 2\nWANT col\n",
      "OK 2\nGROUP 1\n{valley}COST 2000 2\nGROUP 2\n{col}COST 3000 3\n",
      "{for_valley}READY 1\n{for_col}READY 2\n",
    )
    expect_reuse(
      "HAVE valley 1\nWANT col\nWANT valley 2\n",
      "OK 2\nGROUP 1\n{col}COST 3000 3\nGROUP 2\n{valley}COST 2000 2\n",
      "{for_col}READY 1\n{for_valley}READY 2\n",
    )

    steps = supplied("col", 0, "F C") + copied("col 2 1 valley 2 3", "G")
    expect_one_group("HAVE valley 2\nWANT col\nWANT valley 2\n", col, "2000 2", steps)
  })
}

test "with REUSE, even a refusal is the same in whatever order the holdings are listed" {
  with_neighbors(() => {
    (first, second, for_first, for_second) = each(
      ("ridge 3", "valley 1", "torn ridge valley path 3 0", "torn valley ridge path 1 0"),
      ("col 2", "moor 1", "unknown col 2", "unknown moor 1"),
    )

    in_order = "HAVE {first}\nHAVE {second}\nEND\n"
    reversed = "HAVE {second}\nHAVE {first}\nEND\n"
    for command in ["PLAN", "UPDATE"] {
      expect send("hiker", "{command}\nREUSE\n{in_order}") == "ERR {for_first}\n"
      expect send("hiker", "{command}\nREUSE\n{reversed}") == "ERR {for_first}\n"
      expect send("hiker", "{command}\n{reversed}") == "ERR {for_second}\n"
    }
  })
}
