// With REUSE, a group copies from its own regions.
import tasks
import server/scenarios { write_bytes }
import ./atlases { publish_large_moor }
import ./protocol { copied, large_pieces, listed, moved, supplied }
import ./running {
  expect_one_group, expect_reuse, is_closed_after, put_pieces, send, sign_in, with_server,
}

with scenarios

// Ridge's first two editions are those of README.md's example, and its third reroutes the trail to
// valley. Lake and sea are apart.
fn with_lettered_atlas(scenario: fn()) {
  with_server(() => {
    sign_in("publisher")
    put_pieces("A B C D E F G H S X Y")
    for at, edition in [
      "REGION ridge\nCROSS valley path 1 0\n{listed("A B C D")}"
        + "REGION valley\nCROSS ridge path 1 0\n{listed("E F")}"
        + "REGION lake\n{listed("G H")}",
      "REGION ridge\nCROSS valley path 1 0\n{listed("A X B C D")}",
      "REGION ridge\nCROSS valley path 3 0\n{listed("A X B C Y")}"
        + "REGION valley\nCROSS ridge path 3 0\n{listed("Y D F")}"
        + "REGION lake\n{listed("G A Y")}",
      "REGION sea\n{listed("S S S S S")}",
    ] {
      expect send("publisher", "PUBLISH {at + 1}\n{edition}END\n") == "OK\n"
    }

    scenario()
  })
}

// Editions 1 and 2 each reroute the trail between a, whose one piece is "x", and b, which has none.
fn with_empty_neighbor(scenario: fn()) {
  with_server(() => {
    sign_in("publisher")
    put_pieces("x")
    for edition in 1..=2 {
      a = "REGION a\nCROSS b t {edition} 0\n{listed("x")}"
      b = "REGION b\nCROSS a t {edition} 0\n"
      expect send("publisher", "PUBLISH {edition}\n{a}{b}END\n") == "OK\n"
    }

    scenario()
  })
}

test "with REUSE, the held edition's pieces are copied, and only the new one is sent" {
  with_lettered_atlas(() => {
    lines = "HAVE ridge 1\nWANT ridge 2\n"
    plan = "OK 1\nGROUP 1\n{moved("ridge 1 2", "A X B C D")}"
    steps = copied("ridge 0 1 ridge 1 0", "A")
      + supplied("ridge", 1, "X")
      + copied("ridge 2 3 ridge 1 1", "B C D")
    expect_reuse(lines, "{plan}COST 500 1\n", "{steps}READY 1\n")
    expect send("hiker", "UPDATE\n{lines}END\n")
      == "{plan}{supplied("ridge", 0, "A X B C D")}READY 1\nEND\n"
  })
}

test "a group copies from its own regions and from what a GOT counts, but not from another group" {
  with_lettered_atlas(() => {
    (got, cost, for_ridge) = each(
      (
        "",
        "1500 2",
        copied("ridge 0 1 ridge 1 0", "A")
          + supplied("ridge", 1, "X")
          + copied("ridge 2 2 ridge 1 1", "B C")
          + supplied("ridge", 4, "Y"),
      ),
      ("GOT ridge 3 3\n", "1000 1", copied("ridge 3 1 ridge 1 2", "C") + supplied("ridge", 4, "Y")),
      ("GOT ridge 3 5\n", "0 0", ""),
    )

    expect_reuse(
      "HAVE ridge 1\nHAVE valley 1\nHAVE lake 1\nWANT ridge\nWANT lake\n{got}",
      "OK 2\nGROUP 1\n"
        + moved("ridge 1 3", "A X B C Y")
        + moved("valley 1 3", "Y D F", "forced ridge path 3 0")
        + "COST {cost}\nGROUP 2\n{moved("lake 1 3", "G A Y")}COST 2000 2\n",
      for_ridge
        + copied("valley 0 1 ridge 3 4", "Y")
        + copied("valley 1 1 ridge 1 3", "D")
        + copied("valley 2 1 valley 1 1", "F")
        + "READY 1\n"
        + copied("lake 0 1 lake 1 0", "G")
        + supplied("lake", 1, "A Y")
        + "READY 2\n",
    )
  })
}

test "a download that was overtaken by a newer edition is reused" {
  with_lettered_atlas(() => {
    plan = "OK 1\nGROUP 1\n{moved("ridge - 3", "A X B C Y")}"
    expect_reuse(
      "WANT ridge\nGOT ridge 2 3\n",
      "{plan}COST 2000 2\n",
      "{copied("ridge 0 3 ridge 2 0", "A X B")}{supplied("ridge", 3, "C Y")}READY 1\n",
    )

    whole = "{supplied("ridge", 0, "A X B C Y")}READY 1\n"
    for ignored in ["GOT ridge 4 1", "GOT ridge 9 9", "GOT lake 3 3", "GOT lake 3 4"] {
      expect_reuse("WANT ridge\n{ignored}\n", "{plan}COST 4500 5\n", whole)
    }

    expect send("hiker", "PLAN\nWANT ridge\nGOT ridge 3 6\nEND\n") == "{plan}END\n"
    expect send("hiker", "UPDATE\nWANT ridge\nGOT ridge 2 6\nEND\n") == "{plan}{whole}END\n"
  })
}

test "a piece that repeats is sent once, and a COPY doesn't read what it writes" {
  with_lettered_atlas(() => {
    expect_reuse(
      "WANT sea\n",
      "OK 1\nGROUP 1\n{moved("sea - 4", "S S S S S")}COST 1000 1\n",
      supplied("sea", 0, "S")
        + copied("sea 1 1 sea 4 0", "S")
        + copied("sea 2 2 sea 4 0", "S S")
        + copied("sea 4 1 sea 4 0", "S")
        + "READY 1\n",
    )
  })
}

test "with REUSE, a plan may still be empty or refused" {
  with_lettered_atlas(() => {
    expect_reuse("HAVE lake 3\nWANT lake\n", "OK 0\n", "")
    command = each("PLAN", "UPDATE")
    expect send("hiker", "{command}\nREUSE\nHAVE ridge 3\nHAVE valley 1\nEND\n")
      == "ERR torn ridge valley path 3 0\n"
    for lines in [
      "REUSE\nWANT sea\nREUSE",
      "REUSE ridge",
      "REUSE\nWANT ridge\nGOT ridge 2 6",
      "REUSE\nWANT sea\nWANT ridge\nGOT ridge 3 6",
      "REUSE\nHAVE ridge 1\nWANT ridge\nGOT ridge 1 5",
    ] {
      expect is_closed_after("{command}\n{lines}\nEND\n", "ERR bad\n")
    }
  })
}

test "an edition that appears during a download doesn't change what its COST promised" {
  with_lettered_atlas(() => {
    publish_large_moor(5)

    request = "UPDATE\nREUSE\nWANT moor\nWANT lake\nGOT lake 6 {each(2, 3)}\nEND\n"
    start = scenarios.write_bytes_until("slow", request, 0s, _ => true).bytes().utf8_lossy()
    scenarios.wait(1s)
    expect send("publisher", "PUBLISH 6\nREGION lake\n{listed("G A")}END\n") == "OK\n"

    expect not start.contains("READY")
    expect start + send("slow", "")
      == "OK 2\nGROUP 1\n{moved("moor - 5", large_pieces)}COST 196608 3\n"
        + "GROUP 2\n{moved("lake - 3", "G A Y")}COST 3000 3\n"
        + "{supplied("moor", 0, large_pieces)}READY 1\n{supplied("lake", 0, "G A Y")}READY 2\nEND\n"
  })
}

test "hikers who reuse pieces at once are each told to copy only what they have" {
  with_lettered_atlas(() => {
    requests = ["", "HAVE ridge 1\n", "HAVE ridge 2\n", "GOT ridge 2 2\n", "GOT ridge 3 4\n"].map(
      line => "UPDATE\nREUSE\n{line}WANT ridge\nWANT sea\nEND\n"
    )
    alone = requests.map(request => send("hiker", request))
    together =
      simulate(only: [], () => tasks.map_index(requests.size, i => send("hiker-{i}", requests[i])))
    expect together == alone and Set.of(alone).size == requests.size
  })
}

test "an unknown region or a torn map is reported before a GOT that counts too many pieces" {
  request = each("UPDATE", "UPDATE\nREUSE", "PLAN\nREUSE") + "\nWANT a\nGOT a 2 2\n"
  with_empty_neighbor(() => {
    expect send("hiker", "{request}WANT z\nEND\n") == "ERR unknown z\n"
    expect send("hiker", "{request}HAVE a 1\nHAVE b 2\nEND\n") == "ERR torn a b t 1 0\n"
    reply = write_bytes("hiker", "{request}END\n", 10s)
    expect reply.bytes() == "ERR bad\n" and reply.is_closed()
  })
}

test "a region with no pieces costs nothing, and may force one that's all copied" {
  with_empty_neighbor(() => {
    expect_one_group(
      "HAVE a 1\nHAVE b 1\nWANT b\n",
      moved("b 1 2", "") + moved("a 1 2", "x", "forced b t 2 0"),
      "0 0",
      copied("a 0 1 a 1 0", "x"),
    )
    expect_one_group("WANT b\n", moved("b - 2", ""), "0 0", "")
  })
}
