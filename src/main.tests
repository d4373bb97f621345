// These tests run the real main on a simulated network, disk and clock.
import tasks
import server/saved_state_disk
import server/scenarios { checkpoint, send_sigterm, write_bytes }
import ./scenes/atlases { publish_large_moor }
import ./scenes/protocol { checksum_of, copied, large_pieces, listed, moved, put_request, supplied }
import ./scenes/running {
  expect_one_group, expect_reuse, is_closed_after, put_pieces, send, sign_in, token, usual_settings,
  with_server,
}

with scenarios

// ## Reusing pieces

fn with_lettered_atlas(scenario: fn()) {
  with_server(() => {
    sign_in("publisher")
    put_pieces("A B C D E F G H S X Y")
    for at, edition in [
      "REGION ridge\nCROSS valley path 1 0\n{listed("A B C D")}"
        + "REGION valley\nCROSS ridge path 1 0\n{listed("E F")}"
        + "REGION lake\n{listed("G H")}",
      "REGION ridge\nCROSS valley path 1 0\n{listed("A X B C D")}",
      "REGION ridge\nCROSS valley path 3 0\n{listed("A X B C Y")}"
        + "REGION valley\nCROSS ridge path 3 0\n{listed("Y D F")}"
        + "REGION lake\n{listed("G A Y")}",
      "REGION sea\n{listed("S S S S S")}",
    ] {
      expect send("publisher", "PUBLISH {at + 1}\n{edition}END\n") == "OK\n"
    }

    scenario()
  })
}

test "with REUSE, the held edition's pieces are copied, and only the new one is sent" {
  with_lettered_atlas(() => {
    lines = "HAVE ridge 1\nWANT ridge 2\n"
    plan = "OK 1\nGROUP 1\n{moved("ridge 1 2", "A X B C D")}"
    steps = copied("ridge 0 1 ridge 1 0", "A")
      + supplied("ridge", 1, "X")
      + copied("ridge 2 3 ridge 1 1", "B C D")
    expect_reuse(lines, "{plan}COST 500 1\n", "{steps}READY 1\n")
    expect send("hiker", "UPDATE\n{lines}END\n")
      == "{plan}{supplied("ridge", 0, "A X B C D")}READY 1\nEND\n"
  })
}

test "a group copies from its own regions and from what a GOT counts, but not from another group" {
  with_lettered_atlas(() => {
    (got, cost, for_ridge) = each(
      (
        "",
        "1500 2",
        copied("ridge 0 1 ridge 1 0", "A")
          + supplied("ridge", 1, "X")
          + copied("ridge 2 2 ridge 1 1", "B C")
          + supplied("ridge", 4, "Y"),
      ),
      ("GOT ridge 3 3\n", "1000 1", copied("ridge 3 1 ridge 1 2", "C") + supplied("ridge", 4, "Y")),
      ("GOT ridge 3 5\n", "0 0", ""),
    )

    expect_reuse(
      "HAVE ridge 1\nHAVE valley 1\nHAVE lake 1\nWANT ridge\nWANT lake\n{got}",
      "OK 2\nGROUP 1\n"
        + moved("ridge 1 3", "A X B C Y")
        + moved("valley 1 3", "Y D F", "forced ridge path 3 0")
        + "COST {cost}\nGROUP 2\n{moved("lake 1 3", "G A Y")}COST 2000 2\n",
      for_ridge
        + copied("valley 0 1 ridge 3 4", "Y")
        + copied("valley 1 1 ridge 1 3", "D")
        + copied("valley 2 1 valley 1 1", "F")
        + "READY 1\n"
        + copied("lake 0 1 lake 1 0", "G")
        + supplied("lake", 1, "A Y")
        + "READY 2\n",
    )
  })
}

test "a download that was overtaken by a newer edition is reused" {
  with_lettered_atlas(() => {
    plan = "OK 1\nGROUP 1\n{moved("ridge - 3", "A X B C Y")}"
    expect_reuse(
      "WANT ridge\nGOT ridge 2 3\n",
      "{plan}COST 2000 2\n",
      "{copied("ridge 0 3 ridge 2 0", "A X B")}{supplied("ridge", 3, "C Y")}READY 1\n",
    )

    whole = "{supplied("ridge", 0, "A X B C Y")}READY 1\n"
    for ignored in ["GOT ridge 4 1", "GOT ridge 9 9", "GOT lake 3 3", "GOT lake 3 4"] {
      expect_reuse("WANT ridge\n{ignored}\n", "{plan}COST 4500 5\n", whole)
    }

    expect send("hiker", "PLAN\nWANT ridge\nGOT ridge 3 6\nEND\n") == "{plan}END\n"
    expect send("hiker", "UPDATE\nWANT ridge\nGOT ridge 2 6\nEND\n") == "{plan}{whole}END\n"
  })
}

test "a piece that repeats is sent once, and a COPY doesn't read what it writes" {
  with_lettered_atlas(() => {
    expect_reuse(
      "WANT sea\n",
      "OK 1\nGROUP 1\n{moved("sea - 4", "S S S S S")}COST 1000 1\n",
      supplied("sea", 0, "S")
        + copied("sea 1 1 sea 4 0", "S")
        + copied("sea 2 2 sea 4 0", "S S")
        + copied("sea 4 1 sea 4 0", "S")
        + "READY 1\n",
    )
  })
}

test "with REUSE, a plan may still be empty or refused" {
  with_lettered_atlas(() => {
    expect_reuse("HAVE lake 3\nWANT lake\n", "OK 0\n", "")
    command = each("PLAN", "UPDATE")
    expect send("hiker", "{command}\nREUSE\nHAVE ridge 3\nHAVE valley 1\nEND\n")
      == "ERR torn ridge valley path 3 0\n"
    for lines in [
      "REUSE\nWANT sea\nREUSE",
      "REUSE ridge",
      "REUSE\nWANT ridge\nGOT ridge 2 6",
      "REUSE\nWANT sea\nWANT ridge\nGOT ridge 3 6",
      "REUSE\nHAVE ridge 1\nWANT ridge\nGOT ridge 1 5",
    ] {
      expect is_closed_after("{command}\n{lines}\nEND\n", "ERR bad\n")
    }
  })
}

test "an edition that appears during a download doesn't change what its COST promised" {
  with_lettered_atlas(() => {
    publish_large_moor(5)

    request = "UPDATE\nREUSE\nWANT moor\nWANT lake\nGOT lake 6 {each(2, 3)}\nEND\n"
    start = scenarios.write_bytes_until("slow", request, 0s, _ => true).bytes().utf8_lossy()
    scenarios.wait(1s)
    expect send("publisher", "PUBLISH 6\nREGION lake\n{listed("G A")}END\n") == "OK\n"

    expect not start.contains("READY")
    expect start + send("slow", "")
      == "OK 2\nGROUP 1\n{moved("moor - 5", large_pieces)}COST 196608 3\n"
        + "GROUP 2\n{moved("lake - 3", "G A Y")}COST 3000 3\n"
        + "{supplied("moor", 0, large_pieces)}READY 1\n{supplied("lake", 0, "G A Y")}READY 2\nEND\n"
  })
}

test "hikers who reuse pieces at once are each told to copy only what they have" {
  with_lettered_atlas(() => {
    requests = ["", "HAVE ridge 1\n", "HAVE ridge 2\n", "GOT ridge 2 2\n", "GOT ridge 3 4\n"].map(
      line => "UPDATE\nREUSE\n{line}WANT ridge\nWANT sea\nEND\n"
    )
    alone = requests.map(request => send("hiker", request))
    together =
      simulate(only: [], () => tasks.map_index(requests.size, i => send("hiker-{i}", requests[i])))
    expect together == alone and Set.of(alone).size == requests.size
  })
}

// Editions 1 and 2 each reroute the trail between a, whose one piece is "x", and b, which has none.
fn with_empty_neighbor(scenario: fn()) {
  with_server(() => {
    sign_in("publisher")
    put_pieces("x")
    for edition in 1..=2 {
      a = "REGION a\nCROSS b t {edition} 0\n{listed("x")}"
      b = "REGION b\nCROSS a t {edition} 0\n"
      expect send("publisher", "PUBLISH {edition}\n{a}{b}END\n") == "OK\n"
    }

    scenario()
  })
}

test "an unknown region or a torn map is reported before a GOT that counts too many pieces" {
  request = each("UPDATE", "UPDATE\nREUSE", "PLAN\nREUSE") + "\nWANT a\nGOT a 2 2\n"
  with_empty_neighbor(() => {
    expect send("hiker", "{request}WANT z\nEND\n") == "ERR unknown z\n"
    expect send("hiker", "{request}HAVE a 1\nHAVE b 2\nEND\n") == "ERR torn a b t 1 0\n"
    reply = write_bytes("hiker", "{request}END\n", 10s)
    expect reply.bytes() == "ERR bad\n" and reply.is_closed()
  })
}

test "a region with no pieces costs nothing, and may force one that's all copied" {
  with_empty_neighbor(() => {
    expect_one_group(
      "HAVE a 1\nHAVE b 1\nWANT b\n",
      moved("b 1 2", "") + moved("a 1 2", "x", "forced b t 2 0"),
      "0 0",
      copied("a 0 1 a 1 0", "x"),
    )
    expect_one_group("WANT b\n", moved("b - 2", ""), "0 0", "")
  })
}

// ## Copying from neighbors

// A trail runs from ridge through valley to col, and none leads to lake.
fn with_neighbors(scenario: fn()) {
  with_server(() => {
    sign_in("publisher")
    put_pieces("A B C D E F G H")
    for at, edition in [
      "REGION ridge\nCROSS valley path 1 0\n{listed("A B C D")}"
        + "REGION valley\nCROSS ridge path 1 0\nCROSS col path 2 0\n{listed("C D E F")}"
        + "REGION col\nCROSS valley path 2 0\n{listed("F C G")}"
        + "REGION lake\n{listed("E H")}",
      "REGION valley\nCROSS ridge path 1 0\nCROSS col path 2 0\n{listed("D B E G G")}",
      "REGION ridge\nCROSS valley path 3 0\n{listed("A B F H")}"
        + "REGION valley\nCROSS ridge path 3 0\nCROSS col path 2 0\n{listed("D B E G G")}",
    ] {
      expect send("publisher", "PUBLISH {at + 1}\n{edition}END\n") == "OK\n"
    }

    scenario()
  })
}

test "a new region copies the pieces that it shares with a held neighbor, but only with REUSE" {
  with_neighbors(() => {
    lines = "HAVE ridge 1\nWANT valley 1\n"
    move = moved("valley - 1", "C D E F")
    steps = copied("valley 0 2 ridge 1 2", "C D") + supplied("valley", 2, "E F")
    expect_one_group(lines, move, "2000 2", steps)
    expect send("hiker", "UPDATE\n{lines}END\n")
      == "OK 1\nGROUP 1\n{move}{supplied("valley", 0, "C D E F")}READY 1\nEND\n"
  })
}

test "neighbors go by name, in whatever order they're listed, and lake isn't one" {
  with_neighbors(() => {
    for order in [
      "ridge col lake",
      "ridge lake col",
      "col ridge lake",
      "col lake ridge",
      "lake ridge col",
      "lake col ridge",
    ] {
      expect_one_group(
        order.words().map(region => "HAVE {region} 1\n").join("") + "WANT valley 1\n",
        moved("valley - 1", "C D E F"),
        "1000 1",
        copied("valley 0 1 col 1 1", "C")
          + copied("valley 1 1 ridge 1 3", "D")
          + supplied("valley", 2, "E")
          + copied("valley 3 1 col 1 0", "F"),
      )
    }
  })
}

test "neighbors come after the held edition, and before what the reply has copied" {
  with_neighbors(() => {
    expect_one_group(
      "HAVE ridge 1\nHAVE valley 1\nHAVE col 1\nWANT valley 2\n",
      moved("valley 1 2", "D B E G G"),
      "0 0",
      copied("valley 0 1 valley 1 1", "D")
        + copied("valley 1 1 ridge 1 1", "B")
        + copied("valley 2 1 valley 1 2", "E")
        + copied("valley 3 1 col 1 2", "G")
        + copied("valley 4 1 col 1 2", "G"),
    )
  })
}

test "neighbors come after what a GOT counts, and a GOT for a neighbor is ignored" {
  with_neighbors(() => {
    lines = "HAVE ridge 1\nWANT valley 2\nGOT valley 1 2\n"
    for ignored in ["", "GOT ridge 3 9\n", "GOT ridge 1 1\n"] {
      expect_one_group(
        lines + ignored,
        moved("valley - 2", "D B E G G"),
        "2000 2",
        copied("valley 0 1 valley 1 1", "D")
          + copied("valley 1 1 ridge 1 1", "B")
          + supplied("valley", 2, "E G")
          + copied("valley 4 1 valley 2 3", "G"),
      )
    }

    expect is_closed_after("UPDATE\nREUSE\n{lines}GOT valley 2 1\nEND\n", "ERR bad\n")
  })
}

test "any of a group's regions copies from any of its neighbors" {
  with_neighbors(() => {
    expect_one_group(
      "HAVE valley 2\nHAVE ridge 1\nHAVE col 1\nHAVE lake 1\nWANT ridge\n",
      moved("ridge 1 3", "A B F H") + moved("valley 2 3", "D B E G G", "forced ridge path 3 0"),
      "1000 1",
      copied("ridge 0 2 ridge 1 0", "A B")
        + copied("ridge 2 1 col 1 0", "F")
        + supplied("ridge", 3, "H")
        + copied("valley 0 5 valley 2 0", "D B E G G"),
    )
  })
}

test "a region is no source unless it's held, and a crossing leads to it" {
  with_neighbors(() => {
    for (lines, region, letters) in [
      ("HAVE col 1\nWANT ridge 1\n", "ridge", "A B C D"),
      ("WANT valley 1\n", "valley", "C D E F"),
    ] {
      move = moved("{region} - 1", letters)
      expect_one_group(lines, move, "4000 4", supplied(region, 0, letters))
    }
  })
}

test "a neighbor that another group moves is no source, until that group has been switched on" {
  with_neighbors(() => {
    col = moved("col - 1", "F C G")
    valley = moved("valley 1 2", "D B E G G")
    for_col = supplied("col", 0, "F C G")
    for_valley = copied("valley 0 1 valley 1 1", "D")
      + supplied("valley", 1, "B")
      + copied("valley 2 1 valley 1 2", "E")
      + supplied("valley", 3, "G")
      + copied("valley 4 1 valley 2 3", "G")
    expect_reuse(
      "HAVE valley 1\nWANT valley 2\nWANT col\n",
      "OK 2\nGROUP 1\n{valley}COST 2000 2\nGROUP 2\n{col}COST 3000 3\n",
      "{for_valley}READY 1\n{for_col}READY 2\n",
    )
    expect_reuse(
      "HAVE valley 1\nWANT col\nWANT valley 2\n",
      "OK 2\nGROUP 1\n{col}COST 3000 3\nGROUP 2\n{valley}COST 2000 2\n",
      "{for_col}READY 1\n{for_valley}READY 2\n",
    )

    steps = supplied("col", 0, "F C") + copied("col 2 1 valley 2 3", "G")
    expect_one_group("HAVE valley 2\nWANT col\nWANT valley 2\n", col, "2000 2", steps)
  })
}

test "with REUSE, even a refusal is the same in whatever order the holdings are listed" {
  with_neighbors(() => {
    (first, second, for_first, for_second) = each(
      ("ridge 3", "valley 1", "torn ridge valley path 3 0", "torn valley ridge path 1 0"),
      ("col 2", "moor 1", "unknown col 2", "unknown moor 1"),
    )

    in_order = "HAVE {first}\nHAVE {second}\nEND\n"
    reversed = "HAVE {second}\nHAVE {first}\nEND\n"
    for command in ["PLAN", "UPDATE"] {
      expect send("hiker", "{command}\nREUSE\n{in_order}") == "ERR {for_first}\n"
      expect send("hiker", "{command}\nREUSE\n{reversed}") == "ERR {for_first}\n"
      expect send("hiker", "{command}\n{reversed}") == "ERR {for_second}\n"
    }
  })
}

// ## A disk that can't be read

// A piece's key is its checksum, and these are two bytes of each.
const in_summit = "JN"
const in_hut = "nO"

// The server, on a disk that's too slow to give back any row whose key has the text in UNREADABLE.
fn serve_from_slow_disk() -> u8 {
  serve(talk.options, data => {
    var opened = saved_state_disk.open_in(database, data)
    if Env.get("UNREADABLE") is some(text) { opened.fail_reads(text) }
    opened
  }) catch _ {
    return 1
  }

  0
}

// Publishes edition 1, whose ridge is the piece "summit", and then makes those rows unreadable.
// `more` is any further lines of that edition.
fn with_unreadable(key_part: Str, scenario: fn(), more: Str = "") {
  scenarios.run(serve_from_slow_disk, settings: usual_settings, () => {
    sign_in("publisher")
    put_pieces("summit")
    ridge = "REGION ridge\n{listed("summit")}"
    expect send("publisher", "PUBLISH 1\n{ridge}{more}END\n") == "OK\n"
    scenarios.kill()
    scenarios.start(["UNREADABLE={key_part}"])
    scenario()
  })
}

test "a stored piece that can't be read isn't acknowledged" {
  with_unreadable(in_summit, () => {
    since = checkpoint()
    expect is_closed_after("AUTH {token}\n{put_request("summit")}", "OK\nERR down\n")
    expect since.was_logged(checksum_of("summit"))
  })
}

test "whichever row a request can't read, it's told ERR down, and nothing changes" {
  (key_part, request) = each(
    ("ridge", "UPDATE\nWANT ridge\nEND\n"),
    (in_summit, "UPDATE\nWANT ridge\nEND\n"),
    ("ridge", "PUBLISH 1\nREGION ridge\n{listed("summit")}END\n"),
    ("ridge", "PUBLISH 2\nREGION ridge\nEND\n"),
    (in_hut, put_request("hut")),
  )

  with_unreadable(key_part, () => {
    sign_in("later")
    reply = write_bytes("later", request, 10s)
    expect reply.bytes().ends_with("ERR down\n") and reply.is_closed()
    expect send("hiker", "LIST\n") == "OK 1\nREGION ridge 1\nEND\n"
  })
}

test "with REUSE, a list of pieces that can't be read is ERR down only if it's needed" {
  with_unreadable("ridge", () => {
    for command in ["PLAN", "UPDATE"] {
      since = checkpoint()
      expect is_closed_after("{command}\nREUSE\nWANT ridge\nEND\n", "ERR down\n")
      expect since.was_logged("listing the pieces of ridge, edition 1")
    }

    expect_reuse(
      "WANT ridge\nGOT ridge 1 1\n",
      "OK 1\nGROUP 1\n{moved("ridge - 1", "summit")}COST 0 0\n",
      "READY 1\n",
    )
  })
}

test "a held region's list of pieces is needed only by a neighbor that has something to get" {
  piece = listed("summit")
  more = "CROSS valley path 1 0\nREGION valley\nCROSS ridge path 1 0\n{piece}REGION lake\n{piece}"
  with_unreadable("ridge", () => {
    for command in ["PLAN", "UPDATE"] {
      since = checkpoint()
      expect is_closed_after("{command}\nREUSE\nHAVE ridge 1\nWANT valley\nEND\n", "ERR down\n")
      expect since.was_logged("listing the pieces of ridge, edition 1")
    }

    (valley, lake) = (moved("valley - 1", "summit"), moved("lake - 1", "summit"))
    expect_one_group("HAVE ridge 1\nWANT valley\nGOT valley 1 1\n", valley, "0 0", "")
    expect_one_group("HAVE ridge 1\nWANT lake\n", lake, "6 1", supplied("lake", 0, "summit"))
    expect send("hiker", "UPDATE\nHAVE ridge 1\nWANT valley\nEND\n")
      == "OK 1\nGROUP 1\n{valley}{supplied("valley", 0, "summit")}READY 1\nEND\n"
  }, more)
}

test "a piece that can't be read can still be copied, but not sent" {
  with_unreadable(in_summit, () => {
    sign_in("later")
    expect send("later", "PUBLISH 2\nREGION ridge\n{listed("summit")}END\n") == "OK\n"
    expect_reuse(
      "HAVE ridge 1\nWANT ridge\n",
      "OK 1\nGROUP 1\n{moved("ridge 1 2", "summit")}COST 0 0\n",
      "{copied("ridge 0 1 ridge 1 0", "summit")}READY 1\n",
    )

    since = checkpoint()
    expect is_closed_after(
      "UPDATE\nREUSE\nWANT ridge\nEND\n",
      "OK 1\nGROUP 1\n{moved("ridge - 2", "summit")}COST 6 1\nERR down\n",
    )
    expect since.was_logged("sending ridge, edition 2, index 0")
  })
}

// ## Connections

test "a malformed request closes the connection, and the lines after it aren't run" {
  with_server(() => {
    sum = checksum_of("a")
    for request in [
      "HELLO",
      "",
      "PUT 0 {sum}",
      "PUT 65537 {sum}",
      "PUT 1 abcd",
      "PUT 1 {sum}\nab",
      "PUBLISH 1\nEND",
      "PUBLISH 0\nREGION ridge\nEND",
      "x".repeat(600),
    ] {
      expect is_closed_after("AUTH {token}\n{request}\nAUTH {token}\n", "OK\nERR bad\n")
    }
  })
}

test "requests that are sent at once are answered in order, up to a wrong token" {
  with_server(() => {
    requests = "AUTH {token}\nLIST\n{put_request("x")}PLAN\nWANT a\nEND\n"
      + "PUBLISH 1\nREGION a\n{listed("x")}END\nAUTH guess\nLIST\n"
    expect is_closed_after(requests, "OK\nOK 0\nEND\nOK\nERR unknown a\nOK\nERR denied\n")
  })
}

test "a request may have extra spaces, leading zeros and checksums in capitals" {
  with_server(() => {
    sign_in("publisher")
    capitals = checksum_of("x").upper_ascii()
    expect send("publisher", "PUT 1 {capitals}\nx\n") == "OK\n"
    expect send("publisher", "PUBLISH  01\n REGION a \nPIECE {capitals}\n END \n") == "OK\n"
    expect send("hiker", "UPDATE\nWANT a 001\nEND\n")
      == "OK 1\nGROUP 1\n{moved("a - 1", "x")}{supplied("a", 0, "x")}READY 1\nEND\n"
  })
}

test "a shutdown doesn't wait for an idle client" {
  with_server(() => {
    sign_in("publisher")
    since = checkpoint()
    send_sigterm()
    expect since.exit_codes() == [0]
    expect checkpoint().at - since.at < 1000
  })
}
