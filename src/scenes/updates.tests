// UPDATE, without REUSE.
import tasks
import server/scenarios { write_bytes }
import ./atlases { first_plan, first_request, publish_large_moor, with_atlas }
import ./protocol { large_pieces, moved, reroute, supplied }
import ./running { is_closed_after, put_pieces, send }

with scenarios

fn first_update() -> Text {
  first_plan()
    + "{supplied("coast", 0, "c3")}READY 1\n"
    + "{supplied("ridge", 0, "r2 hut")}{supplied("valley", 0, "v2 lake mill")}READY 2\n"
    + "END\n"
}

test "an update sends its plan, and then each group's pieces before it calls that group ready" {
  with_atlas(() => {
    scenarios.power_loss()
    scenarios.start([])
    expect send("hiker", "UPDATE\n{first_request}") == first_update()
  })
}

test "hikers who update at once each get all of their update" {
  with_atlas(() => {
    replies = simulate(
      only: [],
      () => tasks.map_index(6, i => send("hiker-{i}", "UPDATE\n{first_request}")),
    )
    expect replies == List.filled(6, first_update())
  })
}

test "a hiker who stalls holds nobody up, and isn't disturbed by a new edition" {
  with_atlas(() => {
    put_pieces("{large_pieces} v4")
    expect send("publisher", reroute(4, 30, large_pieces, "v4")) == "OK\n"

    request = "UPDATE\nHAVE ridge 2\nHAVE valley 2\nWANT ridge\nEND\n"
    start = scenarios.write_bytes_until("slow", request, 0s, _ => true).bytes().utf8_lossy()
    scenarios.wait(1s)
    put_pieces("r5 v5")
    expect send("publisher", reroute(5, 40, "r5", "v5")) == "OK\n"
    expect send("quick", request).ends_with("{supplied("valley", 0, "v5")}READY 1\nEND\n")

    expect not start.contains("READY")
    expect (start + send("slow", "")).ends_with(
      "{supplied("ridge", 0, large_pieces)}{supplied("valley", 0, "v4")}READY 1\nEND\n"
    )
  })
}

// ## Resuming

test "an update resumes after any piece, despite a restart and a newer edition" {
  with_atlas(() => {
    put_pieces("r4 v4")
    expect send("publisher", reroute(4, 30, "r4", "v4")) == "OK\n"
    scenarios.kill()
    scenarios.start([])

    // The hiker has switched on the first group of `first_plan`, and asks for the rest of it.
    for count in 0..=5 {
      (of_ridge, of_valley) = (min(count, 2), max(count - 2, 0))
      request = "UPDATE\nHAVE coast 3\nHAVE ridge 1\nHAVE valley 1\nWANT ridge 2\nWANT valley 2\n"
        + "GOT ridge 2 {of_ridge}\nGOT valley 2 {of_valley}\nEND\n"
      expect send("hiker", request)
        == "OK 1\nGROUP 1\n"
          + moved("ridge 1 2", "r2 hut")
          + moved("valley 1 2", "v2 lake mill")
          + supplied("ridge", of_ridge, ["r2", "hut"][of_ridge..].join(" "))
          + supplied("valley", of_valley, ["v2", "lake", "mill"][of_valley..].join(" "))
          + "READY 1\nEND\n"
    }
  })
}

test "a download whose reading isn't seen for a minute is reset, and can be resumed" {
  with_atlas(() => {
    publish_large_moor(4)

    pause = each(55s, 65s)
    _ = scenarios.write_bytes_until("slow", "UPDATE\nWANT moor\nEND\n", 0s, _ => true)
    scenarios.wait(pause)
    rest = write_bytes("slow", "", 10s)
    expect rest.bytes().ends_with("READY 1\nEND\n") == (pause < 1m)
    expect send("again", "UPDATE\nWANT moor 4\nGOT moor 4 1\nEND\n")
      .ends_with("wished\n{supplied("moor", 1, "large-b large-c")}READY 1\nEND\n")
  })
}

test "pieces of another edition or an unplanned region aren't counted as received" {
  with_atlas(() => {
    expect send("hiker", "UPDATE\nGOT ridge 1 1\nGOT moor 2 9\n{first_request}") == first_update()
  })
}

test "a device can't have received more pieces than there are" {
  with_atlas(() => {
    expect is_closed_after("UPDATE\nGOT valley 2 4\n{first_request}", "ERR bad\n")
  })
}
