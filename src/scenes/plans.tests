// PLAN, without REUSE.
import tasks
import server/scenarios
import ./atlases { first_plan, first_request, with_atlas }
import ./protocol { reroute }
import ./running { put_pieces, send }

with scenarios

test "a plan lists its groups, their sizes and the reason for each region" {
  with_atlas(() => {
    expect send("hiker", "PLAN\n{first_request}") == first_plan() + "END\n"
    expect send("hiker", "PLAN\r\nHAVE coast 3\r\nWANT coast\r\nEND\r\n") == "OK 0\nEND\n"
  })
}

test "a plan that can't be made says why, and the connection carries on" {
  with_atlas(() => {
    expect send("hiker", "PLAN\nWANT moor\nEND\n") == "ERR unknown moor\n"
    expect send("hiker", "PLAN\nHAVE ridge 4\nWANT ridge\nEND\n") == "ERR unknown ridge 4\n"
    expect send("hiker", "PLAN\nHAVE ridge 1\nHAVE valley 2\nEND\n")
      == "ERR torn ridge valley high-route 10 70\n"
  })
}

test "a plan that's made during a publication has all of that edition or none of it" {
  with_atlas(() => {
    put_pieces("r4 v4")
    edition = reroute(4, 30, "r4", "v4")
    (reply, _) = simulate(only: [], () => {
      tasks.all(() => send("hiker", "PLAN\n{first_request}"), () => send("publisher", edition))
    })

    later = send("hiker", "PLAN\n{first_request}")
    expect later.contains("ridge 1 4") and later.contains("valley 1 4")
    expect reply == later or reply == first_plan() + "END\n"
  })
}
