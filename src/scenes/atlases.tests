// Editions that the scenes of several files publish.
import server/scenarios
import ./protocol { large_pieces, listed, moved, reroute }
import ./running { put_pieces, send, sign_in, with_server }

// Edition 2 reroutes the trail between ridge and valley. Coast is apart, and edition 3 revises it.
pub fn with_atlas(scenario: fn()) {
  with_server(() => {
    sign_in("publisher")
    put_pieces("r1 v1 r2 hut v2 lake mill c3")
    for request in [
      reroute(1, 10, "r1", "v1"),
      reroute(2, 20, "r2 hut", "v2 lake mill"),
      "PUBLISH 3\nREGION coast\n{listed("c3")}END\n",
    ] {
      expect send("publisher", request) == "OK\n"
    }

    scenario()
  })
}

// A hiker's lines for that atlas, and the plan that they get.
pub const first_request = "HAVE ridge 1\nHAVE valley 1\nWANT coast\nWANT ridge\nEND\n"

pub fn first_plan() -> Text {
  "OK 2\n"
    + "GROUP 1\n"
    + moved("coast - 3", "c3")
    + "GROUP 2\n"
    + moved("ridge 1 2", "r2 hut")
    + moved("valley 1 2", "v2 lake mill", "forced ridge high-route 20 70")
}

// Publishes the region moor, which a hiker can't download without reading as it goes.
pub fn publish_large_moor(edition: Int) {
  put_pieces(large_pieces)
  expect send("publisher", "PUBLISH {edition}\nREGION moor\n{listed(large_pieces)}END\n") == "OK\n"
}
