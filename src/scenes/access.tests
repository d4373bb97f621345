// Who may write, and what a stranger can learn.
import server/scenarios { checkpoint, count_writes_containing }
import ../main
import ./protocol { put_request, reroute }
import ./running { is_closed_after, put_pieces, send, sign_in, token, with_server }

with scenarios

test "only a publisher can store a piece or publish" {
  with_server(() => {
    sign_in("publisher")
    expect is_closed_after(put_request("summit"), "ERR denied\n")
    expect is_closed_after("PUBLISH 1\nREGION ridge\nEND\n", "ERR denied\n")
    expect is_closed_after("AUTH guess\n{put_request("summit")}", "ERR denied\n")
    expect count_writes_containing("summit") == 0
  })
}

// What someone without the token is told, by a server that has this publisher.
fn replies_to_stranger(name: Str, secret: Str) -> List<Text> {
  var replies = List<Text>()
  scenarios.run(
    main.main,
    settings: ["--listen", "127.0.0.1:8090", "PUBLISHERS={name}:{secret}"],
    () => {
      since = checkpoint()
      expect send("publisher", "AUTH {secret}\n") == "OK\n"
      put_pieces("r1 v1")
      expect send("publisher", reroute(1, 10, "r1", "v1")) == "OK\n"
      for request in [
        "AUTH {token[..31]}\n",
        "AUTH {token[..31]}0\n",
        "AUTH {token}0\n",
        "AUTH survey\n",
        put_request("r1"),
        "PUBLISH 2\nREGION ridge\nEND\n",
        "LIST\n",
        "UPDATE\nWANT ridge\nEND\n",
        "PLAN\nWANT survey\nEND\n",
        "HELLO\n",
      ] {
        replies.push(send("stranger", request))
        scenarios.close("stranger")
      }

      expect not since.was_logged(secret) and count_writes_containing(secret) == 0
    },
  )

  replies
}

test "no reply to a stranger depends on the token or whose it is, even for a near miss" {
  replies = replies_to_stranger("survey", token)
  expect replies[..6].all(reply => reply == "ERR denied\n")
  expect replies == replies_to_stranger("rangers", "z".repeat(40))
}

test "a server that was given no tokens has no publishers" {
  scenarios.run(main.main, settings: ["--listen", "127.0.0.1:8090"], () => {
    expect is_closed_after("AUTH {token}\n", "ERR denied\n")
  })
}
