// Storing pieces and publishing editions.
import tasks
import server/scenarios { count_writes_containing, write_bytes }
import ./protocol { checksum_of, listed, put_request, reroute, supplied }
import ./running { put_pieces, send, sign_in, with_server }

with scenarios

// ## Pieces

test "a piece is stored only if it matches its checksum, and can be sent twice" {
  with_server(() => {
    sign_in("publisher")
    expect send("publisher", "PUT 6 {checksum_of("summit")}\nsubmit\n") == "ERR checksum\n"
    expect count_writes_containing("submit") == 0

    for _ in 0..2 { expect send("publisher", put_request("summit")) == "OK\n" }
    expect count_writes_containing("summit") == 1
  })
}

test "a piece that two publishers send at once is on disk before either is told so" {
  with_server(() => {
    for name in ["first", "second"] { sign_in(name) }
    scenarios.set_disk_fault(:slow(2s))
    expect write_bytes("first", put_request("summit"), 100ms).bytes().is_empty()
    reply = scenarios.write_bytes_until(
      "second",
      put_request("summit"),
      10s,
      got => got.bytes() == "OK\n",
    )
    expect reply.bytes() == "OK\n"

    scenarios.power_loss()
    scenarios.set_disk_fault(:ok)
    scenarios.start([])
    sign_in("later")
    expect send("later", "PUBLISH 1\nREGION ridge\n{listed("summit")}END\n") == "OK\n"
  })
}

// ## Editions

test "a published edition is listed, even after a power failure" {
  with_server(() => {
    expect send("hiker", "LIST\n") == "OK 0\nEND\n"
    sign_in("publisher")
    put_pieces("r1 v1")
    expect send("publisher", reroute(1, 10, "r1", "v1")) == "OK\n"
    expect send("publisher", "PUBLISH 2\nREGION coast\nEND\n") == "OK\n"

    scenarios.power_loss()
    scenarios.start([])
    expect send("later", "LIST\n") == "OK 2\nREGION coast 2\nREGION ridge 1\nREGION valley 1\nEND\n"
  })
}

test "a refused edition changes nothing, and the reply says what to mend" {
  with_server(() => {
    sign_in("publisher")
    expect send("publisher", reroute(1, 10, "", "")) == "OK\n"
    expect send("publisher", reroute(3, 20, "", "")) == "ERR edition 2\n"
    expect send("publisher", "PUBLISH 2\nREGION ridge\nCROSS valley high-route 20 70\nEND\n")
      == "ERR torn ridge valley high-route 20 70\n"
    expect send("publisher", "PUBLISH 2\nREGION coast\n{listed("c2")}END\n")
      == "ERR missing {checksum_of("c2")}\n"
    expect send("hiker", "LIST\n") == "OK 1\nREGION ridge 1\nREGION valley 1\nEND\n"
  })
}

test "a repeated crossing counts once, and part of an edition can be sent again, but no more" {
  with_server(() => {
    sign_in("publisher")
    a = "REGION a\nCROSS b t 1 0\n"
    repeats = "CROSS b t 1 0\n".repeat(1_000)
    expect send("publisher", "PUBLISH 1\n{a}{repeats}REGION b\nCROSS a t 1 0\nEND\n") == "OK\n"
    expect send("publisher", "PUBLISH 1\n{a}END\n") == "OK\n"
    expect send("publisher", "PUBLISH 1\n{a}REGION c\nEND\n") == "ERR edition 2\n"
    expect send("publisher", "LIST\n") == "OK 1\nREGION a 1\nREGION b 1\nEND\n"
  })
}

test "when two publishers send the same edition at once, one of them is refused" {
  with_server(() => {
    for name in ["coast", "ridge"] { sign_in(name) }
    replies = simulate(only: [], () => {
      tasks.map(["coast", "ridge"], name => send(name, "PUBLISH 1\nREGION {name}\nEND\n"))
    })

    expect replies.sorted() == ["ERR edition 2\n", "OK\n"]
    winner = if replies[0] == "OK\n" { "coast" } else { "ridge" }
    expect send("hiker", "LIST\n") == "OK 1\nREGION {winner} 1\nEND\n"
  })
}

test "whatever fails, an edition appears whole or not at all, and can be sent again" {
  with_server(() => {
    sign_in("publisher")
    put_pieces("r1 v1")
    expect send("publisher", reroute(1, 10, "r1", "v1")) == "OK\n"
    put_pieces("r2 v2")
    request = reroute(2, 20, "r2", "v2")
    reply = simulate(() => send("publisher", request))

    whole = "OK 2\nREGION ridge 2\nREGION valley 2\nEND\n"
    listing = send("hiker", "LIST\n")
    was_dropped = listing == "OK 1\nREGION ridge 1\nREGION valley 1\nEND\n"
    expect listing == whole or (was_dropped and reply != "OK\n")

    sign_in("again")
    expect send("again", request) == "OK\n"
    expect send("hiker", "UPDATE\nWANT ridge\nEND\n")
      .ends_with("{supplied("ridge", 0, "r2")}READY 1\nEND\n")
    expect send("hiker", "LIST\n") == whole
  })
}
