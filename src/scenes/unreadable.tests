// What a request is told if a row that it needs can't be read from the disk.
import server/saved_state_disk
import server/scenarios { checkpoint, write_bytes }
import ../main
import ../state { database }
import ../talk
import ./protocol { checksum_of, copied, listed, moved, put_request, supplied }
import ./running {
  expect_one_group, expect_reuse, is_closed_after, put_pieces, send, sign_in, token, usual_settings,
}

with scenarios

// A piece's key is its checksum, and these are two bytes of each.
const in_summit = "JN"
const in_hut = "nO"

// The server, on a disk that's too slow to give back any row whose key has the text in UNREADABLE.
fn serve_from_slow_disk() -> u8 {
  main.serve(talk.options, data => {
    var opened = saved_state_disk.open_in(database, data)
    if Env.get("UNREADABLE") is some(text) { opened.fail_reads(text) }
    opened
  }) catch _ {
    return 1
  }

  0
}

// Publishes edition 1, whose ridge is the piece "summit", and then makes those rows unreadable.
// `more` is any further lines of that edition.
fn with_unreadable(key_part: Str, scenario: fn(), more: Str = "") {
  scenarios.run(serve_from_slow_disk, settings: usual_settings, () => {
    sign_in("publisher")
    put_pieces("summit")
    ridge = "REGION ridge\n{listed("summit")}"
    expect send("publisher", "PUBLISH 1\n{ridge}{more}END\n") == "OK\n"
    scenarios.kill()
    scenarios.start(["UNREADABLE={key_part}"])
    scenario()
  })
}

test "a stored piece that can't be read isn't acknowledged" {
  with_unreadable(in_summit, () => {
    since = checkpoint()
    expect is_closed_after("AUTH {token}\n{put_request("summit")}", "OK\nERR down\n")
    expect since.was_logged(checksum_of("summit"))
  })
}

test "whichever row a request can't read, it's told ERR down, and nothing changes" {
  (key_part, request) = each(
    ("ridge", "UPDATE\nWANT ridge\nEND\n"),
    (in_summit, "UPDATE\nWANT ridge\nEND\n"),
    ("ridge", "PUBLISH 1\nREGION ridge\n{listed("summit")}END\n"),
    ("ridge", "PUBLISH 2\nREGION ridge\nEND\n"),
    (in_hut, put_request("hut")),
  )

  with_unreadable(key_part, () => {
    sign_in("later")
    reply = write_bytes("later", request, 10s)
    expect reply.bytes().ends_with("ERR down\n") and reply.is_closed()
    expect send("hiker", "LIST\n") == "OK 1\nREGION ridge 1\nEND\n"
  })
}

test "with REUSE, a list of pieces that can't be read is ERR down only if it's needed" {
  with_unreadable("ridge", () => {
    for command in ["PLAN", "UPDATE"] {
      since = checkpoint()
      expect is_closed_after("{command}\nREUSE\nWANT ridge\nEND\n", "ERR down\n")
      expect since.was_logged("listing the pieces of ridge, edition 1")
    }

    expect_reuse(
      "WANT ridge\nGOT ridge 1 1\n",
      "OK 1\nGROUP 1\n{moved("ridge - 1", "summit")}COST 0 0\n",
      "READY 1\n",
    )
  })
}

test "a held region's list of pieces is needed only by a neighbor that has something to get" {
  piece = listed("summit")
  more = "CROSS valley path 1 0\nREGION valley\nCROSS ridge path 1 0\n{piece}REGION lake\n{piece}"
  with_unreadable("ridge", () => {
    for command in ["PLAN", "UPDATE"] {
      since = checkpoint()
      expect is_closed_after("{command}\nREUSE\nHAVE ridge 1\nWANT valley\nEND\n", "ERR down\n")
      expect since.was_logged("listing the pieces of ridge, edition 1")
    }

    (valley, lake) = (moved("valley - 1", "summit"), moved("lake - 1", "summit"))
    expect_one_group("HAVE ridge 1\nWANT valley\nGOT valley 1 1\n", valley, "0 0", "")
    expect_one_group("HAVE ridge 1\nWANT lake\n", lake, "6 1", supplied("lake", 0, "summit"))
    expect send("hiker", "UPDATE\nHAVE ridge 1\nWANT valley\nEND\n")
      == "OK 1\nGROUP 1\n{valley}{supplied("valley", 0, "summit")}READY 1\nEND\n"
  }, more)
}

test "a piece that can't be read can still be copied, but not sent" {
  with_unreadable(in_summit, () => {
    sign_in("later")
    expect send("later", "PUBLISH 2\nREGION ridge\n{listed("summit")}END\n") == "OK\n"
    expect_reuse(
      "HAVE ridge 1\nWANT ridge\n",
      "OK 1\nGROUP 1\n{moved("ridge 1 2", "summit")}COST 0 0\n",
      "{copied("ridge 0 1 ridge 1 0", "summit")}READY 1\n",
    )

    since = checkpoint()
    expect is_closed_after(
      "UPDATE\nREUSE\nWANT ridge\nEND\n",
      "OK 1\nGROUP 1\n{moved("ridge - 2", "summit")}COST 6 1\nERR down\n",
    )
    expect since.was_logged("sending ridge, edition 2, index 0")
  })
}
