// These tests run the real main on a simulated network, disk and clock.
import codec
import sha256
import server/scenarios { checkpoint, count_writes_containing, send_sigterm, write_bytes }

with scenarios

const token = "0123456789abcdef0123456789abcdef"

fn with_server(scenario: fn()) {
  scenarios.run(
    main,
    settings: ["--listen", "127.0.0.1:8090", "PUBLISHERS=survey:{token}"],
    scenario,
  )
}

// Sends text on the named connection, which stays open, and returns the reply.
fn send(connection: Str, text: Str) -> Text {
  write_bytes(connection, text, 10s).bytes().utf8_lossy()
}

// Whether a new connection that sends this text gets just this reply, and is then closed.
fn is_closed_after(text: Str, expected: Str) -> Bool {
  reply = write_bytes("stranger", text, 10s)
  scenarios.close("stranger")
  reply.bytes() == expected and reply.is_closed()
}

fn checksum_of(bytes: [u8]) -> Text { codec.hex(sha256.sha256(bytes)) }

fn put_request(piece: Str) -> Text { "PUT {piece.size} {checksum_of(piece)}\n{piece}\n" }

fn sign_in(connection: Str) { expect send(connection, "AUTH {token}\n") == "OK\n" }

// ## Pieces

test "a piece is stored only if it matches its checksum, and can be sent twice" {
  with_server(() => {
    sign_in("publisher")
    expect send("publisher", "PUT 6 {checksum_of("summit")}\nsubmit\n") == "ERR checksum\n"
    expect count_writes_containing("submit") == 0

    for _ in 0..2 { expect send("publisher", put_request("summit")) == "OK\n" }
    expect count_writes_containing("summit") == 1
  })
}

test "only a publisher can store a piece" {
  with_server(() => {
    sign_in("publisher")
    expect is_closed_after(put_request("summit"), "ERR denied\n")
    expect is_closed_after("AUTH guess\n{put_request("summit")}", "ERR denied\n")
    expect count_writes_containing("summit") == 0
  })
}

test "a server that was given no tokens has no publishers" {
  scenarios.run(main, settings: ["--listen", "127.0.0.1:8090"], () => {
    expect is_closed_after("AUTH {token}\n", "ERR denied\n")
  })
}

// ## Connections

test "a malformed request closes the connection, and the lines after it aren't run" {
  with_server(() => {
    sum = checksum_of("a")
    for request in [
      "HELLO",
      "",
      "PUT 0 {sum}",
      "PUT 65537 {sum}",
      "PUT 1 abcd",
      "PUT 1 {sum}\nab",
      "x".repeat(600),
    ] {
      expect is_closed_after("AUTH {token}\n{request}\nAUTH {token}\n", "OK\nERR bad\n")
    }
  })
}

test "a shutdown doesn't wait for an idle client" {
  with_server(() => {
    sign_in("publisher")
    since = checkpoint()
    send_sigterm()
    expect since.exit_codes() == [0]
    expect checkpoint().at - since.at < 1000
  })
}
