// How a connection's requests are read, and how it ends.
import server/scenarios { checkpoint, send_sigterm }
import ./protocol { checksum_of, listed, moved, put_request, supplied }
import ./running { is_closed_after, send, sign_in, token, with_server }

with scenarios

test "a malformed request closes the connection, and the lines after it aren't run" {
  with_server(() => {
    sum = checksum_of("a")
    for request in [
      "HELLO",
      "",
      "PUT 0 {sum}",
      "PUT 65537 {sum}",
      "PUT 1 abcd",
      "PUT 1 {sum}\nab",
      "PUBLISH 1\nEND",
      "PUBLISH 0\nREGION ridge\nEND",
      "x".repeat(600),
    ] {
      expect is_closed_after("AUTH {token}\n{request}\nAUTH {token}\n", "OK\nERR bad\n")
    }
  })
}

test "requests that are sent at once are answered in order, up to a wrong token" {
  with_server(() => {
    requests = "AUTH {token}\nLIST\n{put_request("x")}PLAN\nWANT a\nEND\n"
      + "PUBLISH 1\nREGION a\n{listed("x")}END\nAUTH guess\nLIST\n"
    expect is_closed_after(requests, "OK\nOK 0\nEND\nOK\nERR unknown a\nOK\nERR denied\n")
  })
}

test "a request may have extra spaces, leading zeros and checksums in capitals" {
  with_server(() => {
    sign_in("publisher")
    capitals = checksum_of("x").upper_ascii()
    expect send("publisher", "PUT 1 {capitals}\nx\n") == "OK\n"
    expect send("publisher", "PUBLISH  01\n REGION a \nPIECE {capitals}\n END \n") == "OK\n"
    expect send("hiker", "UPDATE\nWANT a 001\nEND\n")
      == "OK 1\nGROUP 1\n{moved("a - 1", "x")}{supplied("a", 0, "x")}READY 1\nEND\n"
  })
}

test "a shutdown doesn't wait for an idle client" {
  with_server(() => {
    sign_in("publisher")
    since = checkpoint()
    send_sigterm()
    expect since.exit_codes() == [0]
    expect checkpoint().at - since.at < 1000
  })
}
