// Runs the real main on a simulated network, disk and clock, and talks to it as a client would.
import server/scenarios { write_bytes }
import ../main
import ./protocol { pieces_in, put_request }

pub const token = "0123456789abcdef0123456789abcdef"

pub const usual_settings: [Str] = ["--listen", "127.0.0.1:8090", "PUBLISHERS=survey:{token}"]

pub fn with_server(scenario: fn()) { scenarios.run(main.main, settings: usual_settings, scenario) }

// Sends text on the named connection, which stays open, and returns the reply.
pub fn send(connection: Str, text: Str) -> Text {
  write_bytes(connection, text, 10s).bytes().utf8_lossy()
}

// Whether a new connection that sends this text gets just this reply, and is then closed.
pub fn is_closed_after(text: Str, expected: Str) -> Bool {
  reply = write_bytes("stranger", text, 10s)
  scenarios.close("stranger")
  reply.bytes() == expected and reply.is_closed()
}

pub fn sign_in(connection: Str) { expect send(connection, "AUTH {token}\n") == "OK\n" }

// Stores them through the connection "publisher", which has signed in.
pub fn put_pieces(pieces: Str) {
  for piece in pieces_in(pieces) { expect send("publisher", put_request(piece)) == "OK\n" }
}

// With REUSE, a PLAN of these lines gets this plan, and an UPDATE gets these steps after it.
pub fn expect_reuse(lines: Str, plan: Str, steps: Str) {
  expect send("hiker", "PLAN\nREUSE\n{lines}END\n") == "{plan}END\n"
  expect send("hiker", "UPDATE\n{lines}REUSE\nEND\n") == "{plan}{steps}END\n"
}

pub fn expect_one_group(lines: Str, moves: Str, cost: Str, steps: Str) {
  expect_reuse(lines, "OK 1\nGROUP 1\n{moves}COST {cost}\n", "{steps}READY 1\n")
}
