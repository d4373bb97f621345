// Reads a request's lines from a connection, within the limits. requests.stet parses them.
import server/listener { Connection }
import ./memory
import ./refusal { Refusal }
import ./requests

pub const max_line_size = 512
const max_request_lines = 250_000

// Passes the rest of a request's lines to `add_line`, up to its END.
pub fn read_to_end(edit connection: Connection, add_line: fn([u8]) fails Refusal) {
  for count in 0..=max_request_lines {
    memory.check_room_to_read(count)
    line = connection.read_line(max_line_size)
    if requests.is_end(line) { return }
    add_line(line)
  }

  fail Refusal.bad
}
