// Writes the lines that the server sends. README.md lists them.
import ./refusal { Refusal }

pub fn refusal(reason: Refusal) -> Text {
  why = match reason {
    :bad => "bad"
    :denied => "denied"
    :checksum => "checksum"
    :busy => "busy"
  }

  "ERR {why}\n"
}
