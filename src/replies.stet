// Writes the lines that the server sends. README.md lists them.
import codec
import ./atlas { Atlas }
import ./maps { Crossing }
import ./refusal { Refusal }

pub fn listing(atlas: Atlas) -> Text {
  var reply = "OK {atlas.edition}\n"
  for row in atlas.newest_editions.all() { reply.add("REGION {row.key()} {row.value()}\n") }
  reply + "END\n"
}

pub fn refusal(reason: Refusal) -> Text {
  why = match reason {
    :bad => "bad"
    :denied => "denied"
    :checksum => "checksum"
    :busy => "busy"
    :edition(next) => "edition {next}"
    :missing(checksum) => "missing {codec.hex(checksum)}"
    :unknown(region, none) => "unknown {region}"
    :unknown(region, some(edition)) => "unknown {region} {edition}"
    :full => "full"
    :torn(tear) => "torn {tear.region} {tear.neighbor} {crossing_words(tear.crossing)}"
  }

  "ERR {why}\n"
}

fn crossing_words(crossing: Crossing) -> Text {
  "{crossing.trail} {crossing.latitude} {crossing.longitude}"
}
