// Writes the lines that the server sends. README.md lists them.
import codec
import ./atlas { Atlas }
import ./groups { Group, Move }
import ./maps { Crossing, Edition, Region }
import ./pieces { Piece }
import ./refusal { Refusal }
import ./reuse { Cost, Place, Source, Step }
import ./state { Contents, State }

pub fn listing(atlas: Atlas) -> Text {
  var reply = "OK {atlas.edition}\n"
  for row in atlas.newest_editions.all() { reply.add("REGION {row.key()} {row.value()}\n") }
  reply + "END\n"
}

// The lines that describe a plan, without an END. Only a plan with REUSE has `costs`, one for each
// group.
pub fn plan(
  state: State,
  holdings: Map<Region, Edition>,
  groups: [Group],
  costs: List<Cost>?,
) -> Text {
  var reply = "OK {groups.size}\n"
  for at, group in groups {
    reply.add("GROUP {at + 1}\n")
    for region, move in group {
      contents = state.contents_of(region, move.to.edition)
      reply.add(move_line(region, holdings.get(region), move, contents))
    }

    if costs is some(all) { reply.add(cost_line(all[at])) }
  }

  reply
}

fn move_line(region: Region, held: Edition?, move: Move, contents: Contents) -> Text {
  from = if held is some(edition) { "{edition}" } else { "-" }
  data = "{contents.size} {contents.piece_count} {codec.hex(contents.checksum)}"
  why = match move.reason {
    :wished => "wished"
    :forced(by, crossing) => "forced {by} {crossing_words(crossing)}"
  }

  "MOVE {region} {from} {move.to.edition} {data} {why}\n"
}

fn cost_line(cost: Cost) -> Text { "COST {cost.size} {cost.piece_count}\n" }

pub fn piece(region: Region, index: Size, piece: Piece) -> List<u8> {
  heading = "PIECE {region} {index} {piece.bytes.size} {codec.hex(piece.checksum)}\n"
  concat([heading, piece.bytes, "\n"])
}

pub fn copy_line(step: Step, from: Place, sources: [Source]) -> Text {
  origin = sources[from.source]
  "COPY {sources[step.to.source].region} {step.to.index} {step.count} "
    + "{origin.region} {origin.edition} {from.index} {codec.hex(step.checksum)}\n"
}

pub fn refusal(reason: Refusal) -> Text {
  why = match reason {
    :bad => "bad"
    :denied => "denied"
    :checksum => "checksum"
    :busy => "busy"
    :edition(next) => "edition {next}"
    :missing(checksum) => "missing {codec.hex(checksum)}"
    :unknown(region, none) => "unknown {region}"
    :unknown(region, some(edition)) => "unknown {region} {edition}"
    :full => "full"
    :torn(tear) => "torn {tear.region} {tear.neighbor} {crossing_words(tear.crossing)}"
  }

  "ERR {why}\n"
}

fn crossing_words(crossing: Crossing) -> Text {
  "{crossing.trail} {crossing.latitude} {crossing.longitude}"
}
