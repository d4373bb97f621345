// Parses the lines that a client sends. README.md lists them.
import codec
import ./atlas { max_regions }
import ./maps { Crossing, Edition, Latitude, Longitude, Name, Region }
import ./pieces { Checksum, PieceSize }
import ./planning { Progress, Request, Wish }
import ./refusal { Refusal }
import ./state { Draft }

// Of one revision.
const max_crossings = 1_000
const max_pieces = 65_536

// The first line of a request.
pub type Command =
  | auth(token: Text)
  | put(size: PieceSize, checksum: Checksum)
  | publish(Edition)
  | list
  | plan
  | update

pub fn parse_command(line: [u8]) -> Command {
  match words_of(line)[..] {
    ["AUTH", token] => :auth(token)
    ["PUT", size, checksum] =>
      :put(PieceSize.of(parse_number(size)) else fail Refusal.bad, parse_checksum(checksum))
    ["PUBLISH", edition] => :publish(parse_edition(edition))
    ["LIST"] => :list
    ["PLAN"] => :plan
    ["UPDATE"] => :update
    else => fail Refusal.bad
  }
}

// Whether this line ends a request that has several.
pub fn is_end(line: [u8]) -> Bool { line.trim() == "END" }

// ## The lines of a PUBLISH

// Adds a line to the drafts. A REGION line begins a draft, and the others add to the latest one.
pub fn add_draft_line(edit drafts: Map<Region, Draft>, line: [u8]) {
  words = words_of(line)
  if words[..] is ["REGION", name] { return add_once(edit drafts, name, Draft {}) }

  if drafts.is_empty() { fail Refusal.bad }
  region = copy drafts.key_at(drafts.size - 1)
  edit draft = drafts[region]
  match words[..] {
    ["CROSS", neighbor, trail, latitude, longitude] if neighbor != region => {
      crossing = parse_crossing(trail, latitude, longitude)
      draft.borders.get_or_insert(parse_name(neighbor), Set()).add(crossing)
      if draft.crossing_count() > max_crossings { fail Refusal.bad }
    }
    ["PIECE", checksum] if draft.pieces.size < max_pieces =>
      draft.pieces.push(parse_checksum(checksum))
    else => fail Refusal.bad
  }
}

// ## The lines of a PLAN or an UPDATE

pub fn add_device_line(edit request: Request, line: [u8]) {
  match words_of(line)[..] {
    ["HAVE", region, edition] => add_once(edit request.holdings, region, parse_edition(edition))
    ["WANT", region] => add_once(edit request.wishes, region, Wish.newest)
    ["WANT", region, edition] =>
      add_once(edit request.wishes, region, Wish.at_least(parse_edition(edition)))
    ["GOT", region, edition, count] => {
      piece_count = Size.of(parse_number(count)) else fail Refusal.bad
      add_once(edit request.progress, region, Progress {
        edition: parse_edition(edition),
        piece_count,
      })
    }
    ["REUSE"] if not request.can_reuse => request.can_reuse = true
    else => fail Refusal.bad
  }
}

// A request may name a region only once in each kind of line.
fn add_once<T: Owned>(edit by_region: Map<Region, T>, name: Str, take value: T) {
  region = parse_name(name)
  if by_region.has(region) or by_region.size == max_regions { fail Refusal.bad }
  by_region[region] = value
}

// ## Words

fn words_of(line: [u8]) -> List<Str> { (line.utf8() else fail Refusal.bad).words().list() }

fn parse_number(word: Str) -> Int { word.parse_digits(10) else fail Refusal.bad }

fn parse_edition(word: Str) -> Edition { Edition.of(parse_number(word)) else fail Refusal.bad }

fn parse_name(word: Str) -> Name { Name.of(word) else fail Refusal.bad }

fn parse_crossing(trail: Str, latitude: Str, longitude: Str) -> Crossing {
  Crossing {
    trail: parse_name(trail),
    latitude: Latitude.of(latitude.to_int() else fail Refusal.bad) else fail Refusal.bad,
    longitude: Longitude.of(longitude.to_int() else fail Refusal.bad) else fail Refusal.bad,
  }
}

fn parse_checksum(word: Str) -> Checksum {
  bytes = codec.from_hex(word) else fail Refusal.bad
  if bytes.size != 32 { fail Refusal.bad }
  var checksum: Checksum = [0; 32]
  for at, byte in bytes { checksum[at] = byte }
  checksum
}
