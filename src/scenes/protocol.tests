// Builds the text of requests, and of the replies that scenes expect. None of this sends anything,
// or calls the server's code.
import codec
import sha256

// Each of these has the most bytes that a piece may, so a hiker who doesn't read them stalls.
pub const large_pieces = "large-a large-b large-c"

// Scenes write a list of pieces as words, such as "summit hut" or "A X B". Most words are a piece
// of just that text, but a capital letter stands for a longer one, as in README.md's example.
pub fn pieces_in(words: Str) -> List<Text> {
  words.words().map(word => {
    if word.strip_prefix("large-") is some(letter) { return letter.repeat(65_536) }
    if word == "X" { return word.repeat(500) }
    word.repeat(if word.size == 1 and word[0] is 'A'..='Z' { 1_000 } else { 1 })
  })
}

pub fn checksum_of(bytes: [u8]) -> Text { codec.hex(sha256.sha256(bytes)) }

fn checksum_of_list(pieces: Str) -> Text {
  checksum_of(pieces_in(pieces).flat_map(piece => copy sha256.sha256(piece)[..]))
}

expect checksum_of_list("x").starts_with("0a325ca3")
expect checksum_of_list("").starts_with("e3b0c442")

// ## Requests

pub fn put_request(piece: Str) -> Text { "PUT {piece.size} {checksum_of(piece)}\n{piece}\n" }

// The lines of a PUBLISH that list these pieces.
pub fn listed(pieces: Str) -> Text {
  pieces_in(pieces).map(piece => "PIECE {checksum_of(piece)}\n").join("")
}

// A PUBLISH in which the trail from ridge to valley crosses at this latitude.
pub fn reroute(edition: Int, latitude: Int, ridge_pieces: Str, valley_pieces: Str) -> Text {
  "PUBLISH {edition}\n"
    + "REGION ridge\nCROSS valley high-route {latitude} 70\n{listed(ridge_pieces)}"
    + "REGION valley\nCROSS ridge high-route {latitude} 70\n{listed(valley_pieces)}"
    + "END\n"
}

// ## Replies

// A MOVE line, from the words that come before its size and after its checksum.
pub fn moved(words: Str, pieces: Str, why: Str = "wished") -> Text {
  all = pieces_in(pieces)
  "MOVE {words} {all.sum(piece => piece.size)} {all.size} {checksum_of_list(pieces)} {why}\n"
}

// A COPY line, from the words that come before its checksum.
pub fn copied(words: Str, pieces: Str) -> Text { "COPY {words} {checksum_of_list(pieces)}\n" }

// The PIECE lines and the bytes of these pieces, which begin at the index `first`.
pub fn supplied(region: Str, first: Size, pieces: Str) -> Text {
  var text = ""
  for at, piece in pieces_in(pieces) {
    text.add("PIECE {region} {first + at} {piece.size} {checksum_of(piece)}\n{piece}\n")
  }

  text
}
