// Parses the lines that a client sends. README.md lists them.
import codec
import ./pieces { Checksum, PieceSize }
import ./refusal { Refusal }

pub type Command = auth(token: Text) | put(size: PieceSize, checksum: Checksum)

pub fn parse_command(line: [u8]) -> Command {
  match words_of(line)[..] {
    ["AUTH", token] => :auth(token)
    ["PUT", size, checksum] =>
      :put(PieceSize.of(parse_number(size)) else fail Refusal.bad, parse_checksum(checksum))
    else => fail Refusal.bad
  }
}

fn words_of(line: [u8]) -> List<Str> { (line.utf8() else fail Refusal.bad).words().list() }

fn parse_number(word: Str) -> Int { word.parse_digits(10) else fail Refusal.bad }

fn parse_checksum(word: Str) -> Checksum {
  bytes = codec.from_hex(word) else fail Refusal.bad
  if bytes.size != 32 { fail Refusal.bad }
  var checksum: Checksum = [0; 32]
  for at, byte in bytes { checksum[at] = byte }
  checksum
}
