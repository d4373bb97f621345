// A region's data travels in pieces, and each piece is known by its SHA-256 checksum.
import sha256

pub const max_piece_size = 65_536

pub type Checksum = [u8; 32]
pub type PieceSize = Int where 1 <= it <= max_piece_size

// Only a Piece can be stored or sent, and `Piece.checked` is the only way to make one.
pub type Piece { pub readonly checksum: Checksum, pub readonly bytes: List<u8> }
  claim @checksum == sha256.sha256(@bytes)

pub fn Piece.checked(checksum: Checksum, take bytes: List<u8>) -> Piece? {
  claim (result is not none) == (sha256.sha256(bytes) == checksum)
  claim if result is some(piece) { piece.checksum == checksum and piece.bytes == bytes }

  if sha256.sha256(bytes) == checksum { Piece { checksum, bytes } } else { none }
}

// A MOVE and a COPY give the checksum of their pieces' checksums, in order.
pub fn checksum_of_list(checksums: [Checksum]) -> Checksum {
  var hash = sha256.Sha256()
  for checksum in checksums { hash.add(checksum) }
  hash.digest()
}
