// Reads the pieces and the lists of pieces, which stay on disk. A failure says what was being read,
// so that the log can tell an operator where the damage is.
import codec
import error
import server/listener { Connection }
import server/store
import ./maps { Edition, Region }
import ./pieces { Checksum, Piece }
import ./replies
import ./state { database }

pub fn send_piece(
  edit connection: Connection,
  region: Region,
  edition: Edition,
  index: Size,
  checksum: Checksum,
) {
  piece = read_piece(checksum) catch e {
    fail error.with_context(e, "sending {region}, edition {edition}, index {index}")
  }

  connection.send(replies.piece(region, index, piece))
}

pub fn read_piece_list(region: Region, edition: Edition) -> List<Checksum> {
  store.read_state(database.state(), state => state.pieces_of(region, edition)) catch e {
    fail error.with_context(e, "listing the pieces of {region}, edition {edition}")
  }
}

// Fails unless the stored copy can be read and is sound. Inside a change, the read would hold up
// every other write.
pub fn read_piece(checksum: Checksum) -> Piece {
  store.read_state(database.state(), state => state.piece(checksum)) catch e {
    fail error.with_context(e, "reading piece {codec.hex(checksum)}")
  }
}
