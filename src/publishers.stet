// Answers a publisher's AUTH, PUT and PUBLISH. A write gets its reply only once it's on disk.
import net
import server/auth_throttle
import server/config
import server/listener { Connection }
import server/rules
import ./lines
import ./maps { Edition, Region }
import ./memory
import ./pieces { Checksum, Piece, PieceSize }
import ./refusal { Refusal }
import ./requests
import ./state { database, Draft, State }
import ./stored

// Shows that this connection has given a publisher's token.
pub check Publisher { name: Text }

pub fn sign_in(socket: net.Conn, token: Str, tokens: config.Tokens) -> Publisher {
  match auth_throttle.verify_token_text(socket, token, tokens) {
    :valid(name) => Publisher { name }
    :invalid | :try_later => fail Refusal.denied
  }
}

pub fn put(edit connection: Connection, _by: Publisher, size: PieceSize, checksum: Checksum) {
  // A publisher is told OK only if this PUT stored the piece, or read a sound copy of it back.
  claim before Connection.send(_, _) {
    any State.add_piece(_, added) returned true { added.checksum == checksum }
      or State.piece(_, checksum) returned _
  }

  bytes = connection.read_exact(size)
  if not connection.read_line(lines.max_line_size).is_empty() { fail Refusal.bad }
  piece = Piece.checked(checksum, bytes) else fail Refusal.checksum
  if not store_if_new(piece) { _ = stored.read_piece(checksum) }
  connection.send("OK\n")
}

// Returns false if the piece is already on disk, as it may be after a race with another publisher.
fn store_if_new(piece: Piece) -> Bool {
  if database.state().has_piece(piece.checksum) { return false }
  memory.check_room_to_store(1)
  memory.isolated(:change, () => {
    database.change(rules.no_caller(), (state, _) => state.add_piece(piece))
  })
}

pub fn publish(edit connection: Connection, by: Publisher, edition: Edition) {
  var drafts = Map<Region, Draft>()
  lines.read_to_end(edit connection, line => requests.add_draft_line(edit drafts, line))
  if drafts.is_empty() { fail Refusal.bad }
  if edition > database.state().atlas.edition {
    memory.check_room_to_store(drafts.map((_, draft) => 1 + draft.crossing_count()).sum())
  }

  memory.isolated(:change, () => {
    database.change(rules.no_caller(), (state, _) => state.publish(edition, drafts))
  })

  Log.line("{by.name} published edition {edition}")
  connection.send("OK\n")
}
