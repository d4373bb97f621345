// The stored data, and the rules that every change to it has to follow.
import server/saved_state
import server/store
import ./pieces { Checksum, Piece }

pub type State { pieces: store.Table<Checksum, List<u8>, store.OnDisk> = store.Table() }

pub State is store.Tables

pub const database = saved_state.Database<State>.new()

pub State is saved_state.Stored {
  // This runs after every change, and nothing is saved if a rule is broken.
  fn rules(before: State, after: State, edit tx: saved_state.Tx) {
    pieces_are_fixed = after.pieces.all_old_rows(before.pieces, _ => false)
    tx.guard_rule("a piece is never changed or removed", pieces_are_fixed)
  }
}

// Editions share the pieces that they have in common, so a piece is stored only once.
pub fn State.add_piece(edit self, piece: Piece) {
  if not @pieces.has(piece.checksum) { @pieces.insert(piece.checksum, piece.bytes) }
}
