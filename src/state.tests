import system { FakeDisk }
import server/rules
import server/saved_state_disk
import ./samples { borders_of }

fn piece_of(text: Str) -> Piece {
  Piece.checked(sha256.sha256(text), copy text.bytes) else panic("that's its checksum")
}

fn ridge(draft: Draft) -> Map<Region, Draft> { Map.of_pairs([(Region("ridge"), draft)]) }

// Edition 1 has the region "ridge", whose one piece is "summit".
fn published() -> State {
  var state = State {}
  _ = state.add_piece(piece_of("summit"))
  state.publish(1, ridge(Draft { pieces: [piece_of("summit").checksum] }))
  state
}

test "an edition's pieces have to be stored first" {
  var state = published()
  hut = piece_of("hut").checksum
  expect state.publish(2, ridge(Draft { pieces: [hut] })) fails :missing(checksum)
    and checksum == hut
}

test "an edition can be sent again, but not with other borders or pieces" {
  var state = published()
  draft = Draft { pieces: [piece_of("summit").checksum] }
  state.publish(1, ridge(draft))
  expect state.atlas.edition == 1

  changed =
    each(Draft { ..draft, pieces: [] }, Draft { ..draft, borders: borders_of([("valley", 1)]) })
  expect state.publish(1, ridge(changed)) fails :edition(2)
}

test "a stored piece that no longer matches its checksum isn't given out" {
  var state = published()
  checksum = piece_of("summit").checksum
  expect state.piece(checksum).bytes == "summit"

  state.pieces.put(checksum, copy "submit".bytes)
  expect state.piece(checksum) fails error.Error { status: 500, .. }
}

// Returns whether `State.rules` allows this edit.
fn is_allowed(make_edit: fn(edit State)) -> Bool {
  before = published()
  var after = copy before, tx = saved_state.fake_tx("", Moment.epoch())
  make_edit(edit after)
  saved_state.run_rules(before, after, edit tx)
  tx.broken_rule is none
}

test "what's published can be added to, but not changed or removed" {
  expect is_allowed(state => { _ = state.add_piece(piece_of("hut")) })
  expect not is_allowed(state => state.pieces.put(piece_of("summit").checksum, [0]))
  expect not is_allowed(state => state.piece_sizes.put(piece_of("summit").checksum, 1))
  expect not is_allowed(state => { state.atlas = Atlas() })
  expect not is_allowed(state => state.piece_lists.put(("ridge", 1), PieceList([])))
  expect not is_allowed(state => state.contents.remove(("ridge", 1)))
}

// Earlier builds stored a list of pieces bare.
type EarlierState {
  piece_lists: store.Table<(Region, Edition), List<Checksum>, store.OnDisk> = store.Table(),
}

EarlierState is store.Tables

fn EarlierState.new() -> EarlierState { EarlierState {} }

EarlierState is saved_state.Stored {
  fn rules(_before: EarlierState, _after: EarlierState, edit _tx: saved_state.Tx) {}
}

test "a list of pieces that an earlier build stored is still read"
    with Fs, Disk, FileInfo, FileControl = FakeDisk.new() {
  checksums: List<Checksum> = [piece_of("summit").checksum, piece_of("hut").checksum]
  earlier = saved_state.Database<EarlierState>.new()
  with saved_state.Store = saved_state_disk.open_in(earlier, "data") {
    earlier.change(rules.no_caller(), (state, _) => state.piece_lists.put(("ridge", 1), checksums))
    earlier.close()
  }

  with saved_state.Store = saved_state_disk.open_in(database, "data") {
    expect store.read_state(database.state(), state => state.pieces_of("ridge", 1)) == checksums
  }
}
