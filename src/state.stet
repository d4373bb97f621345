// The stored data, and the rules that every change to it has to follow.
import error
import sha256
import server/saved_state
import server/store
import ./atlas { Atlas }
import ./maps { Borders, Edition, Region }
import ./pieces { Checksum, Piece, PieceSize }
import ./refusal { Refusal }

// A revision as its publisher sends it. The region's data is its pieces, one after another.
pub data Draft { borders: Borders = Map(), pieces: List<Checksum> = [] }

// What a device is told of a revision's data. `checksum` is that of its pieces' checksums, in
// order.
pub data Contents { size: Size, piece_count: Size, checksum: Checksum }

pub type State {
  pub readonly atlas: Atlas = Atlas(),
  contents: store.Table<(Region, Edition), Contents> = store.Table(),
  piece_lists: store.Table<(Region, Edition), List<Checksum>, store.OnDisk> = store.Table(),
  pieces: store.Table<Checksum, List<u8>, store.OnDisk> = store.Table(),

  // These are kept apart from the pieces, so that publishing doesn't read every piece from disk.
  piece_sizes: store.Table<Checksum, PieceSize> = store.Table(),
}

pub State is store.Tables

pub proof fn new_state_is_valid() { claim State {}.atlas.is_valid() }

pub const database = saved_state.Database<State>.new()

pub State is saved_state.Stored {
  // This runs after every change, and nothing is saved if a rule is broken.
  fn rules(before: State, after: State, edit tx: saved_state.Tx) {
    pieces_are_fixed = after.pieces.all_old_rows(before.pieces, _ => false)
    tx.guard_rule("a piece is never changed or removed", pieces_are_fixed)

    revisions_are_fixed = after.atlas.borders.all_old_rows(before.atlas.borders, _ => false)
      and after.contents.all_old_rows(before.contents, _ => false)
      and after.piece_lists.all_old_rows(before.piece_lists, _ => false)
    tx.guard_rule("a revision is never changed or removed", revisions_are_fixed)

    if not tx.skips_proof {
      proved require if before.atlas.is_valid() { after.atlas.is_valid() }
    }
  }
}

// Editions share the pieces that they have in common, so a piece is stored only once.
pub fn State.add_piece(edit self, piece: Piece) {
  if @piece_sizes.has(piece.checksum) { return }
  @piece_sizes.insert(piece.checksum, piece.bytes.size)
  @pieces.insert(piece.checksum, piece.bytes)
}

// A publisher who got no reply may send an edition again, which succeeds and changes nothing.
pub fn State.publish(edit self, edition: Edition, drafts: Map<Region, Draft>) {
  if drafts.all((region, draft) => @has_published(region, edition, draft)) { return }

  var revised = Map<Region, Frozen<Borders>>()
  for region, draft in drafts { revised[region] = Frozen.of(draft.borders) }
  @atlas.publish(edition, revised)

  for region, draft in drafts {
    @contents.insert((region, edition), @add_up(draft.pieces))
    @piece_lists.insert((region, edition), draft.pieces)
  }
}

pub fn State.contents_of(self, region: Region, edition: Edition) -> Contents {
  @contents.get((region, edition)) else panic("every revision in the atlas has its contents")
}

pub fn State.pieces_of(self, region: Region, edition: Edition) -> List<Checksum> {
  @piece_lists.get((region, edition)) else panic("every revision in the atlas has its pieces")
}

// The checksum is of a published revision's piece.
pub fn State.piece(self, checksum: Checksum) -> Piece {
  bytes = @pieces.get(checksum) else panic("a revision's pieces were stored before it")
  Piece.checked(checksum, bytes)
    else fail error.new(500, "a stored piece doesn't match its checksum")
}

fn State.has_published(self, region: Region, edition: Edition, draft: Draft) -> Bool {
  @atlas.revision(region, edition) is some(revision)
    and revision.borders.value == draft.borders
    and @piece_lists.get((region, edition)) == some(draft.pieces)
}

fn State.add_up(self, checksums: [Checksum]) -> Contents {
  var size: Size = 0, hash = sha256.Sha256()
  for checksum in checksums {
    size += @piece_sizes.get(checksum) else fail Refusal.missing(checksum)
    hash.add(checksum)
  }

  Contents { size, piece_count: checksums.size, checksum: hash.digest() }
}
