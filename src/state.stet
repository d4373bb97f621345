// The stored data, and the rules that every change to it has to follow.
import error
import sha256
import server/saved_state
import server/store
import ./atlas { Atlas }
import ./maps { Borders, Edition, Region }
import ./piece_list { PieceList }
import ./pieces { Checksum, Piece, PieceSize }
import ./refusal { Refusal }

part specs/state, proofs/state

// A revision as its publisher sends it. The region's data is its pieces, one after another.
pub data Draft { borders: Borders = Map(), pieces: List<Checksum> = [] }

pub fn Draft.crossing_count(self) -> Int { @borders.map((_, crossings) => crossings.size).sum() }

// What a device is told of a revision's data. `checksum` is that of its pieces' checksums, in
// order.
pub data Contents { size: Size, piece_count: Size, checksum: Checksum }

pub type State {
  pub readonly atlas: Atlas = Atlas(),
  contents: store.Table<(Region, Edition), Contents> = store.Table(),
  piece_lists: store.Table<(Region, Edition), PieceList, store.OnDisk> = store.Table(),
  pieces: store.Table<Checksum, List<u8>, store.OnDisk> = store.Table(),

  // These are kept apart from the pieces, so that publishing doesn't read every piece from disk.
  piece_sizes: store.Table<Checksum, PieceSize> = store.Table(),
}

pub State is store.Tables

pub fn State.new() -> State { State {} }

pub const database = saved_state.Database<State>.new()

pub State is saved_state.Stored {
  // This runs after every change, and nothing is saved if a rule is broken.
  fn rules(before: State, after: State, edit tx: saved_state.Tx) {
    pieces_are_fixed = after.pieces.all_old_rows(before.pieces, _ => false)
      and after.piece_sizes.all_old_rows(before.piece_sizes, _ => false)
    keeps_pieces = tx.keeps_rule("a piece is never changed or removed", pieces_are_fixed)
    proved require keeps_pieces

    revisions_are_fixed = after.atlas.borders.all_old_rows(before.atlas.borders, _ => false)
      and after.contents.all_old_rows(before.contents, _ => false)
      and after.piece_lists.all_old_rows(before.piece_lists, _ => false)
    keeps_revisions = tx.keeps_rule("a revision is never changed or removed", revisions_are_fixed)
    proved require keeps_revisions

    editions_are_closed = after.atlas.keeps_editions_of(before.atlas)
    keeps_editions = tx.keeps_rule("an edition never changes afterward", editions_are_closed)
    proved require keeps_editions

    // These are only proved, and don't run. Tests that break a rule on purpose set `skips_proof`,
    // since the proofs can't hold of them. package.stet keeps the program itself from setting it.
    if not tx.skips_proof {
      proved require if before.is_valid() { after.is_valid() }
      proved require after.atlas.has_sorted_borders_since(before.atlas)
    }
  }
}

pub fn State.has_piece(self, checksum: Checksum) -> Bool { @piece_sizes.has(checksum) }

// Editions share the pieces that they have in common, so a piece is stored only once. Returns
// whether this one was new.
pub fn State.add_piece(edit self, piece: Piece) -> Bool {
  claim result == ((old self).piece_sizes.row(piece.checksum) is none)
  claim if result { @pieces.row(piece.checksum) == some(piece.bytes) }
  claim result or identical(self, old self)

  if @has_piece(piece.checksum) { return false }
  @piece_sizes.insert(piece.checksum, piece.bytes.size)
  @pieces.insert(piece.checksum, piece.bytes)
  true
}

// A publisher who got no reply may send an edition again, which succeeds and changes nothing.
pub fn State.publish(edit self, edition: Edition, drafts: Map<Region, Draft>) {
  claim if succeeds and (old self).is_valid() { @is_valid() }
  claim if succeeds { @has_pieces_of(old self) and @keeps_data_of(old self) }
  claim if succeeds {
    identical(@atlas, old @atlas) or @atlas.is_one_edition_after(old @atlas)
  }

  claim if succeeds { @atlas.has_sorted_borders_since(old @atlas) }
  claim if succeeds {
    every region, draft in drafts { @stores(region, edition, draft) }
  }

  if drafts.all((region, draft) => @has_published(region, edition, draft)) { return }

  revised = borders_of_drafts(drafts)
  @atlas.publish(edition, revised)
  @add_data(edition, drafts)
}

fn borders_of_drafts(drafts: Map<Region, Draft>) -> Map<Region, Frozen<Borders>> {
  claim every region, _ in result { drafts.has(region) }
  claim every region, draft in drafts {
    result.get(region) is some(borders)
      and borders.value == draft.borders
      and maps.is_in_order(borders.value)
  }

  var revised = Map<Region, Frozen<Borders>>()
  for region, draft in drafts {
    revised[region] = Frozen.of(maps.sorted_borders(draft.borders))
  }

  revised
}

fn State.add_data(edit self, edition: Edition, drafts: Map<Region, Draft>) {
  claim identical(@atlas, old @atlas) and @has_pieces_of(old self) and @keeps_data_of(old self)
  claim if succeeds {
    every region, draft in drafts {
      @has_data_of(region, edition)
        and @piece_lists.row((region, edition))?.checksums == some(draft.pieces)
    }
  }

  for region, draft in drafts {
    @contents.insert((region, edition), @add_up(draft.pieces))
    @piece_lists.insert((region, edition), PieceList(draft.pieces))
  }
}

pub fn State.contents_of(self, region: Region, edition: Edition) -> Contents {
  @contents.get((region, edition)) else panic("every revision in the atlas has its contents")
}

pub fn State.pieces_of(self, region: Region, edition: Edition) -> List<Checksum> {
  list =
    @piece_lists.get((region, edition)) else panic("every revision in the atlas has its pieces")
  list.checksums
}

pub fn State.size_of(self, checksum: Checksum) -> PieceSize {
  @piece_sizes.get(checksum) else panic("a piece that's listed has a size")
}

// The checksum is of a stored piece.
pub fn State.piece(self, checksum: Checksum) -> Piece {
  claim if succeeds {
    result.checksum == checksum and @pieces.row(checksum) == some(result.bytes)
  }

  bytes = @pieces.get(checksum) else panic("a piece that's listed or has a size is stored")
  Piece.checked(checksum, bytes)
    else fail error.new(500, "a stored piece doesn't match its checksum")
}

fn State.has_published(self, region: Region, edition: Edition, draft: Draft) -> Bool {
  @atlas.revision(region, edition) is some(revision)
    and revision.borders.value == draft.borders
    and @piece_lists.get((region, edition))?.checksums == some(draft.pieces)
}

fn State.add_up(self, checksums: [Checksum]) -> Contents {
  claim succeeds == every checksum in checksums { @piece_sizes.row(checksum) is not none }
  claim if succeeds { result.piece_count == checksums.size }

  var size: Size = 0
  for checksum in checksums {
    size += @piece_sizes.get(checksum) else fail Refusal.missing(checksum)
  }

  Contents { size, piece_count: checksums.size, checksum: pieces.checksum_of_list(checksums) }
}
