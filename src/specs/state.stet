// The terms that the claims about the stored data use.
part of state

// Whatever a plan may name can be sent.
spec fn State.is_valid(self) -> Bool {
  @atlas.is_valid() and @has_sound_pieces() and every region: Region {
    every edition: Edition {
      if @atlas.has(region, edition) { @has_data_of(region, edition) }
    }
  }
}

// Each piece is stored under its own checksum, and with its own size.
spec fn State.has_sound_pieces(self) -> Bool {
  every checksum: Checksum {
    match @pieces.row(checksum) {
      some(bytes) => sha256.sha256(bytes) == checksum
        and @piece_sizes.row(checksum) is some(size)
        and size == bytes.size
      none => @piece_sizes.row(checksum) is none
    }
  }
}

spec fn State.has_data_of(self, region: Region, edition: Edition) -> Bool {
  @contents.row((region, edition)) is some(contents)
    and @piece_lists.row((region, edition)) is some(list)
    and contents.piece_count == list.checksums.size
    and every checksum in list.checksums { @piece_sizes.row(checksum) is not none }
}

spec fn State.has_pieces_of(self, before: State) -> Bool {
  identical(@pieces, before.pieces) and identical(@piece_sizes, before.piece_sizes)
}

spec fn State.keeps_data_of(self, before: State) -> Bool {
  every key: (Region, Edition) {
    (before.contents.row(key) is none or identical(@contents.row(key), before.contents.row(key)))
      and (before.piece_lists.row(key) is none
        or identical(@piece_lists.row(key), before.piece_lists.row(key)))
  }
}

spec fn State.stores(self, region: Region, edition: Edition, draft: Draft) -> Bool {
  @atlas.borders.row((region, edition)) is some(borders)
    and borders.value == draft.borders
    and @piece_lists.row((region, edition))?.checksums == some(draft.pieces)
}

pub spec fn State.piece_count(self, region: Region, edition: Edition) -> Size? {
  @contents.row((region, edition))?.piece_count
}

// 0 for a piece that isn't stored.
pub spec fn State.stored_size(self, checksum: Checksum) -> Int { @piece_sizes.row(checksum) else 0 }
