// A revision's list of pieces, as it's stored.
//
// The store compresses its files, and it merges them in batches that it sizes before unpacking
// them. A list that repeats a few pieces would shrink 200-fold, and a batch of those would take
// hundreds of megabytes. Different checksums don't compress, so such a list is padded with some.
import sha256
import server/store
import ./pieces { Checksum }

// A list is stored with at least one different checksum for each this many pieces.
const max_compression = 16

pub type PieceList { pub readonly checksums: List<Checksum>, padding: List<Checksum> }

pub PieceList is store.Row {
  version = 2
  fn upgrade(take old: List<Checksum>) -> PieceList { PieceList { checksums: old, padding: [] } }
}

pub fn PieceList.new(take checksums: List<Checksum>) -> PieceList {
  claim result.checksums == old checksums

  needed = checksums.size / max_compression
  var different = Set<Checksum>()
  for checksum in checksums {
    if different.size == needed { break }
    different.add(checksum)
  }

  padding = List.filled_by(needed - different.size, at => sha256.sha256("padding {at}"))
  PieceList { checksums, padding }
}
