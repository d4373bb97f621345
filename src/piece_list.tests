test "a list is padded only until it has enough different checksums" {
  (size, different, padding) =
    each((0, 1, 0), (23, 1, 0), (1_600, 1, 99), (1_600, 99, 1), (1_600, 100, 0), (1_600, 1_600, 0))

  checksums = List.filled_by(size, at => sha256.sha256("{at % different}"))
  list = PieceList(checksums)
  expect list.checksums == checksums and list.padding.size == padding
  expect Set.of(list.checksums + list.padding).size >= size / 16
}
