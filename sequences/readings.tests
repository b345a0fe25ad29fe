test "an unknown symbol is read every way, and a known one as the tolerance allows" {
  expect readings([1, none], 2, 0) == [[1, 0], [1, 1]]
  expect readings([1, 2], 3, 1) == [[0, 2], [1, 0], [1, 1], [1, 2], [2, 2]]
}

test "the readings are counted exactly" {
  (known, unknown, symbol_count, tolerance) = (each(0..4), each(0..3), each(2, 5), each(0..5))
  seen: List<u8?> = List.filled_by(known + unknown, at => if at < known { some(1) } else { none })
  expect Set.of(readings(seen, symbol_count, tolerance)).size
    == reading_count(known, unknown, symbol_count, tolerance)
}

test "the readings of the largest windows can be counted" {
  expect reading_count(62, 0, 2, 8) == 3_941_437_837
  expect reading_count(0, 62, 2, 8) == 1 << 62
  expect reading_count(7, 0, 256, 8) == 1 << 56
}
