// People print these patterns, so a change to any of them breaks every strip and sheet in use.

import glimpse { Checkpoints, Extent, Patch, Pose, Sheet, Track }

fn text_of(symbols: List<u8>?) -> Text { (symbols else panic("it's on the track")).utf8_lossy() }

test "tracks never change, whatever their checkpoints" {
  checkpoints = Checkpoints { spacing: each(none, 3, 5000) }
  expect text_of(Track.strip("01", 5, 30, checkpoints).symbols())
    == "000011001001111101110001010110"
  expect text_of(Track.ring("01", 5, 27, checkpoints).symbols()) == "101000001100100111110111000"
  expect text_of(Track.ring("ACGT", 3, 50, checkpoints).symbols())
    == "ATCCCAGAGGCCGCTCGACTAAGTTTACACCTTCTGTCATGAAACGGGAT"
  expect text_of(Track.ring("abcdef", 2, 34, checkpoints).symbols())
    == "cfbeedbacdfaefdaddeaffcabdcebfecbb"
  expect text_of(Track.ring("012345678", 2, 40, checkpoints).symbols())
    == "0233651541052214746704557686180644813173"
}

test "long tracks never change" {
  expect text_of(Track.ring("0123456789", 9, 987_654_321).read(987_654_310, 30))
    == "876908838043627456515085250008"
  expect text_of(Track.strip("01", 24, 16_000_000).read(12_345_678, 40))
    == "1101101001000010110110100101011101000010"
}

test "sheets never change, whatever their checkpoints" {
  checkpoints = Checkpoints { spacing: each(none, 3, 5000) }
  small = Sheet("abc", Extent { width: 2, height: 2 }, Extent { width: 12, height: 4 }, checkpoints)
  expect Patch.of_rows(["aaabbccbcaac", "baccccbabcbc", "bcbaabcabaac", "cacbcbbbabba"])
    == small.symbols()

  large = Sheet(".#", Extent { width: 4, height: 4 }, Extent { width: 70, height: 20 }, checkpoints)
  expect large.read(Pose { x: 0, y: 18 }, Extent { width: 20, height: 2 })
    == Patch.of_rows(["##.#.#.......##....#", "##..#..###..#...#.##"])
}
