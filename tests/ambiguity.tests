// With a large alphabet, a glimpse that's smaller than a window could be part of very many windows,
// and few of those are on the pattern. A search that gave up early would miss its second place.

import glimpse { Facing, Patch, Shape, Sheet }
import ./model { locates, every_word, sheet_fits, track_fits, track_of }
import ./shorthand { alphabet_of, directions, extent_of }

test "a short glimpse of a sparse track gets the answer that a plain search gives" {
  (size, window, length, count) =
    each((100, 2, 200, 1), (210, 2, 300, 1), (256, 2, 400, 1), (17, 3, 300, 1), (12, 3, 200, 2))
  shape = each(Shape.all)
  track = track_of(shape, size, window, length)
  symbols = track.symbols()
  for seen in every_word(alphabet_of(size), count) {
    for direction in directions {
      fits = track_fits(shape, symbols, seen, direction)
      expect locates(track.locate(seen, direction), fits, false)
    }
  }
}

test "a small glimpse of a sparse sheet gets the answer that a plain search gives" {
  (size, side, width, height) =
    each((16, 17, 1, 1), (16, 17, 2, 1), (16, 17, 1, 2), (101, 14, 1, 1))
  sheet = Sheet(alphabet_of(size), extent_of(2, 2), extent_of(side, side))
  whole = sheet.symbols()
  for symbols in every_word(alphabet_of(size), width * height) {
    seen = Patch { width, height, symbols }
    fits = sheet_fits(whole, seen, none)
    expect locates(sheet.locate(seen), fits, false)
    for facing in Facing.all {
      expect locates(sheet.locate(seen, facing), fits.filter(pose => pose.facing == facing), false)
    }
  }
}
