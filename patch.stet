// A rectangle of symbols, such as a glimpse of a sheet.

pub data Extent { width: Int, height: Int }

// The symbols go row by row, from the top left.
pub data Patch { width: Size, height: Size, symbols: List<u8> }
  where width >= 1, height >= 1, symbols.size == i128(width) * height

// Returns none if there are no symbols, or the rows differ in length.
pub fn Patch.of_rows(rows: [Str]) -> Patch? {
  width = (try rows.first()).size
  if width == 0 or rows.any(row => row.size != width) { return none }
  Patch { width, height: rows.size, symbols: rows.join("").into_bytes() }
}

pub fn Patch.extent(self) -> Extent { Extent { width: @width, height: @height } }

pub fn Patch.row(self, y: Int) -> [u8] {
  require 0 <= y < @height

  @symbols[y * @width..][..@width]
}

// Turns the patch counterclockwise by some quarter turns.
pub fn turned(take patch: Patch, quarters: Int) -> Patch {
  match quarters.floor_mod(4) {
    0 => patch
    1 => sideways(patch, (x, y) => patch.row(x)[patch.width - 1 - y])
    2 => Patch { ..patch, symbols: patch.symbols.reversed() }
    else => sideways(patch, (x, y) => patch.row(patch.height - 1 - x)[y])
  }
}

// Swaps rows with columns.
pub fn transposed(patch: Patch) -> Patch { sideways(patch, (x, y) => patch.row(x)[y]) }

// Makes a patch that's as wide as this one is high, and as high as this one is wide.
fn sideways(patch: Patch, symbol_at: fn(Int, Int) -> u8) -> Patch {
  var symbols = List<u8>()
  for y in 0..patch.width {
    for x in 0..patch.height { symbols.push(symbol_at(x, y)) }
  }

  Patch { width: patch.height, height: patch.width, symbols }
}
