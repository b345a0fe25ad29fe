// A rectangle of symbols, such as a glimpse of a sheet.

pub data Extent { width: Int, height: Int }

// The symbols go row by row, from the top left.
pub data Patch { width: Size, height: Size, symbols: List<u8> }
  where width >= 1, height >= 1, symbols.size == i128(width) * height

pub spec fn Patch.at(self, x: Int, y: Int) -> u8 {
  opaque
  @symbols.get(y * @width + x) else 0
}

// Returns what's at (x, y) once the patch has been turned counterclockwise.
pub spec fn Patch.at_turned(self, x: Int, y: Int, quarters: Int) -> u8 {
  match quarters.floor_mod(4) {
    0 => @at(x, y)
    1 => @at(@width - 1 - y, x)
    2 => @at(@width - 1 - x, @height - 1 - y)
    else => @at(y, @height - 1 - x)
  }
}

pub proof fn Patch.cell_is_inside(self, x: Int, y: Int) {
  require 0 <= x < @width, 0 <= y < @height

  claim 0 <= y * @width + x < @symbols.size and @at(x, y) == @symbols[y * @width + x]
}

// Returns none if there are no symbols, or the rows differ in length.
pub fn Patch.of_rows(rows: [Str]) -> Patch? {
  width = (try rows.first()).size
  if width == 0 or rows.any(row => row.size != width) { return none }
  Patch { width, height: rows.size, symbols: rows.join("").into_bytes() }
}

pub fn Patch.extent(self) -> Extent { Extent { width: @width, height: @height } }

pub fn Patch.row(self, y: Int) -> [u8] {
  require 0 <= y < @height

  claim result.size == @width and every x, symbol in result { symbol == @at(x, y) }

  @symbols[y * @width..][..@width]
}

// Turns the patch counterclockwise by some quarter turns.
pub fn turned(take patch: Patch, quarters: Int) -> Patch {
  claim (result.width, result.height)
    == if quarters % 2 == 0 {
      ((old patch).width, (old patch).height)
    } else {
      ((old patch).height, (old patch).width)
    }

  claim every y in 0..result.height {
    every x in 0..result.width { result.at(x, y) == (old patch).at_turned(x, y, quarters) }
  }

  match quarters.floor_mod(4) {
    0 => patch
    1 => sideways(patch, (x, y) => patch.row(x)[patch.width - 1 - y])
    2 => upside_down(patch)
    else => sideways(patch, (x, y) => patch.row(patch.height - 1 - x)[y])
  }
}

// Swaps rows with columns.
pub fn transposed(patch: Patch) -> Patch {
  claim result.width == patch.height and result.height == patch.width
  claim every y in 0..result.height {
    every x in 0..result.width { result.at(x, y) == patch.at(y, x) }
  }

  sideways(patch, (x, y) => patch.row(x)[y])
}

fn upside_down(patch: Patch) -> Patch {
  claim result.width == patch.width and result.height == patch.height
  claim every y in 0..result.height {
    every x in 0..result.width { result.at(x, y) == patch.at_turned(x, y, 2) }
  }

  Patch { ..patch, symbols: patch.symbols.reversed() }
}

// Makes a patch that's as wide as this one is high, and as high as this one is wide.
fn sideways(patch: Patch, symbol_at: fn(Int, Int) -> u8) -> Patch {
  var symbols = List<u8>()
  for y in 0..patch.width {
    invariant symbols.size == y * patch.height
    invariant every above in 0..y {
      every x in 0..patch.height { symbols.get(above * patch.height + x) == symbol_at(x, above) }
    }

    symbols.append(List.filled_by(patch.height, x => symbol_at(x, y)))
  }

  Patch { width: patch.height, height: patch.width, symbols }
}
