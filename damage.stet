// What tracks and sheets share, to locate a glimpse through scratches and dirt. A damaged glimpse
// has none in place of each symbol that couldn't be read.

import ./patch { Extent, Patch }

// A pattern of up to this many symbols is small enough to write out and try at every place.
pub const max_scanned = 65_536

// How many of a glimpse's readable symbols may differ from the pattern.
pub type Allowance = Int where 0 <= it <= 8

// `at` is where the misread is in the glimpse, as the sensor saw it.
pub data Misread<Spot> { at: Spot, printed: u8 }

pub type Recovery<Place, Spot> =
  | found(Place, List<Misread<Spot>>)  // It fits only here. The misreads are in reading order.
  | ambiguous(List<Place>)             // It fits these two or more, and may fit others too.
  | nowhere
  | too_damaged  // Searching would be too much work, so it may fit any number of places.

pub spec fn places_named<Place: Copy, Spot>(recovery: Recovery<Place, Spot>) -> [Place] {
  match recovery {
    :found(place, _) => [place]
    :ambiguous(places) => places
    :nowhere | :too_damaged => []
  }
}

// A damaged glimpse of a sheet. The symbols go row by row, from the top left.
pub data DamagedPatch { width: Size, height: Size, symbols: List<u8?> }
  where width >= 1, height >= 1, symbols.size == i128(width) * height

pub data Cell { row: Int, column: Int }

// Copies a patch, with none in place of each byte that's `unreadable`.
pub fn DamagedPatch.new(seen: Patch, unreadable: u8? = none) -> DamagedPatch {
  DamagedPatch { width: seen.width, height: seen.height, symbols: marked(seen.symbols, unreadable) }
}

pub fn DamagedPatch.extent(self) -> Extent { Extent { width: @width, height: @height } }

pub spec fn DamagedPatch.index_of(self, cell: Cell) -> Int {
  opaque
  cell.row * @width + cell.column
}

// Returns where one of `symbols` is.
pub fn DamagedPatch.cell(self, at: Int) -> Cell {
  require 0 <= at < @symbols.size

  claim 0 <= result.row < @height and 0 <= result.column < @width and @index_of(result) == at

  Cell { row: at / @width, column: at % @width }
}

pub fn marked(seen: [u8], unreadable: u8?) -> List<u8?> {
  seen.map(symbol => if symbol == unreadable { none } else { some(symbol) })
}

// Says whether a symbol was readable, and isn't the one that's printed.
pub spec fn differs(seen: u8?, printed: u8) -> Bool { not (seen is none or seen == printed) }

pub fn is_misread(seen: u8?, printed: u8) -> Bool { seen is some(symbol) and symbol != printed }

pub fn misreads_in(glimpse: [u8?], printed: [u8]) -> List<Misread<Int>> {
  require glimpse.size == printed.size

  claim every at in 0..glimpse.size {
    result.any(each => each.at == at) == differs(glimpse[at], printed[at])
  }

  claim every each in result {
    0 <= each.at < printed.size and each.printed == printed[each.at]
  }

  claim every later in 1..result.size { result[later - 1].at < result[later].at }

  var misreads = List<Misread<Int>>()
  for at, seen in glimpse {
    if is_misread(seen, printed[at]) { misreads.push(Misread { at, printed: printed[at] }) }
  }

  misreads
}

// How many of a glimpse's symbols may be unreadable, when you ask how much to read.
pub type UnreadableCount = Int where 0 <= it <= 64

pub type Enough =
  | at_least(Int)  // This is a length for a track, and the side of a square for a sheet.
  | never

// The pattern has more than 65,536 symbols. Some size may well be enough, but it wasn't worked out.
pub data TooLargeToMeasure {}

TooLargeToMeasure is Shown {
  fn text(self) -> Text {
    "only a pattern of up to {max_scanned} symbols can say how much is enough to read"
  }
}

// Returns how many symbols two places must differ in, so that such damage can't confuse them. An
// unreadable symbol hides one difference. A misread turns one in the wrong place's favor, and the
// allowance for it forgives that place another.
pub fn safe_distance(misreads: Allowance, unreadable: UnreadableCount) -> Int {
  2 * misreads + unreadable + 1
}
