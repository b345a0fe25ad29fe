// A pattern with one dimension.

import ./alphabet { Alphabet }
import ./capacity { track_order }
import ./checkpoints { Checkpoints }
import ./location { Location, location_of }
import ./refusal { Refusal }
import ./sequences/de_bruijn { Cycle }
import ./sequences/field { digits_of }

// Reading forward takes a sensor to higher positions.
pub type Direction = forward | backward

// The position is that of the glimpse's first symbol, in either direction.
pub data Fix { position: Int, direction: Direction }

pub type Track {
  pub readonly window: Int,
  pub readonly length: Int,  // Positions count symbols, from 0 to one less than this.
  alphabet: Alphabet,
  cycle: Cycle,
  start: Int,
}

// Builds a track with two ends. With k symbols, it can be up to k^window + window - 1 long.
pub fn Track.strip(
  alphabet: [u8],
  window: Int,
  length: Int,
  checkpoints: Checkpoints = Checkpoints {},
) -> Track fails Refusal {
  symbols = Alphabet(alphabet)
  order = track_order(:strip, symbols.size(), window, length)
  cycle = Cycle(symbols.size(), order, 0, checkpoints)

  // The middle of the cycle is farthest from its longest run of one symbol.
  start = max(cycle.length - length, 0) / 2
  Track { window, length, alphabet: symbols, cycle, start }
}

// Returns the whole track.
pub fn Track.symbols(self) -> List<u8> { @symbols_from(0, @length) }

// Returns what a sensor sees if it starts on the symbol at `position`. It returns none if there's
// no such position, or the sensor would run off the end.
pub fn Track.read(self, position: Int, count: Size, direction: Direction = :forward) -> List<u8>? {
  if not (0 <= position < @length) { return none }

  lowest = if direction is :forward { position } else { position + 1 - count }
  if lowest < 0 or count > @length - lowest { return none }

  var symbols = @symbols_from(lowest, count)
  if direction is :backward { symbols.reverse() }
  symbols
}

fn Track.symbols_from(self, position: Int, count: Size) -> List<u8> {
  @alphabet.symbols_of(@cycle.symbols((@start + position) % @cycle.length, count))
}

// Finds where a glimpse came from. Its symbols are in the order that the sensor saw them, and all
// of them have to match. Both directions are tried, unless you give one.
pub fn Track.locate(self, glimpse: [u8], direction: Direction? = none) -> Location<Fix> {
  var fits = List<Fix>()
  for heading in Direction.all {
    if direction is none or direction == heading { fits.append(@fits(glimpse, heading)) }
  }

  location_of(fits)
}

// Returns the places where a glimpse fits in one direction. It stops looking once it has two.
fn Track.fits(self, glimpse: [u8], direction: Direction) -> List<Fix> {
  var numbers = @alphabet.numbers_of(glimpse) else return []
  if direction is :backward { numbers.reverse() }

  // One window of the cycle proposes a place, and the whole glimpse is then checked against it. A
  // glimpse that's shorter than that is tried with every ending.
  known = numbers.first_items(@cycle.order)
  missing = @cycle.order - known.size
  var fits = List<Fix>()
  for ending in 0..@alphabet.size().pow(missing) {
    for lowest in @positions_of(known + digits_of(ending, @alphabet.size(), missing)) {
      position = if direction is :forward { lowest } else { lowest + max(glimpse.size - 1, 0) }
      if @read(position, glimpse.size, direction) == glimpse {
        fits.push(Fix { position, direction })
      }
    }

    if fits.size >= 2 { break }
  }

  fits
}

// Returns the positions at which a window of the cycle starts. Near the end of a strip, only a part
// of the window is on the track, and that part may be at the strip's start too.
fn Track.positions_of(self, window: [u8]) -> List<Int> {
  var positions = List<Int>()
  first = (@cycle.position_of(window) - @start).floor_mod(@cycle.length)
  for position in first..@length by @cycle.length { positions.push(position) }
  positions
}
