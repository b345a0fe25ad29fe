// A pattern with one dimension.

import ./alphabet { Alphabet }
import ./capacity { track_order }
import ./checkpoints { Checkpoints }
import ./refusal { Refusal }
import ./sequences/de_bruijn { Cycle }

// Reading forward takes a sensor to higher positions.
pub type Direction = forward | backward

pub type Track {
  pub readonly window: Int,
  pub readonly length: Int,  // Positions count symbols, from 0 to one less than this.
  alphabet: Alphabet,
  cycle: Cycle,
  start: Int,
}

// Builds a track with two ends. With k symbols, it can be up to k^window + window - 1 long.
pub fn Track.strip(
  alphabet: [u8],
  window: Int,
  length: Int,
  checkpoints: Checkpoints = Checkpoints {},
) -> Track fails Refusal {
  symbols = Alphabet(alphabet)
  order = track_order(:strip, symbols.size(), window, length)
  cycle = Cycle(symbols.size(), order, 0, checkpoints)

  // The middle of the cycle is farthest from its longest run of one symbol.
  start = max(cycle.length - length, 0) / 2
  Track { window, length, alphabet: symbols, cycle, start }
}

// Returns the whole track.
pub fn Track.symbols(self) -> List<u8> { @symbols_from(0, @length) }

// Returns what a sensor sees if it starts on the symbol at `position`. It returns none if there's
// no such position, or the sensor would run off the end.
pub fn Track.read(self, position: Int, count: Size, direction: Direction = :forward) -> List<u8>? {
  if not (0 <= position < @length) { return none }

  lowest = if direction is :forward { position } else { position + 1 - count }
  if lowest < 0 or count > @length - lowest { return none }

  var symbols = @symbols_from(lowest, count)
  if direction is :backward { symbols.reverse() }
  symbols
}

fn Track.symbols_from(self, position: Int, count: Size) -> List<u8> {
  @alphabet.symbols_of(@cycle.symbols((@start + position) % @cycle.length, count))
}
