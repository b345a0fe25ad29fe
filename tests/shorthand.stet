// Short ways to write a request or an answer. It isn't a .tests file, so that the scripts in test/
// can import it too.

import glimpse { Direction, Extent, Facing, Fix, Reach, Vicinity }

// What a caller can say about which way the sensor reads.
pub const directions: List<Direction?> = [none, :forward, :backward]
pub const facings: List<Facing?> = [none, :north, :east, :south, :west]

// Returns that many symbols, counting down from 255, so that they differ from their own numbers.
pub fn alphabet_of(size: Int) -> List<u8> { List.filled_by(size, at => u8(255 - at)) }

// Returns another symbol, which every one of those alphabets has.
pub fn other_than(symbol: u8) -> u8 {
  if symbol == 255 { 254 } else { 255 }
}

pub fn forward(position: Int) -> Fix { Fix { position, direction: :forward } }

pub fn backward(position: Int) -> Fix { Fix { position, direction: :backward } }

pub fn around(last_position: Int, reach: Reach) -> Vicinity { Vicinity { last_position, reach } }

pub fn extent_of(width: Int, height: Int) -> Extent { Extent { width, height } }
