// The stretch of a de Bruijn cycle that makes up a track. Each position on the track starts a
// window of the cycle, which is why the track's windows are unique.

import ../checkpoints { Checkpoints }
import ./de_bruijn { Cycle }
import ./field { FieldSize }

// A ring may leave out one symbol of its stretch, which would have been at the position `skipped`.
pub type Arc { cycle: Cycle, start: Int, length: Int, skipped: Int? = none }

pub fn Arc.open(symbol_count: FieldSize, order: Int, length: Int, checkpoints: Checkpoints) -> Arc {
  cycle = Cycle(symbol_count, order, 0, checkpoints)

  // The middle of the cycle is farthest from its longest run of one symbol.
  start = max(cycle.length - length, 0) / 2
  Arc { cycle, start, length }
}

// The windows across the seam of a closed arc are the ones that the cycle has there anyway.
pub fn Arc.closed(
  symbol_count: FieldSize,
  order: Int,
  length: Int,
  checkpoints: Checkpoints,
) -> Arc {
  for seed in 0..1000 {
    cycle = Cycle(symbol_count, order, seed, checkpoints)
    if cycle.loop_starts(length).first() is some(start) { return Arc { cycle, start, length } }

    // A cycle that lacks a loop of this length has one that's a symbol longer. If that loop has a
    // window of just one symbol, shortening the run removes that window and changes no other. With
    // two symbols it always has. With 6, 10, 14 and so on it usually has, or another cycle's does.
    starts = cycle.loop_starts(length + 1)
    for symbol in 0..symbol_count {
      run = cycle.position_of(List.filled(order, u8(symbol)))
      for start in starts {
        skipped = (run - start).floor_mod(cycle.length)
        if skipped <= length { return Arc { cycle, start, length, skipped } }
      }
    }
  }

  panic("one of the first few cycles has a ring of the right length")
}

pub fn Arc.order(self) -> Int { @cycle.order }

// Returns the symbols from a position on. After the last position, it goes back to the first.
pub fn Arc.symbols(self, from: Int, count: Size) -> List<u8> {
  require 0 <= from < @length

  var symbols = List<u8>(), position = from
  while symbols.size < count {
    end = if @skipped is some(skipped) and position < skipped { skipped } else { @length }
    stretch = min(end - position, count - symbols.size)
    symbols.append(@cycle.symbols((@start + @offset_of(position)) % @cycle.length, stretch))
    position = end % @length
  }

  symbols
}

// Returns the positions at which a window of the cycle starts. There can be two, since a strip may
// end with a part of a window that it also starts with.
pub fn Arc.positions_of(self, window: [u8]) -> List<Int> {
  offset = (@cycle.position_of(window) - @start).floor_mod(@cycle.length)
  first = @position_at(offset) else return []

  var positions = List<Int>()
  for position in first..@length by @cycle.length { positions.push(position) }
  positions
}

// An offset counts the cycle's symbols from the start of the arc, including the one that's skipped.
fn Arc.offset_of(self, position: Int) -> Int {
  if @skipped is some(skipped) and position >= skipped { position + 1 } else { position }
}

fn Arc.position_at(self, offset: Int) -> Int? {
  skipped = @skipped else return offset
  if offset < skipped { offset } else if offset > skipped { offset - 1 } else { none }
}
