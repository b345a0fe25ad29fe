// The stretch of a de Bruijn cycle that makes up a track. Each position on the track starts a
// window of the cycle, which is why the track's windows are unique.

part proofs/seam

import ../checkpoints { Checkpoints }
import ./arithmetic { floor_mod_of_sum, next_with_remainder, steps_undo }
import ./de_bruijn { Cycle, Sieve }
import ./field { FieldSize, are_below }

// A ring may leave out one symbol of its stretch, which would have been at the position `skipped`.
pub type Arc { cycle: Cycle, start: Int, pub readonly length: Int, skipped: Int? = none }
  claim @start >= 0 and @length >= 1
  claim if @skipped is some(skipped) {
    0 <= skipped <= @length < @cycle.length
      and @cycle.repeats(@start + skipped, @start + skipped + 1, @cycle.order - 1)
  }

pub spec fn Arc.symbol_count(self) -> Int { @cycle.symbol_count() }

pub spec fn Arc.window_count(self) -> Int {
  claim result == @symbol_count().power(@order())

  @cycle.length
}

// Positions go round, in both directions.
pub spec fn Arc.symbol_at(self, position: Int) -> u8 {
  opaque

  claim result < @symbol_count()

  @ahead_of(position.floor_mod(@length), 0)
}

// Returns the window of the cycle that a position starts.
pub spec fn Arc.window_at(self, position: Int) -> [u8] {
  opaque

  claim result.size == @order() and are_below(result, @symbol_count())
  claim every at, symbol in result { symbol == @ahead_of(position, at) }

  range_list(0, @order()).map(at => @ahead_of(position, at))
}

// Returns the symbol that the cycle has some steps after a position.
spec fn Arc.ahead_of(self, position: Int, steps: Int) -> u8 {
  offset = if @skipped is some(skipped) and position >= skipped { position + 1 } else { position }
  u8(@cycle.symbol_at(@start + offset + steps))
}

// Returns how many of the cycle's symbols the arc covers.
spec fn Arc.span(self) -> Int {
  if @skipped is none { @length } else { @length + 1 }
}

pub spec fn Arc.is_closed(self) -> Bool {
  @span() <= @cycle.length and @cycle.repeats(@start, @start + @span(), @order() - 1)
}

pub fn Arc.open(symbol_count: FieldSize, order: Int, length: Int, checkpoints: Checkpoints) -> Arc {
  require length >= 1

  claim if succeeds {
    result.symbol_count() == symbol_count and result.order() == order and result.length == length
  }

  cycle = Cycle(symbol_count, order, 0, checkpoints)

  // The middle of the cycle is farthest from its longest run of one symbol.
  start = max(cycle.length - length, 0) / 2
  Arc { cycle, start, length }
}

// The windows across the seam of a closed arc are the ones that the cycle has there anyway.
pub fn Arc.closed(
  symbol_count: FieldSize,
  order: Int,
  length: Int,
  checkpoints: Checkpoints,
) -> Arc {
  claim if succeeds {
    result.symbol_count() == symbol_count and result.order() == order and result.length == length
  }

  claim if succeeds { result.is_closed() }

  for seed in 0..1000 {
    cycle = Cycle(symbol_count, order, seed, checkpoints)
    if cycle.loop_starts(length).first() is some(start) { return Arc { cycle, start, length } }

    // A cycle that lacks a loop of this length has one that's a symbol longer. If that loop has a
    // window of just one symbol, shortening the run removes that window and changes no other. With
    // two symbols it always has. With 6, 10, 14 and so on it usually has, or another cycle's does.
    starts = cycle.loop_starts(length + 1)
    for symbol in 0..symbol_count {
      run = cycle.position_of(List.filled(order, u8(symbol)))
      for start in starts {
        proof run_can_be_shortened(cycle, run, symbol, start)
        skipped = (run - start).floor_mod(cycle.length)
        if skipped <= length { return Arc { cycle, start, length, skipped } }
      }
    }
  }

  panic("one of the first few cycles has a ring of the right length")
}

pub fn Arc.order(self) -> Int { @cycle.order }

// Returns the symbols from a position on. After the last position, it goes back to the first.
pub fn Arc.symbols(self, from: Int, count: Size) -> List<u8> {
  require 0 <= from < @length

  claim result.size == count and every at, symbol in result { symbol == @symbol_at(from + at) }

  var symbols = List<u8>(), position = from
  while symbols.size < count {
    invariant symbols.size == count or position == (from + symbols.size).floor_mod(@length)

    end = if @skipped is some(skipped) and position < skipped { skipped } else { @length }
    stretch = min(end - position, count - symbols.size)
    proof @stretch_is_unbroken(from + symbols.size, end)
    symbols.append(@cycle.symbols((@start + @offset_of(position)) % @cycle.length, stretch))
    position = end % @length
  }

  symbols
}

pub spec fn Arc.is_joint(self, position: Int) -> Bool {
  position == @length - 1 or (@skipped is some(skipped) and position == skipped - 1)
}

// Returns the positions where the arc stops following its cycle: at its end, and before a skip.
pub fn Arc.joints(self) -> List<Int> {
  claim every position in 0..@length {
    if @is_joint(position) { result.has(position) }
  }

  var positions: List<Int> = [@length - 1]
  if @skipped is some(skipped) and skipped > 0 { positions.push(skipped - 1) }
  positions
}

// Returns the symbols of the window that a position starts.
pub fn Arc.window_from(self, position: Int) -> List<u8> {
  require position >= 0

  claim result == @window_at(position)

  window = @cycle.symbols((@start + @offset_of(position)) % @cycle.length, @order())
  prove every at in 0..@order() { window[at] == @window_at(position)[at] } by {
    @cycle.goes_round(@start + @offset_of(position), at)
  }

  window
}

// Returns the symbol that follows any window but a joint, without finding where the window is.
pub fn Arc.symbol_after(self, window: [u8]) -> u8 {
  claim every position in 0..@length {
    if @window_at(position) == window and not @is_joint(position) {
      @window_at(position + 1) == window[1..] + [result]
    }
  } by {
    @next_window_follows(position)
  }

  @cycle.symbol_after(window)
}

// Says whether the arc follows its cycle for `count` positions in a row.
pub spec fn Arc.is_unbroken(self, start: Int, count: Int) -> Bool {
  0 <= start < @length
    and every position in start..min(start + count, @length) { not @is_joint(position) }
}

// Says whether a sieve's sample fits at a position that's clear of the joints.
pub spec fn Arc.fits_unbroken(self, sieve: Sieve, start: Int) -> Bool {
  opaque
  @is_unbroken(start, sieve.size)
    and sieve.sample.count(seen => seen.symbol != @symbol_at(start + seen.at)) <= sieve.allowance
}

// Returns the windows that could be under an offset of the sieve, if it's clear of the joints.
pub fn Arc.windows_clear_of_joints(
  self,
  windows: [List<u8>],
  sieve: Sieve,
  offset: Size,
) -> Set<List<u8>> {
  require offset + @order() <= sieve.size

  claim every window in windows {
    every start: Int {
      if @fits_unbroken(sieve, start) and @window_at(start + offset) == window {
        result.has(window)
      }
    }
  }

  var kept = copy windows
  @cycle.sift(edit kept, sieve, offset)
  prove every window in windows {
    every start: Int {
      if @fits_unbroken(sieve, start) and @window_at(start + offset) == window { kept.has(window) }
    }
  } by {
    @fits_cycle_too(sieve, start, window, offset)
  }

  Set.of(kept)
}

pub fn Arc.lookup_steps(self) -> Int { @cycle.lookup_steps() }

// Returns the positions at which a window of the cycle starts. There can be two, since a strip may
// end with a part of a window that it also starts with.
pub fn Arc.positions_of(self, window: [u8]) -> List<Int> {
  claim result.all_distinct(position => position)
    and every position in result { 0 <= position < @length }
  claim if are_below(window, @symbol_count()) {
    every position in 0..@length { result.has(position) == (@window_at(position) == window) }
  }

  found = @cycle.position_of(window)
  offset = (found - @start).floor_mod(@cycle.length)
  prove if are_below(window, @symbol_count()) {
    every position in 0..@length {
      (@window_at(position) == window) == (@offset_of(position) % @cycle.length == offset)
    }
  } by {
    prove every position in 0..@length {
      (@window_at(position) == window) == (@offset_of(position) % @cycle.length == offset)
    } by {
      @laps_from_window(window, found, position)
    }
  }

  @positions_at(offset)
}

// Returns the positions that are a whole number of the cycle's laps after an offset.
fn Arc.positions_at(self, offset: Int) -> List<Int> {
  require 0 <= offset < @cycle.length

  claim result.all_distinct(position => position)
    and every position in result { 0 <= position < @length }
  claim every position in 0..@length {
    result.has(position) == (@offset_of(position) % @cycle.length == offset)
  }

  first = @position_at(offset) else return []

  var positions = List<Int>()
  for position in first..@length by @cycle.length {
    invariant position >= 0
      and position % @cycle.length == first
      and positions.all_distinct(each => each)
    invariant every each in positions { 0 <= each < min(position, @length) }

    proof next_with_remainder(position, @cycle.length)
    positions.push(position)
  }

  positions
}

// An offset counts the cycle's symbols from the start of the arc, including the one that's skipped.
fn Arc.offset_of(self, position: Int) -> Int {
  if @skipped is some(skipped) and position >= skipped { position + 1 } else { position }
}

fn Arc.position_at(self, offset: Int) -> Int? {
  skipped = @skipped else return offset
  if offset < skipped { offset } else if offset > skipped { offset - 1 } else { none }
}
