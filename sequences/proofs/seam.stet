// Why each position of an arc starts a window of its cycle, even at the seam or the skipped symbol.

part of arc

// The cycle's symbols after one position are those from the next, as far as their windows overlap.
proof fn Arc.windows_overlap(self, position: Int, at: Int) {
  require 0 <= position < @length, 0 <= at < @order() - 1, @is_closed() or position + 1 < @length

  spec next = if position + 1 < @length { position + 1 } else { 0 }

  claim @ahead_of(position, at + 1) == @ahead_of(next, at)
}

proof fn Arc.follows_cycle(self, position: Int, at: Int) {
  require 0 <= position < @length, 0 <= at < @order(), @is_closed() or position + at < @length
  decreases at

  claim @symbol_at(position + at) == @ahead_of(position, at)

  if at > 0 {
    // This is the one place where the seam and the skipped symbol matter.
    @windows_overlap(position, at - 1)
    @follows_cycle(if position + 1 < @length { position + 1 } else { 0 }, at - 1)
    @goes_round(@length, at - 1)
  }
}

pub proof fn Arc.shows_window(self, position: Int, at: Int) {
  require 0 <= position < @length, 0 <= at < @order(), @is_closed() or position + at < @length

  claim @symbol_at(position + at) == @window_at(position)[at]

  @follows_cycle(position, at)
}

pub proof fn Arc.goes_round(self, position: Int, steps: Int) {
  claim @symbol_at(position.floor_mod(@length) + steps) == @symbol_at(position + steps)

  floor_mod_of_sum(position, steps, @length)
}

// Of the arc's positions, those that start a window are a whole number of laps from where it's
// found.
proof fn Arc.laps_from_window(self, window: [u8], found: Int, position: Int) {
  require 0 <= position < @length, 0 <= found < @cycle.length, window.size == @order()
  require every at, symbol in window { symbol == @cycle.symbol_at(found + at) }

  claim (@window_at(position) == window)
    == (@offset_of(position) % @cycle.length == (found - @start).floor_mod(@cycle.length))

  offset = @offset_of(position)
  if @window_at(position) == window { @cycle.window_fixes_position(@start + offset, found) }
  if (@start + offset) % @cycle.length == found {
    prove every at in 0..@order() { @window_at(position)[at] == window[at] } by {
      @cycle.goes_round(@start + offset, at)
    }
  }
}

pub proof fn Arc.window_fixes_position(self, a: Int, b: Int) {
  require 0 <= a < min(@length, @window_count()), 0 <= b < min(@length, @window_count())
  require @window_at(a) == @window_at(b)

  claim a == b

  (a_offset, b_offset) = (@offset_of(a), @offset_of(b))

  @cycle.window_fixes_position(@start + a_offset, @start + b_offset)
}

// A run of one symbol looks the same from its second symbol, until its last.
proof fn run_can_be_shortened(cycle: Cycle, run: Int, symbol: Int, start: Int) {
  require 0 <= run < cycle.length, start >= 0
  require every at in 0..cycle.order { cycle.symbol_at(run + at) == symbol }

  spec from = start + (run - start).floor_mod(cycle.length)

  claim cycle.repeats(from, from + 1, cycle.order - 1)

  steps_undo(run, -start, cycle.length)
  prove every at in 0..cycle.order - 1 {
    cycle.symbol_at(from + at) == cycle.symbol_at(from + 1 + at)
  } by {
    cycle.goes_round(from, at)
    cycle.goes_round(from, at + 1)
  }
}

proof fn Arc.stretch_is_unbroken(self, from: Int, end: Int) {
  spec position = from.floor_mod(@length)

  require position < end <= @length, not (@skipped is some(skipped) and position < skipped < end)

  claim end % @length == (from + end - position).floor_mod(@length)
  claim every later in from..from + end - position {
    @symbol_at(later)
      == @cycle.symbol_at((@start + @offset_of(position)) % @cycle.length + later - from)
  } by {
    @cycle.goes_round(@start + @offset_of(position), later - from)
  }
}

proof fn Arc.next_window_follows(self, position: Int) {
  require 0 <= position < @length, not @is_joint(position)

  spec here = (@start + @offset_of(position)) % @cycle.length

  claim @cycle.has_window(@window_at(position), here)
  claim @window_at(position + 1)
    == @window_at(position)[1..] + [u8(@cycle.symbol_at(here + @order()))]

  prove every at in 0..=@order() { @ahead_of(position, at) == @cycle.symbol_at(here + at) } by {
    @cycle.goes_round(@start + @offset_of(position), at)
  }
}

proof fn Arc.fits_cycle_too(self, sieve: Sieve, start: Int, window: [u8], offset: Int) {
  require @fits_unbroken(sieve, start), 0 <= offset < sieve.size
  require @window_at(start + offset) == window

  spec from = (@start + @offset_of(start)) % @cycle.length

  claim @cycle.fits_with(sieve, from, window, offset)

  prove start + sieve.size < @length
  prove if @skipped is some(skipped) { @is_joint(skipped - 1) }
  prove every at in 0..sieve.size { @offset_of(start + at) == @offset_of(start) + at }
  prove every at in 0..sieve.size + @order() {
    @cycle.symbol_at(from + at) == @cycle.symbol_at(@start + @offset_of(start) + at)
  } by {
    @cycle.goes_round(@start + @offset_of(start), at)
  }

  prove every seen in sieve.sample {
    @symbol_at(start + seen.at) == @cycle.symbol_at(from + seen.at)
  }
}
