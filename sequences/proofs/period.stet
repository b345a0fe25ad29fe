// Why a rule that `draw` accepts goes through every window but zero, once each.

part of recurrence

// Every window is worked out from the one before it, so equal windows have the same future.
proof fn Recurrence.same_future(self, a: Int, b: Int, steps: Int) {
  require a >= 0, b >= 0, steps >= 0, @window_at(a) == @window_at(b)
  decreases steps

  claim @window_at(a + steps) == @window_at(b + steps)

  if steps > 0 { @same_future(a, b, steps - 1) }
}

proof fn Recurrence.goes_round(self, lap: Int, position: Int) {
  require lap >= 1, position >= 0, @window_at(lap) == @window_at(0)
  decreases position

  claim @window_at(position % lap) == @window_at(position)

  if position >= lap {
    @goes_round(lap, position - lap)

    // What follows the first lap is what followed the start.
    @same_future(lap, 0, position - lap)
  }
}

proof fn Recurrence.weights_repeat_with_windows(self, distance: Int) {
  require distance >= 0

  claim (@reaching(distance) == @reaching(0)) == (@window_at(distance) == @window_at(0))

  @window_is_shown(0)
  @window_is_shown(distance)
  prove every at in 0..@order() {
    @weigh(@reaching(distance), @window_at(at)) == @window_at(distance)[at]
      and @weigh(@reaching(0), @window_at(at)) == @window_at(0)[at]
  } by {
    @weights_reach(distance, at)
  }

  if @window_at(distance) == @window_at(0) {
    @first_windows_fix_weights(@reaching(distance), @reaching(0), 0)
  }
}

// A shorter lap would lead to one that divides the period, and so to one that `draw` has tried.
proof fn Recurrence.no_shorter_lap(self, primes: [Int], lap: Int) {
  require covers_divisors(primes, @period, 1), @window_at(@period) == @window_at(0)
  require every prime in primes { prime >= 2 and @window_at(@period / prime) != @window_at(0) }
  require 1 <= lap < @period
  decreases lap

  claim @window_at(lap) != @window_at(0)

  if @window_at(lap) != @window_at(0) { return }
  if @period % lap != 0 {
    @no_shorter_lap(primes, @period % lap)
    return
  }

  laps = @period / lap
  division_is_unique(@period, laps, lap, 0)
  prove every prime in primes { laps % prime != 0 } by {
    division_is_unique(@period, prime, laps / prime * lap, 0)
    @goes_round(lap, @period / prime)
  }
}

pub proof fn Recurrence.is_periodic(self, position: Int) {
  require @has_full_period(), position >= 0

  claim @window_at(position % @period) == @window_at(position)
  claim @symbol_at(position % @period) == @symbol_at(position)
}

pub proof fn Recurrence.sum_ignores_laps(self, a: Int, b: Int) {
  require @has_full_period(), a >= 0, b >= 0

  claim @window_at(a % @period + b % @period) == @window_at(a + b)

  @is_periodic(a + b)
  @is_periodic(a % @period + b % @period)
}

pub proof fn Recurrence.shows_on_every_lap(self, symbols: [u8], from: Int) {
  require @has_full_period(), from >= 0, @shows(symbols, from % @period)

  claim @shows(symbols, from)

  prove every at in 0..symbols.size { symbols[at] == @symbol_at(from + at) } by {
    @is_periodic(from + at)
    @is_periodic(from % @period + at)
  }
}

pub proof fn Recurrence.windows_differ(self, a: Int, b: Int) {
  require @has_full_period(), 0 <= a < @period, 0 <= b < @period

  claim if a != b { @window_at(a) != @window_at(b) }

  if a != b and @window_at(a) == @window_at(b) {
    @same_future(min(a, b), max(a, b), @period - max(a, b))
  }
}

// Zeros would only be followed by zeros, and never by the first window again.
pub proof fn Recurrence.is_never_all_zeros(self, position: Int) {
  require position >= 0, @has_full_period(), position <= @period
  decreases @period - position

  claim @window_at(position) != repeated_byte(0, @order())

  if position < @period and @window_at(position) == repeated_byte(0, @order()) {
    @is_never_all_zeros(position + 1)
    @field.zero_terms_add_nothing(@feedback, @window_at(position), 0, @order())
  }
}

// A missing window, the zeros and the sequence's windows would be more windows than there are.
proof fn Recurrence.has_every_window(self, window: [u8]) {
  require @has_full_period(), @is_window(window), window != repeated_byte(0, @order())

  claim any position in 0..@period { @window_at(position) == window }

  if any position in 0..@period { @window_at(position) == window } { return }
  base: Int = @field.size
  windows = range_list(0, @period).map(position => @window_at(position))
    + [window, repeated_byte(0, @order())]
  prove every a in 0..windows.size {
    every b in 0..a { value_of(windows[a], base) != value_of(windows[b], base) }
  } by {
    if a < @period { @windows_differ(a, b) }
    if b < @period { @is_never_all_zeros(b) }
    value_fixes_digits(windows[a], windows[b], base)
  }

  prove every each in windows { 0 <= value_of(each, base) <= @period } by {
    value_is_bounded(each, base)
  }

  pigeonhole_in_range(windows, each => value_of(each, base), 0, @period + 1)
}

pub spec fn Recurrence.start_of(self, window: [u8]) -> Int {
  opaque

  require @has_full_period(), @is_window(window), window != repeated_byte(0, @order())

  claim 0 <= result < @period and @window_at(result) == window

  proof @has_every_window(window)

  range_list(0, @period).find_where(position => @window_at(position) == window) else 0
}
