// Why a sieve keeps the window of every position where its sample fits.

part of de_bruijn

spec fn Wheel.window_at(self, position: Int) -> [u8] {
  opaque

  claim result.size == @register.rule.order()
  claim every at, digit in result { digit == @digit_at(position + at) }

  range_list(0, @register.rule.order()).map(at => @digit_at(position + at))
}

spec fn Wheel.misreads_of(self, sample: [Sighting<Size>], start: Int) -> Int {
  sample.count(seen => @digit_of(seen.symbol) != @digit_at(start + seen.at))
}

spec fn Wheel.fits(self, sieve: Sieve, start: Int) -> Bool {
  opaque

  claim if result { start >= 0 }

  start >= 0 and @misreads_of(sieve.sample, start) <= sieve.allowance
}

spec fn Wheel.fits_with(self, sieve: Sieve, start: Int, window: [u8], offset: Int) -> Bool {
  @fits(sieve, start) and @has_window(window, start + offset)
}

spec fn Wheel.misses_zero(self, start: Int, count: Int) -> Bool {
  1 <= start % @length() <= @length() - count
}

spec fn Wheel.are_clues(self, clues: [Clue], sample: [Sighting<Size>], offset: Int) -> Bool {
  rule = @register.rule
  clues.size == sample.size and every index, clue in clues {
    clue.symbol == @digit_of(sample[index].symbol)
      and clue.weights == rule.reaching((-offset).floor_mod(rule.period) + sample[index].at)
  }
}

// A symbol that's right has each of its digits right.
proof fn Cycle.wheel_fits_too(
  self,
  sieve: Sieve,
  start: Int,
  window: [u8],
  offset: Int,
  index: Int,
) {
  require @fits_with(sieve, start, window, offset), offset >= 0, 0 <= index < @wheels.size

  spec wheel = @wheels[index]

  claim wheel.fits_with(sieve, start, window, offset)

  @wheel_has_window(window, start + offset, index)
  prove every seen in sieve.sample {
    wheel.digit_at(start + seen.at) == wheel.digit_of(@symbol_at(start + seen.at))
  } by {
    @symbol_gives_digit(start + seen.at, index)
  }
}

proof fn Wheel.digits_make_window(self, digits: [u8], window: [u8], position: Int) {
  require @has_window(window, position), digits.size == window.size
  require every at, digit in digits { digit == @digit_of(window[at]) }

  claim digits == @window_at(position)
}

proof fn Wheel.laps_look_alike(self, sieve: Sieve, a: Int, b: Int, offset: Int) {
  require @fits(sieve, a), b >= 0, offset >= 0, a % @length() == b % @length()

  claim @fits(sieve, b) and @window_at(a + offset) == @window_at(b + offset)

  prove every steps in 0..sieve.size + offset + @register.rule.order() {
    @digit_at(a + steps) == @digit_at(b + steps)
  } by {
    @goes_round(a, steps)
    @goes_round(b, steps)
  }
}

// Between one extra zero and the next, a wheel is just its register.
proof fn Wheel.weights_give_digit(self, start: Int, count: Int, offset: Int, at: Int) {
  spec rule = @register.rule

  require start >= 0,
    @misses_zero(start, count),
    0 <= offset <= count - rule.order(),
    0 <= at < count

  spec back = (-offset).floor_mod(rule.period)

  claim rule.weigh(rule.reaching(back + at), @window_at(start + offset)) == @digit_at(start + at)

  from = start % @length() - 1
  @lap_follows_register(0)
  prove every steps in 0..count { @digit_at(start + steps) == rule.symbol_at(from + steps) } by {
    @goes_round(start, steps)
  }

  rule.window_is_shown(from + offset)
  prove @window_at(start + offset) == rule.window_at(from + offset)
  rule.weights_reach(back + at, from + offset)
  remainder_of_sum(offset + back, from + at, rule.period)
  rule.is_periodic(from + at)
  rule.is_periodic(from + offset + back + at)
}

proof fn Wheel.clues_hold(self, sieve: Sieve, clues: [Clue], start: Int, offset: Int) {
  spec rule = @register.rule

  require @fits(sieve, start), @misses_zero(start, sieve.size)
  require 0 <= offset <= sieve.size - rule.order(), @are_clues(clues, sieve.sample, offset)

  claim fits_clues(rule, clues, sieve.allowance, @window_at(start + offset))

  prove every index, seen in sieve.sample {
    rule.weigh(clues[index].weights, @window_at(start + offset)) == @digit_at(start + seen.at)
  } by {
    @weights_give_digit(start, sieve.size, offset, seen.at)
  }
}
