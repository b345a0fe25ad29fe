// Why wheels that turn together have each combination of their windows once.

part of de_bruijn

// Returns how many symbols the first few wheels can make between them.
spec fn symbols_made(wheels: [Wheel], count: Int) -> Int {
  claim result >= 1

  if 1 <= count <= wheels.size { wheels[count - 1].place * wheels[count - 1].size() } else { 1 }
}

spec fn are_geared(wheels: [Wheel], order: Int) -> Bool {
  every index in 0..wheels.size {
    wheels[index].register.rule.order() == order
      and wheels[index].place == symbols_made(wheels, index)
  }
}

// Returns how far the first few wheels turn before they're all back where they began.
spec fn Cycle.lap(self, count: Int) -> Int {
  claim result >= 1

  symbols_made(@wheels, count).power(@order)
}

// Adds up the first few wheels' digits of a symbol.
spec fn Cycle.low_digits(self, position: Int, count: Int) -> Int {
  decreases count
  claim result >= 0

  if not (1 <= count <= @wheels.size) { return 0 }
  @wheels[count - 1].digit_at(position) * @wheels[count - 1].place
    + @low_digits(position, count - 1)
}

proof fn Cycle.lap_grows(self, index: Int) {
  require 0 <= index < @wheels.size

  spec wheel = @wheels[index]

  claim @lap(index + 1) == @lap(index) * wheel.length()
  claim @lap(index) * wheel.lap_inverse % wheel.length() == 1

  power_of_product(wheel.place, wheel.size(), @order)
}

proof fn Cycle.digits_never_carry(self, position: Int, count: Int) {
  require 0 <= count <= @wheels.size
  decreases count

  claim @low_digits(position, count) < symbols_made(@wheels, count)

  if count > 0 { @digits_never_carry(position, count - 1) }
}

proof fn Cycle.symbol_fixes_digits(self, a: Int, b: Int, count: Int) {
  require 0 <= count <= @wheels.size, @low_digits(a, count) == @low_digits(b, count)
  decreases count

  claim every index in 0..count { @wheels[index].digit_at(a) == @wheels[index].digit_at(b) }

  if count > 0 {
    wheel = @wheels[count - 1]
    @digits_never_carry(a, count - 1)
    index_splits(wheel.digit_at(a), @low_digits(a, count - 1), wheel.place)
    index_splits(wheel.digit_at(b), @low_digits(b, count - 1), wheel.place)
    @symbol_fixes_digits(a, b, count - 1)
  }
}

proof fn Cycle.digits_fix_symbol(self, position: Int, symbol: Int, count: Int) {
  require 0 <= count <= @wheels.size, symbol >= 0
  require every index in 0..count {
    @wheels[index].digit_at(position) == @wheels[index].digit_of(symbol)
  }

  decreases count

  claim @low_digits(position, count) == symbol % symbols_made(@wheels, count)

  if count > 0 {
    @digits_fix_symbol(position, symbol, count - 1)
    remainder_splits(symbol, @wheels[count - 1].place, @wheels[count - 1].size())
  }
}

proof fn Cycle.turns_fix_position(self, a: Int, b: Int, count: Int) {
  require a >= 0, b >= 0, 0 <= count <= @wheels.size
  require every index in 0..count { a % @wheels[index].length() == b % @wheels[index].length() }
  decreases count

  claim a % @lap(count) == b % @lap(count)

  if count > 0 {
    @turns_fix_position(a, b, count - 1)
    @lap_grows(count - 1)

    // This is why the wheels' lengths can't have a common factor.
    remainders_combine(
      a,
      b,
      @lap(count - 1),
      @wheels[count - 1].length(),
      @wheels[count - 1].lap_inverse,
    )
  } else {
    one_to_any_power(@order)
  }
}

proof fn one_to_any_power(exponent: Int) { claim Int(1).power(exponent) == 1 }

proof fn laps_close_gap(position: Int, lap: Int, inverse: Int, length: Int, turn: Int) {
  require position >= 0, lap >= 1, inverse >= 0, 0 <= turn < length, lap * inverse % length == 1

  spec gap = (turn - position).floor_mod(length)

  claim (position + lap * (gap * inverse % length)) % length == turn
}

// Says whether the first few wheels have turned that far, where it's less than their length.
spec fn Cycle.has_turned(self, position: Int, turns: [Int], count: Int) -> Bool {
  count <= turns.size and count <= @wheels.size and every index in 0..count {
    if 0 <= turns[index] < @wheels[index].length() {
      position % @wheels[index].length() == turns[index]
    }
  }
}

proof fn Cycle.turning_one_more(self, position: Int, turns: [Int], index: Int, laps: Int) {
  spec lap = @lap(index)
  spec wheel = @wheels[index]

  require 0 <= index < @wheels.size, index < turns.size
  require 0 <= position < lap, @has_turned(position, turns, index)
  require every earlier in 0..index { lap % @wheels[earlier].length() == 0 }
  require laps
    == (turns[index] - position).floor_mod(wheel.length()) * wheel.lap_inverse % wheel.length()

  claim 0 <= position + lap * laps < @lap(index + 1) and @lap(index + 1) == lap * wheel.length()
  claim @has_turned(position + lap * laps, turns, index + 1)
  claim every each in 0..=index { @lap(index + 1) % @wheels[each].length() == 0 }

  @lap_grows(index)
  if 0 <= turns[index] < wheel.length() {
    laps_close_gap(position, lap, wheel.lap_inverse, wheel.length(), turns[index])
  }
}

pub proof fn Cycle.goes_round(self, position: Int, steps: Int) {
  require position >= 0, steps >= 0

  claim @symbol_at(position % @length + steps) == @symbol_at(position + steps)

  @laps_keep_digits(position % @length + steps, position / @length, @wheels.size)
}

proof fn Cycle.laps_keep_digits(self, position: Int, laps: Int, count: Int) {
  require position >= 0, laps >= 0, 0 <= count <= @wheels.size
  decreases count

  claim @low_digits(position + laps * @lap(count), count) == @low_digits(position, count)

  if count > 0 {
    wheel = @wheels[count - 1]
    @lap_grows(count - 1)
    multiply_both_sides(@lap(count), @lap(count - 1) * wheel.length(), laps)
    @laps_keep_digits(position, laps * wheel.length(), count - 1)
    remainder_ignores_multiples(position, laps * @lap(count - 1), wheel.length())
    wheel.goes_round(position, 0)
  }
}

pub proof fn Cycle.window_fixes_position(self, a: Int, b: Int) {
  require a >= 0, b >= 0, @repeats(a, b, @order)

  claim a % @length == b % @length

  prove every index in 0..@wheels.size {
    a % @wheels[index].length() == b % @wheels[index].length()
  } by {
    wheel = @wheels[index]
    (a_turn, b_turn) = (a % wheel.length(), b % wheel.length())
    prove every at in 0..@order { wheel.digit_at(a_turn + at) == wheel.digit_at(b_turn + at) } by {
      prove @symbol_at(a + at) == @symbol_at(b + at)
      @symbol_fixes_digits(a + at, b + at, @wheels.size)
      wheel.goes_round(a, at)
      wheel.goes_round(b, at)
    }

    wheel.window_fixes_turn(a_turn, b_turn)
  }

  @turns_fix_position(a, b, @wheels.size)
}

// Says whether each of the first few wheels has a loop of this length, from its turn.
spec fn Cycle.are_loop_starts(self, turns: [Int], length: Int, count: Int) -> Bool {
  turns.size == count and count <= @wheels.size and every index in 0..count {
    @wheels[index].is_loop_start(turns[index], length % @wheels[index].length())
  }
}

proof fn Cycle.loops_with_its_wheels(self, turns: [Int], start: Int, length: Int) {
  require start >= 0, length >= 0, @are_loop_starts(turns, length, @wheels.size)
  require @has_turned(start, turns, @wheels.size)

  claim @repeats(start, start + length, @order - 1)

  prove every at in 0..@order - 1 { @symbol_at(start + at) == @symbol_at(start + length + at) } by {
    prove every index in 0..@wheels.size {
      @wheels[index].digit_at(start + at) == @wheels[index].digit_at(start + length + at)
    } by {
      wheel = @wheels[index]
      wheel.goes_round(start, at)
      wheel.goes_round(start, length + at)
      wheel.goes_round(length, start % wheel.length() + at)
    }
  }
}

// Higher wheels only add multiples of what the lower ones can make.
proof fn Cycle.low_digits_are_remainder(self, position: Int, low: Int, count: Int) {
  require 0 <= low <= count <= @wheels.size
  decreases count

  claim symbols_made(@wheels, count) % symbols_made(@wheels, low) == 0
  claim @low_digits(position, count) % symbols_made(@wheels, low) == @low_digits(position, low)

  if count > low { @low_digits_are_remainder(position, low, count - 1) }
}

proof fn Cycle.symbol_gives_digit(self, position: Int, index: Int) {
  require 0 <= index < @wheels.size

  spec wheel = @wheels[index]

  claim wheel.digit_at(position) == wheel.digit_of(@symbol_at(position))

  prove @symbol_at(position) == @low_digits(position, @wheels.size)
  @low_digits_are_remainder(position, index, @wheels.size)
  @low_digits_are_remainder(position, index + 1, @wheels.size)
  remainder_splits(@symbol_at(position), wheel.place, wheel.size())
}

proof fn Cycle.wheel_has_window(self, window: [u8], position: Int, index: Int) {
  require position >= 0, 0 <= index < @wheels.size, @has_window(window, position)

  spec wheel = @wheels[index]

  claim wheel.has_window(window, position)

  prove every at in 0..window.size {
    wheel.digit_at(position + at) == wheel.digit_of(window[at])
  } by {
    @symbol_gives_digit(position + at, index)
  }
}
