// A de Bruijn cycle, which has every window of an alphabet exactly once.
//
// The alphabet's size is split into powers of different primes, and each of those gets a wheel: a
// shift register with the missing window of zeros put in at position 0. A symbol's digits come from
// the wheels, which all turn together. Their lengths have no common factor, so every combination of
// their windows comes up once.

part sieve, proofs/wheel, proofs/cycle, proofs/sieve

import random
import ../checkpoints { Checkpoints, check_limit, checkpoints_needed, spacing_for }
import ../damage { Allowance }
import ../refusal { Refusal }
import ./arithmetic {
  remainder_ignores_multiples, remainder_of_sum, remainder_splits, remainders_combine,
}
import ./clues { Clue, Sighting, passes_clues, fits_clues }
import ./field { Field, FieldSize, prime_factors }
import ./recurrence { Recurrence, period_of }
import ./register { Register }

pub type Cycle { pub readonly order: Int, pub readonly length: Int, wheels: List<Wheel> }
  claim @order >= 1 and are_geared(@wheels, @order) and symbols_made(@wheels, @wheels.size) <= 256
  claim @length >= 1 and @length == symbols_made(@wheels, @wheels.size).power(@order)

type Wheel {
  register: Register,
  place: Int,        // A digit of this wheel is worth this much in a symbol.
  lap_inverse: Int,  // This many laps of the earlier wheels turn this one by a single step.
}
  claim @place >= 1 and @lap_inverse >= 0
  claim @place.power(@register.rule.order()) * @lap_inverse % (@register.rule.period + 1) == 1

pub spec fn Cycle.symbol_count(self) -> Int { symbols_made(@wheels, @wheels.size) }

pub spec fn Cycle.symbol_at(self, position: Int) -> Int {
  opaque

  claim 0 <= result < @symbol_count() <= 256

  proof @digits_never_carry(position, @wheels.size)

  @low_digits(position, @wheels.size)
}

// Says whether the same `count` symbols start at two positions.
pub spec fn Cycle.repeats(self, a: Int, b: Int, count: Int) -> Bool {
  every at in 0..count { @symbol_at(a + at) == @symbol_at(b + at) }
}

pub spec fn Cycle.has_window(self, window: [u8], position: Int) -> Bool {
  opaque
  window.size == @order and every at, symbol in window { symbol == @symbol_at(position + at) }
}

// Each seed gives its own cycle.
pub fn Cycle.new(
  symbol_count: FieldSize,
  order: Int,
  seed: Int,
  checkpoints: Checkpoints,
) -> Cycle {
  require order >= 1

  spec needed = checkpoints_needed(checkpoints, wheel_periods(symbol_count, order))

  claim fails == (needed > checkpoints.limit)
  claim if fails { fails Refusal.too_many_checkpoints(needed) }
  claim if succeeds {
    result.order == order and result.symbol_count() == symbol_count
  }

  check_limit(checkpoints, wheel_periods(symbol_count, order))

  var wheels = List<Wheel>(), place = 1, rng = random.new(seed)
  for size in wheel_sizes(symbol_count) {
    invariant are_geared(wheels, order) and place == symbols_made(wheels, wheels.size)

    rule = Recurrence.draw(Frozen.of(Field.new(size)), order, edit rng)
    spacing = spacing_for(checkpoints, rule.period)
    lap_inverse = inverse_modulo(place.pow(order), rule.period + 1)
    wheels.push(Wheel { register: Register.new(rule, spacing), place, lap_inverse })
    place *= size
  }

  if place != symbol_count { panic("the wheels' sizes multiply to the alphabet's") }
  Cycle { order, length: symbol_count.pow(order), wheels }
}

// Returns the periods of a cycle's registers.
pub fn wheel_periods(symbol_count: FieldSize, order: Int) -> List<Int> {
  wheel_sizes(symbol_count).map(size => period_of(size, order))
}

fn wheel_sizes(symbol_count: FieldSize) -> List<Int> {
  prime_factors(symbol_count).map(prime => largest_power_in(symbol_count, prime))
}

fn largest_power_in(number: Int, prime: Int) -> Int {
  var power = prime
  while number % (power * prime) == 0 { power *= prime }
  power
}

// Returns the symbols from a position on, going round as often as it takes.
pub fn Cycle.symbols(self, from: Int, count: Size) -> List<u8> {
  require 0 <= from < @length

  claim result.size == count and every at, symbol in result { symbol == @symbol_at(from + at) }

  var symbols = List.filled(count, u8(0))
  for index, wheel in @wheels {
    invariant symbols.size == count
      and every at in 0..count { symbols[at] == @low_digits(from + at, index) }

    for at, digit in wheel.digits(from % wheel.length(), count) {
      invariant every done in 0..at { symbols[done] == @low_digits(from + done, index + 1) }

      proof wheel.goes_round(from, at)
      symbols[at] += u8(digit * wheel.place)
    }
  }

  symbols
}

pub fn Cycle.position_of(self, window: [u8]) -> Int {
  require window.size == @order

  claim 0 <= result < @length
    and every at, symbol in window { symbol % @symbol_count() == @symbol_at(result + at) }

  turns = @wheels.map(wheel => wheel.position_of(window))
  position = @position_at(turns)
  prove every at in 0..@order { window[at] % @symbol_count() == @symbol_at(position + at) } by {
    prove every index in 0..@wheels.size {
      @wheels[index].digit_at(position + at) == @wheels[index].digit_of(window[at])
    } by {
      @wheels[index].goes_round(position, at)
    }

    @digits_fix_symbol(position + at, window[at], @wheels.size)
  }

  position
}

// Returns the most steps that `position_of` takes.
pub fn Cycle.lookup_steps(self) -> Int { @wheels.sum(wheel => wheel.register.max_steps) }

// Returns the symbol that follows a window, without finding where the window is.
pub fn Cycle.symbol_after(self, window: [u8]) -> u8 {
  require window.size == @order

  claim every position in 0..@length {
    if @has_window(window, position) { result == @symbol_at(position + @order) }
  }

  var symbol = 0
  for index, wheel in @wheels {
    invariant every position in 0..@length {
      if @has_window(window, position) { symbol == @low_digits(position + @order, index) }
    }

    prove every position in 0..@length {
      if @has_window(window, position) { wheel.has_window(window, position) }
    } by {
      @wheel_has_window(window, position, index)
    }

    symbol += wheel.digit_after(window) * wheel.place
  }

  u8(symbol)
}

// Returns some of the positions from which `length` symbols close into a loop, with no new window
// across the join. That takes all of a window but its last symbol to come again `length` later.
pub fn Cycle.loop_starts(self, length: Int) -> List<Int> {
  require 1 <= length <= @length

  claim every start in result {
    0 <= start < @length and @repeats(start, start + length, @order - 1)
  }

  var combinations: List<List<Int>> = [[]]
  for index, wheel in @wheels {
    invariant every turns in combinations { @are_loop_starts(turns, length, index) }

    starts = wheel.loop_starts(length % wheel.length())
    combinations = combinations.flat_map(turns => starts.map(start => turns + [start]))
  }

  positions = combinations.map(turns => @position_at(turns))
  prove every at in 0..positions.size {
    @repeats(positions[at], positions[at] + length, @order - 1)
  } by {
    @loops_with_its_wheels(combinations[at], positions[at], length)
  }

  positions
}

// Returns the position at which each wheel has turned as far as `turns` says (the Chinese remainder
// theorem).
fn Cycle.position_at(self, turns: [Int]) -> Int {
  claim 0 <= result < @length and @has_turned(result, turns, @wheels.size)

  // Adding a multiple of `lap` leaves the earlier wheels where they are.
  var position = 0, lap = 1
  proof one_to_any_power(@order)
  for index, wheel in @wheels {
    invariant 0 <= position < lap and lap == @lap(index) and @has_turned(position, turns, index)

    length = wheel.length()
    gap = (turns[index] - position).floor_mod(length)
    laps = Int(i128(gap) * wheel.lap_inverse % length)
    proof @turning_one_more(position, turns, index, laps)
    position += lap * laps
    lap *= length
  }

  position
}

// This is the extended Euclidean algorithm, for numbers that have no common factor.
fn inverse_modulo(number: Int, modulus: Int) -> Int {
  require modulus >= 1

  claim result >= 0 and number * result % modulus == 1

  var a = modulus, b = number % modulus, a_factor = 0, b_factor = 1
  while b > 1 {
    (a, b, a_factor, b_factor) = (b, a % b, b_factor, a_factor - a / b * b_factor)
  }

  inverse = b_factor.floor_mod(modulus)
  if i128(number) * inverse % modulus != 1 { panic("the wheels' lengths have no common factor") }
  inverse
}

fn Wheel.length(self) -> Int { @register.rule.period + 1 }

fn Wheel.digit_in(self, symbol: u8) -> u8 { u8(symbol / @place % @register.rule.field.size) }

fn Wheel.digits(self, from: Int, count: Size) -> List<u8> {
  require 0 <= from < @length()

  claim result.size == count and every at, digit in result { digit == @digit_at(from + at) }

  var digits = List<u8>()
  if from > 0 {
    proof @lap_follows_register(0)
    digits = @register.symbols(from - 1, min(count, @length() - from))
  }

  while digits.size < count {
    proof @lap_follows_register(from + digits.size)
    digits.push(0)
    digits.append(@register.symbols(0, min(count - digits.size, @length() - 1)))
  }

  digits
}

// Returns the wheel's position from its digits of a window's symbols.
fn Wheel.position_of(self, window: [u8]) -> Int {
  claim 0 <= result < @length()
  claim every at, symbol in window { @digit_at(result + at) == @digit_of(symbol) }

  digits = window.map(symbol => @digit_in(symbol))
  turn = if @register.position_of(digits) is some(position) { position + 1 } else { 0 }
  prove every at in 0..digits.size { @digit_at(turn + at) == digits[at] } by {
    @has_registers_window(turn, at)
  }

  turn
}

// Returns the wheel's digit of the symbol that follows a window.
fn Wheel.digit_after(self, window: [u8]) -> u8 {
  claim every position: Int {
    if @has_window(window, position) { result == @digit_at(position + @register.rule.order()) }
  }

  rule = @register.rule
  digits = window.map(symbol => @digit_in(symbol))
  next = rule.field.dot(rule.feedback, digits)
  prove every position: Int {
    if @has_window(window, position) { @digit_at(position + rule.order()) == @follower(digits) }
  } by {
    @window_gives_next(digits, position)
  }

  // The extra zero comes just before the 1 that ends the register's first window.
  if next <= 1 and digits[1..].all(digit => digit == 0) { 1 - next } else { next }
}

fn Wheel.loop_starts(self, distance: Int) -> List<Int> {
  require distance >= 0

  claim every start in result { @is_loop_start(start, distance) }

  // A loop may start or end at the extra zero. Otherwise it's one of the register's loops, which is
  // one longer here if it goes past that zero.
  var starts: List<Int> = [0]
  starts.push_unique((@length() - distance) % @length())
  for shorter in [distance, distance - 1] {
    if not (0 < shorter < @register.rule.period) { continue }
    for start in @register.loop_starts(shorter) { starts.push_unique(start + 1) }
  }

  starts.filter(start => @closes_loop(start, distance))
}

fn Wheel.closes_loop(self, start: Int, distance: Int) -> Bool {
  require distance >= 0

  claim if result { @is_loop_start(start, distance) }

  overlap = @register.rule.order() - 1
  (first, again) = (@digits(start, overlap), @digits((start + distance) % @length(), overlap))
  prove every at in 0..overlap { again[at] == @digit_at(start + distance + at) } by {
    @goes_round(start + distance, at)
  }

  first == again
}
