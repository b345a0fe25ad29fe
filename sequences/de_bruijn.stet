// A de Bruijn cycle, which has every window of an alphabet exactly once.
//
// The alphabet's size is split into powers of different primes, and each of those gets a wheel: a
// shift register with the missing window of zeros put in at position 0. A symbol's digits come from
// the wheels, which all turn together. Their lengths have no common factor, so every combination of
// their windows comes up once.

import random
import ../checkpoints { Checkpoints, check_limit, checkpoints_needed, spacing_for }
import ../refusal { Refusal }
import ./field { Field, FieldSize, prime_factors }
import ./recurrence { Recurrence, period_of }
import ./register { Register }

pub type Cycle { pub readonly order: Int, pub readonly length: Int, wheels: List<Wheel> }

// A digit of this wheel is worth `place` in a symbol.
type Wheel { register: Register, place: Int }

// Each seed gives its own cycle.
pub fn Cycle.new(
  symbol_count: FieldSize,
  order: Int,
  seed: Int,
  checkpoints: Checkpoints,
) -> Cycle {
  require order >= 1

  spec needed = checkpoints_needed(checkpoints, wheel_periods(symbol_count, order))

  claim fails == (needed > checkpoints.limit)
  claim if fails { fails Refusal.too_many_checkpoints(needed) }

  check_limit(checkpoints, wheel_periods(symbol_count, order))

  var wheels = List<Wheel>(), place = 1, rng = random.new(seed)
  for size in wheel_sizes(symbol_count) {
    rule = Recurrence.draw(Frozen.of(Field.new(size)), order, edit rng)
    spacing = spacing_for(checkpoints, rule.period)
    wheels.push(Wheel { register: Register.new(rule, spacing), place })
    place *= size
  }

  Cycle { order, length: symbol_count.pow(order), wheels }
}

// Returns the periods of a cycle's registers.
pub fn wheel_periods(symbol_count: FieldSize, order: Int) -> List<Int> {
  wheel_sizes(symbol_count).map(size => period_of(size, order))
}

fn wheel_sizes(symbol_count: FieldSize) -> List<Int> {
  prime_factors(symbol_count).map(prime => largest_power_in(symbol_count, prime))
}

fn largest_power_in(number: Int, prime: Int) -> Int {
  var power = prime
  while number % (power * prime) == 0 { power *= prime }
  power
}

// Returns the symbols from a position on, going round as often as it takes.
pub fn Cycle.symbols(self, from: Int, count: Size) -> List<u8> {
  require 0 <= from < @length

  var symbols = List.filled(count, u8(0))
  for wheel in @wheels {
    for at, digit in wheel.digits(from % wheel.length(), count) {
      symbols[at] += u8(digit * wheel.place)
    }
  }

  symbols
}

pub fn Cycle.position_of(self, window: [u8]) -> Int {
  require window.size == @order

  @position_at(@wheels.map(wheel => wheel.position_of(window)))
}

// Returns some of the positions from which `length` symbols close into a loop, with no new window
// across the join. That takes all of a window but its last symbol to come again `length` later.
pub fn Cycle.loop_starts(self, length: Int) -> List<Int> {
  require 1 <= length <= @length

  var combinations: List<List<Int>> = [[]]
  for wheel in @wheels {
    starts = wheel.loop_starts(length % wheel.length())
    combinations = combinations.flat_map(turns => starts.map(start => turns + [start]))
  }

  combinations.map(turns => @position_at(turns))
}

// Returns the position at which each wheel has turned as far as `turns` says (the Chinese remainder
// theorem).
fn Cycle.position_at(self, turns: [Int]) -> Int {
  // Adding a multiple of `lap` leaves the earlier wheels where they are.
  var position = 0, lap = 1
  for index, wheel in @wheels {
    length = wheel.length()
    gap = (turns[index] - position).floor_mod(length)
    position += lap * Int(i128(gap) * inverse_modulo(lap, length) % length)
    lap *= length
  }

  position
}

// This is the extended Euclidean algorithm, for numbers that have no common factor.
fn inverse_modulo(number: Int, modulus: Int) -> Int {
  var a = modulus, b = number % modulus, a_factor = 0, b_factor = 1
  while b > 1 {
    (a, b, a_factor, b_factor) = (b, a % b, b_factor, a_factor - a / b * b_factor)
  }

  b_factor.floor_mod(modulus)
}

fn Wheel.length(self) -> Int { @register.rule.period + 1 }

fn Wheel.digits(self, from: Int, count: Size) -> List<u8> {
  var digits = List<u8>()
  if from > 0 {
    digits = @register.symbols(from - 1, min(count, @length() - from))
  }

  while digits.size < count {
    digits.push(0)
    digits.append(@register.symbols(0, min(count - digits.size, @length() - 1)))
  }

  digits
}

// Returns the wheel's position from its digits of a window's symbols.
fn Wheel.position_of(self, window: [u8]) -> Int {
  digits = window.map(symbol => u8(symbol / @place % @register.rule.field.size))
  if @register.position_of(digits) is some(position) { position + 1 } else { 0 }
}

fn Wheel.loop_starts(self, distance: Int) -> List<Int> {
  // A loop may start or end at the extra zero. Otherwise it's one of the register's loops, which is
  // one longer here if it goes past that zero.
  var starts: List<Int> = [0]
  starts.push_unique((@length() - distance) % @length())
  for shorter in [distance, distance - 1] {
    if not (0 < shorter < @register.rule.period) { continue }
    for start in @register.loop_starts(shorter) { starts.push_unique(start + 1) }
  }

  overlap = @register.rule.order() - 1
  starts.filter(start => {
    @digits(start, overlap) == @digits((start + distance) % @length(), overlap)
  })
}
