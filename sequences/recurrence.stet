// The rule of a shift register, which makes each symbol from the `order` symbols before it.

part proofs/weights, proofs/period

import random
import ./arithmetic { value_fixes_digits, value_is_bounded, value_of }
import ./field { Field, are_below, covers_divisors, prime_factors }

// A weight for each symbol of a window. The weighted sum is some other symbol of the sequence, at a
// distance that's the same for every window. As a polynomial, these are the coefficients of x to
// the power of that distance, modulo the feedback polynomial.
pub type Weights = List<u8>

// The sequence goes through every window except the one of all zeros, and then repeats.
pub type Recurrence {
  pub readonly field: Frozen<Field>,
  pub readonly feedback: Weights,  // These give the symbol just after the window.
  pub readonly period: Int,
}
  claim @feedback.size >= 1 and are_below(@feedback, @field.size)
  claim @period == @field.size.power(@feedback.size) - 1 and 1 <= @period < Int.max_value()

// This defines the sequence, one step at a time, and all the code is proved against it.
pub spec fn Recurrence.symbol_at(self, position: Int) -> u8 {
  opaque

  claim result < @field.size

  @window_at(position)[0]
}

pub spec fn Recurrence.window_at(self, position: Int) -> [u8] {
  opaque

  decreases position
  claim result.size == @order() and are_below(result, @field.size)

  if position <= 0 { return repeated_byte(0, @order() - 1) + [1] }
  earlier = @window_at(position - 1)
  earlier[1..] + [@weigh(@feedback, earlier)]
}

pub spec fn Recurrence.weigh(self, weights: [u8], window: [u8]) -> u8 {
  @field.weighted_sum(weights, window, @order())
}

// Says whether the sequence has these symbols from a position on.
pub spec fn Recurrence.shows(self, symbols: [u8], from: Int) -> Bool {
  every at in 0..symbols.size { symbols[at] == @symbol_at(from + at) }
}

pub spec fn Recurrence.has_full_period(self) -> Bool {
  opaque
  @window_at(@period) == @window_at(0)
    and every lap in 1..@period { @window_at(lap) != @window_at(0) }
}

pub fn period_of(field_size: Int, order: Int) -> Int { field_size.pow(order) - 1 }

// Draws feedback weights until they give the longest possible period. Patterns that have been
// printed depend on exactly which numbers are drawn here.
pub fn Recurrence.draw(field: Frozen<Field>, order: Int, edit rng: random.Rng) -> Recurrence {
  require order >= 1

  claim identical(result.field, field) and result.order() == order
  claim result.has_full_period()

  period = period_of(field.size, order)
  primes = prime_factors(period)
  loop {
    var feedback = Weights()
    for _ in 0..order { feedback.push(u8(rng.below(field.size))) }

    rule = Recurrence { field, feedback, period }
    if rule.repeats_after(period) and not primes.any(prime => rule.repeats_after(period / prime)) {
      prove every lap in 1..period { rule.window_at(lap) != rule.window_at(0) } by {
        rule.no_shorter_lap(primes, lap)
      }

      return rule
    }
  }
}

fn Recurrence.repeats_after(self, distance: Int) -> Bool {
  claim result == (@window_at(distance) == @window_at(0))

  proof if distance >= 0 { @weights_repeat_with_windows(distance) }
  @weights_at(distance) == @weights_at(0)
}

pub fn Recurrence.order(self) -> Size { @feedback.size }

// Returns the weights for the symbol that's `distance` after a window's first.
pub fn Recurrence.weights_at(self, distance: Int) -> Weights {
  require distance >= 0

  claim result == @reaching(distance)

  var weights = List.filled(@order(), u8(0))
  weights[0] = 1
  for bit in reverse 0..distance.bit_width() {
    invariant weights == @reaching(distance >> bit)

    spec half = distance >> (bit + 1)
    proof @distances_add(half, half)
    weights = @combine(weights, weights)
    if (distance >> bit) % 2 == 1 { @move_one_on(edit weights) }
  }

  weights
}

// Adds one to the distance that the weights reach.
pub fn Recurrence.move_one_on(self, edit weights: Weights) {
  claim if @is_window(old weights) { weights == @moved_on(old weights) }

  overflow = weights.remove(@order() - 1)
  weights.insert(0, 0)
  @field.add_multiple(edit weights, overflow, @feedback)
}

// Returns the weights for the sum of two distances.
pub fn Recurrence.combine(self, a: Weights, b: Weights) -> Weights {
  spec are_weights = @is_window(a) and @is_window(b)

  claim if are_weights { result == @combined(a, b, 0) }

  var product = List.filled(@order(), u8(0))
  for factor in reverse a {
    @move_one_on(edit product)
    @field.add_multiple(edit product, factor, b)
  }

  product
}

// Continues a stretch of the sequence, of at least a window, until it has `size` symbols.
pub fn Recurrence.extend(self, edit symbols: List<u8>, size: Int) {
  claim symbols.size == max(size, old symbols.size)
  claim every from in 0..@period {
    if @shows(old symbols, from) { @shows(symbols, from) }
  }

  while symbols.size < size {
    spec shorter = symbols
    symbols.push(@field.dot(@feedback, symbols[symbols.size - @order()..]))
    prove every from in 0..@period {
      if @shows(shorter, from) { @shows(symbols, from) }
    } by {
      @window_within(shorter, from, shorter.size - @order())
      @feedback_gives_next(from + shorter.size - @order())
    }
  }
}

// Returns the window that starts at the symbol that the weights reach.
pub fn Recurrence.jump(self, window: [u8], weights: Weights) -> List<u8> {
  claim every from in 0..@period {
    every distance in 0..@period {
      if window == @window_at(from) and weights == @reaching(distance) {
        result == @window_at(from + distance)
      }
    }
  }

  var symbols = copy window
  @extend(edit symbols, 2 * @order() - 1)
  landing = List.filled_by(@order(), at => @field.dot(weights, symbols[at..at + @order()]))
  prove every from in 0..@period {
    every distance in 0..@period {
      if window == @window_at(from) and weights == @reaching(distance) {
        landing == @window_at(from + distance)
      }
    }
  } by {
    @window_is_shown(from)
    prove every at in 0..@order() { landing[at] == @symbol_at(from + distance + at) } by {
      @window_within(symbols, from, at)
      @weights_reach(distance, from + at)
    }
  }

  landing
}
