// The rule of a shift register, which makes each symbol from the `order` symbols before it.

import random
import ./field { Field, prime_factors }

// A weight for each symbol of a window. The weighted sum is some other symbol of the sequence, at a
// distance that's the same for every window. As a polynomial, these are the coefficients of x to
// the power of that distance, modulo the feedback polynomial.
pub type Weights = List<u8>

// The sequence goes through every window except the one of all zeros, and then repeats.
pub type Recurrence {
  pub readonly field: Frozen<Field>,
  pub readonly feedback: Weights,  // These give the symbol just after the window.
  pub readonly period: Int,
}

pub fn period_of(field_size: Int, order: Int) -> Int { field_size.pow(order) - 1 }

// Draws feedback weights until they give the longest possible period. Patterns that have been
// printed depend on exactly which numbers are drawn here.
pub fn Recurrence.draw(field: Frozen<Field>, order: Int, edit rng: random.Rng) -> Recurrence {
  require order >= 1

  period = period_of(field.size, order)
  primes = prime_factors(period)
  loop {
    var feedback = Weights()
    for _ in 0..order { feedback.push(u8(rng.below(field.size))) }

    rule = Recurrence { field, feedback, period }
    if rule.repeats_after(period) and not primes.any(prime => rule.repeats_after(period / prime)) {
      return rule
    }
  }
}

fn Recurrence.repeats_after(self, distance: Int) -> Bool { @weights_at(distance) == @weights_at(0) }

pub fn Recurrence.order(self) -> Size { @feedback.size }

// Returns the weights for the symbol that's `distance` after a window's first.
pub fn Recurrence.weights_at(self, distance: Int) -> Weights {
  require distance >= 0

  var weights = List.filled(@order(), u8(0))
  weights[0] = 1
  for bit in reverse 0..distance.bit_width() {
    weights = @combine(weights, weights)
    if (distance >> bit) % 2 == 1 { @move_one_on(edit weights) }
  }

  weights
}

// Adds one to the distance that the weights reach.
pub fn Recurrence.move_one_on(self, edit weights: Weights) {
  overflow = weights.remove(@order() - 1)
  weights.insert(0, 0)
  @field.add_multiple(edit weights, overflow, @feedback)
}

// Returns the weights for the sum of two distances.
pub fn Recurrence.combine(self, a: Weights, b: Weights) -> Weights {
  var product = List.filled(@order(), u8(0))
  for factor in reverse a {
    @move_one_on(edit product)
    @field.add_multiple(edit product, factor, b)
  }

  product
}

// Continues a stretch of the sequence, of at least a window, until it has `size` symbols.
pub fn Recurrence.extend(self, edit symbols: List<u8>, size: Int) {
  while symbols.size < size {
    symbols.push(@field.dot(@feedback, symbols[symbols.size - @order()..]))
  }
}

// Returns the window that starts at the symbol that the weights reach.
pub fn Recurrence.jump(self, window: [u8], weights: Weights) -> List<u8> {
  var symbols = copy window
  @extend(edit symbols, 2 * @order() - 1)
  List.filled_by(@order(), at => @field.dot(weights, symbols[at..at + @order()]))
}
