// Why weights let a register jump to where stepping would take it.

part of recurrence

// Says whether there's an element of the field for each place in a window.
pub spec fn Recurrence.is_window(self, numbers: [u8]) -> Bool {
  numbers.size == @order() and are_below(numbers, @field.size)
}

// Works out the weights for a distance, one step at a time.
pub spec fn Recurrence.reaching(self, distance: Int) -> [u8] {
  opaque

  decreases distance
  claim @is_window(result)

  if distance <= 0 {
    [1] + repeated_byte(0, @order() - 1)
  } else {
    @moved_on(@reaching(distance - 1))
  }
}

pub spec fn Recurrence.moved_on(self, weights: [u8]) -> [u8] {
  require weights.size == @order()

  claim @is_window(result)

  @field.plus_multiple([0] + weights[..@order() - 1], weights[@order() - 1], @feedback)
}

// Multiplies `b` by the polynomial whose coefficients are those of `a` from some place on.
pub spec fn Recurrence.combined(self, a: [u8], b: [u8], from: Int) -> [u8] {
  require b.size == @order(), from >= 0
  decreases a.size - from

  claim @is_window(result)

  if from >= a.size { return repeated_byte(0, @order()) }
  @field.plus_multiple(@moved_on(@combined(a, b, from + 1)), a[from], b)
}

pub proof fn Recurrence.symbol_in_window(self, position: Int, at: Int) {
  require position >= 0, 0 <= at < @order()
  decreases at

  claim @window_at(position)[at] == @symbol_at(position + at)

  if at > 0 { @symbol_in_window(position + 1, at - 1) }
}

pub proof fn Recurrence.window_is_shown(self, position: Int) {
  require position >= 0

  claim @shows(@window_at(position), position)

  prove every at in 0..@order() { @window_at(position)[at] == @symbol_at(position + at) } by {
    @symbol_in_window(position, at)
  }
}

pub proof fn Recurrence.window_within(self, symbols: [u8], from: Int, start: Int) {
  require from >= 0, @shows(symbols, from), 0 <= start <= symbols.size - @order()

  claim symbols[start..start + @order()] == @window_at(from + start)

  @window_is_shown(from + start)
}

proof fn Recurrence.feedback_gives_next(self, position: Int) {
  require position >= 0

  claim @weigh(@feedback, @window_at(position)) == @symbol_at(position + @order())

  @symbol_in_window(position + 1, @order() - 1)
}

proof fn Recurrence.moving_on_reads_next(self, weights: [u8], position: Int) {
  require weights.size == @order(), position >= 0

  claim @weigh(@moved_on(weights), @window_at(position))
    == @weigh(weights, @window_at(position + 1))

  last = @order() - 1
  @field.weights_are_linear(
    [0] + weights[..last],
    weights[last],
    @feedback,
    @window_at(position),
    @order(),
  )
  @field.weights_slide(
    weights,
    @window_at(position + 1),
    [0] + weights[..last],
    @window_at(position),
    last,
  )
}

pub proof fn Recurrence.weights_reach(self, distance: Int, position: Int) {
  require distance >= 0, position >= 0
  decreases distance

  claim @weigh(@reaching(distance), @window_at(position)) == @symbol_at(position + distance)

  if distance == 0 {
    @field.zero_terms_add_nothing(@reaching(0), @window_at(position), 1, @order())
  } else {
    @moving_on_reads_next(@reaching(distance - 1), position)
    @weights_reach(distance - 1, position + 1)
  }
}

// The terms that `combined` has taken in, and those before them, add up to the whole sum.
proof fn Recurrence.combining_reads_on(self, a: [u8], distance: Int, position: Int, from: Int) {
  require a.size == @order(), distance >= 0, position >= 0, 0 <= from <= a.size
  decreases a.size - from

  spec far = @window_at(position + distance)
  spec near = @window_at(position + from)
  spec b = @reaching(distance)

  claim @field.sum(@field.weighted_sum(a, far, from), @weigh(@combined(a, b, from), near))
    == @weigh(a, far)

  if from == a.size {
    @field.zero_terms_add_nothing(@combined(a, b, from), near, 0, @order())
  } else {
    higher = @combined(a, b, from + 1)
    @combining_reads_on(a, distance, position, from + 1)
    @field.weights_are_linear(@moved_on(higher), a[from], b, near, @order())
    @moving_on_reads_next(higher, position + from)
    @weights_reach(distance, position + from)
    @symbol_in_window(position + distance, from)
    (term, rest) = (@field.product(a[from], far[from]), @weigh(@moved_on(higher), near))
    @field.sum_laws(term, rest, 0)
    @field.sum_laws(@field.weighted_sum(a, far, from), term, rest)
  }
}

pub proof fn Recurrence.starts_with_zeros(self, position: Int) {
  require 0 <= position < @order()

  claim @symbol_at(position) == if position == @order() - 1 { 1 } else { 0 }

  @symbol_in_window(0, position)
}

// One of the first windows has its first 1 at each place, so those windows tell any weights apart.
proof fn Recurrence.first_windows_fix_weights(self, a: [u8], b: [u8], from: Int) {
  require @is_window(a), @is_window(b), 0 <= from <= @order()
  require every position in 0..@order() {
    @weigh(a, @window_at(position)) == @weigh(b, @window_at(position))
  }

  decreases @order() - from

  claim every at in from..@order() { a[at] == b[at] }

  if from < @order() {
    @first_windows_fix_weights(a, b, from + 1)
    position = @order() - 1 - from
    window = @window_at(position)
    prove every at in 0..=from {
      window[at] == if at == from { 1 } else { 0 }
    } by {
      @symbol_in_window(position, at)
      @starts_with_zeros(position + at)
    }

    @field.equal_terms_cancel(a, b, window, from + 1, @order())
    @field.zero_terms_add_nothing(a, window, 0, from)
    @field.zero_terms_add_nothing(b, window, 0, from)
  }
}

pub proof fn Recurrence.distances_add(self, first: Int, second: Int) {
  require first >= 0, second >= 0

  spec both = @combined(@reaching(first), @reaching(second), 0)

  claim both == @reaching(first + second)

  prove every position in 0..@order() {
    @weigh(both, @window_at(position)) == @weigh(@reaching(first + second), @window_at(position))
  } by {
    @combining_reads_on(@reaching(first), second, position, 0)
    @weights_reach(first, position + second)
  }

  @first_windows_fix_weights(both, @reaching(first + second), 0)
}

// The rule is linear, so what follows a multiple of the first window is that multiple of the whole
// sequence.
pub proof fn Recurrence.multiples_keep_pace(self, factor: u8, shift: Int, position: Int) {
  require shift >= 0, position >= 0, @window_at(shift) == @field.scaled(factor, @window_at(0))
  decreases position

  claim @window_at(position + shift) == @field.scaled(factor, @window_at(position))

  if position > 0 {
    @multiples_keep_pace(factor, shift, position - 1)
    zeros = repeated_byte(0, @order())
    @field.values_are_linear(@feedback, zeros, factor, @window_at(position - 1))
    @field.zero_terms_add_nothing(@feedback, zeros, 0, @order())
    prove every at in 0..@order() {
      @window_at(position + shift)[at] == @field.product(factor, @window_at(position)[at])
    }
  }
}
