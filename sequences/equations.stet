// Finds the windows of a register that agree with some of its symbols, by Gaussian elimination.

part proofs/elimination

import ./arithmetic { number_fixes_digits, number_is_bounded, number_of }
import ./field { Field, are_below, digits_of }
import ./recurrence { Weights }

// The unknowns are the symbols of a window. Row i, if there is one, has its first weight at i, and
// that weight is 1. The value of the weighted sum comes after a row's weights.
pub type Equations { pub readonly field: Frozen<Field>, rows: List<List<u8>?> }
  claim every at, entry in @rows {
    if entry is some(row) { is_row(@field, row, at, @rows.size) }
  }

// Says whether a window satisfies every equation.
pub spec fn Equations.allows(self, window: [u8]) -> Bool {
  window.size == @rows.size and are_below(window, @field.size) and every at in 0..@rows.size {
    if @rows[at] is some(row) { satisfies(@field, window, row) }
  }
}

// Returns which solution a window would be. Its digits are the unknowns that no row fixes.
pub spec fn Equations.index_of(self, window: [u8]) -> Int {
  opaque

  claim if are_below(window, @field.size) { 0 <= result < @field.size.power(@free_count()) }

  proof if are_below(window, @field.size) { number_is_bounded(@free_values(window), @field.size) }

  number_of(@free_values(window), @field.size)
}

pub fn Equations.new(field: Frozen<Field>, unknowns: Size) -> Equations {
  claim identical(result.field, field)
  claim every window: List<u8> {
    result.allows(window) == (window.size == unknowns and are_below(window, field.size))
  }

  Equations { field, rows: List.filled_by(unknowns, _ => none) }
}

// Adds that the weighted sum is `value`. If the earlier equations rule that out, it returns false.
pub fn Equations.add(edit self, weights: Weights, value: u8) -> Bool {
  require weights.size == @rows.size, @field.has_all(weights), value < @field.size

  claim identical(@field, old @field)
  claim every window: List<u8> {
    if (old self).allows(window) and @field.weighted_sum(weights, window, weights.size) == value {
      result and @allows(window)
    }
  }

  var rest = weights + [value]
  spec given = rest
  prove every window: List<u8> {
    @field.weighted_sum(weights, window, weights.size)
      == @field.weighted_sum(given, window, weights.size)
  }

  for at in 0..@rows.size {
    invariant identical(self, old self) and rest.size == given.size and are_below(rest, @field.size)
    invariant every earlier in 0..at { rest[earlier] == 0 }
    invariant every window: List<u8> {
      if @allows(window) and satisfies(@field, window, given) { satisfies(@field, window, rest) }
    }

    if rest[at] == 0 { continue }
    if @rows[at] is some(row) {
      proof @subtracting_row(rest, at, row)
      @field.add_multiple(edit rest[at..], @field.negative(rest[at]), row[at..])
    } else {
      scale = @field.inverse(rest[at])
      scaled = rest.map(weight => @field.times(weight, scale))
      prove every window: List<u8> {
        if satisfies(@field, window, rest) { satisfies(@field, window, scaled) }
      } by {
        scaling_keeps_solution(@field, rest, scale, scaled, window)
      }

      @rows[at] = scaled
      return true
    }
  }

  prove every window: List<u8> {
    if @allows(window) { @field.weighted_sum(rest, window, window.size) == 0 }
  } by {
    @field.zero_terms_add_nothing(rest, window, 0, window.size)
  }

  rest[@rows.size] == 0
}

pub fn Equations.free_count(self) -> Size { @rows.count(row => row is none) }

pub fn Equations.solution_count(self) -> Int { @field.size.pow(@free_count()) }

// Each index below `solution_count` gives a different solution.
pub fn Equations.solution(self, index: Int) -> List<u8> {
  require 0 <= index < @solution_count()

  claim @index_of(result) == index
  claim every wanted: List<u8> {
    if @allows(wanted) and @index_of(wanted) == index { result == wanted }
  }

  size = @rows.size
  var choices = digits_of(index, @field.size, @free_count()), window = List.filled(size, u8(0))
  spec digits = choices
  for at, entry in reverse @rows {
    invariant window.size == size and are_below(window, @field.size)
    invariant every earlier in 0..at { window[earlier] == 0 }
    invariant @free_places(at).size <= digits.size and choices == digits[@free_places(at).size..]
    invariant every taken, place in @free_places(at) { window[place] == digits[taken] }
    invariant every wanted: List<u8> {
      if @allows(wanted) and @free_values(wanted) == digits {
        every later in at..size { window[later] == wanted[later] }
      }
    }

    proof @free_places_grow(at)
    proof if entry is some(row) { @row_gives_unknown(row, at, window) }
    window[at] = if entry is some(row) {
      @field.plus(row[size], @field.negative(@field.dot(row[..size], window)))
    } else {
      prove @free_places(0)[@free_places(at + 1).size] == at
      choices.remove(0)
    }
  }

  proof @index_is_free_values(window, digits)
  prove every wanted: List<u8> {
    if @allows(wanted) and @index_of(wanted) == index { @free_values(wanted) == digits }
  } by {
    @index_is_free_values(wanted, digits)
  }

  window
}
