// Finds the windows of a register that agree with some of its symbols, by Gaussian elimination.

import ./field { Field, digits_of }
import ./recurrence { Weights }

// The unknowns are the symbols of a window. Row i, if there is one, has its first weight at i, and
// that weight is 1. The value of the weighted sum comes after a row's weights.
pub type Equations { field: Frozen<Field>, rows: List<List<u8>?> }

pub fn Equations.new(field: Frozen<Field>, unknowns: Size) -> Equations {
  Equations { field, rows: List.filled_by(unknowns, _ => none) }
}

// Adds that the weighted sum is `value`. If the earlier equations rule that out, it returns false.
pub fn Equations.add(edit self, weights: Weights, value: u8) -> Bool {
  require weights.size == @rows.size

  var rest = weights + [value]
  for at in 0..@rows.size {
    if rest[at] == 0 { continue }
    if @rows[at] is some(row) {
      @field.add_multiple(edit rest[at..], @field.negative(rest[at]), row[at..])
    } else {
      scale = @field.inverse(rest[at])
      @rows[at] = rest.map(weight => @field.times(weight, scale))
      return true
    }
  }

  rest[@rows.size] == 0
}

pub fn Equations.solution_count(self) -> Int { @field.size.pow(@rows.count(row => row is none)) }

// Each index below `solution_count` gives a different solution.
pub fn Equations.solution(self, index: Int) -> List<u8> {
  size = @rows.size
  var choices = digits_of(index, @field.size, size), window = List.filled(size, u8(0))
  for at, entry in reverse @rows {
    window[at] = if entry is some(row) {
      @field.plus(row[size], @field.negative(@field.dot(row[..size], window)))
    } else {
      choices.remove(0)
    }
  }

  window
}
