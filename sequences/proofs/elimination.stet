// Why elimination loses no solution, and gives each one its own index.

part of equations

spec fn is_row(field: Field, row: [u8], first: Int, unknowns: Int) -> Bool {
  0 <= first < unknowns
    and row.size == unknowns + 1
    and are_below(row, field.size)
    and row[first] == 1
    and every at in 0..first { row[at] == 0 }
}

spec fn satisfies(field: Field, window: [u8], row: [u8]) -> Bool {
  row.size == window.size + 1 and field.weighted_sum(row, window, window.size) == row[window.size]
}

// Lists the unknowns that no row fixes, from the last one back to `from`.
spec fn Equations.free_places(self, from: Int) -> [Int] {
  require from >= 0
  decreases @rows.size - from

  claim every place in result { from <= place < @rows.size }
  claim if from <= @rows.size { result.size == @rows[from..].count(row => row is none) }

  if from >= @rows.size { return [] }
  if @rows[from] is none { @free_places(from + 1) + [from] } else { @free_places(from + 1) }
}

spec fn Equations.free_values(self, window: [u8]) -> [u8] {
  opaque

  claim result.size == @free_places(0).size
  claim every at, value in result { value == (window.get(@free_places(0)[at]) else 0) }

  @free_places(0).map(place => window.get(place) else 0)
}

proof fn Equations.free_places_grow(self, from: Int) {
  require 0 <= from <= @rows.size
  decreases from

  claim @free_places(from).is_prefix_of(@free_places(0))

  if from > 0 { @free_places_grow(from - 1) }
}

proof fn Equations.index_is_free_values(self, window: [u8], digits: [u8]) {
  require are_below(window, @field.size),
    are_below(digits, @field.size),
    digits.size == @free_places(0).size

  claim (@index_of(window) == number_of(digits, @field.size)) == (@free_values(window) == digits)

  number_fixes_digits(@free_values(window), digits, @field.size)
}

proof fn scaling_keeps_solution(field: Field, row: [u8], scale: u8, scaled: [u8], window: [u8]) {
  require scaled.size == row.size,
    every at in 0..row.size { scaled[at] == field.product(row[at], scale) }
  require satisfies(field, window, row)

  claim satisfies(field, window, scaled)

  zeros = repeated_byte(0, row.size)
  prove every at in 0..row.size { scaled[at] == field.product(scale, row[at]) } by {
    field.product_laws(scale, row[at], 0)
  }

  field.weights_are_linear(zeros, scale, row, window, window.size)
  field.zero_terms_add_nothing(zeros, window, 0, window.size)
}

// A row's sum is its first unknown, plus the terms of the later ones, which are all that `later`
// has.
proof fn first_unknown_splits_off(
  field: Field,
  row: [u8],
  first: Int,
  whole: [u8],
  later: [u8],
  count: Int,
) {
  require is_row(field, row, first, whole.size), are_below(whole, field.size)
  require later.size == whole.size, first < count <= whole.size
  require every at in 0..whole.size {
    later[at] == if at <= first { 0 } else { whole[at] }
  }

  decreases count

  claim field.weighted_sum(row, whole, count)
    == field.sum(whole[first], field.weighted_sum(row[..whole.size], later, count))

  if count == first + 1 {
    // The weights before the first unknown are zero, and so are the values in `later`.
    field.zero_terms_add_nothing(row, whole, 0, first)
  } else {
    first_unknown_splits_off(field, row, first, whole, later, count - 1)
    term = field.product(row[count - 1], whole[count - 1])
    field.sum_laws(whole[first], field.weighted_sum(row[..whole.size], later, count - 1), term)
  }
}

proof fn Equations.subtracting_row(self, rest: [u8], at: Int, row: [u8]) {
  require is_row(@field, row, at, @rows.size), @rows[at] == row
  require rest.size == row.size, are_below(rest, @field.size)

  spec factor = @field.product(rest[at], @field.minus_one())
  spec reduced = rest[..at] + @field.plus_multiple(rest[at..], factor, row[at..])

  claim reduced[at] == 0
  claim every window: List<u8> {
    if @allows(window) and satisfies(@field, window, rest) { satisfies(@field, window, reduced) }
  } by {
    @field.weights_are_linear(rest, factor, row, window, window.size)
  }

  prove reduced == @field.plus_multiple(rest, factor, row)
}

proof fn Equations.row_gives_unknown(self, row: [u8], first: Int, later: [u8]) {
  require 0 <= first < @rows.size, @rows[first] == row, later.size == @rows.size
  require every at in 0..=first { later[at] == 0 }

  spec size = @rows.size
  spec others = @field.weighted_sum(row[..size], later, size)

  claim every whole: List<u8> {
    if @allows(whole) and (every at in first + 1..size { later[at] == whole[at] }) {
      whole[first] == @field.sum(row[size], @field.product(others, @field.minus_one()))
    }
  } by {
    first_unknown_splits_off(@field, row, first, whole, later, size)
    @field.sum_cancels(whole[first], others)
  }
}

pub proof fn Equations.full_rows_allow_one(self, a: [u8], b: [u8], from: Int) {
  require @free_count() == 0, @allows(a), @allows(b), 0 <= from <= a.size
  decreases a.size - from

  claim every at in from..a.size { a[at] == b[at] }

  if from == a.size { return }
  @full_rows_allow_one(a, b, from + 1)
  if @rows[from] is some(row) {
    @row_gives_unknown(row, from, repeated_byte(0, from + 1) + a[from + 1..])
  }
}
