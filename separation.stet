// Finds how large a view has to be, for any two places to differ in some number of symbols. It
// compares every pair of places, so the answer is exact.

import ./patch { Patch }

// All that a sensor can see in one direction or facing. The pattern is laid out as that sensor
// would see it, and a view is known by the index of its first symbol, which is less than `starts`.
pub data Views { patch: Patch, starts: Size }

// A view is a square, or a single row if that's all there is.
fn Views.row_count(self, side: Int) -> Int { min(side, @patch.height) }

// Returns the index from which views run past the last symbol.
fn Views.end(self, side: Int) -> Int {
  min(@starts, @patch.symbols.size - (@row_count(side) - 1) * @patch.width - side + 1)
}

fn Views.has(self, start: Int, side: Int) -> Bool {
  0 <= start < @end(side) and start % @patch.width + side <= @patch.width
}

// Returns the smallest side, up to `largest`, at which each upright view differs from every other
// view, upright or turned, in at least `distance` symbols.
pub fn separating_side(upright: Views, turned: [Views], distance: Int, largest: Int) -> Int? {
  var side = 1
  for other in turned {
    side = try grown(side, upright, other, 1 - upright.starts, distance, largest)
  }

  grown(side, upright, upright, 1, distance, largest)
}

// Increases a side until it separates each pair of views whose second starts at least `first_shift`
// after its first. Pairs that are already separated stay so, since larger views only differ more.
fn grown(from: Int, a: Views, b: Views, first_shift: Int, distance: Int, largest: Int) -> Int? {
  var side = from
  for shift in first_shift..b.starts {
    while has_close_pair(a, b, shift, side, distance) {
      if side >= largest { return none }
      side += 1
    }
  }

  side
}

// Says whether some view of `a` differs in fewer than `distance` symbols from the view of `b` that
// starts `shift` later. Each such pair shares all but one of its columns with the next.
fn has_close_pair(a: Views, b: Views, shift: Int, side: Int, distance: Int) -> Bool {
  (first, end) = (max(0, -shift), min(a.end(side), b.end(side) - shift))
  if first >= end { return false }

  columns = column_differences(a, b, first, first + shift, end - first + side - 1, side)
  var total = 0
  for at in 0..side - 1 { total += columns[at] }
  for at in 0..end - first {
    total += columns[at + side - 1]
    if total < distance and a.has(first + at, side) and b.has(first + at + shift, side) {
      return true
    }

    total -= columns[at]
  }

  false
}

// Returns how many symbols differ in each of `count` columns, from an index of each pattern on.
fn column_differences(
  a: Views,
  b: Views,
  a_start: Int,
  b_start: Int,
  count: Size,
  side: Int,
) -> List<u16> {
  var columns = List.filled(count, u16(0))
  for row in 0..a.row_count(side) {
    a_row = a.patch.symbols[a_start + row * a.patch.width..][..count]
    b_row = b.patch.symbols[b_start + row * b.patch.width..][..count]
    add_differences(edit columns, a_row, b_row)
  }

  columns
}

simd fn add_differences(edit columns: [u16], a: [u8], b: [u8]) {
  require a.size == columns.size, b.size == columns.size

  // A view has at most 256 rows, so this never wraps. A guard would stop it from being vectorized.
  for at in 0..columns.size { columns[at] = columns[at] +% u16(a[at] != b[at]) }
}
