// Finds how large a view has to be, for any two places to differ in some number of symbols. It
// compares every pair of places, so the answer is exact.

part proofs/separation

import ./patch { Patch }

// All that a sensor can see in one direction or facing. The pattern is laid out as that sensor
// would see it, and a view is known by the index of its first symbol, which is less than `starts`.
pub data Views { patch: Patch, starts: Size }

pub spec fn Views.symbol(self, at: Int) -> u8 {
  opaque
  @patch.symbols.get(at) else 0
}

// Says whether a view starts at an index, and is all on the pattern.
pub spec fn Views.holds(self, start: Int, side: Int) -> Bool {
  0 <= start < @starts
    and start % @patch.width + side <= @patch.width
    and start + (min(side, @patch.height) - 1) * @patch.width + side <= @patch.symbols.size
}

pub spec fn column_distance(a: Views, b: Views, p: Int, q: Int, rows: Int) -> Int {
  decreases rows
  claim 0 <= result <= max(rows, 0)

  if rows <= 0 { return 0 }
  column_distance(a, b, p, q, rows - 1)
    + Int(a.symbol(p + (rows - 1) * a.patch.width) != b.symbol(q + (rows - 1) * b.patch.width))
}

// Counts the symbols that differ between the blocks that start at `p` in `a`, and `q` in `b`.
pub spec fn block_distance(a: Views, b: Views, p: Int, q: Int, columns: Int, rows: Int) -> Int {
  decreases columns

  if columns <= 0 { return 0 }
  block_distance(a, b, p, q, columns - 1, rows)
    + column_distance(a, b, p + columns - 1, q + columns - 1, rows)
}

pub spec fn are_apart(a: Views, b: Views, p: Int, q: Int, side: Int, distance: Int) -> Bool {
  opaque
  not (a.holds(p, side) and b.holds(q, side))
    or block_distance(a, b, p, q, side, min(side, a.patch.height)) >= distance
}

pub spec fn separates(a: Views, b: Views, first_shift: Int, side: Int, distance: Int) -> Bool {
  every p in 0..a.starts {
    every q in 0..b.starts {
      if q - p >= first_shift { are_apart(a, b, p, q, side, distance) }
    }
  }
}

pub spec fn separates_all(upright: Views, turned: [Views], side: Int, distance: Int) -> Bool {
  separates(upright, upright, 1, side, distance) and every other in turned {
    separates(upright, other, 1 - upright.starts, side, distance)
  }
}

// A view is a square, or a single row if that's all there is.
fn Views.row_count(self, side: Int) -> Int { min(side, @patch.height) }

// Returns the index from which views run past the last symbol.
fn Views.end(self, side: Int) -> Int {
  min(@starts, @patch.symbols.size - (@row_count(side) - 1) * @patch.width - side + 1)
}

fn Views.has(self, start: Int, side: Int) -> Bool {
  0 <= start < @end(side) and start % @patch.width + side <= @patch.width
}

// Returns the smallest side, up to `largest`, at which each upright view differs from every other
// view, upright or turned, in at least `distance` symbols.
pub fn separating_side(upright: Views, turned: [Views], distance: Int, largest: Int) -> Int? {
  claim if result is some(found) {
    1 <= found <= max(largest, 1) and separates_all(upright, turned, found, distance)
  }

  var side = try grown(1, upright, upright, 1, distance, largest)
  for done, other in turned {
    invariant 1 <= side <= max(largest, 1)
      and separates_all(upright, turned[..done], side, distance)

    spec smaller = side
    side = try grown(side, upright, other, 1 - upright.starts, distance, largest)
    prove every index in 0..done {
      separates(upright, turned[index], 1 - upright.starts, side, distance)
    } by {
      stay_separate(upright, turned[index], 1 - upright.starts, smaller, side, distance)
    }
  }

  side
}

// Increases a side until it separates each pair of views whose second starts at least `first_shift`
// after its first. Pairs that are already separated stay so, since larger views only differ more.
fn grown(from: Int, a: Views, b: Views, first_shift: Int, distance: Int, largest: Int) -> Int? {
  require from >= 1

  claim if result is some(found) {
    from <= found <= max(largest, from) and separates(a, b, first_shift, found, distance)
  }

  var side = from, shift = first_shift
  while shift < b.starts {
    invariant from <= side <= max(largest, from) and every p in 0..a.starts {
      every q in 0..b.starts {
        if first_shift <= q - p < shift { are_apart(a, b, p, q, side, distance) }
      }
    }

    decreases b.starts - shift + max(largest - side, 0)

    if not has_close_pair(a, b, shift, side, distance) {
      shift += 1
      continue
    }

    if side >= largest { return none }
    prove every p in 0..a.starts {
      every q in 0..b.starts {
        if first_shift <= q - p < shift { are_apart(a, b, p, q, side + 1, distance) }
      }
    } by {
      stay_apart(a, b, p, q, side, distance)
    }

    side += 1
  }

  side
}

// Says whether some view of `a` differs in fewer than `distance` symbols from the view of `b` that
// starts `shift` later. Each such pair shares all but one of its columns with the next.
fn has_close_pair(a: Views, b: Views, shift: Int, side: Int, distance: Int) -> Bool {
  require side >= 1

  spec rows = min(side, a.patch.height)

  claim result or every p in 0..a.starts {
    every q in 0..b.starts {
      if q - p == shift { are_apart(a, b, p, q, side, distance) }
    }
  }

  (first, end) = (max(0, -shift), min(a.end(side), b.end(side) - shift))
  if first >= end { return false }

  columns = column_differences(a, b, first, first + shift, end - first + side - 1, side)
  var total = 0
  for at in 0..side - 1 {
    invariant total == block_distance(a, b, first, first + shift, at, rows)

    total += columns[at]
  }

  for at in 0..end - first {
    invariant total == block_distance(a, b, first + at, first + at + shift, side - 1, rows)
    invariant every p in first..first + at { are_apart(a, b, p, p + shift, side, distance) }

    proof distance_slides(a, b, first + at, first + at + shift, side - 1, rows)
    total += columns[at + side - 1]
    if total < distance and a.has(first + at, side) and b.has(first + at + shift, side) {
      return true
    }

    total -= columns[at]
  }

  false
}

// Returns how many symbols differ in each of `count` columns, from an index of each pattern on.
fn column_differences(
  a: Views,
  b: Views,
  a_start: Int,
  b_start: Int,
  count: Size,
  side: Int,
) -> List<u16> {
  require side >= 1, a.row_count(side) <= 256

  claim result.size == count and every at in 0..count {
    result[at] == column_distance(a, b, a_start + at, b_start + at, min(side, a.patch.height))
  }

  var columns = List.filled(count, u16(0))
  for row in 0..a.row_count(side) {
    a_row = a.patch.symbols[a_start + row * a.patch.width..][..count]
    b_row = b.patch.symbols[b_start + row * b.patch.width..][..count]
    add_differences(edit columns, a_row, b_row)
  }

  columns
}

simd fn add_differences(edit columns: [u16], a: [u8], b: [u8]) {
  require a.size == columns.size, b.size == columns.size

  // A view has at most 256 rows, so this never wraps. A guard would stop it from being vectorized.
  for at in 0..columns.size { columns[at] = columns[at] +% u16(a[at] != b[at]) }
}
