// Why a running total gives each pair's distance, and a larger side keeps pairs apart.

part of separation

proof fn distance_slides(a: Views, b: Views, p: Int, q: Int, columns: Int, rows: Int) {
  require columns >= 0
  decreases columns

  claim block_distance(a, b, p, q, columns + 1, rows)
    == column_distance(a, b, p, q, rows) + block_distance(a, b, p + 1, q + 1, columns, rows)

  if columns > 0 { distance_slides(a, b, p, q, columns - 1, rows) }
}

proof fn stay_apart(a: Views, b: Views, p: Int, q: Int, side: Int, distance: Int) {
  require side >= 1

  claim if are_apart(a, b, p, q, side, distance) { are_apart(a, b, p, q, side + 1, distance) }
}

proof fn stay_separate(
  a: Views,
  b: Views,
  first_shift: Int,
  side: Int,
  larger: Int,
  distance: Int,
) {
  require 1 <= side <= larger, separates(a, b, first_shift, side, distance)
  decreases larger - side

  claim separates(a, b, first_shift, larger, distance)

  if side < larger { stay_separate(a, b, first_shift, side + 1, larger, distance) }
}
