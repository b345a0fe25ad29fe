// Checks that printing a pattern takes time in proportion to its symbols, whatever its shape.

import glimpse { Extent, Sheet }

const symbol_count = 2_000_000

// Returns the best of a few times, since other work on the machine can slow any one of them.
fn time_of(print: fn() -> Int) -> Duration {
  var best = 1h
  for _ in 0..5 {
    start = Clock.monotonic()
    if print() != symbol_count { panic("the patterns all have as many symbols") }
    best = min(best, Clock.monotonic() - start)
  }

  best
}

fn time_to_print(width: Int, height: Int) -> Duration {
  sheet = Sheet("01", Extent { width: 5, height: 5 }, Extent { width, height })
  time_of(() => sheet.symbols().symbols.size)
}

fn main() {
  (square, tape) = (time_to_print(1600, 1250), time_to_print(5, 400_000))
  if tape > square * 30 { panic("a tape took {tape}, and a square took {square}") }
}
