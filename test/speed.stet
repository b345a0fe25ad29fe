// Checks that a pattern's shape can't make it very slow to print. Each one here is timed against a
// strip with as many symbols, so that the machine's own speed doesn't matter.

import glimpse { Extent, Sheet, Track }
import ./support/timing { timed }

const symbol_count = 1_200_000

// Starting a line of a sheet costs about as much as 40 symbols, and the shortest lines here have 5.
// That makes them about 10 times as slow as the strip, and the rest allows for other machines.
const max_slowdown = 30

// Returns the best of a few times, since other work on the machine can slow any one of them.
fn time_of(print: fn() -> Int) -> Duration {
  var best = 1h
  for _ in 0..3 {
    (count, taken) = timed(print)
    if count != symbol_count { panic("the patterns all have as many symbols") }
    best = min(best, taken)
  }

  best
}

fn check_speed(name: Str, print: fn() -> Int) {
  strip = Track.strip("01", 25, symbol_count)
  (usual, taken) = (time_of(() => strip.symbols().size), time_of(print))
  if taken > usual * max_slowdown { panic("{name} took {taken}, and a strip took {usual}") }
}

fn main() {
  ring = Track.ring("01", 25, symbol_count)
  check_speed("a ring", () => ring.symbols().size)

  for narrow in [5, 6, 8, 20, 1000] {
    long = symbol_count / narrow
    for (width, height) in [(narrow, long), (long, narrow)] {
      sheet = Sheet("01", Extent { width: 5, height: 5 }, Extent { width, height })
      check_speed("a sheet of {width} by {height}", () => sheet.symbols().symbols.size)
    }
  }
}
