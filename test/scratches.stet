// Locates glimpses whose few readable symbols are parted by long scratches. Each is timed against
// building its track, so that the machine's own speed doesn't matter.

import glimpse { Allowance, Direction, Fix, Refusal, Track }
import ./support/timing { in_time, timed }
import ../tests/shorthand { alphabet_of }

// The slowest of these takes under three times as long as a build.
const max_slowdown = 30

// The runs are readable and unreadable in turn.
data Scratched { fix: Fix, runs: List<Size>, allowance: Allowance = 0 }

fn check_track(glimpses: [Scratched], build: fn() -> Track fails Refusal) {
  (track, build_time) = timed(build)
  limit = build_time * max_slowdown

  for glimpse in glimpses {
    (fix, runs) = (glimpse.fix, glimpse.runs)
    printed = track.read(fix.position, runs.sum(), fix.direction) else panic("can't read {runs}")
    var seen = List<u8?>()
    for index, run in runs {
      for _ in 0..run {
        seen.push(if index % 2 == 0 { some(printed[seen.size]) } else { none })
      }
    }

    answer = in_time(limit, "{runs}", () => track.locate_damaged(seen, glimpse.allowance))
    if answer != :found(fix, []) { panic("{runs} is lost") }
  }
}

// Returns glimpses with scratches of many lengths, whose best window has only `known` symbols. The
// other readable ones come after it, before it, on both sides, or one at a time.
fn scratches_at(position: Int, known: Size, others: Size) -> List<Scratched> {
  var glimpses = List<Scratched>()
  for scratch in [40, 130, 400, 1300, 4000, 13_000, 130_000] {
    shapes: List<List<Size>> = [
      [known, scratch, others, scratch, others],
      [others, scratch, known, scratch, others],
      [known] + List.filled_by(4 * others, at => if at % 2 == 0 { scratch / others } else { 1 }),
    ]
    for runs in shapes {
      for direction in Direction.all {
        glimpses.push(Scratched { fix: Fix { position, direction }, runs })
      }
    }
  }

  glimpses
}

fn main() {
  // On the rings, a glimpse that's read backward crosses the seam.
  check_track(scratches_at(50, 20, 18), () => Track.ring(".#", 32, 4_000_000_000))
  check_track(scratches_at(1 << 30, 10, 9), () => Track.strip("0123", 16, 1 << 32))
  check_track(scratches_at(50, 17, 6), () => Track.ring("012345", 21, 6.pow(21) - 5))

  fix = Fix { position: 123_456_789, direction: :forward }
  check_track(
    [900, 1100, 5000].map(scratch => Scratched { fix, runs: [28, scratch, 28] }),
    () => Track.ring(".#", 40, 1_000_000_000_000),
  )
  check_track(
    [Scratched { fix, runs: [5, 1100, 3], allowance: 1 }],
    () => Track.ring(alphabet_of(256), 5, 5_000_000_000),
  )
}
