// Locates glimpses whose few readable symbols are parted by long scratches. Each is timed against
// building its track, so that the machine's own speed doesn't matter.

import glimpse { Allowance, Fix, Refusal, Track }
import unix { Process }

// The slowest of these takes about six times as long as a build.
const max_slowdown = 30

// The runs are readable and unreadable in turn.
data Scratched { fix: Fix, runs: List<Size>, allowance: Allowance = 0 }

fn cpu_time() -> Duration { 1us * (Process.read_clock(:thread) / 1000) }

fn alphabet_of(size: Int) -> List<u8> { List.filled_by(size, at => u8(at)) }

fn check_track(glimpses: [Scratched], build: fn() -> Track fails Refusal) {
  before = cpu_time()
  track = build()
  limit = (cpu_time() - before) * max_slowdown

  for glimpse in glimpses {
    (fix, runs) = (glimpse.fix, glimpse.runs)
    printed = track.read(fix.position, runs.sum(), fix.direction) else panic("can't read {runs}")
    var seen = List<u8?>()
    for index, run in runs {
      for _ in 0..run {
        seen.push(if index % 2 == 0 { some(printed[seen.size]) } else { none })
      }
    }

    start = cpu_time()
    answer = track.locate_damaged(seen, glimpse.allowance)
    if cpu_time() - start > limit { panic("{runs} took over {limit}") }
    if answer != :found(fix, []) { panic("{runs} is lost") }
  }
}

fn main() {
  fix = Fix { position: 123_456_789, direction: :forward }
  check_track(
    [900, 1100, 5000].map(scratch => Scratched { fix, runs: [28, scratch, 28] }),
    () => Track.ring(".#", 40, 1_000_000_000_000),
  )
  check_track(
    [Scratched { fix, runs: [5, 1100, 3], allowance: 1 }],
    () => Track.ring(alphabet_of(256), 5, 5_000_000_000),
  )
}
