// Locates glimpses with the widest reach, on tracks with billions of positions. Each has to take
// less time than building its track did, so that the machine's own speed doesn't matter. It usually
// takes under a tenth of that.

import glimpse { Direction, Fix, Refusal, Track, Vicinity, damaged }
import ./support/timing { in_time, timed }
import ../tests/shorthand { alphabet_of }

const reach = 10_000

fn check_track(build: fn() -> Track fails Refusal) {
  (track, limit) = timed(build)

  // On a ring, the reach crosses the seam, and so does a glimpse that's read forward.
  position = track.length - if track.shape is :ring { 2 } else { 3 * reach }
  vicinity = Vicinity { last_position: (position + reach) % track.length, reach }
  for direction in Direction.all {
    fix = Fix { position, direction }
    printed = track.read(position, 1000, direction) else panic("can't read at {position}")
    var seen = damaged(printed)
    for at in 0..seen.size by 2 { seen[at] = none }

    (of_window, of_glimpse) = in_time(limit, "two glimpses", () => {
      (
        track.locate(printed[..track.window], none, vicinity),
        track.locate_damaged(seen, 8, none, vicinity),
      )
    })

    if of_window != :found(fix) { panic("a window is lost") }
    if of_glimpse != :found(fix, []) { panic("a glimpse is lost") }
  }

  answer = in_time(limit, "an empty glimpse", () => track.locate("", none, vicinity))
  :ambiguous(places) = answer else panic("an empty glimpse fits anywhere")
  if places.size != 2 * (2 * reach + 1) { panic("{places.size} places were named") }
}

fn main() {
  check_track(() => Track.ring("01", 32, 4_000_000_000))
  check_track(() => Track.strip("01", 32, (1 << 32) + 31))
  check_track(() => Track.ring("0123", 16, 1 << 32))
  check_track(() => Track.ring(alphabet_of(256), 5, 5_000_000_000))
}
