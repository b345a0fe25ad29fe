// Locates bare windows of large alphabets, with a misread allowed. Nothing beside such a window
// rules out a way to read it, so hundreds are looked up. Each is timed against building its
// pattern, so that the machine's own speed doesn't matter.

import glimpse { Fix, Track, damaged }
import unix { Process }

// The slowest of these takes about twice as long as a build.
const max_slowdown = 15

fn cpu_time() -> Duration { 1us * (Process.read_clock(:thread) / 1000) }

fn alphabet_of(size: Int) -> List<u8> { List.filled_by(size, at => u8(at)) }

fn check_every_byte() {
  before = cpu_time()
  ring = Track.ring(alphabet_of(256), 5, 5_000_000_000)
  limit = (cpu_time() - before) * max_slowdown

  start = cpu_time()
  answer = ring.locate_damaged(damaged([1, 2, 3, 4, 5]), 1)
  if cpu_time() - start > limit { panic("a window of bytes took over {limit}") }

  places: List<Fix> = [
    Fix { position: 3_349_565_721, direction: :forward },
    Fix { position: 1_830_268_291, direction: :backward },
    Fix { position: 3_661_848_740, direction: :backward },
  ]
  if answer != :ambiguous(places) { panic("a window of bytes has other places") }
}

fn main() { check_every_byte() }
