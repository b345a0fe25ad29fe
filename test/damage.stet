// Locates damaged glimpses on patterns with billions of positions. Each is timed against building
// its pattern, so that the machine's own speed doesn't matter.

import glimpse {
  Allowance, Cell, DamagedPatch, Direction, Facing, Fix, Misread, Pose, Refusal, Sheet, Track,
  damaged,
}
import ./support/timing { in_time, timed }
import ../tests/shorthand { extent_of }

// A glimpse takes at most twice as long as a build. Looking up every way to read one, without first
// checking it against the rest of the glimpse, takes some 50 times as long.
const max_slowdown = 15

// Hides the first few of every 32 symbols, and misreads the last of each, as often as it's allowed.
// It returns where the misreads are.
fn scratch(edit seen: [u8?], hidden: Int, allowance: Allowance) -> List<Int> {
  for at in 0..seen.size {
    if at % 32 < hidden { seen[at] = none }
  }

  wrong = List.filled_by(allowance, count => 32 * count + 31)
  for at in wrong {
    seen[at] = if seen[at] == '0' { '1' } else { '0' }
  }

  wrong
}

// Each glimpse is given by its length, how many of every 32 symbols are hidden, and its misreads.
fn check_track(glimpses: [(Size, Int, Allowance)], build: fn() -> Track fails Refusal) {
  (track, build_time) = timed(build)
  limit = build_time * max_slowdown

  position = if track.shape is :ring { track.length - 10 } else { track.length / 3 }
  for (count, hidden, allowance) in glimpses {
    for direction in Direction.all {
      printed = track.read(position, count, direction) else panic("can't read at {position}")
      var seen = damaged(printed)
      wrong = scratch(edit seen, hidden, allowance).map(at => Misread { at, printed: printed[at] })

      answer = in_time(limit, "{count} symbols", () => track.locate_damaged(seen, allowance))
      if answer != :found(Fix { position, direction }, wrong) { panic("{count} symbols are lost") }
    }
  }
}

fn check_sheet(glimpses: [(Size, Int, Allowance)], alphabet: Str, window: Int) {
  extent = extent_of(65_000, 66_000)
  (sheet, build_time) = timed(() => Sheet(alphabet, extent_of(window, window), extent))
  limit = build_time * max_slowdown

  for (side, hidden, allowance) in glimpses {
    for facing in Facing.all {
      pose = Pose { x: 60_000, y: 12_345, facing }
      printed = sheet.read(pose, extent_of(side, side)) else panic("can't read")
      var seen = DamagedPatch(printed)
      wrong = scratch(edit seen.symbols, hidden, allowance).map(at => {
        Misread { at: Cell { row: at / side, column: at % side }, printed: printed.symbols[at] }
      })

      answer = in_time(limit, "a side of {side}", () => sheet.locate_damaged(seen, allowance))
      if answer != :found(pose, wrong) { panic("a side of {side} is lost") }
    }
  }
}

fn main() {
  binary: List<(Size, Int, Allowance)> = [(96, 0, 2), (288, 0, 8), (128, 12, 0), (10_000, 12, 0)]
  check_track(binary, () => Track.ring("01", 32, 4_000_000_000))
  check_track(binary, () => Track.strip("01", 32, (1 << 32) + 31))
  check_track([(160, 0, 5), (300, 17, 8)], () => Track.ring("0123", 16, 1 << 32))
  check_track([(64, 0, 2), (64, 21, 0)], () => Track.ring("0123456789", 14, 98_765_432_109_876))
  check_sheet([(10, 3, 2), (18, 0, 8), (18, 20, 8), (200, 9, 8)], "01", 6)
  check_sheet([(8, 3, 2), (16, 9, 8)], "0123", 4)
}
