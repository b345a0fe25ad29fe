// Builds patterns with billions of positions, which only sparse checkpoints make possible, and
// decodes glimpses from all over them.

import glimpse { Extent, Facing, Fix, Pose, Sheet, Track }

const samples = 24

fn check_track(track: Track) {
  count = 3 * track.window
  last = if track.shape is :ring { track.length - 1 } else { track.length - count }
  for sample in 0..=samples {
    position = Int(i128(last) * sample / samples)
    seen = track.read(position, count) else panic("can't read at {position}")
    fix = Fix { position, direction: :forward }
    if track.locate(seen[..track.window], :forward) != :found(fix) { panic("window {position}") }
    if track.locate(seen) != :found(fix) { panic("glimpse {position}") }
  }
}

fn check_sheet(sheet: Sheet) {
  view = Extent { width: 8, height: 8 }
  for sample in 0..=samples {
    x = 7 + (sheet.extent.width - 15) * sample / samples
    y = 7 + (sheet.extent.height - 15) * (samples - sample) / samples
    pose = Pose { x, y, facing: Facing.all[sample % 4] }
    seen = sheet.read(pose, view) else panic("can't read at {x}, {y}")
    if sheet.locate(seen) != :found(pose) { panic("glimpse {x}, {y}") }
  }
}

fn main() {
  check_track(Track.strip("01", 32, (1 << 32) + 31))
  check_track(Track.ring("01", 32, 4_000_000_001))
  check_track(Track.ring("ACGT", 16, 1 << 32))
  check_track(Track.ring("0123456789", 14, 98_765_432_109_876))
  check_sheet(Sheet("01", Extent { width: 6, height: 6 }, Extent { width: 90_000, height: 70_000 }))
  check_sheet(
    Sheet("nesw", Extent { width: 4, height: 4 }, Extent { width: 65_538, height: 65_540 })
  )
}
