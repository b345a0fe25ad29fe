// Locates large glimpses of full sheets, where a whole row or column can say little about where it
// is. Each is timed against reading it, so that the machine's own speed doesn't matter.

import glimpse { Allowance, DamagedPatch, Extent, Facing, Pose, Sheet }
import ./support/timing { in_time, timed }
import ../tests/shorthand { extent_of }

// The slowest of these takes under a quarter of this.
const max_slowdown = 200

// After the glimpse's first row, just one symbol in each `spacing` is readable.
fn check_facings(sheet: Sheet, view: Extent, allowance: Allowance, spacing: Int = 1) {
  for facing in Facing.all {
    pose = Pose { x: 2050, y: 2048, facing }
    var (seen, read_time) =
      timed(() => DamagedPatch(sheet.read(pose, view) else panic("that's on the sheet")))
    limit = read_time * max_slowdown
    for at in view.width..seen.symbols.size {
      if at % spacing != 0 { seen.symbols[at] = none }
    }

    answer =
      in_time(limit, "{view.width} facing {facing}", () => sheet.locate_damaged(seen, allowance))
    if answer != :found(pose, []) { panic("{view.width} facing {facing} is lost") }
  }
}

fn main() {
  binary = Sheet([0, 1], extent_of(6, 4), extent_of(4102, 4098))
  check_facings(binary, extent_of(1024, 768), 0)
  for width in [500, 995, 1000, 2000] {
    for allowance in [0, 1, 8] { check_facings(binary, extent_of(width, 250), allowance) }
  }

  // Every thousandth part of this one starts in the same column.
  check_facings(binary, extent_of(250, 1000), 1)
  for spacing in [7, 4999] { check_facings(binary, extent_of(2000, 250), 0, spacing) }

  quaternary = Sheet([0, 1, 2, 3], extent_of(4, 3), extent_of(4100, 4097))
  check_facings(quaternary, extent_of(2048, 1536), 0)
}
