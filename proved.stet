// The package's main rules, in terms of nothing but what a caller prints and what `locate` answers.

import ./damage { Allowance, DamagedPatch, UnreadableCount, places_named }
import ./location { places_in }
import ./patch { Patch }
import ./sheet { Facing, Pose, Sheet }
import ./track { Direction, Fix, Track, Vicinity }

// Says whether the printed symbols have a window at a position. Only a ring's can cross the seam.
spec fn is_track_window(track: Track, printed: [u8], window: [u8], position: Int) -> Bool {
  window.size == track.window
    and 0 <= position < printed.size
    and (track.shape is :ring or position + window.size <= printed.size)
    and every at in 0..window.size { window[at] == printed[(position + at) % printed.size] }
}

pub proof fn no_track_repeats_a_window(track: Track, printed: [u8], window: [u8], a: Int, b: Int) {
  require printed == track.symbols()
  require is_track_window(track, printed, window, a)
  require is_track_window(track, printed, window, b)

  claim a == b

  track.window_fits_once(
    window,
    Fix { position: a, direction: :forward },
    Fix { position: b, direction: :forward },
  )
}

pub proof fn track_window_decodes(
  track: Track,
  printed: [u8],
  window: [u8],
  position: Int,
  vicinity: Vicinity?,
) {
  require printed == track.symbols()
  require is_track_window(track, printed, window, position), window.size <= Size.max_items()
  require track.accepts(vicinity), track.reaches(vicinity, position)

  claim if track.locate(window, :forward, vicinity) returns answer {
    answer == :found(Fix { position, direction: :forward })
  }

  track_shows_window(track, printed, window, position)
}

proof fn track_shows_window(track: Track, printed: [u8], window: [u8], position: Int) {
  require printed == track.symbols()
  require is_track_window(track, printed, window, position)

  claim track.shows(window, Fix { position, direction: :forward })
}

// The claims say that a glimpse fits by `shows`. That's just where a sensor would read it.
pub proof fn track_shows_what_is_read(track: Track, glimpse: List<u8>, fix: Fix) {
  claim if track.read(fix.position, glimpse.size, fix.direction) returns seen {
    track.shows(glimpse, fix) == (seen == glimpse)
  }
}

// Only a ring brings a sensor round again.
spec fn position_after(track: Track, from: Int, steps: Int) -> Int {
  if track.shape is :ring { (from + steps).floor_mod(track.length) } else { from + steps }
}

// Says whether a sensor could have moved to a position, without going farther than its reach.
spec fn could_move_to(track: Track, vicinity: Vicinity, position: Int) -> Bool {
  any steps in -vicinity.reach..=vicinity.reach {
    position_after(track, vicinity.last_position, steps) == position
  }
}

// The places that count are just those that a sensor could have moved to.
pub proof fn reach_is_how_far_a_sensor_moves(track: Track, vicinity: Vicinity, position: Int) {
  require track.accepts(vicinity), 0 <= position < track.length

  claim track.reaches(vicinity, position) == could_move_to(track, vicinity, position)

  // It either goes straight there, or crosses the seam.
  gap = position - vicinity.last_position
  steps = if gap.abs() <= vicinity.reach { gap } else { gap - gap.sign() * track.length }
  prove if track.reaches(vicinity, position) {
    steps.abs() <= vicinity.reach
      and position_after(track, vicinity.last_position, steps) == position
  }
}

pub proof fn no_place_is_out_of_reach(
  track: Track,
  glimpse: List<u8>,
  damaged: List<u8?>,
  allowance: Allowance,
  direction: Direction?,
  vicinity: Vicinity,
) {
  require track.accepts(vicinity)

  claim if track.locate(glimpse, direction, vicinity) returns answer {
    every fix in places_in(answer) { could_move_to(track, vicinity, fix.position) }
  }

  claim if track.locate_damaged(damaged, allowance, direction, vicinity) returns answer {
    every fix in places_named(answer) { could_move_to(track, vicinity, fix.position) }
  }

  prove every position in 0..track.length {
    track.reaches(vicinity, position) == could_move_to(track, vicinity, position)
  } by {
    reach_is_how_far_a_sensor_moves(track, vicinity, position)
  }
}

// Says whether the printed symbols have a window with its top left symbol at (x, y).
spec fn is_sheet_window(sheet: Sheet, printed: Patch, window: Patch, x: Int, y: Int) -> Bool {
  window.extent() == sheet.window
    and 0 <= x <= printed.width - window.width
    and 0 <= y <= printed.height - window.height
    and every down in 0..window.height {
      every right in 0..window.width { window.at(right, down) == printed.at(x + right, y + down) }
    }
}

pub proof fn no_sheet_repeats_a_window(
  sheet: Sheet,
  printed: Patch,
  window: Patch,
  a: (Int, Int),
  b: (Int, Int),
) {
  require printed == sheet.symbols()
  require is_sheet_window(sheet, printed, window, a.0, a.1)
  require is_sheet_window(sheet, printed, window, b.0, b.1)

  claim a == b

  sheet.window_fits_once(window, Pose { x: a.0, y: a.1 }, Pose { x: b.0, y: b.1 })
}

pub proof fn sheet_window_decodes(sheet: Sheet, printed: Patch, window: Patch, x: Int, y: Int) {
  require printed == sheet.symbols()
  require is_sheet_window(sheet, printed, window, x, y)

  claim if sheet.locate(window, :north) returns answer { answer == :found(Pose { x, y }) }

  sheet_shows_window(sheet, printed, window, x, y)
}

proof fn sheet_shows_window(sheet: Sheet, printed: Patch, window: Patch, x: Int, y: Int) {
  require printed == sheet.symbols()
  require is_sheet_window(sheet, printed, window, x, y)

  claim sheet.shows(window, Pose { x, y })
}

pub proof fn sheet_shows_what_is_read(sheet: Sheet, glimpse: Patch, pose: Pose) {
  claim if sheet.read(pose, glimpse.extent()) returns answer {
    sheet.shows(glimpse, pose) == (answer == glimpse)
  }

  prove every seen: Patch {
    if sheet.shows(glimpse, pose)
        and sheet.shows(seen, pose)
        and seen.extent() == glimpse.extent() {
      seen == glimpse
    }
  } by {
    sheet.shows_one_glimpse(seen, glimpse, pose)
  }
}

// A glimpse that's at least as long as the track said, with no more damage than was asked about, is
// found at its true place, with exactly its misreads named.
pub proof fn enough_of_a_track_is_found(
  track: Track,
  misreads: Allowance,
  unreadable: UnreadableCount,
  direction: Direction?,
  vicinity: Vicinity?,
  glimpse: [u8?],
  fix: Fix,
  enough: Int,
) {
  require track.enough_to_read(misreads, unreadable, direction is not none) returns size
    and size == :at_least(enough)
  require enough <= glimpse.size <= Size.max_items()
  require track.accepts(vicinity), track.admits(direction, vicinity, fix)
  require track.nearly_shows(glimpse, misreads, fix),
    glimpse.count(seen => seen is none) <= unreadable

  claim if track.locate_damaged(glimpse, misreads, direction, vicinity) returns answer {
    answer is :found(place, named) and place == fix and track.are_misreads(named, glimpse, fix)
  }

  prove every other: Fix {
    if track.nearly_shows(glimpse, misreads, other)
        and (direction is none or direction == other.direction) {
      other == fix
    }
  } by {
    track.fits_are_close(glimpse, misreads, fix, other, enough)
  }
}

// The same holds for a glimpse of a sheet that's at least that wide and that high.
pub proof fn enough_of_a_sheet_is_found(
  sheet: Sheet,
  misreads: Allowance,
  unreadable: UnreadableCount,
  facing: Facing?,
  glimpse: DamagedPatch,
  pose: Pose,
  enough: Int,
) {
  require sheet.enough_to_read(misreads, unreadable, facing is not none) returns size
    and size == :at_least(enough)
  require enough <= min(glimpse.width, glimpse.height), facing is none or facing == pose.facing
  require sheet.nearly_shows(glimpse, misreads, pose),
    glimpse.symbols.count(seen => seen is none) <= unreadable

  claim if sheet.locate_damaged(glimpse, misreads, facing) returns answer {
    answer is :found(place, named) and place == pose and sheet.are_misreads(named, glimpse, pose)
  }

  prove every other: Pose {
    if sheet.nearly_shows(glimpse, misreads, other) and (facing is none or facing == other.facing) {
      other == pose
    }
  } by {
    sheet.fits_are_close(glimpse, misreads, pose, other, enough)
  }
}
