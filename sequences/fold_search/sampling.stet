// Finds a large patch from a sample of its sightings, which spares making clues of the rest. A
// sample may allow windows that the whole patch doesn't, but it never loses one.

part of fold_search

// This many sightings nearly always fill nine groups of clues, even for the longest register.
const sample_size = 1000

// A lookup may read the whole patch, and screening spares that for a wrong window. But it takes a
// clue for every sighting, which is slower than reading the patch twice.
const max_unscreened = 2

// Returns up to two corners where the patch fits, or none if samples don't say enough.
fn FoldSearch.look_up_by_sample(self) -> List<(Int, Int)>? {
  require @sightings.size >= sample_size

  claim if result is some(found) { @is_answer(found) }

  if @settled_windows() is some(settled) { return @look_up_each(settled) }

  // The patch may be ambiguous. Then the order of the windows decides which places are named, and
  // each sample gives its own order. So this has to stay the first sightings, in every version.
  windows = try @windows_fitting_sample(@sightings[..sample_size])
  if windows.size <= max_unscreened { @look_up_each(windows) } else { @look_up_screened(windows) }
}

// Tries a sample from all over the patch, which nearly always leaves one window or no window. The
// first sightings may not, since on a full sheet a whole row can say less than a window does.
//
// It returns none if several are left, because their order isn't the one that answers have to keep.
fn FoldSearch.settled_windows(self) -> List<List<u8>>? {
  require @sightings.size >= sample_size

  claim if result is some(windows) { @has_every_window(windows) }

  windows = try @windows_fitting_sample(@scattered_sample())
  if windows.size <= 1 { windows } else { none }
}

// Returns one sighting from each of `sample_size` equal runs. Evenly spaced ones could all be in a
// line.
fn FoldSearch.scattered_sample(self) -> List<Sighting<Point>> {
  require @sightings.size >= sample_size

  claim @is_sample(result)

  var chosen = List<Sighting<Point>>(), start = 0, rng = random.new(0)
  for count in 1..sample_size + 1 {
    invariant 0 <= start <= @sightings.size and every corner: (Int, Int) {
      misreads_on(@fold, chosen, corner.0, corner.1)
        <= misreads_on(@fold, @sightings[..start], corner.0, corner.1)
    }

    run = @sightings[start..count * @sightings.size / sample_size]
    chosen.push(run[rng.below(run.size)])
    start += run.size
  }

  chosen
}

// Looks up in turn just the windows that the whole patch allows, until two corners fit. Each is
// screened only when its turn comes, since thousands may pass.
fn FoldSearch.look_up_screened(self, windows: [List<u8>]) -> List<(Int, Int)> {
  proved require @has_every_window(windows)

  claim @is_answer(result)

  clues = @clues_of(@sightings)

  // So screening never drops a window where the patch fits.
  prove every corner: (Int, Int) {
    if @fits(corner) {
      fits_clues(@fold.rule(), clues, @allowance, @fold.window_at(corner))
    }
  }

  var corners = List<(Int, Int)>()
  for done, window in windows {
    invariant @are_corners_with(corners, windows[..done])

    if not passes_clues(@fold.rule(), clues, @allowance, window) { continue }
    corners.append(@corners_with(window))
    if corners.size >= 2 { break }
  }

  corners
}
