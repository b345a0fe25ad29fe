// Searches a fold for an upright patch, of which some symbols are unknown and a few may be wrong.

import random
import ../damage { Allowance }
import ../patch { Extent, Patch }
import ./clues { Clue, Sighting, passes_clues, fits_clues, windows_fitting_clues, wrong_count }
import ./fold { Fold, is_within }

// This many sightings nearly always fill nine groups of clues, even for the longest register. A
// larger glimpse is spared making clues of the rest, unless they're needed.
const sample_size = 1000

// How far east and south a symbol is from the patch's top left corner.
pub data Point { x: Size, y: Size }

pub data FoldSearch {
  fold: read Fold,
  sightings: [Sighting<Point>],
  covered: Extent,  // This is the whole patch, with its unknown symbols.
  allowance: Allowance,
  last: (Int, Int),  // The corner's x and y are each at most these.
}

pub spec fn misreads_on(fold: Fold, sightings: [Sighting<Point>], left: Int, top: Int) -> Int {
  sightings.count(seen => seen.symbol != fold.symbol_at(left + seen.at.x, top + seen.at.y))
}

pub spec fn FoldSearch.fits(self, corner: (Int, Int)) -> Bool {
  is_within(corner, @last) and misreads_on(@fold, @sightings, corner.0, corner.1) <= @allowance
}

// Says whether these are all the corners where the patch fits, or else two or more of them.
pub spec fn FoldSearch.is_answer(self, corners: [(Int, Int)]) -> Bool {
  corners.all_distinct(corner => corner)
    and every corner in corners { @fits(corner) }
    and every corner: (Int, Int) {
      if @fits(corner) { corners.size >= 2 or corners.has(corner) }
    }
}

// Returns the first two corners where the patch fits, by writing out the whole sheet.
pub fn FoldSearch.scan(self) -> List<(Int, Int)> {
  claim @is_answer(result)

  extent = Extent { width: @last.0 + @covered.width, height: @last.1 + @covered.height }
  whole = @fold.read(0, 0, extent)
  var corners = List<(Int, Int)>()
  for top in 0..@last.1 + 1 {
    for left in 0..@last.0 + 1 {
      invariant corners.all_distinct(corner => corner) and every corner: (Int, Int) {
        corners.has(corner)
          == (@fits(corner) and (corner.1 < top or (corner.1 == top and corner.0 < left)))
      }

      if @fits_on(whole, (0, 0), (left, top)) { corners.push((left, top)) }
      if corners.size >= 2 { return corners }
    }
  }

  corners
}

// Says whether the patch fits at a corner, given the part of the sheet that starts at `origin`.
fn FoldSearch.fits_on(self, printed: Patch, origin: (Int, Int), corner: (Int, Int)) -> Bool {
  proved require every y in 0..printed.height {
    every x in 0..printed.width {
      printed.at(x, y) == @fold.symbol_at(origin.0 + x, origin.1 + y)
    }
  }

  claim result == (misreads_on(@fold, @sightings, corner.0, corner.1) <= @allowance)

  (left, top) = (corner.0 - origin.0, corner.1 - origin.1)
  var misreads = 0
  for seen in @sightings {
    misreads += Int(seen.symbol != printed.row(top + seen.at.y)[left + seen.at.x])
    if misreads > @allowance { return false }
  }

  true
}

// Returns up to two corners where the patch fits, by solving for the register's window there and
// looking that up. It returns none if there are too many ways to read the patch.
pub fn FoldSearch.look_up(self) -> List<(Int, Int)>? {
  claim if result is some(found) { @is_answer(found) }

  windows = (try @likely_windows()).keys()

  // Each lookup may read the whole patch. So if a sample left many windows, the other sightings are
  // tried on them first.
  has_more_to_say = windows.size > 2 and @sightings.size > sample_size
  clues: List<Clue> = if has_more_to_say { @clues_of(@sightings) } else { [] }
  prove every corner: (Int, Int) {
    if @fits(corner) {
      fits_clues(@fold.rule(), clues, @allowance, @fold.window_at(corner))
    }
  }

  var corners = List<(Int, Int)>()
  for done, window in windows {
    invariant corners.all_distinct(corner => corner) and every corner: (Int, Int) {
      corners.has(corner)
        == (@fits(corner) and any index in 0..done { windows[index] == @fold.window_at(corner) })
    }

    if passes_clues(@fold.rule(), clues, @allowance, window) {
      corners.append(@corners_with(window))
    }

    if corners.size >= 2 { break }
  }

  corners
}

// Returns the corners where the patch fits, and the register has this window.
fn FoldSearch.corners_with(self, window: [u8]) -> List<(Int, Int)> {
  claim result.all_distinct(corner => corner)
  claim every corner: (Int, Int) {
    result.has(corner) == (@fits(corner) and @fold.window_at(corner) == window)
  }

  var corners = List<(Int, Int)>()
  places = @fold.places_of(window, @last)
  for done, place in places {
    invariant corners.all_distinct(corner => corner) and every corner: (Int, Int) {
      corners.has(corner) == (@fits(corner) and places[..done].has(corner))
    }

    if @fits_on(@fold.read(place.0, place.1, @covered), place, place) { corners.push(place) }
  }

  corners
}

// Returns some of the register's windows, which include all those where the patch fits.
fn FoldSearch.likely_windows(self) -> Set<List<u8>>? {
  claim every corner: (Int, Int) {
    if result is some(windows) and @fits(corner) { windows.has(@fold.window_at(corner)) }
  }

  if @sightings.size <= sample_size { return @windows_fitting_sample(@sightings) }

  // On a full sheet, a whole row or column can say less than a window does, so a sample is taken
  // from all over the patch.
  if @windows_fitting_sample(@scattered_sample()) is some(windows) and windows.size <= 1 {
    return windows
  }

  // Their order decides which places an ambiguous answer names, and other sightings would change
  // it.
  @windows_fitting_sample(@sightings[..sample_size]) else @windows_fitting_sample(@sightings)
}

// Returns one sighting from each of `sample_size` equal runs. Evenly spaced ones could all be in a
// line.
fn FoldSearch.scattered_sample(self) -> List<Sighting<Point>> {
  require @sightings.size >= sample_size

  claim @is_sample(result)

  var chosen = List<Sighting<Point>>(), start = 0, rng = random.new(0)
  for count in 1..sample_size + 1 {
    invariant 0 <= start <= @sightings.size and every corner: (Int, Int) {
      misreads_on(@fold, chosen, corner.0, corner.1)
        <= misreads_on(@fold, @sightings[..start], corner.0, corner.1)
    }

    run = @sightings[start..count * @sightings.size / sample_size]
    chosen.push(run[rng.below(run.size)])
    start += run.size
  }

  chosen
}

// Says whether some sightings fit wherever the patch does.
spec fn FoldSearch.is_sample(self, sightings: [Sighting<Point>]) -> Bool {
  every corner: (Int, Int) {
    if @fits(corner) {
      misreads_on(@fold, sightings, corner.0, corner.1) <= @allowance
    }
  }
}

// Returns the register's windows that some of the sightings allow.
fn FoldSearch.windows_fitting_sample(self, sightings: [Sighting<Point>]) -> Set<List<u8>>? {
  proved require @is_sample(sightings)

  claim every corner: (Int, Int) {
    if result is some(windows) and @fits(corner) { windows.has(@fold.window_at(corner)) }
  }

  windows_fitting_clues(@fold.rule(), @clues_of(sightings), @allowance)
}

fn FoldSearch.clues_of(self, sightings: [Sighting<Point>]) -> List<Clue> {
  claim every clue in result { @fold.rule().is_window(clue.weights) }
  claim every corner: (Int, Int) {
    if is_within(corner, @last) {
      wrong_count(@fold.rule(), result, @fold.window_at(corner))
        == misreads_on(@fold, sightings, corner.0, corner.1)
    }
  }

  rule = @fold.rule()
  across = @fold.weights_along((1, 0), @covered.width)
  down = @fold.weights_along((0, 1), @covered.height)
  var clues = List<Clue>()
  for done, seen in sightings {
    invariant every corner: (Int, Int) {
      if is_within(corner, @last) {
        wrong_count(rule, clues, @fold.window_at(corner))
          == misreads_on(@fold, sightings[..done], corner.0, corner.1)
      }
    }

    weights = rule.combine(across[seen.at.x], down[seen.at.y])
    prove every corner: (Int, Int) {
      if is_within(corner, @last) {
        rule.weigh(weights, @fold.window_at(corner))
          == @fold.symbol_at(corner.0 + seen.at.x, corner.1 + seen.at.y)
      }
    } by {
      @fold.weights_give_symbol(corner, seen.at.x, seen.at.y)
    }

    clues.push(Clue { weights, symbol: seen.symbol })
  }

  clues
}
