// Searches a fold for an upright patch, of which some symbols are unknown and a few may be wrong.

part fold_search/sampling

import random
import ../damage { Allowance }
import ../patch { Extent, Patch }
import ./clues { Clue, Sighting, passes_clues, fits_clues, windows_fitting_clues, wrong_count }
import ./fold { Fold, is_within }

// How far east and south a symbol is from the patch's top left corner.
pub data Point { x: Size, y: Size }

pub data FoldSearch {
  fold: read Fold,
  sightings: [Sighting<Point>],
  covered: Extent,  // This is the whole patch, with its unknown symbols.
  allowance: Allowance,
  last: (Int, Int),  // The corner's x and y are each at most these.
}

pub spec fn misreads_on(fold: Fold, sightings: [Sighting<Point>], left: Int, top: Int) -> Int {
  sightings.count(seen => seen.symbol != fold.symbol_at(left + seen.at.x, top + seen.at.y))
}

pub spec fn FoldSearch.fits(self, corner: (Int, Int)) -> Bool {
  is_within(corner, @last) and misreads_on(@fold, @sightings, corner.0, corner.1) <= @allowance
}

// Says whether these are all the corners where the patch fits, or else two or more of them.
pub spec fn FoldSearch.is_answer(self, corners: [(Int, Int)]) -> Bool {
  corners.all_distinct(corner => corner)
    and every corner in corners { @fits(corner) }
    and every corner: (Int, Int) {
      if @fits(corner) { corners.size >= 2 or corners.has(corner) }
    }
}

// Returns the first two corners where the patch fits, by writing out the whole sheet.
pub fn FoldSearch.scan(self) -> List<(Int, Int)> {
  claim @is_answer(result)

  extent = Extent { width: @last.0 + @covered.width, height: @last.1 + @covered.height }
  whole = @fold.read(0, 0, extent)
  var corners = List<(Int, Int)>()
  for top in 0..@last.1 + 1 {
    for left in 0..@last.0 + 1 {
      invariant corners.all_distinct(corner => corner) and every corner: (Int, Int) {
        corners.has(corner)
          == (@fits(corner) and (corner.1 < top or (corner.1 == top and corner.0 < left)))
      }

      if @fits_on(whole, (0, 0), (left, top)) { corners.push((left, top)) }
      if corners.size >= 2 { return corners }
    }
  }

  corners
}

// Says whether the patch fits at a corner, given the part of the sheet that starts at `origin`.
fn FoldSearch.fits_on(self, printed: Patch, origin: (Int, Int), corner: (Int, Int)) -> Bool {
  proved require every y in 0..printed.height {
    every x in 0..printed.width {
      printed.at(x, y) == @fold.symbol_at(origin.0 + x, origin.1 + y)
    }
  }

  claim result == (misreads_on(@fold, @sightings, corner.0, corner.1) <= @allowance)

  (left, top) = (corner.0 - origin.0, corner.1 - origin.1)
  var misreads = 0
  for seen in @sightings {
    misreads += Int(seen.symbol != printed.row(top + seen.at.y)[left + seen.at.x])
    if misreads > @allowance { return false }
  }

  true
}

// Returns up to two corners where the patch fits, by solving for the register's window there and
// looking that up. It returns none if there are too many ways to read the patch.
pub fn FoldSearch.look_up(self) -> List<(Int, Int)>? {
  claim if result is some(found) { @is_answer(found) }

  // A large patch is solved from a sample if it can be, since a clue takes long to make.
  if @sightings.size > sample_size and @look_up_by_sample() is some(corners) { return corners }
  @look_up_each(try @windows_fitting_sample(@sightings))
}

// Looks up these windows in turn, until two corners fit.
fn FoldSearch.look_up_each(self, windows: [List<u8>]) -> List<(Int, Int)> {
  proved require @has_every_window(windows)

  claim @is_answer(result)

  var corners = List<(Int, Int)>()
  for done, window in windows {
    invariant @are_corners_with(corners, windows[..done])

    corners.append(@corners_with(window))
    if corners.size >= 2 { break }
  }

  corners
}

// Says whether these windows are all different, and include each one where the patch fits.
spec fn FoldSearch.has_every_window(self, windows: [List<u8>]) -> Bool {
  every later in 0..windows.size {
    every earlier in 0..later { windows[earlier] != windows[later] }
  }
    and every corner: (Int, Int) {
      if @fits(corner) {
        any window in windows { window == @fold.window_at(corner) }
      }
    }
}

// Says whether these are just the corners where the patch fits with one of the windows.
spec fn FoldSearch.are_corners_with(self, corners: [(Int, Int)], windows: [List<u8>]) -> Bool {
  corners.all_distinct(corner => corner) and every corner: (Int, Int) {
    corners.has(corner)
      == (@fits(corner) and any window in windows { window == @fold.window_at(corner) })
  }
}

// Returns the corners where the patch fits, and the register has this window.
fn FoldSearch.corners_with(self, window: [u8]) -> List<(Int, Int)> {
  claim result.all_distinct(corner => corner)
  claim every corner: (Int, Int) {
    result.has(corner) == (@fits(corner) and @fold.window_at(corner) == window)
  }

  var corners = List<(Int, Int)>()
  places = @fold.places_of(window, @last)
  for done, place in places {
    invariant corners.all_distinct(corner => corner) and every corner: (Int, Int) {
      corners.has(corner) == (@fits(corner) and places[..done].has(corner))
    }

    if @fits_on(@fold.read(place.0, place.1, @covered), place, place) { corners.push(place) }
  }

  corners
}

// Says whether some sightings fit wherever the patch does.
spec fn FoldSearch.is_sample(self, sightings: [Sighting<Point>]) -> Bool {
  every corner: (Int, Int) {
    if @fits(corner) {
      misreads_on(@fold, sightings, corner.0, corner.1) <= @allowance
    }
  }
}

// Returns the register's windows that a sample allows, or none if it has too many readings.
fn FoldSearch.windows_fitting_sample(self, sample: [Sighting<Point>]) -> List<List<u8>>? {
  proved require @is_sample(sample)

  claim if result is some(windows) { @has_every_window(windows) }

  (try windows_fitting_clues(@fold.rule(), @clues_of(sample), @allowance)).keys()
}

fn FoldSearch.clues_of(self, sightings: [Sighting<Point>]) -> List<Clue> {
  claim every clue in result { @fold.rule().is_window(clue.weights) }
  claim every corner: (Int, Int) {
    if is_within(corner, @last) {
      wrong_count(@fold.rule(), result, @fold.window_at(corner))
        == misreads_on(@fold, sightings, corner.0, corner.1)
    }
  }

  rule = @fold.rule()
  across = @fold.weights_along((1, 0), @covered.width)
  down = @fold.weights_along((0, 1), @covered.height)
  var clues = List<Clue>()
  for done, seen in sightings {
    invariant every corner: (Int, Int) {
      if is_within(corner, @last) {
        wrong_count(rule, clues, @fold.window_at(corner))
          == misreads_on(@fold, sightings[..done], corner.0, corner.1)
      }
    }

    weights = rule.combine(across[seen.at.x], down[seen.at.y])
    prove every corner: (Int, Int) {
      if is_within(corner, @last) {
        rule.weigh(weights, @fold.window_at(corner))
          == @fold.symbol_at(corner.0 + seen.at.x, corner.1 + seen.at.y)
      }
    } by {
      @fold.weights_give_symbol(corner, seen.at.x, seen.at.y)
    }

    clues.push(Clue { weights, symbol: seen.symbol })
  }

  clues
}
