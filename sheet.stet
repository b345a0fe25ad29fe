// A pattern with two dimensions. x runs east from 0 at the left, and y south from 0 at the top.

part sheet_damage, proofs/sheet, proofs/sheet_damage, proofs/sheet_enough

import ./alphabet { Alphabet, is_repeated }
import ./capacity { max_windows, sheet_order, sheet_symbol_count, window_places }
import ./checkpoints { Checkpoints, checkpoints_needed }
import ./damage {
  Allowance, Cell, DamagedPatch, Enough, Misread, Recovery, TooLargeToMeasure, UnreadableCount,
  differs, max_scanned, misreads_in, places_named, safe_distance,
}
import ./location { Location, location_of, places_in }
import ./patch { Extent, Patch, turned }
import ./refusal { Refusal }
import ./separation {
  Views, block_distance, column_distance, separates, separates_all, separating_side,
}
import ./sequences/clues { Sighting }
import ./sequences/equations { Equations }
import ./sequences/fold { Fold, is_within }
import ./sequences/fold_search { FoldSearch, Point, misreads_on }
import ./sequences/recurrence { period_of }

// Where the top of a glimpse points on the sheet. A sensor that faces north sees it upright.
pub type Facing = north | east | south | west

// The position is that of the glimpse's top left symbol, whichever way the sensor faces.
pub data Pose { x: Int, y: Int, facing: Facing = :north }

pub type Sheet {
  pub readonly window: Extent,
  pub readonly extent: Extent,
  alphabet: Alphabet,
  fold: Fold,
}
  claim @fold.symbol_count() == @alphabet.size() and @fold.suits(@window, @extent)

// This is what's printed at a place.
pub spec fn Sheet.symbol_at(self, x: Int, y: Int) -> u8 {
  @alphabet.symbol_of(@fold.symbol_at(x, y))
}

// Returns the place that's under a point of the sensor's view.
pub spec fn Pose.under(self, right: Int, down: Int) -> (Int, Int) {
  match @facing {
    :north => (@x + right, @y + down)
    :east => (@x - down, @y + right)
    :south => (@x - right, @y - down)
    :west => (@x + down, @y - right)
  }
}

// Says whether a view has some symbols, and is all on the sheet.
pub spec fn Sheet.has_room(self, pose: Pose, width: Int, height: Int) -> Bool {
  (far_x, far_y) = pose.under(width - 1, height - 1)
  width >= 1
    and height >= 1
    and 0 <= pose.x < @extent.width
    and 0 <= far_x < @extent.width
    and 0 <= pose.y < @extent.height
    and 0 <= far_y < @extent.height
}

// Says whether a glimpse fits in a pose.
pub spec fn Sheet.shows(self, glimpse: Patch, pose: Pose) -> Bool {
  opaque

  claim if result { @has_room(pose, glimpse.width, glimpse.height) }

  @has_room(pose, glimpse.width, glimpse.height) and every down in 0..glimpse.height {
    every right in 0..glimpse.width {
      (x, y) = pose.under(right, down)
      glimpse.at(right, down) == @symbol_at(x, y)
    }
  }
}

// Builds a sheet from the alphabet's first q symbols, where q is the largest power of a prime that
// the alphabet reaches. A window of n symbols can have up to q^n - 1 places on it.
pub fn Sheet.new(
  alphabet: [u8],
  window: Extent,
  extent: Extent,
  checkpoints: Checkpoints = Checkpoints {},
) -> Sheet fails Refusal {
  spec most = sheet_symbol_count(alphabet.size).power(window.width * window.height) - 1

  claim if succeeds { window_places(window, extent) <= most }
  claim if succeeds { result.window == window and result.extent == extent }
  claim if fails Refusal.too_large(reported) {
    reported == most and window_places(window, extent) > most
  }

  claim if fails refusal { is_deserved(refusal, alphabet, window, extent, checkpoints) }

  claim if succeeds {
    size = sheet_symbol_count(alphabet.size)
    period = period_of(size, sheet_order(size, window, extent))
    checkpoints_needed(checkpoints, [period]) <= checkpoints.limit
  }

  symbol_count = sheet_symbol_count(Alphabet(alphabet).size())
  order = sheet_order(symbol_count, window, extent)
  fold = Fold(symbol_count, order, window, extent, checkpoints)
  Sheet { window, extent, alphabet: Alphabet(alphabet[..symbol_count]), fold }
}

// Says whether the reason that a refusal gives is true of the request.
spec fn is_deserved(
  refusal: Refusal,
  alphabet: [u8],
  window: Extent,
  extent: Extent,
  checkpoints: Checkpoints,
) -> Bool {
  if refusal is :too_few_symbols { return alphabet.size < 2 }
  if refusal is :repeated_symbol(symbol) { return is_repeated(symbol, alphabet) }
  if not (2 <= alphabet.size <= 256) { return false }

  symbol_count = sheet_symbol_count(alphabet.size)
  windows = symbol_count.power(window.width * window.height)
  match refusal {
    :empty_window => window.width < 1 or window.height < 1
    :too_small => extent.width < window.width or extent.height < window.height
    :too_large(_) => window_places(window, extent) >= windows
    // This is a search that gave up, and only tests say which sheets it gives up on.
    :too_tight => window_places(window, extent) < windows
    :too_many_windows => min(windows, extent.width * extent.height * symbol_count) > max_windows
    :too_many_checkpoints(count) => count > checkpoints.limit
      and sheet_order(symbol_count, window, extent) returns order
      and count == checkpoints_needed(checkpoints, [period_of(symbol_count, order)])
    else => false
  }
}

// Returns the whole sheet.
pub fn Sheet.symbols(self) -> Patch {
  claim result.extent() == @extent
  claim every y in 0..result.height {
    every x in 0..result.width { result.at(x, y) == @symbol_at(x, y) }
  }

  @upright(0, 0, @extent)
}

// Returns what a sensor sees, or none if its view is empty or isn't all on the sheet.
pub fn Sheet.read(self, pose: Pose, view: Extent) -> Patch? {
  claim (result is not none) == @has_room(pose, view.width, view.height)
  claim if result is some(seen) { seen.extent() == view and @shows(seen, pose) }

  covered = footprint(view, pose.facing)
  if covered.width < 1 or covered.height < 1 or pose.x < 0 or pose.y < 0 { return none }

  (right, down) = first_symbol_in(covered, pose.facing)
  (left, top) = (pose.x - right, pose.y - down)
  if not (0 <= left <= @extent.width - covered.width) { return none }
  if not (0 <= top <= @extent.height - covered.height) { return none }
  turned(@upright(left, top, covered), Int(pose.facing))
}

fn Sheet.upright(self, left: Int, top: Int, extent: Extent) -> Patch {
  claim result.extent() == extent
  claim every y in 0..extent.height {
    every x in 0..extent.width { result.at(x, y) == @symbol_at(left + x, top + y) }
  }

  numbers = @fold.read(left, top, extent)
  Patch { ..numbers, symbols: @alphabet.symbols_of(numbers.symbols) }
}

pub spec fn Sheet.covers_a_window(self, glimpse: Patch, facing: Facing) -> Bool {
  covered = footprint(glimpse.extent(), facing)
  covered.width >= @window.width and covered.height >= @window.height
}

// Finds where a glimpse came from. It can have any size, and all of its symbols have to match. All
// four facings are tried, unless you give one.
pub fn Sheet.locate(self, glimpse: Patch, facing: Facing? = none) -> Location<Pose> {
  claim every pose in places_in(result) {
    @shows(glimpse, pose) and (facing is none or facing == pose.facing)
  }

  claim if result is :ambiguous(poses) { poses.size >= 2 and poses.all_distinct(pose => pose) }

  // No place is left out, unless the glimpse is ambiguous anyway, and doesn't cover a window.
  claim every pose: Pose {
    if @shows(glimpse, pose) and (facing is none or facing == pose.facing) {
      places_in(result).has(pose)
        or (result is :ambiguous(_) and not @covers_a_window(glimpse, pose.facing))
    }
  }

  // A whole window with a known facing is never ambiguous.
  claim if facing is some(known) and @covers_a_window(glimpse, known) {
    result is not :ambiguous(_)
  }

  var fits = List<Pose>()
  for done, tried in Facing.all {
    invariant fits.all_distinct(pose => pose) and every pose in fits {
      Int(pose.facing) < done
        and @shows(glimpse, pose)
        and (facing is none or facing == pose.facing)
    }

    invariant every pose: Pose {
      if Int(pose.facing) < done
          and @shows(glimpse, pose)
          and (facing is none or facing == pose.facing) {
        fits.has(pose) or (fits.size >= 2 and not @covers_a_window(glimpse, pose.facing))
      }
    }

    if facing is none or facing == tried { fits.append(@exact_fits(glimpse, tried)) }
  }

  location_of(fits)
}

// Returns the places where a glimpse fits with one facing. It stops looking once it has two.
fn Sheet.exact_fits(self, glimpse: Patch, facing: Facing) -> List<Pose> {
  claim @are_fits(result, glimpse, facing)
  claim every pose: Pose {
    if @is_fit(pose, glimpse, facing) { result.has(pose) or result.size >= 2 }
  }

  claim if @covers_a_window(glimpse, facing) { result.size <= 1 } by {
    if result.size >= 2 { @window_fits_once(glimpse, result[0], result[1]) }
  }

  upright = @upright_numbers(glimpse, facing) else return []
  last = (@extent.width - upright.width, @extent.height - upright.height)
  if last.0 < 0 or last.1 < 0 { return [] }

  // Each solution proposes places, and the whole glimpse is then checked against them.
  equations = @fold.equations_of(upright) else return []
  (right, down) = first_symbol_in(upright.extent(), facing)
  prove every pose: Pose {
    corner = corner_of(pose, glimpse.extent())
    if @is_fit(pose, glimpse, facing) {
      corner == (pose.x - right, pose.y - down)
        and is_within(corner, last)
        and equations.allows(@fold.window_at(corner))
    }
  }

  var fits = List<Pose>()
  for index in 0..equations.solution_count() {
    invariant every pose: Pose {
      if @is_fit(pose, glimpse, facing) {
        fits.has(pose) == (@index_under(pose, glimpse, equations) < index)
      }
    }

    corners = @fold.places_of(equations.solution(index), last)
    prove every pose: Pose {
      if @is_fit(pose, glimpse, facing) {
        corners.has(corner_of(pose, glimpse.extent()))
          == (@index_under(pose, glimpse, equations) == index)
      }
    }

    for done, (left, top) in corners {
      invariant @are_fits(fits, glimpse, facing)
      invariant every pose: Pose {
        is_done = @index_under(pose, glimpse, equations) < index
          or corners[..done].has(corner_of(pose, glimpse.extent()))
        if @is_fit(pose, glimpse, facing) { fits.has(pose) == is_done }
      }

      candidate = Pose { x: left + right, y: top + down, facing }
      if @is_seen(glimpse, candidate) { fits.push(candidate) }
      if fits.size >= 2 { return fits }
    }
  }

  fits
}

// Returns a glimpse as the fold would have it, or none if it has a symbol that the sheet doesn't.
fn Sheet.upright_numbers(self, glimpse: Patch, facing: Facing) -> Patch? {
  claim if result is some(patch) { patch.extent() == footprint(glimpse.extent(), facing) }
  claim every pose: Pose {
    if @is_fit(pose, glimpse, facing) {
      result is some(patch) and @fold.shows(patch, corner_of(pose, glimpse.extent()))
    }
  } by {
    @shows_only_its_alphabet(glimpse, pose)
  }

  numbers = Patch { ..glimpse, symbols: try @alphabet.numbers_of(glimpse.symbols) }
  spec unturned = numbers
  upright = turned(numbers, -Int(facing))
  prove every pose: Pose {
    if @is_fit(pose, glimpse, facing) { @fold.shows(upright, corner_of(pose, glimpse.extent())) }
  } by {
    @fold_shows_upright(glimpse, pose, unturned, upright)
  }

  upright
}

fn Sheet.is_seen(self, glimpse: Patch, pose: Pose) -> Bool {
  claim result == @shows(glimpse, pose)

  seen = @read(pose, glimpse.extent()) else return false
  proof if @shows(glimpse, pose) { @shows_one_glimpse(seen, glimpse, pose) }
  seen == glimpse
}

// Returns how much of the sheet a view covers.
fn footprint(view: Extent, facing: Facing) -> Extent {
  match facing {
    :north | :south => view
    :east | :west => Extent { width: view.height, height: view.width }
  }
}

// Returns which corner of its footprint a view's top left symbol is in.
fn first_symbol_in(covered: Extent, facing: Facing) -> (Int, Int) {
  match facing {
    :north => (0, 0)
    :east => (covered.width - 1, 0)
    :south => (covered.width - 1, covered.height - 1)
    :west => (0, covered.height - 1)
  }
}
