// A pattern with two dimensions. x runs east from 0 at the left, and y south from 0 at the top.

import ./alphabet { Alphabet, is_repeated }
import ./capacity { max_windows, sheet_order, sheet_symbol_count, window_places }
import ./checkpoints { Checkpoints, checkpoints_needed }
import ./location { Location, location_of, places_in }
import ./patch { Extent, Patch, turned }
import ./refusal { Refusal }
import ./sequences/fold { Fold }
import ./sequences/recurrence { period_of }

// Where the top of a glimpse points on the sheet. A sensor that faces north sees it upright.
pub type Facing = north | east | south | west

// The position is that of the glimpse's top left symbol, whichever way the sensor faces.
pub data Pose { x: Int, y: Int, facing: Facing = :north }

pub type Sheet {
  pub readonly window: Extent,
  pub readonly extent: Extent,
  alphabet: Alphabet,
  fold: Fold,
}
  claim @fold.symbol_count() == @alphabet.size()

// This is what's printed at a place.
pub spec fn Sheet.symbol_at(self, x: Int, y: Int) -> u8 {
  @alphabet.symbol_of(@fold.symbol_at(x, y))
}

// Returns the place that's under a point of the sensor's view.
pub spec fn Pose.under(self, right: Int, down: Int) -> (Int, Int) {
  match @facing {
    :north => (@x + right, @y + down)
    :east => (@x - down, @y + right)
    :south => (@x - right, @y - down)
    :west => (@x + down, @y - right)
  }
}

// Says whether a view has some symbols, and is all on the sheet.
pub spec fn Sheet.has_room(self, pose: Pose, width: Int, height: Int) -> Bool {
  (far_x, far_y) = pose.under(width - 1, height - 1)
  width >= 1
    and height >= 1
    and 0 <= pose.x < @extent.width
    and 0 <= far_x < @extent.width
    and 0 <= pose.y < @extent.height
    and 0 <= far_y < @extent.height
}

// Says whether a glimpse fits in a pose.
pub spec fn Sheet.shows(self, glimpse: Patch, pose: Pose) -> Bool {
  opaque

  claim if result { @has_room(pose, glimpse.width, glimpse.height) }

  @has_room(pose, glimpse.width, glimpse.height) and every down in 0..glimpse.height {
    every right in 0..glimpse.width {
      (x, y) = pose.under(right, down)
      glimpse.at(right, down) == @symbol_at(x, y)
    }
  }
}

// Builds a sheet from the alphabet's first q symbols, where q is the largest power of a prime that
// the alphabet reaches. A window of n symbols can have up to q^n - 1 places on it.
pub fn Sheet.new(
  alphabet: [u8],
  window: Extent,
  extent: Extent,
  checkpoints: Checkpoints = Checkpoints {},
) -> Sheet fails Refusal {
  spec most = sheet_symbol_count(alphabet.size).power(window.width * window.height) - 1

  claim if succeeds { window_places(window, extent) <= most }
  claim if fails Refusal.too_large(reported) {
    reported == most and window_places(window, extent) > most
  }

  claim if fails refusal { is_deserved(refusal, alphabet, window, extent, checkpoints) }

  symbol_count = sheet_symbol_count(Alphabet(alphabet).size())
  order = sheet_order(symbol_count, window, extent)
  fold = Fold(symbol_count, order, window, extent, checkpoints)
  Sheet { window, extent, alphabet: Alphabet(alphabet[..symbol_count]), fold }
}

// Says whether the reason that a refusal gives is true of the request.
spec fn is_deserved(
  refusal: Refusal,
  alphabet: [u8],
  window: Extent,
  extent: Extent,
  checkpoints: Checkpoints,
) -> Bool {
  if refusal is :too_few_symbols { return alphabet.size < 2 }
  if refusal is :repeated_symbol(symbol) { return is_repeated(symbol, alphabet) }
  if not (2 <= alphabet.size <= 256) { return false }

  symbol_count = sheet_symbol_count(alphabet.size)
  windows = symbol_count.power(window.width * window.height)
  match refusal {
    :empty_window => window.width < 1 or window.height < 1
    :too_small => extent.width < window.width or extent.height < window.height
    :too_large(_) => window_places(window, extent) >= windows
    // This is a search that gave up, and only tests say which sheets it gives up on.
    :too_tight => window_places(window, extent) < windows
    :too_many_windows => min(windows, extent.width * extent.height * symbol_count) > max_windows
    :too_many_checkpoints(count) => count > checkpoints.limit
      and sheet_order(symbol_count, window, extent) returns order
      and count == checkpoints_needed(checkpoints, [period_of(symbol_count, order)])
    else => false
  }
}

// Returns the whole sheet.
pub fn Sheet.symbols(self) -> Patch {
  claim result.extent() == @extent
  claim every y in 0..result.height {
    every x in 0..result.width { result.at(x, y) == @symbol_at(x, y) }
  }

  @upright(0, 0, @extent)
}

// Returns what a sensor sees, or none if its view is empty or isn't all on the sheet.
pub fn Sheet.read(self, pose: Pose, view: Extent) -> Patch? {
  claim (result is not none) == @has_room(pose, view.width, view.height)
  claim if result is some(seen) { seen.extent() == view and @shows(seen, pose) } by {
    cases pose.facing
  }

  covered = footprint(view, pose.facing)
  if covered.width < 1 or covered.height < 1 or pose.x < 0 or pose.y < 0 { return none }

  (right, down) = first_symbol_in(covered, pose.facing)
  (left, top) = (pose.x - right, pose.y - down)
  if not (0 <= left <= @extent.width - covered.width) { return none }
  if not (0 <= top <= @extent.height - covered.height) { return none }
  turned(@upright(left, top, covered), Int(pose.facing))
}

fn Sheet.upright(self, left: Int, top: Int, extent: Extent) -> Patch {
  claim result.extent() == extent
  claim every y in 0..extent.height {
    every x in 0..extent.width { result.at(x, y) == @symbol_at(left + x, top + y) }
  } by {
    result.cell_is_inside(x, y)
    @fold.read(left, top, extent).cell_is_inside(x, y)
  }

  numbers = @fold.read(left, top, extent)
  Patch { ..numbers, symbols: @alphabet.symbols_of(numbers.symbols) }
}

// Finds where a glimpse came from. It can have any size, and all of its symbols have to match. All
// four facings are tried, unless you give one.
pub fn Sheet.locate(self, glimpse: Patch, facing: Facing? = none) -> Location<Pose> {
  claim every pose in places_in(result) {
    @read(pose, glimpse.extent()) == glimpse and (facing is none or facing == pose.facing)
  }

  claim if result is :ambiguous(poses) { poses.size >= 2 }

  var fits = List<Pose>()
  for tried in Facing.all {
    if facing is none or facing == tried { fits.append(@fits(glimpse, tried)) }
  }

  location_of(fits)
}

// Returns the places where a glimpse fits with one facing. It stops looking once it has two.
fn Sheet.fits(self, glimpse: Patch, facing: Facing) -> List<Pose> {
  claim every pose in result {
    pose.facing == facing and @read(pose, glimpse.extent()) == glimpse
  }

  numbers = @alphabet.numbers_of(glimpse.symbols) else return []
  upright = turned(Patch { ..glimpse, symbols: numbers }, -Int(facing))
  (right, down) = first_symbol_in(upright.extent(), facing)

  var fits = List<Pose>()
  @fold.each_candidate(upright, @extent, (left, top) => {
    invariant every fit in fits {
      fit.facing == facing and @read(fit, glimpse.extent()) == glimpse
    }

    pose = Pose { x: left + right, y: top + down, facing }
    if @read(pose, glimpse.extent()) == glimpse { fits.push(pose) }
    fits.size < 2
  })

  fits
}

// Returns how much of the sheet a view covers.
fn footprint(view: Extent, facing: Facing) -> Extent {
  match facing {
    :north | :south => view
    :east | :west => Extent { width: view.height, height: view.width }
  }
}

// Returns which corner of its footprint a view's top left symbol is in.
fn first_symbol_in(covered: Extent, facing: Facing) -> (Int, Int) {
  match facing {
    :north => (0, 0)
    :east => (covered.width - 1, 0)
    :south => (covered.width - 1, covered.height - 1)
    :west => (0, covered.height - 1)
  }
}
