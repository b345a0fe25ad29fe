// Slow, plain versions of the rules, which look only at a pattern's symbols.

import glimpse {
  Cell, DamagedPatch, Direction, Extent, Facing, Fix, Location, Misread, Patch, Pose, Recovery,
  Shape, Track, Vicinity,
}
import random
import ./shorthand { alphabet_of, extent_of }

pub fn track_of(shape: Shape, size: Int, window: Int, length: Int) -> Track {
  match shape {
    :strip => Track.strip(alphabet_of(size), window, length)
    :ring => Track.ring(alphabet_of(size), window, length)
  }
}

pub fn has_unique_windows(symbols: [u8], window: Int) -> Bool {
  count = symbols.size - window + 1
  Set.of(List.filled_by(count, at => copy symbols[at..at + window])).size == count
}

pub fn every_word(alphabet: [u8], size: Int) -> List<List<u8>> {
  var words: List<List<u8>> = [[]]
  for _ in 0..size {
    words = words.flat_map(word => alphabet.map(symbol => word + [symbol]))
  }

  words
}

pub fn symbol_at(shape: Shape, symbols: [u8], position: Int) -> u8? {
  symbols.get(if shape is :ring { position.floor_mod(symbols.size) } else { position })
}

// Lays the glimpse on the track at every position.
pub fn track_fits(shape: Shape, symbols: [u8], glimpse: [u8], wanted: Direction?) -> List<Fix> {
  var fits = List<Fix>()
  for (direction, step) in [(Direction.forward, 1), (Direction.backward, -1)] {
    if wanted is some(only) and only != direction { continue }
    for position in 0..symbols.size {
      if glimpse.size.all_below(
        at => symbol_at(shape, symbols, position + at * step) == glimpse[at]
      ) {
        fits.push(Fix { position, direction })
      }
    }
  }

  fits
}

// Walks each way from the last position, one symbol at a time.
pub fn positions_within(shape: Shape, length: Int, vicinity: Vicinity) -> Set<Int> {
  var reached = Set<Int>()
  for step in [1, -1] {
    var position = vicinity.last_position
    for _ in 0..=vicinity.reach {
      reached.add(position)
      position += step
      if 0 <= position < length { continue }
      if shape is :strip { break }
      position = if position < 0 { length - 1 } else { 0 }
    }
  }

  reached
}

// Picks out what a sensor sees, one symbol at a time.
pub fn seen_from(whole: Patch, pose: Pose, view: Extent) -> Patch? {
  var symbols = List<u8>()
  for down in 0..view.height {
    for right in 0..view.width {
      (x, y) = match pose.facing {
        :north => (pose.x + right, pose.y + down)
        :east => (pose.x - down, pose.y + right)
        :south => (pose.x - right, pose.y - down)
        :west => (pose.x + down, pose.y - right)
      }

      if not (0 <= x < whole.width and 0 <= y < whole.height) { return none }
      symbols.push(whole.symbols[y * whole.width + x])
    }
  }

  Patch { width: view.width, height: view.height, symbols }
}

// Lays the glimpse on the sheet in every pose.
pub fn sheet_fits(whole: Patch, glimpse: Patch, wanted: Facing?) -> List<Pose> {
  view = extent_of(glimpse.width, glimpse.height)
  every_pose(whole).filter(pose => {
    (wanted is none or wanted == pose.facing) and seen_from(whole, pose, view) == glimpse
  })
}

pub fn every_pose(whole: Patch) -> List<Pose> {
  Facing.all.flat_map(facing => {
    List.filled_by(whole.symbols.size, at => Pose {
      x: at % whole.width,
      y: at / whole.width,
      facing,
    })
  })
}

// Says whether a location is the right answer for a glimpse that fits exactly these places.
pub fn locates<Place: Equal + Copy>(
  location: Location<Place>,
  fits: [Place],
  has_whole_window: Bool,
) -> Bool {
  match location {
    :nowhere => fits.is_empty()
    :found(place) => fits.size == 1 and fits[0] == place
    :ambiguous(places) => places.size >= 2
      and places.all(place => fits.has(place) and places.count(other => other == place) == 1)
      and (places.size == fits.size or not has_whole_window)
  }
}

// A place where a damaged glimpse fits, and what was misread if it came from there.
pub data DamagedFit<Place, Spot> { place: Place, misreads: List<Misread<Spot>> }

// Lays a damaged glimpse on the track at every position.
pub fn damaged_track_fits(
  shape: Shape,
  symbols: [u8],
  glimpse: [u8?],
  allowance: Int,
  wanted: Direction?,
) -> List<DamagedFit<Fix, Int>> {
  var fits = List<DamagedFit<Fix, Int>>()
  for (direction, step) in [(Direction.forward, 1), (Direction.backward, -1)] {
    if wanted is some(only) and only != direction { continue }
    for position in 0..symbols.size {
      var misreads = List<Misread<Int>>(), checked = 0
      for at, seen in glimpse {
        printed = symbol_at(shape, symbols, position + at * step) else break
        if seen is not none and seen != printed { misreads.push(Misread { at, printed }) }
        if misreads.size > allowance { break }
        checked += 1
      }

      if checked == glimpse.size {
        fits.push(DamagedFit { place: Fix { position, direction }, misreads })
      }
    }
  }

  fits
}

// Lays a damaged glimpse on the sheet in every pose.
pub fn damaged_sheet_fits(
  whole: Patch,
  glimpse: DamagedPatch,
  allowance: Int,
  wanted: Facing?,
) -> List<DamagedFit<Pose, Cell>> {
  var fits = List<DamagedFit<Pose, Cell>>()
  for pose in every_pose(whole) {
    if wanted is some(only) and only != pose.facing { continue }
    printed = seen_from(whole, pose, extent_of(glimpse.width, glimpse.height)) else continue
    misreads = misread_cells(glimpse, printed)
    if misreads.size <= allowance { fits.push(DamagedFit { place: pose, misreads }) }
  }

  fits
}

pub fn misread_cells(glimpse: DamagedPatch, patch: Patch) -> List<Misread<Cell>> {
  var misreads = List<Misread<Cell>>()
  for row in 0..patch.height {
    for column, printed in patch.row(row) {
      seen = glimpse.symbols[row * patch.width + column]
      if seen is not none and seen != printed {
        misreads.push(Misread { at: Cell { row, column }, printed })
      }
    }
  }

  misreads
}

// Says whether this is the right answer for a damaged glimpse that fits exactly these places.
pub fn recovers<Place: Equal + Copy, Spot: Equal + Copy>(
  answer: Recovery<Place, Spot>,
  fits: [DamagedFit<Place, Spot>],
) -> Bool {
  match answer {
    :too_damaged => false
    :nowhere => fits.is_empty()
    :found(place, misreads) => fits.size == 1 and fits[0] == DamagedFit { place, misreads }
    :ambiguous(places) => locates(:ambiguous(places), fits.map(fit => fit.place), false)
  }
}

// Changes up to `misreads` of the symbols to others from an alphabet, and hides up to `unreadable`.
pub fn scratched(
  seen: [u8],
  alphabet: [u8],
  misreads: Int,
  unreadable: Int,
  edit rng: random.Rng,
) -> List<u8?> {
  var glimpse = seen.map(symbol => some(symbol)), spots = List.filled_by(seen.size, at => at)
  rng.shuffle(edit spots)
  for done, at in spots.first_items(misreads + unreadable) {
    others = alphabet.filter(symbol => symbol != seen[at])
    glimpse[at] = if done < misreads { others[rng.below(others.size)] } else { none }
  }

  glimpse
}

// Counts the ways to read a window, by how many misreads each takes.
pub fn ways_to_read(window: [u8?], symbol_count: Int, allowance: Size) -> Int {
  var ways = List.filled_by(allowance + 1, misreads => Int(misreads == 0))
  for seen in window {
    for misreads in reverse 0..=allowance {
      if seen is none {
        ways[misreads] *= symbol_count
      } else if misreads > 0 {
        ways[misreads] += ways[misreads - 1] * (symbol_count - 1)
      }
    }
  }

  ways.sum()
}
