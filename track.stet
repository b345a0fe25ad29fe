// A pattern with one dimension.

part track_damage, track_vicinity, proofs/track, proofs/track_damage, proofs/track_enough

import ./alphabet { Alphabet, is_repeated }
import ./capacity { Shape, longest_track, outgrows_every_sequence, shortest_track, track_order }
import ./checkpoints { Checkpoints, checkpoints_needed }
import ./damage {
  Allowance, Enough, Misread, Recovery, TooLargeToMeasure, UnreadableCount, differs, marked,
  max_scanned, misreads_in, places_named, safe_distance,
}
import ./location { Location, location_of, places_in }
import ./patch { Patch }
import ./refusal { Refusal }
import ./separation { Views, are_apart, block_distance, separates_all, separating_side }
import ./sequences/arc { Arc }
import ./sequences/arc_search { ArcSearch, misreads_on }
import ./sequences/arithmetic { number_fixes_digits, number_of }
import ./sequences/de_bruijn { wheel_periods }
import ./sequences/field { are_below, digits_of }

// Reading forward takes a sensor to higher positions.
pub type Direction = forward | backward

// The position is that of the glimpse's first symbol, in either direction.
pub data Fix { position: Int, direction: Direction }

pub type Track {
  pub readonly shape: Shape,
  pub readonly window: Int,
  pub readonly length: Int,  // Positions count symbols, from 0 to one less than this.
  alphabet: Alphabet,
  arc: Arc,
}
  claim @arc.length == @length
    and @arc.symbol_count() == @alphabet.size()
    and @arc.order() <= @window
  claim if @shape is :ring {
    @arc.is_closed()
  } else {
    @length < @arc.window_count() + @arc.order()
  }

// This is what's printed at a position. Positions go round, as they do on a ring.
pub spec fn Track.symbol_at(self, position: Int) -> u8 {
  @alphabet.symbol_of(@arc.symbol_at(position))
}

pub spec fn Fix.after(self, steps: Int) -> Int {
  if @direction is :forward { @position + steps } else { @position - steps }
}

// Says whether a sensor can read this many symbols without leaving the track.
pub spec fn Track.has_room(self, fix: Fix, count: Int) -> Bool {
  0 <= fix.position < @length
    and (@shape is :ring or count == 0 or 0 <= fix.after(count - 1) < @length)
}

// Says whether a glimpse fits at a place.
pub spec fn Track.shows(self, glimpse: [u8], fix: Fix) -> Bool {
  opaque

  claim if result { @has_room(fix, glimpse.size) }

  @has_room(fix, glimpse.size)
    and every at in 0..glimpse.size { glimpse[at] == @symbol_at(fix.after(at)) }
}

// Says whether a place is in the direction and the vicinity that a caller gave, if any.
pub spec fn Track.admits(self, direction: Direction?, vicinity: Vicinity?, fix: Fix) -> Bool {
  (direction is none or direction == fix.direction) and @reaches(vicinity, fix.position)
}

// Builds a track with two ends. With k symbols, it can be up to k^window + window - 1 long.
pub fn Track.strip(
  alphabet: [u8],
  window: Int,
  length: Int,
  checkpoints: Checkpoints = Checkpoints {},
) -> Track fails Refusal {
  spec most = alphabet.size.power(window) + window - 1

  claim if succeeds { length <= most and result.length == length }
  claim if fails Refusal.too_large(reported) { reported == most and length > most }
  claim if succeeds { result.shape == :strip and result.window == window }
  claim if fails refusal {
    is_deserved(refusal, :strip, alphabet, window, length, checkpoints)
  }

  claim if succeeds {
    order = track_order(:strip, alphabet.size, window, length)
    checkpoints_needed(checkpoints, wheel_periods(alphabet.size, order)) <= checkpoints.limit
  }

  build(:strip, Alphabet(alphabet), window, length, checkpoints)
}

// Builds a track whose last symbol is followed by its first. It can have any length up to k^window.
pub fn Track.ring(
  alphabet: [u8],
  window: Int,
  length: Int,
  checkpoints: Checkpoints = Checkpoints {},
) -> Track fails Refusal {
  spec most = alphabet.size.power(window)

  claim if succeeds { length <= most and result.length == length }
  claim if fails Refusal.too_large(reported) { reported == most and length > most }
  claim if succeeds { result.shape == :ring and result.window == window }
  claim if fails refusal {
    is_deserved(refusal, :ring, alphabet, window, length, checkpoints)
  }

  claim if succeeds {
    order = track_order(:ring, alphabet.size, window, length)
    checkpoints_needed(checkpoints, wheel_periods(alphabet.size, order)) <= checkpoints.limit
  }

  build(:ring, Alphabet(alphabet), window, length, checkpoints)
}

// Says whether the reason that a refusal gives is true of the request.
spec fn is_deserved(
  refusal: Refusal,
  shape: Shape,
  alphabet: [u8],
  window: Int,
  length: Int,
  checkpoints: Checkpoints,
) -> Bool {
  match refusal {
    :too_few_symbols => alphabet.size < 2
    :repeated_symbol(symbol) => is_repeated(symbol, alphabet)
    :empty_window => window < 1
    :too_small => length < shortest_track(shape, window)
    :too_large(_) => length > longest_track(shape, alphabet.size, window)
    :too_tight => false
    :too_many_windows => outgrows_every_sequence(shape, alphabet.size, window, length)
    :too_many_checkpoints(count) => count > checkpoints.limit
      and 2 <= alphabet.size <= 256
      and track_order(shape, alphabet.size, window, length) returns order
      and count == checkpoints_needed(checkpoints, wheel_periods(alphabet.size, order))
  }
}

fn build(
  shape: Shape,
  take alphabet: Alphabet,
  window: Int,
  length: Int,
  checkpoints: Checkpoints,
) -> Track {
  order = track_order(shape, alphabet.size(), window, length)
  arc = match shape {
    :strip => Arc.open(alphabet.size(), order, length, checkpoints)
    :ring => Arc.closed(alphabet.size(), order, length, checkpoints)
  }

  Track { shape, window, length, alphabet, arc }
}

// Returns the whole track.
pub fn Track.symbols(self) -> List<u8> {
  claim result.size == @length
    and every position, symbol in result { symbol == @symbol_at(position) }

  @alphabet.symbols_of(@arc.symbols(0, @length))
}

// Returns what a sensor sees if it starts on the symbol at `position`. It returns none if there's
// no such position, or the sensor would run off the end of a strip.
pub fn Track.read(self, position: Int, count: Size, direction: Direction = :forward) -> List<u8>? {
  spec fix = Fix { position, direction }

  claim (result is not none) == @has_room(fix, count)
  claim if result is some(seen) { seen.size == count and @shows(seen, fix) }

  if not (0 <= position < @length) { return none }

  span = max(count - 1, 0)
  last = try @moved(position, if direction is :forward { span } else { -span })
  numbers = match direction {
    :forward => @arc.symbols(position, count)
    :backward => @arc.symbols(last, count).reversed()
  }

  prove every at in 0..count { numbers[at] == @arc.symbol_at(fix.after(at)) } by {
    @arc.goes_round(position - span, span - at)
  }

  @alphabet.symbols_of(numbers)
}

// Returns the position that's some steps on from another, or none if that's off the end of a strip.
fn Track.moved(self, position: Int, steps: Int) -> Int? {
  moved = position + steps
  match @shape {
    :strip => if 0 <= moved < @length { moved } else { none }
    :ring => moved.floor_mod(@length)
  }
}

// Finds where a glimpse came from. Its symbols are in the order that the sensor saw them, and all
// of them have to match. Both directions are tried, unless you give one. If you give a vicinity,
// only the places within its reach count.
pub fn Track.locate(
  self,
  glimpse: [u8],
  direction: Direction? = none,
  vicinity: Vicinity? = none,
) -> Location<Fix> {
  require @accepts(vicinity)

  claim every fix in places_in(result) {
    @shows(glimpse, fix) and @admits(direction, vicinity, fix)
  }

  claim if result is :ambiguous(fixes) { fixes.size >= 2 and fixes.all_distinct(fix => fix) }

  // No place is left out, unless the glimpse is ambiguous anyway, and shorter than a window.
  claim every fix: Fix {
    if @shows(glimpse, fix) and @admits(direction, vicinity, fix) {
      places_in(result).has(fix) or (result is :ambiguous(_) and glimpse.size < @window)
    }
  }

  // With a last position, it isn't left out even then.
  claim if vicinity is not none {
    every fix: Fix {
      if @shows(glimpse, fix) and @admits(direction, vicinity, fix) { places_in(result).has(fix) }
    }
  }

  // A whole window in a known direction is never ambiguous.
  claim if glimpse.size >= @window and direction is not none { result is not :ambiguous(_) }

  fits = if vicinity is some(given) {
    @fits_in_reach(marked(glimpse, none), 0, direction, given)
  } else {
    @exact_fits_anywhere(glimpse, direction)
  }

  prove every fix in fits { @shows(glimpse, fix) }
  proof if glimpse.size >= @window and direction is not none and fits.size >= 2 {
    @window_fits_once(glimpse, fits[0], fits[1])
  }

  location_of(fits)
}

// Returns the places where a glimpse fits, or two or more of them if it's shorter than a window.
fn Track.exact_fits_anywhere(self, glimpse: [u8], direction: Direction?) -> List<Fix> {
  claim result.all_distinct(fix => fix)
    and every fix in result { @shows(glimpse, fix) and @admits(direction, none, fix) }
  claim every fix: Fix {
    if @shows(glimpse, fix) and @admits(direction, none, fix) {
      result.has(fix) or (result.size >= 2 and glimpse.size < @window)
    }
  }

  var fits = List<Fix>()
  for done, heading in Direction.all {
    invariant fits.all_distinct(fix => fix) and every fix in fits {
      Int(fix.direction) < done and @shows(glimpse, fix) and @admits(direction, none, fix)
    }

    invariant every fix: Fix {
      if Int(fix.direction) < done and @shows(glimpse, fix) and @admits(direction, none, fix) {
        fits.has(fix) or (fits.size >= 2 and glimpse.size < @window)
      }
    }

    if direction is none or direction == heading { fits.append(@exact_fits(glimpse, heading)) }
  }

  fits
}

// Returns the places where a glimpse fits in one direction. It stops looking once it has two.
fn Track.exact_fits(self, glimpse: [u8], direction: Direction) -> List<Fix> {
  claim @are_fits(result, glimpse, direction)
  claim every fix: Fix {
    if fix.direction == direction and @shows(glimpse, fix) { result.has(fix) or result.size >= 2 }
  }

  claim if glimpse.size >= @window { result.size <= 1 } by {
    if result.size >= 2 { @window_fits_once(glimpse, result[0], result[1]) }
  }

  var numbers = @alphabet.numbers_of(glimpse) else return []
  if direction is :backward { numbers.reverse() }

  // One window of the cycle proposes a place, and the whole glimpse is then checked against it. A
  // glimpse that's shorter than that is tried with every ending.
  known = numbers.first_items(@arc.order())
  missing = @arc.order() - known.size
  prove @is_known_part(known, glimpse, direction)
  prove every fix: Fix {
    0 <= @ending_of(fix, glimpse.size) < @alphabet.size().power(missing)
  }

  var fits = List<Fix>()
  for ending in 0..@alphabet.size().pow(missing) {
    invariant @are_fits(fits, glimpse, direction)
    invariant every fix: Fix {
      if fix.direction == direction and @shows(glimpse, fix) {
        fits.has(fix) == (@ending_of(fix, glimpse.size) < ending)
      }
    }

    window = known + digits_of(ending, @alphabet.size(), missing)
    more = @exact_fits_with(window, glimpse, direction)
    prove every fix: Fix {
      if fix.direction == direction and @shows(glimpse, fix) {
        more.has(fix) == (@ending_of(fix, glimpse.size) == ending)
      }
    } by {
      @ending_gives_window(glimpse, fix, known, window[known.size..])
    }

    fits.append(more)
    if fits.size >= 2 { break }
  }

  fits
}

// Returns the places where a glimpse fits with its lowest symbol on one window of the cycle.
fn Track.exact_fits_with(self, window: [u8], glimpse: [u8], direction: Direction) -> List<Fix> {
  proved require are_below(window, @alphabet.size())

  claim @are_fits(result, glimpse, direction)
  claim every fix: Fix {
    if fix.direction == direction and @shows(glimpse, fix) {
      result.has(fix) == (@window_under(fix, glimpse.size) == window)
    }
  }

  starts = @arc.positions_of(window)
  var fits = List<Fix>()
  for done, lowest in starts {
    invariant every fix: Fix {
      if fix.direction == direction and @shows(glimpse, fix) {
        fits.has(fix) == starts[..done].has(@lowest_of(fix, glimpse.size))
      }
    }

    place = @place_of(lowest, glimpse.size, direction)
    if @read(place.position, glimpse.size, direction) == glimpse { fits.push(place) }
  }

  fits
}

// Returns the place of a glimpse whose lowest symbol is at a position.
fn Track.place_of(self, lowest: Int, count: Size, direction: Direction) -> Fix {
  claim result.direction == direction
  claim if @has_room_from(lowest, count) {
    @has_room(result, count) and @lowest_of(result, count) == lowest
  }

  claim every fix: Fix {
    if fix.direction == direction and @has_room(fix, count) and @lowest_of(fix, count) == lowest {
      fix == result
    }
  }

  highest = (lowest + max(count - 1, 0)).floor_mod(@length)
  Fix { position: if direction is :forward { lowest } else { highest }, direction }
}
