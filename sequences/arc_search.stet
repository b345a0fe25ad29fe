// Searches an arc for a stretch of symbols, of which some are unknown and a few may be wrong.

import ../damage { Allowance, at_most, is_misread }
import ./arc { Arc }
import ./field { FieldSize }
import ./readings { max_readings, reading_count, readings }

// A reading is followed for at most this many symbols each way. Crossing a longer gap in the
// glimpse could cost more than the lookup that it might save.
const max_followed = 1000

pub type ArcSearch {
  arc: read Arc,
  symbol_count: FieldSize,
  seen: [u8?],
  readable: List<Int>,  // These say where `seen` has symbols, so that a long gap costs nothing.
  allowance: Allowance,
  last: Size,  // The stretch starts at a position up to this one.
}

pub fn ArcSearch.new(
  arc: Arc,
  symbol_count: FieldSize,
  seen: [u8?],
  allowance: Allowance,
  last: Size,
) -> ArcSearch {
  readable = List.filled_by(seen.size, at => at).filter(at => seen[at] is not none)
  ArcSearch { arc, symbol_count, seen, readable, allowance, last }
}

// Returns the first two positions where the stretch fits, by writing out the whole arc.
pub fn ArcSearch.scan(self) -> List<Int> {
  symbols = @arc.symbols(0, @last + @seen.size)
  var starts = List<Int>()
  for start in 0..@last + 1 {
    if @is_near(symbols[start..]) { starts.push(start) }
    if starts.size >= 2 { break }
  }

  starts
}

// Says whether the stretch fits the first of these symbols.
fn ArcSearch.is_near(self, symbols: [u8]) -> Bool {
  at_most(@allowance, @readable, at => is_misread(@seen[at], symbols[at]))
}

// Returns up to two positions where the stretch fits, by looking up the ways to read some of its
// windows. It returns none if there are too many.
pub fn ArcSearch.look_up(self) -> List<Int>? {
  offsets = try @cheapest_windows()
  joints = @arc.joints()
  var starts = List<Int>()
  for offset in offsets {
    for window in readings(@window_from(offset), @symbol_count, @allowance / offsets.size) {
      // Most wrong readings clash with the symbols around them, long before a lookup would end.
      if @clashes(window, offset, joints) { continue }
      for start in @starts_with(window, offset) { starts.push_unique(start) }
      if starts.size >= 2 { return starts }
    }
  }

  starts
}

// Says whether a window at an offset leads to too many misreads among the symbols around it.
fn ArcSearch.clashes(self, window: [u8], offset: Int, joints: [List<u8>]) -> Bool {
  var misreads = 0, later = copy window
  for at in offset + window.size..min(offset + max_followed, @seen.size) {
    later = @window_after(later, joints) else break
    misreads += Int(is_misread(@seen[at], later[later.size - 1]))
    if misreads > @allowance { return true }
  }

  var earlier = copy window
  for at in reverse max(offset - max_followed, 0)..min(offset + window.size, @seen.size) {
    if at < offset { earlier = @window_before(earlier, joints) else break }
    misreads += Int(is_misread(@seen[at], earlier[max(at - offset, 0)]))
    if misreads > @allowance { return true }
  }

  false
}

// Returns the next window of the arc, or none at a joint.
fn ArcSearch.window_after(self, window: [u8], joints: [List<u8>]) -> List<u8>? {
  if joints.any(joint => joint == window) { return none }
  window[1..] + [@arc.symbol_after(window)]
}

// Returns the window before this one, or none if it could be a joint.
fn ArcSearch.window_before(self, window: [u8], joints: [List<u8>]) -> List<u8>? {
  last = window.size - 1
  if joints.any(joint => joint[1..] == window[..last]) { return none }

  var tried: List<u8> = [0] + window[..last]
  for symbol in 0..@symbol_count {
    tried[0] = u8(symbol)
    if @arc.symbol_after(tried) == window[last] { return tried }
  }

  panic("every window of a cycle comes after another")
}

// Returns the positions where the stretch fits with this window of the cycle at an offset.
fn ArcSearch.starts_with(self, window: [u8], offset: Int) -> List<Int> {
  starts = @arc.positions_of(window).map(position => (position - offset).floor_mod(@arc.length))
  starts.filter(start => start <= @last and @is_near(@arc.symbols(start, @seen.size)))
}

// Whatever lies past the end of the stretch is unknown.
fn ArcSearch.window_from(self, offset: Int) -> List<u8?> {
  List.filled_by(@arc.order(), at => if offset + at < @seen.size {
    @seen[offset + at]
  } else {
    none
  })
}

// Returns the offsets of the separate windows that take the fewest readings between them.
fn ArcSearch.cheapest_windows(self) -> List<Int>? {
  var cheapest: List<Int>? = none, fewest = max_readings + 1
  for unknown in 0..=@arc.order() {
    if @symbol_count.pow(unknown) >= fewest { break }

    offsets = @separate_windows(unknown)
    for count in 1..=offsets.size {
      each = reading_count(@arc.order() - unknown, unknown, @symbol_count, @allowance / count)
      if i128(count) * each < fewest { (cheapest, fewest) = (copy offsets[..count], count * each) }
    }
  }

  cheapest
}

// Returns the offsets of as many windows as can help, which don't overlap, and each have at most
// this many unknown symbols. Taking the earliest each time leaves the most room for the rest.
fn ArcSearch.separate_windows(self, unknown: Int) -> List<Int> {
  var offsets = List<Int>(), offset = 0
  while offset < @seen.size and offsets.size <= @allowance {
    known = @seen[offset..].first_items(@arc.order()).count(symbol => symbol is not none)
    if known + unknown >= @arc.order() {
      offsets.push(offset)
      offset += @arc.order()
    } else {
      offset += 1
    }
  }

  offsets
}
