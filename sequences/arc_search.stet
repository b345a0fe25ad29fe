// Searches an arc for a stretch of symbols, of which some are unknown and a few may be wrong.

part proofs/arc_search

import ../damage { Allowance, differs, is_misread }
import ./arc { Arc }
import ./arithmetic { steps_undo }
import ./de_bruijn { Sample, Sighting }
import ./field { FieldSize, are_below }
import ./readings { is_reading, max_readings, misreads_of, reading_count, readings }

// A reading is followed for at most this many symbols each way. Only a sieve sees further.
const max_followed = 1000

// A sieve uses this many readable symbols on each side of a window, which nearly always rule out
// every wrong reading, even with two symbols and the largest allowance.
const max_neighbors = 100

// Effort is counted in symbols that could be written out in the same time. Following a reading for
// one symbol takes about this much.
const step_effort = 5

pub type ArcSearch {
  arc: read Arc,
  symbol_count: FieldSize,
  seen: [u8?],
  readable: List<Int>,  // These say where `seen` has symbols, so that a long gap costs nothing.
  allowance: Allowance,
  last: Int,  // The stretch starts at a position up to this one.
}
  claim @symbol_count == @arc.symbol_count() and has_room(@arc, @seen.size, @last)
  claim @readable == range_list(0, @seen.size).filter(at => @seen[at] is not none)

spec fn has_room(arc: Arc, count: Int, last: Int) -> Bool {
  last < arc.length and (arc.is_closed() or last + count <= arc.length)
}

pub spec fn misreads_on(arc: Arc, seen: [u8?], start: Int) -> Int {
  opaque
  range_list(0, seen.size).count(at => differs(seen[at], arc.symbol_at(start + at)))
}

pub spec fn ArcSearch.fits(self, start: Int) -> Bool {
  0 <= start <= @last and misreads_on(@arc, @seen, start) <= @allowance
}

// Says whether these are all the positions where the stretch fits, or else two or more of them.
pub spec fn ArcSearch.is_answer(self, starts: [Int]) -> Bool {
  starts.all_distinct(start => start)
    and every start in starts { @fits(start) }
    and every start: Int {
      if @fits(start) { starts.size >= 2 or starts.has(start) }
    }
}

pub fn ArcSearch.new(
  arc: Arc,
  symbol_count: FieldSize,
  seen: [u8?],
  allowance: Allowance,
  last: Int,
) -> ArcSearch {
  proved require symbol_count == arc.symbol_count() and has_room(arc, seen.size, last)

  claim every start: Int {
    result.fits(start) == (0 <= start <= last and misreads_on(arc, seen, start) <= allowance)
  }

  readable = List.filled_by(seen.size, at => at).filter(at => seen[at] is not none)
  ArcSearch { arc, symbol_count, seen, readable, allowance, last }
}

// Returns the first two positions where the stretch fits, by writing out the whole arc.
pub fn ArcSearch.scan(self) -> List<Int> {
  claim @is_answer(result)

  symbols = @arc.symbols(0, @last + @seen.size)
  var starts = List<Int>()
  for start in 0..@last + 1 {
    invariant starts.all_distinct(each => each)
      and every each: Int { starts.has(each) == (each < start and @fits(each)) }

    if @fits_on(symbols[start..], start) { starts.push(start) }
    if starts.size >= 2 { break }
  }

  starts
}

// Returns every position where the stretch fits, of `count` in a row. After the arc's last
// position, it goes back to the first. Only that part of the arc is written out.
pub fn ArcSearch.scan_from(self, first: Int, count: Size) -> List<Int> {
  require 0 <= first < @arc.length, count <= @arc.length

  claim result.all_distinct(start => start)
  claim every start: Int {
    result.has(start) == (@fits(start) and (start - first).floor_mod(@arc.length) < count)
  }

  symbols = @arc.symbols(first, count + @seen.size)
  var starts = List<Int>()
  for steps in 0..count {
    invariant starts.all_distinct(each => each) and every each: Int {
      starts.has(each) == (@fits(each) and (each - first).floor_mod(@arc.length) < steps)
    }

    start = (first + steps) % @arc.length
    prove every at, symbol in symbols[steps..] { symbol == @arc.symbol_at(start + at) } by {
      @arc.goes_round(first + steps, at)
    }

    if start <= @last and @fits_on(symbols[steps..], start) { starts.push(start) }
  }

  starts
}

// Says whether the stretch fits at a position, given the arc's symbols from there on.
fn ArcSearch.fits_on(self, symbols: [u8], start: Int) -> Bool {
  proved require every at, symbol in symbols { symbol == @arc.symbol_at(start + at) }

  claim result == (misreads_on(@arc, @seen, start) <= @allowance)

  proof @only_readable_are_misread(start, @seen.size)
  var misreads = 0
  for done, at in @readable {
    invariant misreads <= @allowance
      and misreads
        == @readable[..done].count(each => differs(@seen_at(each), @arc.symbol_at(start + each)))

    misreads += Int(is_misread(@seen[at], symbols[at]))
    if misreads > @allowance { return false }
  }

  true
}

// Returns up to two positions where the stretch fits, by looking up the ways to read some of its
// windows. It returns none if there are too many.
pub fn ArcSearch.look_up(self) -> List<Int>? {
  claim if result is some(found) { @is_answer(found) }

  offsets = try @cheapest_windows()
  joints = @arc.joints()
  tolerance = @allowance / offsets.size
  var starts = List<Int>()
  for done, offset in offsets {
    // A position that hasn't been found has too many misreads in each of the windows so far.
    invariant every start: Int {
      if done > 0 and @fits(start) and not starts.has(start) {
        done * (tolerance + 1)
          <= @misreads_before(start, offsets[done - 1] + @arc.order())
          <= @allowance
      }
    }

    part = @window_from(offset)
    windows = readings(part, @symbol_count, tolerance)
    prove every start: Int {
      if @fits(start) and not starts.has(start) {
        (done + 1) * (tolerance + 1) <= @misreads_before(start, offset + @arc.order()) <= @allowance
          or any window in windows { @fits_with(start, window, offset) }
      }
    } by {
      @window_has_its_misreads(start, offset, part, part.size)
      @prefix_fits(start, offset + @arc.order())
      if done > 0 {
        @misreads_grow(start, offsets[done - 1] + @arc.order(), offset)
      }

      prove if is_reading(@window_under(start, offset), part, @symbol_count, tolerance) {
        any window in windows { window == @window_under(start, offset) }
      }
    }

    @add_fits(edit starts, windows, offset, joints)
    if starts.size >= 2 { break }
  }

  starts
}

// Adds the positions where the stretch fits with one of these windows at an offset, until there are
// two.
//
// Most wrong windows clash with the symbols around them, long before a lookup would end. Across a
// long gap a sieve is much quicker, but it has to be set up. So it takes over once going without it
// has cost as much, and no search takes much more than twice as long as the better way would.
fn ArcSearch.add_fits(
  self,
  edit starts: List<Int>,
  windows: [List<u8>],
  offset: Size,
  joints: [List<u8>],
) {
  proved require @has_joints(joints) and @are_fits(starts)

  claim @are_fits(starts) and every start in old starts { starts.has(start) }
  claim every start: Int {
    every window in windows {
      if @fits_with(start, window, offset) { starts.has(start) or starts.size >= 2 }
    }
  }

  neighbors = @neighbors(offset)
  sieve_effort = @sieve_effort(windows.size)
  lookup_effort = @avoidable_lookup_effort(neighbors, offset)
  var effort = 0, sifted: Set<List<u8>>? = none
  for window in windows {
    invariant @are_fits(starts) and every start in old starts { starts.has(start) }
    invariant if sifted is some(kept) { @keeps_fits(windows, kept, offset) }

    if sifted is none and effort + lookup_effort > sieve_effort {
      sifted = @sifted(windows, offset, @sample_of(neighbors))
    }

    is_ruled_out = if sifted is some(kept) {
      not kept.has(window)
    } else {
      @clashes(window, offset, joints, edit effort)
    }

    if is_ruled_out { continue }
    if sifted is none { effort += lookup_effort }
    add_new(edit starts, @starts_with(window, offset))
    if starts.size >= 2 { return }
  }
}

// These were measured. A sieve writes out the arc around each joint, and each wheel around its
// zero.
fn ArcSearch.sieve_effort(self, window_count: Size) -> Int {
  10_000 + 6 * @seen.size + 20 * window_count
}

// Returns the effort of a lookup, or 0 if a sieve would see nothing that following doesn't.
fn ArcSearch.avoidable_lookup_effort(self, neighbors: [Int], offset: Size) -> Int {
  are_followed = neighbors.all(at => (at - offset).abs() <= max_followed)
  if are_followed { 0 } else { @arc.lookup_steps() + @seen.size }
}

fn add_new(edit starts: List<Int>, more: [Int]) {
  claim every start: Int {
    starts.has(start) == ((old starts).has(start) or more.has(start))
  }

  claim if (old starts).all_distinct(start => start) { starts.all_distinct(start => start) }

  for start in more { starts.push_unique(start) }
}

// Returns where the readable symbols are, in a window and nearest to it.
fn ArcSearch.neighbors(self, offset: Int) -> [Int] {
  claim @have_few_misreads(result)

  prove @have_few_misreads(@readable)
  middle = @readable.partition_point(at => at < offset)
  @readable[
    max(middle - max_neighbors, 0)..min(middle + @arc.order() + max_neighbors, @readable.size)
  ]
}

// The sample runs on past the stretch, since a window may.
fn ArcSearch.sample_of(self, neighbors: [Int]) -> Sample {
  proved require @have_few_misreads(neighbors)

  claim @is_sample(result)

  var sightings = List<Sighting>()
  for done, at in neighbors {
    invariant every start: Int {
      sightings.count(seen => seen.symbol != @arc.symbol_at(start + seen.at))
        == @misreads_among(neighbors[..done], start)
    }

    sightings.push(Sighting { at, symbol: @seen[at] else panic("a neighbor is readable") })
  }

  Sample { size: @seen.size + @arc.order(), sightings, allowance: @allowance }
}

// Returns the windows that a sample of the stretch doesn't rule out. A sieve can't see across a
// joint, so every start from which the sample would reach one is tried.
fn ArcSearch.sifted(self, windows: [List<u8>], offset: Size, sample: Sample) -> Set<List<u8>> {
  proved require @is_sample(sample)

  claim @keeps_fits(windows, result, offset)

  var kept = @arc.sifted(windows, sample, offset)
  kept.add_all(@windows_near_joints(sample.size, offset))
  kept
}

// Returns the window under an offset, wherever the stretch fits with a joint in the next `count`
// positions.
fn ArcSearch.windows_near_joints(self, count: Size, offset: Size) -> Set<List<u8>> {
  claim every start: Int {
    if @fits(start) and not @arc.is_unbroken(start, count) {
      result.has(@window_under(start, offset))
    }
  }

  joints = @arc.joint_positions()
  var starts = List<Int>()
  for done, joint in joints {
    invariant every start: Int {
      every index in 0..done {
        if @fits(start) and start <= joints[index] < start + count { starts.has(start) }
      }
    }

    first = max(joint - count, 0)
    starts.append(@scan_from(first, joint + 1 - first))
  }

  windows = starts.map(start => @arc.window_from((start + offset).floor_mod(@arc.length)))
  Set.of(windows)
}

// Says whether a window at an offset leads to too many misreads among the symbols around it.
fn ArcSearch.clashes(
  self,
  window: [u8],
  offset: Int,
  joints: [List<u8>],
  edit effort: Int,
) -> Bool {
  require window.size == @arc.order(), window.all(symbol => symbol < @symbol_count)
  proved require @has_joints(joints)

  claim every start: Int {
    if @fits_with(start, window, offset) { not result }
  }

  first = max(offset - max_followed, @readable.first() else return false)
  last = min(offset + max_followed, @readable[@readable.size - 1])

  var misreads = 0, later = copy window
  spec var end = offset + window.size
  for at in offset + window.size..last + 1 {
    invariant end == at and every start: Int {
      if @fits_with(start, window, offset) {
        later == @window_under(start, at - window.size)
          and misreads
            == @misreads_before(start, at) - @misreads_before(start, offset + window.size)
      }
    }

    later = @window_after(later, joints) else break
    effort += step_effort
    spec end += 1
    prove every start: Int {
      if @fits_with(start, window, offset) {
        later == @window_under(start, at + 1 - window.size)
          and later[later.size - 1] == @arc.symbol_at(start + at)
          and @misreads_before(start, at + 1) <= @allowance
      }
    } by {
      @windows_step(start, at - window.size)
      @window_is_printed(start, at + 1 - window.size, window.size - 1)
      @prefix_fits(start, at + 1)
    }

    misreads += Int(is_misread(@seen[at], later[later.size - 1]))
    if misreads > @allowance { return true }
  }

  var earlier = copy window
  for at in reverse first..min(offset + window.size, @seen.size) {
    invariant every start: Int {
      if @fits_with(start, window, offset) {
        earlier == @window_under(start, min(at, offset))
          and misreads
            == @misreads_before(start, min(end, @seen.size)) - @misreads_before(start, at)
      }
    }

    if at < offset {
      earlier = @window_before(earlier, joints) else break
      effort += step_effort + @symbol_count
    }

    prove every start: Int {
      if @fits_with(start, window, offset) {
        earlier == @window_under(start, min(at, offset))
          and earlier[max(at - offset, 0)] == @arc.symbol_at(start + at)
          and @misreads_before(start, min(end, @seen.size)) <= @allowance
      }
    } by {
      if at < offset { @windows_step(start, at) }
      @window_is_printed(start, min(at, offset), max(at - offset, 0))
    }

    misreads += Int(is_misread(@seen[at], earlier[max(at - offset, 0)]))
    if misreads > @allowance { return true }
  }

  false
}

// Returns the next window of the arc, or none at a joint.
fn ArcSearch.window_after(self, window: [u8], joints: [List<u8>]) -> List<u8>? {
  proved require @has_joints(joints)

  claim every position in 0..@arc.length {
    if @arc.window_at(position) == window and result is some(next) {
      position + 1 < @arc.length and next == @arc.window_at(position + 1)
    }
  }

  if joints.any(joint => joint == window) { return none }
  window[1..] + [@arc.symbol_after(window)]
}

// Returns the window before this one, or none if it could be a joint.
fn ArcSearch.window_before(self, window: [u8], joints: [List<u8>]) -> List<u8>? {
  proved require @has_joints(joints)

  claim every position in 0..@arc.length {
    if @is_step(position, @arc.window_at(position), window) and result is some(previous) {
      previous == @arc.window_at(position)
    }
  }

  last = window.size - 1
  if joints.any(joint => joint[1..] == window[..last]) { return none }

  // Just one symbol in front of the rest leads to the window's last.
  var tried: List<u8> = [0] + window[..last], firsts = List<u8>()
  for symbol in 0..@symbol_count {
    invariant every position in 0..@arc.length {
      previous = @arc.window_at(position)
      if @is_step(position, previous, window) and previous[0] < symbol { firsts.has(previous[0]) }
    }

    tried[0] = u8(symbol)
    if @arc.symbol_after(tried) == window[last] { firsts.push(u8(symbol)) }
  }

  [first] = firsts else panic("each window of a cycle comes after just one other")
  [first] + window[..last]
}

// Returns the positions where the stretch fits with this window of the cycle at an offset.
fn ArcSearch.starts_with(self, window: [u8], offset: Int) -> List<Int> {
  claim every start in result { @fits(start) }
  claim every start: Int {
    if @fits_with(start, window, offset) { result.has(start) }
  } by {
    if @fits(start) { steps_undo(start, offset, @arc.length) }
  }

  var starts = List<Int>()
  positions = @arc.positions_of(window)
  for done, position in positions {
    invariant every earlier in positions[..done] {
      start = (earlier - offset).floor_mod(@arc.length)
      if @fits(start) { starts.has(start) }
    }

    start = (position - offset).floor_mod(@arc.length)
    if start <= @last and @fits_on(@arc.symbols(start, @seen.size), start) { starts.push(start) }
  }

  starts
}

// Whatever lies past the end of the stretch is unknown.
fn ArcSearch.window_from(self, offset: Int) -> List<u8?> {
  proved require offset >= 0

  claim result.size == @arc.order()
    and every at, symbol in result { symbol == @seen_at(offset + at) }

  List.filled_by(@arc.order(), at => if offset + at < @seen.size {
    @seen[offset + at]
  } else {
    none
  })
}

// Returns the offsets of the separate windows that take the fewest readings between them.
fn ArcSearch.cheapest_windows(self) -> List<Int>? {
  claim if result is some(chosen) { chosen.size >= 1 and @are_separate(chosen) }

  var cheapest: List<Int>? = none, fewest = max_readings + 1
  for unknown in 0..=@arc.order() {
    if @symbol_count.pow(unknown) >= fewest { break }

    offsets = @separate_windows(unknown)
    for count in 1..=offsets.size {
      each = reading_count(@arc.order() - unknown, unknown, @symbol_count, @allowance / count)
      if i128(count) * each < fewest { (cheapest, fewest) = (copy offsets[..count], count * each) }
    }
  }

  cheapest
}

// Returns the offsets of as many windows as can help, which don't overlap, and each have at most
// this many unknown symbols. Taking the earliest each time leaves the most room for the rest.
fn ArcSearch.separate_windows(self, unknown: Int) -> List<Int> {
  claim @are_separate(result)

  var offsets = List<Int>(), offset = 0
  while offset < @seen.size and offsets.size <= @allowance {
    invariant @are_separate(offsets)
      and offset >= 0
      and (offsets.size == 0 or offsets[offsets.size - 1] + @arc.order() <= offset)

    known = @seen[offset..].first_items(@arc.order()).count(symbol => symbol is not none)
    if known + unknown >= @arc.order() {
      offsets.push(offset)
      offset += @arc.order()
    } else {
      offset += 1
    }
  }

  offsets
}
