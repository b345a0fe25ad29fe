// Why looking up a few windows of a stretch misses no position where it fits.

part of arc_search

spec fn ArcSearch.seen_at(self, at: Int) -> u8? {
  if 0 <= at < @seen.size { @seen[at] } else { none }
}

// Counts the misreads among the stretch's first few symbols, if it starts at a position.
spec fn ArcSearch.misreads_before(self, start: Int, end: Int) -> Int {
  decreases end
  claim result >= 0

  if end <= 0 { return 0 }
  @misreads_before(start, end - 1)
    + Int(differs(@seen_at(end - 1), @arc.symbol_at(start + end - 1)))
}

proof fn ArcSearch.counts_a_prefix(self, start: Int, end: Int) {
  require end >= 0
  decreases end

  claim @misreads_before(start, end) == range_list(0, min(end, @seen.size))
    .count(at => differs(@seen[at], @arc.symbol_at(start + at)))

  if end > 0 { @counts_a_prefix(start, end - 1) }
}

proof fn ArcSearch.prefix_fits(self, start: Int, end: Int) {
  require @fits(start), end >= 0

  claim @misreads_before(start, end) <= @allowance

  @counts_a_prefix(start, end)
}

// Returns the window of the cycle that's under one of the stretch's symbols.
spec fn ArcSearch.window_under(self, start: Int, offset: Int) -> [u8] {
  opaque

  claim result.size == @arc.order() and are_below(result, @symbol_count)

  @arc.window_at((start + offset).floor_mod(@arc.length))
}

// Says whether the stretch fits at a position, with this window under an offset.
spec fn ArcSearch.fits_with(self, start: Int, window: [u8], offset: Int) -> Bool {
  @fits(start) and 0 <= offset < @seen.size and @window_under(start, offset) == window
}

// Says whether these include the window at each of the arc's joints.
spec fn ArcSearch.has_joints(self, windows: [List<u8>]) -> Bool {
  opaque
  every position in 0..@arc.length {
    if @arc.is_joint(position) {
      any window in windows { window == @arc.window_at(position) }
    }
  }
}

spec fn ArcSearch.are_separate(self, offsets: [Int]) -> Bool {
  every index, offset in offsets {
    0 <= offset < @seen.size and (index == 0 or offsets[index - 1] + @arc.order() <= offset)
  }
}

proof fn ArcSearch.window_is_printed(self, start: Int, offset: Int, at: Int) {
  require @fits(start), offset >= 0, 0 <= at < @arc.order(), offset + at < @seen.size

  claim @window_under(start, offset)[at] == @arc.symbol_at(start + offset + at)

  @arc.shows_window((start + offset).floor_mod(@arc.length), at)
  @arc.goes_round(start + offset, at)
}

proof fn ArcSearch.window_has_its_misreads(self, start: Int, offset: Int, part: [u8?], count: Int) {
  require @fits(start), offset >= 0, 0 <= count <= part.size, part.size == @arc.order()
  require every at, symbol in part { symbol == @seen_at(offset + at) }
  decreases count

  claim misreads_of(part, @window_under(start, offset), count)
    == @misreads_before(start, offset + count) - @misreads_before(start, offset)

  if count == 0 { return }
  @window_has_its_misreads(start, offset, part, count - 1)
  if offset + count <= @seen.size { @window_is_printed(start, offset, count - 1) }
}

// Says whether one window of the arc is followed by another.
spec fn ArcSearch.is_step(self, position: Int, from: [u8], to: [u8]) -> Bool {
  0 <= position < @arc.length
    and @arc.window_at(position) == from
    and @arc.window_at(if position + 1 < @arc.length { position + 1 } else { 0 }) == to
    and from[1..] == to[..to.size - 1]
}

proof fn ArcSearch.windows_step(self, start: Int, offset: Int) {
  require @fits(start), 0 <= offset < @seen.size - 1

  spec position = (start + offset).floor_mod(@arc.length)

  claim @is_step(position, @window_under(start, offset), @window_under(start, offset + 1))
}

proof fn ArcSearch.misreads_grow(self, start: Int, short: Int, long: Int) {
  require short <= long
  decreases long - short

  claim @misreads_before(start, short) <= @misreads_before(start, long)

  if short < long { @misreads_grow(start, short, long - 1) }
}

proof fn ArcSearch.only_readable_are_misread(self, start: Int, end: Int) {
  require 0 <= end <= @seen.size
  decreases end

  spec readable = range_list(0, end).filter(at => @seen[at] is not none)

  claim readable.count(at => differs(@seen_at(at), @arc.symbol_at(start + at)))
    == range_list(0, end).count(at => differs(@seen[at], @arc.symbol_at(start + at)))

  if end > 0 { @only_readable_are_misread(start, end - 1) }
}

spec fn ArcSearch.are_fits(self, starts: [Int]) -> Bool {
  starts.all_distinct(start => start) and every start in starts { @fits(start) }
}

// Says whether these are different positions where the stretch fits, with all the earlier ones.
spec fn ArcSearch.extends_fits(self, starts: [Int], earlier: [Int]) -> Bool {
  @are_fits(starts) and every start in earlier { starts.has(start) }
}

// Says whether these include each position where the stretch fits with one of the windows, or else
// are two or more.
spec fn ArcSearch.covers(self, starts: [Int], windows: [List<u8>], offset: Int) -> Bool {
  every start: Int {
    every window in windows {
      if @fits_with(start, window, offset) { starts.has(start) or starts.size >= 2 }
    }
  }
}

// Says whether each of the windows that the stretch fits with is among those that were kept.
spec fn ArcSearch.keeps_fits(self, windows: [List<u8>], kept: Set<List<u8>>, offset: Int) -> Bool {
  every window in windows {
    every start: Int {
      if @fits_with(start, window, offset) { kept.has(window) }
    }
  }
}

// Says whether some sightings fit wherever the stretch does.
spec fn ArcSearch.is_sample(self, sightings: [Sighting<Size>]) -> Bool {
  every start: Int {
    if @fits(start) {
      sightings.count(seen => seen.symbol != @arc.symbol_at(start + seen.at)) <= @allowance
    }
  }
}

spec fn ArcSearch.misreads_among(self, spots: [Int], start: Int) -> Int {
  spots.count(at => differs(@seen_at(at), @arc.symbol_at(start + at)))
}

spec fn ArcSearch.have_few_misreads(self, spots: [Int]) -> Bool {
  every start: Int {
    if @fits(start) { @misreads_among(spots, start) <= @allowance }
  }
}
