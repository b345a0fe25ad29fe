// Finds the stretch on an arc that's too long to write out, by looking up each way to read a few of
// its windows.

part of arc_search

// Effort is counted in symbols that could be written out in the same time.
type Effort = Int

// Returns up to two positions where the stretch fits, by looking up the ways to read some of its
// windows. It returns none if there are too many.
pub fn ArcSearch.look_up(self) -> List<Int>? {
  claim if result is some(found) { @is_answer(found) }

  offsets = try @cheapest_windows()
  follower = Follower(self)
  tolerance = @allowance / offsets.size
  var starts = List<Int>()
  for done, offset in offsets {
    // A position that hasn't been found has too many misreads in each of the windows so far.
    invariant every start: Int {
      if done > 0 and @fits(start) and not starts.has(start) {
        done * (tolerance + 1)
          <= @misreads_before(start, offsets[done - 1] + @arc.order())
          <= @allowance
      }
    }

    part = @seen_window(offset)
    windows = readings(part, @symbol_count, tolerance)
    prove every start: Int {
      if @fits(start) and not starts.has(start) {
        (done + 1) * (tolerance + 1) <= @misreads_before(start, offset + @arc.order()) <= @allowance
          or any window in windows { @fits_with(start, window, offset) }
      }
    } by {
      @window_has_its_misreads(start, offset, part, part.size)
      @prefix_fits(start, offset + @arc.order())
      if done > 0 {
        @misreads_grow(start, offsets[done - 1] + @arc.order(), offset)
      }

      prove if is_reading(@window_under(start, offset), part, @symbol_count, tolerance) {
        any window in windows { window == @window_under(start, offset) }
      }
    }

    @add_fits(edit starts, windows, offset, follower)
    if starts.size >= 2 { break }
  }

  starts
}

// Adds the positions where the stretch fits with one of these windows at an offset, until there are
// two.
//
// Most wrong windows clash with the symbols around them, long before a lookup would end. Across a
// long gap a sieve is much quicker, but it has to be set up. So it takes over once going without it
// has cost as much, and no search takes much more than twice as long as the better way would.
fn ArcSearch.add_fits(
  self,
  edit starts: List<Int>,
  windows: [List<u8>],
  offset: Size,
  follower: Follower,
) {
  proved require identical(follower.search, self) and @are_fits(starts)

  claim @extends_fits(starts, old starts) and @covers(starts, windows, offset)

  budget = @sieve_effort(windows.size)
  lookup_effort = @avoidable_lookup_effort(offset)
  var effort = 0
  for done, window in windows {
    invariant @extends_fits(starts, old starts) and @covers(starts, windows[..done], offset)

    if effort + lookup_effort > budget {
      @add_sifted_fits(edit starts, windows[done..], offset)
      return
    }

    verdict = follower.follow(window, offset)
    effort += verdict.effort
    if verdict.clashes { continue }

    effort += lookup_effort
    add_new(edit starts, @starts_with(window, offset))
    if starts.size >= 2 { return }
  }
}

// Does the same for the windows that are left, once a sieve has taken over.
fn ArcSearch.add_sifted_fits(self, edit starts: List<Int>, windows: [List<u8>], offset: Size) {
  proved require @are_fits(starts)

  claim @extends_fits(starts, old starts) and @covers(starts, windows, offset)

  survivors = @sieve_survivors(windows, offset)
  for done, window in windows {
    invariant @extends_fits(starts, old starts) and @covers(starts, windows[..done], offset)

    if survivors.has(window) { add_new(edit starts, @starts_with(window, offset)) }
    if starts.size >= 2 { return }
  }
}

// Returns the effort of a lookup, or 0 if a sieve would see nothing that following doesn't.
fn ArcSearch.avoidable_lookup_effort(self, offset: Size) -> Effort {
  are_followed = @neighbors(offset).all(at => (at - offset).abs() <= max_followed)
  if are_followed { 0 } else { @arc.lookup_steps() + @seen.size }
}

fn add_new(edit starts: List<Int>, more: [Int]) {
  claim every start: Int {
    starts.has(start) == ((old starts).has(start) or more.has(start))
  }

  claim if (old starts).all_distinct(start => start) { starts.all_distinct(start => start) }

  for start in more { starts.push_unique(start) }
}

// Returns the positions where the stretch fits with this window of the cycle at an offset.
fn ArcSearch.starts_with(self, window: [u8], offset: Int) -> List<Int> {
  claim every start in result { @fits(start) }
  claim every start: Int {
    if @fits_with(start, window, offset) { result.has(start) }
  } by {
    if @fits(start) { steps_undo(start, offset, @arc.length) }
  }

  var starts = List<Int>()
  positions = @arc.positions_of(window)
  for done, position in positions {
    invariant every earlier in positions[..done] {
      start = (earlier - offset).floor_mod(@arc.length)
      if @fits(start) { starts.has(start) }
    }

    start = (position - offset).floor_mod(@arc.length)
    if start <= @last and @fits_on(@arc.symbols(start, @seen.size), start) { starts.push(start) }
  }

  starts
}

// Returns the stretch's symbols in the window at an offset. Whatever lies past its end is unknown.
fn ArcSearch.seen_window(self, offset: Int) -> List<u8?> {
  proved require offset >= 0

  claim result.size == @arc.order()
    and every at, symbol in result { symbol == @seen_at(offset + at) }

  List.filled_by(@arc.order(), at => if offset + at < @seen.size {
    @seen[offset + at]
  } else {
    none
  })
}
