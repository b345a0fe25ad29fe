// Rules out many ways to read a window at once, by setting up a sieve (../sieve.stet) from the
// readable symbols on either side of it, however far off they are.

part of arc_search

// A sieve uses this many readable symbols on each side of a window, which nearly always rule out
// every wrong reading, even with two symbols and the largest allowance.
const max_neighbors = 100

// These were measured. Every sieve has to make its clues. It also writes out as much as the stretch
// several times over, around each joint and each wheel's extra zero, and then tries each window.
const sieve_setup_effort = 10_000
const sieve_effort_per_symbol = 6
const sieve_effort_per_window = 20

fn ArcSearch.sieve_effort(self, window_count: Size) -> Effort {
  sieve_setup_effort + sieve_effort_per_symbol * @seen.size + sieve_effort_per_window * window_count
}

// Returns the windows that a sample of the stretch doesn't rule out. A sieve can't see across a
// joint, so every start from which the sample would reach one is tried.
fn ArcSearch.sieve_survivors(self, windows: [List<u8>], offset: Size) -> Set<List<u8>> {
  claim @keeps_fits(windows, result, offset)

  sample = @sample_of(@neighbors(offset))

  // The sieve runs on past the stretch, since a window may.
  sieve = Sieve { size: @seen.size + @arc.order(), sample, allowance: @allowance }
  var kept = @arc.windows_clear_of_joints(windows, sieve, offset)
  kept.add_all(@windows_across_joints(sieve.size, offset))
  kept
}

// Returns where the readable symbols are, in a window and nearest to it.
fn ArcSearch.neighbors(self, offset: Int) -> [Int] {
  claim @have_few_misreads(result)

  prove @have_few_misreads(@readable)
  middle = @readable.partition_point(at => at < offset)
  @readable[
    max(middle - max_neighbors, 0)..min(middle + @arc.order() + max_neighbors, @readable.size)
  ]
}

fn ArcSearch.sample_of(self, neighbors: [Int]) -> List<Sighting<Size>> {
  proved require @have_few_misreads(neighbors)

  claim @is_sample(result)

  var sample = List<Sighting<Size>>()
  for done, at in neighbors {
    invariant every start: Int {
      sample.count(seen => seen.symbol != @arc.symbol_at(start + seen.at))
        == @misreads_among(neighbors[..done], start)
    }

    sample.push(Sighting { at, symbol: @seen[at] else panic("a neighbor is readable") })
  }

  sample
}

// Returns the window under an offset, wherever the stretch fits with a joint in the next `count`
// positions.
fn ArcSearch.windows_across_joints(self, count: Size, offset: Size) -> Set<List<u8>> {
  claim every start: Int {
    if @fits(start) and not @arc.is_unbroken(start, count) {
      result.has(@window_under(start, offset))
    }
  }

  joints = @arc.joints()
  var starts = List<Int>()
  for done, joint in joints {
    invariant every start: Int {
      every index in 0..done {
        if @fits(start) and start <= joints[index] < start + count { starts.has(start) }
      }
    }

    first = max(joint - count, 0)
    starts.append(@scan_from(first, joint + 1 - first))
  }

  windows = starts.map(start => @arc.window_from((start + offset).floor_mod(@arc.length)))
  Set.of(windows)
}
