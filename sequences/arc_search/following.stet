// Rules out a way to read a window, by following it along the arc one symbol at a time, and
// comparing what it leads to with the stretch.

part of arc_search

// A reading is followed for at most this many symbols each way. Only a sieve sees further.
const max_followed = 1000

// A step ahead takes about this much effort. A step back also tries each of the arc's symbols.
const step_effort = 5

// A follower never knows its position, so it has to recognize the arc's joints by their windows.
type Follower { search: read ArcSearch, stops: List<List<u8>> }
  claim @search.has_joints(@stops)

// Whether a reading led to too many misreads, and what it took to find out.
type Verdict { clashes: Bool, effort: Effort }

// How far a reading was followed in one direction, and how many misreads it met.
type Walk { steps: Int = 0, misreads: Int = 0 }

fn Follower.new(search: ArcSearch) -> Follower {
  claim identical(result.search, search)

  Follower { search, stops: search.arc.joints().map(joint => search.arc.window_from(joint)) }
}

// Compares the stretch with a window at an offset, and with the symbols that it has around it.
fn Follower.follow(self, window: [u8], offset: Size) -> Verdict {
  require window.size == @search.arc.order(), window.all(symbol => symbol < @search.symbol_count)

  claim every start: Int {
    if @search.fits_with(start, window, offset) { not result.clashes }
  }

  ahead = @walk_ahead(window, offset)
  effort = ahead.steps * step_effort
  if ahead.misreads > @search.allowance { return Verdict { clashes: true, effort } }

  spare = @search.allowance - ahead.misreads - @misreads_within(window, offset)
  back = @walk_back(window, offset, spare)
  Verdict {
    clashes: back.misreads > spare,
    effort: effort + back.steps * (step_effort + @search.symbol_count),
  }
}

// Follows the symbols after a window, until they have more misreads than the allowance.
fn Follower.walk_ahead(self, window: [u8], offset: Size) -> Walk {
  proved require window.size == @search.arc.order()

  claim every start: Int {
    if @search.fits_with(start, window, offset) {
      @search.misreads_before(start, offset + window.size) + result.misreads <= @search.allowance
    }
  } by {
    if @search.fits(start) {
      @search.prefix_fits(start, offset + window.size + result.steps)
    }
  }

  search = @search
  last = min(offset + max_followed, search.readable.last() else return Walk {})
  var walk = Walk {}, later = copy window
  for at in offset + window.size..last + 1 {
    invariant at == offset + window.size + walk.steps and every start: Int {
      if search.fits_with(start, window, offset) {
        later == search.window_under(start, at - window.size)
          and walk.misreads
            == search.misreads_before(start, at)
              - search.misreads_before(start, offset + window.size)
      }
    }

    later = @window_after(later) else break
    prove every start: Int {
      if search.fits_with(start, window, offset) {
        later == search.window_under(start, at + 1 - window.size)
          and later[later.size - 1] == search.arc.symbol_at(start + at)
      }
    } by {
      search.windows_step(start, at - window.size)
      search.window_is_printed(start, at + 1 - window.size, window.size - 1)
    }

    walk.steps += 1
    walk.misreads += Int(is_misread(search.seen[at], later[later.size - 1]))
    if walk.misreads > search.allowance { break }
  }

  walk
}

// Counts the misreads under the window itself, which may run on past the end of the stretch.
fn Follower.misreads_within(self, window: [u8], offset: Size) -> Int {
  proved require window.size == @search.arc.order()

  claim every start: Int {
    if @search.fits_with(start, window, offset) {
      result
        == @search.misreads_before(start, offset + window.size)
          - @search.misreads_before(start, offset)
    }
  }

  search = @search
  var misreads = 0
  for at, symbol in window {
    invariant every start: Int {
      if search.fits_with(start, window, offset) {
        misreads
          == search.misreads_before(start, offset + at) - search.misreads_before(start, offset)
      }
    }

    if offset + at >= search.seen.size { continue }
    prove every start: Int {
      if search.fits_with(start, window, offset) {
        symbol == search.arc.symbol_at(start + offset + at)
      }
    } by {
      search.window_is_printed(start, offset, at)
    }

    misreads += Int(is_misread(search.seen[offset + at], symbol))
  }

  misreads
}

// Follows the symbols before a window, until they have more misreads than there are to spare.
fn Follower.walk_back(self, window: [u8], offset: Size, spare: Int) -> Walk {
  claim every start: Int {
    if @search.fits_with(start, window, offset) {
      result.misreads <= @search.misreads_before(start, offset)
    }
  }

  search = @search
  first = max(offset - max_followed, search.readable.first() else return Walk {})
  var walk = Walk {}, earlier = copy window
  for at in reverse first..offset {
    invariant every start: Int {
      if search.fits_with(start, window, offset) {
        earlier == search.window_under(start, at)
          and walk.misreads
            == search.misreads_before(start, offset) - search.misreads_before(start, at)
      }
    }

    if walk.misreads > spare { break }
    earlier = @window_before(earlier) else break
    prove every start: Int {
      if search.fits_with(start, window, offset) {
        earlier == search.window_under(start, at) and earlier[0] == search.arc.symbol_at(start + at)
      }
    } by {
      search.windows_step(start, at)
      search.window_is_printed(start, at, 0)
    }

    walk.steps += 1
    walk.misreads += Int(is_misread(search.seen[at], earlier[0]))
  }

  walk
}

// Returns the next window of the arc, or none at a joint.
fn Follower.window_after(self, window: [u8]) -> List<u8>? {
  spec arc = @search.arc

  claim every position in 0..arc.length {
    if arc.window_at(position) == window and result is some(next) {
      position + 1 < arc.length and next == arc.window_at(position + 1)
    }
  }

  if @stops.any(stop => stop == window) { return none }
  window[1..] + [@search.arc.symbol_after(window)]
}

// Returns the window before this one, or none if it could be a joint's.
fn Follower.window_before(self, window: [u8]) -> List<u8>? {
  spec arc = @search.arc

  claim every position in 0..arc.length {
    if @search.is_step(position, arc.window_at(position), window) and result is some(previous) {
      previous == arc.window_at(position)
    }
  }

  last = window.size - 1
  if @stops.any(stop => stop[1..] == window[..last]) { return none }

  // Just one symbol in front of the rest leads to the window's last.
  var tried: List<u8> = [0] + window[..last], firsts = List<u8>()
  for symbol in 0..@search.symbol_count {
    invariant every position in 0..arc.length {
      previous = arc.window_at(position)
      if @search.is_step(position, previous, window) and previous[0] < symbol {
        firsts.has(previous[0])
      }
    }

    tried[0] = u8(symbol)
    if @search.arc.symbol_after(tried) == window[last] { firsts.push(u8(symbol)) }
  }

  [first] = firsts else panic("each window of a cycle comes after just one other")
  [first] + window[..last]
}
