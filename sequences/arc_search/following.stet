// Rules out a way to read a window, by following it along the arc one symbol at a time, and
// comparing what it leads to with the stretch.

part of arc_search

// A reading is followed for at most this many symbols each way. Only a sieve sees further.
const max_followed = 1000

// Effort is counted in symbols that could be written out in the same time. Following a reading for
// one symbol takes about this much.
const step_effort = 5

// Says whether a window at an offset leads to too many misreads among the symbols around it.
fn ArcSearch.clashes(
  self,
  window: [u8],
  offset: Int,
  joints: [List<u8>],
  edit effort: Int,
) -> Bool {
  require window.size == @arc.order(), window.all(symbol => symbol < @symbol_count)
  proved require @has_joints(joints)

  claim every start: Int {
    if @fits_with(start, window, offset) { not result }
  }

  first = max(offset - max_followed, @readable.first() else return false)
  last = min(offset + max_followed, @readable[@readable.size - 1])

  var misreads = 0, later = copy window
  spec var end = offset + window.size
  for at in offset + window.size..last + 1 {
    invariant end == at and every start: Int {
      if @fits_with(start, window, offset) {
        later == @window_under(start, at - window.size)
          and misreads
            == @misreads_before(start, at) - @misreads_before(start, offset + window.size)
      }
    }

    later = @window_after(later, joints) else break
    effort += step_effort
    spec end += 1
    prove every start: Int {
      if @fits_with(start, window, offset) {
        later == @window_under(start, at + 1 - window.size)
          and later[later.size - 1] == @arc.symbol_at(start + at)
          and @misreads_before(start, at + 1) <= @allowance
      }
    } by {
      @windows_step(start, at - window.size)
      @window_is_printed(start, at + 1 - window.size, window.size - 1)
      @prefix_fits(start, at + 1)
    }

    misreads += Int(is_misread(@seen[at], later[later.size - 1]))
    if misreads > @allowance { return true }
  }

  var earlier = copy window
  for at in reverse first..min(offset + window.size, @seen.size) {
    invariant every start: Int {
      if @fits_with(start, window, offset) {
        earlier == @window_under(start, min(at, offset))
          and misreads
            == @misreads_before(start, min(end, @seen.size)) - @misreads_before(start, at)
      }
    }

    if at < offset {
      earlier = @window_before(earlier, joints) else break
      effort += step_effort + @symbol_count
    }

    prove every start: Int {
      if @fits_with(start, window, offset) {
        earlier == @window_under(start, min(at, offset))
          and earlier[max(at - offset, 0)] == @arc.symbol_at(start + at)
          and @misreads_before(start, min(end, @seen.size)) <= @allowance
      }
    } by {
      if at < offset { @windows_step(start, at) }
      @window_is_printed(start, min(at, offset), max(at - offset, 0))
    }

    misreads += Int(is_misread(@seen[at], earlier[max(at - offset, 0)]))
    if misreads > @allowance { return true }
  }

  false
}

// Returns the next window of the arc, or none at a joint.
fn ArcSearch.window_after(self, window: [u8], joints: [List<u8>]) -> List<u8>? {
  proved require @has_joints(joints)

  claim every position in 0..@arc.length {
    if @arc.window_at(position) == window and result is some(next) {
      position + 1 < @arc.length and next == @arc.window_at(position + 1)
    }
  }

  if joints.any(joint => joint == window) { return none }
  window[1..] + [@arc.symbol_after(window)]
}

// Returns the window before this one, or none if it could be a joint.
fn ArcSearch.window_before(self, window: [u8], joints: [List<u8>]) -> List<u8>? {
  proved require @has_joints(joints)

  claim every position in 0..@arc.length {
    if @is_step(position, @arc.window_at(position), window) and result is some(previous) {
      previous == @arc.window_at(position)
    }
  }

  last = window.size - 1
  if joints.any(joint => joint[1..] == window[..last]) { return none }

  // Just one symbol in front of the rest leads to the window's last.
  var tried: List<u8> = [0] + window[..last], firsts = List<u8>()
  for symbol in 0..@symbol_count {
    invariant every position in 0..@arc.length {
      previous = @arc.window_at(position)
      if @is_step(position, previous, window) and previous[0] < symbol { firsts.has(previous[0]) }
    }

    tried[0] = u8(symbol)
    if @arc.symbol_after(tried) == window[last] { firsts.push(u8(symbol)) }
  }

  [first] = firsts else panic("each window of a cycle comes after just one other")
  [first] + window[..last]
}
