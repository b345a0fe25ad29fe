// Rules out windows of a cycle by symbols that are any distance from them, without finding where
// the windows are, or stepping through what lies between.
//
// A wheel's digit at some distance from a window is a weighted sum of the window's digits, unless
// the wheel's extra zero gets in the way. So the turns near that zero are written out and tried
// once, and each window then costs only a few sums.

part of de_bruijn

pub data Sighting { at: Size, symbol: u8 }

// What's known of `size` symbols in a row. Up to `allowance` of the sightings may be wrong.
pub data Sample { size: Size, sightings: List<Sighting>, allowance: Allowance }
  where every sighting in sightings { sighting.at < size },
    every later in 1..sightings.size { sightings[later - 1].at < sightings[later].at }

// Says whether a sample fits at a position, with this window under an offset.
pub spec fn Cycle.fits_with(self, sample: Sample, start: Int, window: [u8], offset: Int) -> Bool {
  opaque
  start >= 0
    and @has_window(window, start + offset)
    and sample.sightings.count(seen => seen.symbol != @symbol_at(start + seen.at))
      <= sample.allowance
}

// Keeps, in order, the windows that could be under an offset of the sample. Each wheel is given the
// whole allowance, so a few others may be kept too.
pub fn Cycle.sift(self, edit windows: List<List<u8>>, sample: Sample, offset: Size) {
  require offset + @order <= sample.size

  claim every window in old windows {
    every start: Int {
      if @fits_with(sample, start, window, offset) { windows.has(window) }
    }
  }

  for index, wheel in @wheels {
    prove every window in old windows {
      every start: Int {
        if @fits_with(sample, start, window, offset) {
          wheel.fits_with(sample, start, window, offset)
        }
      }
    } by {
      @wheel_fits_too(sample, start, window, offset, index)
    }

    wheel.sift(edit windows, sample, offset)
  }
}

fn Wheel.sift(self, edit windows: List<List<u8>>, sample: Sample, offset: Size) {
  require offset + @register.rule.order() <= sample.size

  claim every window in old windows {
    every start: Int {
      if @fits_with(sample, start, window, offset) { windows.has(window) }
    }
  }

  near_zero = @windows_near_zero(sample, offset)
  clues = @clues_of(sample, offset)
  var kept = List<List<u8>>()
  for window in windows {
    digits = window.map(symbol => @digit_in(symbol))
    prove every start: Int {
      if @fits_with(sample, start, window, offset) {
        near_zero.has(digits) or is_near(@register.rule, clues, sample.allowance, digits)
      }
    } by {
      @digits_make_window(digits, window, start + offset)
      if @misses_zero(start, sample.size) { @clues_hold(sample, clues, start, offset) }
    }

    if near_zero.has(digits) or agrees(@register.rule, clues, sample.allowance, digits) {
      kept.push(window)
    }
  }

  windows = kept
}

// Returns the digits under an offset, at each turn where the sample fits and covers the extra zero.
fn Wheel.windows_near_zero(self, sample: Sample, offset: Size) -> Set<List<u8>> {
  require offset + @register.rule.order() <= sample.size

  claim every start: Int {
    if @fits(sample, start) and not @misses_zero(start, sample.size) {
      result.has(@window_at(start + offset))
    }
  }

  count = min(sample.size, @length())
  first = @length() - count
  digits = @digits(first, count + sample.size)
  expected = sample.sightings.map(seen => @digit_in(seen.symbol))
  var windows = Set<List<u8>>()
  for steps in 0..count + 1 {
    invariant every turn in first..first + steps {
      if @fits(sample, turn) { windows.has(@window_at(turn + offset)) }
    }

    var misreads = 0
    for done, seen in sample.sightings {
      invariant misreads == @misreads_of(sample.sightings[..done], first + steps)

      misreads += Int(expected[done] != digits[steps + seen.at])
      if misreads > sample.allowance { break }
    }

    if misreads <= sample.allowance {
      windows.add(digits[steps + offset..][..@register.rule.order()])
    }
  }

  prove every start: Int {
    if @fits(sample, start) and not @misses_zero(start, sample.size) {
      windows.has(@window_at(start + offset))
    }
  } by {
    turn = if start % @length() == 0 { @length() } else { start % @length() }
    @laps_look_alike(sample, start, turn, offset)
  }

  windows
}

// Returns what each sighting says about the register's window under an offset.
fn Wheel.clues_of(self, sample: Sample, offset: Size) -> List<Clue> {
  claim @are_clues(result, sample.sightings, offset)

  // Weights only reach forward, so they get back to the sample's start by going round.
  rule = @register.rule
  back = (-offset).floor_mod(rule.period)
  var clues = List<Clue>(), weights = rule.weights_at(back), reached = 0
  for done, seen in sample.sightings {
    invariant reached >= 0 and weights == rule.reaching(back + reached)
    invariant @are_clues(clues, sample.sightings[..done], offset)

    if seen.at == reached + 1 {
      rule.move_one_on(edit weights)
    } else {
      weights = rule.combine(weights, rule.weights_at(seen.at - reached))
      proof rule.distances_add(back + reached, seen.at - reached)
    }

    reached = seen.at
    clues.push(Clue { weights, symbol: @digit_in(seen.symbol) })
  }

  clues
}
