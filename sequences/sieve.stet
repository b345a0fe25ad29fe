// Rules out windows of a cycle by symbols that are any distance from them, without finding where
// the windows are, or stepping through what lies between.
//
// A wheel's digit at some distance from a window is a weighted sum of the window's digits, unless
// the wheel's extra zero gets in the way. So the turns near that zero are written out and tried
// once, and each window then costs only a few sums.

part of de_bruijn

// A sample of `size` symbols in a row. Up to `allowance` of its sightings may be wrong.
pub data Sieve { size: Size, sample: List<Sighting<Size>>, allowance: Allowance }
  where every sighting in sample { sighting.at < size },
    every later in 1..sample.size { sample[later - 1].at < sample[later].at }

// Says whether a sieve's sample fits at a position, with this window under an offset.
pub spec fn Cycle.fits_with(self, sieve: Sieve, start: Int, window: [u8], offset: Int) -> Bool {
  opaque
  start >= 0
    and @has_window(window, start + offset)
    and sieve.sample.count(seen => seen.symbol != @symbol_at(start + seen.at)) <= sieve.allowance
}

// Keeps, in order, the windows that could be under an offset of the sieve. Each wheel is given the
// whole allowance, so a few others may be kept too.
pub fn Cycle.sift(self, edit windows: List<List<u8>>, sieve: Sieve, offset: Size) {
  require offset + @order <= sieve.size

  claim every window in old windows {
    every start: Int {
      if @fits_with(sieve, start, window, offset) { windows.has(window) }
    }
  }

  for index, wheel in @wheels {
    prove every window in old windows {
      every start: Int {
        if @fits_with(sieve, start, window, offset) {
          wheel.fits_with(sieve, start, window, offset)
        }
      }
    } by {
      @wheel_fits_too(sieve, start, window, offset, index)
    }

    wheel.retain_by_digits(edit windows, sieve, offset)
  }
}

// Keeps the windows that this wheel's digits of the sample don't rule out.
fn Wheel.retain_by_digits(self, edit windows: List<List<u8>>, sieve: Sieve, offset: Size) {
  require offset + @register.rule.order() <= sieve.size

  claim every window in old windows {
    every start: Int {
      if @fits_with(sieve, start, window, offset) { windows.has(window) }
    }
  }

  across_zero = @windows_across_zero(sieve, offset)
  clues = @clues_of(sieve, offset)
  var kept = List<List<u8>>()
  for window in windows {
    digits = window.map(symbol => @digit_in(symbol))
    prove every start: Int {
      if @fits_with(sieve, start, window, offset) {
        across_zero.has(digits) or fits_clues(@register.rule, clues, sieve.allowance, digits)
      }
    } by {
      @digits_make_window(digits, window, start + offset)
      if @misses_zero(start, sieve.size) { @clues_hold(sieve, clues, start, offset) }
    }

    if across_zero.has(digits) or passes_clues(@register.rule, clues, sieve.allowance, digits) {
      kept.push(window)
    }
  }

  windows = kept
}

// Returns the digits under an offset, at each turn where the sample fits and covers the extra zero.
fn Wheel.windows_across_zero(self, sieve: Sieve, offset: Size) -> Set<List<u8>> {
  require offset + @register.rule.order() <= sieve.size

  claim every start: Int {
    if @fits(sieve, start) and not @misses_zero(start, sieve.size) {
      result.has(@window_at(start + offset))
    }
  }

  count = min(sieve.size, @length())
  first = @length() - count
  digits = @digits(first, count + sieve.size)
  expected = sieve.sample.map(seen => @digit_in(seen.symbol))
  var windows = Set<List<u8>>()
  for steps in 0..count + 1 {
    invariant every turn in first..first + steps {
      if @fits(sieve, turn) { windows.has(@window_at(turn + offset)) }
    }

    var misreads = 0
    for done, seen in sieve.sample {
      invariant misreads == @misreads_of(sieve.sample[..done], first + steps)

      misreads += Int(expected[done] != digits[steps + seen.at])
      if misreads > sieve.allowance { break }
    }

    if misreads <= sieve.allowance {
      windows.add(digits[steps + offset..][..@register.rule.order()])
    }
  }

  prove every start: Int {
    if @fits(sieve, start) and not @misses_zero(start, sieve.size) {
      windows.has(@window_at(start + offset))
    }
  } by {
    turn = if start % @length() == 0 { @length() } else { start % @length() }
    @laps_look_alike(sieve, start, turn, offset)
  }

  windows
}

// Returns what each sighting says about the register's window under an offset.
fn Wheel.clues_of(self, sieve: Sieve, offset: Size) -> List<Clue> {
  claim @are_clues(result, sieve.sample, offset)

  // Weights only reach forward, so they get back to the sample's start by going round.
  rule = @register.rule
  back = (-offset).floor_mod(rule.period)
  var clues = List<Clue>(), weights = rule.weights_at(back), reached = 0
  for done, seen in sieve.sample {
    invariant reached >= 0 and weights == rule.reaching(back + reached)
    invariant @are_clues(clues, sieve.sample[..done], offset)

    if seen.at == reached + 1 {
      rule.move_one_on(edit weights)
    } else {
      weights = rule.combine(weights, rule.weights_at(seen.at - reached))
      proof rule.distances_add(back + reached, seen.at - reached)
    }

    reached = seen.at
    clues.push(Clue { weights, symbol: @digit_in(seen.symbol) })
  }

  clues
}
