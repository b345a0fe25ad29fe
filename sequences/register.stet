// A shift register's sequence, which can be read from any position and searched for any window
// without being stored. Only evenly spaced windows are kept, as checkpoints. To locate a window,
// the register runs on from it to the next checkpoint, and counts the steps.
//
// Multiplying a window's symbols by a factor moves it along the sequence, by a distance that
// depends only on the factor. So one checkpoint does for all of a window's multiples, and is kept
// as the one whose first symbol other than zero is 1. With q symbols, that makes a lookup q - 1
// times shorter.

import ./arithmetic {
  remainder_of_sum, steps_undo, value_fixes_digits, value_of, value_of_highest_digit,
}
import ./equations { Equations }
import ./recurrence { Recurrence, Weights }

pub type Register {
  pub readonly rule: Recurrence,
  doublings: List<Weights>,     // These reach the distances 1, 2, 4 and so on.
  scalings: List<Scaling>,      // There's one for each symbol, which turns it into 1.
  checkpoints: Map<Int, Int>,   // This gives a checkpoint's position from its window's code.
  pub readonly max_steps: Int,  // A lookup takes up to this many.
}
  claim @rule.has_full_period()
  claim @doublings.size <= 63 and @rule.period < 1 << @doublings.size
  claim every bit, weights in @doublings { weights == @rule.reaching(1 << bit) }
  claim every scaling in @scalings { is_scaling(@rule, scaling) }
  claim every code, position in @checkpoints { is_checkpoint(@rule, code, position) }

// Multiplying any window by the factor gives the window that's `shift` after it.
type Scaling { factor: u8, shift: Int }

spec fn is_scaling(rule: Recurrence, scaling: Scaling) -> Bool {
  scaling.factor < rule.field.size
    and scaling.shift >= 0
    and (rule.field.size > 2 or scaling.shift == 0)
    and rule.window_at(scaling.shift) == rule.field.scaled(scaling.factor, rule.window_at(0))
}

spec fn is_checkpoint(rule: Recurrence, code: Int, position: Int) -> Bool {
  0 <= position < rule.period and code == value_of(rule.window_at(position), rule.field.size)
}

pub fn Register.new(take rule: Recurrence, spacing: Int) -> Register {
  require spacing >= 1
  proved require rule.has_full_period()

  claim identical(result.rule, rule)

  scalings = scalings_of(rule)
  max_steps = min(spacing, rule.period).ceil_div(rule.field.size - 1)

  var checkpoints = Map<Int, Int>(), window = first_window(rule.order())
  hop = rule.weights_at(max_steps)
  for count in 0..gap_between_multiples(rule).ceil_div(max_steps) {
    invariant if count * max_steps < rule.period { window == rule.window_at(count * max_steps) }

    (code, shift) = standard_multiple(rule, scalings, window)
    proof rule.is_periodic(count * max_steps + shift)
    checkpoints[code] = (count * max_steps + shift) % rule.period
    window = rule.jump(window, hop)
  }

  doublings = List.filled_by(rule.period.bit_width(), bit => rule.weights_at(1 << bit))
  Register { rule, doublings, scalings, checkpoints, max_steps }
}

// The multiples of a window are evenly spread round the sequence.
fn gap_between_multiples(rule: Recurrence) -> Int { rule.period / (rule.field.size - 1) }

fn scalings_of(rule: Recurrence) -> List<Scaling> {
  claim every scaling in result { is_scaling(rule, scaling) }

  (first, gap) = (first_window(rule.order()), gap_between_multiples(rule))
  var scalings = List.filled(rule.field.size, Scaling { factor: 1, shift: 0 }), window = copy first
  hop = rule.weights_at(gap % rule.period)
  for count in 1..rule.field.size - 1 {
    invariant window == rule.window_at((count - 1) * gap)

    window = rule.jump(window, hop)
    factor = window[window.size - 1]
    if window != first.map(symbol => rule.field.times(factor, symbol)) {
      panic("each gap leads to another multiple")
    }

    scalings[rule.field.inverse(factor)] = Scaling { factor, shift: count * gap }
  }

  scalings
}

// Returns the code of the multiple that a window would be kept as, and how far after it that is. A
// code reads the symbols as the digits of a number.
fn standard_multiple(rule: Recurrence, scalings: [Scaling], window: [u8]) -> (Int, Int) {
  proved require every scaling in scalings { is_scaling(rule, scaling) }

  claim rule.field.size > 2 or result.1 == 0
  claim result.1 >= 0 and every position in 0..rule.period {
    if window == rule.window_at(position) {
      result.0 == value_of(rule.window_at(position + result.1), rule.field.size)
    }
  }

  scaling = scalings[window.first_where(symbol => symbol != 0) else panic("zeros aren't a window")]
  spec multiple = rule.field.scaled(scaling.factor, window)
  prove every position in 0..rule.period {
    if window == rule.window_at(position) { multiple == rule.window_at(position + scaling.shift) }
  } by {
    rule.multiples_keep_pace(scaling.factor, scaling.shift, position)
  }

  var code = 0
  for done, symbol in window {
    invariant if rule.is_window(window) { code == value_of(multiple[..done], rule.field.size) }

    code = code * rule.field.size + rule.field.times(scaling.factor, symbol)
  }

  (code, scaling.shift)
}

// The sequence starts with its longest run of zeros.
fn first_window(order: Int) -> List<u8> { List.filled_by(order, at => u8(Int(at == order - 1))) }

// Returns the symbols from a position on, going round as often as it takes.
pub fn Register.symbols(self, from: Int, count: Size) -> List<u8> {
  require 0 <= from < @rule.period

  claim result.size == count and @rule.shows(result, from)

  var symbols = first_window(@rule.order())
  prove symbols == @rule.window_at(0) by { unfold @rule.window_at(0) }
  for bit, weights in @doublings {
    invariant symbols == @rule.window_at(from % (1 << bit))

    prove from % (1 << (bit + 1)) == from % (1 << bit) + (from >> bit) % 2 * (1 << bit)
    if (from >> bit) % 2 == 1 { symbols = @rule.jump(symbols, weights) }
  }

  proof @rule.window_is_shown(from)
  @rule.extend(edit symbols, count)
  symbols.truncate(count)
  symbols
}

// Returns where a window starts, or none for the window of all zeros, which is the only one
// missing.
pub fn Register.position_of(self, window: [u8]) -> Int? {
  require window.size == @rule.order(), @rule.field.has_all(window)

  claim (result is none) == (window == repeated_byte(0, window.size))
  claim if result is some(found) {
    0 <= found < @rule.period and @rule.window_at(found) == window
  }

  if window.all(symbol => symbol == 0) { return none }

  spec start = @rule.start_of(window)
  base = @rule.field.size
  first_place = base.pow(window.size - 1)
  var symbols = copy window
  var (code, shift) = standard_multiple(@rule, @scalings, window)
  for steps in 0..@max_steps {
    spec here = (start + steps) % @rule.period

    invariant symbols == @rule.window_at(here) and shift >= 0 and (base > 2 or shift == 0)
    invariant code == value_of(@rule.window_at(here + shift), base)

    if @checkpoints.get(code) is some(position) {
      proof {
        value_fixes_digits(@rule.window_at(here + shift), @rule.window_at(position), base)
        @rule.is_periodic(here + shift)
        @rule.windows_differ((here + shift) % @rule.period, position)
        remainder_of_sum(start + steps, shift, @rule.period)
        steps_undo(start, steps + shift, @rule.period)
      }

      return (position - shift - steps).floor_mod(@rule.period)
    }

    proof @rule.window_is_shown(here)
    @rule.extend(edit symbols, window.size + 1)
    proof @one_step_on(symbols, start + steps)
    dropped = symbols.remove(0)
    if base == 2 {
      // A binary window is its own only multiple, so its code follows from the last one.
      code = (code - dropped * first_place) * base + symbols[window.size - 1]
    } else {
      (code, shift) = standard_multiple(@rule, @scalings, symbols)
    }
  }

  panic("every window is that near to a multiple of a checkpoint")
}

// A window and the symbol after it give the next window, and its code.
proof fn Register.one_step_on(self, symbols: [u8], position: Int) {
  require position >= 0, symbols.size == @rule.order() + 1
  require @rule.shows(symbols, position % @rule.period)

  spec base = @rule.field.size
  spec kept = value_of(@rule.window_at(position % @rule.period), base)
    - symbols[0] * base.power(@rule.order() - 1)

  claim symbols[1..] == @rule.window_at((position + 1) % @rule.period)
  claim value_of(symbols[1..], base) == kept * base + symbols[@rule.order()]

  @rule.window_within(symbols, position % @rule.period, 0)
  @rule.window_within(symbols, position % @rule.period, 1)
  value_of_highest_digit(symbols[..@rule.order()], base)
}

// Returns the positions at which all of a window but its last symbol comes again `distance` later.
pub fn Register.loop_starts(self, distance: Int) -> List<Int> {
  require 0 < distance < @rule.period

  field = @rule.field
  var equations = Equations(field, @rule.order())
  var here = @rule.weights_at(0), there = @rule.weights_at(distance)
  for _ in 1..@rule.order() {
    var difference = copy there
    field.add_multiple(edit difference, field.negative(1), here)
    _ = equations.add(difference, 0)  // Zeros satisfy them all, so they can't conflict.
    @rule.move_one_on(edit here)
    @rule.move_one_on(edit there)
  }

  // The solutions are the multiples of one window.
  start = @position_of(equations.solution(1)) else panic("only the first solution is all zeros")
  gap = gap_between_multiples(@rule)
  List.filled_by(field.size - 1, count => start % gap + count * gap)
}
