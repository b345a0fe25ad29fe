// A shift register's sequence, which can be read from any position and searched for any window
// without being stored. Only evenly spaced windows are kept, as checkpoints. To locate a window,
// the register runs on from it to the next checkpoint, and counts the steps.

import ./equations { Equations }
import ./recurrence { Recurrence, Weights }

pub type Register {
  pub readonly rule: Recurrence,
  doublings: List<Weights>,    // These reach the distances 1, 2, 4 and so on.
  checkpoints: Map<Int, Int>,  // This gives a checkpoint's position from its window's code.
  spacing: Int,
}

pub fn Register.new(take rule: Recurrence, spacing: Int) -> Register {
  require spacing >= 1

  var checkpoints = Map<Int, Int>(), window = first_window(rule.order())
  hop = rule.weights_at(spacing)
  for count in 0..rule.period.ceil_div(spacing) {
    checkpoints[code_of(window, rule.field.size)] = count * spacing
    window = rule.jump(window, hop)
  }

  doublings = List.filled_by(rule.period.bit_width(), bit => rule.weights_at(1 << bit))
  Register { rule, doublings, checkpoints, spacing }
}

// The sequence starts with its longest run of zeros.
fn first_window(order: Int) -> List<u8> { List.filled_by(order, at => u8(Int(at == order - 1))) }

// Reads a window as the digits of a number.
fn code_of(window: [u8], base: Int) -> Int {
  var code = 0
  for symbol in window { code = code * base + symbol }
  code
}

// Returns the symbols from a position on, going round as often as it takes.
pub fn Register.symbols(self, from: Int, count: Size) -> List<u8> {
  require 0 <= from < @rule.period

  var symbols = first_window(@rule.order())
  for bit, weights in @doublings {
    if (from >> bit) % 2 == 1 { symbols = @rule.jump(symbols, weights) }
  }

  @rule.extend(edit symbols, count)
  symbols.truncate(count)
  symbols
}

// Returns where a window starts, or none for the window of all zeros, which is the only one
// missing.
pub fn Register.position_of(self, window: [u8]) -> Int? {
  require window.size == @rule.order(), @rule.field.has_all(window)

  if window.all(symbol => symbol == 0) { return none }

  base = @rule.field.size
  first_place = base.pow(window.size - 1)
  var symbols = copy window, code = code_of(window, base)
  for steps in 0..@spacing {
    if @checkpoints.get(code) is some(position) {
      return (position - steps).floor_mod(@rule.period)
    }

    @rule.extend(edit symbols, window.size + 1)
    code = (code - symbols.remove(0) * first_place) * base + symbols[window.size - 1]
  }

  panic("every window is less than a spacing before a checkpoint")
}

// Returns the positions at which all of a window but its last symbol comes again `distance` later.
pub fn Register.loop_starts(self, distance: Int) -> List<Int> {
  require 0 < distance < @rule.period

  field = @rule.field
  var equations = Equations(field, @rule.order())
  var here = @rule.weights_at(0), there = @rule.weights_at(distance)
  for _ in 1..@rule.order() {
    var difference = copy there
    field.add_multiple(edit difference, field.negative(1), here)
    _ = equations.add(difference, 0)  // Zeros satisfy them all, so they can't conflict.
    @rule.move_one_on(edit here)
    @rule.move_one_on(edit there)
  }

  // The solutions are the multiples of one window, and those are evenly spread round the sequence.
  start = @position_of(equations.solution(1)) else panic("only the first solution is all zeros")
  gap = @rule.period / (field.size - 1)
  List.filled_by(field.size - 1, count => start % gap + count * gap)
}
