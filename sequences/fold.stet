// A shift register's sequence, folded into lines to make a sheet.
//
// Each line starts `stride` symbols further along the sequence than the one before. The stride is
// long enough that no two windows of the sheet start at the same position of the sequence. Every
// symbol of such a window is a weighted sum of the register's window at that position, and the rule
// and the stride are chosen so that those sums can be solved for it.

part proofs/folding

import random
import ../capacity { window_places }
import ../checkpoints { Checkpoints, check_limit, spacing_for }
import ../patch { Extent, Patch, transposed }
import ../refusal { Refusal }
import ./arithmetic { next_with_remainder }
import ./equations { Equations }
import ./field { Field, FieldSize }
import ./recurrence { Recurrence, Weights, period_of }
import ./register { Register }

pub type Fold {
  register: Register,
  stride: Int,
  next_line: Weights,  // These reach a stride on.
  lines: Lines,
}
  claim @stride >= 1 and @next_line == @register.rule.reaching(@stride % @register.rule.period)

// Some shapes can only be folded one way.
type Lines = rows | columns

// Converts a pair between (x, y) and (along a line, across the lines), in either direction.
fn Lines.convert(self, first: Int, second: Int) -> (Int, Int) {
  if self is :rows { (first, second) } else { (second, first) }
}

pub spec fn Fold.symbol_count(self) -> Int { @register.rule.field.size }

pub spec fn Fold.symbol_at(self, x: Int, y: Int) -> u8 {
  opaque

  claim result < @symbol_count()

  @register.rule.symbol_at(@distance_to(x, y))
}

// Says whether a patch fits with its top left symbol at a place.
pub spec fn Fold.shows(self, patch: Patch, place: (Int, Int)) -> Bool {
  opaque
  place.0 >= 0 and place.1 >= 0 and every y in 0..patch.height {
    every x in 0..patch.width { patch.at(x, y) == @symbol_at(place.0 + x, place.1 + y) }
  }
}

// Returns how far along the sequence a place is. This counts on past its end, where it repeats.
spec fn Fold.distance_to(self, x: Int, y: Int) -> Int {
  claim if x >= 0 and y >= 0 { result >= 0 }

  if @lines is :rows { y * @stride + x } else { x * @stride + y }
}

// The register's period has to be at least the number of places for a window.
pub fn Fold.new(
  field_size: FieldSize,
  order: Int,
  window: Extent,
  extent: Extent,
  checkpoints: Checkpoints,
) -> Fold {
  require 1 <= window.width <= extent.width, 1 <= window.height <= extent.height

  claim if succeeds { result.symbol_count() == field_size }
  claim if succeeds and window_places(window, extent) < field_size.power(order) {
    result.suits(window, extent)
  }

  period = period_of(field_size, order)
  check_limit(checkpoints, [period])

  field = Frozen.of(Field(field_size))
  var rng = random.new(0)
  for attempt in 0..300 {
    lines = Lines.all[attempt % 2]
    (along, across) =
      lines.convert(extent.width - window.width + 1, extent.height - window.height + 1)

    // If all the windows start on one line, any stride keeps them apart.
    stride = if across == 1 {
      1 + rng.below(period)
    } else {
      along + rng.below((period - along) / (across - 1) - along + 1)
    }

    prove if window_places(window, extent) <= period { (across - 1) * stride + along <= period }
    rule = Recurrence.draw(field, order, edit rng)
    (length, line_count) = lines.convert(window.width, window.height)
    if is_solvable(rule, stride, length, line_count) {
      next_line = rule.weights_at(stride % period)
      register = Register(rule, spacing_for(checkpoints, period))
      return Fold { register, stride, next_line, lines }
    }
  }

  // An attempt usually has better than one chance in ten. But if the sheet is under two windows
  // wide and uses nearly the whole period, every stride that's left may repeat a line inside the
  // window.
  fail Refusal.too_tight
}

// Says whether a window of this shape always fixes the register's window.
fn is_solvable(rule: Recurrence, stride: Int, length: Int, line_count: Int) -> Bool {
  require stride >= 1

  claim if result { only_zeros_give_zeros(rule, stride, length, line_count) }

  // Whatever lies more than an order away, in either direction, follows from what's before it.
  (width, height) = (min(length, rule.order()), min(line_count, rule.order()))
  zeros = Patch { width, height, symbols: List.filled(width * height, u8(0)) }
  equations = equations_for(rule, stride, zeros) else return false
  proof one_solution_is_zeros(rule, stride, zeros, equations, length, line_count)
  equations.free_count() == 0
}

// Returns what a patch, whose rows are lines, says about the register's window at its first symbol.
// It returns none if it finds that the patch contradicts itself.
fn equations_for(rule: Recurrence, stride: Int, patch: Patch) -> Equations? {
  require stride >= 1

  claim every window: List<u8> {
    if gives_patch(rule, stride, window, patch) { result is some(found) and found.allows(window) }
  }

  var equations = Equations(rule.field, rule.order()), line_start = rule.weights_at(0)
  next_line = rule.weights_at(stride)
  for y in 0..patch.height {
    invariant line_start == rule.reaching(y * stride) and loses_none(equations, rule, stride, patch)

    var weights = copy line_start
    for x, symbol in patch.row(y).first_items(rule.order() + 1) {
      invariant weights == rule.reaching(y * stride + x)
        and loses_none(equations, rule, stride, patch)

      prove every window: List<u8> {
        if gives_patch(rule, stride, window, patch) { rule.weigh(weights, window) == symbol }
      }

      if not equations.add(weights, symbol) { return none }
      rule.move_one_on(edit weights)
    }

    // A few spare lines catch most wrong guesses before they cost a walk to a checkpoint.
    if y >= rule.order() and equations.solution_count() == 1 { break }
    proof rule.distances_add(y * stride, stride)
    line_start = rule.combine(line_start, next_line)
  }

  equations
}

// Returns the patch whose top left symbol is at (x, y).
pub fn Fold.read(self, left: Int, top: Int, extent: Extent) -> Patch {
  require left >= 0, top >= 0

  claim result.extent() == extent
  claim every y in 0..extent.height {
    every x in 0..extent.width { result.at(x, y) == @symbol_at(left + x, top + y) }
  }

  (along, first_line) = @lines.convert(left, top)
  (length, line_count) = @lines.convert(extent.width, extent.height)
  patch = @read_lines(along, first_line, length, line_count)
  if @lines is :rows { patch } else { transposed(patch) }
}

fn Fold.read_lines(self, along: Int, first_line: Int, length: Size, line_count: Size) -> Patch {
  require along >= 0, first_line >= 0

  spec rule = @register.rule

  claim result.width == length and result.height == line_count
  claim every y in 0..line_count {
    every x in 0..length {
      result.at(x, y) == rule.symbol_at((first_line + y) * @stride + along + x)
    }
  }

  // Seeking a position takes a jump for each of its bits, but the next line is just one jump away.
  start = i128(first_line) * @stride + along
  var window = @register.symbols(Int(start % @register.rule.period), @register.rule.order())
  proof rule.shows_on_every_lap(window, start)

  var symbols = List<u8>()
  for line in 0..line_count {
    spec distance = (first_line + line) * @stride + along

    invariant symbols.size == line * length and window == rule.window_at(distance)
    invariant every y in 0..line {
      every x in 0..length {
        symbols.get(y * length + x) == rule.symbol_at((first_line + y) * @stride + along + x)
      }
    }

    var row = copy window
    proof rule.is_periodic(distance)
    proof rule.window_is_shown(distance % rule.period)
    @register.rule.extend(edit row, length)
    row.truncate(length)
    proof rule.shows_on_every_lap(row, distance)
    symbols.append(row)

    window = @register.rule.jump(window, @next_line)
    proof rule.sum_ignores_laps(distance, @stride)
  }

  Patch { width: length, height: line_count, symbols }
}

// Returns equations for the register's window at a patch's top left symbol, or none if the patch
// can't be anywhere. They may not use all of the patch, so the caller has to check each solution.
pub fn Fold.equations_of(self, patch: Patch) -> Equations? {
  claim every place: (Int, Int) {
    if @shows(patch, place) {
      result is some(equations) and equations.allows(@window_at(place))
    }
  }

  lined = if @lines is :rows { patch } else { transposed(patch) }
  prove every place: (Int, Int) {
    if @shows(patch, place) {
      gives_patch(@register.rule, @stride, @window_at(place), lined)
    }
  } by {
    @window_gives_what_it_shows(patch, lined, place)
  }

  equations_for(@register.rule, @stride, lined)
}

pub fn Fold.rule(self) -> read Recurrence { @register.rule }

// Returns the weights that reach from any place to the one that's this far east and south of it.
pub spec fn Fold.reaching(self, x: Int, y: Int) -> [u8] {
  @register.rule.reaching(@distance_to(x, y))
}

// Returns the weights that reach from a place to each of the first `count` in a row or a column.
pub fn Fold.weights_along(self, step: (Int, Int), count: Size) -> List<Weights> {
  require step == (1, 0) or step == (0, 1)

  claim result.size == count
    and every at, each in result { each == @reaching(at * step.0, at * step.1) }

  rule = @register.rule
  (along, line) = @lines.convert(step.0, step.1)
  distance = line * @stride + along
  hop = rule.weights_at(distance)
  var reached = List<Weights>(), weights = rule.weights_at(0)
  for done in 0..count {
    invariant weights == rule.reaching(done * distance)
    invariant reached.size == done
      and every at, each in reached { each == rule.reaching(at * distance) }

    reached.push(weights)
    proof rule.distances_add(done * distance, distance)
    weights = rule.combine(weights, hop)
  }

  reached
}

pub spec fn is_within(place: (Int, Int), last: (Int, Int)) -> Bool {
  0 <= place.0 <= last.0 and 0 <= place.1 <= last.1
}

// Returns each (x, y), up to the last of each, where the register has this window.
pub fn Fold.places_of(self, window: [u8], last: (Int, Int)) -> List<(Int, Int)> {
  claim result.all_distinct(place => place)
  claim every place: (Int, Int) {
    result.has(place) == (is_within(place, last) and @window_at(place) == window)
  } by {
    if is_within(place, last) { @window_is_at_one_position(place) }
  }

  position = @register.position_of(window) else return []
  @places_at(position, last)
}

// Returns the places that show a position of the sequence. A patch that's smaller than a window can
// have several, since it can start where the lines overlap.
fn Fold.places_at(self, position: Int, last: (Int, Int)) -> List<(Int, Int)> {
  require 0 <= position < @register.rule.period

  spec period = @register.rule.period

  claim result.all_distinct(place => place)
  claim every place: (Int, Int) { result.has(place) == @is_at(place, position, last) }

  (last_along, last_line) = @lines.convert(last.0, last.1)

  // This counts on past the end of the sequence, which repeats.
  var places = List<(Int, Int)>(), distance = i128(position)
  while distance <= i128(last_line) * @stride + last_along {
    invariant distance >= 0
      and distance % period == position
      and places.all_distinct(place => place)
    invariant every place: (Int, Int) {
      places.has(place)
        == (@is_at(place, position, last) and @distance_to(place.0, place.1) < distance)
    }

    var line = Int(min(distance / @stride, last_line))
    proof @lines_limit_distance(line, distance, last)
    while line >= 0 and distance - i128(line) * @stride <= last_along {
      invariant line <= last_line
        and line * @stride <= distance
        and places.all_distinct(place => place)
      invariant every place: (Int, Int) {
        here = @distance_to(place.0, place.1)
        is_done = here < distance or (here == distance and @line_of(place) > line)
        places.has(place) == (@is_at(place, position, last) and is_done)
      }

      places.push(@lines.convert(Int(distance - i128(line) * @stride), line))
      line -= 1
    }

    proof @lines_limit_distance(line, distance, last)
    proof next_with_remainder(distance, period)
    distance += @register.rule.period
  }

  places
}
