// Why a window of a sheet fixes its place.

part of fold

// Says whether a patch, whose rows are lines, is what follows from a window of the register.
spec fn gives_patch(rule: Recurrence, stride: Int, window: [u8], patch: Patch) -> Bool {
  opaque

  claim if result { rule.is_window(window) }

  rule.is_window(window) and every y in 0..patch.height {
    every x in 0..patch.width {
      patch.at(x, y) == rule.weigh(rule.reaching(y * stride + x), window)
    }
  }
}

spec fn loses_none(equations: Equations, rule: Recurrence, stride: Int, patch: Patch) -> Bool {
  identical(equations.field, rule.field) and every window: List<u8> {
    if gives_patch(rule, stride, window, patch) { equations.allows(window) }
  }
}

// Says whether all of a shape's symbols are zero, when it starts at this window of the register.
spec fn gives_zeros(
  rule: Recurrence,
  stride: Int,
  window: [u8],
  length: Int,
  line_count: Int,
) -> Bool {
  rule.is_window(window) and every y in 0..line_count {
    every x in 0..length { rule.weigh(rule.reaching(y * stride + x), window) == 0 }
  }
}

spec fn only_zeros_give_zeros(rule: Recurrence, stride: Int, length: Int, line_count: Int) -> Bool {
  opaque
  every window: List<u8> {
    if gives_zeros(rule, stride, window, length, line_count) {
      window == repeated_byte(0, rule.order())
    }
  }
}

proof fn one_solution_is_zeros(
  rule: Recurrence,
  stride: Int,
  zeros: Patch,
  equations: Equations,
  length: Int,
  line_count: Int,
) {
  require zeros.width <= length,
    zeros.height <= line_count,
    every symbol in zeros.symbols { symbol == 0 }
  require every window: List<u8> {
    if gives_patch(rule, stride, window, zeros) { equations.allows(window) }
  }

  claim if equations.free_count() == 0 { only_zeros_give_zeros(rule, stride, length, line_count) }

  if equations.free_count() > 0 { return }
  blank = repeated_byte(0, rule.order())
  prove every y in 0..zeros.height {
    every x in 0..zeros.width {
      zeros.at(x, y) == 0 and rule.weigh(rule.reaching(y * stride + x), blank) == 0
    }
  } by {
    rule.field.zero_terms_add_nothing(rule.reaching(y * stride + x), blank, 0, rule.order())
  }

  prove every window: List<u8> {
    if gives_zeros(rule, stride, window, length, line_count) { window == blank }
  } by {
    equations.full_rows_allow_one(window, blank, 0)
  }
}

// Says whether each place for a window has its own position in the sequence, which it can be solved
// for.
pub spec fn Fold.suits(self, window: Extent, extent: Extent) -> Bool {
  (across, down) = (extent.width - window.width, extent.height - window.height)
  (last_along, last_line) = if @lines is :rows { (across, down) } else { (down, across) }
  (length, line_count) = @lines.convert(window.width, window.height)
  (last_line == 0 or last_along < @stride)
    and last_line * @stride + last_along < @register.rule.period
    and only_zeros_give_zeros(@register.rule, @stride, length, line_count)
}

// If two places have the same symbols, the difference of the register's windows there gives zeros.
proof fn same_symbols_need_same_window(
  rule: Recurrence,
  stride: Int,
  a: Int,
  b: Int,
  length: Int,
  line_count: Int,
) {
  require a >= 0, b >= 0, stride >= 1, only_zeros_give_zeros(rule, stride, length, line_count)
  require every y in 0..line_count {
    every x in 0..length {
      rule.symbol_at(a + y * stride + x) == rule.symbol_at(b + y * stride + x)
    }
  }

  claim rule.window_at(a) == rule.window_at(b)

  (field, a_window, b_window) = (rule.field, rule.window_at(a), rule.window_at(b))
  difference = field.plus_multiple(a_window, field.minus_one(), b_window)
  prove every y in 0..line_count {
    every x in 0..length { rule.weigh(rule.reaching(y * stride + x), difference) == 0 }
  } by {
    rule.weights_reach(y * stride + x, a)
    rule.weights_reach(y * stride + x, b)
    field.values_are_linear(rule.reaching(y * stride + x), a_window, field.minus_one(), b_window)
    field.difference_is_zero(rule.symbol_at(a + y * stride + x), rule.symbol_at(b + y * stride + x))
  }

  prove every at in 0..rule.order() { a_window[at] == b_window[at] }
}

pub proof fn Fold.window_fixes_place(
  self,
  window: Extent,
  extent: Extent,
  a: (Int, Int),
  b: (Int, Int),
) {
  require @suits(window, extent)
  require 0 <= a.0 <= extent.width - window.width, 0 <= a.1 <= extent.height - window.height
  require 0 <= b.0 <= extent.width - window.width, 0 <= b.1 <= extent.height - window.height
  require every y in 0..window.height {
    every x in 0..window.width { @symbol_at(a.0 + x, a.1 + y) == @symbol_at(b.0 + x, b.1 + y) }
  }

  claim a == b

  rule = @register.rule
  (a_start, b_start) = (@distance_to(a.0, a.1), @distance_to(b.0, b.1))
  (length, line_count) = @lines.convert(window.width, window.height)
  prove every line in 0..line_count {
    every along in 0..length {
      rule.symbol_at(a_start + line * @stride + along)
        == rule.symbol_at(b_start + line * @stride + along)
    }
  } by {
    (x, y) = @lines.convert(along, line)
    prove @symbol_at(a.0 + x, a.1 + y) == @symbol_at(b.0 + x, b.1 + y)
  }

  same_symbols_need_same_window(rule, @stride, a_start, b_start, length, line_count)

  rule.windows_differ(a_start, b_start)
}

// Returns the register's window at a place.
pub spec fn Fold.window_at(self, place: (Int, Int)) -> [u8] {
  opaque
  @register.rule.window_at(@distance_to(place.0, place.1))
}

proof fn Fold.window_gives_what_it_shows(self, patch: Patch, lined: Patch, place: (Int, Int)) {
  require @shows(patch, place),
    (lined.width, lined.height) == @lines.convert(patch.width, patch.height)
  require every y in 0..lined.height {
    every x in 0..lined.width {
      lined.at(x, y) == if @lines is :rows { patch.at(x, y) } else { patch.at(y, x) }
    }
  }

  claim gives_patch(@register.rule, @stride, @window_at(place), lined)

  rule = @register.rule
  prove every line in 0..lined.height {
    every along in 0..lined.width {
      lined.at(along, line) == rule.weigh(rule.reaching(line * @stride + along), @window_at(place))
    }
  } by {
    (x, y) = @lines.convert(along, line)
    prove patch.at(x, y) == @symbol_at(place.0 + x, place.1 + y)
    rule.weights_reach(line * @stride + along, @distance_to(place.0, place.1))
  }
}

proof fn Fold.window_is_at_one_position(self, place: (Int, Int)) {
  require place.0 >= 0, place.1 >= 0

  spec rule = @register.rule
  spec here = @distance_to(place.0, place.1) % rule.period

  claim @window_at(place) != repeated_byte(0, rule.order())
  claim every position in 0..rule.period {
    (@window_at(place) == rule.window_at(position)) == (here == position)
  } by {
    rule.windows_differ(here, position)
  }

  rule.is_periodic(@distance_to(place.0, place.1))
  rule.is_never_all_zeros(here)
}

spec fn Fold.line_of(self, place: (Int, Int)) -> Int {
  if @lines is :rows { place.1 } else { place.0 }
}

spec fn Fold.is_at(self, place: (Int, Int), position: Int, last: (Int, Int)) -> Bool {
  is_within(place, last) and @distance_to(place.0, place.1) % @register.rule.period == position
}

// A distance isn't on a line that starts after it, or on one that ends before it.
proof fn Fold.lines_limit_distance(self, line: Int, distance: Int, last: (Int, Int)) {
  spec last_along = if @lines is :rows { last.0 } else { last.1 }

  claim every place: (Int, Int) {
    if is_within(place, last) and @distance_to(place.0, place.1) == distance {
      if @line_of(place) > line {
        (line + 1) * @stride <= distance
      } else {
        distance <= line * @stride + last_along
      }
    }
  }
}

// The weights for a column and a row combine to give the symbol where they cross.
pub proof fn Fold.weights_give_symbol(self, place: (Int, Int), x: Int, y: Int) {
  require place.0 >= 0, place.1 >= 0, x >= 0, y >= 0

  spec weights = @rule().combined(@reaching(x, 0), @reaching(0, y), 0)

  claim @rule().weigh(weights, @window_at(place)) == @symbol_at(place.0 + x, place.1 + y)

  @register.rule.distances_add(@distance_to(x, 0), @distance_to(0, y))
  @register.rule.weights_reach(@distance_to(x, y), @distance_to(place.0, place.1))
}
