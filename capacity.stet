// Decides whether an extent fits a window, and how long a sequence it takes.
//
// A sequence's order is the number of symbols that fix a position in it. A pattern uses the lowest
// order that's enough, even if its window is larger. That takes fewer checkpoints, and leaves the
// rest of the window as a cross-check.

import ./patch { Extent }
import ./refusal { Refusal }
import ./sequences/field { FieldSize, has_one_prime_factor, is_prime_power }

// Two positions in a sequence of this length can be added in an Int.
pub const max_windows = 1 << 62

pub type Shape = strip | ring

// Each position of a ring starts a window, as does each of a strip's but the last few.
pub spec fn longest_track(shape: Shape, symbol_count: Int, window: Int) -> Int {
  symbol_count.power(window) + if shape is :strip { window - 1 } else { 0 }
}

pub spec fn shortest_track(shape: Shape, window: Int) -> Int {
  if shape is :strip { window } else { 1 }
}

// No sequence of up to `max_windows` windows is long enough for the track.
pub spec fn outgrows_every_sequence(
  shape: Shape,
  symbol_count: Int,
  window: Int,
  length: Int,
) -> Bool {
  every order in 1..=window {
    symbol_count.power(order) > max_windows or length > longest_track(shape, symbol_count, order)
  }
}

pub fn track_order(shape: Shape, symbol_count: FieldSize, window: Int, length: Int) -> Int {
  spec most = longest_track(shape, symbol_count, window)

  claim if succeeds {
    1 <= result <= window and length <= longest_track(shape, symbol_count, result)
  }

  claim if succeeds {
    result == 1 or length > longest_track(shape, symbol_count, result - 1)
  }

  claim if succeeds { shortest_track(shape, window) <= length <= most }
  claim if fails Refusal.too_many_windows {
    outgrows_every_sequence(shape, symbol_count, window, length)
  }

  claim if fails Refusal.too_large(reported) { reported == most and length > most }
  claim if 1 <= window <= length <= most and symbol_count.power(window) <= max_windows { succeeds }

  if window < 1 { fail Refusal.empty_window }

  // A window can go round a short ring more than once, but it can't hang off a strip.
  if length < (if shape is :strip { window } else { 1 }) { fail Refusal.too_small }

  var order = 1, windows: Int = symbol_count
  loop {
    invariant 1 <= order <= window and windows == symbol_count.power(order)
    invariant every lower in 1..order { length > longest_track(shape, symbol_count, lower) }
    decreases window - order

    proof power_grows_with_exponent(symbol_count, order, window)

    // A strip's last window runs on past the position where it starts.
    longest = if shape is :strip { windows + order - 1 } else { windows }
    if length <= longest { return order }
    if order == window { fail Refusal.too_large(longest) }
    prove every higher in order + 1..=window {
      symbol_count.power(higher) >= symbol_count * windows
    }

    if windows > max_windows / symbol_count { fail Refusal.too_many_windows }
    order += 1
    windows *= symbol_count
  }
}

// A sheet is one register's sequence, which takes a power of a prime.
pub fn sheet_symbol_count(symbol_count: FieldSize) -> FieldSize {
  claim result <= symbol_count and has_one_prime_factor(result)
  claim every larger in result + 1..=symbol_count { not has_one_prime_factor(larger) }

  var count = symbol_count
  while not is_prime_power(count) { count -= 1 }

  count
}

pub spec fn holds_a_window(window: Extent, extent: Extent) -> Bool {
  1 <= window.width <= extent.width and 1 <= window.height <= extent.height
}

pub spec fn window_places(window: Extent, extent: Extent) -> Int {
  (extent.width - window.width + 1) * (extent.height - window.height + 1)
}

pub fn sheet_order(symbol_count: FieldSize, window: Extent, extent: Extent) -> Int {
  spec most = symbol_count.power(window.width * window.height) - 1

  claim if succeeds {
    result >= 1 and window_places(window, extent) < symbol_count.power(result)
  }

  claim if succeeds {
    symbol_count.power(result - 1) <= extent.width * extent.height
  }

  claim if succeeds {
    holds_a_window(window, extent) and window_places(window, extent) <= most
  }

  claim if fails Refusal.too_many_windows {
    most >= max_windows and extent.width * extent.height * symbol_count > max_windows
  }

  claim if fails Refusal.too_large(reported) {
    reported == most and window_places(window, extent) > most
  }

  if window.width < 1 or window.height < 1 { fail Refusal.empty_window }
  if extent.width < window.width or extent.height < window.height { fail Refusal.too_small }

  places = i128(extent.width - window.width + 1) * (extent.height - window.height + 1)

  // A period that's shorter than the sheet would show as stripes, so it's the last resort.
  var order = 1, windows: Int = symbol_count
  while windows <= area(extent) and order < area(window) {
    invariant order >= 1 and windows == symbol_count.power(order)

    proof power_grows_with_exponent(symbol_count, order, window.width * window.height)
    if windows > max_windows / symbol_count { fail Refusal.too_many_windows }
    order += 1
    windows *= symbol_count
  }

  proof power_grows_with_exponent(symbol_count, order, window.width * window.height)

  // The window of all zeros is never used.
  if places >= windows { fail Refusal.too_large(windows - 1) }
  order
}

fn area(extent: Extent) -> i128 { i128(extent.width) * extent.height }
