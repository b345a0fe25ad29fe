// Why the extra zero gives a wheel the window of all zeros, and disturbs no other.

part of de_bruijn

spec fn Wheel.size(self) -> Int { @register.rule.field.size }

spec fn Wheel.digit_at(self, position: Int) -> u8 {
  opaque

  claim result < @size()

  turn = position % (@register.rule.period + 1)
  if turn == 0 { 0 } else { @register.rule.symbol_at(turn - 1) }
}

spec fn Wheel.digit_of(self, symbol: Int) -> Int { symbol / @place % @size() }

spec fn Wheel.is_loop_start(self, start: Int, distance: Int) -> Bool {
  0 <= start < @length() and every at in 0..@register.rule.order() - 1 {
    @digit_at(start + at) == @digit_at(start + distance + at)
  }
}

proof fn Wheel.goes_round(self, position: Int, steps: Int) {
  require position >= 0, steps >= 0

  claim @digit_at(position % @length() + steps) == @digit_at(position + steps)

  remainder_of_sum(position, steps, @length())
}

// Each lap is the extra zero, and then the register's sequence.
proof fn Wheel.lap_follows_register(self, start: Int) {
  require start >= 0, start % @length() == 0

  claim @digit_at(start) == 0 and (start + @length()) % @length() == 0
  claim every position in start + 1..start + @length() {
    @digit_at(position) == @register.rule.symbol_at(position - start - 1)
  }
}

// A window that runs on past the extra zero only reaches the zeros that the sequence starts with.
proof fn Wheel.has_registers_window(self, turn: Int, at: Int) {
  require 0 <= turn < @length(), 0 <= at < @register.rule.order()

  claim @digit_at(turn + at) == if turn == 0 { 0 } else { @register.rule.window_at(turn - 1)[at] }

  rule = @register.rule
  unfold @digit_at(turn + at)
  if turn > 0 { rule.symbol_in_window(turn - 1, at) }
  if turn > 0 and turn + at < @length() { return }

  past = if turn == 0 { at } else { turn + at - @length() }
  remainder_ignores_multiples(past, 1, @length())
  if past % @length() > 0 { rule.starts_with_zeros(past % @length() - 1) }
  rule.is_periodic(past)
  rule.is_periodic(past + rule.period)
}

proof fn Wheel.window_fixes_turn(self, a: Int, b: Int) {
  require 0 <= a < @length(), 0 <= b < @length()
  require every at in 0..@register.rule.order() { @digit_at(a + at) == @digit_at(b + at) }

  claim a == b

  (rule, low, high) = (@register.rule, min(a, b), max(a, b))
  if low == high { return }
  window = if low == 0 { repeated_byte(0, rule.order()) } else { rule.window_at(low - 1) }
  prove every at in 0..rule.order() { window[at] == rule.window_at(high - 1)[at] } by {
    @has_registers_window(a, at)
    @has_registers_window(b, at)
  }

  if low == 0 { rule.is_never_all_zeros(high - 1) } else { rule.windows_differ(low - 1, high - 1) }
}

// Says whether the wheel has its digits of a window's symbols at a position.
spec fn Wheel.has_window(self, window: [u8], position: Int) -> Bool {
  opaque
  position >= 0
    and window.size == @register.rule.order()
    and every at, symbol in window { @digit_at(position + at) == @digit_of(symbol) }
}

spec fn Wheel.follower(self, digits: [u8]) -> Int {
  next = @register.rule.weigh(@register.rule.feedback, digits)
  if next <= 1 and every at in 1..digits.size { digits[at] == 0 } { 1 - next } else { next }
}

proof fn Wheel.window_gives_next(self, digits: [u8], position: Int) {
  require position >= 0, digits.size == @register.rule.order()
  require every at, digit in digits { digit == @digit_at(position + at) }

  claim @digit_at(position + digits.size) == @follower(digits)

  (rule, turn, last) = (@register.rule, position % @length(), digits.size - 1)
  window = if turn == 0 { repeated_byte(0, rule.order()) } else { rule.window_at(turn - 1) }
  prove every at in 0..digits.size { digits[at] == window[at] } by {
    @has_registers_window(turn, at)
  }

  @goes_round(position, digits.size)
  @goes_round(turn + 1, last)
  @has_registers_window((turn + 1) % @length(), last)
  prove rule.window_at(0) == repeated_byte(0, last) + [1]
  if turn == 0 {
    rule.field.zero_terms_add_nothing(rule.feedback, digits, 0, rule.order())
    return
  }

  next = rule.weigh(rule.feedback, digits)
  prove rule.window_at(turn) == digits[1..] + [next]
  rule.is_never_all_zeros(turn)
  if turn == rule.period {
    prove rule.window_at(turn)[last] == 1
    prove every at in 1..digits.size { digits[at] == 0 }
  } else {
    rule.windows_differ(0, turn)
    if every at in 1..digits.size { digits[at] == 0 } {
      prove digits[1..] == repeated_byte(0, last)
      prove next > 1
    }
  }
}
