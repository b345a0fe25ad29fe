import random
import ./field { Field }

fn register_of(size: u8, order: Int, spacing: Int) -> Register {
  var rng = random.new(0)
  Register.new(Recurrence.draw(Frozen.of(Field.new(Int(size))), order, edit rng), spacing)
}

test "every window is read from its position and found there, whatever the spacing" {
  (size, order) = each((2, 1), (2, 7), (3, 1), (3, 4), (4, 3), (9, 2), (11, 2), (16, 2))
  register = register_of(u8(size), order, each(1, 2, 7, 20, 1000, Int.max_value()))
  period = register.rule.period
  whole = register.symbols(0, period + order)
  for position in 0..period {
    window = whole[position..position + order]
    expect register.symbols(position, order) == window
    expect register.position_of(window) == position
  }
}

test "the window of all zeros is nowhere" {
  expect register_of(3, 4, 5).position_of([0, 0, 0, 0]) is none
}

test "only one window in each spacing is stored" {
  expect register_of(2, 20, 1024).checkpoints.size == 1024
}

test "with more symbols, as many checkpoints make a lookup shorter" {
  register = register_of(17, 4, 320)
  expect register.checkpoints.size == register.rule.period.ceil_div(320)
  expect register.max_steps == 320 / 16
}
