test "every window is in the cycle once, and is found where it is" {
  (symbol_count, order) = each(
    (2, 1),
    (2, 2),
    (2, 9),
    (3, 5),
    (4, 4),
    (6, 1),
    (6, 3),
    (10, 3),
    (12, 2),
    (30, 2),
    (210, 1),
    (256, 1),
  )

  cycle = Cycle.new(symbol_count, order, each(0, 1), Checkpoints {})
  expect cycle.length == symbol_count.pow(order)

  whole = cycle.symbols(0, cycle.length + order)
  expect whole.all(symbol => symbol < symbol_count)
  for position in 0..cycle.length {
    window = whole[position..position + order]
    expect cycle.symbols(position, order) == window
    expect cycle.position_of(window) == position
  }
}

test "positions near the top of an Int don't overflow" {
  cycle = Cycle.new(210, 8, 0, Checkpoints {})
  for position in [0, cycle.length / 3, cycle.length - 1] {
    expect cycle.position_of(cycle.symbols(position, 8)) == position
  }
}

test "the checkpoints of all the wheels count toward the limit" {
  expect Cycle.new(6, 2, 0, Checkpoints { spacing: 1, limit: 11 }) succeeds
  expect Cycle.new(6, 2, 0, Checkpoints {
    spacing: 1,
    limit: 10,
  }) fails Refusal.too_many_checkpoints(11)
}

test "a loop's first symbols come again at its end" {
  (symbol_count, order) = each((2, 1), (2, 6), (3, 1), (3, 4), (4, 3), (6, 2), (12, 2), (15, 2))
  cycle = Cycle.new(symbol_count, order, each(0, 1), Checkpoints {})
  for length in 1..=cycle.length {
    starts = cycle.loop_starts(length)

    // Only a wheel of two digits can lack a loop of some length.
    expect symbol_count % 4 == 2 or not starts.is_empty()
    for start in starts {
      symbols = cycle.symbols(start, length + order - 1)
      expect symbols[length..] == symbols[..order - 1]
    }
  }
}

test "a window gives the symbol after it, even at a wheel's extra zero" {
  (size, order) = (each(2, 3, 4, 6, 12), each(1, 2, 3))
  cycle = Cycle(size, order, 0, Checkpoints {})
  symbols = cycle.symbols(0, cycle.length + order)
  for at in 0..cycle.length {
    expect cycle.symbol_after(symbols[at..at + order]) == symbols[at + order]
  }
}
