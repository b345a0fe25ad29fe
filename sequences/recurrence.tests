fn drawn(size: u8, order: Int, seed: Int) -> Recurrence {
  var rng = random.new(seed)
  Recurrence.draw(Frozen.of(Field.new(Int(size))), order, edit rng)
}

fn first_symbols(rule: Recurrence, count: Int) -> List<u8> {
  var symbols = List.filled(rule.order(), u8(1))
  rule.extend(edit symbols, count)
  symbols
}

test "the sequence has every window but zero, once each" {
  order = each(1..5)
  rule = drawn(each(2, 3, 4, 5, 8, 9), order, each(0..3))
  symbols = first_symbols(rule, rule.period + order - 1)
  windows = Set.of(List.filled_by(rule.period, at => copy symbols[at..at + order]))
  expect windows.size == rule.field.size.pow(order) - 1
  expect not windows.has(List.filled(order, u8(0)))
}

test "a jump lands where stepping does" (distance: u8, seed: u8) {
  order = each(1, 2, 7)
  rule = drawn(each(2, 7, 9), order, seed)
  symbols = first_symbols(rule, Int(distance) + order)
  expect rule.jump(symbols[..order], rule.weights_at(distance)) == symbols[distance..]
}
