test prime_factors {
  1             => []
  2             => [2]
  49            => [7]
  360           => [2, 3, 5]
  4_294_967_295 => [3, 5, 17, 257, 65_537]
}

test "every field that fits in a byte obeys the laws of arithmetic" {
  for size in 2..=256 {
    if not is_prime_power(size) { continue }
    field = Field.new(size)
    for number in 0..size {
      (a, b, c) = (u8(number), u8((number * 7 + 1) % size), u8((number * number + 3) % size))
      expect field.plus(a, 0) == a and field.times(a, 1) == a
      expect field.plus(a, field.negative(a)) == 0
      expect a == 0 or field.times(a, field.inverse(a)) == 1
      expect field.times(field.times(a, b), c) == field.times(a, field.times(c, b))
      expect field.times(a, field.plus(b, c)) == field.dot([a, a], [b, c])
    }
  }
}

test "add_multiple works on each element" {
  var target: List<u8> = [1, 2, 3]
  Field.new(5).add_multiple(edit target, 2, [4, 0, 1])
  expect target == [4, 2, 0]
}
