fn modulo(size: FieldSize) -> Tables {
  sums = List.filled_by(size * size, at => u8((at / size + at % size) % size))
  products = List.filled_by(size * size, at => u8(at / size * (at % size) % size))
  Tables { size, prime: size, sums, products }
}

test "remainders of a prime pass the check, given all the powers of a generator" {
  expect modulo(5).is_field([1, 2, 4, 3])
  expect not modulo(5).is_field([])
  expect not modulo(5).is_field([1, 4])
  expect not modulo(5).is_field([1, 2, 3, 4])
  expect not modulo(4).is_field([1, 3])
}

test "any one wrong entry fails the check" {
  var tables = modulo(5)
  edit entries = if each(true, false) { tables.sums } else { tables.products }
  at = each(0..25)
  entries[at] = (entries[at] + u8(each(1..5))) % 5
  expect not tables.is_field([1, 2, 4, 3])
}
