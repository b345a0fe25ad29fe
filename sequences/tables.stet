// The tables of a field's sums and products, and a check that they obey the laws of arithmetic.

part proofs/laws

import ./field { FieldSize }

pub data Tables { size: FieldSize, prime: FieldSize, sums: List<u8>, products: List<u8> }
  where prime <= size

pub fn Tables.plus(self, a: u8, b: u8) -> u8 {
  claim if a < @size and b < @size { result == @sum(a, b) }

  @sums[Int(a) * @size + b]
}

pub fn Tables.times(self, a: u8, b: u8) -> u8 {
  claim if a < @size and b < @size { result == @product(a, b) }

  @products[Int(a) * @size + b]
}

pub spec fn Tables.sum(self, a: u8, b: u8) -> u8 {
  opaque
  @sums.get(@element(a) * @size + @element(b)) else 0
}

pub spec fn Tables.product(self, a: u8, b: u8) -> u8 {
  opaque
  @products.get(@element(a) * @size + @element(b)) else 0
}

// A byte that's outside the field counts as zero, so that most laws hold for every byte.
spec fn Tables.element(self, byte: u8) -> u8 {
  if byte < @size { byte } else { 0 }
}

// Checks the laws on pairs of elements. The laws of three follow, since every element but zero is
// among the `powers` of one generator, so this takes no longer than filling the tables does.
pub fn Tables.is_field(self, powers: [u8]) -> Bool {
  claim if result { @obeys_every_law() }

  if powers.is_empty() { return false }
  generator = powers[1 % powers.size]
  for at, power in powers {
    if power >= @size or generator >= @size { return false }
    if power != (if at == 0 { 1 } else { @times(generator, powers[at - 1]) }) { return false }
  }

  for a in 0..@size {
    if not @passes_checks(u8(a), powers, generator) { return false }
  }

  proof pairs_are_enough(self, powers, generator)
  true
}

fn Tables.passes_checks(self, a: u8, powers: [u8], generator: u8) -> Bool {
  require a < @size, generator < @size

  claim if result { @is_checked(a, powers, generator) }

  if @plus(a, 0) != a or @times(a, 0) != 0 or @times(a, 1) != a { return false }
  if @plus(a, @times(a, u8(@prime - 1))) != 0 { return false }
  if a != 0 and not powers.has(a) { return false }

  var has_inverse = a == 0
  (next, scaled) = (@plus(1, a), @times(generator, a))
  if next >= @size or scaled >= @size { return false }
  for number in 0..@size {
    invariant every done in 0..number { @is_checked_pair(a, u8(done), generator) }
    invariant if has_inverse and a != 0 { @has_inverse(a) }

    b = u8(number)
    (sum, product, scaled_b) = (@plus(a, b), @times(a, b), @times(generator, b))
    is_lawful = sum < @size
      and product < @size
      and scaled_b < @size
      and sum == @plus(b, a)
      and product == @times(b, a)
      and @plus(1, sum) == @plus(next, b)
      and @times(generator, product) == @times(scaled, b)
      and @times(generator, sum) == @plus(scaled, scaled_b)
      and (@size != @prime or (sum == (a + number) % @size and product == a * number % @size))
    if not is_lawful { return false }
    if product == 1 { has_inverse = true }
  }

  has_inverse
}

pub spec fn Tables.obeys_every_law(self) -> Bool {
  opaque
  every a: u8 {
    every b: u8 {
      every c: u8 { @obeys_laws_at(a, b, c) }
    }
  }
}

pub spec fn Tables.obeys_laws_at(self, a: u8, b: u8, c: u8) -> Bool {
  opaque
  @has_identities(a) and @obeys_pair_laws(a, b) and @sums_associate(a, b, c) and @scales(a, b, c)
}

pub spec fn Tables.has_identities(self, a: u8) -> Bool {
  @sum(a, 0) == @element(a)
    and @product(a, 1) == @element(a)
    and @product(a, 0) == 0
    and @sum(a, @product(a, u8(@prime - 1))) == 0
}

pub spec fn Tables.obeys_pair_laws(self, a: u8, b: u8) -> Bool {
  @sum(a, b) == @sum(b, a)
    and @sum(a, b) < @size
    and @product(a, b) == @product(b, a)
    and @product(a, b) < @size
    and if @size == @prime and a < @size and b < @size {
      @sum(a, b) == (a + b) % @size and @product(a, b) == a * b % @size
    }
}

pub spec fn Tables.sums_associate(self, a: u8, b: u8, c: u8) -> Bool {
  @sum(a, @sum(b, c)) == @sum(@sum(a, b), c)
}

// Multiplying by `a` is associative and distributive.
pub spec fn Tables.scales(self, a: u8, b: u8, c: u8) -> Bool {
  @product(a, @product(b, c)) == @product(@product(a, b), c)
    and @product(a, @sum(b, c)) == @sum(@product(a, b), @product(a, c))
}
