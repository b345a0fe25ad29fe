// Why checking pairs of elements is enough for the laws of three.

part of tables

spec fn Tables.is_next_power(self, powers: [u8], generator: u8, at: Int) -> Bool {
  0 <= at < powers.size
    and powers[at] < @size
    and generator < @size
    and powers[at] == if at == 0 { 1 } else { @product(generator, powers[at - 1]) }
}

spec fn Tables.has_inverse(self, a: u8) -> Bool {
  any b in 0..@size { @product(a, u8(b)) == 1 }
}

spec fn Tables.is_checked_pair(self, a: u8, b: u8, generator: u8) -> Bool {
  opaque
  @obeys_pair_laws(a, b) and @sums_associate(1, a, b) and @scales(generator, a, b)
}

spec fn Tables.is_checked(self, a: u8, powers: [u8], generator: u8) -> Bool {
  opaque
  @has_identities(a)
    and (a == 0 or (powers.has(a) and @has_inverse(a)))
    and every b in 0..@size { @is_checked_pair(a, u8(b), generator) }
}

spec fn Tables.is_all_checked(self, powers: [u8], generator: u8) -> Bool {
  opaque
  (every at in 0..powers.size { @is_next_power(powers, generator, at) })
    and every a in 0..@size { @is_checked(u8(a), powers, generator) }
}

proof fn checked_pair(tables: Tables, powers: [u8], generator: u8, a: u8, b: u8) {
  require tables.is_all_checked(powers, generator)

  claim tables.has_identities(a) and tables.obeys_pair_laws(a, b)
  claim tables.sums_associate(1, a, b) and tables.scales(generator, a, b)

  prove tables.is_checked(tables.element(a), powers, generator)
  prove tables.is_checked_pair(tables.element(a), tables.element(b), generator)
}

proof fn power_scales(tables: Tables, powers: [u8], generator: u8, at: Int, b: u8, c: u8) {
  require tables.is_all_checked(powers, generator), 0 <= at < powers.size
  decreases at

  claim tables.scales(powers[at], b, c)

  prove tables.is_next_power(powers, generator, at)

  if at == 0 {
    checked_pair(tables, powers, generator, b, c)
    checked_pair(tables, powers, generator, b, 1)
    checked_pair(tables, powers, generator, c, 1)
    checked_pair(tables, powers, generator, tables.sum(b, c), 1)
    checked_pair(tables, powers, generator, tables.product(b, c), 1)
  } else {
    lower = powers[at - 1]
    power_scales(tables, powers, generator, at - 1, b, c)
    checked_pair(tables, powers, generator, lower, b)
    checked_pair(tables, powers, generator, lower, c)
    checked_pair(tables, powers, generator, lower, tables.sum(b, c))
    checked_pair(tables, powers, generator, lower, tables.product(b, c))
    checked_pair(tables, powers, generator, tables.product(lower, b), c)
    checked_pair(tables, powers, generator, tables.product(lower, b), tables.product(lower, c))
  }
}

proof fn element_scales(tables: Tables, powers: [u8], generator: u8, a: u8, b: u8, c: u8) {
  require tables.is_all_checked(powers, generator)

  claim tables.scales(a, b, c)

  if tables.element(a) == 0 {
    checked_pair(tables, powers, generator, 0, 0)
    prove every other: u8 { tables.product(0, other) == 0 } by {
      checked_pair(tables, powers, generator, other, 0)
    }
  } else {
    if powers.find(a) is some(at) { power_scales(tables, powers, generator, at, b, c) }
  }
}

// Dividing all three by `a` turns this into the case that was checked, where `a` is 1.
proof fn element_associates(tables: Tables, powers: [u8], generator: u8, a: u8, b: u8, c: u8) {
  require tables.is_all_checked(powers, generator)

  claim tables.sums_associate(a, b, c)

  if tables.element(a) == 0 {
    checked_pair(tables, powers, generator, b, 0)
    checked_pair(tables, powers, generator, b, c)
    checked_pair(tables, powers, generator, tables.sum(b, c), 0)
  } else {
    prove every inverse: u8 {
      if tables.product(a, inverse) == 1 { tables.sums_associate(a, b, c) }
    } by {
      (x, y) = (tables.product(inverse, b), tables.product(inverse, c))
      element_scales(tables, powers, generator, a, inverse, b)
      element_scales(tables, powers, generator, a, inverse, c)
      checked_pair(tables, powers, generator, a, 1)
      checked_pair(tables, powers, generator, b, 1)
      checked_pair(tables, powers, generator, c, 1)
      checked_pair(tables, powers, generator, x, y)
      element_scales(tables, powers, generator, a, x, y)
      element_scales(tables, powers, generator, a, 1, x)
      element_scales(tables, powers, generator, a, 1, tables.sum(x, y))
      element_scales(tables, powers, generator, a, tables.sum(1, x), y)
      prove tables.sums_associate(a, tables.element(b), tables.element(c))
    }
  }
}

proof fn pairs_are_enough(tables: Tables, powers: [u8], generator: u8) {
  require tables.is_all_checked(powers, generator)

  claim tables.obeys_every_law()

  prove every a: u8 {
    every b: u8 {
      every c: u8 { tables.obeys_laws_at(a, b, c) }
    }
  } by {
    checked_pair(tables, powers, generator, a, b)
    element_scales(tables, powers, generator, a, b, c)
    element_associates(tables, powers, generator, a, b, c)
  }
}
