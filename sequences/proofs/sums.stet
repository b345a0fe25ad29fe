// A field's arithmetic as proofs see it, and the laws of weighted sums.

part of field

pub spec fn Field.sum(self, a: u8, b: u8) -> u8 {
  opaque

  claim result < @size
  claim if a < @size and b == 0 { result == a }
  claim if b < @size and a == 0 { result == b }

  proof @tables_obey_laws(a, b, 0)
  proof @tables_obey_laws(b, a, 0)

  @tables.sum(a, b)
}

pub spec fn Field.product(self, a: u8, b: u8) -> u8 {
  opaque

  claim result < @size
  claim if a == 0 or b == 0 { result == 0 }
  claim if a < @size and b == 1 { result == a }
  claim if b < @size and a == 1 { result == b }

  proof @tables_obey_laws(a, b, 0)
  proof @tables_obey_laws(b, a, 0)

  @tables.product(a, b)
}

pub spec fn Field.minus_one(self) -> u8 { u8(@tables.prime - 1) }

proof fn Field.tables_obey_laws(self, a: u8, b: u8, c: u8) {
  claim @tables.has_identities(a) and @tables.obeys_pair_laws(a, b)
  claim @tables.sums_associate(a, b, c) and @tables.scales(a, b, c)

  prove @tables.obeys_laws_at(a, b, c)
}

pub proof fn Field.sum_laws(self, a: u8, b: u8, c: u8) {
  claim @sum(a, b) == @sum(b, a) and @sum(a, @sum(b, c)) == @sum(@sum(a, b), c)
  claim @sum(a, @product(a, @minus_one())) == 0

  @tables_obey_laws(a, b, c)
}

pub proof fn Field.product_laws(self, a: u8, b: u8, c: u8) {
  claim @product(a, b) == @product(b, a)
  claim @product(a, @product(b, c)) == @product(@product(a, b), c)
  claim @product(a, @sum(b, c)) == @sum(@product(a, b), @product(a, c))

  @tables_obey_laws(a, b, c)
}

proof fn Field.one_more_term(self, total: Int, a: u8, b: u8) {
  require @size == @tables.prime, total >= 0, a < @size, b < @size

  claim (total + a * b) % @size == @sum(u8(total % @size), @product(a, b))

  @tables_obey_laws(a, b, 0)
  @tables_obey_laws(u8(total % @size), @product(a, b), 0)
}

// Adds up the first `count` values, each multiplied by its weight.
pub spec fn Field.weighted_sum(self, weights: [u8], values: [u8], count: Int) -> u8 {
  decreases count
  claim result < @size

  if not (1 <= count <= weights.size and count <= values.size) { return 0 }
  @sum(@weighted_sum(weights, values, count - 1), @product(weights[count - 1], values[count - 1]))
}

pub spec fn Field.plus_multiple(self, target: [u8], factor: u8, source: [u8]) -> [u8] {
  opaque

  require target.size == source.size

  claim result.size == target.size and are_below(result, @size)
  claim every at in 0..target.size { result[at] == @sum(target[at], @product(factor, source[at])) }

  range_list(0, target.size)
    .map(at => @sum(target.get(at) else 0, @product(factor, source.get(at) else 0)))
}

pub spec fn Field.scaled(self, factor: u8, source: [u8]) -> [u8] {
  @plus_multiple(repeated_byte(0, source.size), factor, source)
}

pub proof fn Field.weights_are_linear(
  self,
  a: [u8],
  factor: u8,
  b: [u8],
  values: [u8],
  count: Int,
) {
  require a.size == b.size, 0 <= count <= a.size, count <= values.size
  decreases count

  claim @weighted_sum(@plus_multiple(a, factor, b), values, count)
    == @sum(@weighted_sum(a, values, count), @product(factor, @weighted_sum(b, values, count)))

  if count > 0 {
    last = count - 1
    @weights_are_linear(a, factor, b, values, last)
    (a_term, b_term) = (@product(a[last], values[last]), @product(b[last], values[last]))
    (a_rest, b_rest) = (@weighted_sum(a, values, last), @weighted_sum(b, values, last))
    @multiply_out(a[last], factor, b[last], values[last])
    @product_laws(factor, b_rest, b_term)
    @regroup(a_rest, @product(factor, b_rest), a_term, @product(factor, b_term))
  }
}

proof fn Field.multiply_out(self, a: u8, factor: u8, b: u8, value: u8) {
  claim @product(@sum(a, @product(factor, b)), value)
    == @sum(@product(a, value), @product(factor, @product(b, value)))

  @product_laws(value, @sum(a, @product(factor, b)), 0)
  @product_laws(value, a, @product(factor, b))
  @product_laws(value, @product(factor, b), 0)
  @product_laws(factor, b, value)
}

proof fn Field.regroup(self, a: u8, b: u8, c: u8, d: u8) {
  claim @sum(@sum(a, b), @sum(c, d)) == @sum(@sum(a, c), @sum(b, d))

  @sum_laws(a, b, @sum(c, d))
  @sum_laws(b, c, d)
  @sum_laws(c, b, d)
  @sum_laws(a, c, @sum(b, d))
}

pub proof fn Field.zero_terms_add_nothing(
  self,
  weights: [u8],
  values: [u8],
  from: Int,
  count: Int,
) {
  require 0 <= from <= count <= weights.size, count <= values.size
  require every at in from..count { weights[at] == 0 or values[at] == 0 }
  decreases count

  claim @weighted_sum(weights, values, count) == @weighted_sum(weights, values, from)

  if from < count { @zero_terms_add_nothing(weights, values, from, count - 1) }
}

// Moving the weights one place later is the same as moving the values one place earlier.
pub proof fn Field.weights_slide(
  self,
  weights: [u8],
  values: [u8],
  later: [u8],
  longer: [u8],
  count: Int,
) {
  require 0 <= count <= weights.size, count <= values.size, count < later.size, count < longer.size
  require later[0] == 0
  require every at in 0..count {
    weights[at] == later[at + 1] and values[at] == longer[at + 1]
  }

  decreases count

  claim @weighted_sum(later, longer, count + 1) == @weighted_sum(weights, values, count)

  if count > 0 { @weights_slide(weights, values, later, longer, count - 1) }
}

// Subtracting undoes adding.
pub proof fn Field.sum_cancels(self, a: u8, b: u8) {
  require a < @size

  claim @sum(@sum(a, b), @product(b, @minus_one())) == a

  @sum_laws(a, b, @product(b, @minus_one()))
  @sum_laws(b, 0, 0)
}

pub proof fn Field.equal_terms_cancel(self, a: [u8], b: [u8], values: [u8], from: Int, count: Int) {
  require 0 <= from <= count <= values.size, count <= a.size, count <= b.size
  require @weighted_sum(a, values, count) == @weighted_sum(b, values, count)
  require every at in from..count { a[at] == b[at] }
  decreases count

  claim @weighted_sum(a, values, from) == @weighted_sum(b, values, from)

  if from < count {
    term = @product(a[count - 1], values[count - 1])
    @sum_cancels(@weighted_sum(a, values, count - 1), term)
    @sum_cancels(@weighted_sum(b, values, count - 1), term)
    @equal_terms_cancel(a, b, values, from, count - 1)
  }
}

pub proof fn Field.difference_is_zero(self, a: u8, b: u8) {
  require a < @size, b < @size

  claim (@sum(a, @product(@minus_one(), b)) == 0) == (a == b)

  negative = @product(b, @minus_one())
  @product_laws(b, @minus_one(), 0)
  @sum_laws(b, 0, 0)
  @sum_cancels(b, negative)
}

proof fn Field.weights_swap_with_values(self, a: [u8], b: [u8], count: Int) {
  require 0 <= count <= a.size, count <= b.size
  decreases count

  claim @weighted_sum(a, b, count) == @weighted_sum(b, a, count)

  if count > 0 {
    @weights_swap_with_values(a, b, count - 1)
    @product_laws(a[count - 1], b[count - 1], 0)
  }
}

pub proof fn Field.values_are_linear(self, weights: [u8], a: [u8], factor: u8, b: [u8]) {
  require a.size == weights.size, b.size == weights.size

  claim @weighted_sum(weights, @plus_multiple(a, factor, b), a.size)
    == @sum(@weighted_sum(weights, a, a.size), @product(factor, @weighted_sum(weights, b, a.size)))

  @weights_are_linear(a, factor, b, weights, a.size)
  @weights_swap_with_values(weights, a, a.size)
}
