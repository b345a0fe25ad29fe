import random

fn rank_of(field: Frozen<Field>, order: Size, items: [Weights]) -> Int {
  var equations = Equations(field, order)
  for weights in items { _ = equations.add(weights, 0) }
  order - equations.free_count()
}

fn chosen(items: [Weights], is_chosen: fn(Int) -> Bool) -> List<Weights> {
  List.filled_by(items.size, at => at).filter(at => is_chosen(at)).map(at => copy items[at])
}

test "an item is moved, to make room for one that fits nowhere" {
  items: List<Weights> = [[1, 0], [0, 1], [1, 1], [1, 1], [1, 0]]
  expect independent_groups(Frozen.of(Field(2)), items, 2) == [1, 0, 1, 0, none]
}

test "the groups are independent, and hold as many items as any could" {
  (size, order, count) = each((2, 2, 4), (2, 3, 3), (2, 4, 2), (3, 3, 3), (4, 2, 4))
  field = Frozen.of(Field(size))
  var rng = random.new(each(0..60))
  items = List.filled_by(9, _ => List.filled_by(order, _ => u8(rng.below(size + 2) % size)))
  group_of = independent_groups(field, items, count)
  for group in 0..count {
    members = chosen(items, at => group_of[at] == group)
    expect rank_of(field, order, members) == members.size
  }

  expect group_of.count(group => group == 0) == rank_of(field, order, items)

  // Each subset limits how many items can be placed, and by Edmonds's theorem some limit can be
  // met.
  limits = List.filled_by(1 << items.size, bits => {
    subset = chosen(items, at => (bits >> at) % 2 == 1)
    items.size - subset.size + count * rank_of(field, order, subset)
  })

  expect group_of.count(group => group is not none) == limits.min()
}
