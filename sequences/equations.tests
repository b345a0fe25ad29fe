test "the solutions are exactly the windows that satisfy every equation" (drawn: List<[u8; 4]>) {
  size = each(2, 3, 4, 9)
  field = Frozen.of(Field.new(size))
  var equations = Equations.new(field, 3)
  var expected = List.filled_by(size.pow(3), index => digits_of(index, size, 3))
  for bytes in drawn {
    row = bytes.map(byte => u8(byte % size))
    satisfying = expected.filter(window => field.dot(row[..3], window) == row[3])
    expect equations.add(row[..3], row[3]) == not satisfying.is_empty()
    if not satisfying.is_empty() { expected = satisfying }

    solutions = List.filled_by(equations.solution_count(), index => equations.solution(index))
    expect solutions.sorted() == expected.sorted()
  }
}
