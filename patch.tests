test "a patch turns counterclockwise" {
  patch = Patch.of_rows(["abc", "def"]) else panic("it's a rectangle")
  expect Patch.of_rows(["cf", "be", "ad"]) == turned(patch, 1)
  expect Patch.of_rows(["fed", "cba"]) == turned(patch, 2)
  expect Patch.of_rows(["da", "eb", "fc"]) == turned(patch, each(3, -1))
  expect turned(patch, each(0, 4)) == patch
  expect Patch.of_rows(["ad", "be", "cf"]) == transposed(patch)
}

test "rows have to make a rectangle" {
  expect Patch.of_rows([]) is none
  expect Patch.of_rows([""]) is none
  expect Patch.of_rows(["abc", "d", "ef"]) is none
}
