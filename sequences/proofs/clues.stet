// Why some group has no more than its share of the wrong clues.

part of clues

// Counts the wrong clues, among the first few, that are in a group before this one.
spec fn wrong_before(
  rule: Recurrence,
  clues: [Clue],
  group_of: [Int?],
  window: [u8],
  group: Int,
  end: Int,
) -> Int {
  decreases end
  claim result >= 0

  if not (1 <= end <= clues.size) { return 0 }
  is_earlier = end <= group_of.size and group_of[end - 1] is some(own) and own < group
  wrong_before(rule, clues, group_of, window, group, end - 1)
    + Int(is_earlier and is_wrong(rule, clues[end - 1], window))
}

spec fn members_before(clues: [Clue], group_of: [Int?], group: Int, end: Int) -> [Clue] {
  decreases end

  if not (1 <= end <= clues.size) { return [] }
  earlier = members_before(clues, group_of, group, end - 1)
  if end <= group_of.size and group_of[end - 1] is some(own) and own == group {
    earlier + [clues[end - 1]]
  } else {
    earlier
  }
}

proof fn groups_share_wrong_clues(
  rule: Recurrence,
  clues: [Clue],
  group_of: [Int?],
  window: [u8],
  group: Int,
  end: Int,
) {
  require 0 <= end <= clues.size
  decreases end

  spec with_group = wrong_before(rule, clues, group_of, window, group + 1, end)

  claim with_group <= wrong_count(rule, clues[..end], window)
  claim with_group
    == wrong_before(rule, clues, group_of, window, group, end)
      + wrong_count(rule, members_before(clues, group_of, group, end), window)

  if end > 0 {
    groups_share_wrong_clues(rule, clues, group_of, window, group, end - 1)
  }
}

// Returns what the clues' symbols would be, if none were misread.
spec fn true_reading(rule: Recurrence, clues: [Clue], window: [u8]) -> [u8] {
  opaque

  claim result.size == clues.size and are_below(result, rule.field.size)
  claim every at, symbol in result { symbol == rule.weigh(clues[at].weights, window) }

  clues.map(clue => rule.weigh(clue.weights, window))
}

proof fn wrong_clues_are_misreads(
  rule: Recurrence,
  clues: [Clue],
  seen: [u8?],
  window: [u8],
  end: Int,
) {
  require seen.size == clues.size, every at, clue in clues { seen[at] == clue.symbol }
  require 0 <= end <= clues.size
  decreases end

  claim misreads_of(seen, true_reading(rule, clues, window), end)
    == wrong_count(rule, clues[..end], window)

  if end > 0 { wrong_clues_are_misreads(rule, clues, seen, window, end - 1) }
}
