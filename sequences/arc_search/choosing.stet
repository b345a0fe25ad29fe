// Chooses which windows of the stretch to look up. readings.stet says why a few are enough.

part of arc_search

// Returns the offsets of the separate windows that take the fewest readings between them.
fn ArcSearch.cheapest_windows(self) -> List<Int>? {
  claim if result is some(chosen) { chosen.size >= 1 and @are_separate(chosen) }

  var cheapest: List<Int>? = none, fewest = max_readings + 1
  for unknown in 0..=@arc.order() {
    if @symbol_count.pow(unknown) >= fewest { break }

    offsets = @separate_windows(unknown)
    for count in 1..=offsets.size {
      each = reading_count(@arc.order() - unknown, unknown, @symbol_count, @allowance / count)
      if i128(count) * each < fewest { (cheapest, fewest) = (copy offsets[..count], count * each) }
    }
  }

  cheapest
}

// Returns the offsets of as many windows as can help, which don't overlap, and each have at most
// this many unknown symbols. Taking the earliest each time leaves the most room for the rest.
fn ArcSearch.separate_windows(self, unknown: Int) -> List<Int> {
  claim @are_separate(result)

  var offsets = List<Int>(), offset = 0
  while offset < @seen.size and offsets.size <= @allowance {
    invariant @are_separate(offsets)
      and offset >= 0
      and (offsets.size == 0 or offsets[offsets.size - 1] + @arc.order() <= offset)

    known = @seen[offset..].first_items(@arc.order()).count(symbol => symbol is not none)
    if known + unknown >= @arc.order() {
      offsets.push(offset)
      offset += @arc.order()
    } else {
      offset += 1
    }
  }

  offsets
}
