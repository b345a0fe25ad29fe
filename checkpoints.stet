// The trade between a pattern's memory and the time that it takes to locate a glimpse.

import ./refusal { Refusal }

pub type Spacing = Int where it >= 1

// These settings never change a pattern's symbols.
pub data Checkpoints {
  // There's one checkpoint for this many windows. Each also does for its window's multiples, so in
  // a register of q symbols, a lookup takes up to spacing / (q - 1) steps, rounded up. The default
  // is the square root of the sequence's length, rounded up.
  spacing: Spacing? = none,
  // A pattern that would take more checkpoints is refused, before it can fill the memory.
  limit: Int = 1 << 24,
}

// Says whether a count is at most a number's square root, rounded up.
spec fn is_within_root(count: Int, number: Int) -> Bool { (count - 1) * (count - 1) < number }

pub fn spacing_for(checkpoints: Checkpoints, period: Int) -> Spacing {
  require period >= 1

  // By default, neither a lookup's steps nor the checkpoints come to more than the square root.
  claim if checkpoints.spacing is some(chosen) {
    result == chosen
  } else {
    is_within_root(result, period) and is_within_root(period.ceil_div(result), period)
  }

  checkpoints.spacing else ((period - 1).isqrt() + 1)
}

// Returns how many checkpoints it takes for registers with these periods.
pub fn checkpoints_needed(checkpoints: Checkpoints, periods: [Int]) -> Int {
  periods.sum(period => period.ceil_div(spacing_for(checkpoints, period)))
}

// Refuses a pattern whose registers, which have these periods, would be over the limit.
pub fn check_limit(checkpoints: Checkpoints, periods: [Int]) {
  count = checkpoints_needed(checkpoints, periods)
  if count > checkpoints.limit { fail Refusal.too_many_checkpoints(count) }
}
