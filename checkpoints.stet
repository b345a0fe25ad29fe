// The trade between a pattern's memory and the time that it takes to locate a glimpse.

import ./refusal { Refusal }

pub type Spacing = Int where it >= 1

// These settings never change a pattern's symbols.
pub data Checkpoints {
  // A lookup takes up to this many steps. The default is the square root of the sequence's length.
  spacing: Spacing? = none,
  // A pattern that would take more checkpoints is refused, before it can fill the memory.
  limit: Int = 1 << 24,
}

pub fn spacing_for(checkpoints: Checkpoints, period: Int) -> Spacing {
  require period >= 1

  checkpoints.spacing else period.isqrt()
}

// Returns how many checkpoints it takes for registers with these periods.
pub fn checkpoints_needed(checkpoints: Checkpoints, periods: [Int]) -> Int {
  periods.sum(period => period.ceil_div(spacing_for(checkpoints, period)))
}

// Refuses a pattern whose registers, which have these periods, would be over the limit.
pub fn check_limit(checkpoints: Checkpoints, periods: [Int]) {
  count = checkpoints_needed(checkpoints, periods)
  if count > checkpoints.limit { fail Refusal.too_many_checkpoints(count) }
}
