// Times a call against a yardstick, such as building its pattern, so that the machine's own speed
// doesn't matter.

import unix { Process }

fn cpu_time() -> Duration { 1us * (Process.read_clock(:thread) / 1000) }

// Returns what some work returns, and how long it took.
pub fn timed<Answer, Failure>(work: fn() -> Answer fails Failure) -> (Answer, Duration) {
  start = cpu_time()
  answer = work()
  (answer, cpu_time() - start)
}

// Returns what some work returns, and panics if it took longer than the limit.
pub fn in_time<Answer>(limit: Duration, name: Str, work: fn() -> Answer) -> Answer {
  (answer, taken) = timed(work)
  if taken > limit { panic("{name} took {taken}, which is over {limit}") }
  answer
}
