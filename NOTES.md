# Notes

## Open questions about the spec
None.

## Rules that must always hold
1. No window appears twice in a pattern, even across the seam of a ring.
2. Every window decodes to exactly the position that it came from.
3. I'm never told a place where the pattern differs from my readable symbols by more than I allowed.
   `locate` allows nothing.
4. A glimpse that fits several positions or directions is reported as ambiguous, even if it fits one
   better, unless it's too damaged to search for. I'm never told "found" when a second place fits, or
   "nowhere" when one does. A direction, or a last position and a reach, is taken on trust, so only
   the places that it allows count.
5. An extent that's too large for the window is refused, and one that fits isn't called too large.
6. The same request always gives the same pattern, in every version, since mine is already printed.
7. If I read at least as much as the pattern said is enough, on the terms that I asked about, I'm
   found at my true place, with exactly my misreads named. If I give a last position, my true place
   has to be within its reach, here and in rule 2.
8. I'm never told a place that's out of the reach I gave.
9. If I give no last position, every answer is as it was before I could give one, and as fast.
10. Giving a last position never makes a glimpse "too damaged", and it's practical at billions of
    positions.
11. On any track that I can build, a glimpse gets its right answer, with or without a last position
    or damage. Only my own mistake panics.
12. A quicker search never changes an answer. It keeps rule 4, and never says "too damaged" where an
    earlier version answered.

## Other rules
- A symbol that isn't in the pattern's alphabet is one misread, and so is one that a sheet leaves
  unused.
- `locate` exposes a misread, and never corrects it. Only `locate_damaged` does that.
- An empty glimpse of a track fits everywhere. A glimpse of a ring may go round it more than once.
- A damaged glimpse that's larger than its strip or sheet is nowhere, and never "too damaged". So is
  one with more symbols that the pattern doesn't use than my allowance.
- An allowance, a reach, or a number of unreadable symbols to ask about, that's out of range is the
  caller's mistake, and panics. So is a last position that isn't on the track, whatever the glimpse.
- A place is within reach if the glimpse's first symbol is at most the reach from my last position,
  on either side, and the shorter way round a ring. The rest of the glimpse may be out of reach.
- If several places within reach fit, the answer names them all, and doesn't prefer the nearest.
- A strip or a sheet has to hold a whole window, but a ring may be shorter than its window.
- A sheet is read from the front, in quarter turns. Mirror images aren't tried.
- A sheet's window is measured on the sheet, so a sensor that faces east or west needs its width and
  height swapped.
- A pattern whose sequence would have more than 2^62 windows is refused.
