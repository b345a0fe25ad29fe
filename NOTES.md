# Notes

## Open questions about the spec
None.

## Rules that must always hold
1. No window appears twice in a pattern, even across the seam of a ring.
2. Every window decodes to exactly the position that it came from.
3. I'm never told a place where the pattern differs from my readable symbols by more than I allowed.
   `locate` allows nothing.
4. A glimpse that fits several positions or directions is reported as ambiguous, even if it fits one
   better, unless it's too damaged to search for. I'm never told "found" when a second place fits, or
   "nowhere" when one does. A quicker search never changes an answer, so it never says "too damaged"
   where an earlier version answered.
5. An extent that's too large for the window is refused, and one that fits isn't called too large.
6. The same request always gives the same pattern, in every version, since mine is already printed.
7. If I read at least as much as the pattern said is enough, on the terms that I asked about, I'm
   found at my true place, with exactly my misreads named.
8. A direction, or a last position and a reach, is taken on trust. Only the places that it allows
   count in rules 2, 4 and 7, and I'm never told a place that's out of the reach I gave.
9. On any track that I can build, a glimpse gets its right answer, with or without damage or a last
   position, and only my own mistake panics. With a last position it's never "too damaged", and it's
   practical at billions of positions.

## Other rules
- An empty glimpse of a track fits everywhere. A glimpse of a ring may go round it more than once.
- A damaged glimpse that's larger than its strip or sheet is nowhere, and never "too damaged". So is
  one with more symbols that the pattern doesn't use than my allowance.
- A last position that isn't on the track panics even if the glimpse could fit nowhere.
- A strip or a sheet has to hold a whole window, but a ring may be shorter than its window.
- A sheet is read from the front, in quarter turns. Mirror images aren't tried.
