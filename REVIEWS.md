# Reviews
Each review describes the commit that it names. The bugs below have since been fixed, and the owner has
settled the questions.

## 2027-01-08, at 27e429f
Two bugs: a panic, and a search that takes minutes. No call gave an answer that breaks a rule.

### What was tried
All through callers that aren't committed, built with `stet build`.
- 410,000 glimpses of 15,700 small strips, rings and sheets, against a plain search. They had damage,
  foreign symbols, seams, ties, and reaches that just do and just don't include the place. 10,000
  answers of `enough_to_read` were checked by comparing every pair of views.
- 223,000 glimpses from known places on patterns of about 80,000 to billions of positions, checking
  the place, the misreads, the time, and that `:too_damaged` comes only where README.md allows.
- Building a million rings, with alphabets of 2 to 256, and 24,000 full sheets. Those that were
  `:too_tight` were all under two windows wide.
- The smallest and largest Ints as windows, extents and positions; bad last positions and reaches;
  the longest tracks; glimpses of a million symbols; and README.md's examples, through `stet add`.

### Bug 1: a track of more than about 2^56 symbols panics with a last position, or with damage
```stet
ring = Track.ring("0123456789", window: 17, length: 100_000_000_000_000_000)
seen = ring.read(1000, 34) else return  // 1408180467942741696847598990894861

ring.locate(seen)                                                        // found at 1000 forward
ring.locate(seen, vicinity: Vicinity { last_position: 1000, reach: 5 })  // panics
ring.locate_damaged(damaged(seen), 0)                                    // panics
```
**Right answer:** found at 1000 forward, all three times. The ring is built with the default
checkpoints, it's within the limit of 2^62 windows, and `ring.accepts` that vicinity. NOTES.md's rule 2
says that every window decodes, and only a caller's mistake is meant to panic.

**What it did:** `stopped: Where at track_damage.stet:130 (not a valid Size)`. With 30 symbols and
window 12, a ring of 2^56 + 1 works, and one of 2^56 + 2 panics. So does a strip of 2^62.

### Bug 2: a glimpse with a scratch of over about 1,000 symbols can take minutes
Read forward from 123,456,789, mark the middle as unreadable, and call `locate_damaged` with no
direction and no last position.

| Ring | Readable before and after | Allowance | 900 unreadable | 1,100 unreadable |
|-|-|-|-|-|
| `.#`, window 40, length 10^12 | 28 and 28 | 0 | 0.6 s | 329 s |
| The bytes 0 to 255, window 5, length 5 billion | 5 and 3 | 1 | 6.5 s | 124 s |
| Binary, window 32, length 4 billion | 20 and 20 | 0 | 0.4 s | 8.5 s |

**Right answer:** found at 123,456,789 forward, in seconds, as with the shorter scratch, which leaves
just as many symbols readable. Each glimpse has a window that can be read in at most 5,000 ways, and
README.md, like the ticket in 754e3a6, says that such a glimpse is practical at billions of positions.

**What it did:** it found the right place, in the times above. It takes a sensor that sees over 1,000
symbols, with few of them readable, so it should be rare.

### For the owner to decide
These follow the rules, but could hurt a user. The first three are on README.md's encoder ring (`.#`,
window 12, length 4,096), with bare windows, reach 5 and no direction.
- **README.md's encoder can lose its place, with no misread.** It keeps its old last position after
  `:ambiguous`, which 24 forward windows are. Run its loop over a shaft that moves from 0 by 2 a read,
  without acting on "read a few more marks". The first ambiguous window is at 428, and of the lap's
  2,048 reads, 1,827 are `:nowhere` and 5 are found at a wrong place. Steps of 3, 4 and 5 do likewise.
  Callers will copy that loop. Should it show how to recover?
- **A reach doesn't expose every misread.** Of the 49,152 single misreads of a forward window, 398 are
  found at a wrong place, with the true position as the last one. At 0, `#...........` is found at
  4095 forward.
- **Turning back can give a wrong place.** Read the same 12 marks from their other end, so that the
  true place is 11 away, and 374 of the 4,096 windows are found somewhere else.
- **A sheet's `:never` is only about squares.** A `.#` sheet of 40 by 8 with a window of 9 by 1 answers
  `:never` for no damage and a known facing, though its bare window is found. The ticket asked for
  squares, but a user may give up on a good sheet.
- **An alphabet that isn't ASCII is accepted without a word.** `Track.ring("·#", 3, 20)` has three
  symbols, and its `symbols()` isn't valid text. README.md warns of it.
- **A glimpse that's smaller than a window is slow with 256 symbols,** as README.md says: 15 s for 4
  symbols of a ring of 5 billion, and 23 s for 2 by 2 of a sheet of 70,000 by 70,000.

## 2027-01-08, a second review, at 0e33300
No new bug. No code has changed since the review above, so its two bugs stand.

### What was tried
All through callers that aren't committed, built with `stet build`.
- 12,000 random requests, built at 77684e3, 6551b96, ae6f50b and this commit, and again with random
  checkpoint spacings. Each gave the same refusal, or the same sample window and answer, every time.
- 300,000 glimpses from known poses on 50,000 sheets, with windows of up to 16 by 16, and up to
  billions of positions. Many sheets were narrow or exactly full, and many glimpses were thin, or
  unreadable but for a few windows. The 223 refusals were all `:too_tight`, narrow and over 95% full.
- 434,000 rings of up to 2^56 symbols, mostly with the alphabets that take a search (2, 6, 10 and so
  on), and with lengths near powers and their multiples. Each was read at its seam, and with a burst
  of misreads, with and without a last position.
- 137 answers of `enough_to_read`, against a C program that compares every pair of views. Eight were
  for tracks at the size limit. The slowest of 24 other patterns at that limit took 14 s.
- Glimpses of up to 2,048 by 1,536, one ring shared by 400 tasks, and a ring at the default limit of
  checkpoints, which took 5 s to build and 514 MB.

### For the owner to decide
These follow the rules, but could hurt a user.
- **A sensor that skips every other mark is found at a wrong place, however much it reads.** A shaft
  that's too fast for its sensor could do that. On the `.#` ring of window 12 and length 4,096, take
  every second mark from 100 until you have 100 of them. `locate` finds that at 2098 forward, and
  3,907 of the 4,096 starts are likewise found somewhere else. So were 3,773 of 4,096 starts on a ring
  of 4 billion, with 1,000 marks. On README.md's sheet, 590 of 1,000 glimpses of 20 by 20 that took
  every second row and column were found. A user would expect so long a glimpse to be `:nowhere`.
  Should README.md warn of it?
- **So is a sensor that has two colors swapped.** On `Track.ring("RGB", 7, 2187)`, read 100 marks from
  100, and swap G with B. That's found at 1193 forward, and 2,000 of the 2,187 starts are found at a
  wrong place. Swapping R with either of the others gave no wrong place.
- **A very wide, clean glimpse can take most of a minute on a few full sheets.** Take a sheet with 4
  symbols, a window of 4 by 3 and an extent of 4,100 by 4,097, and read 2,048 by 1,536 from x 2050,
  y 2048, facing east. `locate_damaged` with allowance 0 finds it in 52 s. Facing north it takes
  0.2 s, and `locate` takes 0.08 s. A binary sheet of 4,102 by 4,098, with a window of 6 by 4, takes
  13 s for 1,024 by 768, and 0.04 s for 990 by 768. I didn't count it as a bug, since it's under a
  minute, and takes both a rare sheet and a glimpse that's 1,000 or more wide.
- **A clean glimpse of two windows can be `:too_damaged`,** if the window isn't square and no facing is
  given. On a binary sheet of 65,568 by 65,535, with a window of 32 by 1, that's the answer for 64 by
  1 from x 32784, y 32767, facing north, with allowance 0. `locate` finds it. README.md's promise
  needs a window in each facing tried, so it doesn't cover this.
- **Gaps that README.md or NOTES.md names give wrong places without a word.** Print a `.#` strip of
  window 12 and length 3,000, and decode it as one of 3,002: all 2,900 glimpses of 100 marks that I
  tried were found at a wrong place, such as 101 for 100. On README.md's sheet, 57 of 1,000 mirrored
  windows were found, though no mirrored glimpse of 7 by 7 was.
