# glimpse
Makes strips, rings and sheets of symbols in which every small window is unique, and tells a sensor
where it is, and which way it's reading, from a glimpse of one. A pattern is never stored, so it can
have billions of positions.

Add it with `stet add DIR yours/glimpse`, where DIR is this folder. demo/main.stet is a whole program.

```stet
import yours/glimpse { Extent, Pose, Sheet, Track }

fn main() {
  // A ring of 360 marks, where any 9 in a row are unique. Print ring.symbols() on your wheel.
  ring = Track.ring(".#", window: 9, length: 360)

  match ring.locate("###..#..#.#....#.#") {
    :found(fix) => Console.print("{fix.position} {fix.direction}")  // 6 backward
    :ambiguous(_) => Console.print("read a few more marks")
    :nowhere => Console.print("a mark was misread")
  }

  // A sheet where any 5 by 5 dots are unique, and a camera that's turned to face east.
  page = Sheet(".#", window: Extent { width: 5, height: 5 }, extent: Extent { width: 900, height: 600 })
  seen = page.read(Pose { x: 70, y: 40, facing: :east }, Extent { width: 7, height: 7 }) else return
  if page.locate(seen) is :found(pose) { Console.print("{pose.x} {pose.y} {pose.facing}") }  // 70 40 east
}
```

## Building a pattern
An alphabet is 2 to 256 different bytes, such as `"RGB"` or `[0, 1]`. Keep text to ASCII, since any
other character counts as several symbols. With k symbols, and a window of n:

| Call | Largest extent |
|-|-|
| `Track.strip(alphabet, window, length)` | k^n + n - 1 symbols |
| `Track.ring(alphabet, window, length)` | k^n symbols. Any shorter length works too |
| `Sheet(alphabet, window, extent)` | q^n - 1 places for the window, in any proportions |

A sheet uses the first q symbols, where q is the largest power of a prime up to k, so 5 of 6 or 9 of
10. A request that can't be met fails with a `Refusal`, such as `:too_large(most)`. A few sheets that
are under two windows wide and almost full are refused as `:too_tight`.

`symbols()` returns the whole pattern, and `read` returns what a sensor would see at one place. The
same request always gives the same pattern. A different extent may give different symbols, or the
same ones in other places, so always decode with the request that you printed.

## Locating a glimpse
`locate` takes symbols in the order that the sensor saw them, or for a sheet a `Patch`, which you can
make with `Patch.of_rows`. A position is that of the glimpse's first (or top left) symbol.

| Answer | Meaning |
|-|-|
| `:found(place)` | It fits there and nowhere else. |
| `:ambiguous(places)` | It fits two or more. If it's smaller than a window, the list may not have them all. |
| `:nowhere` | It was misread, or comes from another pattern. |

Patterns of one alphabet often share long stretches, so `:found` doesn't tell you which one you're on.

How much to read:
- **One window** gives the position if you know the direction, as in `locate(seen, :forward)`, or
  `locate(patch, :north)`. But it can't be trusted to expose a misread, since most misread windows
  are valid somewhere else.
- **Two windows in a row** expose any single misread, if you give the direction. If you don't, a few
  misreads spell a stretch that's read the other way. On the ring above, 14 of the 6,480 possible
  misreads of 18 marks do, and none of 21 marks.
- **To settle the direction,** read on until the answer isn't ambiguous. That nearly always takes at
  most two windows of a track, or two more rows and columns than a sheet's window. A tiny pattern,
  such as a ring of six marks or fewer, may look the same both ways.

If your sensor can misread, don't trust a `:found` from less than two windows. With a misread in the
first window, the first answer that isn't ambiguous is often a wrong place.

## Time and memory
A lookup runs a shift register on from the glimpse to the next checkpoint. By default their number
and their spacing are both the square root of the sequence's length, rounded up. To trade memory for
time, pass `Checkpoints { spacing: 1000 }` as the last argument. A pattern that needs more than
`Checkpoints.limit` of them (2^24, unless you change it) is refused.

| Binary ring | To build | To locate |
|-|-|-|
| A million marks | 1 ms | 0.03 ms |
| 4 billion | 0.1 s | 1.3 ms |
| A trillion | 2.5 s | 70 ms |

A glimpse that's smaller than a window takes several lookups, or thousands with a large alphabet. On a
sheet of 70,000 by 70,000 with 256 symbols, a window takes 50 ms, and a smaller glimpse takes minutes.

## What's proved
These hold for every alphabet, window, extent and spacing. They're about calls that return, so they
don't rule out a panic, or say how long a call takes.

- **No window appears twice** in `symbols()`, even across a ring's seam.
- **Every window decodes to the position that it came from,** if you give the direction or facing.
  proved.stet states these two rules in terms of `symbols()` and `locate` alone.
- **`read` agrees with `symbols()`,** in every direction and facing. It returns none only for a view
  that isn't all on the pattern, or an empty view of a sheet.
- **`locate` is exact.** It answers `:nowhere` if the glimpse fits no place, `:found` if it fits one,
  and `:ambiguous` if it fits more, counting only your direction if you give one. Every place that it
  names shows your whole glimpse, and none is named twice. Every place where the glimpse covers a
  window is named. On a sheet that depends on the facing: a 4 by 2 glimpse doesn't cover a 4 by 2
  window when it faces east or west, so `:ambiguous` may leave out some of those places.
- **A pattern that's built** has the window and extent that you asked for, and is within the limit in
  the table above. A sheet's q is the largest number up to k that has only one prime factor.
- **A refusal's reason is true of the request,** and `:too_large` gives the exact limit. So a valid
  track that fits its window is refused only if it takes more than 2^62 windows, or more checkpoints
  than your limit. For a sheet, that's an area of more than 2^62 / q, or too many checkpoints, or
  `:too_tight`. All that's proved of `:too_tight` is that the sheet isn't too large.
- **No pattern is built** if the count of checkpoints that it needs is over `Checkpoints.limit`.
  A register's default spacing, and the count that it gives, are at most the square root above. That
  a pattern keeps just that many checkpoints isn't proved.

## What's checked as it runs
The proofs rest on these checks, and show that nothing skips them.
- Building a pattern checks that its tables of arithmetic obey the laws of a field. A track also
  checks that its alphabet was split into sizes that have no common factor, and multiply to k. A
  failed check would panic.
- `locate` compares your whole glimpse with the pattern, at each place that it's about to name.

## What's only tested
- That calls return. The tests build patterns of every alphabet size, and locate glimpses on them.
  For an alphabet of 2, 6, 10, 14 and so on, a ring comes from a short search, which would panic if
  it ran out (test/searches.stet).
- Which sheets are `:too_tight`, for every extent of some small windows.
- That a pattern's symbols come from your alphabet, and that patterns don't change between versions
  or with their checkpoints. tests/fingerprints.tests pins thousands, of every alphabet size.
- What longer glimpses expose and settle.
- That checkpoints are sparse, so that patterns with billions of positions are practical
  (test/large.stet), and that a narrow sheet isn't very slow to print (test/speed.stet).
