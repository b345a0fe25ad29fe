# glimpse
Makes strips, rings and sheets of symbols in which every small window is unique, and tells a sensor
where it is, and which way it's reading, from a glimpse of one, even through scratches and dirt. A
pattern is never stored, so it can have billions of positions.

Add it with `stet add DIR yours/glimpse`, where DIR is this folder. demo/main.stet is a whole program.

```stet
import yours/glimpse { Extent, Pose, Sheet, Track }

fn main() {
  // A ring of 360 marks, where any 9 in a row are unique. Print ring.symbols() on your wheel.
  ring = Track.ring(".#", window: 9, length: 360)

  match ring.locate("###..#..#.#....#.#") {
    :found(fix) => Console.print("{fix.position} {fix.direction}")  // 6 backward
    :ambiguous(_) => Console.print("read a few more marks")
    :nowhere => Console.print("a mark was misread")
  }

  // A sheet where any 5 by 5 dots are unique, and a camera that's turned to face east.
  page = Sheet(".#", window: Extent { width: 5, height: 5 }, extent: Extent { width: 900, height: 600 })
  seen = page.read(Pose { x: 70, y: 40, facing: :east }, Extent { width: 7, height: 7 }) else return
  if page.locate(seen) is :found(pose) { Console.print("{pose.x} {pose.y} {pose.facing}") }  // 70 40 east
}
```

## Building a pattern
An alphabet is 2 to 256 different bytes, such as `"RGB"` or `[0, 1]`. Keep text to ASCII, since any
other character counts as several symbols. With k symbols, and a window of n:

| Call | Largest extent |
|-|-|
| `Track.strip(alphabet, window, length)` | k^n + n - 1 symbols |
| `Track.ring(alphabet, window, length)` | k^n symbols. Any shorter length works too |
| `Sheet(alphabet, window, extent)` | q^n - 1 places for the window, in any proportions |

A sheet uses the first q symbols, where q is the largest power of a prime up to k, so 5 of 6 or 9 of
10. A request that can't be met fails with a `Refusal`, such as `:too_large(most)`. A few sheets that
are under two windows wide and almost full are refused as `:too_tight`.

`symbols()` returns the whole pattern, and `read` returns what a sensor would see at one place. The
same request always gives the same pattern. A different extent may give different symbols, or the
same ones in other places, so always decode with the request that you printed.

## Locating a glimpse
`locate` takes symbols in the order that the sensor saw them, or for a sheet a `Patch`, which you can
make with `Patch.of_rows`. A position is that of the glimpse's first (or top left) symbol.

| Answer | Meaning |
|-|-|
| `:found(place)` | It fits there and nowhere else. |
| `:ambiguous(places)` | It fits two or more. If it's smaller than a window, the list may not have them all. |
| `:nowhere` | It was misread, or comes from another pattern. |

Patterns of one alphabet often share long stretches, so `:found` doesn't tell you which one you're on.

## Locating through damage
`locate_damaged` takes a glimpse in which each unreadable symbol is `none`, an allowance of 0 to 8
misreads, and the direction or facing if you know it. It works on patterns that are already printed.

```stet
import yours/glimpse { Track, damaged }

fn main() {
  ring = Track.ring(".#", window: 9, length: 360)
  Console.print("{ring.enough_to_read(misreads: 1, unreadable: 2)}")  // at_least(37)

  seen = damaged("###.##..#.#.?..#.#########...?.#..#.#", unreadable: '?')
  match ring.locate_damaged(seen, allowance: 1) {
    :found(fix, misreads) => {
      Console.print("{fix.position} {fix.direction}")  // 6 backward
      for each in misreads { Console.print("{each.at} is {Char(each.printed)}") }  // 4 is .
    }
    :ambiguous(_) | :too_damaged => Console.print("read some more marks")
    :nowhere => Console.print("too many marks were misread")
  }
}
```

For a sheet, pass `DamagedPatch(patch, unreadable: '?')`. If your alphabet has no byte to spare, leave
`unreadable` out, and write `seen[3] = none`, or `seen.symbols[3] = none` for a patch.

A place fits if the whole glimpse, with its unreadable symbols, lies on the pattern there, and no more
of its readable symbols differ than you allowed. A symbol that the pattern doesn't use is one misread.

| Answer | Meaning |
|-|-|
| `:found(place, misreads)` | It fits there and nowhere else. The misreads are in reading order. Each has what's `printed`, and where it's `at` in your glimpse: an index from 0, or a `Cell` with a `row` and a `column`. |
| `:ambiguous(places)` | It fits two or more, even if one fits better. The list may not have them all. |
| `:nowhere` | No place fits. |
| `:too_damaged` | Searching would be too much work. |

A glimpse is never too damaged on a pattern of up to 65,536 symbols, which is written out for the call
and tried at every place. Nor is it on a larger one if, in each direction or facing tried, it has:
- more wholly readable windows, that don't overlap, than your allowance, or
- a window that its unreadable symbols and your allowance let be read in at most 5,000 ways. A binary
  window of 32 can have 12 unreadable symbols with no allowance, or 3 with an allowance of 2.

## Using your last position
An encoder knows roughly where it is. Give `locate` or `locate_damaged` a `Vicinity`, which is your
last position on a strip or ring and a reach of 0 to 10,000 symbols, and only the places within reach
count. On this ring, a bare window is ambiguous without one.

```stet
import yours/glimpse { Track, Vicinity }

fn main() {
  ring = Track.ring(".#", window: 12, length: 4096)
  :at_least(enough) = ring.enough_to_read(misreads: 0, unreadable: 0) else return  // 24 marks
  var last_position = 4090  // Get the first one from a longer glimpse.

  for shaft in [4093, 1, 6] {
    seen = ring.read(shaft, 12) else return  // This stands in for your sensor.
    var location = ring.locate(seen, vicinity: Vicinity { last_position, reach: 5 })

    // If that's ambiguous or nowhere, start again. The shaft may soon be out of reach, or already is.
    if location is not :found(_) {
      longer = ring.read(shaft, enough) else return
      location = ring.locate(longer)
    }

    match location {
      :found(fix) => {
        Console.print("{fix.position} {fix.direction}")  // 4093 forward, 1 forward, 6 forward
        last_position = fix.position
      }
      :ambiguous(_) | :nowhere => Console.print("a mark was misread")
    }
  }
}
```

**A reach doesn't expose every misread of a bare window,** since a misread one may fit another place
within reach. Here, with a last position of 0, the window at 0 with its first mark misread is found at
4095. If your sensor can misread, see "How much to read".

A place is within reach if its position, that of the glimpse's first symbol, is at most the reach from
your last position, on either side. On a ring that's the shorter way round, which may cross the seam.
A strip's ends aren't joined. You can give the direction too.

- **Every place within reach is tried.** So `:ambiguous` names all those that fit, even if one is
  nearer, and no glimpse is `:too_damaged`, however large the track.
- **It's taken on trust.** If you've moved out of reach, you get `:nowhere`, or a wrong place that
  happens to fit. To start again, locate a longer glimpse with no last position.
- **Allow for turning back.** If you then read the same marks from their other end, your position
  jumps by one less than the glimpse's length.
- **A mistake panics,** as a bad allowance does. Check a reach that comes from outside with `Reach.of`,
  and a last position with `track.accepts(vicinity)`, which says whether it's on the track.

## How much to read
**Ask the pattern,** once, with `enough_to_read(misreads, unreadable)`. It takes 0 to 8 misreads and 0
to 64 unreadable symbols. If you'll give the direction or facing, add `knows_direction: true` or
`knows_facing: true`.

| Answer | Meaning |
|-|-|
| `:at_least(size)` | Read that many symbols of a track, or a square of that side on a sheet, or more. With no more damage than you said, and those misreads as the allowance, you're always found at your true place. No smaller size that covers a window will do. |
| `:never` | No length that fits the strip will do, no number of laps of the ring, or no square that covers a window and fits the sheet. A tiny pattern may look the same both ways. On a narrow sheet, a glimpse that isn't square may still do. |

A pattern of more than 65,536 symbols fails with `TooLargeToMeasure`, which doesn't mean "never". Here
and in `locate_damaged`, a number that's out of range panics, so check one that comes from outside
with `Allowance.of` or `UnreadableCount.of`.

| On the ring above | Direction known | Unknown |
|-|-|-|
| No damage | 9 | 18 |
| One unreadable symbol | 15 | 20 |
| One misread | 17 | 27 |
| One misread and two unreadable symbols | 24 | 37 |

If your pattern is too large to ask, or you only want `locate` to expose a misread:
- **One window** gives the position if you know the direction, as in `locate(seen, :forward)`, or
  `locate(patch, :north)`. But it can't be trusted to expose a misread, since most misread windows
  are valid somewhere else.
- **Two windows in a row** expose any single misread, if you give the direction. If you don't, a few
  misreads spell a stretch that's read the other way. On the ring above, 14 of the 6,480 possible
  misreads of 18 marks do, and none of 21 marks.
- **To be found through damage** when you give the direction, it's always enough to read one window,
  two more for each misread, and one more for each unreadable symbol. Much less usually does.
- **To settle the direction,** read on until the answer isn't ambiguous. Without damage, that nearly
  always takes at most two windows of a track, or two more rows and columns than a sheet's window.

A `:found` is right if any direction or reach that you gave was true, and you had no more misreads than
you allowed. `locate` allows none. With a misread in the first window, its first answer that isn't
ambiguous is often a wrong place.

**A long glimpse can't expose some faulty sensors,** however much you read, because what they report
really is printed somewhere else. So check a new sensor at a few places that you know.
- If it skips every other mark, 100 marks are found at a wrong place from 3,907 of the 4,096 starts on
  the encoder's ring. Skipping rows and columns does the same on a sheet.
- If it swaps green and blue on `Track.ring("RGB", 7, 2187)`, that happens from 2,000 of the starts.

## Time and memory
A lookup runs a shift register on from the glimpse to the next checkpoint. By default their number
and their spacing are both at most the square root of the sequence's length, rounded up. To trade
memory for time, pass `Checkpoints { spacing: 1000 }` as the last argument, which keeps one for every
1,000 windows. A pattern that needs more than `Checkpoints.limit` of them (2^24, unless you change it)
is refused. In a register of q symbols, each checkpoint does for q - 1 windows, so a lookup takes that
many times fewer steps than the spacing.

| Binary ring | To build | To locate |
|-|-|-|
| A million marks | 0.6 ms | 0.03 ms |
| 4 billion | 60 ms | 2 ms |
| A trillion | 1.2 s | 100 ms |

A glimpse that's smaller than a window takes several lookups, or thousands with a large alphabet. On a
sheet of 70,000 by 70,000 with 256 symbols, a window takes 0.5 ms, and a smaller glimpse about 0.2 s.

These times are with no direction or facing given. They're for `stet build`, and `stet run` can take
ten times as long.

| `locate_damaged` on a binary pattern | Allowance | Time |
|-|-|-|
| A ring of 360, and 27 marks | 1 | 0.02 ms |
| A ring of 65,536, and 200 marks | 8 | 5 ms |
| A ring of 4 billion, and 96 marks | 2 | 3 ms |
| The same, with 36 of them unreadable | 0 | 7 ms |
| A ring of a trillion, and 28 marks on each side of a scratch of 1,000 | 0 | 70 ms |
| The same, with a scratch of 100,000 | 0 | 0.1 s |
| The same, with a scratch of a million | 0 | 0.8 s |
| A sheet of 900 by 600, and 8 by 8 dots | 1 | 0.5 ms |
| A sheet of 70,000 by 70,000, and 10 by 10 dots | 2 | 7 ms |
| The same, and 14 by 14 dots with 30% unreadable | 8 | 75 ms |
| A full sheet of 4,102 by 4,098, and 1,024 by 768 dots in any facing | 0 | 30 ms |

`:too_damaged` takes milliseconds. The slow case is a large alphabet, with a glimpse that has little
more than one readable window, since hundreds of ways to read it then have to be looked up. On a ring
of 5 billion with 256 symbols and an allowance of 1, a bare window of 5 takes 0.1 to 0.6 s, and 8
symbols take 1 ms. On a ring of just over 256^5, a bare window of 6 takes about 6 s, or sometimes twice
that.

With a last position, the time depends on the reach, and hardly on the track's length. On a binary ring
of 4 billion or a trillion, a window takes 0.05 ms with a reach of 10, and about 1 ms with 10,000.

| `enough_to_read` | Track | Sheet |
|-|-|-|
| 1,200 symbols | 3 ms | 3 ms |
| 65,536 symbols | 5 to 9 s | 8 to 15 s |
| The same, with the direction or facing known | 2 s | 2 s |

## What's proved
These hold for every alphabet, window, extent and spacing, and proved.stet states the main ones.
They're about calls that return, so they don't rule out a panic, or say how long a call takes.

Below, only the places that your direction, facing or reach allows are counted, if you give one.

- **No window appears twice** in `symbols()`, even across a ring's seam.
- **Every window decodes to the position that it came from,** if you give its direction or facing,
  and it's within any reach that you give.
- **`read` agrees with `symbols()`,** in every direction and facing. It returns none only for a view
  that isn't all on the pattern, or an empty view of a sheet.
- **`locate` is exact.** It answers `:nowhere` if the glimpse fits no place, `:found` if it fits one,
  and `:ambiguous` if it fits more. Every place that it names shows your whole glimpse, and none is
  named twice. `:ambiguous` leaves a place out only if the glimpse doesn't cover a window there. On a
  sheet that depends on the facing: a 4 by 2 glimpse that faces east doesn't cover a 4 by 2 window.
- **`locate_damaged` is exact, unless it answers `:too_damaged`.** Every place that it names fits
  within your allowance, and none is named twice. It's `:found` only if no second place fits, and then
  names exactly the misreads there, in reading order. It's `:nowhere` only if no place fits.
  `:ambiguous` names at least two places, but may leave others out.
- **No glimpse is `:too_damaged`** on a pattern of up to 65,536 symbols, or if you give a last
  position. Which other glimpses are is only tested.
- **You're never told a place that's out of your reach.** With a last position, `locate` and
  `locate_damaged` name every place within reach that fits, and no other.
- **Enough is enough.** If `enough_to_read` gives a size, `locate_damaged` finds a glimpse that's at
  least that long (or that wide and that high) at its true place, with exactly its misreads named.
  That's on the terms that you asked about, and with the true place within any reach that you give.
  The size covers a window, and only patterns of more than 65,536 symbols are too large to ask.
- **A pattern that's built** has the window and extent that you asked for, and is within the limit
  under "Building a pattern". A sheet's q is the largest power of a prime up to k.
- **A refusal's reason is true of the request,** and `:too_large` gives the exact limit. So a valid
  request that fits its window is refused only if it needs more checkpoints than your limit, or is a
  track that takes more than 2^62 windows, or a sheet with an area of more than 2^62 / q. The
  exception is `:too_tight`, of which all that's proved is that the sheet isn't too large.
- **No pattern is built that needs more checkpoints than `Checkpoints.limit`.** Here and in a refusal,
  that's by the library's own count. By default, the count and the spacing that it works out for each
  shift register are at most the square root of its sequence's length, rounded up. That a pattern
  then keeps no more checkpoints than that, or that a lookup reaches one within the spacing, isn't
  proved.

## What's checked as it runs
The proofs rest on these checks, and show that nothing skips them.
- Building a pattern checks that its tables of arithmetic obey the laws of a field, and that the
  multiples of a shift register's first window are where they should be. A track also checks that its
  alphabet was split into sizes that have no common factor, and multiply to k. A failed check would
  panic.
- `locate` and `locate_damaged` compare your whole glimpse with the pattern, at each place that
  they're about to name.

## What's only tested
- That calls return. The tests build patterns of every alphabet size, and locate glimpses on them.
  For an alphabet of 2, 6, 10, 14 and so on, a ring comes from a short search, which would panic if
  it ran out (test/searches.stet). Every way of locating is tried on the longest tracks of several
  alphabets (test/longest.stet).
- Which sheets are `:too_tight`, for every extent of some small windows.
- That a pattern's symbols come from your alphabet, and that patterns don't change between versions
  or with their checkpoints. tests/fingerprints.tests pins thousands, of every alphabet size.
- That `enough_to_read` gives the smallest size, that it fits the pattern, and that `:never` is
  deserved. tests/enough.tests compares small patterns' answers with every view and every damage.
- That a glimpse with the windows described above isn't `:too_damaged` on a large pattern, and is
  practical at billions of positions (test/damage.stet), even with a large alphabet
  (test/bare_windows.stet) or long scratches (test/scratches.stet).
- That a large glimpse of a full sheet is quick in every facing (test/facings.stet).
- That a last position is accepted just when it's on the track (tests/vicinity.tests), and that the
  widest reach is practical at billions of positions (test/vicinity.stet).
- That the encoder above follows every move within its reach, with no misreads (test/encoder.sh).
- What longer glimpses expose and settle for `locate`.
- That checkpoints are sparse, so that patterns with billions of positions are practical
  (test/large.stet), and that a narrow sheet isn't very slow to print (test/speed.stet).
