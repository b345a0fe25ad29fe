# glimpse
This package tells a sensor where it is, and which way it's reading, from a glimpse of a printed
pattern, even through scratches and dirt. It makes patterns in which every small window of symbols is
unique: tracks, which are strips or rings, and sheets. A pattern is never stored, so it can have
billions of positions.

Add it with `stet add DIR yours/glimpse`, where DIR is this folder. Each example is a whole program,
and so is demo/main.stet.

```stet
import yours/glimpse { Extent, Pose, Sheet, Track }

fn main() {
  // A ring of 360 marks, where any 9 in a row are unique. These are the first 20 to print.
  ring = Track.ring(".#", window: 9, length: 360)
  Console.print(ring.symbols()[..20].utf8_lossy())  // .#..####..#....#..##

  match ring.locate("###..#..#.#....#.#") {
    :found(fix) => Console.print("{fix.position} {fix.direction}")  // 6 backward
    :ambiguous(_) => Console.print("read a few more marks")
    :nowhere => Console.print("a mark was misread")
  }

  // A sheet where any 5 by 5 dots are unique, and a camera that's turned to face east.
  page = Sheet(".#", window: Extent { width: 5, height: 5 }, extent: Extent { width: 900, height: 600 })
  seen = page.read(Pose { x: 70, y: 40, facing: :east }, Extent { width: 7, height: 7 }) else return
  if page.locate(seen) is :found(pose) { Console.print("{pose.x} {pose.y} {pose.facing}") }  // 70 40 east
}
```

## Printing a pattern
`symbols()` returns the whole pattern for you to print, and `read` returns what a sensor would see at
one place. The same request always gives the same pattern. A different extent may give different
symbols, or the same ones in other places, so **always decode with the request that you printed.**
Patterns of one alphabet often share long stretches, so being found doesn't tell you which you're on.

An alphabet is 2 to 256 different bytes, such as `"RGB"` or `[0, 1]`. Keep text to ASCII, since any
other character counts as several symbols. These are the limits for k symbols and a window of n.

| Call | Largest extent |
|-|-|
| `Track.strip(alphabet, window, length)` | k^n + n - 1 symbols |
| `Track.ring(alphabet, window, length)` | k^n symbols, and any shorter length works too |
| `Sheet(alphabet, window, extent)` | q^n - 1 places for the window, in any proportions |

A sheet uses only the first q symbols, where q is the largest power of a prime up to k, so 5 of 6 or
9 of 10. A request that can't be met fails with a `Refusal`, such as `:too_large(most)`. One that's
within those limits is still refused if it takes too many checkpoints (see "Time and memory") or more
than 2^62 windows, as a sheet with an area of over 2^62 / q may. A few sheets that are under two
windows wide and almost full are refused as `:too_tight`.

## Locating a glimpse
`locate` takes symbols in the order that the sensor saw them, or for a sheet a `Patch`, which you can
make with `Patch.of_rows`. A position is that of the glimpse's first (or top left) symbol. Every
direction or facing is tried unless you give one, as in `locate(seen, :forward)`.

| Answer | Meaning |
|-|-|
| `:found(place)` | It fits there and nowhere else. |
| `:ambiguous(places)` | It fits two or more. If it doesn't cover a window, the list may not have them all. |
| `:nowhere` | It was misread, or comes from another pattern. `locate` never corrects a misread. |

A sheet's window is measured on the sheet, so a sensor that faces east or west needs its width and
height swapped to cover one.

## Locating through damage
`locate_damaged` works on the same patterns. It takes a glimpse in which each unreadable symbol is
`none`, and an allowance of 0 to 8 misreads. A place fits if the whole glimpse, with its unreadable
symbols, lies on the pattern there, and no more of its readable symbols differ than you allowed. A
symbol that the pattern doesn't use is one misread.

```stet
import yours/glimpse { Track, damaged }

fn main() {
  ring = Track.ring(".#", window: 9, length: 360)
  Console.print("{ring.enough_to_read(misreads: 1, unreadable: 2)}")  // at_least(37)

  seen = damaged("###.##..#.#.?..#.#########...?.#..#.#", unreadable: '?')
  match ring.locate_damaged(seen, allowance: 1) {
    :found(fix, misreads) => {
      Console.print("{fix.position} {fix.direction}")  // 6 backward
      for each in misreads { Console.print("{each.at} is {Char(each.printed)}") }  // 4 is .
    }
    :ambiguous(_) | :too_damaged => Console.print("read some more marks")
    :nowhere => Console.print("too many marks were misread")
  }
}
```

For a sheet, pass `DamagedPatch(patch, unreadable: '?')`. If your alphabet has no byte to spare, leave
`unreadable` out, and write `seen[3] = none`, or `seen.symbols[3] = none` for a patch.

A `:found` names the misreads in reading order. Each has what's `printed`, and where it's `at` in your
glimpse, which is an index from 0, or a `Cell` with a `row` and a `column`. A glimpse that fits two
places is `:ambiguous` even if one fits better, and the list may not have them all.

`:too_damaged` means that searching would be too much work. That's never the answer on a pattern of up
to 65,536 symbols. Nor is it on a larger one if, in each direction or facing tried, the glimpse has:
- more wholly readable windows, that don't overlap, than your allowance, or
- a window that its unreadable symbols and your allowance let be read in at most 5,000 ways. A binary
  window of 32 can have 12 unreadable symbols with no allowance, or 3 with an allowance of 2.

## Using your last position
An encoder knows roughly where it is. Give a track's `locate` or `locate_damaged` a `Vicinity`, which
is your last position and a reach of 0 to 10,000 symbols. A place then counts only if the glimpse's
first symbol is at most the reach from there, on either side. On a ring that may cross the seam, but a
strip's ends aren't joined.

```stet
import yours/glimpse { Track, Vicinity }

fn main() {
  ring = Track.ring(".#", window: 12, length: 4096)
  :at_least(enough) = ring.enough_to_read(misreads: 0, unreadable: 0) else return  // 24 marks
  var last_position = 4090  // Get the first one from a longer glimpse.

  for shaft in [4093, 1, 6] {
    seen = ring.read(shaft, 12) else return  // This stands in for your sensor.
    var location = ring.locate(seen, vicinity: Vicinity { last_position, reach: 5 })

    // If that's ambiguous or nowhere, start again. The shaft may soon be out of reach, or already is.
    if location is not :found(_) {
      longer = ring.read(shaft, enough) else return
      location = ring.locate(longer)
    }

    match location {
      :found(fix) => {
        Console.print("{fix.position} {fix.direction}")  // 4093 forward, 1 forward, 6 forward
        last_position = fix.position
      }
      :ambiguous(_) | :nowhere => Console.print("a mark was misread")
    }
  }
}
```

- **Every place within reach is tried.** So `:ambiguous` names all those that fit, even if one is
  nearer, and no glimpse is `:too_damaged`.
- **The reach is taken on trust.** If you've moved out of it, you get `:nowhere`, or a wrong place
  that happens to fit.
- **A reach doesn't expose every misread of a bare window.** Here, with a last position of 0, the
  window at 0 with its first mark misread is found at 4095.
- **Allow for turning back.** If you then read the same marks from their other end, your position
  jumps by one less than the glimpse's length.

## How much to read
Ask the pattern, once, with `enough_to_read(misreads, unreadable)`, for 0 to 8 misreads and 0 to 64
unreadable symbols. If you'll give the direction or facing, add `knows_direction: true` or
`knows_facing: true`. The ring of 360 needs 18 marks with no damage, or 9 with the direction.

| Answer | Meaning |
|-|-|
| `:at_least(size)` | Read at least that many symbols of a track, or a square of that side on a sheet, and give `misreads` as the allowance. No smaller size that covers a window will do. |
| `:never` | No length that fits the strip will do, no number of laps of the ring, or no square that covers a window and fits the sheet. A tiny pattern may look the same both ways. On a narrow sheet, a glimpse that isn't square may still do. |

A pattern of more than 65,536 symbols fails with `TooLargeToMeasure`, which doesn't mean "never". Go
by these rules then, or if you only want `locate` to expose a misread.
- **One window** gives the position if you give the direction or facing. It can't be trusted to
  expose a misread, since most misread windows are valid somewhere else.
- **Two windows in a row** expose any single misread if you give the direction. If you don't, a few
  misreads spell a stretch that's read the other way, as 14 of 6,480 do on the ring of 360.
- **To be found through damage** when you give the direction, it's always enough to read one window,
  two more for each misread, and one more for each unreadable symbol. Much less usually does.
- **To settle the direction,** read on until the answer isn't ambiguous. Without damage, that nearly
  always takes at most two windows of a track, or two more rows and columns than a sheet's window.

## What can go wrong
**A `:found` is right only on your terms.** Any direction or reach that you gave has to be true, and
you can't have more misreads than you allowed, which for `locate` is none. If you read on after a
misread in the first window, the first answer that isn't ambiguous is often a wrong place.

**A long glimpse can't expose some faulty sensors,** because what they report really is printed
somewhere else. So check a new sensor at a few places that you know. One that skips every other mark
of the encoder's ring is found at a wrong place from 3,907 of the 4,096 starts, even with 100 marks,
and skipping rows and columns does the same on a sheet. So does swapping green and blue on
`Track.ring("RGB", 7, 2187)`, from 2,000 of the starts.

**A number that's out of range panics.** Check one that comes from outside with `Allowance.of`,
`UnreadableCount.of` or `Reach.of`, and check that a last position is on the track with
`track.accepts(vicinity)`.

## Time and memory
A lookup runs a shift register on from the glimpse to the next checkpoint. By default, their number
and their spacing are each about the square root of the sequence's length. To trade memory for time,
pass `Checkpoints { spacing: 1000 }` as the last argument when you build a pattern. One that needs
more than `Checkpoints.limit` of them (2^24, unless you change it) is refused.

These times are for `stet build`, and `stet run` can take ten times as long.

| Binary ring | To build | To locate |
|-|-|-|
| A million marks | 0.6 ms | 0.03 ms |
| 4 billion | 60 ms | 2 ms |
| A trillion | 1.2 s | 100 ms |

Ordinary damage takes a few times as long to locate, and `:too_damaged` takes milliseconds. With a last
position, a binary window takes up to about 1 ms, however long the track is. These cases are slower:
- A scratch of a million symbols takes about 0.8 s, and a badly smudged glimpse of a large sheet 75 ms.
- With a large alphabet, a glimpse that's smaller than a window takes thousands of lookups, or about
  0.2 s on a sheet of 70,000 by 70,000 with 256 symbols.
- With a large alphabet and a misread allowed, little more than one readable window takes hundreds.
  With 256 symbols, that's up to 0.6 s on a ring of 5 billion, and 6 to 12 s on one just over 256^5.
- `enough_to_read` takes up to 15 s at 65,536 symbols, or 2 s with the direction or facing known.

## What's proved
These hold for every alphabet, window, extent and spacing, and proved.stet states the main ones. They
count only the places that your direction, facing or reach allows. They're about calls that return, so
they don't rule out a panic, or say how long a call takes.

- **No window appears twice** in `symbols()`, even across a ring's seam, and **every window decodes to
  the position that it came from** if you give its direction or facing.
- **`read` agrees with `symbols()`.** It returns none only for a view that isn't all on the pattern,
  or an empty view of a sheet.
- **`locate` and `locate_damaged` are exact,** unless the answer is `:too_damaged`. Every place that
  they name fits, and is named once. `:found` means that no second place fits, and names exactly the
  misreads. `:nowhere` means that no place fits, and `:ambiguous` names at least two. `locate` leaves a
  place out only if the glimpse doesn't cover a window there.
- **With a last position,** they name every place within reach that fits, and no other.
- **No glimpse is `:too_damaged`** with a last position, or on a pattern of up to 65,536 symbols.
- **Enough is enough.** A glimpse of at least the size that `enough_to_read` gives, with no more damage
  than you asked about, is found at its true place. The size covers a window, and only patterns of
  more than 65,536 symbols are too large to ask.
- **A pattern that's built** has the window and extent that you asked for, and is within the limits
  under "Printing a pattern". By the library's own count, it's within `Checkpoints.limit` too, and each
  register's default count and spacing are at most the square root of its length, rounded up.
- **A refusal's reason is true of the request,** and `:too_large` gives the exact limit. Of
  `:too_tight`, all that's proved is that the sheet isn't too large.

The proofs rest on two checks that run on every call. Building a pattern checks its own arithmetic,
and would panic if that were wrong. Locating compares your whole glimpse with the pattern at each place
that it names.

## What's only tested
The tests are in tests/, where they compare answers with a plain search, and the large or timed ones
are in test/. They alone show:
- that calls return, for every alphabet size and on the longest tracks. A ring with an alphabet of 2,
  6, 10, 14 and so on comes from a short search, which would panic if it ran out.
- that a pattern's symbols come from your alphabet, and don't change between versions or with its
  checkpoints.
- which sheets are `:too_tight`, which glimpses of a large pattern are `:too_damaged`, and which places
  an ambiguous answer names when it leaves some out.
- that `enough_to_read` gives the smallest size, that it fits the pattern, and that `:never` is
  deserved, and what longer glimpses expose and settle for `locate`.
- that a last position is accepted just when it's on the track.
- that a pattern keeps no more checkpoints than were counted, that a lookup reaches one within the
  spacing, and that billions of positions are practical.
- that the examples above print what they say, and that the encoder follows every move within its
  reach if there are no misreads.
