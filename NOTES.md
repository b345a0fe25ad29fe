# Notes

## Open questions about the spec
- **Should a bare window also give the direction?** The spec wants every window to decode exactly,
  and a glimpse that fits two directions to be ambiguous. In a full pattern, every window read
  backward is some other window. So a window decodes exactly when the caller gives the direction.
  Without one, it takes a longer glimpse, and until then the answer is "ambiguous".
- **How large may a sheet be?** No construction is known that uses every possible window for every
  shape and alphabet. A sheet uses the first q symbols, where q is the largest power of a prime that
  the alphabet reaches, and has room for all of their windows but one. A few sheets that are under
  two windows wide, and close to that limit, are refused as `too_tight`. Tracks have no such gaps.
- **Should `locate` hold back an answer that one misread could have caused?** Today it answers
  `:found` for any glimpse that fits one place, and the caller decides how much to read. A caller who
  stops at the first `:found`, after a misread, is often at the wrong place. The alternative is a
  fourth answer, "not confirmed yet", which takes more lookups.
- **Does a glimpse that's smaller than a window have to be quick?** It gets an exact answer, which can
  take minutes with some 250 symbols and billions of positions. The alternative is to refuse it.
- **Should an alphabet of text be read as characters?** It's read as bytes, so `"·#"` is three symbols,
  and its pattern isn't valid text. Refusing that would also refuse some fair alphabets of bytes.

## Rules that must always hold
1. No window appears twice in a pattern, even across the seam of a ring.
2. Every window decodes to exactly the position that it came from.
3. I'm never told a place where the pattern differs from my glimpse, in any symbol.
4. A glimpse that fits several positions or directions is reported as ambiguous.
5. An extent that's too large for the window is refused, and one that fits isn't called too large.
6. The same request always gives the same pattern, in every version, since mine is already printed.

## Other rules
- A symbol that isn't in the pattern's alphabet is a misread, and so is one that a sheet leaves unused.
- A misread is exposed, and never corrected.
- An empty glimpse of a track fits everywhere. A glimpse of a ring may go round it more than once.
- A strip or a sheet has to hold a whole window, but a ring may be shorter than its window.
- A sheet is read from the front, in quarter turns. Mirror images aren't tried.
- A sheet's window is measured on the sheet, so a sensor that faces east or west needs its width and
  height swapped.
- A pattern whose sequence would have more than 2^62 windows is refused.
