// Why a pattern can't be built.

pub type Refusal =
  | too_few_symbols
  | repeated_symbol(u8)
  | empty_window
  | too_small  // The extent doesn't hold a single window.
  | too_large(Int)  // This is the longest track, or a sheet's most places for a window.
  | too_tight  // A narrow sheet uses so nearly every window that no pattern was found for it.
  | too_many_windows  // It would take a sequence of more than 2^62 windows.
  | too_many_checkpoints(Int)  // This is how many it would take.

Refusal is Shown {
  fn text(self) -> Text {
    match self {
      :too_few_symbols => "an alphabet needs at least two symbols"
      :repeated_symbol(symbol) => "the alphabet has the byte {symbol} twice"
      :empty_window => "a window needs at least one symbol"
      :too_small => "the extent doesn't hold a single window"
      :too_large(most) => "the extent is too large for the window, which has room for {most}"
      :too_tight => "no pattern was found for so narrow a sheet, so make it a little shorter"
      :too_many_windows => "the pattern would take a sequence of more than 2^62 windows"
      :too_many_checkpoints(count) =>
        "the pattern would take {count} checkpoints, so raise Checkpoints.limit or their spacing"
    }
  }
}
