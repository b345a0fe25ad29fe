test sheet_symbol_count {
  2   => 2
  6   => 5
  10  => 9
  26  => 25
  36  => 32
  255 => 251
  256 => 256
}

test track_order {
  :ring, 2, 30, 16 => 4
  :ring, 2, 30, 17 => 5
  :strip, 2, 5, 19 => 4
  :strip, 2, 5, 20 => 5
  :ring, 256, 9, 1 => 1
}
