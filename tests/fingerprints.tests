// Pins thousands of patterns by their checksums, where printed.tests spells out a few. People have
// printed these, so if a checksum changes, mend the code and not the number.

import crc
import glimpse { Extent, Pose, Shape, Sheet }
import ./model { track_of }
import ./shorthand { alphabet_of, extent_of }

type Fingerprint { checksum: u32 = 0 }

fn Fingerprint.add(edit self, symbols: [u8]) { @checksum = crc.crc32(@checksum, symbols) }

// A sheet that's too tight adds nothing, since nobody can have printed it.
fn Fingerprint.add_sheet(edit self, size: Int, window: Extent, extent: Extent) {
  sheet = Sheet(alphabet_of(size), window, extent) catch :too_tight { return }
  @add(sheet.symbols().symbols)
}

fn tracks_of_every_length(shape: Shape, size: Int, window: Int) -> u32 {
  shortest = if shape is :strip { window } else { 1 }
  var print = Fingerprint {}
  for length in shortest..shortest + size.pow(window) {
    print.add(track_of(shape, size, window, length).symbols())
  }

  print.checksum
}

// Rings of 6, 10 and 14 symbols come from a search through seeds, symbols and starts.
test tracks_of_every_length {
  :strip, 2, 8  => 0x441ba769
  :strip, 3, 4  => 0xbc4821dd
  :strip, 6, 3  => 0x6e23364f
  :strip, 16, 2 => 0xa2cf1318
  :ring, 2, 8   => 0xc77f49ab
  :ring, 3, 4   => 0xb337ad73
  :ring, 4, 3   => 0xf8804791
  :ring, 6, 3   => 0xe3613c87
  :ring, 10, 2  => 0xff7eb10c
  :ring, 12, 2  => 0xa2af1272
  :ring, 14, 2  => 0x83063c88
  :ring, 15, 2  => 0xd13cdd11
}

fn whole_ring(size: Int, length: Int) -> u32 {
  crc.crc32(0, track_of(:ring, size, 9, length).symbols())
}

// The first seed has none of these rings, and the second doesn't have the last two. Short cycles
// are so few that different seeds often give the same one, so it takes long rings to pin the seeds'
// order.
test whole_ring {
  6, 37      => 0x7b491968
  6, 69      => 0xb9d1ae36
  6, 1356    => 0xda8ca5b9
  6, 3784    => 0x1d9e227e
  10, 1644   => 0xe6138472
  6, 141_017 => 0x68f32a64
  6, 48_205  => 0xb93c741e
  6, 128_702 => 0x8cad8d9d
}

fn tracks_of_every_alphabet(shape: Shape) -> u32 {
  var print = Fingerprint {}
  for size in 2..=256 { print.add(track_of(shape, size, 9, size + 100).symbols()) }
  print.checksum
}

test tracks_of_every_alphabet {
  :strip => 0x104503b5
  :ring  => 0xd412e93d
}

fn sheets_of_every_extent(size: Int, width: Int, height: Int) -> u32 {
  room = size.pow(width * height) - 1
  var print = Fingerprint {}
  for across in 1..=room {
    for down in 1..=room / across {
      extent = extent_of(across + width - 1, down + height - 1)
      print.add_sheet(size, extent_of(width, height), extent)
    }
  }

  print.checksum
}

test sheets_of_every_extent {
  2, 1, 4 => 0x33614408
  2, 4, 1 => 0xd56d47ca
  2, 3, 2 => 0x7cfe2ba2
  2, 2, 4 => 0x9f3b9d87
  3, 2, 2 => 0x8e1aa75f
  4, 3, 1 => 0x8a30654a
  9, 1, 2 => 0x6fef33ae
}

// A window that has room to spare leaves the extent to decide the sequence's order.
fn roomy_sheets(size: Int, window_side: Int, widest: Int, highest: Int) -> u32 {
  var print = Fingerprint {}
  for width in window_side..=widest {
    for height in window_side..=highest {
      print.add_sheet(size, extent_of(window_side, window_side), extent_of(width, height))
    }
  }

  print.checksum
}

test roomy_sheets {
  2, 3, 45, 6  => 0x640231db
  2, 3, 6, 45  => 0xb6fb9d5f
  2, 4, 17, 17 => 0xea375e2d
  3, 3, 10, 10 => 0xf7185a30
}

test "a sheet of each alphabet never changes" {
  var print = Fingerprint {}
  for size in 2..=256 { print.add_sheet(size, extent_of(3, 3), extent_of(18, 17)) }
  expect print.checksum == 0x7f7c7000
}

fn end_of_long_track(shape: Shape, size: Int, length: Int) -> u32 {
  track = track_of(shape, size, 40, length)
  crc.crc32(0, track.read(length - 100, 100) else panic("it's on the track"))
}

test end_of_long_track {
  :strip, 30, 500_000_000_000 => 0xe55f9d23
  :strip, 256, 10_000_000     => 0x4e63ee68
  :ring, 2, 1_000_003         => 0x3157a784
  :ring, 6, 2_000_000_001     => 0xdde05c54
  :ring, 27, 10_000_000       => 0xf11344a3
}

fn corner_of_large_sheet(size: Int, width: Int, height: Int) -> u32 {
  sheet = Sheet(alphabet_of(size), extent_of(5, 5), extent_of(width, height))
  corner = sheet.read(Pose { x: width - 5, y: height - 5 }, extent_of(5, 5))
    else panic("it's on the sheet")
  crc.crc32(0, corner.symbols)
}

test corner_of_large_sheet {
  2, 900, 600    => 0x6e9658d9
  3, 5, 100_000  => 0x8d84efb6
  16, 3000, 2000 => 0xf38c7cce
}
