// The answer to "where am I?", for a track or a sheet.

pub type Location<Place> =
  | found(Place)  // The glimpse fits here, and nowhere else.
  // It fits these two or more. If it's smaller than a window, it may fit others too.
  | ambiguous(List<Place>)
  | nowhere  // It was misread, or it comes from another pattern.

pub fn location_of<Place: Copy>(take fits: List<Place>) -> Location<Place> {
  match fits.size {
    0 => :nowhere
    1 => :found(fits[0])
    else => :ambiguous(fits)
  }
}
