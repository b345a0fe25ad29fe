// The answer to "where am I?", for a track or a sheet.

pub type Location<Place> =
  | found(Place)  // The glimpse fits here, and nowhere else.
  // It fits these two or more. If it's smaller than a window, it may fit others too.
  | ambiguous(List<Place>)
  | nowhere  // It was misread, or it comes from another pattern.

pub fn location_of<Place: Copy>(fits: List<Place>) -> Location<Place> {
  claim match result {
    :nowhere => fits.is_empty()
    :found(place) => fits.size == 1 and identical(place, fits[0])
    :ambiguous(places) => fits.size >= 2 and identical(places, fits)
  }

  match fits.size {
    0 => :nowhere
    1 => :found(fits[0])
    else => :ambiguous(fits)
  }
}

// Returns every place that a location names.
pub spec fn places_in<Place: Copy>(location: Location<Place>) -> [Place] {
  match location {
    :nowhere => []
    :found(place) => [place]
    :ambiguous(places) => places
  }
}
