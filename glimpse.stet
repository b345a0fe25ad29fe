// Generates patterns of symbols in which every window is unique, and tells a sensor where it is
// from a glimpse of one.

pub module

import ./capacity
import ./checkpoints
import ./location
import ./refusal
import ./track

pub type Track = track.Track
pub type Shape = capacity.Shape
pub type Direction = track.Direction
pub type Fix = track.Fix

pub type Location<Place> = location.Location<Place>
pub type Checkpoints = checkpoints.Checkpoints
pub type Spacing = checkpoints.Spacing
pub type Refusal = refusal.Refusal
