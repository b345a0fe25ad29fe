// Generates patterns of symbols in which every window is unique, and tells a sensor where it is
// from a glimpse of one.

pub module

import ./capacity
import ./checkpoints
import ./location
import ./patch
import ./refusal
import ./sheet
import ./track

pub type Track = track.Track
pub type Shape = capacity.Shape
pub type Direction = track.Direction
pub type Fix = track.Fix

pub type Sheet = sheet.Sheet
pub type Extent = patch.Extent
pub type Patch = patch.Patch
pub type Facing = sheet.Facing
pub type Pose = sheet.Pose

pub type Location<Place> = location.Location<Place>
pub type Checkpoints = checkpoints.Checkpoints
pub type Spacing = checkpoints.Spacing
pub type Refusal = refusal.Refusal
