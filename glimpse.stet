// Generates patterns of symbols in which every window is unique, and tells a sensor where it is
// from a glimpse of one.

pub module

import ./capacity
import ./checkpoints
import ./damage
import ./location
import ./patch
import ./refusal
import ./sheet
import ./track

pub type Track = track.Track
pub type Shape = capacity.Shape
pub type Direction = track.Direction
pub type Fix = track.Fix
pub type Reach = track.Reach
pub type Vicinity = track.Vicinity

pub type Sheet = sheet.Sheet
pub type Extent = patch.Extent
pub type Patch = patch.Patch
pub type Facing = sheet.Facing
pub type Pose = sheet.Pose

pub type Location<Place> = location.Location<Place>
pub type Checkpoints = checkpoints.Checkpoints
pub type Spacing = checkpoints.Spacing
pub type Refusal = refusal.Refusal

pub type Allowance = damage.Allowance
pub type DamagedPatch = damage.DamagedPatch
pub type Cell = damage.Cell
pub type Misread<Spot> = damage.Misread<Spot>
pub type Recovery<Place, Spot> = damage.Recovery<Place, Spot>

pub type UnreadableCount = damage.UnreadableCount
pub type Enough = damage.Enough
pub type TooLargeToMeasure = damage.TooLargeToMeasure

// Makes a glimpse for `locate_damaged`, with none in place of each byte that's `unreadable`. If
// your alphabet leaves no byte for that, leave it out, and set the unreadable symbols to none
// yourself.
pub fn damaged(seen: [u8], unreadable: u8? = none) -> List<u8?> { damage.marked(seen, unreadable) }
