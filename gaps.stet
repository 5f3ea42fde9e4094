// Rebuilds points on a line or a circle from the unlabeled distances between them.

pub module

import ./core/measurements
import ./core/track

pub type Track = track.Track
pub type InvalidInput = measurements.InvalidInput
