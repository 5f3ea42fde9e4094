// Rebuilds points on a line or a circle from the unlabeled distances between them.

pub module

import ./core/layout as pairing
import ./core/measurements { Measurements }
import ./core/track as tracks
import ./search as searches

pub type Track = tracks.Track
pub type InvalidInput = measurements.InvalidInput
pub type Layout = pairing.Layout
pub type Pair = pairing.Pair
pub type Search = searches.Search

// Yields every layout that fits, one at a time. The distances may be in any order.
pub fn layouts(distances: [Int], track: Track = :line) -> Search fails InvalidInput {
  Search.new(Measurements.new(distances, track, 0))
}
