# Notes

## Open questions
- **What is a distance on a circle?** The spec gives each pair one distance, so it's taken to be the shorter way around. Those distances don't determine the circumference, so the caller supplies it.
- **May two points share a position?** It's assumed that they may not. So a distance of 0 fits only with a tolerance.
- **Which layouts count as different under a tolerance?** Positions are whole numbers, like the distances, and moving a point by 1 makes another layout. So a tolerance seldom leaves just one.

## Rules that must always hold
1. A layout pairs each of my distances, repeats included, with its own pair of points, within the tolerance, and has no pair left over.
2. No layout that fits is missed, unless I'm told that the search stopped early.
3. I never get the same layout twice, even mirrored or rotated.
4. I'm told that a layout is the only answer only if no other fits.
5. A designed layout has as many points as I asked for, and no distance in it repeats.
6. A design is called the shortest only if there is no shorter one.
