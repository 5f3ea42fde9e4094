# Notes

## Open questions
- **What is a distance on a circle?** The spec gives each pair one distance, so it's taken to be the shorter way around. Those distances don't determine the circumference, so the caller supplies it.
- **May two points share a position?** It's assumed that they may not. So a distance of 0 fits only with a tolerance.
- **Which layouts count as different under a tolerance?** Positions are whole numbers, like the distances, and moving a point by 1 makes another layout. So a tolerance seldom leaves just one.
- **How many points should a design accept?** The spec gives no limit, so it takes up to 10^9. But it needs about a byte for each unit of length, which is 10 GB for 100,000 points, and running out of memory stops the caller's program. A lower limit would give `InvalidInput` instead, and refuse some designs that a large machine could make.
- **Should `rebuild` limit its steps by default?** It doesn't, so it never gives up unless it's asked to. But some small inputs, such as 30 evenly spaced points on two thirds of a circle, then look like a hang. A default limit would answer `:unfinished` for those, and for some that would have finished.

## Rules that must always hold
1. A layout pairs each of my distances, repeats included, with its own pair of points, within the tolerance, and has no pair left over.
2. No layout that fits is missed, unless I asked to skip variations or I'm told that the search stopped early.
3. I never get the same layout twice, even mirrored or rotated.
4. I'm told that a layout is the only answer only if no other fits.
5. A designed layout has as many points as I asked for, and no distance in it repeats.
6. A design is called the shortest only if there is no shorter one.

## Other rules
- No distances at all describe a single point, so they give the layout `[0]`.
- A distance that's more than half of a circle, even allowing for the tolerance, isn't invalid input. Nothing fits it.
- Layouts come in the order that the search finds them, which is the same on every run. They aren't ranked by how closely they fit.
- If distances could be paired in several ways, the smaller distance gets the closer pair.
- Even 0 steps give a design.
