# Notes

## Open questions
- **Do the ten seconds for sixteen exact points with three distances missing cover a crowded circle?** They're taken not to. The limit is met on lines, and on circles of about 400 or more. A circle of 200 takes over a minute, and one of 60 can take over 20 seconds even with a complete list.

## Rules that must always hold
1. Every pair of a layout's points is either matched with exactly one of my distances, within the tolerance, or listed as unmeasured, never both. Every distance of mine is matched, repeats included.
2. Whichever distances are missing, no layout that fits is missed, unless I asked to skip variations or I'm told that the search stopped early.
3. I never get the same layout twice, even mirrored, rotated or paired another way.
4. I'm told that a layout is the only answer only if no other fits.
5. A layout has as many points as I stated, all different. If I stated no count, no pair is unmeasured.
6. A designed layout has as many points as I asked for, and no distance in it repeats.
7. A design is called the shortest only if there is no shorter one.

## Other rules
- No distances at all describe a single point, so they give the layout `[0]`.
- Points never share a position, so a distance of 0 fits only with a tolerance.
- Moving a point by 1 makes another layout, so a tolerance seldom leaves just one.
- A distance that's more than half of a circle, even allowing for the tolerance, isn't invalid input. Nothing fits it.
- Layouts come in the order that the search finds them, which is the same on every run. They aren't ranked by how closely they fit.
- If distances could be paired in several ways, the smaller distance gets the closer pair.
- Even 0 steps give a design.
