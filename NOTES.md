# Notes

## Open questions
None.

## Rules that must always hold
1. Every pair of a layout's points is either matched with exactly one of my distances, within the tolerance, or listed as unmeasured, never both. Every distance of mine is matched, repeats included.
2. Whichever distances are missing, no layout that fits is missed, unless I asked to skip variations or I'm told that the search stopped early.
3. I never get the same layout twice, even mirrored, rotated or paired another way.
4. I'm told that a layout is the only answer only if no other fits.
5. A layout has as many points as I stated, all different. If I stated no count, no pair is unmeasured.
6. A designed layout has as many points as I asked for, and no distance in it repeats.
7. A design is called the shortest only if there is no shorter one.

## Other rules
- With n points stated, at most n - 2 distances may be missing, and a complete list is always enough. A count below 1, more distances than pairs, and too many missing are each refused with a message of their own.
- An unmeasured pair may be any distance apart, so a line may be longer than any distance given.
- The unmeasured pairs are chosen for the least total error, and listed by first point and then by second.
- Stating the count of a complete list gives the same answer as leaving it out.
- No distances at all describe a single point, so they give the layout `[0]`.
- Points never share a position, so a distance of 0 fits only with a tolerance.
- Moving a point by 1 makes another layout, so a tolerance seldom leaves just one.
- A distance that's more than half of a circle, even allowing for the tolerance, isn't invalid input. Nothing fits it.
- Layouts come in the order that the search finds them, which is the same on every run. They aren't ranked by how closely they fit.
- If distances could be paired in several ways, the smaller distance gets the closer pair.
- Even 0 steps give a design.
