# Notes

## Open questions
None.

## Rules that must always hold
1. Every pair of a layout's points is either matched with exactly one of my distances, within the tolerance, or listed as unmeasured, never both. Every distance of mine is matched, repeats included.
2. Whichever distances are missing, no layout that fits is missed, unless I'm told that the search stopped early. If I asked to skip variations, every layout that fits is one of the shapes, or a variation on one.
3. I never get the same layout twice, even mirrored, rotated or paired another way.
4. I'm told that a layout is the only answer only if no other fits, not even a variation that was skipped. I'm told that nothing fits only if nothing does, and that there are too many only if there are more layouts than my limit, or more shapes if variations are skipped.
5. A layout has as many points as I stated, all different. If I stated no count, no pair is unmeasured.
6. A designed layout has as many points as I asked for, and no distance in it repeats.
7. A design is called the shortest only if there is no shorter one.

## Other rules
- No distances at all describe a single point, so they give the layout `[0]`.
- A distance of 0 is valid input, but fits only with a tolerance.
- A distance that's more than half of a circle, even allowing for the tolerance, isn't invalid input. Nothing fits it.
- Where several things are wrong, a distance is refused first, then the tolerance, then the circumference, and then the number of distances or points.
- Layouts come in the order that the search finds them, and aren't ranked by how closely they fit. That order, the number of steps, which layout stands for a shape and so the number of shapes are the same on every run, but may change between versions.
- A copy of an iterator goes on from the same place, apart from the original. A finished iterator gives nothing more, and stays finished.
- Sixteen exact points with three distances missing have to take under ten seconds on either track, unless they're tightly bunched. So, typically, do a gel of ten points within 0.5% of its length, 30 to 50 exact points with one far from the rest and a distance missing, and 10 to 14 evenly spaced noisy points on a line. Where such inputs stay slow, README.md has to give the times, and how much a fourth missing distance can add.
- Four hundred exact points with a distance missing have to need under 200 MB.
