# Notes

## Open questions
None.

## Rules that must always hold
1. Every pair of a layout's points is either matched with exactly one of my distances, within the tolerance, or listed as unmeasured, never both. Every distance of mine is matched, repeats included.
2. Whichever distances are missing, no layout that fits is missed, unless I asked to skip variations or I'm told that the search stopped early.
3. I never get the same layout twice, even mirrored, rotated or paired another way.
4. I'm told that a layout is the only answer only if no other fits. A variation that was skipped is another layout.
5. A layout has as many points as I stated, all different. If I stated no count, no pair is unmeasured.
6. A designed layout has as many points as I asked for, and no distance in it repeats.
7. A design is called the shortest only if there is no shorter one.
8. With variations skipped, I'm told that there are too many only if there are more shapes than my limit, and that nothing fits only if nothing does.
9. Calls that don't ask to skip variations work as they're written, find the same layouts, and aren't slowed by the option. That includes a `match` on the five kinds of answer.
10. When variations are skipped and the search finishes, every layout that fits is one of the shapes, or a variation on one.

## Other rules
- No distances at all describe a single point, so they give the layout `[0]`.
- Points never share a position, so a distance of 0 fits only with a tolerance.
- Moving a point by 1 makes another layout, so a tolerance seldom leaves just one.
- A distance that's more than half of a circle, even allowing for the tolerance, isn't invalid input. Nothing fits it.
- Layouts come in the order that the search finds them, and aren't ranked by how closely they fit. That order, the number of steps, which layout stands for a shape and so the number of shapes are the same on every run, but may change between versions.
- If distances could be paired in several ways, the smaller distance gets the closer pair.
- Even 0 steps give a design.
- When `rebuild` skips variations, it gives what `shapes` does, in the same order and in as many steps, and its limit on layouts counts shapes. Without a tolerance, the option changes nothing.
- With a tolerance and variations skipped, all of the shapes come as `:several`, even if there's just one.
- Sixteen exact points with three distances missing take under ten seconds, unless they're tightly bunched, on either track. Then it's enough that README.md says how slow they are, and how much a fourth missing distance can add.
- These typically take under ten seconds too: a gel of ten points within 0.5% of its length, 30 to 50 exact points with one far from the rest and a distance missing, and 10 to 14 evenly spaced noisy points on a line. Where such inputs stay slow, README.md gives the times.
- Four hundred exact points with a distance missing need under 200 MB.
