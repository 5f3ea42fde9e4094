# gaps
Echo timings and fragment lengths can tell you how far apart some marks are, without telling you which two marks gave which distance. This Stet package rebuilds the marks' positions from such a list of distances, on a line or on a circle. The distances may be noisy, and a few may be missing. The package can also design a layout in which no distance repeats.

## Rebuild your first layout
In your program's folder, add the package with `stet add PATH/TO/THIS/FOLDER local/gaps`. Then put this in src/main.stet, and run it with `stet run src/main.stet`.

```stet
import local/gaps

fn main() {
  // Five points on a line have ten pairs, and these are their distances.
  distances = [2, 2, 3, 3, 4, 5, 6, 7, 8, 10]
  match gaps.rebuild(distances, max_steps: 100_000) {
    :no_fit => Console.print("nothing fits")
    :only(layout) => Console.print("the points are {layout.points}")
    :several(layouts) => Console.print("exactly {layouts.size} layouts fit")
    :too_many(layouts) => Console.print("more than {layouts.size} layouts fit")
    :unfinished(layouts) => Console.print("gave up after finding {layouts.size}")
  }
}
```

It prints `the points are [0, 2, 4, 7, 10]`.

Different layouts can have the same distances, so the answer says whether this is the only one. It's `:too_many` past `max_layouts`, which defaults to 100, and `:unfinished` past `max_steps`, which defaults to no limit. Some inputs take a very long time, so set `max_steps` for any that you don't control.

The sections below cover the other calls and options, [what's proved](#whats-proved), [what's only tested](#whats-only-tested) and [how long your input will take](#speed). demo/main.stet is a longer example.

## Inputs and layouts
Give one distance for each pair of points, as whole numbers in any order. There are three calls that take them.

| Call | What it gives |
|-|-|
| `rebuild` | It gives one of the five answers above. |
| `layouts` | It gives an iterator over every layout that fits, which works only when you ask for the next. To stop at a deadline, drive it with `step()` and `is_finished()`. |
| `shapes` | It gives the same kind of iterator, without the many small variations that noise allows. |

Each call also takes a `track`, which is `:line` unless you say `:circle(circumference)`. A distance on a circle is the shorter way around. For example, `gaps.layouts([1, 2, 3, 4, 5, 6], :circle(12))` yields the points 0, 1, 3, 7 and then 0, 1, 4, 6.

A layout's `points` are different whole numbers that ascend from 0. Of its mirror images and rotations, you get the one that's first in dictionary order. `pairs[k]` has the indexes of the two points that explain your `distances[k]`, and their distance in the layout. If distances could be paired in several ways, the smaller distance gets the closer pair.

A call fails with `InvalidInput` if a distance, the tolerance or the circumference is negative or over 10^18, if the circumference is 0, or if no count is stated and the number of distances isn't n(n - 1)/2 for any n. `max_layouts` and `max_steps` are `Size`s, from 0 to 2^56. Passing any other Int panics, so check one that comes from outside with `Size.of`.

## Noisy distances
All three calls take a `tolerance`, which is how far each distance may be off either way. Each point can then wobble, and moving one by 1 makes another layout, so `rebuild` usually answers `:too_many` with near copies of one layout. Pass `skip_variations: true` to get one layout for each shape instead.

```stet
import local/gaps

fn main() {
  // These were measured within 10.
  echoes = [1205, 3098, 4296, 5703, 8797, 10_004]
  match gaps.rebuild(echoes, tolerance: 10, max_steps: 100_000, skip_variations: true) {
    :no_fit => Console.print("nothing fits")
    :only(layout) => Console.print("{layout.points}")  // This needs a tolerance of 0.
    :several(shapes) => {
      for shape in shapes { Console.print("near {shape.points}") }
    }
    :too_many(shapes) => Console.print("there are more than {shapes.size} shapes")
    :unfinished(shapes) => Console.print("gave up after finding {shapes.size}")
  }
}
```

It prints `near [0, 1205, 4299, 10003]`.

A layout is skipped as a variation if each two of its points are as far apart as in an earlier one, give or take twice the tolerance. On a circle, they're measured the same way around in both.

You get the layouts that `shapes` yields, in the same order and in as many steps. It works on a line or a circle, and with distances missing.

| Answer | What it means with variations skipped |
|-|-|
| `:no_fit` | Nothing fits. |
| `:several` | These are all of the shapes. There may be just one, which isn't called `:only`, since its variations may fit too. |
| `:too_many` | There are more shapes than `max_layouts`, and these are the first. |
| `:unfinished` | `max_steps` ran out, and these are the shapes found so far. |

Without a tolerance there are no variations, so the option changes nothing.

## Missing distances
If some distances are missing, state a `point_count` in any of the three calls. A layout then has exactly that many points, each of your distances has a pair of its own, and the other pairs are in `layout.unmeasured`, ordered by first point and then by second. For example, `gaps.rebuild([2, 2, 3, 3, 4, 5, 6, 7, 8], point_count: 5)` still finds only 0, 2, 4, 7, 10, and lists its two ends as an unmeasured pair, 10 apart.

An unmeasured pair may be any distance apart, so a line can be up to twice as long as your longest distance allows, even past 10^18. Where there's a choice of pairs to leave unmeasured, you get one with the least total error, which is the sum of how far each distance is from its pair's. The same points are never a second layout because they can be paired another way. Stating the count of a complete list changes nothing.

With n points, at most n - 2 distances may be missing, since with more a point could be anywhere. A complete list is always enough. Otherwise the call fails with one of these kinds of `InvalidInput`:

| Kind | When |
|-|-|
| `:too_few_points` | The count is below 1. |
| `:too_many_distances` | There are more distances than pairs. |
| `:too_many_missing` | More than n - 2 are missing. |

## Designing
`design_line(point_count)` searches for a short line on which no distance repeats, and `design_circle(point_count)` for a small circle. For example, `gaps.design_line(7)` has the points 0, 1, 4, 10, 18, 23, 25.

A design has `points`, a `track` and a `length()`. Its `is_known_shortest` is false if `max_steps` ran out before everything shorter was ruled out. The default takes a second or two, and settles up to 11 points on a line and 10 on a circle.

Limit a `point_count` that you don't control. The first layout is constructed even if `max_steps` is 0, and its time and memory grow with the square of the number of points: about 1 s and 100 MB for 10,000, and 40 s and 2.5 GB for 50,000. Up to 10^9 points are accepted, and if memory runs out, the program stops.

## What's proved
These hold for every input, on a line or a circle, with or without a tolerance, and whichever distances are missing. They say what's true if a call returns. That it does return, and how soon, is only tested.

Of the layouts from `rebuild`, `layouts` and `shapes`:
- Each distance that you gave is matched with one pair of points. Each pair has its real distance, and is either matched once or listed once as unmeasured, never both.
- The unmeasured pairs are in order. If you stated no count, there are none.
- No layout is reported twice, even mirrored, rotated or paired another way.
- With variations skipped, no layout is a variation on an earlier one.
- Once the iterator from `layouts` is finished, it has yielded every layout that fits, in one orientation.

Of the answer from `rebuild`:
- It's `:no_fit` only if nothing fits, and never `:only` when different layouts fit, even with variations skipped.
- `:only` and `:several` hold every layout that fits, in one orientation. The exception is when you skip variations under a tolerance: that you then get every shape is only tested.
- It's `:too_many` only if one more layout fits besides the `max_layouts` that you get. With variations skipped, that one is a different shape from all of them.
- It comes after at most `max_steps` steps, and is `:unfinished` only if they were all taken.

Of designs and refusals:
- If a design `is_known_shortest`, there's no shorter line, or smaller circle, on which as many points repeat no distance.
- A call fails with `InvalidInput` exactly when its input is invalid, as described above. A design's input is valid if it asks for 1 to 10^9 points.

Three rules are checked on every call, and it's proved that no result gets past the check. A search that broke one would panic.
- Each distance is within the tolerance of its pair's real distance.
- A layout has as many points as you stated, all different.
- A design has the number of points that you asked for, and repeats no distance.

The claims are in gaps.stet and search.stet, and the lemmas behind them are in the proofs/ folders.

## What's only tested
- That `shapes` and `skip_variations` skip nothing but variations, so that a finished search has all of the shapes. They're compared with brute force on small inputs, and with `layouts` for up to eight points, and have to find hidden layouts in larger ones. What they do give is proved to fit, as above.
- That `skip_variations` gives the same layouts as `shapes`, in the same order and steps, and changes nothing without a tolerance.
- That the calls end and don't panic, as they would if one of those three checks failed.
- That a step is short, and that larger numbers don't take more steps. The times below are measured by hand, and the tests limit the steps.
- That a short arc takes the same steps as a line. That it misses no layout is proved, as above.
- How memory grows. test/memory.stet measures it for 200 exact points, and slow/four_hundred.stet for 400.
- That a design's search stops early only once its `max_steps` have run out, and how short a design is when it isn't known to be the shortest.
- That the smaller distance gets the closer pair, when there's a choice.
- That the unmeasured pairs leave the least total error. It's compared with brute force on small inputs.
- That stating the count of a complete list gives the same answer as leaving it out.
- Which kind of `InvalidInput` a call fails with, and what its message says.

## Speed
The time grows exponentially once the distances, widened by the tolerance, cover much of the track, and a circle gets there far sooner than a line. So set `max_steps` for input that you don't control, and limit its size too, since [a step can be slow](#steps-and-memory).

These times are rough. They're for randomly placed points unless they say otherwise, and under a tolerance they're for a whole search for shapes. Find your input by whether its list is complete and whether it's exact, and then see if its points are one of the [special kinds](#special-kinds-of-points).

### A complete list of exact distances
| Track | Points | Time |
|-|-|-|
| A line | 1,000 | 0.5 s |
| A circle of 10^9 | 300 | 0.3 s |
| A circle of 10^9 | 1,000 | 15 s |

A crowded circle is far slower. Even 20 points on a circle of 200 are slow, and 16 can take over 20 s on one of 60.

### A complete list of noisy distances
| Track | Points | Tolerance | Time |
|-|-|-|-|
| A line of 10,000 | 10 | 500 | 3 s to find too many shapes, and up to 17 s |
| A line of 10,000 | 20 | 10 | 0.005 s, and rarely 0.5 s |
| A line of 10^9 | 200 | 1 | 30 s |
| A circle of 10,000 | 10 | 10 | 0.02 s |
| A circle of 10,000 | 10 | 50 | 3 s, and up to 40 s |
| A circle of 10,000 | 15 | 10 | 10 s, and sometimes over a minute |
| A circle of 10,000 | 20 | 10 | Over a minute, and one input took over three |
| A circle of 10^9 | 50 | 1 | 8 s |

### A list with distances missing
Each distance that's missing multiplies the time, typically by 2 to 5, so it grows exponentially with their number. The factor is larger for more points, and for a crowded track. These are typical times, and an unlucky input takes ten times as long.

| Track | Points | Tolerance | 1 missing | 2 | 4 | 6 | 8 |
|-|-|-|-|-|-|-|-|
| A line or circle of 100,000 | 16 | 0 | 0.002 s | 0.01 s | 0.02 s | 0.1 s | 0.5 s |
| A line of 1,000,000 | 50 | 0 | 0.06 s | 0.3 s | 25 s | | |
| A line of 1,000,000 | 50, with one far from the rest | 0 | 0.08 s | 0.7 s | | | |
| A line of 2 × 10^9 | 400 | 0 | 80 s and 70 MB | | | | |
| A circle of 1,000,000 | 50 | 0 | 1.5 s | 15 s | | | |
| A line or circle of 10,000 | 10 | 5 | 0.002 s | 0.005 s | 0.02 s | 0.1 s | 0.5 s |
| A circle of 10,000 | 10 | 50 | Usually over a minute | | | | |

### Special kinds of points
**A gel** of ten points on a line of 10,000 loses the bands that are within the tolerance of another. Within 20, it takes 0.1 s, and up to 1 s. Within 50, it takes about 2 s and a million steps, but those that lose seven or eight bands take longer: one gel in ten takes over 6 s, and the slowest of a hundred took 12 s. Within 75, it often takes half a minute or more.

**A short arc** of a circle takes as long as a line. An arc is short if your longest distance plus the tolerance is under a third of the circle, or under a quarter if distances are missing. Past that, it's as slow as any circle: 20 points within 10, on an arc of 10,000, take over 30 s on a circle of 28,000.

**Evenly spaced points** leave many shapes when they're noisy, so the answer is often `:too_many`. On a line, 1,000 apart and within 5, ten take 0.02 s, or up to 1.5 s with distances missing. Fourteen to twenty take 1 to 3 s. Ten around a whole circle take about 3 s with four distances missing.

**Patterns on a circle** can be slow at any scale. Thirty evenly spaced points that cover two thirds of it don't finish in three minutes, and 300 points that repeat after half a turn take almost two.

**Tightly bunched points** are slow when distances are missing. Sixteen exact points with three missing usually take about 0.03 s, but bunched ones take longer:
- On a line or a short arc of 30 to 50, they take up to 2 s. **A fourth missing distance can multiply that by 10,000.** Most such inputs then take over 30 s, and one went from 0.002 s to 32 s.
- They take up to 2 s on a circle of 500, 16 s on one of 300, and over a minute on one of 30 to 200.

### Steps and memory
Under a tolerance, a step's time grows with the cube of the number of points, from about 10 ms at 200 to a second at 1,000. With distances missing, a step takes 2 to 20 microseconds for 10 or 16 points, up to 0.1 s for 200 points, and a second or two for 1,000.

Memory grows with the square of the number of points, or faster under a tolerance. An iterator also remembers each layout that it has yielded.

## Finding your way in the code
gaps.stet has the calls, and search.stet picks one of the searches for them. exact/ searches a complete list of exact distances, tolerant/ a complete list of noisy ones, and incomplete/ a list with distances missing. The last two both split regions of layouts, and what they share is in regions/. core/ checks the input and every layout that a search proposes, and design/ makes the designs.

The tests of the calls are in tests/, filed by subject. model.tests is the slow model that they compare with, and helpers.tests has what else they share. To check a change, run `stet prove --thorough` and `stet test --thorough --scripts`.
