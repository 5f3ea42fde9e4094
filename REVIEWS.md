# Reviews

## 2027-01-09, at d4e9745
I found three bugs, all of them slowness, and no wrong answer. The times are from an optimized build.

### What I tried
- 17,000 small inputs of 1 to 7 points against a brute force of my own, on lines and circles, with and without a tolerance, missing distances and `skip_variations`. I compared the layouts, pairs, least total error and shapes, and tried both limits at their edges with variations skipped. All agreed.
- 10,000 inputs built from 2 to 8 hidden points, with numbers up to 10^18, near ties and tolerances as large as the track. None panicked, and no finished search lost the hidden points. Scaling an input up by 10^14 took about as many steps.
- Designs of every size up to 259 points, and some up to 10,000. None that I checked (up to 1,025 points) repeats a distance, and each that's called the shortest has the known best length.
- Empty, zero and out-of-range input, and exact lines of 1,000 points.
- Times for points that are random, clustered, evenly spaced, paired, mirrored or repeated, changing which distances are missing and how many.

### Bugs
**1. One missing distance takes minutes on an exact line whose points are bunched together.**
- Input: the 30 points 0, 1, 8, 27, …, 21952 (the cubes of 0 to 28) and 1,000,000. Leave out the distance 1, and call `rebuild(distances, point_count: 30)`.
- Right answer: `:only` those points, in about a second or less. It takes 0.0001 s with the whole list, and 0.9 s with 7, 8 and 19 left out as well, which tells it less. README.md gives 0.3 s for 50 random points with one missing.
- It gave that answer after 95 s. With the cubes of 0 to 38 and 1,000,000, it hadn't finished after 4 minutes, against 6 s with the four shortest missing.
- It needs no pattern. With 49 random points below 500,000, one at 1,000,000 and the shortest distance missing, it hadn't finished after 2 minutes. With the 49 below 700,000, it hadn't after one.

**2. A gel of ten evenly spaced points takes three minutes with variations skipped.**
- Input: `rebuild(bands, tolerance: 5, point_count: 10, skip_variations: true)`. These 41 bands are from the points 0, 1000, …, 9000, with random noise and four missing: 997, 998, 1000, 1002, 1003, 1004, 1004, 1004, 1005, 1995, 1998, 1999, 2002, 2004, 2997, 3001, 3002, 3002, 3003, 3003, 3005, 3995, 3997, 3998, 4001, 4003, 4005, 4995, 4996, 4997, 5004, 5005, 5995, 5999, 5999, 6002, 7001, 7004, 8001, 8004, 9002.
- Right answer: `:too_many` with 100 shapes, in seconds. The ticket for missing distances (39b0dbb) says that a gel of ten points takes at most ten seconds. README.md gives 0.02 s for random points with four missing, and warns of patterns only on a circle.
- It gave that answer after 177 s. With `max_steps: 100_000`, as in README.md's example, it's `:unfinished` with no shapes.
- Complete lists are slow too. With random noise within 5, 14 evenly spaced points on a line of 10,000 took 58 s, and 20 hadn't finished after 2 minutes.

**3. Sixteen exact points on a line, with three distances missing, can take over ten seconds.**
- Input: the points 0, 23000, 37228, 39709, 39747, 39759, 39770, 39801, 39806, 39870, 39893, 39940, 39968, 39986, 50016, 76665. Leave out the three longest distances, 50016, 53665 and 76665, and call `rebuild(distances, point_count: 16)`.
- Right answer: `:only` those points, in under ten seconds. NOTES.md promises that for all but a crowded circle. With 39986 left out as well, it takes 0.008 s.
- It gave that answer after 14 s and 18 s, in two runs on an idle machine, and 1.6 million steps. I found this input by searching for slow ones. Clusters that I didn't tune took up to 4 s.

### For the owner to decide
README.md names these gaps, and each could hurt a user.
- A noisy circle gets slow just past the sizes in README.md's table. On a circle of 10,000 within 10, with variations skipped, 15 random points took 14 s, and 20 hadn't finished after 3 minutes. Ten points within 50 took a minute with one distance missing. Should the table show that?
- A negative `max_layouts` panics, where a negative tolerance fails with `InvalidInput`. README.md says the same of `max_steps`. Should they be refused too?
- `design_line(1_000_000_000)` is accepted, and stops the program for lack of memory. The ticket for missing distances settled that the warning is enough, so this needs no new decision.
