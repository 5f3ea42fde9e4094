# Reviews

## 2027-01-09, at d4e9745
I found three bugs, all of them slowness, and no wrong answer. The times are from an optimized build.

### What I tried
- 17,000 small inputs of 1 to 7 points against a brute force of my own, on lines and circles, with and without a tolerance, missing distances and `skip_variations`. I compared the layouts, pairs, least total error and shapes, and tried both limits at their edges with variations skipped. All agreed.
- 10,000 inputs built from 2 to 8 hidden points, with numbers up to 10^18, near ties and tolerances as large as the track. None panicked, and no finished search lost the hidden points. Scaling an input up by 10^14 took about as many steps.
- Designs of every size up to 259 points, and some up to 10,000. None that I checked (up to 1,025 points) repeats a distance, and each that's called the shortest has the known best length.
- Empty, zero and out-of-range input, and exact lines of 1,000 points.
- Times for points that are random, clustered, evenly spaced, paired, mirrored or repeated, changing which distances are missing and how many.

### Bugs
**1. One missing distance takes minutes on an exact line whose points are bunched together.**
- Input: the 30 points 0, 1, 8, 27, …, 21952 (the cubes of 0 to 28) and 1,000,000. Leave out the distance 1, and call `rebuild(distances, point_count: 30)`.
- Right answer: `:only` those points, in about a second or less. It takes 0.0001 s with the whole list, and 0.9 s with 7, 8 and 19 left out as well, which tells it less. README.md gives 0.3 s for 50 random points with one missing.
- It gave that answer after 95 s. With the cubes of 0 to 38 and 1,000,000, it hadn't finished after 4 minutes, against 6 s with the four shortest missing.
- It needs no pattern. With 49 random points below 500,000, one at 1,000,000 and the shortest distance missing, it hadn't finished after 2 minutes. With the 49 below 700,000, it hadn't after one.

**2. A gel of ten evenly spaced points takes three minutes with variations skipped.**
- Input: `rebuild(bands, tolerance: 5, point_count: 10, skip_variations: true)`. These 41 bands are from the points 0, 1000, …, 9000, with random noise and four missing: 997, 998, 1000, 1002, 1003, 1004, 1004, 1004, 1005, 1995, 1998, 1999, 2002, 2004, 2997, 3001, 3002, 3002, 3003, 3003, 3005, 3995, 3997, 3998, 4001, 4003, 4005, 4995, 4996, 4997, 5004, 5005, 5995, 5999, 5999, 6002, 7001, 7004, 8001, 8004, 9002.
- Right answer: `:too_many` with 100 shapes, in seconds. The ticket for missing distances (39b0dbb) says that a gel of ten points takes at most ten seconds. README.md gives 0.02 s for random points with four missing, and warns of patterns only on a circle.
- It gave that answer after 177 s. With `max_steps: 100_000`, as in README.md's example, it's `:unfinished` with no shapes.
- Complete lists are slow too. With random noise within 5, 14 evenly spaced points on a line of 10,000 took 58 s, and 20 hadn't finished after 2 minutes.

**3. Sixteen exact points on a line, with three distances missing, can take over ten seconds.**
- Input: the points 0, 23000, 37228, 39709, 39747, 39759, 39770, 39801, 39806, 39870, 39893, 39940, 39968, 39986, 50016, 76665. Leave out the three longest distances, 50016, 53665 and 76665, and call `rebuild(distances, point_count: 16)`.
- Right answer: `:only` those points, in under ten seconds. NOTES.md promises that for all but a crowded circle. With 39986 left out as well, it takes 0.008 s.
- It gave that answer after 14 s and 18 s, in two runs on an idle machine, and 1.6 million steps. I found this input by searching for slow ones. Clusters that I didn't tune took up to 4 s.

### For the owner to decide
README.md names these gaps, and each could hurt a user.
- A noisy circle gets slow just past the sizes in README.md's table. On a circle of 10,000 within 10, with variations skipped, 15 random points took 14 s, and 20 hadn't finished after 3 minutes. Ten points within 50 took a minute with one distance missing. Should the table show that?
- A negative `max_layouts` panics, where a negative tolerance fails with `InvalidInput`. README.md says the same of `max_steps`. Should they be refused too?
- `design_line(1_000_000_000)` is accepted, and stops the program for lack of memory. The ticket for missing distances settled that the warning is enough, so this needs no new decision.

## 2027-01-09, at b97461d
This review looked where the one above didn't. The code is the same, so its three bugs still stand. I found four more, three of slowness and one of memory, and no wrong answer or panic. The times are from an optimized build, with up to four runs at once on four cores.

### What I tried
- Whether skipping variations loses a shape, on inputs too large for brute force. I made 1,600 of 6 to 10 points, on lines and circles, with and without missing distances. In the 1,166 that finished within my limits, the hidden points and each of 1.5 million layouts from the default search were near some shape, and `rebuild` gave what `shapes` did.
- A program of my own that adds the package with `stet add`. Both of README.md's examples print what they say. Mixing `step` with `next`, copying a search midway and stepping a finished one all work. The smallest and largest Ints are refused as counts and circumferences, with the right messages.
- 400 gels of ten points, within 5 to 50, that lack their shortest, longest or merged bands, or one point's bands, or that have a false band.
- A search for inputs of 4 to 6 points that take many steps, with numbers near 10^15. It found no small input that's stuck, though I stopped three searches for shapes at 400,000 steps, while they were still finding them.
- Points on a short arc of a large circle, crowded lines, lists with one wrong distance, and the memory of 50 to 400 points.
- Both designs, with the default steps, for 1 to 129 points and some up to 5,000. Each took under 4 s, and none is longer than that of the next size that I tried.

### Bugs
**1. An ordinary gel of ten random points, measured within 50, takes up to minutes.**
- Input: `rebuild(bands, tolerance: 50, point_count: 10, skip_variations: true)`. These 38 bands are from the points 0, 1086, 1570, 3784, 4068, 5671, 6569, 6964, 9274, 10000, with random noise, and with bands within 50 of each other merged: 283, 434, 694, 859, 1101, 1338, 1567, 1874, 2182, 2313, 2449, 2512, 2651, 2813, 2917, 3043, 3131, 3389, 3624, 3805, 4057, 4316, 4557, 4956, 5191, 5401, 5466, 5638, 5849, 6202, 6604, 6951, 7680, 8153, 8480, 8941, 9245, 10038.
- Right answer: `:several` with two shapes, within ten seconds. The ticket for missing distances (39b0dbb) allows that long for a gel of ten points, and names no tolerance. This one is 0.5% of the line. README.md warns of wide tolerances in general, but its table for gels shows only 5.
- It gave that answer after 236 s. Without `skip_variations` it took 26 s. With README.md's `max_steps: 100_000`, it's `:unfinished` with no shapes.
- It's the usual case, and needs no pattern. Of 40 random gels made this way, 34 took over 10 s, and 15 hadn't finished after 70 s. Within 5 or 10, each of my gels took under a second.

**2. Twenty noisy points on a short arc of a large circle don't finish in nine minutes.**
- Input: all 190 distances of the points 0, 687, 1486, 1543, 2324, 3026, 3051, 3112, 4971, 7317, 7403, 7412, 7630, 7795, 8321, 8388, 8826, 9172, 9624, 10000. Call `rebuild(distances, :circle(1_000_000), tolerance: 10, skip_variations: true)`.
- Right answer: `:several`, in seconds. No distance is over 1% of the circle, so just the layouts that fit on a line can fit, and the same call with `:line` takes 2.7 s. README.md says that the time grows once the distances cover much of the track, and these cover under 0.4% of it. That sets it apart from the noisy circle in the review above.
- It hadn't finished after 9 minutes. Without `skip_variations` it hadn't after 200 s, where the line takes 0.02 s.
- Other random points on such an arc were alike. Sixteen took 8 s, against 0.001 s on a line, and 20 and 25 hadn't finished after 100 s.

**3. With one exact distance missing, memory grows with the cube of the number of points.**
- Input: 400 random points on a line of 10^9. Leave out the shortest distance, and call `rebuild(distances, point_count: 400)`.
- Right answer: `:only` those points, in memory that grows with the square of their number. README.md promises that unless there's a tolerance. The list itself is under 1 MB.
- It gave that answer with 20 MB for 100 points, 160 MB for 200 and 1.3 GB for 400. The last took 281 s, against 0.03 s with the whole list. At that rate the 1,000 points whose steps README.md times would need about 20 GB, which I didn't run.

**4. Sixteen exact points with three distances missing take 30 s on a circle that's nearly empty.**
- Input: the points 0, 1, 3, 5, 6, 7, 15, 17, 19, 20, 21, 24, 25, 26, 28, 30. Leave out three of the distances of 1, and call `rebuild(distances, :circle(100_000), point_count: 16)`.
- Right answer: `:only` those points, in under ten seconds. NOTES.md excepts only a crowded circle, which in README.md is one of 500 or less. The same list takes 0.05 s on a line.
- It gave that answer after 30 s and 34 s, in two runs. Five more such inputs, all with points in an arc of 30, took 14 to 21 s. If the owner counts a crowded arc as a crowded circle, this is only a gap in README.md.

### For the owner to decide
README.md names these gaps, and each could hurt a user.
- On a crowded line, the fourth missing distance can multiply the time by 10,000, where README.md says "typically by 2 to 5", and "larger" if it's crowded. The points of bug 4, on a line, take 0.003 s without their three longest distances, and 30 s without their four longest. Is that warning enough?
- A wide tolerance makes even a complete list of ten points slow on a line, with variations skipped. For the points 0, 1468, 3150, 6398, 6598, 7425, 7948, 8110, 9391, 10000, it took 0.1 s within 100 and 14 s within 500, and hadn't finished after 20 s within 1,000. Should the table show a line with a wide tolerance?
