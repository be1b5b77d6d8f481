# Reviews

## 2027-01-07, of commit 3a7eb92
One bug was found. Every case was run on the built server, and has `TARGET 1 0 0 5000 30 200` unless it gives another.

### Bug: two honest bearings that agree can put a target 35 km away, with a size of 275 km
**Input.** The beacon is at -63 3255, so these bearings are 1.2° and 2.8° off, where `error` is 3°. The coordinator adds `POINT 1 -110 130` and `POINT 2 -90 380`, and a team goes where it's sent:

    > NEXT
    GO 1 -110 130 1
    > BEARING 1 1 3597
    OK 1 open at -123 2631 size 3249 goal 200 axes 3228 363 toward 1797 bearings 1
    > NEXT
    GO 2 -90 380 1
    > BEARING 2 1 33
    OK 1 open at 988 37856 size 274664 goal 200 axes 205651 182066 toward 915 bearings 2

**The right answer** is about `at -28 2813 size 3139`. README.md says that the position is the average of the places that fit the search circle and the bearings, and that almost parallel bearings give a long ellipse ahead of the teams. Those numbers are that average and its spread, summed over a plain grid. With 23 in place of 33, the server itself gives `at -51 2806 size 3146`.

**What it did.** The position is 33 km outside the search circle, and the ellipse is 39 times the size that it had with no bearings. That survives a restart. It looks like a wild bearing, though there's none to remove, and it steers the teams. Add `POINT 3 1000 2000`, `POINT 4 3000 9000`, `POINT 5 0 30000` and `TARGET 2 0 0 20000 30 200`, and the team's `NEXT` gets `GO 5 0 30000 1`. That's 30 km away, and for target 1, though target 2 is really the worst.

The bearings needn't point the same way. These were drawn with honest errors too, of 8° at worst:

| Bearings | Beacon | By a plain grid | The server |
|-|-|-|-|
| 637 from 490 260, and 2378 from 2480 1540 | 840 402 | at 1171 637 size 1038 | `at 2069 -2615 size 226405` |
| 908 from -870 440, and 477 from 1290 540 | 1405 657 | at 1423 657 size 281 | `at 38894 14931 size 185989` |
| 1784 from 710 -2110, 3433 from 1860 -5430, and 263 from 610 -2310 (with a goal of 1) | 712 -2161 | at 705 -2146 size 57 | `at 8800 17456 size 138454` |

**How often.** In honest searches like README.md's, a size went over 10,000 in 6 of 45,600 with 20 points and one team, in 22 of 55,174 with 60 points and one team, and in 34 of 29,831 with 150 points and three teams. In the 20 that I looked at, it lasted for one or two bearings. Such an ellipse still holds its target, so README.md's table doesn't show it.

### For the owner to decide
README.md or NOTES.md names each of these gaps, and each could hurt a user.
1. **A `GOAL` above a target's size can leave it open, even when its bearings cross at right angles.** After 0 from 0 -100 and 900 from -3000 0, the size is 291, and `GOAL 1 350` gives `open` with `size 387`. The ticket says that it closes. README.md and the open question in NOTES.md put this down to bearings that don't give the range, but it's wider than that. In 3,809 random fixes whose bearings crossed at 60° or more, a goal of exactly the size shown left 71 in 100 open.
2. **A team that connects again and asks at once gets the same `GO` as another.** Ann has point 1, and Bob waits. Ann's laptop reconnects, and sends `TEAM` and `NEXT` together. Both get `GO 1 0 -900 1`, and Ann hears nothing more, though the point is now Bob's.
3. **One wild bearing can close a target far from it.** For a beacon at 0 2500, 0 from 0 -900 and a reflected 900 from -1000 0 give `closed at 2 3 size 178`, and the correction gets `ERR closed`.
4. **A bearing can count for another transmitter.** Ann is sent to 0 -900 for target 1. Target 2 is removed, and added again at 20000 20000. Her 1800 for the old target 2 is accepted, and moves the new one 40 km.
5. **A team is sent any distance for no gain.** Once the only near point has given its bearing on target 1, the team gets `GO 2 900000 0 1`, though the near point could help target 2. One mistyped point, or two searches on one server, would do that.
6. **A target that the first release closed stays closed in the wrong place.** With a goal of 400, 3570 from 20 -800 and 50 from 0 -900 still give `closed at 16 -717 size 317`, even after `GOAL 1 350`. Worked out afresh, that's `open at 55 1890 size 3656`.
7. **A search circle that's too small gives a confident first ellipse.** With a radius of 1000, a true 0 from 0 -900 on a beacon at 0 2500 gives `at 0 180 size 915`.

Two time limits aren't documented, and each returns the team's point. Half a line that's left unfinished for two minutes gets `BYE idle`. A team that sent 300 `TARGETS` and read none was dropped after one minute, where NOTES.md says three, though with one long listing it was three.

### What else was tried, with no bug found
- **Ellipses.** 390,000 bearings at extreme scales broke none. In 36,000 honest searches, with errors from 0.1° to 45° and points scattered, along a road or in a huddle, the ellipse held its target about 9 times in 10 or better at each stage. In about 6,000 fixes, a repeated `GOAL` changed nothing, and going back to the old goal left no trace.
- **The line.** Thirty teams kept their order through hang-ups, a replaced connection, a line that was too long and 100,000 repeats of `NEXT`.
- **Restarts.** Fifty teams worked at once through 14 kills and shutdowns. No confirmed bearing, silence or goal was lost, and no point had two teams. A team that didn't come back lost its point after ten minutes.
- **Storage.** A second server on the folder is refused, even through a link, and so is a damaged log. A crash log that was cut in half opens with its first half, and the server logs that. Writes that fail, or a folder that's moved, give `ERR down`.
- **Input.** Odd numbers, spaces and line ends, bad UTF-8, a bearing cut short by a hang-up, wrong tokens and the other role's tokens.

The scripts in slow/ weren't run, so dead links and the largest numbers of bearings and silences weren't tried.

## 2027-01-07, of commit 090e40b
This second review looked where the first didn't, and found one more bug. The first one's bug is still there. Every case was run on the built server, and has `TARGET 1 0 0 5000 30 200` unless it gives another.

### Bug: in the outer part of its search circle, exact bearings give a target the wrong position and too large an ellipse
**Input.** The beacon is at 0 4500, inside its circle, and the bearing has no error. The coordinator adds `POINT 1 0 4000`:

    > NEXT
    GO 1 0 4000 1
    > BEARING 1 1 0
    OK 1 open at 0 7604 size 5250 goal 200 axes 5142 1056 toward 0 bearings 1

**The right answer** is about `at 0 5402 size 2147`, with `axes 2136 214`. README.md says that the position is the average of the places that fit the search circle and the bearings, that the ellipse is their spread, and that it grows "when the bearings disagree". One bearing has nothing to disagree with. Those numbers are from a grid, with the same weights as `modeled_fix` in src/triangulation.tests. Near the circle's center, that grid and the server agree to a meter.

**What it did.** The position is 2.2 km further out, and the ellipse is five times as wide. That survives a restart, and it steers the teams. Add `POINT 2 -1000 5000` and `POINT 3 -1000 8000`, and `NEXT` gets `GO 3 -1000 8000 1`, which is 3.6 km from the beacon, where point 2 is 1.1 km from it. After `TARGET 2 0 0 3000 30 200`, the team is still sent for target 1, though target 2's size of 4243 is really the worst.

It also keeps a target open that should close. These are README.md's two bearings, 0 from 900 m south of the beacon and 900 from 1,000 m west of it, which cross exactly:

| Beacon | Size by the grid | The server |
|-|-|-|
| 0 0 | 177 | `closed at 2 3 size 178` |
| 0 3000 | 177 | `closed at 3 3001 size 184` |
| 0 3300 | 177 | `open at 3 3302 size 203` |
| 0 4500 | 177 | `open at 6 4505 size 280` |
| 0 4900 | 177 | `open at 7 4906 size 306` |

With a larger `error`, one bearing can leave more than none did, where README.md promises "a long ellipse ahead of the teams". With `TARGET 1 0 0 5000 150 200`, 0 from 0 4500 takes the size from 7072 to 9215, with `axes 7326 5590 toward 900`, which lies across the bearing. The grid gives `at 0 5794 size 2263`, along it.

**How often.** Unlike the first review's bug, it happens every time, from about 6/10 of the radius outward. About a third of README.md's simulated targets are that far out. A first bearing is seldom much affected when there's a point near the center. The ellipses above still hold the beacon, so the cost is extra walking, and not a wrong closing. If the owner wants a target far from the center to count as a disagreement, then it's README.md that's wrong.

### For the owner to decide
README.md or NOTES.md names each of these gaps, and each could hurt a user.
1. **Exact bearings don't make up for a search circle that's too small.** README.md says that the range comes from the circle until bearings cross well, but the circle goes on counting. With a radius of 1000 and a beacon at 0 5000, the two bearings above give `open at 917 5702 size 4326`. With 150 points and a beacon 4 km from the center, a search took a median of 7 bearings with a radius of 2000, and 37 with a radius of 500. The circle can't be changed without throwing the bearings away.
2. **A wild second bearing often gives a small ellipse in the wrong place.** README.md says that it usually leaves a large one. With 60 or 150 points, a second bearing in a random direction left a size under 500 that missed the beacon about 1 time in 4. With a goal of 500, it closed the target over 500 m from the beacon in 328 of 2,000 searches, and with a goal of 200 in none. The two needn't cross, though NOTES.md says that closing takes that: with a goal of 500, 298 from 0 0 and 2463 from 300 0 give `closed at 54 33 size 380`.
3. **A mistyped bearing with a `NEXT` behind it can't be corrected.** Ann sends `BEARING 1 1 3600` and `NEXT` together, while Bob waits. She gets `ERR range`, and her point goes to Bob.

### What else was tried, with no bug found
- **The scripts in slow/** all pass. The slowest report took 0.31 s, the slowest `NEXT` with its report took 0.39 s, and dead links' points were free after 181 s.
- **Ellipses.** In 16,000 honest searches at UTM coordinates, with radii from 300 to 100,000 and goals from 50 to 20,000, the ellipse held its target at least 9 times in 10 at nearly every stage, and at worst 85 in 100, in a sample of 33. Of 28,000 other fixes, none was under 7/10 of the grid's size. Moving and turning 4,000 fixes changed none by over a meter. In 155,000 fixes of up to 30 bearings, some of them wild, the server never fell back on the search circle.
- **The choice.** In 4,000 choices, the point was within 1% of the best by a prediction made from the target's line. After one bearing, the lower of two mirror-image points was chosen 3,993 times in 4,000. NOTES.md only mentions such misses after two bearings.
- **Upgrades.** Five earlier releases were built and filled with data. After SIGTERM or Ctrl-C, this build opened each with the same listings, but for the first release's ellipses, and teams kept their points. It refused each one's crash log, and did no harm to it.
- **Storage and memory.** A cleanly saved file that's cut short or missing is refused. With `STET_MEMORY=48M`, reports got `ERR down` after a million silences. None that was confirmed was lost in a kill or a shutdown, and `RETRY` made room.
- **The line.** Five teams kept their order through a wait of nearly 12 minutes, one with half a line typed and one with 30,000 repeats. A half-closed team got its `GO` 300 times in 300, and a bearing that was followed at once by a hang-up was kept 200 times in 200.
