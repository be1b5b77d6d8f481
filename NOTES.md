# Notes

## Rules that must always hold
1. Teams are served in the order they became idle.
2. No point is given to two teams at once.
3. The first team in line is sent out exactly when a free point can help an open target. It's sent for the worst of the targets that can be helped. Of the free points that can help that target, it goes to the one that most shrinks its ellipse, and a tie goes to the lowest point number. A point *can help* an open target if it isn't blocked, and the target has neither a bearing nor a silence from its place.
4. Asking again while it waits never costs a team its turn or its point, and asking together with its sign-in never costs it its point.
5. A team that disconnects or gives up returns its point to the pool, and a dead link keeps one for about three minutes at most.
6. A bearing counts only if it's from the team that's now sent to that point, and is from 0 to 3599 tenths of a degree.
7. A target's number isn't used again while a team is still out for the old one.
8. A target's ellipse, and whether it's closed, come from just its search, the bearings that are listed for it and the last goal that was accepted for it, which its line shows. So a silence or a block changes neither, and a removed bearing or an earlier goal leaves no trace, even after a restart. Changing a goal never loses a bearing or a silence, and changes no other target.
9. A target closes once its ellipse is small enough, and not before, nor while its bearings leave its range unknown. Once two bearings cross at 60° or more, a goal of at least the size shown closes it. But where a `GOAL` works an earlier release's ellipse out afresh, the new size decides, even if that leaves the target open.
10. When teams go where they're sent, with honest errors, the ellipse holds the target about 9 times in 10 or better, however few bearings it has.
11. Bearings that agree with each other aren't treated as disagreeing, and once they cross at an angle that their errors can't account for, they outweigh the search circle.
12. Nothing that the server has confirmed is lost in a restart.
13. A report takes under a second, and so does choosing a point, even when most targets are stalled.

## Other rules
These are the rules that neither SPEC.md nor README.md gives.

**Connections**
- A request is a line of up to 1,024 bytes.
- The server closes a connection after a failed sign-in and after `ERR replaced`. It also does after `BYE draining` (it's stopping), `BYE idle`, `BYE full` and `BYE too_long`.
- A connection that has been replaced still gets listings, until it tries to change something.
- If a team whose link is dead is sent to a point, the link's two or three minutes count from its `GO`. A laptop that stops taking one long reply for three minutes counts as a dead link, if it isn't dropped sooner.
- The ten minutes after a restart run on while the disk is full. Teams can't sign in then, and those in line keep their places.
- `BEARING`, `SILENT`, `TARGET`, `GOAL` and `REMOVE BEARING` reply with `OK` and the target's line.
- Points and targets are listed by number, and bearings and silences by east and then north, lowest first.

**The line**
- A team is idle from when the server reads its `NEXT`, or if it's slow to take its earlier replies, from when those have been sent. Lines that it sends while it waits are carried out after its `GO`.
- The line isn't saved. A team that connects again while it's waiting, or after a restart, goes to the back when it asks.
- A `NEXT` is a repeat if its line has ended before the team's first `GO` is sent, which may be the one that answers its sign-in. It's answered in its turn.
- But it's new if by its turn the team has no point, or has had a bearing or a silence accepted there on this connection. One that got `ERR down` doesn't count as accepted. A `NEXT` that's behind more than a megabyte of unanswered lines is new too.

**Choosing a point**
- A point's "predicted worst ellipse" is the one that the team's target would have after a bearing from that point. It counts only the bearings that have been reported, so two teams may be sent to neighboring points.
- Ellipses are compared by size, and a tie is to the millimeter, so points that are mirror images often don't tie after two bearings. Of targets that tie, the one with the lowest number is the worst.
- A point that's returned can be chosen again at once, for any target. So a team that gives up and asks again is usually sent back there, unless it has reported a bearing, a silence or a block.
- Whether a point can help is judged when the team is sent. It keeps the point even if a report from that place comes in, or the target closes or is removed, and a repeat or a sign-in still gets the same `GO`.

**Silences and blocks**
- A silence belongs to the target and the place, as a bearing does. It outlasts its point, stays when the target closes or reopens, and goes when the target is removed. One that a bearing has replaced doesn't come back when the bearing is removed.
- A block is only of that point, and not of others at its place, and ends if the point is removed. The team that reports it doesn't join the line.

**Ellipses**
- An ellipse allows 10 m of error in where a team stands.
- Bearings agree if there's a place that they miss by no more than `error`, as a root mean square, wherever the search circle is. Otherwise each counts as having the error that they show. If that's over three times `error`, they contradict each other, and the circle is enlarged as much.
- To outweigh the circle, two bearings' lines have to cross at ten times `error`, or at 60° if that's less. With an `error` over 15°, they never do. If they put the target outside the circle, it's doubled until the target is well inside, and if they put it beyond twice the radius, the circle is set aside.
- Other bearings only get the circle doubled if they rule out all the ground within twice its radius. Either way it's worked out afresh each time, so removing a bearing brings back the circle that was given.
- If thousands of bearings contradict each other too much to work through in time, or rough ones are hundreds of kilometers outside the circle, the ellipse is the search circle, enlarged as above and centered on the best fit.

**Closing**
- The search circle counts as knowing the range, unless the target is beyond twice its radius. So one bearing can close a target whose goal is larger than its radius, and one whose circle already meets its goal starts closed. With a smaller goal, bearings along one line don't close it, even from teams that face each other.
- A size is shown rounded up to whole meters, so it's within the goal exactly when the target is closed.

**Data from earlier releases**
- An open target from the first release gets a new ellipse on loading, and closes if that meets its goal.
- Any other target keeps its saved ellipse until its bearings change or it's given a goal. A closed one also keeps it through any goal that it still meets.
- Data from before there were silences and blocks opens with none.
