# Notes

## Rules that must always hold
1. Teams are served in the order they became idle.
2. No point is given to two teams at once.
3. The first team in line is sent out exactly when a free point can help an open target. It's sent for the worst of the targets that can be helped. Of the free points that can help that target, it goes to the one that most shrinks its ellipse, and a tie goes to the lowest point number. A point *can help* an open target if it isn't blocked, and the target has neither a bearing nor a silence from its place.
4. Asking again while it waits never costs a team its turn or its point, and asking together with its sign-in never costs it its point.
5. A team that disconnects or gives up returns its point to the pool, and a dead link keeps one for about three minutes at most.
6. A bearing counts only if it's from the team that's now sent to that point, and is from 0 to 3599 tenths of a degree.
7. A target's number isn't used again while a team is still out for the old one.
8. A target's ellipse, and whether it's closed, come from just its search, the bearings that are listed for it and the last goal that was accepted for it, which its line shows. So a silence or a block changes neither, and a removed bearing or an earlier goal leaves no trace, even after a restart. Changing a goal never loses a bearing or a silence, and changes no other target.
9. A target closes once its ellipse is small enough, and not before, nor while its bearings leave its range unknown. Once two bearings cross at 60° or more, a goal of at least the size shown closes it. But where a `GOAL` works an earlier release's ellipse out afresh, the new size decides, even if that leaves the target open.
10. When teams go where they're sent, with honest errors, the ellipse holds the target about 9 times in 10 or better, however few bearings it has.
11. Bearings that agree with each other aren't treated as disagreeing, and once they cross at an angle that their errors can't account for, they outweigh the search circle.
12. Nothing that the server has confirmed is lost in a restart.
13. A report takes under a second, and so does choosing a point, even when most targets are stalled.

## Other rules
- A point's "predicted worst ellipse" is the one that the team's target would have after a bearing from that point.
- A prediction supposes that the target is at its position so far.
- Ellipses are compared by √(major² + minor²) of their semi-axes, and a tie is to the millimeter. So after two bearings that are mirror images, points that are mirror images often don't tie.
- Bearings agree if there's a place that they miss by no more than `error`, as a root mean square, wherever the search circle is. Otherwise each counts as having the error that they show. If that's over three times `error`, they contradict each other, and the circle is enlarged as much.
- To outweigh the circle, two bearings' lines have to cross at 60°, or at ten times `error` if that's less. That doesn't apply with an `error` over 15°. If they put the target outside the circle, it's doubled until the target is well inside, and if they put it beyond twice the radius, the circle is set aside.
- Other bearings only get the circle doubled if they rule out all the ground within twice its radius. Either way it's worked out afresh each time, so removing a bearing brings back the circle that was given.
- The search circle counts as knowing the range, unless the target is beyond twice its radius. So one bearing can close a target whose goal is larger than its radius, and with any smaller goal it takes bearings that cross.
- A prediction counts only the bearings that have been reported, so two teams may be sent to neighboring points.
- A team that gives a point up and asks again is usually sent back there, unless it has reported a bearing, a silence or a block.
- Whether a point can help is judged when the team is sent. If that changes while it's out, as when another team reports from the same place, it keeps the point, and a repeat or a sign-in still gets that `GO` line.
- A silence that a bearing has replaced doesn't come back when the bearing is removed.
- A restart isn't a disconnect: a team has ten minutes to sign in again and keep its point. They run on while the disk is full. The line isn't saved, so idle teams line up in the order that they ask again.
- A point returns to the pool when its team moves on, too, so it can be visited again for another target.
- Of open targets whose ellipses are the same size, the one with the lowest number is the worst.
- Teams aren't told of removals or new goals. A team keeps its point when its target closes or is removed, until it asks for another, gives up or disconnects.
- Unless two of its bearings' lines cross at 60° or more, an ellipse that would close its target is first stretched to the length that the crossing of its bearings leaves. So teams that only face each other along one line don't close a target between them. A new goal can bring that stretch on or take it off, and so change the size.
- If thousands of bearings contradict each other too much to work through in time, or rough ones are hundreds of kilometers outside the circle, the ellipse is the search circle, enlarged as above and centered on the best fit.
- An open target from the first release closes on loading, if its new ellipse meets its goal.
- A target that an earlier release saved otherwise keeps its ellipse until its bearings change or it's given a goal. If it's closed, it also keeps it through any goal that it still meets. Otherwise it's the new ellipse that says whether it's closed.
- A closed target takes no more bearings, and only reopens if one is removed or its goal is lowered. One whose search circle already meets its goal starts closed.
- A team is idle from when the server reads its `NEXT`, or if it's slow to take its earlier replies, from when those have been sent.
- A team whose laptop stops taking a long reply, such as a listing, for three minutes counts as a dead link.
- A team that connects again while it's waiting goes to the back of the line when it asks.
- A `NEXT` arrives when its line ends. One that arrives after the first `GO` is new, even if a repeat is still to be answered.
- A bearing or a silence that got `ERR down` doesn't count as accepted, so a repeat behind it keeps the point for the team to report again.
- While the disk is full, teams can't sign in, and those in line keep their places.
