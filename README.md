# DF Team Tasking

A TCP server for teams that find radio collars or a lost hiker's beacon with directional receivers. It triangulates each target from the teams' bearings. Idle teams wait in line, and each is sent to the free observation point that most shrinks the error ellipse of the worst open target that one can help. The tasking is saved, and survives a restart.

## Running it
    stet build
    export COORDINATORS=base:base-0123456789abcdef
    export TEAMS=ann:ann-0123456789abcdef,bob:bob-0123456789abcdef
    tmp/main --listen 127.0.0.1:7000 --data data

Those are `name:token` pairs. For real use, make each token from 16 random bytes, as `openssl rand -hex 16` does. The protocol isn't encrypted, so keep it on a network that you trust, or in a tunnel.

Connect with any line-based client, such as `nc 127.0.0.1 7000`. The coordinator loads a target and some points (`>` marks what's typed):

    > COORDINATOR base-0123456789abcdef
    OK
    > TARGET 1 0 0 5000 30 200
    OK 1 open at 0 0 size 7072 goal 200 axes 5000 5000 toward 0 bearings 0
    > POINT 1 0 -900
    OK
    > POINT 2 0 950
    OK
    > POINT 3 -1000 0
    OK

On another connection, a team finds it:

    > TEAM ann-0123456789abcdef
    OK
    > NEXT
    GO 1 0 -900 1
    > BEARING 1 1 0
    OK 1 open at 0 2078 size 3595 goal 200 axes 3569 425 toward 0 bearings 1
    > NEXT
    GO 3 -1000 0 1
    > BEARING 3 1 900
    OK 1 closed at 2 3 size 178 goal 200 axes 132 119 toward 62 bearings 2

## The protocol
A request is a line of up to 1,024 bytes, and every number is whole. Places are meters east and north on a flat grid such as UTM, up to 10,000,000 either way. Angles are tenths of a degree, clockwise from the grid's north. The coordinator numbers the points and targets, from 0 up, and there's room for 10,000 points and 1,000 targets.

| Who | Request | What it does |
|-|-|-|
| First line | `COORDINATOR token` | Signs in. |
| First line | `TEAM token` | Signs in, and replaces the team's earlier connection. If the team still has a point, the reply is its `GO` line. |
| Coordinator | `POINT point east north` | Adds an observation point. |
| Coordinator | `TARGET target east north radius error goal` | Adds a target that's thought to be within `radius` of that place. `error` is the standard deviation of its bearings (1 to 450). It closes once its size is at most `goal`. `radius` and `goal` are from 1 to 100,000 m. |
| Coordinator | `REMOVE POINT point`, `REMOVE TARGET target` | Takes one away, and frees its number, though a target's may be busy for a while. Teams aren't told. A team at a removed point loses it, and bearings from there still count. |
| Coordinator | `REMOVE BEARING target east north` | Takes away the target's bearing from that place, even if the point is gone, and replies `OK` and the target's line. The target is worked out afresh from the bearings that remain, so it may close or reopen. No team loses its point. |
| Coordinator | `GOAL target goal` | Gives an open or closed target a new goal, from 1 to 100,000 m, and replies `OK` and the target's line. It may close or reopen, and keeps its bearings and silences. No team loses its point, and teams aren't told. |
| Coordinator | `RETRY target` | Forgets all of an open target's silences, as for a collar that only transmits for part of the day. |
| Coordinator | `UNBLOCK point` | Frees a blocked point. Any other gets `ERR missing`. |
| Team | `NEXT` | Returns the team's point, and waits in line. The reply is `GO point east north target`, whenever its turn comes. Lines sent meanwhile are carried out after that. To leave the line, disconnect. |
| Team | `BEARING point target angle` | Reports a bearing from 0 to 3599, on any open target. It replaces an earlier one, or a silence, on that target from the same place. |
| Team | `SILENT point target` | Reports that an open target wasn't heard from there, and replies `OK` and the target's line. It's refused as a bearing would be, or with `ERR exists` if the target has a bearing from that place. The team keeps its point. |
| Team | `BLOCKED point` | Reports that the team's point can't be reached. The team loses it without joining the line, and nobody is sent there until it's unblocked or removed. |
| Team | `GIVEUP` | Returns the team's point, without joining the line. |
| Anyone | `POINTS`, `TARGETS` | Replies `OK n` and n lines. A point's line is `point east north free`, `point east north held team` or `point east north blocked team`. |
| Anyone | `STALLED` | Replies `OK n` and the lines of the open targets that no point, free or held, can help, lowest number first. They need more points, or a `RETRY` or an `UNBLOCK`. |
| Anyone | `BEARINGS target` | Replies `OK n` and n lines of `east north angle`, by east and then north, lowest first. The target may be open or closed. |
| Anyone | `SILENCES target` | The same, with lines of `east north`. |

A point *can help* an open target if it isn't blocked, and the target has neither a bearing nor a silence from its place, however little it's predicted to gain. The first team in line is sent for the worst open target that a free point can help, to the best of those points. If there's none, the teams wait until a change makes work.

A hill can hide a transmitter that's close by, so a silence says nothing about where the target is. Like a bearing, it belongs to the target and the place. It outlasts its point, stays when the target closes or reopens, and goes when the target is removed. A block is only of that point, and not of others at its place.

A `NEXT` that reaches the server before the team's `GO` is sent is a repeat. That includes the `GO` that answers a sign-in, so a laptop can send `TEAM` and `NEXT` together. A repeat is answered in its turn with the same `GO` line, and the team keeps its point. But it's a new request if by then the team has had a bearing or a silence accepted there on this connection, or no longer has the point. So is any `NEXT` that arrives after the `GO` is sent, even if it was typed before the team saw that, and any that's behind more than a megabyte of unanswered lines. A new request returns the point, and another team may be sent there, so go by the last reply.

While a team that was sent for a removed target still has that point, a `TARGET` with that number gets `ERR busy`, so that the team's bearing can't count for another transmitter. Other numbers can be used meanwhile. This doesn't cover a team that was sent for another target, which may report on any number. So it's safest to give each transmitter a number of its own.

A target's line has its position, its size and goal, the semi-axes of its 95% ellipse, the major axis's direction and its number of bearings. The size is √(major² + minor²).

After a `GOAL`, a target has the ellipse that its bearings would give if it had always had that goal. Once the lines of any two of its bearings cross at 60° or more, its size doesn't depend on its goal, so any goal of at least that size closes it. Until then, an ellipse that would close its target is first stretched to the length that their crossing leaves, and if it's then over the goal, the target stays open with that larger size. After the first bearing above, `GOAL 1 4000` gives `open` with `size 5019`, and `GOAL 1 200` brings back `size 3595`.

A request that's refused gets `ERR word`, and changes nothing. src/refusal.stet explains each word but `down`, which means that the request may or may not have been saved. It's safe to send that request again. The server closes the connection after a failed sign-in and after `ERR replaced`. It also does after `BYE draining` (it's stopping), `BYE idle`, `BYE full` and `BYE too_long`.

A team that disconnects returns its point, and a link that goes dead counts as that after two or three minutes. If the team is sent to a point meanwhile, that time counts from its `GO`. After the server restarts, a team has ten minutes to sign in and keep its point.

To move to a new build, stop the old one with SIGTERM first, since a build won't run the log that another left in a crash. Don't force it with `DATA_NEW_RULES=1`, since teams in that log could be sent elsewhere, and their bearings lost. Data from before there were silences and blocks opens with none, and those builds can't read it afterward, so keep a copy if you may go back. Later data opens as it was, with the ellipses that its release gave, even wrong ones. To have an open target's worked out afresh, send a `GOAL` with the goal that it has. A tasking from the first release opens with new ellipses for its open targets, and that release can't read it afterward. Its closed targets stay closed, and one that closed on almost parallel bearings may be kilometers off. It keeps that ellipse through any goal that it meets. To have it worked out afresh, give it a goal below its size, and then the goal that you want.

## How far to trust an ellipse
The position is the average of all the places where the target may be, each counted by how well it fits the search circle and the bearings, and the ellipse is their spread. That allows 10 m of error in where a team stands, and the ellipse grows when the bearings disagree with each other. One bearing, or several that are almost parallel, gives a long ellipse ahead of the teams, and the position is then only its middle.

Bearings that cross well outweigh a search circle that's too small. With an `error` of 3°, that takes two that cross at 30°. For a beacon 4 km from the center, one team with 150 points needed a median of 5 bearings with a radius of 500 or 2,000, and 4 with 5,000. To measure that again, run `stet eval src/searches.tests 'measure_lost_hikers(2000, 500)'`.

This is how often in 100 the ellipse held the target, in 2,000 simulated searches for each row. They used `TARGET 1 0 0 5000 30 200`, points at random in a square 10 km across, teams that went where they were sent, and honest errors of 3°. The target was normally distributed, and in its circle 19 times in 20.

| Points | Teams | After 1 bearing | 2 | 3 | 4 | 5 or more | On closing | Worst miss on closing |
|-|-|-|-|-|-|-|-|-|
| 60 | 1 | 94 | 94 | 96 | 96 | 94 | 96 | 272 m |
| 60 | 3 | 92 | 94 | 94 | 95 | 95 | 95 | 225 m |
| 150 | 1 | 93 | 95 | 96 | 95 | 94 | 96 | 198 m |
| 150 | 3 | 93 | 94 | 95 | 96 | 96 | 96 | 292 m |
| 400 | 1 | 93 | 95 | 96 | 97 | 98 | 97 | 195 m |
| 400 | 3 | 94 | 94 | 95 | 96 | 96 | 97 | 240 m |

To measure a row again, run `stet eval src/searches.tests 'measure_coverage(2000, 60, 1)'`.

An ellipse can't be trusted when:
- **The target is outside its search circle, and no bearings cross well yet.** Until they do, the range comes from the circle. With targets anywhere in the square, the first ellipse held about 79 in 100, and with targets 6 km from the center, almost none. Both held about 96 on closing. If in doubt, give a larger radius.
- **The bearings are worse than `error` says.** With twice the error, as few as 57 in 100 held along the way, and from 71 to 78 on closing. Errors that bearings share, such as a compass that's off, aren't allowed for at all.
- **A bearing is wild,** such as a reflection, or one read off the wrong end of the antenna. That usually leaves a large ellipse, which may be in the wrong place, until the bearing is replaced or removed. But one that happens to cross the others can close the target there, even outside its circle, at once or after more bearings. The server can't tell which bearing is wrong, so it's for the coordinator to find it with `BEARINGS`, and remove it.

## How far to trust a prediction
A point is chosen by the size that's predicted for it, which supposes that the target is exactly at its position so far. That's a poor guess until bearings cross, so the chosen point may not be the one that would really have helped most. A prediction never closes a target or changes its ellipse.

This is the size that a bearing really left, as a percentage of its prediction, in 2,000 searches like those above with one team. Each entry has the median, and the range that held 9 in 10.

| Points | 1st bearing | 2nd | 3rd | Later |
|-|-|-|-|-|
| 60 | 66 (61 to 72) | 113 (77 to 450) | 99 (82 to 161) | 99 (90 to 109) |
| 150 | 66 (62 to 69) | 133 (80 to 542) | 100 (81 to 231) | 99 (85 to 128) |
| 400 | 65 (63 to 68) | 153 (84 to 599) | 103 (83 to 300) | 99 (81 to 170) |

To measure a row again, run `stet eval src/searches.tests 'measure_predictions(2000, 60)'`.

So a second bearing can leave six times what was predicted, since the team is sent close to the middle of a long ellipse, and the target may be at either end. Even one that points straight at the position can be well off. After a bearing of 0 from `0 -1000`, one from `-700 -700` is predicted to leave 1,935 m and leaves 2,204 m, and one from `0 3000` is predicted to leave 3,604 m and leaves 1,991 m. In the cases tested where two bearings already cross well, such a bearing comes within 1% of its prediction.

## What's proved
These rules are proved for what the server decides and records. Three jobs that they all rely on are only tested:
- **Working out an ellipse or a prediction.** No proof says that a position or a size is right, or that a target stays open while its range is unknown.
- **Reading the coordinator's lines,** such as the numbers in a `TARGET` or a `GOAL`.
- **Writing and sending replies.** That includes the numbers in a `GO` line or a target's line, the listings, and which word a refusal gets.

**The line**
- A team's `NEXT` takes one place, behind everyone who's waiting, and nobody ever moves ahead of it. The team is only sent to a point once everyone ahead has left the line, and its old point has been returned. That the line keeps moving when there's work is only tested.
- While a team has its point, a repeated `NEXT` changes nothing, and gets that point's `GO` line. Telling a repeat from a new request is only tested.

**Points**
- No point is given to two teams at once. A team whose point has been taken back may still be on its way there.
- At its turn, a team gets a point exactly when a free point can help an open target. Of the targets that can be helped, it's sent for the one with the largest ellipse. Of the free points that can help that target, it goes to the one with the smallest predicted ellipse, and a tie goes to the lowest point number.
- A point is blocked exactly when the team that's now sent there says so, and that team loses it. No team has a blocked point, and it stays blocked until it's unblocked or removed. Blocking and unblocking change no other point, team or target.
- The targets that count as stalled are exactly the open ones that no point can help.
- Once the server records that a team gave up or disconnected, its point is free, and the other teams keep theirs. Noticing a disconnect is only tested, and so are the ten minutes after a restart.
- Before a team can do anything, the operating system is asked to drop its link if that goes unanswered for three minutes. That it does is only tested, by slow/dead_links.py.

**Bearings and silences**
- A bearing is recorded exactly when it's from the team that's now sent to that point, and its target is open. Only 0 to 3599 is read as a bearing.
- A bearing can be removed exactly when the target has one from that place.
- When a bearing is recorded or removed, the target keeps its other bearings, its search circle and its goal, and no other target, point or team's assignment changes. Its ellipse is worked out afresh from just its search circle, its `error` and the bearings that it now has, and may be stretched if it would close the target.
- A silence is recorded exactly when a bearing would be, unless the target has a bearing from that place. It stays until a bearing from there replaces it, the target is removed, or a `RETRY` forgets it.
- A silence or a block, or undoing one, never changes an ellipse, and never closes or reopens a target.

**Goals and closing**
- A target has the last goal that was accepted for it, from `TARGET` or `GOAL`.
- A new goal is accepted exactly when its target is there. The target keeps its bearings, its silences and its search circle, and no other target, point or team's assignment changes.
- A closed target that meets its new goal keeps its ellipse. Any other is worked out afresh, as after a bearing, so unless its bearings cross well, it may be stretched and stay open, even if its old size was within the new goal. That an earlier goal leaves no trace, and that repeating a `GOAL` changes nothing, are only tested.
- Once the lines of two of a target's bearings cross at 60° or more, a new goal leaves its ellipse as it is, and closes it exactly when the goal is at least its size. That leaves out an ellipse that an earlier release saved.
- A target is closed exactly when its size is within its goal. Rounding the size to whole meters never hides which it is.
- A closed target stays as it is until it's removed, loses a bearing or is given a goal. That holds even when a tasking from the first release is opened.

**Loading and removing**
- A point or a target is added exactly when its number is unused and there's room, and can be removed exactly when it's there. Nothing else changes, except that a team at a removed point loses it, and any block on it ends.
- A removed target's number counts as used for as long as a team that was sent for it has that point.

**Who is asking**
- A connection signs in once, against the tokens for its role. A team's connection acts only under the name that its token was given for, and only a coordinator's can load, remove, retry, unblock or change a goal. Reading the lists of tokens and matching a token to its name are only tested, and so is that a valid one is let in.
- Once a team has signed in, its `NEXT`, `GIVEUP`, `BEARING`, `SILENT` and `BLOCKED` lines are carried out with the numbers that it wrote.
- A change that the rules refuse leaves everything as it was, and a connection that has been replaced can't change anything.

**Checked at run time**
- Each ellipse and prediction is checked to have a finite size, and each position that's shown to be finite. One that failed would stop the server. That none does is only tested. It's proved that carrying out a change always ends, and can't panic in any other way.
- When a saved tasking is loaded, it's checked that each held point exists and has one team, that each blocked one exists and has none, that silences are in order, and that each target's size is its ellipse's.

The proofs suppose that memory doesn't run out, and that `server/state_machine` runs each command that it's given, one at a time. So a change that the rules allow can still get `ERR down`.

Anything else is only tested. That includes:
- that confirmed changes survive crashes and disk faults
- how often an ellipse holds its target, and how close a prediction comes
- that bearings which agree give the average that's described above, and outweigh a circle that's too small
- that a report, a bearing's removal or a change of goal takes under a second, with up to 10,000 bearings on a target (slow/many_bearings.py)
- that choosing a point takes under a second, with 10,000 points and 999 targets that are silent from them all (slow/many_silences.py)
