# DF Team Tasking

This is a TCP server for teams that search for a radio collar or a lost hiker's beacon with directional receivers. A coordinator loads the *targets* to be found and the *points* that a team can listen from. The server works out where each target is from the teams' bearings, as a position with an error ellipse, and closes the target once that ellipse is small enough. Idle teams wait in line, and each is sent to the free point that most shrinks the worst ellipse. The search is saved as it goes, and survives a restart.

## Running a search
Build the server and start it, with a `name:token` pair for each coordinator and each team:

    stet build
    export COORDINATORS=base:base-0123456789abcdef
    export TEAMS=ann:ann-0123456789abcdef,bob:bob-0123456789abcdef
    tmp/main --listen 127.0.0.1:7000 --data data

For real use, make each token with `openssl rand -hex 16`. The protocol isn't encrypted, so keep it on a network that you trust, or in a tunnel.

Connect with any line-based client, such as `nc 127.0.0.1 7000`, and sign in within 30 seconds. The coordinator loads a target and three points (`>` marks what's typed):

    > COORDINATOR base-0123456789abcdef
    OK
    > TARGET 1 0 0 5000 30 200
    OK 1 open at 0 0 size 7072 goal 200 axes 5000 5000 toward 0 bearings 0
    > POINT 1 0 -900
    OK
    > POINT 2 0 950
    OK
    > POINT 3 -1000 0
    OK

That target is thought to be within 5,000 m of `0 0`, its bearings have an error of 3°, and it closes at a size of 200 m. On another connection, a team finds it:

    > TEAM ann-0123456789abcdef
    OK
    > NEXT
    GO 1 0 -900 1
    > BEARING 1 1 0
    OK 1 open at 0 2078 size 3595 goal 200 axes 3569 425 toward 0 bearings 1
    > NEXT
    GO 3 -1000 0 1
    > BEARING 3 1 900
    OK 1 closed at 2 3 size 178 goal 200 axes 132 119 toward 62 bearings 2

A target's line gives its number, status, position, size and goal, the semi-axes of its 95% ellipse, the major axis's direction and its number of bearings. The size is √(major² + minor²).

Every number is whole, and the coordinator numbers the points and targets, from 0 up. Places are meters east and north on a flat grid such as UTM, up to 10,000,000 either way. Angles are tenths of a degree, clockwise from the grid's north.

### What a team sends
| Request | What it does |
|-|-|
| `TEAM token` | It signs in, and replaces the team's earlier connection. If the team still has a point, the reply is its `GO` line. |
| `NEXT` | It returns the team's point, and waits in line. The reply is `GO point east north target`, whenever the team's turn comes. To leave the line, disconnect. |
| `BEARING point target angle` | It reports a bearing from 0 to 3599 on any open target, and replaces an earlier bearing or silence from that place. |
| `SILENT point target` | It reports that an open target wasn't heard from there. That says nothing about where the target is, since a hill can hide one that's close by. |
| `BLOCKED point` | It reports that the team's point can't be reached. The team loses it, and nobody is sent there until it's unblocked. |
| `GIVEUP` | It returns the team's point, without joining the line. |

A point *can help* an open target if it isn't blocked, and the target has neither a bearing nor a silence from its place. The first team in line is sent for the worst target that a free point can help, to the best of those points. If there's none, the teams wait.

Waiting is silent, and it does no harm to ask again. Another `NEXT` that reaches the server before the `GO` is sent gets that same `GO`, so a laptop can also send `TEAM` and `NEXT` together. Any later one returns the point, so go by the last reply.

A team that disconnects returns its point, and a link that goes dead counts as that after two or three minutes. After the server restarts, a team has ten minutes to sign in and keep its point.

### What a coordinator sends
| Request | What it does |
|-|-|
| `COORDINATOR token` | It signs in. |
| `POINT point east north` | It adds a point. There's room for 10,000. |
| `TARGET target east north radius error goal` | It adds a target, whose *search circle* has that center and `radius`. `error` is the standard deviation of its bearings, from 1 to 450. It closes once its size is at most `goal`. `radius` and `goal` are from 1 to 100,000 m. There's room for 1,000. |
| `GOAL target goal` | It changes a target's goal, which may close or reopen it. |
| `REMOVE BEARING target east north` | It takes back the target's bearing from that place, even if the point is gone. That may close or reopen it. |
| `REMOVE POINT point` | It takes a point away. A team that's there loses it, and bearings from there still count. |
| `REMOVE TARGET target` | It takes a target away. Its number gets `ERR busy` while a team that was sent for it still has that point. |
| `RETRY target` | It forgets an open target's silences, as for a collar that only transmits for part of the day. |
| `UNBLOCK point` | It frees a blocked point. |

Teams aren't told of removals or new goals.

Once the lines of two of a target's bearings cross at 60° or more, any goal of at least its size closes it. Until then its range is in doubt, so an ellipse that would close it is first *stretched* to the length that the crossing leaves. After the first bearing above, `GOAL 1 4000` gives `open` with `size 5019`, and `GOAL 1 200` brings back `size 3595`.

### What anyone can ask
Each of these replies with `OK n` and then n lines.

| Request | What it lists |
|-|-|
| `POINTS` | It lists each point as `point east north`, and then `free`, `held team` or `blocked team`. |
| `TARGETS` | It lists each target's line. |
| `STALLED` | It lists the open targets that no point, free or held, can help. They need more points, a `RETRY` or an `UNBLOCK`. |
| `BEARINGS target` | It lists the target's bearings as `east north angle`. |
| `SILENCES target` | It lists the target's silences as `east north`. |

A request that's refused gets `ERR word`, and changes nothing. src/refusal.stet explains each word but `down`, which means that the request may or may not have been saved, and is safe to send again. NOTES.md has the finer points of the protocol.

## Moving to a new build
1. Stop the old build with SIGTERM or Ctrl-C. If it had crashed, start it and stop it that way first, since a build won't run another's log. Don't force that with `DATA_NEW_RULES=1`, which could send teams elsewhere and lose their bearings.
2. Copy the data folder, since an older build may not be able to read it afterward.
3. Start the new build on that folder. Teams have ten minutes to sign in again.
4. A new build seldom changes the ellipses that were saved, even wrong ones. To have an open target's worked out afresh, send a `GOAL` with the goal that it has. For a closed one, send a goal below its size, and then the goal that you want.

## Limits
**An ellipse can be wrong.**
- A search circle that's too small can close a target in the wrong place, on honest bearings that cross narrowly. With `TARGET 1 0 0 1000 30 500` and a beacon at `661 2411`, bearings of 319 from `-200 463` and 158 from `185 695` close it 1.2 km short. With a radius of 5,000 it stays open. A circle can't be changed without removing its target, so if in doubt, give a large one.
- The range comes from the circle until bearings *outweigh* it, which with an `error` of 3° takes two that cross at 30°. So for a target that's well outside its circle, the first ellipse is confident and seldom holds it.
- A wild bearing, such as a reflection, can leave a small ellipse in the wrong place, or close the target there, even outside its circle. In simulated searches, a second bearing in a random direction left a wrong ellipse with a size under 500 m about 1 time in 4. The server can't tell which bearing is wrong, so the coordinator has to find it with `BEARINGS` and remove it.
- Bearings may be worse than `error` says. With twice the error, as few as 57 ellipses in 100 held their target. Errors that bearings share, such as a compass that's off, aren't allowed for at all.
- A target that the first release closed on almost parallel bearings may be kilometers off, and stays closed until you take step 4 above.
- A bearing can count for the wrong transmitter if a target's number is used again, since a team that was sent for one target may report on any. Give each transmitter a number of its own.

**A team can lose its point, or be sent too far.**
- Half a line that's left for two minutes gets `BYE idle`, and the team loses its point.
- A team that doesn't read its replies can lose its point after about one minute. That happened with 300 `TARGETS` of 999 targets.
- A `NEXT` that's sent behind a refused bearing can return the point before the bearing is corrected. Wait for a bearing's `OK` before asking for the next point.
- A team is sent any distance for any gain, however small. One mistyped point, or two searches on one server, can send it hundreds of kilometers.

## How accurate it is
These figures come from 2,000 simulated searches each. They used `TARGET 1 0 0 5000 30 200`, points at random in a square 10 km across, honest errors of 3°, and a target that was in its circle 19 times in 20.

A target's position is the average of all the places where it may be, each counted by how well it fits the circle and the bearings, and the ellipse is their spread. This is how often in 100 the ellipse held the target:

| Points | Teams | After 1 bearing | 2 | 3 | 4 | 5 or more | On closing | Worst miss on closing |
|-|-|-|-|-|-|-|-|-|
| 60 | 1 | 94 | 94 | 96 | 96 | 94 | 96 | 272 m |
| 60 | 3 | 92 | 94 | 94 | 95 | 95 | 95 | 225 m |
| 150 | 1 | 93 | 95 | 96 | 95 | 94 | 96 | 198 m |
| 150 | 3 | 93 | 94 | 95 | 96 | 96 | 96 | 292 m |
| 400 | 1 | 93 | 95 | 96 | 97 | 98 | 97 | 195 m |
| 400 | 3 | 94 | 94 | 95 | 96 | 96 | 97 | 240 m |

For a beacon 4 km from the center, one team with 150 points needed a median of 5 bearings with a radius of 500 or 2,000, and 4 with a radius of 5,000.

A point is chosen by the size that's predicted for it, which supposes that the target is exactly at its position so far. That's a poor guess until bearings cross, so the chosen point may not be the one that would really have helped most. This is the size that one team's bearing really left, as a percentage of its prediction. Each entry has the median, and the range that held 9 in 10.

| Points | 1st bearing | 2nd | 3rd | Later |
|-|-|-|-|-|
| 60 | 66 (61 to 72) | 113 (77 to 450) | 99 (82 to 161) | 99 (90 to 109) |
| 150 | 66 (62 to 69) | 133 (80 to 542) | 100 (81 to 231) | 99 (85 to 128) |
| 400 | 65 (63 to 68) | 153 (84 to 599) | 103 (83 to 300) | 99 (81 to 170) |

These commands measure the first row of the first table, the beacon 4 km out, and the first row of the second table. Change their numbers for the rest.

    stet eval src/searches.tests 'measure_coverage(2000, points: 60, teams: 1)'
    stet eval src/searches.tests 'measure_lost_hikers(2000, radius: 500)'
    stet eval src/searches.tests 'measure_predictions(2000, points: 60)'

## What's proved
`stet prove` proves these rules for what the server decides and records. The proofs suppose that memory doesn't run out, and that `server/state_machine` runs each command that it's given, one at a time.

**The line and the points**
- A team's new `NEXT` takes one place, behind everyone who's waiting, and the team is only sent out once they've all left the line. While a team has its point, a repeated `NEXT` changes nothing, and gets that point's `GO` line.
- No point is given to two teams at once, though a team whose point was taken back may still be on its way there.
- At its turn, a team gets a point exactly when a free point can help an open target. It's sent for the largest ellipse that can be helped, to the free point that can help and has the smallest prediction. A tie goes to the lowest point number.
- Once the server records that a team gave up or disconnected, its point is free, and the other teams keep theirs.
- A point is blocked exactly when the team that's now sent there says so, and no team has it until it's unblocked or removed.
- The stalled targets are exactly the open ones that no point can help.

**The targets**
- A bearing is recorded exactly when it's from the team that's now sent to that point, and its target is open. So is a silence, unless the target has a bearing from that place. Only 0 to 3599 is read as a bearing.
- When a bearing is recorded or removed, the ellipse is worked out afresh from the bearings that the target now has. Its other bearings stay, and no other target, point or team changes.
- A silence or a block, or undoing one, never changes an ellipse, and never closes or reopens a target.
- A target has the last goal that was accepted for it, and is closed exactly when its size is within that. A new goal loses no bearing or silence, and changes no other target, point or team.
- Once two bearings cross at 60° or more, a new goal leaves the ellipse as it is, unless an earlier release saved that.
- A closed target stays as it is until it's removed, loses a bearing or is given a goal.

**Requests**
- A point or a target is added exactly when its number is unused and there's room, and can be removed exactly when it's there. A target's number stays in use while a team that was sent for it has that point.
- A connection signs in once, against the tokens for its role. A team acts only under its own name, with the numbers that it wrote, and can't make a coordinator's changes.
- A refused change leaves everything as it was, and a connection that has been replaced can't change anything.
- Carrying out a change always ends, and can only stop the server while it works out an ellipse or a prediction, or shows one.

Two things are checked as the server runs. A size or a position that isn't finite stops it, and a saved tasking isn't loaded if it breaks a rule, as by giving a point to two teams.

## What's only tested
`stet test --scripts` tests everything else, which includes these jobs that the proofs rely on:
- **Working out an ellipse or a prediction.** No proof says that a position or a size is right or finite, that a target stays open while its range is unknown, or that an earlier goal leaves no trace.
- **Reading and writing lines.** That covers the coordinator's requests, matching a token to its name, the text of each reply, and which word a refusal gets.
- **Noticing what happens on a connection.** That covers telling a repeated `NEXT` from a new one, noticing a disconnect, waking the line when there's work, and the ten minutes after a restart.
- **Keeping confirmed changes** through crashes and disk faults.

The scripts in slow/ take minutes, and are run by hand. They test that a dead link returns its point, and that a report or a choice of point takes under a second at the largest sizes.
