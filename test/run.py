#!/usr/bin/env python3
"""Runs the built server on real sockets, with the most points and targets that it allows.

The test runner sets PROGRAM and PORT. Behavior, races and faults are tested in src/scenarios/.
"""
import math
import os
import random
import signal
import socket
import time

from harness import Server

POINTS, TARGETS, TEAMS, REPEATS = 10_000, 1_000, 200, 16_000
PLACES = 20  # The points share this many, when targets are stalled.
NAMES = [f"team{i}" for i in range(TEAMS)]
rng = random.Random(1)


def load(base, requests):
    for first in range(0, len(requests), 500):
        batch = requests[first : first + 500]
        base.send("\n".join(batch))
        for request in batch:
            assert base.receive().startswith("OK"), request


def anywhere():
    return rng.randrange(450_000, 550_000), rng.randrange(9_900_000, 10_000_000)


def timed(what, work):
    began = time.monotonic()
    result = work()
    print(f"{what}: {time.monotonic() - began:.2f} s")
    return result


def check_stalled(server, base):
    """Every target but the smallest is silent from every place."""
    load(base, [f"REMOVE POINT {number}" for number in range(POINTS)])
    load(base, [f"REMOVE TARGET {number}" for number in range(TARGETS)])
    load(base, [f"TARGET {number} 0 0 {6000 - number} 30 50" for number in range(TARGETS)])
    teams = [server.team(name) for name in NAMES[:PLACES]]
    for point, team in enumerate(teams):
        load(base, [f"POINT {point} {point} 900"])
        assert team.ask("NEXT") == f"GO {point} {point} 900 0"
    for point, team in enumerate(teams):
        team.send("\n".join(f"SILENT {point} {target}" for target in range(TARGETS - 1)))
    assert all(team.receive().startswith("OK") for _ in range(TARGETS - 1) for team in teams)
    load(base, [f"POINT {number} {number % PLACES} 900" for number in range(PLACES, POINTS)])

    assert len(timed("listing stalled targets", lambda: base.listing("STALLED"))) == TARGETS - 1
    began = time.monotonic()
    assert timed("choosing past them", lambda: teams[0].ask("NEXT")) == f"GO 0 0 900 {TARGETS - 1}"
    assert time.monotonic() - began < 1


with Server(os.environ["PROGRAM"], os.environ["PORT"], NAMES) as server:
    base = server.coordinator()
    points = ["POINT {} {} {}".format(number, *anywhere()) for number in range(POINTS)]
    timed("loading points", lambda: load(base, points))
    assert base.ask(f"POINT {POINTS} 0 0") == "ERR full"

    teams = [server.team(name) for name in NAMES]
    for team in teams:
        team.send("NEXT")

    # This is more than the wait in line reads ahead, so some of it stays with the system.
    teams[0].send("\n".join(["NEXT"] * REPEATS))

    truths = [anywhere() for _ in range(TARGETS)]
    targets = [
        f"TARGET {number} {east + 900} {north - 700} 5000 30 50"
        for number, (east, north) in enumerate(truths)
    ]
    timed("loading targets and sending teams", lambda: load(base, targets))
    assert base.ask(f"TARGET {TARGETS} 0 0 5000 30 50") == "ERR full"

    orders = [team.receive() for team in teams]
    assert len({order.split()[1] for order in orders}) == TEAMS, "a point was given twice"
    repeated = timed("answering repeats", lambda: {teams[0].receive() for _ in range(REPEATS)})
    assert repeated == {orders[0]}, "asking again cost a team its point"

    def report_and_move_on():
        for i, team in enumerate(teams):
            point, east, north, target = map(int, orders[i].split()[1:])
            angle = math.atan2(truths[target][0] - east, truths[target][1] - north)
            reply = team.ask(f"BEARING {point} {target} {round(math.degrees(angle) * 10) % 3600}")
            assert reply.startswith("OK") or reply == "ERR closed", reply
            orders[i] = team.ask("NEXT")

    timed("a bearing and a move for each team", report_and_move_on)
    goals = [f"GOAL {number} {100 + number * 100}" for number in range(TARGETS)]
    timed("changing goals", lambda: load(base, goals))
    listed_points = timed("listing points", lambda: base.listing("POINTS"))
    listed_targets = timed("listing targets", lambda: base.listing("TARGETS"))
    assert (len(listed_points), len(listed_targets)) == (POINTS, TARGETS)
    assert all(f" goal {goal.split()[2]} " in line for goal, line in zip(goals, listed_targets))
    assert sum(" held " in line for line in listed_points) == TEAMS

    # The first restart runs the log again, and the second loads a snapshot.
    for stop, exit_code in [(signal.SIGKILL, -9), (signal.SIGTERM, 0)]:
        assert server.stop(stop) == exit_code
        timed("restarting", server.start)
        base = server.coordinator()
        assert base.listing("POINTS") == listed_points
        assert base.listing("TARGETS") == listed_targets
        teams = [server.team(name) for name in NAMES]
        assert [team.welcome for team in teams] == orders

    for team in teams:
        team.close()

    deadline = time.monotonic() + 30
    while any(" held " in line for line in base.listing("POINTS")):
        assert time.monotonic() < deadline, "a team that disconnected still has its point"
        time.sleep(0.1)

    # A team that closes its sending side, as `nc -N` does, is still told where to go.
    team = server.team("team0")
    team.send("NEXT")
    team.socket.shutdown(socket.SHUT_WR)
    assert team.receive().startswith("GO ")
    assert server.team("team0").ask("GIVEUP") == "OK"

    check_stalled(server, base)
