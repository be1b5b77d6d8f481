#!/usr/bin/env python3
"""Checks that a report takes under a second, up to a bearing from each of 10,000 points.
So must listing those bearings, removing one, and changing the target's goal.

The bearings are random, which is the most work to survey. It takes about a quarter of an hour:

    stet build && slow/many_bearings.py tmp/main 7000
"""
import random
import sys
import time
from pathlib import Path

sys.path.insert(0, str(Path(__file__).parent.parent / "test"))
from harness import Server

POINTS = 10_000
program, port = sys.argv[1:]
rng = random.Random(1)

with Server(program, port, ["ann"]) as server:
    base, ann = server.coordinator(), server.team("ann")
    base.must("TARGET 1 0 0 5000 30 1")
    slowest, bearings = 0, {}
    while len(bearings) < POINTS:
        east, north = rng.randrange(-5000, 5000), rng.randrange(-5000, 5000)
        if (east, north) in bearings:
            continue  # Nobody would be sent there again.

        bearings[east, north] = rng.randrange(3600)
        base.must(f"POINT 1 {east} {north}")
        ann.must("NEXT")
        began = time.monotonic()
        ann.must(f"BEARING 1 1 {bearings[east, north]}")
        slowest = max(slowest, time.monotonic() - began)
        base.must("REMOVE POINT 1")

    print(f"the slowest report: {slowest:.2f} s")
    assert slowest < 1

    slowest = 0
    for goal in [100_000, 1, 10_000, 1, 100, 1]:
        began = time.monotonic()
        base.must(f"GOAL 1 {goal}")
        slowest = max(slowest, time.monotonic() - began)

    print(f"the slowest change of goal: {slowest:.2f} s")
    assert slowest < 1

    slowest = 0
    for east, north in rng.sample(list(bearings), 100):
        began = time.monotonic()
        base.must(f"REMOVE BEARING 1 {east} {north}")
        listed = [tuple(map(int, line.split())) for line in ann.listing("BEARINGS 1")]
        slowest = max(slowest, time.monotonic() - began)
        del bearings[east, north]
        assert listed == sorted((*place, angle) for place, angle in bearings.items())

    print(f"the slowest removal, with its listing: {slowest:.2f} s")
    assert slowest < 1
