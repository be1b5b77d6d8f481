#!/usr/bin/env python3
"""Checks that a report takes under a second, up to a bearing from each of 10,000 points.
So must listing those bearings, removing one, and changing the target's goal.

The bearings are random, which is the most work to survey. It takes about a quarter of an hour:

    stet build && slow/many_bearings.py tmp/main 7000
"""
import os
import random
import socket
import subprocess
import sys
import tempfile
import time

POINTS = 10_000
program, port = sys.argv[1], int(sys.argv[2])
rng = random.Random(1)


def connect(greeting):
    stream = socket.create_connection(("127.0.0.1", port), timeout=60).makefile("rw")

    def ask(request):
        print(request, file=stream, flush=True)
        reply = stream.readline()
        assert reply.startswith(("OK", "GO")), f"{request}: {reply}"
        if request.startswith("BEARINGS"):
            return [tuple(map(int, stream.readline().split())) for _ in range(int(reply[3:]))]

    ask(greeting)
    return ask


with tempfile.TemporaryDirectory() as data:
    base_token, ann_token = "base-0123456789abcdef", "ann-0123456789abcdef"
    server = subprocess.Popen(
        [program, "--listen", f"127.0.0.1:{port}", "--data", data],
        env={**os.environ, "COORDINATORS": f"base:{base_token}", "TEAMS": f"ann:{ann_token}"},
        stdout=subprocess.PIPE,
    )
    try:
        assert server.stdout.readline().startswith(b"listening"), "the server didn't start"
        base, ann = connect(f"COORDINATOR {base_token}"), connect(f"TEAM {ann_token}")
        base("TARGET 1 0 0 5000 30 1")
        slowest, bearings = 0, {}
        while len(bearings) < POINTS:
            east, north = rng.randrange(-5000, 5000), rng.randrange(-5000, 5000)
            if (east, north) in bearings:
                continue  # Nobody would be sent there again.

            bearings[east, north] = rng.randrange(3600)
            base(f"POINT 1 {east} {north}")
            ann("NEXT")
            began = time.monotonic()
            ann(f"BEARING 1 1 {bearings[east, north]}")
            slowest = max(slowest, time.monotonic() - began)
            base("REMOVE POINT 1")

        print(f"the slowest report: {slowest:.2f} s")
        assert slowest < 1

        slowest = 0
        for goal in [100_000, 1, 10_000, 1, 100, 1]:
            began = time.monotonic()
            base(f"GOAL 1 {goal}")
            slowest = max(slowest, time.monotonic() - began)

        print(f"the slowest change of goal: {slowest:.2f} s")
        assert slowest < 1

        slowest = 0
        for east, north in rng.sample(list(bearings), 100):
            began = time.monotonic()
            base(f"REMOVE BEARING 1 {east} {north}")
            listed = ann("BEARINGS 1")
            slowest = max(slowest, time.monotonic() - began)
            del bearings[east, north]
            assert listed == sorted((*place, angle) for place, angle in bearings.items())

        print(f"the slowest removal, with its listing: {slowest:.2f} s")
        assert slowest < 1
    finally:
        server.kill()
        server.wait()
