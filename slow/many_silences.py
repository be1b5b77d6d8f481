#!/usr/bin/env python3
"""Checks that choosing takes under a second with 10,000 points at different places, when 999 of
1,000 targets have a silence from every one of them. It takes about four minutes:

    stet build && slow/many_silences.py tmp/main 7000
"""
import sys
import time
from pathlib import Path

sys.path.insert(0, str(Path(__file__).parent.parent / "test"))
from harness import Server

POINTS, TARGETS, TEAMS = 10_000, 1_000, 500
LAST = TARGETS - 1
NAMES = [f"team{i}" for i in range(TEAMS)]
program, port = sys.argv[1:]


def fall_silent(server):
    base = server.coordinator()
    for number in range(POINTS):
        base.must(f"POINT {number} {500_000 + number % 100 * 97} {9_000_000 + number // 100 * 97}")
    for number in range(TARGETS):
        base.must(f"TARGET {number} 505000 9005000 {6000 - number} 30 50")

    teams = [server.team(name) for name in NAMES]
    for _ in range(POINTS // TEAMS):
        points = [team.must("NEXT").split()[1] for team in teams]
        for team, point in zip(teams, points):
            team.send("\n".join(f"SILENT {point} {target}" for target in reversed(range(LAST))))
        for _ in range(LAST):
            for team in teams:
                assert team.receive().startswith("OK")


def expect_quick(what, work):
    slowest = 0
    for _ in range(20):
        began = time.monotonic()
        work()
        slowest = max(slowest, time.monotonic() - began)

    print(f"the slowest {what}: {slowest:.2f} s")
    assert slowest < 1


def check_choosing(server):
    base, team = server.coordinator(), server.team("team0")
    expect_quick("GOAL, up and down", lambda: [base.must(f"GOAL 0 {goal}") for goal in (9000, 50)])
    assert len(base.listing("STALLED")) == LAST
    assert len(base.listing("SILENCES 0")) == POINTS

    def report_and_move_on():
        _, point, _, _, target = team.must("NEXT").split()
        assert int(target) == LAST
        team.must(f"SILENT {point} {target}")

    expect_quick("NEXT, with its report", report_and_move_on)
    expect_quick("STALLED", lambda: base.listing("STALLED"))


with Server(program, port, NAMES, timeout=120) as server:
    fall_silent(server)
    check_choosing(server)
    assert server.stop() == 0
    server.start()
    check_choosing(server)
