#!/usr/bin/env python3
"""Checks that choosing takes under a second with 10,000 points at different places, when 999 of
1,000 targets have a silence from every one of them. It takes about four minutes:

    stet build && slow/many_silences.py tmp/main 7000
"""
import os
import socket
import subprocess
import sys
import tempfile
import time

POINTS, TARGETS, TEAMS = 10_000, 1_000, 500
LAST = TARGETS - 1
program, port = sys.argv[1], int(sys.argv[2])


def token(name):
    return f"{name}-0123456789abcdef"


class Client:
    def __init__(self, role, name):
        self.stream = socket.create_connection(("127.0.0.1", port), timeout=120).makefile("rwb")
        self.ask(f"{role} {token(name)}")

    def send(self, request):
        self.stream.write(f"{request}\n".encode())
        self.stream.flush()

    def receive(self):
        reply = self.stream.readline().decode()
        assert reply.startswith(("OK", "GO")), reply
        return reply.split()

    def ask(self, request):
        self.send(request)
        return self.receive()

    def listing(self, request):
        return [self.stream.readline() for _ in range(int(self.ask(request)[1]))]


def start_server(data):
    teams = ",".join(f"team{i}:{token(f'team{i}')}" for i in range(TEAMS))
    server = subprocess.Popen(
        [program, "--listen", f"127.0.0.1:{port}", "--data", data],
        env={**os.environ, "COORDINATORS": f"base:{token('base')}", "TEAMS": teams},
        stdout=subprocess.PIPE,
    )
    assert server.stdout.readline().startswith(b"listening"), "the server didn't start"
    return server


def fall_silent():
    base = Client("COORDINATOR", "base")
    for number in range(POINTS):
        base.ask(f"POINT {number} {500_000 + number % 100 * 97} {9_000_000 + number // 100 * 97}")
    for number in range(TARGETS):
        base.ask(f"TARGET {number} 505000 9005000 {6000 - number} 30 50")

    teams = [Client("TEAM", f"team{i}") for i in range(TEAMS)]
    for _ in range(POINTS // TEAMS):
        points = [team.ask("NEXT")[1] for team in teams]
        for team, point in zip(teams, points):
            team.send("\n".join(f"SILENT {point} {target}" for target in reversed(range(LAST))))
        for _ in range(LAST):
            for team in teams:
                team.receive()


def expect_quick(what, work):
    slowest = 0
    for _ in range(20):
        began = time.monotonic()
        work()
        slowest = max(slowest, time.monotonic() - began)

    print(f"the slowest {what}: {slowest:.2f} s")
    assert slowest < 1


def check_choosing():
    base, team = Client("COORDINATOR", "base"), Client("TEAM", "team0")
    expect_quick("GOAL, up and down", lambda: [base.ask(f"GOAL 0 {goal}") for goal in (9000, 50)])
    assert len(base.listing("STALLED")) == LAST
    assert len(base.listing("SILENCES 0")) == POINTS

    def report_and_move_on():
        _, point, _, _, target = team.ask("NEXT")
        assert int(target) == LAST
        team.ask(f"SILENT {point} {target}")

    expect_quick("NEXT, with its report", report_and_move_on)
    expect_quick("STALLED", lambda: base.listing("STALLED"))


with tempfile.TemporaryDirectory() as data:
    server = start_server(data)
    try:
        fall_silent()
        check_choosing()
        server.terminate()
        assert server.wait(60) == 0
        server = start_server(data)
        check_choosing()
    finally:
        server.kill()
        server.wait()
