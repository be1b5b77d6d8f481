#!/usr/bin/env python3
"""Checks that a link which goes dead returns its team's point after two or three minutes.

It's the system that gives up on a link, so this takes real time, about three minutes, and Linux:

    stet build && slow/dead_links.py tmp/main 7000
"""
import ctypes
import os
import socket
import struct
import subprocess
import sys
import tempfile
import time

SO_ATTACH_FILTER, SO_DETACH_FILTER = 26, 27
EARLIEST, LATEST = 120, 200  # In seconds. The system's timers run a little late.
TEAMS = ["silent", "reporting", "waiting", "passing"]
program, port = sys.argv[1], int(sys.argv[2])


def token(name):
    return f"{name}-0123456789abcdef"


class Client:
    def __init__(self, role, name):
        self.socket = socket.create_connection(("127.0.0.1", port), timeout=90)
        self.lines = self.socket.makefile("r")
        assert self.ask(f"{role} {token(name)}") == "OK"

    def send(self, request):
        self.socket.sendall(f"{request}\n".encode())

    def receive(self):
        return self.lines.readline().strip()

    def ask(self, request):
        self.send(request)
        return self.receive()

    def lose_link(self):
        """Drops every packet that arrives, so that nothing is acknowledged."""
        time.sleep(0.5)  # What has already arrived is acknowledged first.
        drop = ctypes.create_string_buffer(struct.pack("HBBI", 6, 0, 0, 0))  # BPF's "return 0"
        packet_filter = struct.pack("HP", 1, ctypes.addressof(drop))
        self.socket.setsockopt(socket.SOL_SOCKET, SO_ATTACH_FILTER, packet_filter)

    def regain_link(self):
        self.socket.setsockopt(socket.SOL_SOCKET, SO_DETACH_FILTER, 0)


def holders(base):
    points = [base.receive().split() for _ in range(int(base.ask("POINTS").split()[1]))]
    return {point[4] for point in points if point[3] == "held"}


def check_links():
    base = Client("COORDINATOR", "base")
    silent, reporting, waiting, passing = (Client("TEAM", name) for name in TEAMS)
    assert base.ask("TARGET 1 0 0 5000 30 200").startswith("OK")
    for number, team in enumerate([silent, reporting]):
        assert base.ask(f"POINT {number} {number} 900") == "OK"
        assert team.ask("NEXT") == f"GO {number} {number} 900 1"

    # The server has nothing to send to the first team. It sends the second a reply, and the others
    # their orders, which don't arrive.
    silent.lose_link()
    reporting.lose_link()
    reporting.send("BEARING 1 1 1800")
    for number, team in enumerate([waiting, passing], 2):
        team.send("NEXT")
        team.lose_link()
        assert base.ask(f"POINT {number} {number} 900") == "OK"

    # One team is only passing behind a hill.
    began = time.monotonic()
    time.sleep(60)
    passing.regain_link()
    assert passing.receive() == "GO 3 3 900 1"

    time.sleep(max(began + EARLIEST - time.monotonic(), 0))
    assert holders(base) == set(TEAMS), "a point was returned too soon"
    while (left := holders(base)) != {"passing"}:
        assert time.monotonic() < began + LATEST, f"these have points: {sorted(left)}"
        time.sleep(1)

    print(f"the dead links' points were free after {time.monotonic() - began:.0f} s")
    assert passing.ask("BEARING 3 1 1800").startswith("OK")


with tempfile.TemporaryDirectory() as data:
    teams = ",".join(f"{name}:{token(name)}" for name in TEAMS)
    server = subprocess.Popen(
        [program, "--listen", f"127.0.0.1:{port}", "--data", data],
        env={**os.environ, "COORDINATORS": f"base:{token('base')}", "TEAMS": teams},
        stdout=subprocess.PIPE,
    )
    try:
        assert server.stdout.readline().startswith(b"listening"), "the server didn't start"
        check_links()
    finally:
        server.kill()
        server.wait()
