#!/usr/bin/env python3
"""Checks that a link which goes dead returns its team's point after two or three minutes.

It's the system that gives up on a link, so this takes real time, about three minutes, and Linux:

    stet build && slow/dead_links.py tmp/main 7000
"""
import ctypes
import socket
import struct
import sys
import time
from pathlib import Path

sys.path.insert(0, str(Path(__file__).parent.parent / "test"))
from harness import Server

SO_ATTACH_FILTER, SO_DETACH_FILTER = 26, 27
EARLIEST, LATEST = 120, 200  # In seconds. The system's timers run a little late.
TEAMS = ["silent", "reporting", "waiting", "passing"]
program, port = sys.argv[1:]


def lose_link(team):
    """Drops every packet that arrives, so that nothing is acknowledged."""
    time.sleep(0.5)  # What has already arrived is acknowledged first.
    drop = ctypes.create_string_buffer(struct.pack("HBBI", 6, 0, 0, 0))  # BPF's "return 0"
    packet_filter = struct.pack("HP", 1, ctypes.addressof(drop))
    team.socket.setsockopt(socket.SOL_SOCKET, SO_ATTACH_FILTER, packet_filter)


def regain_link(team):
    team.socket.setsockopt(socket.SOL_SOCKET, SO_DETACH_FILTER, 0)


def holders(base):
    points = [line.split() for line in base.listing("POINTS")]
    return {point[4] for point in points if point[3] == "held"}


with Server(program, port, TEAMS, timeout=90) as server:
    base = server.coordinator()
    silent, reporting, waiting, passing = teams = [server.team(name) for name in TEAMS]
    assert all(client.welcome == "OK" for client in [base, *teams])
    assert base.ask("TARGET 1 0 0 5000 30 200").startswith("OK")
    for number, team in enumerate([silent, reporting]):
        assert base.ask(f"POINT {number} {number} 900") == "OK"
        assert team.ask("NEXT") == f"GO {number} {number} 900 1"

    # The server has nothing to send to the first team. It sends the second a reply, and the others
    # their orders, which don't arrive.
    lose_link(silent)
    lose_link(reporting)
    reporting.send("BEARING 1 1 1800")
    for number, team in enumerate([waiting, passing], 2):
        team.send("NEXT")
        lose_link(team)
        assert base.ask(f"POINT {number} {number} 900") == "OK"

    # One team is only passing behind a hill.
    began = time.monotonic()
    time.sleep(60)
    regain_link(passing)
    assert passing.receive() == "GO 3 3 900 1"

    time.sleep(max(began + EARLIEST - time.monotonic(), 0))
    assert holders(base) == set(TEAMS), "a point was returned too soon"
    while (left := holders(base)) != {"passing"}:
        assert time.monotonic() < began + LATEST, f"these have points: {sorted(left)}"
        time.sleep(1)

    print(f"the dead links' points were free after {time.monotonic() - began:.0f} s")
    assert passing.ask("BEARING 3 1 1800").startswith("OK")
