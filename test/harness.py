"""Starts the built server and talks to it, for test/run.py and the scripts in slow/."""
import os
import signal
import socket
import subprocess
import tempfile


def token(name):
    return f"{name}-0123456789abcdef"


class Server:
    """Runs for as long as its `with`, on an empty folder. Its coordinator is called base.

    A client gives up on it after `timeout` seconds without a reply.
    """

    def __init__(self, program, port, teams, timeout=60):
        self.program, self.port, self.teams, self.timeout = program, int(port), teams, timeout

    def __enter__(self):
        self.data = tempfile.TemporaryDirectory()
        self.start()
        return self

    def __exit__(self, *failure):
        self.process.kill()
        self.process.wait()
        self.data.cleanup()

    def start(self):
        teams = ",".join(f"{name}:{token(name)}" for name in self.teams)
        self.process = subprocess.Popen(
            [self.program, "--listen", f"127.0.0.1:{self.port}", "--data", self.data.name],
            env={**os.environ, "COORDINATORS": f"base:{token('base')}", "TEAMS": teams},
            stdout=subprocess.PIPE,
        )
        if not self.process.stdout.readline().startswith(b"listening"):
            self.process.kill()
            raise AssertionError("the server didn't start")

    def stop(self, how=signal.SIGTERM):
        """Sends it that signal, and returns its exit code."""
        self.process.send_signal(how)
        return self.process.wait(60)

    def coordinator(self):
        return Client(self, "COORDINATOR", "base")

    def team(self, name):
        return Client(self, "TEAM", name)


class Client:
    """A connection that has signed in. `welcome` is the reply to that."""

    def __init__(self, server, role, name):
        self.socket = socket.create_connection(("127.0.0.1", server.port), server.timeout)
        self.lines = self.socket.makefile("r")
        self.welcome = self.must(f"{role} {token(name)}")

    def send(self, request):
        self.socket.sendall(f"{request}\n".encode())

    def receive(self):
        return self.lines.readline().strip()

    def ask(self, request):
        self.send(request)
        return self.receive()

    def must(self, request):
        """Like ask, for a request that mustn't be refused."""
        reply = self.ask(request)
        assert reply.startswith(("OK", "GO")), f"{request}: {reply}"
        return reply

    def listing(self, request):
        return [self.receive() for _ in range(int(self.must(request).split()[1]))]

    def close(self):
        self.lines.close()
        self.socket.close()
