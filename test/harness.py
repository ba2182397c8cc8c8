"""What the scripts beside this share: a fresh server, and callers that talk to it. It has no #!
line, so it isn't run as a script itself."""
import contextlib
import os
import socket
import subprocess
import time

PORT = int(os.environ["PORT"])


@contextlib.contextmanager
def fresh_server(*options):
    """Runs the built server, which has to shut down cleanly afterward."""
    command = [os.environ["PROGRAM"], "--listen", f"127.0.0.1:{PORT}", *options]
    server = subprocess.Popen(command, stdout=subprocess.PIPE, stderr=subprocess.DEVNULL)
    try:
        assert server.stdout.readline().startswith(b"listening")
        yield server
        server.terminate()
        assert server.wait(10) == 0
    finally:
        server.kill()
        server.wait()


def connect():
    return socket.create_connection(("127.0.0.1", PORT), timeout=60)


def text(lines):
    return "".join(f"{line}\n" for line in lines)


def piped(requests):
    """Ends its input after that text, as `nc -N` does, and returns every line that comes back."""
    with connect() as caller:
        caller.sendall(requests.encode())
        caller.shutdown(socket.SHUT_WR)
        return caller.makefile().read().splitlines()


class Client:
    """A caller that stays connected, and reads each reply before it sends more."""

    def __init__(self):
        self.socket = connect()
        self.replies = self.socket.makefile()

    def read(self):
        return self.replies.readline().rstrip("\n")

    def reply_to(self, line):
        self.socket.sendall(f"{line}\n".encode())
        return self.read()

    def do(self, *lines):
        for line in lines:
            reply = self.reply_to(line)
            assert reply == "OK", (line, reply)

    def ask(self, line):
        """Returns the lines that follow `OK n`."""
        return [self.read() for _ in range(int(self.reply_to(line).split()[1]))]

    def latest_event(self):
        return int(self.ask("STATUS")[0].split()[4])


def run(*tests):
    for test in tests:
        start = time.monotonic()
        test()
        print(f"{test.__name__}: {time.monotonic() - start:.2f} s")
