#!/usr/bin/env python3
"""Callers that hang up without reading their replies. What that does is up to the system's TCP, so
these run the built server on real sockets."""
import contextlib
import os
import signal
import socket
import subprocess
import time

PORT = int(os.environ["PORT"])
SITE = [
    "SITE ballroom kitchen foyer",
    "CALLPOINT front-door foyer",
    "SOUNDER foyer-bell foyer",
    "DOOR ballroom-doors ballroom",
    "DETECTOR dance-floor ballroom",
    "DETECTOR stage ballroom",
    "SOUNDER ballroom-horn ballroom",
    "CALLPOINT garden-exit ballroom",
    "DOOR servery kitchen",
    "DETECTOR range kitchen 600",
    "DAMPER extract kitchen",
    "SOUNDER kitchen-bell kitchen",
    "EFFECT * release *",
    "EFFECT * evacuate *",
    "START",
]


def text(lines):
    return "".join(f"{line}\n" for line in lines)


def connect():
    return socket.create_connection(("127.0.0.1", PORT), timeout=30)


def ask(requests):
    """Sends them as a caller that reads every reply, and returns those."""
    with connect() as caller:
        caller.sendall(requests.encode())
        caller.shutdown(socket.SHUT_WR)
        return caller.makefile().read().splitlines()


@contextlib.contextmanager
def fresh_server():
    command = [os.environ["PROGRAM"], "--listen", f"127.0.0.1:{PORT}", "--manual-clock"]
    server = subprocess.Popen(command, stdout=subprocess.PIPE, stderr=subprocess.DEVNULL)
    try:
        assert server.stdout.readline().startswith(b"listening")
        assert ask(text(SITE)) == ["OK"] * len(SITE)
        yield server
    finally:
        server.kill()
        server.wait()


@contextlib.contextmanager
def paused(server):
    """All that's sent meanwhile reaches the server before it can reply to any of it."""
    server.send_signal(signal.SIGSTOP)
    os.waitpid(server.pid, os.WUNTRACED)
    yield
    server.send_signal(signal.SIGCONT)


def expect_soon(requests, is_right):
    """The replies have to become right, and then stay so."""
    deadline = time.monotonic() + 10
    while not is_right(replies := ask(requests)):
        assert time.monotonic() < deadline, replies[:6]
        time.sleep(0.01)
    time.sleep(0.05)
    assert ask(requests) == replies


def after_hanging_up(requests, *status):
    with fresh_server() as server:
        with paused(server), connect() as caller:
            caller.sendall(requests.encode())
        expect_soon("STATUS\n", lambda lines: set(status) <= set(lines))


def a_large_site_is_loaded():
    detectors = [f"DETECTOR ballroom-ceiling-{n} ballroom" for n in range(1, 251)]
    site = ["SITE ballroom", "SOUNDER horn ballroom", *detectors, "EFFECT * evacuate *", "START"]
    after_hanging_up(text(site), "OK 254", "panel time 0 event 271 buzzer off")


def a_long_scenario_ends_in_its_alarm():
    hour = "ADVANCE 1s\n" * 3600
    alarm = ["panel time 3600 event 25 buzzer on", "zone foyer fire front-door"]
    after_hanging_up(f"{hour}PRESS front-door\n", *alarm)
    for ending in ["PRESS front-door", "NONSENSE\nPRESS front-door\n"]:
        after_hanging_up(hour + ending, "panel time 3600 event 17 buzzer off")


for step in [a_large_site_is_loaded, a_long_scenario_ends_in_its_alarm]:
    start = time.monotonic()
    step()
    print(f"{step.__name__}: {time.monotonic() - start:.2f} s")
