#!/usr/bin/env python3
"""Callers that hang up without reading their replies. What that does is up to the system's TCP, so
these run the built server on real sockets."""
import contextlib
import fcntl
import os
import pathlib
import random
import signal
import socket
import struct
import termios
import time

from harness import Client, connect, fresh_server, piped, run, text

SAMPLE = pathlib.Path(__file__).parent.parent / "banquet-hall.txt"

# Its comments are left out, so that many copies fit in what a paused server's system will hold.
SITE = [line for line in SAMPLE.read_text().splitlines() if line and not line.startswith("#")]
FLOOD = "HISTORY\n" * 4000  # Its replies are more than the systems at both ends will hold.


@contextlib.contextmanager
def sample_server():
    with fresh_server("--manual-clock") as server:
        Client().do(*SITE)
        yield server


@contextlib.contextmanager
def paused(server):
    """All that's sent meanwhile reaches the server before it can reply to any of it."""
    server.send_signal(signal.SIGSTOP)
    os.waitpid(server.pid, os.WUNTRACED)
    yield
    server.send_signal(signal.SIGCONT)


def expect_soon(requests, is_right):
    """The replies have to become right, and then stay so."""
    deadline = time.monotonic() + 10
    while not is_right(replies := piped(requests)):
        assert time.monotonic() < deadline, replies[:6]
        time.sleep(0.01)
    time.sleep(0.05)
    assert piped(requests) == replies


def deliver(caller, requests):
    """Returns once the server's system has all of it, so that the caller's can't discard any."""
    caller.sendall(requests.encode())
    deadline = time.monotonic() + 10
    while fcntl.ioctl(caller, termios.TIOCOUTQ, bytes(4)) != bytes(4):
        assert time.monotonic() < deadline, "the requests didn't all arrive"
        time.sleep(0.001)


def closes_at_once(server, requests):
    with paused(server), connect() as caller:
        deliver(caller, requests)


def resets_at_once(server, requests):
    with paused(server), connect() as caller:
        deliver(caller, requests)
        caller.setsockopt(socket.SOL_SOCKET, socket.SO_LINGER, struct.pack("ii", 1, 0))


def leaves_a_reply_unread(server, requests):
    with connect() as caller:
        deliver(caller, "HISTORY\n")
        caller.recv(1)
        with paused(server):
            deliver(caller, requests)
            caller.close()


def leaves_while_the_server_waits_to_reply(_, requests):
    with connect() as caller:
        deliver(caller, f"{FLOOD}{requests}")
        time.sleep(0.1)


def after_hanging_up(requests, *status):
    with sample_server() as server:
        closes_at_once(server, requests)
        expect_soon("STATUS\n", lambda lines: set(status) <= set(lines))


def a_large_site_is_loaded():
    detectors = [f"DETECTOR ballroom-ceiling-{n} ballroom" for n in range(1, 251)]
    site = ["SITE ballroom", "SOUNDER horn ballroom", *detectors, "EFFECT * evacuate *", "START"]
    after_hanging_up(text(site), "OK 254", "panel time 0 event 271 buzzer off")


def a_long_scenario_ends_in_its_alarm():
    hour = "ADVANCE 1s\n" * 3600
    alarm = ["panel time 3600 event 25 buzzer on", "zone foyer fire front-door"]
    after_hanging_up(f"{hour}PRESS front-door\n", *alarm)
    for ending in ["PRESS front-door", "NONSENSE\nPRESS front-door\n"]:
        after_hanging_up(hour + ending, "panel time 3600 event 17 buzzer off")


def draw_requests(rng):
    """Each is carried out, refused or ignored, apart from one that may end the session."""
    pieces = [
        *["ADVANCE 1s", "ADVANCE 7s\r", "ADVANCE 2d", "ACK", "SILENCE", "RESET"],
        *["STATUS", "WATCH 0", "PRESS nothing", "", "# A comment."],
        *["PRESS front-door", "RESTORE front-door", "SMOKE stage 600", "SMOKE stage 0"],
        *["BREAK OUT front-door", "REPAIR OUT front-door"],
        "\n".join(SITE),
    ]
    lines = rng.choices(pieces, k=rng.choice([3, 40, 700]))
    for size in [4096, rng.choice([10, 4096, 4097])]:
        lines.insert(rng.randrange(len(lines)), "ADVANCE 1m".ljust(size))
    ending = rng.choice(["", "ADVANCE 1h\n", "ADVANCE 1h", "NONSENSE\nADVANCE 1h\n"])
    return text(lines) + ending


def hanging_up_makes_no_difference():
    """However a caller leaves, the panel ends up as it does for one that reads every reply."""
    everything = text(["STATUS", *(f"HISTORY {after}" for after in range(0, 3000, 1000))])
    for seed in range(20):
        requests = draw_requests(random.Random(seed))
        with sample_server():
            piped(requests)
            expected = piped(everything)
        for hang_up in [
            closes_at_once,
            resets_at_once,
            leaves_a_reply_unread,
            leaves_while_the_server_waits_to_reply,
        ]:
            print(f"seed {seed}: {hang_up.__name__}")
            with sample_server() as server:
                hang_up(server, requests)
                expect_soon(everything, lambda replies: replies == expected)


def several_callers_hang_up_at_once():
    with sample_server() as server:
        with paused(server):
            for _ in range(20):
                with connect() as caller:
                    deliver(caller, "ADVANCE 1s\n" * 1000)
        expect_soon("STATUS\n", lambda lines: "panel time 20000 event 17 buzzer off" in lines)


run(
    a_large_site_is_loaded,
    a_long_scenario_ends_in_its_alarm,
    hanging_up_makes_no_difference,
    several_callers_hang_up_at_once,
)
