#!/usr/bin/env python3
"""Runs the largest site through the built server, on real sockets and the real clock. Each test
has a server of its own."""
import functools
import time

from harness import Client, fresh_server, piped, run, text

ZONES = [f"{n:02}".ljust(32, "z") for n in range(64)]
KINDS = ["DETECTOR", "SOUNDER", "DOOR", "CALLPOINT", "SOUNDER", "DAMPER", "SOUNDER", "DETECTOR"]
DEVICES = [(KINDS[n // 64], f"{n:03}".ljust(32, "d"), ZONES[n % 64]) for n in range(500)]
ACTIONS = ["alert", "evacuate", "release", "close"]
NAMES = [name for _, name, _ in DEVICES]


def on_the_largest_site(test):
    """Gives the test a caller of a fresh server that's running it. It may load another over it."""

    @functools.wraps(test)
    def run_test():
        with fresh_server():
            client = Client()
            client.do("SITE " + " ".join(ZONES), *(" ".join(device) for device in DEVICES))
            client.do(*(f"EFFECT * {action} * 10m" for action in ACTIONS), "CONFIRM * 10m", "START")
            test(client)

    return run_test


def burn_every_zone(client):
    client.do(*(f"SMOKE {name} 3000" for name in NAMES[:64]), "ADVANCE 21m")


def cut_off_every_device(client):
    client.do(f"BREAK OUT {NAMES[0]}", f"SHORT {NAMES[-1]} RETURN")


def overflow_the_history(client):
    """Adds over 150,000 events, if every device is cut off."""
    for _ in range(150):
        client.do(f"REPAIR OUT {NAMES[0]}", f"BREAK OUT {NAMES[0]}")


@on_the_largest_site
def every_input_keeps_an_alarm(client):
    """One repair brings in as many alarms as a site can have, and names each in the loop's order."""
    inputs = [(["callpoint", "detector"][n % 2], NAMES[n], ZONES[n % 64]) for n in range(499)]
    call_points, detectors = NAMES[:499:2], NAMES[1:499:2]
    client.do("SITE " + " ".join(ZONES))
    client.do(*(f"{kind.upper()} {name} {zone}" for kind, name, zone in inputs))
    client.do(f"SOUNDER {NAMES[-1]} {ZONES[0]}", "EFFECT * evacuate *", "START")
    client.do(f"BREAK OUT {NAMES[0]}", f"BREAK {NAMES[-1]} RETURN", "ACK")
    client.do(*(f"{verb} {name}" for name in call_points for verb in ["PRESS", "RESTORE"]))
    for level in [3000, 0]:
        client.do(*(f"SMOKE {name} {level}" for name in detectors), "ADVANCE 10s")
    client.do("SITE attic")
    assert client.reply_to("START") == "ERR cause-remains " + " ".join(NAMES[:499])
    before = client.latest_event()
    client.do(f"REPAIR OUT {NAMES[0]}")
    events = [line.split(" ", 2)[2] for line in client.ask(f"HISTORY {before}")]
    assert events[500:999] == ["kept " + " ".join(device) for device in inputs]
    assert client.ask("STATUS")[0].endswith("buzzer on")
    client.do("RESET", "ACK")


@on_the_largest_site
def every_detector_is_disabled(client):
    """A month is skipped, in which each of 499 disablements ends in smoke, in a second of its own."""
    detectors = NAMES[:499]
    client.do("SITE " + " ".join(ZONES), *(f"DETECTOR {name} {ZONES[0]}" for name in detectors))
    client.do(f"SOUNDER {NAMES[-1]} {ZONES[0]}", "EFFECT * evacuate *", "START")
    client.do(f"BREAK OUT {NAMES[0]}", f"BREAK {NAMES[-1]} RETURN")
    assert client.reply_to(f"DISABLE ZONE {ZONES[0]} 24h") == "ERR cut-off " + " ".join(detectors)
    client.do(f"REPAIR OUT {NAMES[0]}", f"DISABLE ZONE {ZONES[0]} 24h", "ACK")
    client.do(*(f"SMOKE {name} 3000" for name in detectors), "ADVANCE 1s")
    client.do(*(f"DISABLE {name} {86_400 - 173 * n}s" for n, name in enumerate(detectors)))
    status = client.ask("STATUS")
    assert status[0].endswith("buzzer off")
    ends = sorted((line.split()[5], line.split()[1]) for line in status if "disabled-until" in line)
    before = client.latest_event()
    client.do("ADVANCE 30d")
    events = client.ask(f"HISTORY {before}") + client.ask(f"HISTORY {before + 1000}")
    heard = [(words[1], words[5]) for words in map(str.split, events) if words[2] == "zone"]
    assert len(set(heard)) == 499 and sorted(heard) == ends
    client.do(f"DISABLE ZONE {ZONES[0]} 1s", f"ENABLE ZONE {ZONES[0]}")
    client.do(*(f"SMOKE {name} 0" for name in detectors), "ADVANCE 10s", "RESET", "ACK")


@on_the_largest_site
def every_sounder_is_disabled(client):
    """A press sounds 498 disabled sounders. Smoke sounds each in the second that its time is up."""
    call_point, detector, *sounders = NAMES
    client.do("SITE " + " ".join(ZONES))
    client.do(f"CALLPOINT {call_point} {ZONES[-1]}", f"DETECTOR {detector} {ZONES[-1]}")
    client.do(*(f"SOUNDER {name} {ZONES[n % 64]}" for n, name in enumerate(sounders)))
    client.do("EFFECT * evacuate *", "START")
    client.do(*(f"DISABLE {name} {86_400 - 173 * n}s" for n, name in enumerate(sounders)))
    client.do(f"PRESS {call_point}")
    assert sum(" evacuate disabled-until " in line for line in client.ask("STATUS")) == 498
    client.do(f"RESTORE {call_point}", "RESET", f"SMOKE {detector} 3000", "ADVANCE 1s", "ACK")
    status = map(str.split, client.ask("STATUS"))
    ends = sorted((int(words[5]), words[1]) for words in status if words[3:4] == ["quiet"])
    before = client.latest_event()
    client.do("ADVANCE 30d")
    events = map(str.split, client.ask(f"HISTORY {before}"))
    sounded = [(int(words[1]), words[3], words[5:]) for words in events]
    assert len(ends) == 498 and sounded == [(end, name, ["evacuate"]) for end, name in ends]
    client.do(f"SMOKE {detector} 0", "ADVANCE 10s", "RESET")


@on_the_largest_site
def every_pair_of_zones_has_an_exception(client):
    """The general rows come last, and delay nothing."""
    client.do("SITE " + " ".join(ZONES), *(" ".join(device) for device in DEVICES))
    for zones, delay in [(ZONES, "0s"), (["*"], "10m")]:
        client.do(*(f"EFFECT {a} {do} {b} {delay}" for a in zones for do in ACTIONS for b in zones))
        client.do(*(f"CONFIRM {zone} {delay}" for zone in zones))
    client.do("START", f"SMOKE {NAMES[63]} 3000", "ADVANCE 1s")
    states = [line.split()[-1] for line in client.ask("STATUS")]
    assert [states.count(state) for state in ["evacuate", "released", "closed"]] == [192, 64, 64]
    client.do(f"SMOKE {NAMES[63]} 0", "ADVANCE 10s", "RESET", "ACK")


@on_the_largest_site
def real_time_passes(client):
    client.do(f"SMOKE {NAMES[0]} 3000")
    deadline = time.monotonic() + 30
    while f"zone {ZONES[0]} waiting {NAMES[0]}" not in client.ask("STATUS"):
        assert time.monotonic() < deadline, "the clock didn't run"
        time.sleep(0.1)
    client.do(f"SMOKE {NAMES[0]} 0", "ADVANCE 10s", "RESET")


@on_the_largest_site
def a_month_of_fires(client):
    """Dust sets off each zone in a different hour, so that few seconds can be skipped."""
    for n in range(64):
        client.do(f"DUST {NAMES[n]} {4 * n} 8")
    for n in range(448, 500):
        client.do(f"DUST {NAMES[n]} 0 1")
    client.do("ADVANCE 30d")
    assert sum(line.split()[2:3] == ["fire"] for line in client.ask("STATUS")) == 64


@on_the_largest_site
def many_watchers(client):
    burn_every_zone(client)
    watchers = [Client() for _ in range(100)]
    for watcher in watchers:
        watcher.do("WATCH")
    before = client.latest_event()
    cut_off_every_device(client)
    expected = [f"EVENT {line}" for line in client.ask(f"HISTORY {before}")]
    assert {line.split()[4] for line in expected if line.endswith("cut-off")} == set(NAMES)
    for watcher in watchers:
        assert [watcher.read() for _ in expected] == expected


@on_the_largest_site
def a_full_history(client):
    """A watcher that stops reading holds up nobody, and later catches up in order."""
    burn_every_zone(client)
    cut_off_every_device(client)
    stalled = Client()
    stalled.do("WATCH")
    overflow_the_history(client)
    latest = client.latest_event()
    page = client.ask("HISTORY")
    assert len(page) == 1000 and int(page[0].split()[0]) == latest - 99_999
    number = 0
    while number < latest:
        previous, number = number, int(stalled.read().split()[1])
        assert number > previous


@on_the_largest_site
def a_watcher_that_has_no_more_to_say(client):
    """However far behind it is, it gets every reply, and every event up to its last command's."""
    burn_every_zone(client)
    cut_off_every_device(client)
    overflow_the_history(client)
    for behind in [0, 1, 999, 1000, 1001, 2000, 2001, 4567, 100_000]:
        for commands in [[], ["ACK"], [f"REPAIR OUT {NAMES[0]}", f"BREAK OUT {NAMES[0]}"]]:
            after = client.latest_event() - behind
            lines = piped(text([f"WATCH {after}", *commands]))
            numbers = [int(line.split()[1]) for line in lines if line != "OK"]
            expected = list(range(after + 1, client.latest_event() + 1))
            assert lines.count("OK") == 1 + len(commands)
            assert numbers == expected, (behind, commands, len(numbers))


run(
    every_input_keeps_an_alarm,
    every_detector_is_disabled,
    every_sounder_is_disabled,
    every_pair_of_zones_has_an_exception,
    real_time_passes,
    a_month_of_fires,
    many_watchers,
    a_full_history,
    a_watcher_that_has_no_more_to_say,
)
