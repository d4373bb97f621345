#!/usr/bin/env python3
"""However heavy other people's requests are, a small update is complete within a second."""
import contextlib
import pathlib
import time

from support.client import Publisher, put_all, reply_to, server, start
from support.protocol import END, moved, revision

PIECES = [index.to_bytes(4, "big") for index in range(65_536)]
BIG, SMALL = [f"b{at}" for at in range(8)], [f"s{at}" for at in range(900)]
HAVE_BIG = [f"HAVE {name} {edition}" for edition, name in enumerate(BIG, 1)]
MANY_GROUPS = ["PLAN", "REUSE", *HAVE_BIG, *(f"WANT {name}" for name in SMALL)]

# Each of the hubs borders each of the spokes.
HUBS, SPOKES = [f"hub-{at}" for at in range(300)], [f"spoke-{at}" for at in range(300)]
MANY_BORDERS = [*(f"HAVE {name} 10" for name in SPOKES), *(f"WANT {name}" for name in HUBS)]

# Each is heavy in another of the things that a request's work grows with.
HEAVY = {
    "many groups with large neighbors": MANY_GROUPS,
    "one group with large neighbors": ["PLAN", "REUSE", *HAVE_BIG, "WANT s0"],
    "large regions to cost": ["PLAN", "REUSE", *(f"WANT {name}" for name in BIG)],
    "large regions to send": ["UPDATE", "REUSE", *(f"WANT {name}" for name in BIG)],
    "many tiny groups": ["UPDATE", "REUSE", *(f"WANT {name}" for name in SMALL)],
    "many neighbors": ["PLAN", "REUSE", *MANY_BORDERS],
    "many borders, without REUSE": ["PLAN", *MANY_BORDERS],
}


def publish():
    put_all(PIECES + [name.encode() for name in SMALL])
    publisher = Publisher()
    for edition, name in enumerate(BIG, 1):
        publisher.publish(edition, revision(name, SMALL, PIECES))
    publisher.publish(9, (line for name in SMALL for line in revision(name, BIG, [name.encode()])))
    publisher.publish(10, (line for name in SPOKES for line in revision(name, HUBS, PIECES[:1])))
    publisher.publish(11, (line for name in HUBS for line in revision(name, SPOKES, PIECES[:1])))


def check_alone():
    """The client closes its sending side, and still gets its reply."""
    expected = [["OK", "900"]]
    for at, name in enumerate(SMALL, 1):
        move = moved(f"{name} - 9", [name.encode()])
        expected += [["GROUP", str(at)], move, ["COST", str(len(name)), "1"]]
    assert reply_to(*MANY_GROUPS, "END") == [*expected, END]


def seconds_of(process):
    """A clock that stands still while other tests keep the server off the processor."""
    nanoseconds_kept_off = pathlib.Path(f"/proc/{process.pid}/schedstat").read_text().split()[1]
    return time.monotonic() - int(nanoseconds_kept_off) / 1e9


def check_quick(process, lines):
    began = seconds_of(process)
    with contextlib.closing(start("UPDATE", *lines, "END")) as hiker:
        assert hiker.line()[0] == "OK" and list(hiker.rest())[-1][0] == "READY"
    assert (seconds := seconds_of(process) - began) < 1, (lines, seconds)


def check_crowd(heavy, *updates):
    """60 callers send the heavy request and hang up. Hikers come at once, and for a while."""
    with server() as process:
        for _ in range(60):
            start(*heavy, "END").close()
        for _ in range(6):
            for lines in updates:
                check_quick(process, lines)
            time.sleep(0.25)


with server():
    publish()
    check_alone()

for name, heavy in HEAVY.items():
    print(name)
    check_crowd(heavy, ["WANT s0"], ["REUSE", "WANT s0"], ["REUSE", "HAVE spoke-0 10", "WANT hub-0"])
