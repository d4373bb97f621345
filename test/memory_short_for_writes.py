#!/usr/bin/env python3
"""A write that only lacks memory gets `ERR busy`, and the log says that memory was short."""
import contextlib
import itertools
import random

from support.client import Client, Publisher, server
from support.memory import Writer, fresh_server, regions, stalled_request
from support.protocol import BUSY, OK


def listed_regions():
    hiker = Client()
    assert hiker.ask("LIST")[0] == "OK"
    return len(list(hiker.rest()))


def fetch_r0():
    hiker = Client()
    assert hiker.ask("UPDATE", "WANT r0", "END") == ["OK", "1"]
    return [words[3] for words in hiker.rest() if words[0] == "PIECE"]


def check_first_edition():
    for limit, replies in (("64M", [OK, BUSY]), ("128M", [OK])):
        with fresh_server(limit) as (_, log):
            reply = Writer().publish(1, regions(10_000, [Publisher().put(b"x")] * 23))
            assert reply in replies
            assert listed_regions() in ([10_000] if reply == OK else [0, 10_000])
            assert ("memory was short" in log.read()) == (reply == BUSY)


def check_growing_atlas():
    pieces = [b"%d" % at for at in range(20)]
    with fresh_server("128M") as (_, log):
        writer, lines = Writer(), regions(10_000, list(map(Publisher().put, pieces)))
        refused = next(at for at in itertools.count(1) if writer.publish(at, lines) == BUSY)
        assert fetch_r0() == pieces and "memory was short" in log.read()

    with server(STET_MEMORY="128M"):
        assert fetch_r0() == pieces

    # It's safe to send again.
    with server():
        Publisher().publish(refused, lines)


def check_crowd():
    rng = random.Random(1)
    with fresh_server("128M"), contextlib.ExitStack() as crowd:
        writer, edition = Writer(is_in_crowd=True), 1
        lines = regions(1, [Publisher().put(b"x")] * 900)
        for _ in range(900):  # Memory runs out at about 700.
            crowd.callback(stalled_request(may_be_reset=True).close)
            edition += writer.publish(edition, lines) == OK
            writer.put(rng.randbytes(65_536))


check_first_edition()
check_growing_atlas()
check_crowd()
