#!/usr/bin/env python3
"""Sends the largest requests that the limits allow, and many hikers' requests at once."""
from concurrent.futures import ThreadPoolExecutor

from support.client import Client, Publisher, server

SIDE = 100  # The atlas is a square of 10,000 regions.
CELLS = [(x, y) for x in range(SIDE) for y in range(SIDE)]


def name(x, y):
    return f"{x}-{y}".ljust(64, "x")


def grid(latitude, piece):
    """Every region, with five crossings on each border."""
    for x, y in CELLS:
        yield f"REGION {name(x, y)}"
        for nx, ny in ((x - 1, y), (x + 1, y), (x, y - 1), (x, y + 1)):
            if 0 <= nx < SIDE and 0 <= ny < SIDE:
                yield from (f"CROSS {name(nx, ny)} {'t' * 64} {latitude} {i}" for i in range(5))
        yield piece


def count(kind, lines):
    return sum(words[0] == kind for words in lines)


def small_update(x):
    client = Client()
    holdings = [f"HAVE {name(x, y)} 1" for y in range(10)]
    assert client.ask("UPDATE", *holdings, f"WANT {name(x, 0)} 2", "END") == ["OK", "1"]
    assert count("PIECE", client.rest()) == 10


with server():
    publisher, hiker = Publisher(), Client()
    piece = publisher.put(b"x")
    publisher.publish(1, grid(1, piece))
    publisher.publish(2, grid(2, piece))
    assert hiker.ask("LIST") == ["OK", "2"] and count("REGION", hiker.rest()) == 10_000

    # One wish forces the whole atlas.
    holdings = [f"HAVE {name(*cell)} 1" for cell in CELLS]
    assert hiker.ask("UPDATE", *holdings, f"WANT {name(0, 0)}", "END") == ["OK", "1"]
    assert count("PIECE", hiker.rest()) == 10_000

    # An empty device gets each region as a group of its own.
    assert hiker.ask("PLAN", *(f"WANT {name(*cell)}" for cell in CELLS), "END") == ["OK", "10000"]
    assert count("MOVE", hiker.rest()) == 10_000

    with ThreadPoolExecutor(SIDE) as pool:
        list(pool.map(small_update, range(SIDE)))

    # A revision with the most pieces, resumed near its end.
    lines = list(grid(2, piece))[:11]
    publisher.publish(3, lines + [publisher.put(b"y" * 65_536)] * 65_536)
    corner = name(0, 0)
    assert hiker.ask("UPDATE", f"WANT {corner}", f"GOT {corner} 3 65000", "END") == ["OK", "1"]
    reply = list(hiker.rest())
    assert reply[1][4:6] == [str(1 << 32), "65536"] and count("PIECE", reply) == 536

    # The most lines, in the shape that takes the most memory. Each crossing has its own neighbor,
    # which is off the map. So the edition is torn, but it's read in full before that's found.
    lines = []
    for cell in CELLS[:250]:
        lines.append(f"REGION {name(*cell)}")
        lines += (f"CROSS {name(-1, i)} {'t' * 64} 0 0" for i in range(999))
    assert publisher.ask("PUBLISH 4", *lines, "END")[:2] == ["ERR", "torn"]
    assert publisher.ask("PUBLISH 4", *lines, piece, "END") == ["ERR", "bad"]
