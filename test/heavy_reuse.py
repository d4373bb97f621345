#!/usr/bin/env python3
"""However heavy other people's requests are, a small update is complete within a second."""
import contextlib
import hashlib
import socket
import time
from concurrent.futures import ThreadPoolExecutor

from support.client import Client, Publisher, checksum, server

PIECES = [index.to_bytes(4, "big") for index in range(65_536)]
BIG, SMALL = [f"b{at}" for at in range(8)], [f"s{at}" for at in range(900)]
HAVE_BIG = [f"HAVE {name} {edition}" for edition, name in enumerate(BIG, 1)]
MANY_GROUPS = ["PLAN", "REUSE", *HAVE_BIG, *(f"WANT {name}" for name in SMALL)]


def revision(region, neighbors, pieces):
    crossings = (f"CROSS {neighbor} path 0 0" for neighbor in neighbors)
    return [f"REGION {region}", *crossings, *(f"PIECE {checksum(piece)}" for piece in pieces)]


def put_all(pieces):
    publisher = Publisher()
    for piece in pieces:
        publisher.put(piece)


def publish():
    pieces = PIECES + [name.encode() for name in SMALL]
    with ThreadPoolExecutor(64) as pool:
        list(pool.map(put_all, (pieces[at::64] for at in range(64))))

    publisher = Publisher()
    for edition, name in enumerate(BIG, 1):
        publisher.publish(edition, revision(name, SMALL, PIECES))
    publisher.publish(9, (line for name in SMALL for line in revision(name, BIG, [name.encode()])))


def start(lines):
    client = Client()
    client.socket.sendall("\n".join([*lines, "END\n"]).encode())
    return client


def check_alone():
    """The client closes its sending side, and still gets its reply."""
    client = start(MANY_GROUPS)
    client.socket.shutdown(socket.SHUT_WR)
    expected = ["OK 900"]
    for at, name in enumerate(SMALL, 1):
        move = f"MOVE {name} - 9 {len(name)} 1 {checksum(hashlib.sha256(name.encode()).digest())}"
        expected += [f"GROUP {at}", f"{move} wished", f"COST {len(name)} 1"]
    assert client.input.read().decode().splitlines() == [*expected, "END"]


def check_quick(*lines):
    began = time.monotonic()
    with contextlib.closing(start(["UPDATE", *lines])) as hiker:
        assert hiker.line()[0] == "OK" and list(hiker.rest())[-1][0] == "READY"
    assert time.monotonic() - began < 1, (lines[:3], time.monotonic() - began)


def check_crowd(heavy, *updates):
    """60 callers send the heavy request and hang up. Hikers come at once, and for two seconds."""
    with server():
        for _ in range(60):
            start(heavy).close()
        for _ in range(8):
            for lines in updates:
                check_quick(*lines)
            time.sleep(0.25)


with server():
    publish()
    check_alone()

check_crowd(MANY_GROUPS, ["WANT s0"])
