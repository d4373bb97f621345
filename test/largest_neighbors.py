#!/usr/bin/env python3
"""A group copies from the most neighbors, and from the largest, or is told `ERR busy`."""
import contextlib
import shutil
import socket
from concurrent.futures import ThreadPoolExecutor

from support.client import Client, Publisher, put_all, server
from support.protocol import checksum_of_list, revision

MOST_PIECES, MOST_CROSSINGS = 65_536, 1_000
PIECES = [index.to_bytes(4, "big") for index in range(MOST_CROSSINGS)]
NAMES = [f"{index:03}".rjust(64, "n") for index in range(MOST_CROSSINGS)]


def publish(editions):
    put_all(PIECES)
    publisher = Publisher()
    for edition, lines in enumerate(editions, 1):
        publisher.publish(edition, lines)


def copy(words, pieces):
    return f"COPY {words} {checksum_of_list(pieces)}"


def update(*lines):
    """Returns all but the plan's GROUPs and MOVEs. The server won't wait for memory."""
    with contextlib.closing(Client()) as hiker:
        hiker.socket.sendall("\n".join(["UPDATE", "REUSE", *lines, "END\n"]).encode())
        hiker.socket.shutdown(socket.SHUT_WR)
        reply = hiker.input.read().decode().splitlines()
        return [line for line in reply if not line.startswith(("GROUP", "MOVE"))]


def without_cost(*groups):
    steps = [line for at, copies in enumerate(groups, 1) for line in (*copies, f"READY {at}")]
    return [f"OK {len(groups)}", *["COST 0 0"] * len(groups), *steps, "END"]


# Each of 50 hubs is a group of its own, and takes one piece from each of the same 1,000 neighbors.
HUBS = [f"hub-{index}" for index in range(50)]
with server():
    around = [line for name, piece in zip(NAMES, PIECES) for line in revision(name, HUBS, [piece])]
    publish([around, [line for hub in HUBS for line in revision(hub, NAMES[::-1], PIECES)]])

    holdings = [f"HAVE {name} 1" for name in reversed(NAMES)]
    expected = [
        [copy(f"{hub} {at} 1 {name} 1 0", [PIECES[at]]) for at, name in enumerate(NAMES)]
        for hub in HUBS
    ]
    with ThreadPoolExecutor(1) as pool:
        large, served = pool.submit(update, *holdings, *(f"WANT {hub}" for hub in HUBS)), 0
        while not large.done():
            assert update("HAVE hub-0 2", f"WANT {NAMES[7]}") == without_cost(
                [copy(f"{NAMES[7]} 0 1 hub-0 2 7", [PIECES[7]])]
            )
            served += 1
    assert large.result() == without_cost(*expected)
    assert served >= 10, served
shutil.rmtree("data")

# Each of a hub's 16 neighbors has the most pieces, and only the last has the hub's.
LARGE = NAMES[:16]
with server():
    lists = [[piece] * MOST_PIECES for piece in PIECES[: len(LARGE)]]
    around = [revision(name, ["hub"], pieces) for name, pieces in zip(LARGE, lists)]
    publish([*around, revision("hub", LARGE, lists[-1])])

    holdings = [f"HAVE {name} {edition}" for edition, name in enumerate(LARGE, 1)]
    whole = without_cost([copy(f"hub 0 {MOST_PIECES} {LARGE[-1]} 16 0", lists[-1])])
    assert update(*holdings, "WANT hub") == whole

with server(STET_MEMORY="96M"):
    assert update(*holdings, "WANT hub") == ["ERR busy"]
    assert update(holdings[-1], "WANT hub") == whole
    assert update(*holdings, "WANT hub", f"GOT hub 17 {MOST_PIECES}") == without_cost([])
